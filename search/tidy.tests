import ../tests/helpers { stepwise }

fn tidied(steps: [(Str, Int)], formula: Str, effort: Int = 1_000_000) -> Text {
  (problem, changes) = stepwise(steps, [formula])
  var effort_left = effort
  tidy(problem, changes, edit effort_left).map(change => "{change.setting}={change.to}").join(" ")
}

test "a detour that nothing needs is dropped, and one that's needed stays" {
  steps = [("a", 1), ("b", 5), ("b", 9), ("a", 0)]
  expect tidied(steps, "true") == "b=5 b=9"
  expect tidied(steps, "b == 5 implies a == 1") == "a=1 b=5 b=9 a=0"
}

test "a temporary value that's needed twice is kept in between" {
  steps = [("m", 1), ("a", 5), ("a", 9), ("m", 0), ("m", 1), ("b", 5), ("b", 9), ("m", 0)]
  expect tidied(steps, "a == 5 or b == 5 implies m == 1") == "m=1 a=5 a=9 b=5 b=9 m=0"
}

test "a merged change goes early or late, whichever is safe" {
  steps = [("a", 1), ("b", 1), ("a", 2)]
  expect tidied(steps, "a >= b") == "a=2 b=1"
  expect tidied(steps, "a <= b + 1") == "b=1 a=2"
  expect tidied(steps, "b <= a <= b + 1") == "a=1 b=1 a=2"
}

test "a detour that only served another goes with it" {
  expect tidied([("a", 1), ("b", 1), ("b", 0), ("a", 0)], "a >= b") == ""
}

test "with no effort left, the route stays as it is" {
  expect tidied([("a", 1), ("a", 0)], "true", effort: 0) == "a=1 a=0"
}

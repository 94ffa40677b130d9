import ../permits { Range }
import ../rule { Rule }

// Each step is a setting and its new number. All settings start at 0, and move by at most 5.
fn tidied(steps: [(Str, Int)], formula: Str, effort: Int = 1_000_000) -> Text {
  var problem = Problem {
    start: Map(),
    target: Map(),
    permits: Map(),
    rules: [Rule("rule", formula)],
  }

  var changes = List<Change>(), effort_left = effort
  for (setting, number) in steps {
    problem.start[setting] = :number(0)
    problem.permits[setting] = :range(Range { low: 0, high: 9, max_step: 5 })
    from = problem.target.get(setting) else problem.start[setting]
    changes.push(Change { setting, from, to: :number(number) })
    problem.target[setting] = :number(number)
  }

  tidy(problem, changes, edit effort_left).map(change => "{change.setting}={change.to}").join(" ")
}

test "a detour that nothing needs is dropped, and one that's needed stays" {
  steps = [("a", 1), ("b", 5), ("b", 9), ("a", 0)]
  expect tidied(steps, "true") == "b=5 b=9"
  expect tidied(steps, "b == 5 implies a == 1") == "a=1 b=5 b=9 a=0"
}

test "a temporary value that's needed twice is kept in between" {
  steps = [("m", 1), ("a", 5), ("a", 9), ("m", 0), ("m", 1), ("b", 5), ("b", 9), ("m", 0)]
  expect tidied(steps, "a == 5 or b == 5 implies m == 1") == "m=1 a=5 a=9 b=5 b=9 m=0"
}

test "a merged change goes early or late, whichever is safe" {
  steps = [("a", 1), ("b", 1), ("a", 2)]
  expect tidied(steps, "a >= b") == "a=2 b=1"
  expect tidied(steps, "a <= b + 1") == "b=1 a=2"
  expect tidied(steps, "b <= a <= b + 1") == "a=1 b=1 a=2"
}

test "a detour that only served another goes with it" {
  expect tidied([("a", 1), ("b", 1), ("b", 0), ("a", 0)], "a >= b") == ""
}

test "with no effort left, the route stays as it is" {
  expect tidied([("a", 1), ("a", 0)], "true", effort: 0) == "a=1 a=0"
}

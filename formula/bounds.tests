import ./parser
import ./typing { Shape }

// Each setting is named for its two values, such as n1_9 for 1 and 9. `huge` has the extremes.
fn is_settled(text: Str) -> Bool {
  formula = parser.parse(text)
  ends = formula.settings.map(name => {
    if name == "huge" { return (Int.min_value(), Int.max_value()) }
    (Int(name[1] - '0'), Int(name[3] - '0'))
  })

  shapes =
    ends.map(((a, b)) => Shape { kind: :number, magnitude: max(i128(a).abs(), i128(b).abs()) })
  typing.check_condition(formula.expression, shapes)

  (before, after) = (ends.map(end => Value.number(end.0)), ends.map(end => Value.number(end.1)))
  must_hold(formula.expression, before, after)
}

test "a limit that's only just kept is settled, and one that's only just broken isn't" {
  (total, low, high) = each(
    ("n1_9 + m4_2", 3, 13),
    ("n1_9 - 2 * m4_2", -7, 5),
    ("(n1_9 - 3) * (m4_2 - 5)", -18, 6),
    ("count(n1_9 == 1, m4_2 == 3, k5_5 == 5)", 1, 2),
    ("count(n1_9 > 0 and m4_2 > 2, n1_9 < 0 or m4_2 < 5, not k5_5 == 5)", 1, 2),
  )

  expect is_settled("{low} <= {total} <= {high}") and is_settled("{high + 1} > {total} > {low - 1}")
  expect not is_settled("{total} > {low}") and not is_settled("{total} < {high}")
  expect is_settled("{total} != {high + 1}") and not is_settled("{total} != {high}")
}

test "a setting doesn't pass through the values between its two" {
  expect is_settled("count(n1_9 == 5) == 0")
}

test "settings are known to stay distinct if they share neither of their values" {
  expect is_settled("distinct(n1_9, m4_2, k5_5, 3)")
  expect not is_settled("distinct(n1_9, k5_5, {each("m4_1", "m9_2", "m1_1", "9", "m4_2 + 1")})")
}

test "the largest arithmetic that's accepted doesn't overflow" {
  expect is_settled("huge * huge + huge + huge < 0 or -huge * huge - huge > 0 or true")
}

test "a formula that's nested as deep as it may be is bounded in one pass" {
  var formula = "n1_9 > 5"
  for _ in 0..100 {
    formula = "true implies false or true and not 0 > 1 * -count({formula}) > -9"
  }

  expect not is_settled(formula)
}

// Evaluating a formula takes its types for granted, so this tries those that a caller could write.

import random { Rng }
import safesteps { BadRule, Options, Range, plan }
import ./helpers { add_flag, add_number, add_rule, add_setting, empty }

const operands: List<Text> = [
  "n", "big", "w", "f", "g", "1", "'a'", "true", "count()", "distinct()",
]

const operators: List<Text> = ["+", "-", "*", "==", "!=", "<", ">=", "and", "or", "implies"]

// It's well formed, but pays no attention to types.
fn random_formula(edit rng: Rng, depth: Int) -> Text {
  if depth == 0 or rng.chance(0.3) { return operands[rng.below(operands.size)] }
  left = random_formula(edit rng, depth - 1)
  right = random_formula(edit rng, depth - 1)
  match rng.below(8) {
    0 => "(not {left})"
    1 => "count({left}, {right})"
    2 => "distinct({left}, {right})"
    else => "({left} {operators[rng.below(operators.size)]} {right})"
  }
}

test "a formula of any types is refused or used, and never causes a panic" {
  set_time_limit(120s)
  var rng = random.new(1), refused = 0, planned = 0
  for _ in 0..5000 {
    var problem = empty()
    add_number(edit problem, "n", 0, 2, Range { low: 0, high: 3, max_step: 1 })
    add_number(edit problem, "big", 0, 1, Range { low: Int.min_value(), high: Int.max_value() })
    add_setting(edit problem, "w", :word("a"), :word("b"), :one_of([:word("b"), :word("c")]))
    add_flag(edit problem, "f", false, true)
    add_flag(edit problem, "g", true, false)
    add_rule(edit problem, random_formula(edit rng, 3))
    _ = plan(problem, Options { max_effort: 1_000_000 }) catch e {
      if e is BadRule(_) { refused += 1 }
      continue
    }

    planned += 1
  }

  expect refused >= 100 and planned >= 100
}

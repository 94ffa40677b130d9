// Tries the formulas that a caller could write. The proofs begin once a formula has been read, and
// evaluating it takes its types for granted.

import random { Rng }
import safesteps { BadProblem, BadRule, Options, Range, Value, plan }
import ../bench/builders { add_flag, add_number, add_rule, add_setting, count_changes, empty }
import ./terms { Kind, Variable, random_code, random_term, words }

const operands: List<Text> = [
  "n", "big", "w", "f", "g", "1", "'a'", "true", "count()", "distinct()",
]

const operators: List<Text> = ["+", "-", "*", "==", "!=", "<", ">=", "and", "or", "implies"]

// It's well formed, but pays no attention to types.
fn random_formula(edit rng: Rng, depth: Int) -> Text {
  if depth == 0 or rng.chance(0.3) { return operands[rng.below(operands.size)] }
  left = random_formula(edit rng, depth - 1)
  right = random_formula(edit rng, depth - 1)
  match rng.below(8) {
    0 => "(not {left})"
    1 => "count({left}, {right})"
    2 => "distinct({left}, {right})"
    else => "({left} {operators[rng.below(operators.size)]} {right})"
  }
}

test "a formula of any types is refused or used, and never causes a panic" {
  set_time_limit(120s)
  var rng = random.new(1), refused = 0, planned = 0
  for _ in 0..5000 {
    var problem = empty()
    add_number(edit problem, "n", 0, 2, Range { low: 0, high: 3, max_step: 1 })
    add_number(edit problem, "big", 0, 1, Range { low: Int.min_value(), high: Int.max_value() })
    add_setting(edit problem, "w", :word("a"), :word("b"), :one_of([:word("b"), :word("c")]))
    add_flag(edit problem, "f", false, true)
    add_flag(edit problem, "g", true, false)
    add_rule(edit problem, random_formula(edit rng, 3))
    _ = plan(problem, Options { max_effort: 1_000_000 }) catch e {
      if e is BadRule(_) { refused += 1 }
      continue
    }

    planned += 1
  }

  expect refused >= 100 and planned >= 100
}

// Some of these names are alike, and some begin with a keyword or are one.
const spellings: List<Text> = [
  "a", "A", "a.b", "a_2", "notes", "order", "android", "count", "trueish", "`web-1`", "` a`",
  "`and`", "`true`", "`7`",
]

// Returns whether the formula held.
fn compare_with_model(seed: Int) -> Bool {
  var rng = random.new(seed), problem = empty(), state = List<Int>()
  variables = rng.sample(spellings, 6)
    .map(spelling => { Variable { spelling, kind: Kind.all[rng.below(3)] } })

  for variable in variables {
    code = random_code(edit rng, variable.kind)
    state.push(if variable.kind is :number and rng.chance(0.3) { -code } else { code })
    problem.start[variable.spelling.trim_chars("`")] = variable.kind.value(state[state.size - 1])
  }

  problem.target = problem.start
  term = random_term(edit rng, variables, :flag, rng.between(1, 4))
  formula = term.spell(variables, gap: ["", " ", "\n\t"][rng.below(3)])
  add_rule(edit problem, formula)

  holds = term.result(state) == 1
  options = Options { known_words: words }
  if holds {
    expect plan(problem, options) succeeds
  } else {
    expect plan(problem, options) fails BadProblem.start_breaks("rule 0")
  }

  holds
}

test "a formula whose kinds fit is accepted, and means what the model says" (seed: Int) {
  _ = compare_with_model(seed)
}

test "so do 20,000 fixed ones, about half of which hold" {
  set_time_limit(120s)
  expect 8000 <= List.filled_by(20_000, compare_with_model).count(holds => holds) <= 12_000
}

test "a chain only compares neighbors, where distinct compares every pair" {
  (formula, changes, waves) = each(("a != b != c", 2, 1), ("distinct(a, b, c)", 3, 3))
  var problem = empty()
  add_number(edit problem, "a", 1, 2, Range { low: 1, high: 3 })
  add_number(edit problem, "c", 2, 1, Range { low: 1, high: 3 })
  problem.start["b"] = :number(5)
  problem.target["b"] = :number(5)
  add_rule(edit problem, formula)
  found = plan(problem)
  expect count_changes(found) == changes and found.waves.size == waves
}

test "a formula that's nested as deep as it may be can be planned with" {
  var problem = empty(), formula = "a implies b"
  for _ in 0..100 {
    formula = "true implies false or true and not 1 > 0 - 1 * -count({formula})"
  }

  add_flag(edit problem, "a", false, true)
  add_flag(edit problem, "b", false, true)
  add_rule(edit problem, formula)
  expect plan(problem, Options { max_effort: each(10_000, 1_000_000) }).waves.size == 2
}

fn expect_read_back(value: Value) {
  var problem = empty()
  add_setting(edit problem, "x", value, value, :one_of([]))
  add_rule(edit problem, "x == {value}")
  add_rule(edit problem, "not ({value} != x)")
  expect plan(problem) succeeds
}

test "a value that's printed in a formula is read as itself" (value: Value) {
  expect_read_back(value)
}

test "so are the extreme numbers, and words full of quotes" {
  for number in [Int.min_value(), -1, Int.max_value()] { expect_read_back(:number(number)) }
  pieces = ["", "'", "\"", "`", " ", "a"]
  expect_read_back(:word("{each(pieces)}{each(pieces)}{each(pieces)}"))
}

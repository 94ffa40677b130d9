// Ranges that are too long to try in full, and are only sampled.

import random { Rng }
import safesteps { NoPlan, Options, Problem, Range, plan }
import ../bench/builders { add_number, add_rule, empty }

const options = Options { max_effort: 10_000_000 }

// Only the spare meets it, and it has a number that's at most one away from that.
fn condition_for(edit rng: Rng, spare: Int) -> Text {
  var forms: List<Text> = ["a == {spare}", "not distinct({spare}, a)", "count(a != {spare}) == 0"]
  if spare > Int.min_value() { forms.push("a - 1 == {spare - 1}") }
  if spare < Int.max_value() { forms.push("{spare + 1} == a + 1") }
  forms[rng.below(forms.size)]
}

// a and b swap, and a has one spare value. The rule that names it is anywhere among the others.
fn swap(edit rng: Rng, spare: Int, range: Range) -> Problem {
  var problem = empty()
  add_number(edit problem, "a", 80, 443, range)
  add_number(edit problem, "b", 443, 80, range)
  var formulas: List<Text> = [
    "a != b",
    "b == 80 or b == 443",
    "a == 80 or a == 443 or {condition_for(edit rng, spare)}",
  ]

  rng.shuffle(edit formulas)
  for formula in formulas { add_rule(edit problem, formula) }
  problem
}

fn expect_spare_is_used(seed: Int, spare: Int) {
  if spare == 80 or spare == 443 { return }
  var rng = random.new(seed)
  range = Range { low: min(spare, -4_000_000_000), high: max(spare, 4_000_000_000) }
  problem = swap(edit rng, spare, range)
  if problem.permits["a"].allows(:number(443), :number(spare)) {
    expect plan(problem, options).waves[0][0].to == :number(spare)
  } else {
    expect plan(problem, options) fails NoPlan.gave_up(_)
  }
}

test "a spare at or next to a number in a formula is found, if it's within a step" (
  seed: Int,
  spare: Int,
) {
  expect_spare_is_used(seed, spare)
}

test "so are 300 fixed ones of every size and sign" {
  var rng = random.new(1)
  for seed in 0..300 {
    expect_spare_is_used(seed, Int.wrap(rng.next()) >> (seed % 60))
  }
}

test "a number that the permit doesn't allow isn't used, and the search only gives up" (seed: Int) {
  var rng = random.new(seed)
  (spare, range) = each(
    (0, Range { low: 1, high: 4_000_000_000 }),
    (4_000_000_001, Range { low: 1, high: 4_000_000_000 }),
    (1_000_000_081, Range { low: 1, high: 4_000_000_000, max_step: 1_000_000_000 }),
  )

  expect plan(swap(edit rng, spare, range), options) fails NoPlan.gave_up(_)
}

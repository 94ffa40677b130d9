// Problems that are too large for the brute-force model, but are built around a known plan.

import random
import safesteps { NoPlan, Options, Problem, Range, WaveSize, plan }
import ../bench/builders { add_number, add_rule, count_changes, empty }

// The target is the end of a random walk, and each rule forbids a pair of values that it never has.
fn planted(seed: Int, steps: Size) -> Problem {
  var rng = random.new(seed), problem = empty()
  size = rng.between(6, 30)
  var state = List.filled_by(size, _ => rng.below(4))
  var walk: List<List<Int>> = [state]
  for _ in 0..steps {
    at = rng.below(size)
    state[at] = (state[at] + rng.between(-2, 2)).clamp(0, 3)
    walk.push(copy state)
  }

  for at in 0..size {
    add_number(edit problem, "s{at}", walk[0][at], state[at], Range {
      low: 0,
      high: 3,
      max_step: 2,
    })
  }

  var formulas = Set<Text>()
  for _ in 0..rng.between(5, 1500) {
    (a, b, x, y) = (rng.below(size), rng.below(size), rng.below(4), rng.below(4))
    if walk.all(each => each[a] != x or each[b] != y) { formulas.add("s{a} != {x} or s{b} != {y}") }
  }

  for formula in formulas { add_rule(edit problem, formula) }
  problem
}

fn is_planned(seed: Int, max_wave_size: WaveSize) -> Bool {
  steps = 5 + seed.floor_mod(56)
  options = Options { max_wave_size, max_effort: 3_000_000 }
  found = plan(planted(seed, steps), options) catch NoPlan(reason) {
    expect reason is :gave_up(_)
    return false
  }

  expect not found.is_known_shortest or count_changes(found) <= steps
  true
}

test "a tangled problem that has a plan is never said to have none" (seed: Int, size: WaveSize) {
  set_time_limit(120s)
  _ = is_planned(seed, size)
}

test "nor are 300 fixed ones, nearly all of which get a plan with little effort" {
  set_time_limit(120s)
  expect List.filled_by(300, seed => is_planned(seed, 1 + seed % 16)).count(each => each) >= 290
}

// The plan's own checks would panic if any rewrite of the route broke a rule.
test "a tangled problem gets a plan for the least time that's no worse" (
  seed: Int,
  size: WaveSize,
) {
  set_time_limit(120s)
  problem = planted(seed, 5 + seed.floor_mod(56))
  var rng = random.new(seed), options = Options { max_wave_size: size, max_effort: 5_000_000 }
  for name, _ in problem.start { options.durations[name] = rng.between(1, 9) }
  usual = plan(problem, options) catch NoPlan(_) { return }
  expect plan(problem, Options { ..options, goal: :least_time }).time <= usual.time
}

// Efforts above the default.

import safesteps { Durations, Goal, NoPlan, Options, Problem, Range, plan }
import ../bench/builders { add_flag, add_number, add_rule, count_changes, empty }
import ../bench/scenarios { roomy_swap }
import ./helpers { outline, port_swap }

type Raised = Int where 1_000_000_000 <= it <= 72_057_594_037_927_936

test "a small problem gets the same plan as with the default effort" {
  found = plan(port_swap(), Options { max_effort: each(1_000_000_001, 1_000_000_000_000) })
  expect found.is_known_shortest
  expect "{found}" == """
    wave 1
      web: 80 -> 82 (temporary)
    wave 2
      api: 81 -> 80, waits for "ports don't clash"
    wave 3
      web: 82 -> 81, waits for "ports don't clash"
    """
}

test "so it does for the least time" {
  durations: Durations = Map.of_pairs([("web", 20)])
  found = plan(port_swap(), Options { max_effort: 1_000_000_000_000, durations, goal: :least_time })
  expect outline(found) == "api=82 | web=81 | api=80" and found.time == 22
  expect found.is_known_shortest and found.is_known_quickest
}

test "a setting that starts outside its range has no route, whatever the effort and the goal" {
  var problem = empty()
  add_number(edit problem, "replicas", 12, 5, Range { low: 2, high: 10 })
  options = Options { max_effort: each(1_000_000_000, 1_000_000_000_000), goal: each(Goal.all) }
  expect plan(problem, options) fails NoPlan.no_route("replicas")
  expect "{NoPlan.no_route("replicas")}" == "no permitted changes take replicas to its target"
}

test "a long range isn't listed in full just because the effort would allow it" (
  max_effort: Raised,
) {
  problem = roomy_swap(each(10_000_000, 1_000_000_000, 1_000_000_000_000, Int.max_value()))
  expect plan(problem, Options { max_effort }).waves == plan(problem).waves
}

// The stage needs the key at a number that no sample has, unless something else holds.
fn add_lock(edit problem: Problem, high: Int, otherwise: Str) {
  add_number(edit problem, "stage", 0, 2, Range { low: 0, high: 2, max_step: 1 })
  add_number(edit problem, "key", 0, 0, Range { low: 0, high })
  for name in ["x", "y"] { add_flag(edit problem, name, false, false) }
  add_rule(edit problem, "key == 0 or key == 123 * 456")
  add_rule(edit problem, "stage == 1 implies key != 0 or {otherwise}")
}

test "more effort finds a plan where the default gives up" {
  set_time_limit(120s)
  var problem = empty()
  add_lock(edit problem, 1_500_000, "false")
  expect plan(problem) fails NoPlan.gave_up(_)
  max_effort = each(1_500_000_000, 1 << 56)
  expect count_changes(plan(problem, Options { max_effort })) == 4
}

test "more effort finds a shorter plan, and marks it only if every part is the shortest" {
  set_time_limit(120s)
  has_hard_part = each(false, true)
  var problem = if has_hard_part { roomy_swap(1_000_000_000) } else { empty() }
  add_lock(edit problem, 80_000, "x")
  add_rule(edit problem, "x implies y")
  found = plan(problem, Options { max_effort: 1_000_000_000_000 })
  expect count_changes(found) == count_changes(plan(problem)) - 2
  expect found.is_known_shortest == not has_hard_part
}

test "with more effort, a problem that has no plan is still said to have none" (
  max_effort: Raised,
) {
  var problem = roomy_swap(2)
  add_rule(edit problem, "a > 0 and b > 0")
  expect plan(problem, Options { max_effort }) fails NoPlan.impossible(_)
}

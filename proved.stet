// Rules that compare two calls of `plan`. Nothing calls these functions: they're here to be proved.

import ./safesteps { Options, Problem, plan }

// Whenever the default goal gives a plan, so does the least time. That one never takes longer, and
// has more changes only if it's quicker.
pub fn least_time_is_never_worse(problem: Problem, options: Options) -> Bool {
  claim result

  usual = plan(problem, Options { ..options, goal: :fewest_changes }) catch _ { return true }
  quick = plan(problem, Options { ..options, goal: :least_time }) catch _ { return false }
  quick.time < usual.time
    or (quick.time == usual.time
      and quick.waves.sum(wave => wave.size) <= usual.waves.sum(wave => wave.size))
}

// With the default goal, durations make no difference to the waves or their waits.
pub fn default_goal_ignores_durations(problem: Problem, options: Options) -> Bool {
  claim result

  timed = plan(problem, Options { ..options, goal: :fewest_changes }) catch _ { return true }
  untimed = plan(problem, Options { ..options, goal: :fewest_changes, durations: Map() }) catch _ {
    return false
  }

  timed.waves == untimed.waves
}

// With the default goal, raising the effort above its default never costs a plan.
pub fn more_effort_keeps_a_plan(problem: Problem, options: Options) -> Bool {
  claim result

  raised = Options { ..options, goal: :fewest_changes }
  usual = Options { ..raised, max_effort: 1_000_000_000 }
  if raised.max_effort <= usual.max_effort { return true }
  _ = plan(problem, usual) catch _ { return true }
  _ = plan(problem, raised) catch _ { return false }
  true
}

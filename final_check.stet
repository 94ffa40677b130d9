// Turns proposed waves into a plan, once they've passed the checks. Every plan comes from here.

import ./options { Options }
import ./plans { Plan, Wave }
import ./problem { Problem }
import ./safety
import ./timing
import ./waits
import ./waves

// What holds of a plan under both goals.
pub spec fn is_sound(problem: Problem, options: Options, found: Plan) -> Bool {
  safety.keeps_every_rule(problem, found.waves)
    and safety.ends_at_target(problem, found.waves)
    and safety.is_permitted(problem, found.waves)
    and waves.are_small(found.waves, options.max_wave_size)
    and waves.marks_temporary(found.waves)
    and waits.are_true(problem, found.waves, options.max_wave_size, options.durations)
    and found.time == timing.plan_time(options.durations, found.waves)
}

// The plan isn't marked shortest or quickest. Only a bug can make the waves fail, so that panics.
pub fn checked_plan(problem: Problem, options: Options, take proposed: List<Wave>) -> Plan {
  if not safety.is_safe(problem, proposed) { panic("safesteps made a plan that isn't safe") }
  if not waits.check(problem, proposed, options.max_wave_size, options.durations) {
    panic("safesteps gave a false reason for a wait")
  }

  time = timing.of_plan(options.durations, proposed)
  Plan { waves: proposed, is_known_shortest: false, time, is_known_quickest: false }
}

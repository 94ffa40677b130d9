// What the least time tries to have less of.

import ./plans { Plan }

// Time comes first, and the number of changes only breaks a tie.
pub data Cost { time: Int, changes: Int }

pub Cost is Ordered

pub fn Cost.of(plan: Plan) -> Cost {
  Cost { time: plan.time, changes: plan.waves.sum(wave => wave.size) }
}

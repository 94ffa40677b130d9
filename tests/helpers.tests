import safesteps { Plan, Problem, Range }
import ../bench/builders { add_number, add_rule, empty }

pub fn outline(plan: Plan) -> Text {
  plan.waves.map(wave => wave.map(change => "{change.setting}={change.to}").join(" ")).join(" | ")
}

// It has a plan, but the search gives up on it, since no sample of the range has the key.
pub fn too_hard() -> Problem {
  var problem = empty()
  add_number(edit problem, "key", 0, 0, Range { low: 0, high: 1_000_000_000_000 })
  add_number(edit problem, "stage", 0, 2, Range { low: 0, high: 2, max_step: 1 })
  add_rule(edit problem, "key == 12345 * 6789 or key == 0 and stage != 1")
  problem
}

import safesteps { Permit, Plan, Problem, Range, Rule, Value }

pub fn empty() -> Problem {
  Problem { start: Map(), target: Map(), permits: Map(), rules: [] }
}

pub fn add_setting(edit problem: Problem, name: Str, start: Value, target: Value, permit: Permit) {
  problem.start[name] = start
  problem.target[name] = target
  problem.permits[name] = permit
}

pub fn add_number(edit problem: Problem, name: Str, start: Int, target: Int, range: Range) {
  add_setting(edit problem, name, :number(start), :number(target), :range(range))
}

pub fn add_flag(edit problem: Problem, name: Str, start: Bool, target: Bool) {
  add_setting(edit problem, name, :flag(start), :flag(target), :one_of([:flag(false), :flag(true)]))
}

// The rule is named by its formula.
pub fn add_rule(edit problem: Problem, formula: Str) { problem.rules.push(Rule(formula, formula)) }

pub fn outline(plan: Plan) -> Text {
  plan.waves.map(wave => wave.map(change => "{change.setting}={change.to}").join(" ")).join(" | ")
}

pub fn count_changes(plan: Plan) -> Int { plan.waves.sum(wave => wave.size) }

// It has a plan, but the search gives up on it, since no sample of the range has the key.
pub fn too_hard() -> Problem {
  var problem = empty()
  add_number(edit problem, "key", 0, 0, Range { low: 0, high: 1_000_000_000_000 })
  add_number(edit problem, "stage", 0, 2, Range { low: 0, high: 2, max_step: 1 })
  add_rule(edit problem, "key == 12345 * 6789 or key == 0 and stage != 1")
  problem
}

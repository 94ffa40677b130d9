// Short ways to write a problem and to read its plan, for the scenarios and the tests.

import safesteps { Permit, Plan, Problem, Range, Rule, Value }

pub fn empty() -> Problem {
  Problem { start: Map(), target: Map(), permits: Map(), rules: [] }
}

pub fn add_setting(edit problem: Problem, name: Str, start: Value, target: Value, permit: Permit) {
  problem.start[name] = start
  problem.target[name] = target
  problem.permits[name] = permit
}

pub fn add_number(edit problem: Problem, name: Str, start: Int, target: Int, range: Range) {
  add_setting(edit problem, name, :number(start), :number(target), :range(range))
}

pub fn add_flag(edit problem: Problem, name: Str, start: Bool, target: Bool) {
  add_setting(edit problem, name, :flag(start), :flag(target), :one_of([:flag(false), :flag(true)]))
}

// The rules are named "rule 0", "rule 1" and so on, since a formula may be huge or be given twice.
pub fn add_rule(edit problem: Problem, formula: Str) {
  problem.rules.push(Rule("rule {problem.rules.size}", formula))
}

pub fn count_changes(plan: Plan) -> Int { plan.waves.sum(wave => wave.size) }

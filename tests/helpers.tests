// Small problems that several files of tests use, and a short way to write a plan.

import safesteps { Change, Plan, Problem, Range, Rule }
import ../bench/builders { add_flag, add_number, add_rule, empty }

pub fn outline(plan: Plan) -> Text {
  plan.waves.map(wave => wave.map(change => "{change.setting}={change.to}").join(" ")).join(" | ")
}

// README.md's example. order is that in which its settings are listed.
pub fn port_swap(highest_port: Int = 82, order: [Str] = ["web", "api"]) -> Problem {
  var problem = empty()
  for name in order {
    (from, to) = if name == "web" { (80, 81) } else { (81, 80) }
    add_number(edit problem, name, from, to, Range { low: 80, high: highest_port })
  }

  problem.rules.push(Rule("ports don't clash", "web != api"))
  problem
}

pub fn two_databases() -> Problem {
  var problem = empty()
  add_flag(edit problem, "drained", false, true)
  for name in ["db1", "db2"] {
    add_number(edit problem, name, 1, 2, Range { low: 1, high: 2 })
  }

  problem.rules.push(Rule("drain first", "db1 == 2 implies drained"))
  problem
}

// It has a plan, but the search gives up on it, since no sample of the range has the key.
pub fn too_hard() -> Problem {
  var problem = empty()
  add_number(edit problem, "key", 0, 0, Range { low: 0, high: 1_000_000_000_000 })
  add_number(edit problem, "stage", 0, 2, Range { low: 0, high: 2, max_step: 1 })
  add_rule(edit problem, "key == 12345 * 6789 or key == 0 and stage != 1")
  problem
}

// Returns a problem, and a route through it that makes these steps. Each is a setting and its new
// number. All settings start at 0, and move by at most 5.
pub fn stepwise(steps: [(Str, Int)], formulas: [Str]) -> (Problem, List<Change>) {
  var problem = empty(), changes = List<Change>()
  for (setting, number) in steps {
    from = problem.target.get(setting) else :number(0)
    changes.push(Change { setting, from, to: :number(number) })
    add_number(edit problem, setting, 0, number, Range { low: 0, high: 1000, max_step: 5 })
  }

  for formula in formulas { add_rule(edit problem, formula) }
  (problem, changes)
}

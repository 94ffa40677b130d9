// Durations, and planning for the least time.

import safesteps { BadProblem, Options, Problem, Range, Rule, plan }
import ./helpers { add_flag, add_number, add_rule, empty, outline }

fn lasting(durations: [(Text, Int)]) -> Options { Options { durations: Map.of_pairs(durations) } }

fn port_swap(order: [Str], highest_port: Int = 82) -> Problem {
  var problem = empty()
  for name in order {
    (from, to) = if name == "db" { (80, 81) } else { (81, 80) }
    add_number(edit problem, name, from, to, Range { low: 80, high: highest_port })
  }

  add_rule(edit problem, "db != web")
  problem
}

fn two_databases() -> Problem {
  var problem = empty()
  add_flag(edit problem, "drained", false, true)
  for name in ["db1", "db2"] {
    add_number(edit problem, name, 1, 2, Range { low: 1, high: 2 })
  }

  problem.rules.push(Rule("drain first", "db1 == 2 implies drained"))
  problem
}

test "a plan's time adds up the slowest change of each wave" {
  expect plan(port_swap(["db", "web"])).time == 3
  expect plan(port_swap(["db", "web"]), lasting([("db", 20)])).time == 41
  expect plan(port_swap(["db", "web"]), lasting([("db", 1_000_000), ("web", 1)])).time == 2_000_001

  found = plan(two_databases(), lasting([("db1", 20), ("db2", 20)]))
  expect outline(found) == "drained=true db2=2 | db1=2" and found.time == 40
}

test "a start that is the target takes no time" {
  problem = port_swap(["db", "web"])
  found = plan(Problem { ..problem, target: problem.start }, lasting([("db", 20)]))
  expect found.waves.is_empty() and found.time == 0
}

test "a bad duration is refused and its setting named, even if there's no plan" {
  problem = port_swap(["db", "web"], each(81, 82))
  duration = each(0, -1, 1_000_001, Int.min_value())
  expect plan(problem, lasting([("web", 2), ("db", duration)])) fails BadProblem.bad_duration("db")
  expect plan(problem, lasting([("bd", 20)])) fails BadProblem.not_in_start("bd")
  expect "{BadProblem.bad_duration("db")}" == "the duration of db must be from 1 to 1,000,000"
}

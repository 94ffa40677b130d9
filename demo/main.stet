// Plans the upgrade of three web servers, which first need a new database schema. A server can't
// serve while it installs, and one has to be serving at all times.

import safesteps { Permit, Problem, Rule, plan }

const servers: List<Text> = ["ant", "bee", "cat"]

fn upgrade() -> Problem {
  var problem = Problem {
    start: Map.of_pairs([("schema", :number(1))]),
    target: Map.of_pairs([("schema", :number(2))]),
    permits: Map.of_pairs([("schema", :one_of([:number(2)]))]),
    rules: [Rule("the site stays up", servers.map(server => "{server}.serving").join(" or "))],
  }

  install = Permit.moves([(:word("v1"), :word("installing")), (:word("installing"), :word("v2"))])
  for server in servers {
    (app, serving) = ("{server}.app", "{server}.serving")
    problem.start[app] = :word("v1")
    problem.target[app] = :word("v2")
    problem.permits[app] = install

    problem.start[serving] = :flag(true)
    problem.target[serving] = :flag(true)
    problem.permits[serving] = :one_of([:flag(false), :flag(true)])

    problem.rules.push(
      Rule("{server} installs offline", "{app} == 'installing' implies not {serving}")
    )
    problem.rules.push(Rule("{server} has its schema", "{app} == 'v2' implies schema == 2"))
  }

  problem
}

fn main() { Console.print("{plan(upgrade())}") }

// Large problems of the kinds that operators have. All but the first two are a single part, which
// can't be split.

import safesteps { Durations, Options, Permit, Problem, Range, Value }
import ./builders { add_flag, add_number, add_rule, add_setting, empty }

// Each service gets a new schema and then a new app, whatever the others do.
pub fn separate_services(services: Size) -> Problem {
  var problem = empty()
  for i in 0..services {
    for name in ["app{i}", "schema{i}"] { add_flag(edit problem, name, false, true) }
    add_rule(edit problem, "app{i} implies schema{i}")
  }

  problem
}

// Each of four pools grows by one at a time, whatever the others do.
pub fn separate_ramps(steps: Size) -> Problem {
  var problem = empty()
  permit = Permit.range(Range { low: 0, high: steps, max_step: 1 })
  for i in 0..4 {
    add_setting(edit problem, "pool{i}", :number(0), :number(steps), permit)
  }

  problem
}

// Each server has to be taken out of service, silenced and backed up before it's upgraded, and
// nine in ten have to be serving at all times.
pub fn rolling_upgrade(servers: Size) -> Problem {
  var problem = empty()
  install = through("v1", "installing", "v2")
  for i in 0..servers {
    add_setting(edit problem, "version{i}", :word("v1"), :word("v2"), install)
    for name in ["serving{i}", "alarms{i}", "writable{i}"] {
      add_flag(edit problem, name, true, true)
    }

    add_rule(edit problem, "version{i} == 'installing' implies not (serving{i} or writable{i})")
    add_rule(edit problem, "alarms{i} implies serving{i}")
  }

  add_rule(edit problem, "count({listed("serving", servers, ", ")}) >= {servers * 9 / 10}")
  problem
}

// Each server has to be down while it's upgraded, and at most five may be.
pub fn plain_upgrade(servers: Size) -> Problem {
  var problem = empty()
  for i in 0..servers {
    add_flag(edit problem, "s{i}.up", true, true)
    add_setting(
      edit problem,
      "s{i}.app",
      :word("v1"),
      :word("v2"),
      through("v1", "installing", "v2"),
    )
    add_rule(edit problem, "s{i}.app == 'installing' implies not s{i}.up")
  }

  add_rule(edit problem, "count({listed("s", servers, ".up, ")}.up) >= {servers - 5}")
  problem
}

// Two numbers swap, and any other up to the highest is spare.
pub fn roomy_swap(highest: Int) -> Problem {
  var problem = empty()
  permit = Permit.range(Range { low: 0, high: highest })
  add_setting(edit problem, "a", :number(1), :number(2), permit)
  add_setting(edit problem, "b", :number(2), :number(1), permit)
  add_rule(edit problem, "a != b")
  problem
}

// Every app has a rule of its own, by which it needs both the new schema and the new name server.
pub fn shared_needs(apps: Size) -> Problem {
  var problem = empty()
  for name in ["schema", "dns"] { add_flag(edit problem, name, false, true) }
  for i in 0..apps {
    add_flag(edit problem, "app{i}", false, true)
    add_rule(edit problem, "app{i} implies schema and dns")
  }

  problem
}

// Pairs of hosts swap their addresses, with one spare among them all.
pub fn address_swaps(pairs: Size) -> Problem {
  var problem = empty()
  addresses =
    Permit.one_of(List.filled_by(2 * pairs + 1, i => Value.word("10.0.{i / 256}.{i % 256}")))
  for i in 0..2 * pairs {
    j = i ^ 1
    add_setting(
      edit problem,
      "host{i}",
      :word("10.0.{i / 256}.{i % 256}"),
      :word("10.0.{j / 256}.{j % 256}"),
      addresses,
    )
  }

  add_rule(edit problem, "distinct({listed("host", 2 * pairs, ", ")})")
  problem
}

// Each host takes the address of the next, and there are ten spares.
pub fn address_ring(size: Size) -> Problem {
  var problem = empty()
  addresses = Permit.range(Range { low: 1, high: size + 10 })
  for i in 0..size {
    add_setting(edit problem, "host{i}", :number(i + 1), :number((i + 1) % size + 1), addresses)
  }

  add_rule(edit problem, "distinct({listed("host", size, ", ")})")
  problem
}

// Load moves from one pool to another, and their total has to stay within 1% of what it was.
pub fn load_shift(total: Int) -> Problem {
  var problem = empty()
  permit = Permit.range(Range { low: 0, high: total })
  add_setting(edit problem, "blue", :number(total), :number(0), permit)
  add_setting(edit problem, "green", :number(0), :number(total), permit)
  add_rule(edit problem, "{total - total / 100} <= blue + green <= {total + total / 100}")
  problem
}

// A migration needs room that only several of the other services together can lend it.
pub fn borrowed_room(services: Size) -> Problem {
  var problem = empty()
  for i in 0..services {
    add_number(edit problem, "size{i}", 3, 3, Range { low: 2, high: 4, max_step: 1 })
  }

  add_number(edit problem, "stage", 0, 2, Range { low: 0, high: 2, max_step: 1 })
  add_rule(
    edit problem,
    "{listed("size", services, " + ")} + 10 * count(stage == 1) <= {3 * services}",
  )
  problem
}

// Pools that have to be empty while the database migrates. They shrink and grow by at most the
// step.
pub fn stopped_pools(pools: Size, level: Int, max_step: Int, is_summed: Bool) -> Problem {
  var problem = migration()
  permit = Permit.range(Range { low: 0, high: 100, max_step })
  for i in 0..pools {
    add_setting(edit problem, "a{i}", :number(level), :number(level), permit)
  }

  joint = if is_summed { " + " } else { " == 0 and " }
  add_rule(edit problem, "db == 'x' implies {listed("a", pools, joint)} == 0")
  problem
}

// Services that all have to be stopped while the database migrates.
pub fn stopped_services(services: Size) -> Problem {
  var problem = migration()
  for i in 0..services { add_flag(edit problem, "a{i}", true, true) }
  add_rule(edit problem, "db == 'x' implies count({listed("a", services, ", ")}) == 0")
  problem
}

// The first service needs the database, and each of the others needs some earlier ones.
pub fn dependent_services(services: Size, needs: fn(Int) -> List<Int>) -> Problem {
  var problem = migration()
  for i in 0..services { add_flag(edit problem, "a{i}", true, true) }
  add_rule(edit problem, "a0 implies db != 'x'")
  for i in 1..services {
    for other in Set.of(needs(i)) { add_rule(edit problem, "a{i} implies a{other}") }
  }

  problem
}

fn migration() -> Problem {
  var problem = empty()
  add_setting(edit problem, "db", :word("v1"), :word("v2"), through("v1", "x", "v2"))
  problem
}

fn through(first: Str, middle: Str, last: Str) -> Permit {
  :moves([(:word(first), :word(middle)), (:word(middle), :word(last))])
}

// Servers are upgraded, and can be downgraded again. At most 15 may be busy.
pub fn busy_servers(servers: Size) -> Problem {
  var problem = empty()
  (first, busy, last) = (Value.word("old"), Value.word("busy"), Value.word("new"))
  permit = Permit.moves([(first, busy), (busy, last), (busy, first), (last, busy)])
  for i in 0..servers { add_setting(edit problem, "v{i}", first, last, permit) }
  add_rule(edit problem, "count({listed("v", servers, " == 'busy', ")} == 'busy') <= 15")
  problem
}

// Servers of three sizes are upgraded, and the sizes of those that are busy add up to at most 30.
pub fn weighted_servers(servers: Size) -> Problem {
  var problem = empty()
  for i in 0..servers {
    add_setting(edit problem, "v{i}", :word("old"), :word("new"), through("old", "busy", "new"))
  }

  loads = List.filled_by(servers, i => "{1 + i % 3} * count(v{i} == 'busy')")
  add_rule(edit problem, "{loads.join(" + ")} <= 30")
  problem
}

// Each server is replaced by a new one, and there's room for 15 extra.
pub fn surge(servers: Size) -> Problem {
  var problem = empty()
  for i in 0..servers {
    add_flag(edit problem, "old{i}", true, false)
    add_flag(edit problem, "new{i}", false, true)
  }

  add_rule(edit problem, "{servers} <= count({problem.start.keys().join(", ")}) <= {servers + 15}")
  problem
}

// Traffic is drained in 1,000 steps, and until it has been, some server has to be up.
pub fn drain(servers: Size, is_traffic_last: Bool) -> Problem {
  var problem = empty()
  steps = Permit.range(Range { low: 0, high: 1000, max_step: 1 })
  if not is_traffic_last {
    add_setting(edit problem, "traffic", :number(1000), :number(0), steps)
  }

  for i in 0..servers { add_flag(edit problem, "s{i}", true, false) }
  if is_traffic_last {
    add_setting(edit problem, "traffic", :number(1000), :number(0), steps)
  }

  add_rule(edit problem, "traffic > 0 implies count({listed("s", servers, ", ")}) >= 1")
  problem
}

// Servers are started, and then traffic is ramped up.
pub fn launch(servers: Size) -> Problem {
  problem = drain(servers, is_traffic_last: true)
  Problem { ..problem, start: problem.target, target: problem.start }
}

// Machines that are dealt out among 40 hosts are regrouped, so that neighbors share a host. A host
// has room for a quarter more than its even share.
pub fn regrouping(machines: Size) -> Problem {
  per_host = machines.ceil_div(hosts)
  placement(List.filled_by(machines, i => i / per_host), limit: per_host * 5 / 2)
}

// Every machine moves on to the next of 40 hosts, which always has room for it.
pub fn rotation(machines: Size) -> Problem {
  placement(List.filled_by(machines, i => (i + 1) % hosts), limit: machines * 3 / 25)
}

// The number of machines that have moved on would have to skip a value.
pub fn hopeless_rotation(machines: Size) -> Problem {
  var problem = rotation(machines)
  moved = List.filled_by(machines, i => "vm{i} == 'h{(i + 1) % hosts}'")
  add_rule(edit problem, "count({moved.join(", ")}) != {machines / 2}")
  problem
}

const hosts = 40

// The machines have three sizes, and each host has a rule that adds up those that are on it.
fn placement(targets: [Int], limit: Int) -> Problem {
  var problem = empty()
  anywhere = Permit.one_of(List.filled_by(hosts, host => Value.word("h{host}")))
  for i, target in targets {
    add_setting(edit problem, "vm{i}", :word("h{i % hosts}"), :word("h{target}"), anywhere)
  }

  for host in 0..hosts {
    loads = List.filled_by(targets.size, i => "{1 + i % 3} * count(vm{i} == 'h{host}')")
    add_rule(edit problem, "{loads.join(" + ")} <= {limit}")
  }

  problem
}

// Many changes are free, but one pair has no safe order, and there are too many orders to try.
pub fn hidden_deadlock(flags: Size) -> Problem {
  var problem = empty()
  for i in 0..flags { add_flag(edit problem, "flag{i}", false, true) }
  add_rule(edit problem, "count({listed("flag", flags, ", ")}) >= 0")
  add_rule(edit problem, "flag0 == flag1")
  problem
}

// The count of flags has to skip a number, which no search of its orders can rule out in time.
pub fn hopeless_count(flags: Size) -> Problem {
  var problem = empty()
  for i in 0..flags { add_flag(edit problem, "flag{i}", false, true) }
  add_rule(edit problem, "count({listed("flag", flags, ", ")}) != {flags / 2}")
  problem
}

// The ways in which a problem can grow and yet give the search no more to try.
pub type Padding = terms | sums | nesting | nested_sum | rules | words | dead_ends | fixed_settings

// A hopeless problem, in which each step of the search has something large to get past.
pub fn padded(padding: Padding, size: Size) -> Problem {
  var problem = hopeless_count(40)
  match padding {
    :terms => add_rule(edit problem, "{"count(flag0) + ".repeat(size)}0 >= 0")
    :sums => for _ in 0..size {
      flags = listed("flag", 40, ", ")
      add_rule(edit problem, "count({flags}, {flags}) >= 0")
    }
    :nesting => {
      term = "{"not (".repeat(90)}flag0{")".repeat(90)}"
      add_rule(edit problem, "count({List.filled(size, term).join(", ")}) >= 0")
    }
    // This one is in the rule that blocks each change, where the search looks for what to blame.
    :nested_sum => {
      total = "count({listed("flag", 40, ", ")}{", false".repeat(size)})"
      problem.rules.clear()
      add_rule(edit problem, "{"false or true and (".repeat(95)}{total} != 20{")".repeat(95)}")
    }
    :rules => for _ in 0..size { add_rule(edit problem, "flag0 or true") }
    :words => {
      (a, b) = (Value.word("a".repeat(size)), Value.word("b".repeat(size)))
      add_setting(edit problem, "text", a, b, :one_of([a, b]))
      add_rule(edit problem, "text == '{"a".repeat(size)}' or flag0 or true")
    }
    :dead_ends => {
      var pairs: List<(Int, Int)> = [(0, 1), (1, 0)]
      for i in 2..size {
        pairs.extend([(0, i), (1, i), (-i, 0), (-i, 1), (0, 0), (1, 1)])
      }

      permit = Permit.moves(pairs.map(((from, to)) => (:number(from), :number(to))))
      add_setting(edit problem, "state", :number(0), :number(1), permit)
      add_rule(edit problem, "state >= 0 or flag0")
    }
    :fixed_settings => {
      add_setting(edit problem, "hub", :flag(true), :flag(true), :one_of([:flag(true)]))
      for i in 0..size {
        problem.start["fixed{i}"] = :flag(true)
        problem.target["fixed{i}"] = :flag(true)
      }

      add_rule(edit problem, "hub or flag0")
      add_rule(edit problem, "hub or {listed("fixed", size, " or ")}")
    }
  }

  problem
}

// One rule lists the versions of a client and a server that work together, and a row is missing.
pub fn version_table(versions: Size) -> Problem {
  var problem = empty()
  for name in ["client", "server"] {
    add_number(edit problem, name, 0, versions, Range { low: 0, high: versions })
  }

  var rows = List.filled_by(versions + 1, i => "client == {i} and {i} <= server <= {i + 1}")
  _ = rows.remove(versions / 2)
  add_rule(edit problem, rows.join(" or "))
  problem
}

// Every pool has a price of its own and a huge range, so each sample has a number for each pool.
// A migration needs their cost to fall below nothing, which shrinking any pool brings closer.
pub fn priced_pools(pools: Size) -> Problem {
  var problem = empty()
  size = Value.number(1_000_000_000)
  for i in 0..pools {
    add_setting(edit problem, "pool{i}", size, size, :range(Range { low: 0, high: 1_000_000_000 }))
  }

  add_number(edit problem, "stage", 0, 2, Range { low: 0, high: 2, max_step: 1 })
  costs = List.filled_by(pools, i => "{3 * i + 2} * pool{i}")
  add_rule(edit problem, "stage == 1 implies {costs.join(" + ")} < 0")
  problem
}

// One setting in so many is slow, unless that number is 0.
pub fn least_time(problem: Problem, spacing: Size) -> Options {
  var options = Options { goal: :least_time }
  for at, name in problem.start.keys() {
    if spacing > 0 and at % spacing == 0 { options.durations[name] = 30 }
  }

  options
}

const letters = ascii_set_where(c => c.is_letter())

// Durations that follow no pattern, by the number that ends each setting's name.
pub fn squares(problem: Problem, modulus: Int) -> Durations {
  Map.of(problem.start.keys(), name => {
    i = name.trim_chars(letters).to_int() else 0
    (name, 1 + i * i % modulus)
  })
}

fn listed(prefix: Str, count: Size, separator: Str) -> Text {
  List.filled_by(count, i => "{prefix}{i}").join(separator)
}

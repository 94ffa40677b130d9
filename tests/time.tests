// Durations, and planning for the least time.

import safesteps { BadProblem, Goal, NoPlan, Options, Permit, Problem, Range, Rule, plan, way_back }
import ../bench/builders { add_flag, add_number, add_rule, add_setting, count_changes, empty }
import ./helpers { outline, port_swap, two_databases }

const quick = Options { goal: :least_time }

fn lasting(durations: [(Text, Int)], goal: Goal = :fewest_changes) -> Options {
  Options { durations: Map.of_pairs(durations), goal }
}

test "a plan's time adds up the slowest change of each wave" {
  expect plan(port_swap()).time == 3
  expect plan(port_swap(), lasting([("web", 20)])).time == 41
  expect plan(port_swap(), lasting([("web", 1_000_000), ("api", 1)])).time == 2_000_001

  found = plan(two_databases(), lasting([("db1", 20), ("db2", 20)]))
  expect outline(found) == "drained=true db2=2 | db1=2" and found.time == 40
}

test "a start that is the target takes no time" {
  problem = port_swap()
  found = plan(Problem { ..problem, target: problem.start }, lasting([("web", 20)], each(Goal.all)))
  expect found.waves.is_empty() and found.time == 0
}

test "a setting that can't change may have a duration, which adds no time" {
  var problem = empty()
  add_number(edit problem, "replicas", 12, 12, Range { low: 2, high: 10 })
  add_flag(edit problem, "on", false, true)
  found = plan(problem, lasting([("replicas", 50)], each(Goal.all)))
  expect outline(found) == "on=true" and found.time == 1
}

test "a bad duration is refused and its setting named, even if there's no plan" {
  problem = port_swap(each(81, 82))
  (duration, goal) = (each(0, -1, 1_000_001, Int.min_value()), each(Goal.all))
  expect plan(
    problem,
    lasting([("api", 2), ("web", duration)], goal),
  ) fails BadProblem.bad_duration("web")
  expect plan(problem, lasting([("wbe", 20)], goal)) fails BadProblem.not_in_start("wbe")
  expect "{BadProblem.bad_duration("web")}" == "the duration of web must be from 1 to 1,000,000"
}

test "three settings rotate as quickly as their spares and the size of a wave allow" {
  (high, max_wave_size, time, changes) =
    each((6, 8, 2, 6), (5, 8, 3, 5), (4, 8, 4, 4), (6, 1, 4, 4))
  var problem = empty()
  for i in 1..=3 {
    add_number(edit problem, "a{i}", i, i % 3 + 1, Range { low: 1, high })
  }

  add_rule(edit problem, "distinct(a1, a2, a3)")

  found = plan(problem, Options { ..quick, max_wave_size })
  expect found.time == time and count_changes(found) == changes
  expect found.is_known_quickest and found.is_known_shortest == (changes == 4)
  expect plan(problem, Options { max_wave_size }).time == 4
}

test "the quicker of two settings takes the spare" {
  order = each(["web", "api"], ["api", "web"])
  options = lasting([("web", 20)], :least_time)
  found = plan(port_swap(82, order), options)
  expect outline(found) == "api=82 | web=81 | api=80" and found.time == 22
  expect plan(port_swap(81, order), options) fails NoPlan.impossible(_)
}

test "a slow change waits for another, and says so" {
  found = plan(two_databases(), lasting([("db1", 20), ("db2", 20)], :least_time))
  expect found.time == 21
  expect "{found}" == """
    wave 1
      drained: false -> true
    wave 2
      db1: 1 -> 2, waits for "drain first"
      db2: 1 -> 2, waits to save time
    """
}

test "problems with 1,000 configurations or nearly so are exact, whatever their shape" {
  (settings, high) = each((1, 999), (2, 30), (3, 9), (6, 2), (9, 1))
  var problem = empty()
  names = List.filled_by(settings, i => "s{i}")
  for name in names {
    add_number(edit problem, name, 0, high, Range { low: 0, high })
  }

  add_rule(edit problem, "s0 == 0 or {names.join(" + ")} >= {settings * high}")

  // A tenth of the default effort is enough.
  found = plan(problem, Options { ..quick, max_effort: 100_000_000 })
  expect found.is_known_quickest and count_changes(found) == settings
  expect found.time == min(settings, 2)
}

test "values that a permit can't reach, and settings with no permit, leave a problem small" {
  var problem = port_swap()
  var pairs: List<(Int, Int)> = [(80, 81), (80, 82), (82, 81)]
  for i in 100..2000 {
    pairs.push((i, 81))
    problem.start["fixed{i}"] = :number(i)
    problem.target["fixed{i}"] = :number(i)
  }

  problem.permits["web"] = :moves(pairs.map(((from, to)) => (:number(from), :number(to))))
  found = plan(problem, lasting([("web", 20)], :least_time))
  expect found.time == 22 and found.is_known_quickest
}

test "a small problem gets its plan even where the default goal gives up" {
  problem = port_swap()
  expect plan(problem, Options { max_effort: 2500 }) fails NoPlan.gave_up(_)
  expect plan(problem, Options { ..quick, max_effort: 2500 }).is_known_quickest
  expect plan(problem, Options { ..quick, max_effort: 0 }) fails NoPlan.gave_up(_)
}

test "nine ramps take turns in waves of eight" {
  var problem = empty()
  for i in 0..9 {
    add_number(edit problem, "s{i}", 0, 100, Range { low: 0, high: 100, max_step: 1 })
  }

  found = plan(problem, quick)
  expect found.time == 113 and found.is_known_quickest
  expect plan(problem).time == 200
}

test "slow changes that share no rule are put together" {
  var problem = empty(), options = quick
  for i in 1..=80 {
    add_flag(edit problem, "s{i}", false, true)
    if i % 8 == 0 { options.durations["s{i}"] = 30 }
  }

  found = plan(problem, options)
  expect found.time == 68 and found.is_known_quickest and found.is_known_shortest
  expect plan(problem, Options { ..options, goal: :fewest_changes }).time == 300
}

// In the rule on capacity, _ stands for the number that are up. Every fifth is slow to install.
fn upgrade(servers: Size, capacity: Str = "_ >= 32") -> (Problem, Options) {
  var problem = empty(), options = quick
  install = Permit.moves([(:word("v1"), :word("installing")), (:word("installing"), :word("v2"))])
  for i in 1..=servers {
    add_setting(edit problem, "s{i}.app", :word("v1"), :word("v2"), install)
    add_flag(edit problem, "s{i}.up", true, true)
    add_rule(edit problem, "s{i}.app == 'installing' implies not s{i}.up")
    options.durations["s{i}.app"] = if i % 5 == 0 { 30 } else { 5 }
  }

  up = List.filled_by(servers, i => "s{i + 1}.up")
  problem.rules.push(Rule("capacity", capacity.replace("_", "count({up.join(", ")})")))
  (problem, options)
}

test "slow servers are upgraded together" {
  (problem, options) = upgrade(40)
  expect plan(problem, options).time == 110
  expect plan(problem, Options { ..options, goal: :fewest_changes }).time == 310
}

test "so they are within a maintenance mode" {
  var (problem, options) = upgrade(40)
  add_flag(edit problem, "maintenance", false, false)
  for i in 1..=40 { add_rule(edit problem, "s{i}.up or maintenance") }
  expect plan(problem, options).time == 112
}

test "a slow change is held back until the others are ready" {
  var problem = empty(), options = quick
  for chain in 0..6 {
    for link in 0..6 {
      add_flag(edit problem, "s{chain}_{link}", false, true)
      if link > 0 {
        add_rule(edit problem, "s{chain}_{link} implies s{chain}_{link - 1}")
      }
    }

    options.durations["s{chain}_{chain}"] = 100
  }

  expect plan(problem, options).time == 5 + 100 + 5
}

test "the quicker setting takes the spare in each of many swaps" {
  (is_one_part, high) = (each(false, true), each(82, 65_535))
  var problem = empty(), options = quick
  for i in 0..8 {
    add_number(edit problem, "db{i}", 80, 81, Range { low: 80, high })
    add_number(edit problem, "web{i}", 81, 80, Range { low: 80, high })
    add_rule(edit problem, "db{i} != web{i}")
    options.durations["{["db", "web"][i % 2]}{i}"] = 20
    if is_one_part and i > 0 { add_rule(edit problem, "db{i} + db0 > 0") }
  }

  expect plan(problem, options).time == 22
}

test "a small part of a large problem gets its quickest waves, which no plan can beat" {
  var problem = empty()
  for part in ["a", "b"] {
    for i in 1..=3 {
      add_number(edit problem, "{part}{i}", i, i % 3 + 1, Range { low: 1, high: 6 })
    }

    add_rule(edit problem, "distinct({part}1, {part}2, {part}3)")
  }

  found = plan(problem, quick)
  expect found.time == 2 and found.is_known_quickest
}

test "a problem with a few thousand configurations is often exact too" {
  var problem = empty()
  for i in 1..=4 {
    add_number(edit problem, "a{i}", i, i % 4 + 1, Range { low: 1, high: 7 })
  }

  add_rule(edit problem, "distinct(a1, a2, a3, a4)")
  found = plan(problem, quick)
  expect found.time == 3 and count_changes(found) == 6 and found.is_known_quickest
}

// Each setting starts at its own number, counting from first, and no two may share one.
fn addresses(targets: [Int], first: Int, high: Int) -> Problem {
  var problem = empty()
  for at, target in targets {
    add_number(edit problem, "a{first + at}", first + at, target, Range { low: first, high })
  }

  add_rule(edit problem, "distinct({problem.start.keys().join(", ")})")
  problem
}

fn pair_swaps(pairs: Size, high: Int) -> Problem {
  addresses(List.filled_by(2 * pairs, at => at ^ 1), 0, high)
}

test "swaps use all the spares that are offered" {
  (high, time) = each((23, 3), (19, 6), (16, 24), (4_000_000_000, 3))
  found = plan(pair_swaps(8, high), quick)
  expect found.time == time and count_changes(found) == 24
  expect plan(pair_swaps(8, 23)).time == 24
}

test "spares are found next to those that are in use, where a rule narrows a long range" {
  var problem = pair_swaps(8, 4_000_000_000)
  for name in problem.start.keys() {
    add_rule(edit problem, "{name} < 16 or 9000 <= {name} < 9008")
  }

  expect plan(problem, quick).time == 3
}

test "slow swaps share the spares at the same time" {
  var options = quick
  for pair in 0..8 { options.durations["a{4 * pair + pair % 2}"] = 20 }
  expect plan(pair_swaps(16, 39), options).time == 22 + 3
}

fn rotation(size: Size, spares: Int) -> Problem {
  addresses(List.filled_by(size, at => (at + 1) % size + 1), 1, size + spares)
}

test "a rotation of 200 is cut into eight lengths that run side by side" {
  set_time_limit(120s)
  found = plan(rotation(200, 10), quick)
  expect found.time == 26 and count_changes(found) == 208
  expect plan(rotation(200, 10)).time == 201

  // The way back is tested here, since this plan takes a while to find.
  back = way_back(found, rotation(200, 10), quick, 26)
  expect found.waves.size == 26 and back.time == 26 and count_changes(back) == 208
}

test "a rotation is cut as often as its spares and the size of a wave make worthwhile" {
  (size, spares, max_wave_size, time) =
    each((60, 3, 8, 21), (60, 10, 5, 13), (8, 8, 8, 2), (16, 99, 16, 2))
  expect plan(rotation(size, spares), Options { ..quick, max_wave_size }).time == time
}

test "a chain that needs no spare is cut too" {
  expect plan(addresses(List.filled_by(60, at => at + 2), 1, 70), quick).time == 9
}

test "a chain is cut ahead of its slow changes, so that those can share a wave" {
  var options = quick
  for i in [3, 5, 18, 21, 30, 39] { options.durations["a{i}"] = 100 }
  expect plan(rotation(40, 10), options).time < 125
}

test "lengths of a chain keep in step if their durations are much alike" {
  var options = quick
  for i in 1..=80 { options.durations["a{i}"] = 11 + i * i % 10 }
  found = plan(rotation(80, 10), options)
  expect found.waves.size <= 12 and found.time <= 11 * 20
}

test "capacity is added for a while, if that lets more servers be upgraded at once" {
  var (problem, options) = upgrade(40, "_ + extra >= 39")
  add_number(edit problem, "extra", 0, 0, Range { low: 0, high: 7 })
  expect plan(problem, options).time == 110 + 2
}

test "swaps that have a spare for each setting take two waves" {
  expect plan(pair_swaps(4, 15), quick).time == 2
}

test "changes of every duration come within a tenth of what they'd take with no rules" {
  var problem = empty(), options = quick
  for i in 0..120 {
    add_flag(edit problem, "s{i}", false, true)
    options.durations["s{i}"] = 1 + i * i * i % 53
  }

  unruled = plan(problem, options).time
  for i in 0..120 by 2 { add_rule(edit problem, "s{i} implies s{i + 1}") }
  expect plan(problem, options).time <= unruled * 11 / 10
}

test "of two settings that could make way for each server, the quicker does" {
  var (problem, options) = upgrade(16, "_ >= 0")
  problem.rules.retain(rule => rule.name == "capacity")
  for i in 1..=16 {
    add_flag(edit problem, "s{i}.paused", false, false)
    add_rule(edit problem, "s{i}.app == 'installing' implies not s{i}.up or s{i}.paused")
    options.durations["s{i}.{["up", "paused"][i % 2]}"] = 1000
  }

  expect plan(problem, options).time == 62 + 12
}

test "settings whose permits allow just one value leave a problem small" {
  var problem = rotation(3, 7)
  for i in 0..3000 {
    add_number(edit problem, "pinned{i}", 0, 0, Range { low: 0, high: 0 })
    add_setting(edit problem, "listed{i}", :number(0), :number(0), :one_of([:number(0)]))
    add_rule(edit problem, "pinned{i} == listed{i} or a1 == 1")
  }

  found = plan(problem, Options { ..quick, max_effort: 40_000_000 })
  expect found.time == 2 and found.is_known_quickest
}

test "the widest ranges and the longest durations don't overflow" {
  var problem = empty(), options = Options { ..quick, max_effort: 20_000_000 }
  (low, high) = (Int.min_value(), Int.max_value())
  ends = [low, high, 0, low + 1, high - 1]
  for at, start in ends {
    add_number(edit problem, "a{at}", start, ends[(at + 1) % ends.size], Range { low, high })
    options.durations["a{at}"] = 1_000_000 - at
  }

  add_rule(edit problem, "distinct(a0, a1, a2, a3, a4)")
  expect plan(problem, options).time
    < plan(problem, Options { ..options, goal: :fewest_changes }).time
}

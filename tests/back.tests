// The way back from a plan that has partly finished.

import safesteps {
  BadProblem, BadRule, CannotUndo, Goal, Options, Permit, Plan, Problem, Range, Rule, Value, plan,
  way_back,
}
import ../bench/builders { add_flag, add_number, add_rule, add_setting, empty }
import ./helpers { outline, port_swap, two_databases }

// Plans the problem, and then asks for the way back.
fn back_after(
  problem: Problem,
  waves: Int,
  options: Options = Options {},
  listed: [Text] = [],
) -> Plan {
  way_back(plan(problem, options), problem, options, waves, listed)
}

fn slow_databases() -> Options {
  Options { durations: Map.of_pairs([("db1", 20), ("db2", 20)]), goal: :least_time }
}

test "a whole plan is undone, latest first" {
  expect outline(plan(port_swap())) == "web=82 | api=80 | web=81"
  back = back_after(port_swap(), 3)
  expect back.time == 3
  expect "{back}" == """
    wave 1
      web: 81 -> 82 (temporary)
    wave 2
      api: 80 -> 81, waits for "ports don't clash"
    wave 3
      web: 82 -> 80, waits for "ports don't clash"
    """
}

test "only the finished waves are undone" {
  expect "{back_after(port_swap(), 2)}" == """
    wave 1
      api: 80 -> 81
    wave 2
      web: 82 -> 80, waits for "ports don't clash"
    """

  back = back_after(port_swap(), 1)
  expect "{back}" == "wave 1\n  web: 82 -> 80" and back.time == 1
}

test "if nothing has finished, there's nothing to change" {
  back = back_after(port_swap(), 0)
  expect "{back}" == "nothing to change" and back.time == 0
  expect back_after(empty(), 0).waves.is_empty()
}

test "slow changes that shared a wave are undone together" {
  back = back_after(two_databases(), 2, slow_databases())
  expect back.time == 21
  expect "{back}" == """
    wave 1
      db1: 2 -> 1
      db2: 2 -> 1
    wave 2
      drained: true -> false, waits for "drain first"
    """
}

test "a listed setting's change in the next wave has finished, however often it's listed" {
  listed: List<Text> = each(["api"], ["api", "api"])
  expect back_after(port_swap(), 1, listed: listed) == back_after(port_swap(), 2)
}

test "the next wave's other changes never happened" {
  back = back_after(two_databases(), 1, slow_databases(), ["db1"])
  expect back.time == 21
  expect "{back}" == """
    wave 1
      db1: 2 -> 1
    wave 2
      drained: true -> false, waits for "drain first"
    """
}

test "a setting's steps are retraced one by one" {
  var problem = empty()
  add_number(edit problem, "n", 0, 6, Range { low: 0, high: 6, max_step: 2 })
  back = back_after(problem, 2, Options { durations: Map.of_pairs([("n", 5)]) })
  expect back.time == 10
  expect "{back}" == """
    wave 1
      n: 4 -> 2 (temporary)
    wave 2
      n: 2 -> 0, waits for its earlier change
    """
}

test "a change that has no reason to wait is undone sooner" {
  back = back_after(two_databases(), 2)
  expect outline(plan(two_databases())) == "drained=true db2=2 | db1=2"
  expect outline(back) == "db1=1 db2=1 | drained=false"
}

test "under either goal, a change waits if the way back would otherwise take longer" {
  var problem = two_databases()
  problem.rules = [Rule("drain last", "drained implies db1 == 2")]
  back = back_after(problem, 2, Options { ..slow_databases(), goal: each(Goal.all) })
  expect outline(back) == "drained=false | db1=1 db2=1" and back.time == 21
  expect back.waves[1][1].wait == :saves_time
}

test "a number of waves that the plan doesn't have is refused" {
  count = each(-1, 4, Int.min_value(), Int.max_value())
  expect back_after(port_swap(), count) fails BadProblem.bad_wave_count(count)
  expect "{BadProblem.bad_wave_count(4)}"
    == "the finished waves must be from none to all of the plan's, not 4"
}

test "a listed setting that the next wave doesn't change is refused and named" {
  expect back_after(port_swap(), each(0, 2, 3), listed: ["api"]) fails BadProblem.not_in_next_wave(
    "api"
  )
  expect back_after(port_swap(), 1, listed: ["api", "wbe"]) fails BadProblem.not_in_next_wave("wbe")
  expect "{BadProblem.not_in_next_wave("api")}" == "the next wave has no change to api"
}

test "finished changes that don't follow on from the start are refused" {
  problem = port_swap()
  found = plan(problem)
  exchanged = Problem { ..problem, start: problem.target, target: problem.start }
  expect way_back(
    found,
    each(exchanged, two_databases()),
    Options {},
    1,
  ) fails BadProblem.does_not_follow("web")
  expect way_back(found, exchanged, Options {}, 0, ["web"]) fails BadProblem.does_not_follow("web")

  var skipping = copy found
  _ = skipping.waves.remove(0)
  expect way_back(skipping, problem, Options {}, 2) fails BadProblem.does_not_follow("web")
  expect "{BadProblem.does_not_follow("web")}"
    == "a finished change to web doesn't follow on from the start"
}

test "finished changes that break this problem's rules or permits are refused" {
  var problem = port_swap()
  found = plan(problem)
  match each(0..3) {
    0 => add_rule(edit problem, "web != 82")
    1 => problem.permits["web"] = :range(Range { low: 80, high: 81 })
    else => _ = problem.permits.swap_remove("web")
  }

  expect way_back(found, problem, Options {}, each(1..=3)) fails BadProblem.unsafe_plan
  expect way_back(found, problem, Options {}, 0).waves.is_empty()
  expect "{BadProblem.unsafe_plan}"
    == "the finished changes don't keep to this problem's permits and rules"
}

test "so is a plan that was edited to repeat a change, or to give a value that a rule can't read" {
  var problem = port_swap()
  add_rule(edit problem, "web + api > 0")
  var edited = plan(problem)
  match each(0..3) {
    0 => edited.waves[0].push(edited.waves[0][0])
    1 => edited.waves[0][0].to = :word("http")
    else => edited.waves[0][0].to = :number(Int.max_value())
  }

  expect way_back(edited, problem, Options {}, 1) fails BadProblem.unsafe_plan
}

test "a finished wave that's too large for these options is refused" {
  problem = two_databases()
  found = plan(problem)
  smaller = Options { max_wave_size: 1 }
  expect way_back(found, problem, smaller, 1) fails BadProblem.wave_too_large
  expect outline(way_back(found, problem, smaller, 0, ["db2"])) == "db2=1"
  expect "{BadProblem.wave_too_large}"
    == "more changes have finished in one wave than max_wave_size allows"
}

test "a problem or a duration that planning refuses is refused here too" {
  var problem = port_swap()
  found = plan(problem)
  options = Options { durations: Map.of_pairs([("web", 0)]) }
  expect way_back(found, problem, options, each(0, 3)) fails BadProblem.bad_duration("web")

  add_rule(edit problem, "'blue' != 'green'")
  expect way_back(found, problem, Options {}, each(0, 3)) fails BadRule { .. }
  listed = Options { known_words: ["blue", "green"] }
  expect way_back(found, problem, listed, 3).time == 3
}

test "durations are checked first, and then the waves, the listed settings and the changes" {
  problem = port_swap()
  found = plan(problem)
  exchanged = Problem { ..problem, start: problem.target, target: problem.start }
  instant = Options { durations: Map.of_pairs([("web", 0)]) }
  expect way_back(found, exchanged, instant, 4, ["db"]) fails BadProblem.bad_duration("web")
  expect way_back(found, exchanged, Options {}, 4, ["db"]) fails BadProblem.bad_wave_count(4)
  expect way_back(found, exchanged, Options {}, 1, ["db"]) fails BadProblem.not_in_next_wave("db")
  expect way_back(found, exchanged, Options {}, 1) fails BadProblem.does_not_follow("web")
}

test "the effort, and the plan's own time, marks and waits, make no difference" {
  var edited = plan(port_swap())
  edited.time = 0
  edited.is_known_shortest = not edited.is_known_shortest
  edited.is_known_quickest = not edited.is_known_quickest
  for edit wave in edited.waves {
    for edit change in wave {
      change.is_temporary = not change.is_temporary
      change.wait = :wave_full
    }
  }

  back = way_back(edited, port_swap(), Options { max_effort: 0 }, 3)
  expect back == back_after(port_swap(), 3)
  expect outline(back) == "web=82 | api=81 | web=80" and back.time == 3
}

test "a change that may not be undone is named, but only once it has finished" {
  var problem = two_databases()
  problem.permits["db1"] = each(Permit.one_of([:number(2)]), :moves([(:number(1), :number(2))]))
  expect outline(back_after(problem, 1)) == "drained=false db2=1"

  failure = CannotUndo { setting: "db1", from: :number(1), to: :number(2) }
  expect back_after(problem, 2) fails CannotUndo(same) and same == failure
  expect back_after(problem, 1, listed: ["db1"]) fails CannotUndo(listed) and listed == failure
  expect "{failure}" == "db1 isn't permitted to go back from 2 to 1"
}

test "of several changes that may not be undone, one from the latest wave is named" {
  var problem = empty()
  for name in ["schema", "app"] {
    add_setting(edit problem, name, :number(1), :number(2), :one_of([:number(2)]))
  }

  add_rule(edit problem, "app == 2 implies schema == 2")
  expect back_after(problem, 2) fails CannotUndo(failure)
    and "{failure}" == "app isn't permitted to go back from 2 to 1"
  expect back_after(problem, 1) fails CannotUndo { setting: "schema", .. }
}

test "a permit can be widened after planning, to let a change be undone" {
  var problem = two_databases()
  problem.permits["db1"] = :one_of([:number(2)])
  found = plan(problem)
  problem.permits["db1"] = :one_of([:number(1), :number(2)])
  expect outline(way_back(found, problem, Options {}, 2)) == "db1=1 db2=1 | drained=false"
}

test "where only new steps lead back, it doesn't say that there is no plan" {
  var problem = empty()
  circle = [(0, 1), (1, 2), (2, 0)].map(((from, to)) => (Value.number(from), Value.number(to)))
  add_setting(edit problem, "n", :number(0), :number(2), :moves(circle))
  expect back_after(problem, 2) fails CannotUndo { from: :number(1), to: :number(2), .. }
  expect outline(plan(Problem { ..problem, start: problem.target, target: problem.start })) == "n=0"
}

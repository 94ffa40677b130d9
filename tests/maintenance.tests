// Random services that all have to stop while a database migrates, and then start again. However
// that's worded, it's plain how few changes it takes.

import random { Rng }
import safesteps { Goal, Options, Permit, Problem, Range, Value, plan }
import ../bench/scenarios { stopped_pools }
import ../bench/builders { add_flag, add_number, add_rule, add_setting, count_changes, empty }

// The two conditions say whether it's running at all. changes counts those to stop and start it.
data Service { running: Text, stopped: Text, changes: Int }

fn add_service(edit problem: Problem, edit rng: Rng, name: Str) -> Service {
  match rng.below(3) {
    0 => {
      is_on = rng.chance(0.5)
      add_flag(edit problem, name, is_on, is_on)
      Service { running: "{name} == {is_on}", stopped: "{name} != {is_on}", changes: 2 }
    }
    1 => {
      level = rng.between(1, 40)
      max_step = [7, 10, 1000][rng.below(3)]
      high = [100, 1_000_000_000][rng.below(2)]
      add_number(edit problem, name, level, level, Range { low: 0, high, max_step })
      Service {
        running: "{name} > 0",
        stopped: "{name} == 0",
        changes: 2 * level.ceil_div(max_step),
      }
    }
    else => {
      (up, draining, down) = (Value.word("up"), Value.word("draining"), Value.word("down"))
      add_setting(edit problem, name, up, up, :moves([
        (up, draining),
        (draining, down),
        (down, up),
      ]))
      Service { running: "{name} != 'down'", stopped: "{name} == 'down'", changes: 3 }
    }
  }
}

// Returns formulas that only let the database migrate while these services are stopped.
fn all_stopped(edit rng: Rng, services: [Service]) -> List<Text> {
  running = services.map(service => service.running)
  match rng.below(5) {
    0 => services.map(service => "db == 'x' implies {service.stopped}")
    1 => ["db == 'x' implies {services.map(service => service.stopped).join(" and ")}"]
    2 => ["db == 'x' implies count({running.join(", ")}) == 0"]
    3 => ["not (db == 'x' and ({running.join(" or ")}))"]
    else => ["count(db == 'x') * count({running.join(", ")}) < 1"]
  }
}

// Each service needs the database, or else some earlier services. Returns the fewest changes too.
pub fn maintenance(seed: Int) -> (Problem, Int) {
  var rng = random.new(seed), problem = empty()
  (before, during, after) = (Value.word("v1"), Value.word("x"), Value.word("v2"))
  add_setting(edit problem, "db", before, after, Permit.moves([(before, during), (during, after)]))
  services = List.filled_by(rng.between(4, 30), i => add_service(edit problem, edit rng, "a{i}"))
  direct = rng.between(1, services.size)
  var formulas = Set.of(all_stopped(edit rng, services[..direct])), needs = Set<Text>()
  for i in direct..services.size {
    for _ in 0..rng.between(1, 2) {
      needs.add("({services[i].running} implies {services[rng.below(i)].running})")
    }
  }

  formulas.extend(
    if rng.chance(0.3) { [(needs.keys() + ["true"]).join(" and ")] } else { needs.keys() }
  )
  for formula in rng.sample(formulas.keys(), formulas.size) { add_rule(edit problem, formula) }
  names = rng.sample(problem.start.keys(), problem.start.size)
  start = Map.of(names, name => (name, problem.start[name]))
  (Problem { ..problem, start }, 2 + services.sum(service => service.changes))
}

test "pools go to 0 together, and come back together" {
  problem = stopped_pools(4, level: 10, max_step: 100, is_summed: each(false, true))
  options = Options { max_effort: 2_000_000, goal: each(Goal.all) }
  found = plan(problem, options)
  expect found.waves.map(wave => wave.map(change => "{change.to}").join(" ")).join(" | ")
    == "0 0 0 0 | 'x' | 'v2' | 10 10 10 10"
}

// A hundredth of the default effort is enough.
test "services are stopped and started again, with no change to spare" {
  set_time_limit(120s)
  (problem, fewest) = maintenance(each(0..100))
  expect count_changes(plan(problem, Options { max_effort: 10_000_000 })) == fewest
}

// Machines of several sizes move among hosts, and each host's rules add up all the machines.

import random
import safesteps { Options, Permit, Problem, Value, plan }
import ../bench/builders { add_flag, add_rule, add_setting, empty }
import ./helpers { outline }

// At either end, each host has room for one more machine of any size.
fn placement(seed: Int, machines: Size) -> Problem {
  var rng = random.new(seed), problem = empty()
  is_named = rng.chance(0.5)
  hosts = List.filled_by(rng.between(3, 12), at => {
    if is_named { Value.word("h{at}") } else { Value.number(at) }
  })

  starts = List.filled_by(machines, at => hosts[at % hosts.size])
  var targets = copy starts
  rng.shuffle(edit targets)
  for at in 0..machines {
    add_setting(edit problem, "vm{at}", starts[at], targets[at], Permit.one_of(hosts))
  }

  is_counted = rng.chance(0.3)
  sizes = List.filled_by(machines, _ => if is_counted { 1 } else { rng.between(1, 3) })
  for host in hosts {
    limit = 3 + max(load(host, starts, sizes), load(host, targets, sizes))
    total = if is_counted {
      "count({List.filled_by(machines, at => "vm{at} == {host}").join(", ")})"
    } else {
      List.filled_by(machines, at => "{sizes[at]} * count(vm{at} == {host})").join(" + ")
    }

    forms = ["_ <= {limit}", "{limit} - (_) >= 0", "not (2 * (_) > {2 * limit})"]
    add_rule(edit problem, forms[rng.below(forms.size)].replace("_", total))
  }

  problem
}

fn load(host: Value, placed: [Value], sizes: [Int]) -> Int {
  List.filled_by(sizes.size, at => if placed[at] == host { sizes[at] } else { 0 }).sum()
}

// This effort is a 500th of the default, and too little to add up every sum afresh.
test "a move in a placement costs little, however many machines its rules add up" (seed: Int) {
  set_time_limit(120s)
  expect plan(placement(seed, 200), Options { max_wave_size: 1, max_effort: 2_000_000 }) succeeds
}

test "a long sum is still right while its total is too large for an Int" {
  var problem = empty()
  for name in ["a", "b", "c"] { add_flag(edit problem, name, false, true) }
  huge = Int.max_value()
  add_rule(edit problem, "{"{huge} * count(a) + ".repeat(64)}0 <= 64 * {huge} * count(b)")
  add_rule(edit problem, "{"{huge} * count(c) + ".repeat(64)}0 <= 64 * {huge} * count(a)")
  expect outline(plan(problem)) == "b=true | a=true | c=true"
}

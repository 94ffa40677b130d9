// Random waves of 16 under a long rule, whose limit is only passed once nearly all of a wave has
// finished. Trying every subset of them would take each run far past its time limit.

import random
import safesteps { Goal, Options, Problem, plan, way_back }
import ../bench/builders { add_flag, add_rule, count_changes, empty }

const servers = 90

// Each server is replaced by a new one, and there's room for a little less than a wave of extra
// ones.
fn surge(seed: Int) -> (Problem, Options) {
  var rng = random.new(seed), problem = empty()
  var options = Options { max_wave_size: 16, max_effort: 3_000_000, goal: Goal.all[rng.below(2)] }
  var terms = List<Text>(), total = 0
  heaviest = rng.between(1, 2)
  for i in 0..servers {
    weight = rng.between(1, heaviest)
    total += weight
    for (name, is_on) in [("old{i}", true), ("new{i}", false)] {
      add_flag(edit problem, name, is_on, not is_on)
      options.durations[name] = rng.between(1, 100)
      terms.push("{weight} * count({name})")
    }
  }

  most = total + rng.between(13, 15) * (1 + heaviest) / 2
  forms = [
    "{total} <= _ <= {most}",
    "not (_ < {total} or _ > {most})",
    "_ >= {total} and {most + 1} - (_) > 0",
  ]
  add_rule(edit problem, forms[rng.below(forms.size)].replace("_", terms.join(" + ")))
  (problem, options)
}

test "a limit that's close to the size of a wave doesn't make a plan or its way back slow" {
  (problem, options) = surge(each(0..20))
  found = plan(problem, options)
  back = way_back(found, problem, options, found.waves.size)
  expect count_changes(back) == count_changes(found) and back.time <= found.time
}

// Compares the way back with the model, from every point at which a plan can stop.

import safesteps { CannotUndo, Goal, NoPlan, Options, Plan, WaveSize, plan, way_back }
import ./model { World, assorted_world, subsets }
import ./terms { words }

// Returns the way back from each point, or none where a change may not be undone.
fn ways_back(world: World, seed: Int, max_wave_size: WaveSize, goal: Goal) -> List<Plan?> {
  problem = world.problem()
  durations = world.durations(seed)
  options = Options { known_words: words, max_wave_size, max_effort: 2_000_000, durations, goal }
  found = plan(problem, options) catch NoPlan(_) { return [] }

  var answers = List<Plan?>()
  for count in 0..=found.waves.size {
    for part in subsets(found.waves.get(count) else []) {
      finished = found.waves[..count] + [part]
      one_way = finished.join([]).filter(change => not world.may_undo(change))
      listed = part.map(change => change.setting).reversed()
      back = way_back(found, problem, options, count, listed) catch CannotUndo(failure) {
        expect one_way.any(change => {
          failure == CannotUndo { setting: change.setting, from: change.from, to: change.to }
        })

        answers.push(none)
        continue
      }

      expect one_way.is_empty()
      world.expect_way_back(finished, back, max_wave_size, durations)
      answers.push(back)
    }
  }

  answers
}

test "the way back is true, or names a change that truly may not be undone" (
  seed: Int,
  size: WaveSize,
  goal: Goal,
) {
  set_time_limit(120s)
  _ = ways_back(assorted_world(seed), seed, size, goal)
  _ = ways_back(World.maze(seed), seed, size, goal)
}

test "so it is in 2,000 fixed problems, in which both answers are common" {
  set_time_limit(120s)
  answers = List
    .filled_by(2000, seed => {
      ways_back(assorted_world(seed), seed, 1 + seed / 2 % 4, Goal.all[seed / 8 % 2])
    })
    .join([])

  expect answers.count(back => back is none) >= 500
  expect answers.count(back => back is some(each) and each.waves.size > 1) >= 500
}

test "so it is in 200 of several parts, in many of which a change waits to save time" {
  set_time_limit(120s)
  answers = List
    .filled_by(200, seed => {
      world = World.crowd(seed, 4, 6)
        .beside(World.crowd(seed + 1000, 3, 5))
        .beside(World.crowd(seed + 2000, 2, 4))
      ways_back(world, seed, 2 + seed / 2 % 4, Goal.all[seed % 2])
    })
    .join([])

  expect answers.count(back => {
    back is some(each) and each.waves.join([]).any(change => change.wait == :saves_time)
  }) >= 50
}

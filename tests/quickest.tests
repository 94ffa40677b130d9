// Compares plans for the least time with the model, and with those of the default goal.

import random
import safesteps { NoPlan, Options, Plan, WaveSize, plan }
import ../bench/builders { count_changes }
import ./model { World, assorted_world }
import ./terms { words }

fn options_for(world: World, seed: Int, max_wave_size: WaveSize) -> Options {
  Options { known_words: words, max_wave_size, durations: world.durations(seed), goal: :least_time }
}

// Expects all that holds of a plan for the least time, whatever its size and the effort.
fn true_plan(world: World, options: Options) -> Plan? {
  usual = some(plan(world.problem(), Options {
    ..options,
    goal: :fewest_changes,
  })) catch NoPlan(reason) {
    if reason is not :gave_up(_) {
      expect plan(world.problem(), options) fails NoPlan(same) and same == reason
    }

    none
  }

  found = plan(world.problem(), options) catch NoPlan(_) {
    expect usual is none
    return none
  }

  world.expect_safe(found.waves)
  world.expect_explained(found, options.max_wave_size, options.durations)
  if usual is some(slower) {
    expect (found.time, count_changes(found)) <= (slower.time, count_changes(slower))
    expect slower.waves
      == plan(world.problem(), Options { ..options, goal: :fewest_changes, durations: Map() }).waves
    world.expect_explained(slower, options.max_wave_size, options.durations)
  }

  found
}

fn exact_plan(world: World, seed: Int, max_wave_size: WaveSize) -> Plan? {
  options = options_for(world, seed, max_wave_size)
  found = try true_plan(world, options)
  expect (found.time, count_changes(found)) == world.least_time(max_wave_size, options.durations)
  expect found.is_known_quickest
  expect found.is_known_shortest == (count_changes(found) == world.fewest_changes())
  found
}

fn waits_to_save_time(found: Plan) -> Bool {
  found.waves.join([]).any(change => change.wait == :saves_time)
}

test "a small problem gets the quickest plan, with the fewest changes" (seed: Int, size: WaveSize) {
  set_time_limit(120s)
  _ = exact_plan(World(seed), seed, size)
  _ = exact_plan(World.maze(seed), seed, size)
}

test "so do 3,000 fixed ones, in some of which a change waits to save time" {
  set_time_limit(120s)
  plans = List.filled_by(3000, seed => exact_plan(assorted_world(seed), seed, 1 + seed / 2 % 4))
  expect plans.count(found => found is some(each) and waits_to_save_time(each)) >= 10
}

test "so do 300 with spare values, in many of which more changes take less time" {
  set_time_limit(120s)
  plans = List.filled_by(300, seed => exact_plan(World.crowd(seed, 3, 6), seed, 1 + seed % 4))
  expect plans.count(found => found is some(each) and not each.is_known_shortest) >= 20
}

// Its parts are too many to search in full together.
fn large_world(seed: Int) -> World {
  var rng = random.new(seed), world = World.crowd(seed, 5, 8)
  for _ in 0..rng.between(1, 6) {
    part = if rng.chance(0.3) {
      World.crowd(rng.below(9999), 3, 5)
    } else {
      assorted_world(rng.below(9999))
    }

    if part.fewest_changes() is not none { world = world.beside(part) }
  }

  world
}

// The limit stops the search for a quicker plan at any point.
test "a larger plan is true and never worse, whatever the effort" (seed: Int, size: WaveSize) {
  set_time_limit(120s)
  world = large_world(seed)
  max_effort = 20_000 << seed.floor_mod(8)
  _ = true_plan(world, Options { ..options_for(world, seed, size), max_effort })
}

// These efforts are too little for the full search, so the mark comes from a bound.
test "with little effort, a plan is only called quickest or shortest if it is" {
  set_time_limit(120s)
  var called_quickest = 0, slower = 0
  for seed in 0..600 {
    world = World(seed).beside(World.crowd(seed, 2, 4))
    size = 1 + seed % 4
    options = Options { ..options_for(world, seed, size), max_effort: 15_000 + 25 * seed }
    found = true_plan(world, options) else continue
    (least, _) = world.least_time(size, options.durations) else panic("it has a plan")
    expect not found.is_known_quickest or found.time == least
    expect not found.is_known_shortest or count_changes(found) == world.fewest_changes()
    called_quickest += Int(found.is_known_quickest)
    slower += Int(found.time > least)
  }

  expect called_quickest >= 20 and slower >= 20
}

// Most of these have over 1,000 configurations, so the mark may come from either kind of bound, or
// from a longer search.
test "a plan of several parts is only called quickest if it is" {
  set_time_limit(120s)
  var called_quickest = 0, uncalled = 0
  for seed in 0..200 {
    world = World.crowd(seed, 3, 5).beside(World.crowd(seed + 1000, 2, 4))
    size = 2 + seed % 3
    options = Options { ..options_for(world, seed, size), max_effort: 200_000 << (seed % 8) }
    found = true_plan(world, options) else continue
    called_quickest += Int(found.is_known_quickest)
    uncalled += Int(not found.is_known_quickest)
    if found.is_known_quickest {
      expect world.least_time(size, options.durations) is some((least, _)) and found.time == least
    }
  }

  expect called_quickest >= 50 and uncalled >= 10
}

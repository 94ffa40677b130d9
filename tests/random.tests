import safesteps { NoPlan, Options, WaveSize, plan }
import ../bench/builders { count_changes }
import ./helpers { too_hard }
import ./model { World, assorted_world }
import ./terms { words }

// A random formula may have any of the model's words.
const usual = Options { known_words: words }

type Outcome = planned | no_route | impossible

fn compare_with_model(world: World, max_wave_size: WaveSize) -> Outcome {
  found = plan(world.problem(), Options { ..usual, max_wave_size }) catch NoPlan(reason) {
    expect world.fewest_changes() is none and reason is not :gave_up(_)
    world.expect_true_failure(reason)
    return if reason is :no_route(_) { :no_route } else { :impossible }
  }

  world.expect_safe(found.waves)
  world.expect_explained(found, max_wave_size)
  expect found.is_known_shortest and count_changes(found) == world.fewest_changes()
  :planned
}

test "a small problem gets the shortest plan, or truly has none" (seed: Int, size: WaveSize) {
  _ = compare_with_model(assorted_world(seed), size)
  _ = compare_with_model(World.maze(seed), size)
}

test "so do 2,000 fixed ones, among which each outcome is common" {
  set_time_limit(120s)
  outcomes = List.filled_by(2000, seed => compare_with_model(World(seed), 1 + seed % 4))
  for outcome in Outcome.all { expect outcomes.count(each => each == outcome) >= 100 }
}

test "so do 2,000 with words, flags and formulas of every sort" {
  set_time_limit(120s)
  outcomes = List.filled_by(2000, seed => compare_with_model(World.mixed(seed), 1 + seed % 4))
  for outcome in Outcome.all { expect outcomes.count(each => each == outcome) >= 100 }
}

test "so do 600 mazes" {
  set_time_limit(120s)
  outcomes = List.filled_by(600, seed => compare_with_model(World.maze(seed), 1 + seed % 4))
  for outcome in [Outcome.planned, :impossible] {
    expect outcomes.count(each => each == outcome) >= 100
  }
}

// A limit makes the searches hand over to each other, or stop, at any point.
test "with little effort, an answer is still true or else is to give up" {
  set_time_limit(120s)
  var found_unproven = 0
  for seed in 0..4000 {
    world = assorted_world(seed)
    options = Options { ..usual, max_effort: 100 * (seed / 2) }
    found = plan(world.problem(), options) catch NoPlan(reason) {
      world.expect_true_failure(reason)
      continue
    }

    world.expect_safe(found.waves)
    world.expect_explained(found, 8)
    expect not found.is_known_shortest or count_changes(found) == world.fewest_changes()
    if not found.is_known_shortest { found_unproven += 1 }
  }

  expect found_unproven >= 100
}

// Whether, with too little effort to find the shortest plan, the search settles for a longer one.
fn misleads_search(world: World) -> Bool {
  options = Options { ..usual, max_effort: 50_000 }
  found = plan(world.problem(), options) catch NoPlan(_) { return false }
  count_changes(found) != world.fewest_changes()
}

// The efforts are such that the shortest route is often found for some parts and not for others.
test "a plan of several parts is only called shortest if it is" {
  set_time_limit(120s)
  solvable =
    List.filled_by(3000, assorted_world).filter(world => world.fewest_changes() is not none)
  var called_shortest = 0, longer = 0
  for at, hard in solvable.filter(misleads_search) {
    for others in solvable[20 * at..20 * at + 20].chunks(2) {
      parts = [others[0], hard, others[1]]
      world = parts[0].beside(parts[1]).beside(parts[2])
      fewest = parts.sum(part => part.fewest_changes() else panic("it's solvable"))
      for max_effort in [100_000, 200_000, 400_000, 1_000_000, 10_000_000] {
        found = plan(world.problem(), Options { ..usual, max_effort })
        world.expect_safe(found.waves)
        world.expect_explained(found, 8)
        expect not found.is_known_shortest or count_changes(found) == fewest
        called_shortest += Int(found.is_known_shortest)
        longer += Int(count_changes(found) > fewest)
      }
    }
  }

  expect called_shortest >= 50 and longer >= 50
}

// This effort is often too little to find a maze's shortest route, but enough to tidy another.
test "no plan changes a setting twice in a row where once would do" {
  set_time_limit(120s)
  var tidied = 0
  for seed in 0..600 {
    problem = World.maze(seed).problem()
    options = Options { max_wave_size: 1, max_effort: 500_000 }
    found = plan(problem, options) catch NoPlan(_) { continue }
    tidied += Int(not found.is_known_shortest)
    changes = found.waves.join([])
    for at in 1..changes.size {
      (first, second) = (changes[at - 1], changes[at])
      expect first.setting != second.setting
        or not problem.permits[first.setting].allows(first.from, second.to)
    }
  }

  expect tidied >= 50
}

test "a small problem with no plan is still found to have none beside one that's too hard" {
  set_time_limit(120s)
  for seed in 0..1000 {
    world = assorted_world(seed)
    if world.fewest_changes() is not none { continue }

    small = world.problem()
    var problem = too_hard()
    for name, value in small.start { problem.start[name] = value }
    for name, value in small.target { problem.target[name] = value }
    for name, permit in small.permits { problem.permits[name] = permit }
    problem.rules.extend(small.rules)

    _ = plan(problem, usual) catch NoPlan(reason) {
      expect reason is not :gave_up(_)
      world.expect_true_failure(reason)
      continue
    }

    panic("it has no plan")
  }
}

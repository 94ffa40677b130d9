import ../permits { Range }
import ../bench/builders { add_flag, add_number, add_rule, empty }
import ../tests/model { World, assorted_world }
import ./tidy { tidy }

// With no patience, errands are tried at every stall.
fn compare_with_model(world: World) {
  for patience in [Patience.shared_among(1), :zero] { compare_route(world, patience) }
}

fn compare_route(world: World, patience: Patience) {
  problem = world.problem()
  route = {
    var search = Search(problem, 1_000_000_000)
    find(edit search, patience)
  } catch NoPlan(_) {
    expect world.fewest_changes() is none
    return
  }

  world.expect_safe(route.changes.map(change => [change]))

  var effort_left = 1_000_000_000
  tidied = tidy(problem, route.changes, edit effort_left)
  world.expect_safe(tidied.map(change => [change]))
  expect tidied.size <= route.changes.size
}

test "by itself, the guided search finds a route exactly if there is one, and tidying keeps it safe" (
  seed: Int,
) {
  compare_with_model(assorted_world(seed))
  compare_with_model(World.maze(seed))
}

test "it does so in 4,000 fixed problems" {
  set_time_limit(120s)
  for seed in 0..4000 { compare_with_model(assorted_world(seed)) }
}

test "and in 600 mazes" {
  set_time_limit(120s)
  for seed in 0..600 { compare_with_model(World.maze(seed)) }
}

test "a route that's found with the last of the effort is still returned" {
  var problem = empty()
  add_flag(edit problem, "a", false, true)
  var search = Search(problem, 1400)
  expect find(edit search).changes.size == 1
}

// An errand would take the one setting that can lend all of the room, in 50 steps each way.
test "errands aren't used where the guide soon finds a shorter way" {
  var problem = empty()
  add_number(edit problem, "stage", 0, 2, Range { low: 0, high: 2, max_step: 1 })
  add_number(edit problem, "slow", 50, 50, Range { low: 0, high: 50, max_step: 1 })
  for name in ["a", "b"] { add_flag(edit problem, name, true, true) }
  add_rule(edit problem, "slow + 25 * count(a, b) + 50 * count(stage == 1) <= 100")
  var search = Search(problem, 1_000_000)
  expect find(edit search).changes.size == 6
}

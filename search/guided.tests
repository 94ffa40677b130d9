import ../tests/helpers { add_flag, empty }
import ../tests/model { World, assorted_world }
import ./tidy { tidy }

fn compare_with_model(world: World) {
  problem = world.problem()
  route = {
    var search = Search(problem, 1_000_000_000)
    find(edit search)
  } catch NoPlan(_) {
    expect world.fewest_changes() is none
    return
  }

  world.expect_safe(route.changes.map(change => [change]))

  var effort_left = 1_000_000_000
  tidied = tidy(problem, route.changes, edit effort_left)
  world.expect_safe(tidied.map(change => [change]))
  expect tidied.size <= route.changes.size
}

test "by itself, the guided search finds a route exactly if there is one, and tidying keeps it safe" (
  seed: Int,
) {
  compare_with_model(assorted_world(seed))
  compare_with_model(World.maze(seed))
}

test "it does so in 4,000 fixed problems" {
  set_time_limit(120s)
  for seed in 0..4000 { compare_with_model(assorted_world(seed)) }
}

test "and in 600 mazes" {
  set_time_limit(120s)
  for seed in 0..600 { compare_with_model(World.maze(seed)) }
}

test "a route that's found with the last of the effort is still returned" {
  var problem = empty()
  add_flag(edit problem, "a", false, true)
  var search = Search(problem, 1400)
  expect find(edit search).changes.size == 1
}

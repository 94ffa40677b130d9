import safesteps { NoPlan, Obstacle, Options, Plan, plan }
import ./builders { count_changes }

// Little effort is enough, and it leaves too little to find the shortest routes.
fn quick_plan(problem: Problem) -> Plan { plan(problem, Options { max_effort: 10_000_000 }) }

test "a rolling upgrade takes eight changes for each server, in full waves" {
  found = quick_plan(rolling_upgrade(100))
  expect count_changes(found) == 800 and found.waves.size <= 125
  expect not found.is_known_shortest
}

test "each swap borrows the one spare address" {
  expect count_changes(quick_plan(address_swaps(20))) == 60
}

test "a huge range is crossed in long strides" {
  expect count_changes(quick_plan(load_shift(1_000_000_000_000))) <= 200
}

test "room is borrowed from no more services than it takes" {
  expect count_changes(quick_plan(borrowed_room(50))) == 22
}

test "a deadlock is found among many free changes" {
  expect quick_plan(hidden_deadlock(40)) fails NoPlan.impossible([
    Obstacle { setting: "flag0", rule: "rule 1" },
    Obstacle { setting: "flag1", rule: "rule 1" },
  ])
}

test "a search that gives up says what held it back" {
  _ = quick_plan(hopeless_count(40)) catch NoPlan(reason) {
    expect reason is :gave_up(obstacles)
      and obstacles.size == 21
      and obstacles.all(obstacle => obstacle.rule == "rule 0")
    return
  }

  panic("it has no plan")
}

import ../permits { Range }
import ../bench/builders { add_flag, add_number, add_rule, empty }
import ../tests/maintenance { maintenance }
import ./tree { root }

test "errands alone get the database of any maintenance to begin its migration" (seed: Int) {
  (problem, _) = maintenance(seed)
  direction = each(Direction.all)
  var search = Search(problem, 1_000_000_000)
  node = make_progress(edit search, direction, root) else panic("they found no way")
  expect search.tree(direction).changes(node).count(change => change.setting == "db") == 1
}

// Under the first rule they would undo each other for ever, and the second takes 10^12 moves.
test "errands that can't succeed leave most of the effort" {
  var problem = empty()
  add_number(edit problem, "stage", 0, 2, Range { low: 0, high: 2, max_step: 1 })
  add_flag(edit problem, "a", true, true)
  add_number(edit problem, "n", 0, 0, Range { low: 0, high: 1_000_000_000_000, max_step: 1 })
  add_rule(
    edit problem,
    each("stage == 1 implies a and not a", "stage == 1 implies n > 999999999999"),
  )
  var search = Search(problem, 1_000_000)
  expect make_progress(edit search, :forward, root) is none
  expect search.effort_left() > 740_000
}

// Takes out of a route the temporary values that it turns out not to need.

import ../board { Board }
import ../plans { Change }
import ../problem { Problem }

// A route whose changes are being merged. One that's been merged into another leaves a gap, so that
// positions stay the same. The board is just before the change that's being looked at.
type Merger { board: Board, changes: List<Change?> }

// Merges a change with its setting's next one wherever the route stays safe. The route is safe
// after each merge, so this just stops if the effort runs out.
pub fn tidy(problem: Problem, take changes: List<Change>, edit effort_left: Int) -> List<Change> {
  // One merge can allow another that was tried earlier.
  loop {
    var merger = Merger {
      board: Board(problem, problem.start),
      changes: changes.map(change => some(change)),
    }

    for at, next in next_of_same(changes.map(change => problem.index_of(change.setting))) {
      if next is some(later) and merger.board.effort < effort_left { merger.try_merge(at, later) }
      if merger.changes[at] is some(change) { merger.board.apply([change]) }
    }

    effort_left -= merger.board.effort
    merged = merger.changes.filter_map(change => change)
    if merged.size == changes.size { return changes }
    changes = merged
  }
}

// For each place in a list of settings, returns the next that has the same one.
pub fn next_of_same(settings: [Size]) -> List<Size?> {
  var next = List<Size?>.filled(settings.size, none), latest = Map<Size, Size>()
  for at, setting in settings {
    if latest.put(setting, at) is some(earlier) { next[earlier] = at }
  }

  next
}

// The merged change takes the place of either of the two. If they cancel out, both go.
fn Merger.try_merge(edit self, first: Size, second: Size) {
  early = @changes[first] else return
  late = @changes[second] else panic("only an earlier change of its setting removes a change")
  merged = Change { ..early, to: late.to }
  cancels = merged.from == merged.to
  if not cancels and not @board.problem.permits[merged.setting].allows(merged.from, merged.to) {
    return
  }

  if @stays_safe(merged.setting, first + 1, second) {
    @changes[first] = none
    @changes[second] = if cancels { none } else { merged }
  } else if not cancels {
    @board.apply([merged])
    if @stays_safe(merged.setting, first + 1, second) {
      @changes[first] = merged
      @changes[second] = none
    }

    @board.undo([merged])
  }
}

// Whether this setting's rules hold now and after each of these changes, which are to other ones.
fn Merger.stays_safe(edit self, name: Str, from: Size, until: Size) -> Bool {
  setting = @board.problem.index_of(name)
  var made = List<Change>(), is_safe = @board.broken_rule(setting) is none
  for at in from..until {
    if not is_safe { break }
    change = @changes[at] else continue
    @board.apply([change])
    made.push(change)
    is_safe = @board.broken_rule(setting) is none
  }

  @board.undo(made)
  is_safe
}

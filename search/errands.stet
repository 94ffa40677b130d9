// Clears the way for one blocked move, however many other settings have to step aside for it.
//
// The guide weighs every order of the moves that may help, and there are too many orders if many
// are needed. An errand takes the first that works: it picks something that a broken rule lacks,
// and sends a setting to where it supplies that. Each move on the way there is an errand in its
// turn. No choice is ever taken back, so this is quick, but its failure shows nothing.

import ../formula/hints { Trail }
import ./domain { Direction, Position }
import ./remedies { Scored }
import ./search { OutOfEffort, Search, effort_per_move }
import ./tree { Move, Place, Tree }

// Trying errands from a node may take one part in this many of the effort that's left.
const effort_share = 4

// A move that has to be made, and what it was last found to be waiting for. The helpers are places
// that other settings could be sent to, with the best last.
data Errand { move: Move, need: Need? = none, helpers: List<Place> = [] }

// A part of a rule that doesn't hold.
data Need { rule: Size, trail: Trail }

// The errands for one blocked move.
type Run {
  direction: Direction,
  // The search's effort at which the run is abandoned.
  ceiling: Int,
  // The settings of the errands that are under way, which can't help each other.
  waiting: Set<Size> = Set(),
  // Each move is only tried once from each position, so that no two errands go on undoing each
  // other.
  tried: Set<(Position, Move)> = Set(),
}

// Returns a node in which some setting is closer to its goal than it has yet been on the way to
// this one. It leaves the tree at any node.
pub fn make_progress(edit search: Search, direction: Direction, node: Size) -> Size?
    fails OutOfEffort {
  ceiling = search.effort() + search.effort_left() / effort_share
  var next: Size = 0
  while search.effort() < ceiling {
    search.charge(direction, effort_per_move)
    search.tree(direction).go_to(node)
    tree = search.tree(direction)
    move = try tree.first_direct_move_from(next)
    next = move.setting + 1
    if tree.child(move).progress == tree.nodes[node].progress { continue }

    var run = Run { direction, ceiling }
    if run.make(edit search, move) { return search.tree(direction).current }
  }

  none
}

// Returns whether the move was made. An errand that fails may leave moves behind, which `tidy`
// takes out if they aren't needed.
fn Run.make(edit self, edit search: Search, wanted: Move) -> Bool {
  var errands: List<Errand> = [Errand { move: wanted }]
  while search.effort() < @ceiling {
    search.charge(@direction, effort_per_move)
    edit errand = errands.last() else return false
    move = errand.move
    @waiting.add(move.setting)
    if search.tree(@direction).blocker(move) is some(rule) {
      if @next_move(edit search, edit errand, rule) is some(helpful) {
        errands.push(Errand { move: helpful })
        continue
      }
    } else {
      @step(edit search, move)
      if errands.size == 1 { return true }
    }

    @waiting.swap_remove(move.setting)
    _ = errands.pop()
  }

  false
}

// Makes a safe move. The guide may have been to the same configuration, but by a longer way.
fn Run.step(self, edit search: Search, move: Move) {
  tree = search.tree(@direction)
  child = tree.child(move)
  node = if tree.find(child.fingerprint) is some(known) and tree.nodes[known].depth <= child.depth {
    known
  } else {
    search.add(@direction, child) else panic("no rule blocks the move")
  }

  search.tree(@direction).go_to(node)
}

// Returns a move that may help the errand's own, which breaks this rule.
fn Run.next_move(edit self, edit search: Search, edit errand: Errand, rule: Size) -> Move? {
  if errand.need?.rule == rule and @follow_helper(edit search, edit errand) is some(move) {
    return move
  }

  for trail in search.tree(@direction).suppose(errand.move, (edit tree) => tree.unmet(rule)) {
    if search.effort() >= @ceiling { break }
    need = Need { rule, trail }
    errand.helpers = @helpers_for(edit search, errand.move, need)
    errand.need = need
    if @follow_helper(edit search, edit errand) is some(move) { return move }
  }

  none
}

// Returns the next move of the best helper that would still help.
fn Run.follow_helper(edit self, edit search: Search, edit errand: Errand) -> Move? {
  need = try errand.need
  now = shortfall(edit search.tree(@direction), errand.move, need, none)
  while now > 0.0 and search.effort() < @ceiling and errand.helpers.last() is some(helper) {
    search.charge(@direction, effort_per_move)
    if shortfall(edit search.tree(@direction), errand.move, need, helper) < now {
      move = search.move_toward(@direction, helper)
      if move is some(next)
          and @tried.add((search.tree(@direction).positions[helper.setting], next)) {
        return next
      }
    }

    _ = errand.helpers.pop()
  }

  none
}

// Returns the places that would bring the need closer to being met, with the best last.
fn Run.helpers_for(self, edit search: Search, blocked: Move, need: Need) -> List<Place> {
  (now, suspects) = search.tree(@direction).suppose(blocked, (edit tree) => {
    (tree.shortfall(need.rule, need.trail), tree.suspects(need.rule, need.trail))
  })

  var scores = List<Scored>()
  for setting in suspects {
    if @waiting.has(setting) { continue }
    if search.effort() >= @ceiling { break }
    places = search.sample_places(@direction, setting)
    scored =
      remedies.score(edit search, @direction, blocked, setting, places, need.rule, need.trail)
    scores.extend(scored.filter(each => each.shortfall < now))
  }

  scores.sort_by(each => each.shortfall)
  scores.reversed().map(each => each.place)
}

// How far the need would be from being met after the blocked move, with any helper in its place.
fn shortfall(edit tree: Tree, blocked: Move, need: Need, helper: Place?) -> F64 {
  tree.suppose(blocked, (edit after) => {
    place = helper else return after.shortfall(need.rule, need.trail)
    after.suppose_at(place, (edit helped) => helped.shortfall(need.rule, need.trail))
  })
}

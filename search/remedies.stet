// Works out which other moves may clear the way for one that's blocked.

import ../formula/hints { Trail }
import ./domain { Direction, Position }
import ./search { OutOfEffort, Search, effort_per_move }
import ./tree { Move, Place, Tree }

// Moves of one setting, best first. If is_neutral, they only leave the broken rule no worse, which
// may be the first of several steps. Otherwise they bring it closer to holding.
pub data Remedy { moves: List<Move>, is_neutral: Bool }

// How far a rule would fall short with a setting in this place.
pub data Scored { place: Place, shortfall: F64 }

// The remedies are moves from the tree's current node, and may be blocked themselves.
pub fn find(edit search: Search, direction: Direction, blocked: Move) -> List<Remedy>
    fails OutOfEffort {
  var remedies = List<Remedy>()
  for rule in search.tree(direction)
      .suppose(blocked, (edit tree) => tree.broken_rules(blocked.setting)) {
    remedies.append(for_rule(edit search, direction, blocked, rule))
  }

  remedies
}

fn for_rule(edit search: Search, direction: Direction, blocked: Move, rule: Size) -> List<Remedy> {
  (shortfall, suspects) = search.tree(direction)
    .suppose(blocked, (edit tree) => { (tree.shortfall(rule), tree.suspects(rule)) })

  var helpful = List<Remedy>(), neutral = List<Remedy>()
  for setting in suspects {
    if setting == blocked.setting { continue }
    one_move_away = search.sample_moves(direction, setting)
    scores = score(edit search, direction, blocked, setting, one_move_away, rule)
    better = scores
      .filter(each => each.shortfall < shortfall)
      .map(each => Move { setting, to: each.place.position })
    no_worse = scores
      .filter(each => each.shortfall == shortfall)
      .map(each => Move { setting, to: each.place.position })
    if not better.is_empty() { helpful.push(Remedy { moves: better, is_neutral: false }) }
    if not no_worse.is_empty() { neutral.push(Remedy { moves: no_worse, is_neutral: true }) }
  }

  if helpful.is_empty() { neutral } else { helpful }
}

// Says how far the rule, or a part of it, would fall short after the blocked move, with the
// setting at each of these positions.
pub fn score(
  edit search: Search,
  direction: Direction,
  blocked: Move,
  setting: Size,
  positions: [Position],
  rule: Size,
  trail: Trail = [],
) -> List<Scored> fails OutOfEffort {
  ceiling = search.tree(direction).board.effort + search.effort_left()
  scores = search.tree(direction).suppose(
    blocked,
    (edit tree) => score_places(edit tree, setting, positions, rule, trail, ceiling),
  )
  search.charge(direction, scores.size * effort_per_move)
  scores
}

// Sorts by the rule's shortfall at each place, and then by the distance that it leaves. A long
// formula brings many places that each cost much, so this stops once the board's effort is past the
// ceiling, and the search's next charge then fails.
fn score_places(
  edit tree: Tree,
  setting: Size,
  positions: [Position],
  rule: Size,
  trail: Trail,
  ceiling: Int,
) -> List<Scored> {
  var scores = List<Scored>()
  for position in positions {
    if tree.board.effort > ceiling { break }
    place = Place { setting, position }
    scores.push(Scored {
      place,
      shortfall: tree.suppose_at(place, (edit after) => after.shortfall(rule, trail)),
    })
  }

  scores.sort_by(each => (each.shortfall, tree.domains[setting].distance(each.place.position)))
  scores
}

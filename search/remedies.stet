// Works out which other moves may clear the way for one that's blocked.

import ../formula/hints { Trail }
import ./domain { Direction }
import ./search { OutOfEffort, Search, effort_per_move }
import ./tree { Move, Tree }

// Moves of one setting, best first. If is_neutral, they only leave the broken rule no worse, which
// may be the first of several steps. Otherwise they bring it closer to holding.
pub data Remedy { moves: List<Move>, is_neutral: Bool }

pub data Scored { move: Move, shortfall: F64 }

// The remedies are moves from the tree's current node, and may be blocked themselves.
pub fn find(edit search: Search, direction: Direction, blocked: Move) -> List<Remedy>
    fails OutOfEffort {
  var remedies = List<Remedy>()
  for rule in search.tree(direction)
      .suppose(blocked, (edit tree) => tree.broken_rules(blocked.setting)) {
    remedies.append(for_rule(edit search, direction, blocked, rule))
  }

  remedies
}

fn for_rule(edit search: Search, direction: Direction, blocked: Move, rule: Size) -> List<Remedy> {
  (shortfall, suspects) = search.tree(direction)
    .suppose(blocked, (edit tree) => { (tree.shortfall(rule), tree.suspects(rule)) })

  var helpful = List<Remedy>(), neutral = List<Remedy>()
  for setting in suspects {
    if setting == blocked.setting { continue }
    moves = search.sample_moves(direction, setting)
    scores = score(edit search, direction, blocked, moves, rule)
    better = scores.filter(each => each.shortfall < shortfall).map(each => each.move)
    no_worse = scores.filter(each => each.shortfall == shortfall).map(each => each.move)
    if not better.is_empty() { helpful.push(Remedy { moves: better, is_neutral: false }) }
    if not no_worse.is_empty() { neutral.push(Remedy { moves: no_worse, is_neutral: true }) }
  }

  if helpful.is_empty() { neutral } else { helpful }
}

// Says how far the rule, or a part of it, would fall short after the blocked move and each of
// these.
pub fn score(
  edit search: Search,
  direction: Direction,
  blocked: Move,
  moves: [Move],
  rule: Size,
  trail: Trail = [],
) -> List<Scored> fails OutOfEffort {
  ceiling = search.tree(direction).board.effort + search.effort_left()
  scores = search.tree(direction)
    .suppose(blocked, (edit tree) => score_moves(edit tree, moves, rule, trail, ceiling))
  search.charge(direction, scores.size * effort_per_move)
  scores
}

// Sorts by the rule's shortfall after each move, and then by the distance that it leaves. A long
// formula brings many moves that each cost much, so this stops once the board's effort is past the
// ceiling, and the search's next charge then fails.
fn score_moves(
  edit tree: Tree,
  moves: [Move],
  rule: Size,
  trail: Trail,
  ceiling: Int,
) -> List<Scored> {
  var scores = List<Scored>()
  for move in moves {
    if tree.board.effort > ceiling { break }
    scores.push(Scored {
      move,
      shortfall: tree.suppose(move, (edit after) => after.shortfall(rule, trail)),
    })
  }

  scores.sort_by(each => (each.shortfall, tree.domains[each.move.setting].distance(each.move.to)))
  scores
}

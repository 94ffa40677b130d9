// Two trees that grow toward each other, one from the start and one from the target, and the effort
// that has gone into them. What to try next is up to the caller.

import ../plans { Change, NoPlan }
import ../problem { Problem }
import ./domain { Direction }
import ./tree { Move, Node, Tree }

pub data Route { changes: List<Change>, is_known_shortest: Bool }

// A configuration that's in both trees, and the number of changes in the route through it.
pub data Meeting { forward: Size, backward: Size, length: Size }

pub data OutOfEffort {}

// Effort stands for both time and memory. A unit is about the work of reading one setting in a
// rule, and a node is priced so that the default limit keeps them to a few hundred megabytes.
const effort_per_move = 10
const effort_per_node = 500

pub type Search {
  trees: [Tree; 2],
  pub readonly meeting: Meeting?,
  limit: Int,
  listed_moves: Int = 0,
}

pub fn Search.new(problem: Problem, limit: Int) -> Search fails NoPlan {
  trees = [Tree(problem, :forward), Tree(problem, :backward)]
  is_done = trees[0].nodes[tree.root].remaining == 0
  meeting = if is_done {
    Meeting { forward: tree.root, backward: tree.root, length: 0 }
  } else {
    none
  }

  Search { trees, meeting, limit }
}

pub fn Search.tree(self, direction: Direction) -> edit Tree { @trees[Int(direction)] }

pub fn Search.effort(self) -> Int {
  @listed_moves * effort_per_move
    + @trees.sum(tree => tree.board.effort + tree.nodes.size * effort_per_node)
}

pub fn Search.check_effort(self) fails OutOfEffort {
  if @effort() > @limit { fail OutOfEffort {} }
}

// Returns every move of one setting from a tree's current node.
pub fn Search.moves(edit self, direction: Direction, setting: Size) -> List<Move>
    fails OutOfEffort {
  from = @tree(direction).positions[setting]
  count = @tree(direction).domains[setting].most_moves(from)

  // A range can have more moves than memory holds, so they're paid for first.
  if count * effort_per_node > @limit { fail OutOfEffort {} }
  @listed_moves += Int(count)
  @check_effort()
  @tree(direction).domains[setting].moves(from).map(to => Move { setting, to })
}

// Adds a child of a tree's current node, unless it breaks a rule, and looks for it in the other.
pub fn Search.add(edit self, direction: Direction, node: Node) -> Size? fails OutOfEffort {
  @check_effort()
  index = try @tree(direction).add(node)
  other = @trees[1 - Int(direction)]
  if other.find(node.fingerprint) is some(twin) {
    length = node.depth + other.nodes[twin].depth
    if @meeting is not some(best) or length < best.length {
      @meeting = match direction {
        :forward => Meeting { forward: index, backward: twin, length }
        :backward => Meeting { forward: twin, backward: index, length }
      }
    }
  }

  index
}

pub fn Search.route(self, meeting: Meeting, is_known_shortest: Bool) -> Route {
  changes = @tree(:forward).changes(meeting.forward) + @tree(:backward).changes(meeting.backward)
  Route { changes, is_known_shortest }
}

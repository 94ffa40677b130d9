// Two trees that grow toward each other, one from the start and one from the target, and the effort
// that has gone into them. What to try next is up to the caller.

import ../plans { Change, NoPlan, Obstacle }
import ../problem { Problem }
import ./domain { Direction, Position }
import ./tree { Move, Node, Place, Tree }

pub data Route { changes: List<Change>, is_known_shortest: Bool }

// A configuration that's in both trees, and the number of changes in the route through it.
pub data Meeting { forward: Size, backward: Size, length: Size }

pub data OutOfEffort {}

// Effort stands for both time and memory. A unit is about the work of evaluating one part of a
// formula, and what's stored is priced so that the default limit keeps it to a few hundred MB.
pub const effort_per_move = 10
pub const effort_per_setting = 3
pub const effort_per_entry = 150
pub const effort_per_number = 30
const effort_per_node = 350

pub type Search {
  trees: [Tree; 2],
  pub readonly meeting: Meeting?,
  limit: Int,
  charges: [Int; 2] = [0, 0],
}

pub fn Search.new(problem: Problem, limit: Int) -> Search fails NoPlan {
  trees = [Tree(problem, :forward), Tree(problem, :backward)]
  is_done = trees[0].nodes[tree.root].remaining == 0
  meeting = if is_done {
    Meeting { forward: tree.root, backward: tree.root, length: 0 }
  } else {
    none
  }

  Search { trees, meeting, limit }
}

pub fn Search.tree(self, direction: Direction) -> edit Tree { @trees[Int(direction)] }

pub fn Search.effort_of(self, direction: Direction) -> Int {
  tree = @tree(direction)
  @charges[Int(direction)] + tree.board.effort + tree.nodes.size * effort_per_node
}

pub fn Search.effort(self) -> Int { @effort_of(:forward) + @effort_of(:backward) }

pub fn Search.effort_left(self) -> Int { @limit - @effort() }

// Counts work that the trees don't see.
pub fn Search.charge(edit self, direction: Direction, effort: Size) fails OutOfEffort {
  @charges[Int(direction)] += effort
  if @effort() > @limit { fail OutOfEffort {} }
}

// Returns every move of one setting from a tree's current node. Returns none for a range so long
// that its moves alone would take more than this direction's half of the limit.
pub fn Search.moves(self, direction: Direction, setting: Size) -> List<Move>? {
  tree = @tree(direction)
  from = tree.positions[setting]
  if tree.domains[setting].most_moves(from) * effort_per_node > @limit / 2 { return none }
  tree.domains[setting].moves(from).map(to => Move { setting, to })
}

// Returns where one move can take a setting from a tree's current node. A long range is sampled,
// and its sample takes in the numbers of the formulas that read the setting.
pub fn Search.sample_moves(edit self, direction: Direction, setting: Size) -> List<Position>
    fails OutOfEffort {
  tree = @tree(direction)
  domain = tree.domains[setting]
  from = tree.positions[setting]
  named = if domain.is_long_range(from) { tree.board.numbers_for(setting) } else { [] }
  moves = domain.sample_moves(from, named)
  @charge(direction, named.size * effort_per_number)
  moves
}

// The same for any number of moves.
pub fn Search.sample_places(edit self, direction: Direction, setting: Size) -> List<Position>
    fails OutOfEffort {
  tree = @tree(direction)
  domain = tree.domains[setting]
  named = if domain.is_range() { tree.board.numbers_for(setting) } else { [] }
  places = domain.sample_places(tree.positions[setting], named)
  @charge(direction, named.size * effort_per_number + domain.count_links() * effort_per_move)
  places
}

// Returns the next move on the way to a place.
pub fn Search.move_toward(edit self, direction: Direction, place: Place) -> Move?
    fails OutOfEffort {
  tree = @tree(direction)
  domain = tree.domains[place.setting]
  to = domain.move_toward(tree.positions[place.setting], place.position)
  @charge(direction, domain.count_links() * effort_per_move)
  Move { setting: place.setting, to: try to }
}

// Adds a child of a tree's current node, unless it breaks a rule, and looks for it in the other.
pub fn Search.add(edit self, direction: Direction, node: Node) -> Size? {
  index = try @tree(direction).add(node)
  other = @trees[1 - Int(direction)]
  if other.find(node.fingerprint) is some(twin) {
    length = node.depth + other.nodes[twin].depth
    if @meeting is not some(best) or length < best.length {
      @meeting = match direction {
        :forward => Meeting { forward: index, backward: twin, length }
        :backward => Meeting { forward: twin, backward: index, length }
      }
    }
  }

  index
}

pub fn Search.route(self, meeting: Meeting, is_known_shortest: Bool) -> Route {
  changes = @tree(:forward).changes(meeting.forward) + @tree(:backward).changes(meeting.backward)
  Route { changes, is_known_shortest }
}

// Says what held the search back, in the direction that came closer.
pub fn Search.obstacles(edit self) -> List<Obstacle> {
  direction = Direction.all.min_by(each => @tree(each).nodes[@tree(each).closest_node()].remaining)
    else panic("there are two directions")

  @tree(direction).obstacles()
}

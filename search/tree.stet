// The configurations that a search has reached from one end. All of them obey every rule.
//
// A node only stores the move that led to it. The tree has one whole configuration, the current
// one, and walks it from node to node.

import bitset { BitSet }
import splitmix
import ../board { Board }
import ../formula/hints { Trail }
import ../plans { Change, NoPlan, Obstacle }
import ../problem { Problem }
import ./domain { Direction, Distance, Domain, Position }

// One permitted change.
pub data Move { setting: Size, to: Position }

// A position for a setting, which may be any number of moves away.
pub data Place { setting: Size, position: Position }

// Stands for a configuration. With 128 bits, two that share one are too unlikely to plan for.
pub type Fingerprint = (u64, u64)

pub data Node {
  parent: Size,
  move: Move,
  from: Position,
  depth: Size,
  // The fewest changes that would reach the other end, if there were no rules.
  remaining: Distance,
  // Counts the moves since the root that took a setting closer to its goal than it had yet been.
  // Unlike remaining, it isn't set back by a temporary change.
  progress: Size = 0,
  fingerprint: Fingerprint,
}

pub const root = 0

pub type Tree {
  direction: Direction,
  pub readonly domains: List<Domain>,
  pub readonly nodes: List<Node>,
  // The shallowest node for each configuration.
  shallowest: Map<Fingerprint, Size>,
  pub readonly current: Size = root,
  pub readonly positions: List<Position>,
  // The settings that aren't at their goals.
  unfinished: BitSet,
  // Each setting's least distance on the way to the current node.
  closest: List<Distance>,
  pub readonly board: Board,
}

pub fn Tree.new(problem: Problem, direction: Direction) -> Tree fails NoPlan {
  domains = problem.start.map((name, start) => {
    Domain.new(start, problem.target[name], problem.permits.get(name), direction)
      else fail NoPlan.no_route(name)
  })

  var fingerprint: Fingerprint = (0, 0), remaining: Distance = 0, unfinished = BitSet()
  for setting, domain in domains {
    fingerprint = toggled(fingerprint, setting, domain.origin)
    remaining += domain.distance(domain.origin)
    if domain.origin != domain.goal { unfinished.add(setting) }
  }

  no_move = Move { setting: 0, to: 0 }
  Tree {
    direction,
    positions: domains.map(domain => domain.origin),
    unfinished,
    closest: domains.map(domain => domain.distance(domain.origin)),
    domains,
    nodes: [Node { parent: root, move: no_move, from: 0, depth: 0, remaining, fingerprint }],
    shallowest: Map.of_pairs([(fingerprint, root)]),
    board: match direction {
      :forward => Board(problem, problem.start)
      :backward => Board(problem, problem.target)
    },
  }
}

// Adds a setting's position to a fingerprint, or takes it out again.
fn toggled(fingerprint: Fingerprint, setting: Size, position: Position) -> Fingerprint {
  (
    fingerprint.0 ^ splitmix.mix(splitmix.mix(u64(2 * setting + 1)) +% u64.wrap(position)),
    fingerprint.1 ^ splitmix.mix(splitmix.mix(u64(2 * setting + 2)) +% u64.wrap(position)),
  )
}

pub fn Tree.find(self, fingerprint: Fingerprint) -> Size? { @shallowest.get(fingerprint) }

// Returns the node that a move from the current one would make.
pub fn Tree.child(self, move: Move) -> Node {
  parent = @nodes[@current]
  domain = @domains[move.setting]
  from = @positions[move.setting]
  Node {
    parent: @current,
    move,
    from,
    depth: parent.depth + 1,
    remaining: parent.remaining - domain.distance(from) + domain.distance(move.to),
    progress: parent.progress + Int(domain.distance(move.to) < @closest[move.setting]),
    fingerprint: toggled(toggled(parent.fingerprint, move.setting, from), move.setting, move.to),
  }
}

// Adds a child of the current node, unless it breaks a rule.
pub fn Tree.add(edit self, node: Node) -> Size? {
  if @blocker(node.move) is not none { return none }
  @shallowest[node.fingerprint] = @nodes.size
  @nodes.push(node)
  @nodes.size - 1
}

// Returns a rule that a move from the current node would break.
pub fn Tree.blocker(edit self, move: Move) -> Size? {
  @suppose(move, (edit tree) => tree.board.broken_rule(move.setting))
}

// Asks a question about the configuration that a move would lead to, which may break rules.
pub fn Tree.suppose<Answer: Owned>(edit self, move: Move, ask: fn(edit Tree) -> Answer) -> Answer {
  @suppose_at(Place { setting: move.setting, position: move.to }, ask)
}

// The same for a place, however the setting would get there.
pub fn Tree.suppose_at<Answer: Owned>(
  edit self,
  place: Place,
  ask: fn(edit Tree) -> Answer,
) -> Answer {
  from = @positions[place.setting]
  @set(place.setting, place.position)
  answer = ask(edit self)
  @set(place.setting, from)
  answer
}

pub fn Tree.shortfall(edit self, rule: Size, trail: Trail = []) -> F64 {
  @board.shortfall(rule, trail)
}

pub fn Tree.suspects(edit self, rule: Size, trail: Trail = []) -> List<Size> {
  @board.suspects(rule, trail)
}

pub fn Tree.unmet(edit self, rule: Size) -> List<Trail> { @board.unmet(rule) }

// Returns every rule that reads this setting and is broken.
pub fn Tree.broken_rules(edit self, setting: Size) -> List<Size> {
  @board.readers[setting].map(reader => reader.rule).filter(rule => not @board.holds(rule))
}

fn Tree.set(edit self, setting: Size, position: Position) {
  @positions[setting] = position
  if position == @domains[setting].goal {
    @unfinished.remove(setting)
  } else {
    @unfinished.add(setting)
  }

  @board.set(setting, @domains[setting].value(position))
}

// Walks up to the ancestor that the current node shares with this one, and then down.
pub fn Tree.go_to(edit self, destination: Size) {
  var descent = List<Size>(), ancestor = destination
  while @current != ancestor {
    node = @nodes[@current]
    if node.depth >= @nodes[ancestor].depth {
      @set(node.move.setting, node.from)
      @closest[node.move.setting] += node.progress - @nodes[node.parent].progress
      @current = node.parent
    } else {
      descent.push(ancestor)
      ancestor = @nodes[ancestor].parent
    }
  }

  for index in reverse descent {
    node = @nodes[index]
    @set(node.move.setting, node.move.to)
    @closest[node.move.setting] -= node.progress - @nodes[node.parent].progress
  }

  @current = destination
}

// Returns the changes between the root and a node, as they'd be made on the way to the target.
pub fn Tree.changes(self, destination: Size) -> List<Change> {
  var changes = List<Change>(), at = destination
  while at != root {
    node = @nodes[at]
    setting = @board.problem.start.key_at(node.move.setting)
    inner = @domains[node.move.setting].value(node.from)
    outer = @domains[node.move.setting].value(node.move.to)
    changes.push(match @direction {
      :forward => Change { setting, from: inner, to: outer }
      :backward => Change { setting, from: outer, to: inner }
    })

    at = node.parent
  }

  if @direction is :forward { changes.reverse() }
  changes
}

pub fn Tree.direct_move(self, setting: Size) -> Move? {
  Move { setting, to: try @domains[setting].direct_move(@positions[setting]) }
}

// The direct move of this setting, or else of the next that has one.
pub fn Tree.first_direct_move_from(self, setting: Size) -> Move? {
  @direct_move(try @unfinished.first_from(setting))
}

pub fn Tree.closest_node(self) -> Size {
  @nodes.find_min_by(node => node.remaining) else panic("a tree has a root")
}

// Says what blocks each direct move, at the node that came closest to the other end.
pub fn Tree.obstacles(edit self) -> List<Obstacle> {
  @go_to(@closest_node())
  var obstacles = List<Obstacle>()
  for setting in 0..@domains.size {
    move = @direct_move(setting) else continue
    rule = @blocker(move) else continue
    obstacles.push(Obstacle {
      setting: @board.problem.start.key_at(setting),
      rule: @board.problem.rules[rule].name,
    })
  }

  obstacles
}

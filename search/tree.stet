// The configurations that a search has reached from one end. All of them obey every rule.
//
// A node only stores the move that led to it. The tree has one whole configuration, the current
// one, and walks it from node to node.

import splitmix
import ../board { Board }
import ../plans { Change, NoPlan, Obstacle }
import ../problem { Problem }
import ./domain { Direction, Distance, Domain, Position }

pub data Move { setting: Size, to: Position }

// Stands for a configuration. With 128 bits, two that share one are too unlikely to plan for.
pub type Fingerprint = (u64, u64)

pub data Node {
  parent: Size,
  move: Move,
  from: Position,
  depth: Size,
  // The fewest changes that would reach the other end, if there were no rules.
  remaining: Distance,
  fingerprint: Fingerprint,
}

pub const root = 0

pub type Tree {
  direction: Direction,
  pub readonly domains: List<Domain>,
  pub readonly nodes: List<Node>,
  // The shallowest node for each configuration.
  shallowest: Map<Fingerprint, Size>,
  pub readonly current: Size = root,
  pub readonly positions: List<Position>,
  pub readonly board: Board,
}

pub fn Tree.new(problem: Problem, direction: Direction) -> Tree fails NoPlan {
  domains = problem.start.map((name, start) => {
    Domain.new(start, problem.target[name], problem.permits.get(name), direction)
      else fail NoPlan.no_route(name)
  })

  var fingerprint: Fingerprint = (0, 0), remaining: Distance = 0
  for setting, domain in domains {
    fingerprint = toggled(fingerprint, setting, domain.origin)
    remaining += domain.distance(domain.origin)
  }

  no_move = Move { setting: 0, to: 0 }
  Tree {
    direction,
    positions: domains.map(domain => domain.origin),
    domains,
    nodes: [Node { parent: root, move: no_move, from: 0, depth: 0, remaining, fingerprint }],
    shallowest: Map.of_pairs([(fingerprint, root)]),
    board: match direction {
      :forward => Board(problem, problem.start)
      :backward => Board(problem, problem.target)
    },
  }
}

// Adds a setting's position to a fingerprint, or takes it out again.
fn toggled(fingerprint: Fingerprint, setting: Size, position: Position) -> Fingerprint {
  (
    fingerprint.0 ^ splitmix.mix(splitmix.mix(u64(2 * setting + 1)) +% u64.wrap(position)),
    fingerprint.1 ^ splitmix.mix(splitmix.mix(u64(2 * setting + 2)) +% u64.wrap(position)),
  )
}

pub fn Tree.find(self, fingerprint: Fingerprint) -> Size? { @shallowest.get(fingerprint) }

// Returns the node that a move from the current one would make.
pub fn Tree.child(self, move: Move) -> Node {
  parent = @nodes[@current]
  domain = @domains[move.setting]
  from = @positions[move.setting]
  Node {
    parent: @current,
    move,
    from,
    depth: parent.depth + 1,
    remaining: parent.remaining - domain.distance(from) + domain.distance(move.to),
    fingerprint: toggled(toggled(parent.fingerprint, move.setting, from), move.setting, move.to),
  }
}

// Adds a child of the current node, unless it breaks a rule.
pub fn Tree.add(edit self, node: Node) -> Size? {
  if @blocker(node.move) is not none { return none }
  @shallowest[node.fingerprint] = @nodes.size
  @nodes.push(node)
  @nodes.size - 1
}

// Returns a rule that a move from the current node would break.
pub fn Tree.blocker(edit self, move: Move) -> Size? {
  from = @positions[move.setting]
  @place(move.setting, move.to)
  rule = @board.broken_rule(move.setting)
  @place(move.setting, from)
  rule
}

fn Tree.place(edit self, setting: Size, position: Position) {
  @positions[setting] = position
  @board.set(setting, @domains[setting].value(position))
}

// Walks up to the ancestor that the current node shares with this one, and then down.
pub fn Tree.go_to(edit self, destination: Size) {
  var descent = List<Size>(), ancestor = destination
  while @current != ancestor {
    node = @nodes[@current]
    if node.depth >= @nodes[ancestor].depth {
      @place(node.move.setting, node.from)
      @current = node.parent
    } else {
      descent.push(ancestor)
      ancestor = @nodes[ancestor].parent
    }
  }

  for index in reverse descent {
    move = @nodes[index].move
    @place(move.setting, move.to)
  }

  @current = destination
}

// Returns the changes between the root and a node, as they'd be made on the way to the target.
pub fn Tree.changes(self, destination: Size) -> List<Change> {
  var changes = List<Change>(), at = destination
  while at != root {
    node = @nodes[at]
    setting = @board.problem.start.key_at(node.move.setting)
    inner = @domains[node.move.setting].value(node.from)
    outer = @domains[node.move.setting].value(node.move.to)
    changes.push(match @direction {
      :forward => Change { setting, from: inner, to: outer }
      :backward => Change { setting, from: outer, to: inner }
    })

    at = node.parent
  }

  if @direction is :forward { changes.reverse() }
  changes
}

pub fn Tree.direct_move(self, setting: Size) -> Move? {
  Move { setting, to: try @domains[setting].direct_move(@positions[setting]) }
}

// Says what blocks each direct move, at the node that came closest to the other end.
pub fn Tree.obstacles(edit self) -> List<Obstacle> {
  @go_to(@nodes.find_min_by(node => node.remaining) else panic("a tree has a root"))
  var obstacles = List<Obstacle>()
  for setting in 0..@domains.size {
    move = @direct_move(setting) else continue
    rule = @blocker(move) else continue
    obstacles.push(Obstacle {
      setting: @board.problem.start.key_at(setting),
      rule: @board.problem.rules[rule].name,
    })
  }

  obstacles
}

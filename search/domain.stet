// The values that one setting can pass through, and the moves between them.

import graph { Graph, Network }
import ../permits { Permit, Range, gap }
import ../values { Value }

// Stands for one of a setting's values. In a range it's the number itself, and otherwise it's an
// index. It's the same in both directions.
pub type Position = Int

// A number of changes. Crossing a range can take more than an Int holds.
pub type Distance = i128

// A backward search begins at the target, and makes each permitted change in reverse.
pub type Direction = forward | backward

// The goal can be reached from the origin, and from every position that a move leads to.
pub type Domain { pub readonly origin: Position, pub readonly goal: Position, layout: Layout }

type Layout = free(Free) | linked(Linked) | range(Range)

// A move goes from any source to any destination. Position 0 is the start, which a permit needn't
// list. In that case it can be left but not entered, or the reverse when going backward.
data Free { values: List<Value>, first_source: Position, first_destination: Position }

// A distance is none where the goal is out of reach, and no move leads there. The moves from each
// position are worked out once, since the search is only charged for those that it tries.
data Linked {
  values: List<Value>,
  distances: List<Int?>,
  moves: List<List<Position>>,
  direct_moves: List<Position?>,
}

// Up to this many moves, a sample would save little over trying them all.
const long_range = 256

// Returns none if no series of permitted changes leads from start to target.
pub fn Domain.new(start: Value, target: Value, permit: Permit?, direction: Direction) -> Domain? {
  match permit {
    some(:one_of(listed)) if listed.has(target) => free(start, target, listed, direction)
    some(:moves(pairs)) => linked(start, target, pairs, direction)
    some(:range(range))
        if start is :number(a) and target is :number(b) and range.has(a) and range.has(b) => {
      (origin, goal) = directed(a, b, direction)
      Domain { origin, goal, layout: :range(range) }
    }
    // The setting could never get to its target after a change, so it has to be there already.
    else => if start == target { free(start, target, [], direction) } else { none }
  }
}

fn free(start: Value, target: Value, listed: [Value], direction: Direction) -> Domain {
  var values = Set.of([start])
  values.extend(listed)
  (origin, goal) = directed(0, position_in(values, target), direction)
  (first_source, first_destination) = directed(0, if listed.has(start) { 0 } else { 1 }, direction)
  Domain {
    origin,
    goal,
    layout: :free(Free { values: values.keys(), first_source, first_destination }),
  }
}

fn linked(start: Value, target: Value, pairs: [(Value, Value)], direction: Direction) -> Domain? {
  var values = Set.of([start, target])
  for (from, to) in pairs { values.extend([from, to]) }
  (origin, goal) = directed(0, position_in(values, target), direction)
  edges = pairs.map(((from, to)) => {
    directed(position_in(values, from), position_in(values, to), direction)
  })

  links = Network.from_edges(values.size, edges) else panic("each edge joins two of the values")
  routes = links.reversed().shortest_paths([goal], List.filled(edges.size, u32(1)))
  distances = List.filled_by(values.size, position => routes.cost(position))
  if distances[origin] is none { return none }

  moves = List.filled_by(values.size, from => {
    links.successors(from).map(to => Int(to)).filter(to => to != from and distances[to] is not none)
  })

  direct_moves = moves.map(choices => {
    choices.min_by(to => distances[to] else panic("no move leads to a dead end"))
  })

  layout = Layout.linked(Linked { values: values.keys(), distances, moves, direct_moves })
  Domain { origin, goal, layout }
}

fn directed(from: Int, to: Int, direction: Direction) -> (Int, Int) {
  match direction {
    :forward => (from, to)
    :backward => (to, from)
  }
}

fn position_in(values: Set<Value>, value: Value) -> Position {
  values.position(value) else panic("the value was added")
}

pub fn Domain.value(self, position: Position) -> Value {
  match @layout {
    :free(free) => free.values[position]
    :linked(linked) => linked.values[position]
    :range(_) => :number(position)
  }
}

// The fewest changes that would take the setting to its goal, if there were no rules.
pub fn Domain.distance(self, from: Position) -> Distance {
  match @layout {
    :free(_) => if from == @goal { 0 } else { 1 }
    :linked(linked) => linked.distances[from] else panic("no move leads to a dead end")
    :range(range) => (gap(from, @goal) + range.max_step - 1) / range.max_step
  }
}

// A move that shortens the distance, or none at the goal.
pub fn Domain.direct_move(self, from: Position) -> Position? {
  if from == @goal { return none }
  match @layout {
    :free(_) => @goal
    :linked(linked) => linked.direct_moves[from]
    :range(range) => {
      (low, high) = one_step_around(range, from)
      @goal.clamp(low, high)
    }
  }
}

// A bound on the size of `moves`, which for a range may be too many to list.
pub fn Domain.most_moves(self, from: Position) -> i128 {
  match @layout {
    :free(free) => free.values.size
    :linked(linked) => linked.moves[from].size
    :range(range) => {
      (low, high) = one_step_around(range, from)
      gap(low, high)
    }
  }
}

pub fn Domain.moves(self, from: Position) -> List<Position> {
  var moves = List<Position>()
  match @layout {
    :free(free) => if from >= free.first_source {
      for to in free.first_destination..free.values.size { moves.push(to) }
    }
    :linked(linked) => return linked.moves[from]
    :range(range) => {
      (low, high) = one_step_around(range, from)
      for to in low..=high { moves.push(to) }
    }
  }

  moves.retain(to => to != from)
  moves
}

fn Free.allows(self, from: Position, to: Position) -> Bool {
  to != from and from >= @first_source and to >= @first_destination
}

// Returns where a change to this value leads, or none if that isn't one of the moves.
pub fn Domain.move_to(self, from: Position, value: Value) -> Position? {
  match @layout {
    :free(free) => {
      to = try free.values.find(value)
      if free.allows(from, to) { to } else { none }
    }
    :linked(linked) => linked.moves[from].first_where(to => linked.values[to] == value)
    :range(range) => {
      :number(to) = value else return none
      if to != from and range.has(to) and gap(from, to) <= range.max_step { to } else { none }
    }
  }
}

// Returns the moves that lead to one of these positions.
pub fn Domain.moves_among(self, from: Position, choices: Set<Position>) -> List<Position> {
  match @layout {
    :free(free) => choices.keys().filter(to => free.allows(from, to))
    :linked(linked) => linked.moves[from].filter(to => choices.has(to))
    :range(range) => choices.keys().filter(to => to != from and gap(from, to) <= range.max_step)
  }
}

// Returns the origin and every position that moves lead to from it, or none if there are more than
// the limit.
pub fn Domain.positions(self, limit: Int) -> List<Position>? {
  positions: List<Position> = match @layout {
    :free(_) => [@origin] + @moves(@origin)
    :linked(linked) => graph.reachable([@origin], from => linked.moves[from]).keys()
    :range(range) if gap(range.low, range.high) >= limit => return none
    :range(range) => List.filled_by(range.high - range.low + 1, at => range.low + at)
  }

  if positions.size <= limit { positions } else { none }
}

pub fn Domain.can_change(self) -> Bool {
  if @layout is :range(range) { range.low < range.high } else { not @moves(@origin).is_empty() }
}

pub fn Domain.is_range(self) -> Bool { @layout is :range(_) }

pub fn Domain.is_long_range(self, from: Position) -> Bool {
  @layout is :range(_) and @most_moves(from) > long_range
}

// Returns the same as `moves`, except that in a long range it picks a few strides of every scale,
// and the numbers at and next to those that are named.
pub fn Domain.sample_moves(self, from: Position, named: [Int]) -> List<Position> {
  :range(range) = @layout else return @moves(from)
  if not @is_long_range(from) { return @moves(from) }

  (low, high) = one_step_around(range, from)
  var moves = Set.of([@goal.clamp(low, high), low, high]), stride: i128 = 1
  while stride < gap(low, high) {
    if from - stride > low { moves.add(Int(from - stride)) }
    if from + stride < high { moves.add(Int(from + stride)) }
    stride *= 2
  }

  for number in named {
    for near in [i128(number), i128(number) - 1, i128(number) + 1] {
      if low <= near <= high { moves.add(Int(near)) }
    }
  }

  moves.keys().filter(to => to != from)
}

// Returns the other positions that any number of moves lead to. A long range is sampled, as if one
// move could cross it.
pub fn Domain.sample_places(self, from: Position, named: [Int]) -> List<Position> {
  match @layout {
    :free(_) => @moves(from)
    :linked(linked) =>
      graph.reachable([from], at => linked.moves[at]).keys().filter(to => to != from)
    :range(range) => {
      unlimited = Layout.range(Range { low: range.low, high: range.high })
      Domain { origin: @origin, goal: @goal, layout: unlimited }.sample_moves(from, named)
    }
  }
}

// The first move of a shortest way to another position, or none if moves don't lead there.
pub fn Domain.move_toward(self, from: Position, to: Position) -> Position? {
  match @layout {
    :free(free) => if free.allows(from, to) { to } else { none }
    :linked(linked) => (try Graph.of_lists(linked.moves).shortest_path(from, at => at == to)).get(1)
    :range(range) => {
      (low, high) = one_step_around(range, from)
      to.clamp(low, high)
    }
  }
}

// The most that `sample_places` or `move_toward` has to look through, besides what it returns.
pub fn Domain.count_links(self) -> Size {
  if @layout is :linked(linked) {
    linked.moves.size + linked.moves.sum(moves => moves.size)
  } else {
    0
  }
}

// The lowest and the highest number that one change can lead to.
fn one_step_around(range: Range, from: Int) -> (Int, Int) {
  low = max(i128(from) - range.max_step, range.low)
  high = min(i128(from) + range.max_step, range.high)
  (Int(low), Int(high))
}

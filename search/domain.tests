type Small = Int where 0 <= it <= 4

type SmallPermit =
  | fixed
  | one_of(List<Small>)
  | moves(List<(Small, Small)>)
  | range(Small, Small, Small)

fn SmallPermit.permit(self) -> Permit? {
  match self {
    :fixed => none
    :one_of(numbers) => Permit.one_of(numbers.map(n => Value.number(n)))
    :moves(pairs) => Permit.moves(pairs.map(((a, b)) => (Value.number(a), Value.number(b))))
    :range(a, b, step) =>
      Permit.range(Range { low: min(a, b), high: max(a, b), max_step: step + 1 })
  }
}

fn is_link(permit: Permit?, from: Int, to: Int, direction: Direction) -> Bool {
  (a, b) = if direction is :forward { (from, to) } else { (to, from) }
  permit is some(given) and given.allows(:number(a), :number(b))
}

fn plain_distance(permit: Permit?, from: Int, goal: Int, direction: Direction) -> Int? {
  var reached: List<Int> = [from]
  for steps in 0..5 {
    if reached.has(goal) { return steps }
    reached = [0, 1, 2, 3, 4].filter(to => reached.any(at => is_link(permit, at, to, direction)))
  }

  none
}

fn Domain.number(self, position: Position) -> Int {
  :number(number) = @value(position) else panic("these tests use numbers")
  number
}

test "moves and distances follow the permit" (small: SmallPermit, start: Small, target: Small) {
  permit = small.permit()
  direction = each(Direction.all)
  (origin, goal) = if direction is :forward { (start, target) } else { (target, start) }
  domain = Domain.new(:number(start), :number(target), permit, direction) else {
    expect plain_distance(permit, origin, goal, direction) is none
    return
  }

  expect domain.number(domain.origin) == origin and domain.number(domain.goal) == goal
  expect domain.can_change() == (graph.reachable([domain.origin], at => domain.moves(at)).size > 1)
  for position in graph.reachable([domain.origin], at => domain.moves(at)) {
    from = domain.number(position)
    moves = domain.moves(position)
    expect Int(domain.distance(position)) == plain_distance(permit, from, goal, direction)
    expect moves.size <= domain.most_moves(position)
    expect moves.all(to => is_link(permit, from, domain.number(to), direction))

    // A move may be left out only if no route from the origin to the goal uses it.
    for to in 0..=4 {
      if is_link(permit, from, to, direction)
          and plain_distance(permit, to, goal, direction) is not none {
        expect moves.any(move => domain.number(move) == to)
      }
    }

    everywhere = Set.of(domain.positions(5) else panic("there are five numbers"))
    expect Set.of(domain.moves_among(position, everywhere)) == Set.of(moves)
    for to in 0..=4 {
      expect domain.move_to(position, :number(to))
        == moves.first_where(move => domain.number(move) == to)
    }

    if domain.direct_move(position) is some(to) {
      expect moves.has(to) and domain.distance(to) == domain.distance(position) - 1
    } else {
      expect from == goal
    }
  }
}

test "each place that moves lead to is listed, and is reached in the fewest" (
  small: SmallPermit,
  start: Small,
  target: Small,
) {
  permit = small.permit()
  direction = each(Direction.all)
  domain = Domain.new(:number(start), :number(target), permit, direction) else return
  reachable = graph.reachable([domain.origin], at => domain.moves(at))
  for from in reachable {
    places = domain.sample_places(from, [])
    expect Set.of(places + [from]) == graph.reachable([from], at => domain.moves(at))
    for to in reachable.filter(other => other != from) {
      next = domain.move_toward(from, to)
      expect (next is not none) == places.has(to)
      move = next else continue
      expect domain.moves(from).has(move)
      expect plain_distance(permit, domain.number(move), domain.number(to), direction)
          .map(rest => rest + 1)
        == plain_distance(permit, domain.number(from), domain.number(to), direction)
    }
  }
}

test "the widest range doesn't overflow" {
  (low, high) = (Int.min_value(), Int.max_value())
  permit = Permit.range(Range { low, high, max_step: 1 })
  domain = Domain.new(:number(high), :number(low), permit, :forward) else panic("it has a route")
  expect domain.distance(high) == (i128(1) << 64) - 1
  expect domain.moves(high) == [high - 1] and domain.moves(low) == [low + 1]
  expect domain.sample_places(high, [77]).has(77) and domain.move_toward(high, 77) == high - 1
}

test "a sample of a range's moves is short, and has only permitted ones" (
  from: Int,
  to: Int,
  step: Int,
) {
  permit =
    Permit.range(Range { low: Int.min_value(), high: Int.max_value(), max_step: max(step, 1) })
  domain = Domain.new(:number(from), :number(to), permit, :forward) else panic("it has a route")
  moves = domain.sample_moves(from, [])
  expect moves.size <= long_range and moves.all(move => is_link(permit, from, move, :forward))
  expect domain.direct_move(from) is not some(direct) or moves.has(direct)
}

test "a sample has each named number and its neighbors, exactly where the permit allows" (
  from: Int,
  range: Range,
  named: List<Int>,
) {
  if range.max_step < 1 { return }
  permit = Permit.range(Range { ..range, low: min(range.low, from), high: max(range.high, from) })
  direction = each(Direction.all)
  domain = Domain.new(:number(from), :number(from), permit, direction) else panic("it has a route")
  moves = domain.sample_moves(from, named)
  expect moves.all(move => is_link(permit, from, move, direction))
  for number in named {
    for offset in -1..=1 {
      to = number.checked_add(offset) else continue
      expect moves.has(to) == is_link(permit, from, to, direction)
    }
  }
}

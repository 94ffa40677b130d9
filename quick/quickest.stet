// Looks for a plan that takes less time than the one with the fewest changes.
//
// A small problem is searched in full. In any other, the default goal's route is rewritten in
// several ways, each result is packed into waves, and the best of those wins.

import ../plans { Change, Wave }
import ../search/search { OutOfEffort }
import ./bound
import ./exact
import ./jobs { Order }
import ./pack { pack }
import ./pieces
import ./spares
import ./space { Cost, Draft, Space, Step }

// No plan takes less time than least_possible.
pub data Proposal { waves: List<Wave>, least_possible: Int }

// The best draft so far, and the route that was packed to get it.
type Contest { route: List<Step>, draft: Draft, cost: Cost, least_possible: Int }

// Returns none if the problem isn't small, has no plan or takes too much effort.
pub fn solve_small(edit space: Space) -> Proposal? {
  draft = try (solve(edit space, exact.small) catch OutOfEffort(_) { none })
  Proposal { waves: space.waves(draft), least_possible: space.cost(draft).0 }
}

// Returns the quickest draft, if the problem has at most this many configurations.
fn solve(edit space: Space, limit: Int) -> Draft? {
  space.go_to_start()
  axes = try exact.whole_axes(edit space, space.parts.values().join([]), limit)
  exact.find(edit space, axes, space.max_wave_size)
}

// Starts from the default goal's route and its waves. If the effort runs out, it returns the best
// so far.
pub fn improve(edit space: Space, route: [Change], usual: [Wave]) -> Proposal {
  if solve_small(edit space) is some(proposal) { return proposal }

  draft = space.draft(usual)
  var contest = Contest {
    route: space.draft([route]).join([]),
    cost: space.cost(draft),
    draft,
    least_possible: bound.least_possible(space),
  }

  contest.run(edit space) catch OutOfEffort(_) {}
  Proposal { waves: space.waves(contest.draft), least_possible: contest.least_possible }
}

fn Contest.run(edit self, edit space: Space) {
  if @is_won() { return }
  usual = copy @route
  route = space.attempt((edit share) => pieces.replan_jobs(edit share, usual)) else usual
  @enter_each_order(edit space, route)
  @enter(edit space, space.route_of(@draft))
  for max_size in Set.of([1, space.max_wave_size]) {
    if @is_won() { return }
    parts =
      space.attempt((edit share) => pieces.replan_parts(edit share, route, max_size)) else continue
    if max_size == space.max_wave_size {
      @least_possible = max(@least_possible, parts.longest_time)
    }

    if parts.route != route { @enter_each_order(edit space, parts.route) }
  }

  @enter_cuts(edit space)
  if not @is_won() and solve(edit space, exact.medium) is some(draft) {
    cost = space.cost(draft)
    self = Contest { route: space.route_of(draft), draft, cost, least_possible: cost.0 }
  }
}

fn Contest.is_won(self) -> Bool { @cost.0 == @least_possible }

// Tries cutting the longest chain into several numbers of lengths. A wave's worth is most often the
// best, so it goes first.
fn Contest.enter_cuts(edit self, edit space: Space) {
  route = copy @route
  longest = spares.longest_chain(edit space, route)
  var counts = List<Int>(), count = 2
  while count < min(longest, route.size) {
    counts.push(count)
    count += 1 + count / 16
  }

  counts.sort_by(each => (each - space.max_wave_size).abs())
  for length in Set.of(counts.map(each => 1 + (longest - 1).ceil_div(each))) {
    if @is_won() { return }
    cut = spares.cut_chains(edit space, route, length)
    if cut == route { continue }
    for stretch in [1, 2] { @enter(edit space, cut, stretch) }
  }
}

fn Contest.enter_each_order(edit self, edit space: Space, route: [Step]) {
  for order in Order.all {
    if @is_won() { return }
    sorted = space.attempt((edit share) => jobs.sorted(edit share, route, order)) else continue
    @enter_spread(edit space, sorted)
  }

  @enter_spread(edit space, route)
}

fn Contest.enter_spread(edit self, edit space: Space, route: [Step]) {
  if @is_won() { return }
  @enter(edit space, space.attempt((edit share) => spares.spread(edit share, route)) else route)
}

fn Contest.enter(edit self, edit space: Space, route: [Step], stretch: Int = 1) {
  if @is_won() { return }
  draft = pack(edit space, route, stretch)
  cost = space.cost(draft)
  if cost <= @cost { self = Contest { ..self, route, draft, cost } }
}

// Looks for a plan that takes less time than the one with the fewest changes.
//
// A small problem is searched in full. In any other, the default goal's route is rewritten in
// several ways, each result is packed into waves, and the best of those wins.

import random
import ../cost { Cost }
import ../plans { Change, Wave }
import ../search/search { OutOfEffort }
import ./bound
import ./exact
import ./jobs { Order }
import ./pack { Style, pack }
import ./pieces
import ./spares
import ./tweaks { tweak }
import ./space { Draft, Space, Step }

// No plan takes less time than least_possible.
pub data Proposal { waves: List<Wave>, least_possible: Int }

// The best draft so far, and the route that was packed to get it.
type Contest { route: List<Step>, draft: Draft, cost: Cost, least_possible: Int }

// Returns none if the problem isn't small, has no plan or takes too much effort.
pub fn solve_small(edit space: Space) -> Proposal? {
  draft = try (solve(edit space, exact.small) catch OutOfEffort(_) { none })
  Proposal { waves: space.waves(draft), least_possible: space.cost(draft).time }
}

// Returns the quickest draft, if the problem has at most this many configurations.
fn solve(edit space: Space, limit: Int) -> Draft? {
  space.go_to_start()
  axes = try exact.whole_axes(edit space, space.parts.values().join([]), limit)
  exact.find(edit space, axes, space.max_wave_size)
}

// Starts from the default goal's route and its waves. If the effort runs out, it returns the best
// so far.
pub fn improve(edit space: Space, route: [Change], usual: [Wave]) -> Proposal {
  if solve_small(edit space) is some(proposal) { return proposal }

  draft = space.draft(usual)
  var contest = Contest {
    route: space.draft([route]).join([]),
    cost: space.cost(draft),
    draft,
    least_possible: bound.least_possible(space),
  }

  contest.run(edit space) catch OutOfEffort(_) {}
  Proposal { waves: space.waves(contest.draft), least_possible: contest.least_possible }
}

fn Contest.run(edit self, edit space: Space) {
  if @is_won() { return }
  usual = copy @route
  route = space.attempt(2, (edit limited) => pieces.replan_jobs(edit limited, usual)) else usual
  @enter_each_order(edit space, route)
  @enter(edit space, space.flatten(@draft))
  for max_size in Set.of([1, space.max_wave_size]) {
    if @is_won() { return }
    parts = space.attempt(2, (edit limited) => pieces.replan_parts(edit limited, route, max_size))
      else continue
    if max_size == space.max_wave_size {
      @least_possible = max(@least_possible, parts.longest_time)
    }

    if parts.route != route { @enter_each_order(edit space, parts.route) }
  }

  for uncut in Set.of([@route, space.flatten(@draft)]) { @enter_cuts(edit space, uncut) }
  if @is_won() { return }
  if space.attempt(8, (edit limited) => solve(edit limited, exact.medium)) is some(draft) {
    cost = space.cost(draft)
    self = Contest { route: space.flatten(draft), draft, cost, least_possible: cost.time }
  }

  // Going by the waves mixes the jobs up for good, so that comes last.
  for by_waves in [false, true] { @enter_tweaks(edit space, by_waves) }
}

fn Contest.is_won(self) -> Bool { @cost.time == @least_possible }

// Tries cutting the longest chain into several numbers of lengths. A wave's worth is most often the
// best, so it goes first.
fn Contest.enter_cuts(edit self, edit space: Space, route: [Step]) {
  longest = spares.longest_chain(edit space, route)
  var counts = List<Int>(), count = 2
  while count < min(longest, route.size) {
    counts.push(count)
    count += 1 + count / 16
  }

  counts.sort_by(each => (each - space.max_wave_size).abs())
  for length in Set.of(counts.map(each => 1 + (longest - 1).ceil_div(each))) {
    if @is_won() { return }
    cut = spares.cut_chains(edit space, route, length)
    if cut == route { continue }
    for stretch in [1, 2] { @enter(edit space, cut, Style { stretch }) }
  }
}

// Tweaks gain less and less, so this stops after many that don't help, or an eighth of the effort.
fn Contest.enter_tweaks(edit self, edit space: Space, by_waves: Bool) {
  reserve = space.effort_left() / 8 * 7
  var rng = random.new(0), fruitless = 0
  while fruitless < min(10 * @route.size, 1000)
      and space.effort_left() > reserve
      and not @is_won() {
    fruitless += 1
    route = if by_waves { space.flatten(@draft) } else { @route }
    tweaked = tweak(edit space, edit rng, route) else continue
    prologue = if rng.chance(0.5) { jobs.count_opening_frames(space, tweaked) } else { 0 }
    draft = pack(edit space, tweaked, Style { stretch: rng.between(1, 2), prologue })
    cost = space.cost(draft)
    if cost < @cost { fruitless = 0 }

    // One that's only as good may lead on to a better.
    if cost <= @cost { self = Contest { ..self, route: tweaked, draft, cost } }
  }
}

fn Contest.enter_each_order(edit self, edit space: Space, route: [Step]) {
  for order in Order.all {
    if @is_won() { return }
    sorted =
      space.attempt(2, (edit limited) => jobs.sorted(edit limited, route, order)) else continue
    @enter_spread(edit space, sorted)
  }

  @enter_spread(edit space, route)
}

fn Contest.enter_spread(edit self, edit space: Space, route: [Step]) {
  if @is_won() { return }
  @enter(
    edit space,
    space.attempt(2, (edit limited) => spares.spread(edit limited, route)) else route,
  )
}

fn Contest.enter(edit self, edit space: Space, route: [Step], style: Style = Style {}) {
  if @is_won() { return }
  draft = pack(edit space, route, style)
  cost = space.cost(draft)
  if cost < @cost { self = Contest { ..self, route, draft, cost } }
}

// Looks for a plan that takes less time than the one with the fewest changes.
//
// A small problem is searched in full. In any other, the default goal's route is rewritten in
// several ways, each result is packed into waves, and the best of those wins.

import random { Rng }
import ../cost { Cost }
import ../plans { Change, Wave }
import ../search/search { OutOfEffort }
import ./bound
import ./exact
import ./jobs { Order }
import ./pack { Style, pack }
import ./pieces
import ./spares
import ./tweaks { tweak }
import ./space { Draft, Space, Step }

// A rewrite may take one part in this many of the effort that's left, which leaves as much to pack
// its result and to go on.
const rewrite_share = 2

// A stage that may well take all that it's given, and gain nothing, only gets one part in this
// many.
const long_shot_share = 8

// Each number of lengths to cut a chain into is tried up to this one, which is the largest wave.
// Beyond it, one more makes little difference, so they go up by one part in this many.
const count_precision = 16

// Durations count as alike if one is at most this many times the other.
const most_stretch = 2

// A longer route has more places to tweak, so it gets more tries, but each of them costs more.
const fruitless_tweaks_per_step = 10
const most_fruitless_tweaks = 1000

// No plan takes less time than least_possible.
pub data Proposal { waves: List<Wave>, least_possible: Int }

// The best draft so far, and the route that was packed to get it.
type Contest { route: List<Step>, draft: Draft, cost: Cost, least_possible: Int }

// Returns none if the problem isn't small, has no plan or takes too much effort.
pub fn solve_small(edit space: Space) -> Proposal? {
  draft = try (solve(edit space, exact.small) catch OutOfEffort(_) { none })
  Proposal { waves: space.waves(draft), least_possible: space.cost(draft).time }
}

// Returns the quickest draft, if the problem has at most this many configurations.
fn solve(edit space: Space, limit: Int) -> Draft? {
  space.go_to_start()
  axes = try exact.whole_axes(edit space, space.parts.values().join([]), limit)
  exact.find(edit space, axes, space.max_wave_size)
}

// Starts from the default goal's route and its waves. If the effort runs out, it returns the best
// so far.
pub fn improve(edit space: Space, route: [Change], usual: [Wave]) -> Proposal {
  if solve_small(edit space) is some(proposal) { return proposal }

  draft = space.draft(usual)
  var contest = Contest {
    route: space.draft([route]).join([]),
    cost: space.cost(draft),
    draft,
    least_possible: bound.least_possible(space),
  }

  contest.run(edit space) catch OutOfEffort(_) {}
  Proposal { waves: space.waves(contest.draft), least_possible: contest.least_possible }
}

// The stages that most often gain come first, since the effort may run out in any of them.
fn Contest.run(edit self, edit space: Space) {
  if @is_won() { return }
  route = with_jobs_replanned(edit space, @route)
  @enter_each_order(edit space, route)
  @enter_repacked(edit space)

  // In waves of one, the least time is the least work.
  for max_size in Set.of([1, space.max_wave_size]) {
    if @is_won() { return }
    @enter_replanned_parts(edit space, route, max_size)
  }

  for uncut in Set.of([@route, space.flatten(@draft)]) { @enter_cuts(edit space, uncut) }
  @enter_exact(edit space)

  // Going by the waves mixes the jobs up for good, so that comes last.
  for by_waves in [false, true] { @enter_tweaks(edit space, by_waves) }
}

fn Contest.is_won(self) -> Bool { @cost.time == @least_possible }

fn with_jobs_replanned(edit space: Space, route: [Step]) -> List<Step> {
  space.attempt(rewrite_share, (edit limited) => pieces.replan_jobs(edit limited, route)) else route
}

// The best draft's own waves are an order that no sorting of its jobs may give.
fn Contest.enter_repacked(edit self, edit space: Space) {
  @enter(edit space, space.flatten(@draft))
}

// Only with waves of the full size is a small part's least time one that no plan can beat.
fn Contest.enter_replanned_parts(edit self, edit space: Space, route: [Step], max_size: Size) {
  parts = space.attempt(rewrite_share, (edit limited) => {
    pieces.replan_parts(edit limited, route, max_size)
  }) else return

  if max_size == space.max_wave_size { @least_possible = max(@least_possible, parts.longest_time) }
  if parts.route != route { @enter_each_order(edit space, parts.route) }
}

// Tries cutting the longest chain into several numbers of lengths.
fn Contest.enter_cuts(edit self, edit space: Space, route: [Step]) {
  longest = spares.longest_chain(edit space, route)
  counts = counts_to_try(min(longest, route.size), space.max_wave_size)
  for length in Set.of(counts.map(count => 1 + (longest - 1).ceil_div(count))) {
    if @is_won() { return }
    cut = spares.cut_chains(edit space, route, length)
    if cut == route { continue }
    for stretch in 1..=most_stretch { @enter(edit space, cut, Style { stretch }) }
  }
}

// Returns the numbers of lengths to try, from 2 to below the limit. A wave's worth is most often
// the best, so it goes first.
fn counts_to_try(limit: Int, max_wave_size: Size) -> List<Int> {
  var counts = List<Int>(), count = 2
  while count < limit {
    counts.push(count)
    count += 1 + count / count_precision
  }

  counts.sort_by(each => (each - max_wave_size).abs())
  counts
}

// A problem that isn't small may still be searched in full, and nothing can beat what that finds.
fn Contest.enter_exact(edit self, edit space: Space) {
  if @is_won() { return }
  draft =
    space.attempt(long_shot_share, (edit limited) => solve(edit limited, exact.medium)) else return
  cost = space.cost(draft)
  self = Contest { route: space.flatten(draft), draft, cost, least_possible: cost.time }
}

// Tweaks gain less and less, so this stops after many that don't help, or once it has had its
// share.
fn Contest.enter_tweaks(edit self, edit space: Space, by_waves: Bool) {
  reserve = space.effort_left() / long_shot_share * (long_shot_share - 1)
  var rng = random.new(0), fruitless = 0
  while fruitless < min(fruitless_tweaks_per_step * @route.size, most_fruitless_tweaks)
      and space.effort_left() > reserve
      and not @is_won() {
    fruitless += 1
    route = if by_waves { space.flatten(@draft) } else { @route }
    tweaked = tweak(edit space, edit rng, route) else continue
    draft = pack(edit space, tweaked, random_style(space, edit rng, tweaked))
    cost = space.cost(draft)
    if cost < @cost { fruitless = 0 }

    // One that's only as good may lead on to a better.
    if cost <= @cost { self = Contest { ..self, route: tweaked, draft, cost } }
  }
}

// There's no telling which style suits a route, so each is as likely.
fn random_style(space: Space, edit rng: Rng, route: [Step]) -> Style {
  prologue = if rng.chance(0.5) { jobs.count_opening_frames(space, route) } else { 0 }
  Style { stretch: rng.between(1, most_stretch), prologue }
}

fn Contest.enter_each_order(edit self, edit space: Space, route: [Step]) {
  for order in Order.all {
    if @is_won() { return }
    sorted = space.attempt(rewrite_share, (edit limited) => jobs.sorted(edit limited, route, order))
      else continue
    @enter_spread(edit space, sorted)
  }

  @enter_spread(edit space, route)
}

fn Contest.enter_spread(edit self, edit space: Space, route: [Step]) {
  if @is_won() { return }
  @enter(
    edit space,
    space.attempt(rewrite_share, (edit limited) => spares.spread(edit limited, route)) else route,
  )
}

fn Contest.enter(edit self, edit space: Space, route: [Step], style: Style = Style {}) {
  if @is_won() { return }
  draft = pack(edit space, route, style)
  cost = space.cost(draft)
  if cost < @cost { self = Contest { ..self, route, draft, cost } }
}

// Looks for a plan that takes less time than the one with the fewest changes.

import ../plans { Change, Wave }
import ../search/search { OutOfEffort }
import ./bound
import ./exact
import ./jobs { Order }
import ./pack { pack }
import ./space { Cost, Draft, Space, Step }

// A problem with at most this many configurations is searched in full.
const small = 1000

// No plan takes less time than least_possible.
pub data Proposal { waves: List<Wave>, least_possible: Int }

// The best draft so far.
type Contest { draft: Draft, cost: Cost, least_possible: Int }

// Returns none if the problem isn't small, has no plan or takes too much effort.
pub fn solve_small(edit space: Space) -> Proposal? {
  {
    axes = try exact.whole_axes(edit space, space.parts.join([]), small)
    draft = try exact.find(edit space, axes, space.max_wave_size)
    some(Proposal { waves: space.waves(draft), least_possible: space.cost(draft).0 })
  } catch OutOfEffort(_) {
    none
  }
}

// Starts from the default goal's route and its waves. If the effort runs out, it returns the best
// so far.
pub fn improve(edit space: Space, route: [Change], usual: [Wave]) -> Proposal {
  if solve_small(edit space) is some(proposal) { return proposal }

  draft = space.draft(usual)
  var contest = Contest {
    cost: space.cost(draft),
    draft,
    least_possible: bound.least_possible(space),
  }

  contest.run(edit space, space.draft([route]).join([])) catch OutOfEffort(_) {}
  Proposal { waves: space.waves(contest.draft), least_possible: contest.least_possible }
}

fn Contest.run(edit self, edit space: Space, route: [Step]) {
  for order in Order.all {
    if @is_won() { return }
    if space.attempt((edit part) => jobs.sorted(edit part, route, order)) is some(sorted) {
      @enter(edit space, sorted)
    }
  }

  @enter(edit space, @draft.join([]))
}

fn Contest.is_won(self) -> Bool { @cost.0 == @least_possible }

fn Contest.enter(edit self, edit space: Space, route: [Step]) {
  if @is_won() { return }
  draft = pack(edit space, route)
  cost = space.cost(draft)
  if cost < @cost { self = Contest { ..self, draft, cost } }
}

// Looks for a plan that takes less time than the one with the fewest changes.

import ../plans { Wave }
import ../search/search { OutOfEffort }
import ./exact
import ./space { Space }

// A problem with at most this many configurations is searched in full.
const small = 1000

// Returns the quickest waves, or none if the problem isn't small, has no plan or takes too much
// effort.
pub fn solve_small(edit space: Space) -> List<Wave>? {
  {
    axes = try exact.whole_axes(edit space, space.parts.join([]), small)
    draft = try exact.find(edit space, axes, space.max_wave_size)
    some(space.waves(draft))
  } catch OutOfEffort(_) {
    none
  }
}

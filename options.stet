// What a caller can choose about a plan, and about the search for it.

import ./search/routes
import ./timing { Durations }
import ./waves { WaveSize }

// What the plan should have as little of as it can.
pub type Goal = fewest_changes | least_time

pub data Options {
  max_wave_size: WaveSize = 8,
  // Limits the search's time and memory, both of which grow in proportion to it. It doesn't depend
  // on the machine, so a problem always gets the same answer. The least time may spend it once
  // more, and above the default, smaller efforts are tried first.
  max_effort: Size = routes.default_effort,
  // Words that a formula may have besides those in the problem. Listing one permits no change.
  known_words: List<Text> = [],
  // How long one change to a setting takes, from 1 to 1,000,000. It's 1 for any that isn't listed.
  durations: Durations = Map(),
  goal: Goal = :fewest_changes,
}

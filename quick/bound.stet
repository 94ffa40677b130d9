// A time that no plan can beat, whatever the rules.

import ./space { Space }

// Each setting needs as many changes as its distance, in separate waves. So for any duration, the
// waves that last at least that long have to hold all the changes that do, and the longest series
// of them. A plan's time is the number of such waves, added up over every duration from 1.
pub fn least_possible(space: Space) -> Int {
  var needs = List.filled_by(space.domains.size, setting => {
    domain = space.domains[setting]
    (space.durations[setting], Int(domain.distance(domain.origin)))
  })

  needs.sort_by(((duration, _)) => -duration)
  var time = 0, changes = 0, waves = 0
  for (duration, distance) in needs {
    changes += distance
    needed = max(max(waves, distance), changes.ceil_div(space.max_wave_size))
    time += (needed - waves) * duration
    waves = needed
  }

  time
}

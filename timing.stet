// How long changes, waves and plans take.

import ./plans { Change, Wave }
import ./problem { BadProblem, Problem }

// How long one change to a setting takes, by the setting's name, in the caller's own unit.
pub type Durations = Map<Text, Int>

const longest_duration = 1_000_000

pub spec fn are_valid(durations: Durations, problem: Problem) -> Bool {
  every setting, duration in durations { problem.start.has(setting) and 1 <= duration <= 1_000_000 }
}

pub spec fn duration_of(durations: Durations, setting: Text) -> Int {
  durations.get(setting) else 1
}

// A wave lasts as long as its slowest change.
pub spec fn wave_time(durations: Durations, wave: [Change]) -> Int {
  last = wave.last() else return 0
  max(wave_time(durations, wave[..wave.size - 1]), duration_of(durations, last.setting))
}

pub spec fn plan_time(durations: Durations, waves: [Wave]) -> Int {
  waves.sum(wave => wave_time(durations, wave))
}

pub fn validate(durations: Durations, problem: Problem) fails BadProblem {
  claim succeeds == are_valid(durations, problem)

  for setting, duration in durations {
    if not problem.start.has(setting) { fail :not_in_start(setting) }
    if not 1 <= duration <= longest_duration { fail :bad_duration(setting) }
  }
}

pub fn of_setting(durations: Durations, setting: Str) -> Int { durations.get(setting) else 1 }

pub fn of_wave(durations: Durations, wave: [Change]) -> Int {
  claim result == wave_time(durations, wave)

  var slowest = 0
  for change in wave {
    slowest = max(slowest, of_setting(durations, change.setting))
  }

  slowest
}

pub fn of_plan(durations: Durations, waves: [Wave]) -> Int {
  claim result == plan_time(durations, waves)

  waves.sum(wave => of_wave(durations, wave))
}

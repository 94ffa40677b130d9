// Works out which of a plan's changes have finished, and the changes that undo them.

import ./plans { CannotUndo, Change, Wave }
import ./problem { BadProblem, Problem }
import ./safety { value_after }
import ./values { Configuration, Value }

// The plan has this many waves, and the next one changes each listed setting.
pub spec fn can_stop_at(waves: [Wave], count: Int, listed: [Text]) -> Bool {
  0 <= count <= waves.size and every setting in listed {
    count < waves.size and any change in waves[count] { change.setting == setting }
  }
}

// The first waves, and then what's listed of the next one.
pub spec fn finished_by(waves: [Wave], count: Int, listed: [Text]) -> [Wave] {
  if not 0 <= count < waves.size { return waves + [[]] }
  waves[..count] + [waves[count].filter(change => listed.has(change.setting))]
}

pub spec fn leads_to(start: Configuration, waves: [Wave], end: Configuration) -> Bool {
  every setting: Text { value_after(start, waves, setting) == end.get(setting) }
}

pub spec fn may_undo(problem: Problem, setting: Text, from: Value, to: Value) -> Bool {
  problem.permits.get(setting) is some(permit) and permit.allows(to, from)
}

// Returns the first waves, and then one of the next wave's changes to the listed settings. That
// last one may be empty.
pub fn finished_part(waves: [Wave], count: Int, listed: [Text]) -> List<Wave> fails BadProblem {
  claim succeeds == can_stop_at(waves, count, listed)
  claim if succeeds { result == finished_by(waves, count, listed) }

  if not 0 <= count <= waves.size { fail :bad_wave_count(count) }

  next = waves.get(count) else []
  for setting in listed {
    if not next.any(change => change.setting == setting) { fail :not_in_next_wave(setting) }
  }

  waves[..count] + [next.filter(change => listed.has(change.setting))]
}

// Returns the configuration that the finished waves have led to. A caller can pass any plan, so
// they're checked as a new one would be. The problem has to have been validated.
pub fn follow(problem: Problem, finished: [Wave], max_size: Int) -> Configuration fails BadProblem {
  claim if succeeds { leads_to(problem.start, finished, result) }
  claim if succeeds { safety.is_permitted(problem, finished) }

  var here = copy problem.start
  for wave in finished {
    if wave.size > max_size { fail :wave_too_large }
    for change in wave {
      if here.get(change.setting) != change.from { fail :does_not_follow(change.setting) }
    }

    safety.finish(edit here, wave)
  }

  if not safety.is_safe(Problem { ..problem, target: here }, finished) { fail :unsafe_plan }
  here
}

// Undoing a wave passes through the same configurations as making it did, so it keeps every rule.
// But a permit may only go one way.
pub fn undo(problem: Problem, finished: [Wave]) -> List<Wave> fails CannotUndo {
  claim succeeds == every wave in finished {
    every change in wave { may_undo(problem, change.setting, change.from, change.to) }
  }

  var draft = List<Wave>()
  for wave in reverse finished {
    if not wave.is_empty() { draft.push(wave.map(change => opposite(problem, change))) }
  }

  draft
}

fn opposite(problem: Problem, change: Change) -> Change fails CannotUndo {
  permit = problem.permits.get(change.setting)
  if permit is not some(given) or not given.allows(change.to, change.from) {
    fail CannotUndo { setting: change.setting, from: change.from, to: change.to }
  }

  Change { setting: change.setting, from: change.to, to: change.from }
}

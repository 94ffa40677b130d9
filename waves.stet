// Gathers a safe series of changes into waves.
//
// Each change begins in a wave of its own, and moves to the wave before for as long as that stays
// safe. The wave that it leaves needs no new check, since that now only passes through some of the
// configurations that it did before. Whatever stops the change in the end is its reason to wait.
//
// No rule that reads a change's setting can see the changes to other parts of the problem, so it
// passes those without a check.
//
// A draft for the least time is finished in the same way, except that no move may make it slower.

import ./conflicts { Stage }
import ./plans { Change, Wait, Wave }
import ./problem { Problem }
import ./search/groups
import ./timing { Durations }

// A wave of n changes has 2^n subsets, and a rule that reads them all may be checked on each.
pub type WaveSize = Int where 1 <= it <= 16

pub spec fn are_small(waves: [Wave], max_size: Int) -> Bool {
  every wave in waves { 1 <= wave.size <= max_size }
}

// A change is marked temporary exactly if a later wave changes the same setting.
pub spec fn marks_temporary(waves: [Wave]) -> Bool {
  every at, wave in waves {
    every change in wave {
      change.is_temporary == is_changed_from(waves, at + 1, change.setting)
    }
  }
}

spec fn is_changed_from(waves: [Wave], first: Int, setting: Text) -> Bool {
  any at in max(first, 0)..waves.size {
    any change in waves[at] { change.setting == setting }
  }
}

// The stage is at the configuration in which the waves end.
type Schedule {
  stage: Stage,
  max_size: WaveSize,
  durations: read Durations,
  waves: List<Wave> = [],
  // The wave after the last full one, which no change can pass.
  first_open: Size = 0,
  // For each setting.
  part_numbers: [Size],
  // For each part, the waves that have a change to it, in order.
  waves_of_part: List<List<Size>>,
}
  claim are_small(@waves, @max_size)
  claim every at in @first_open..@waves.size { @waves[at].size < @max_size }

// Made one at a time from the start, the changes have to be permitted and keep every rule.
pub fn gather(problem: Problem, changes: [Change], max_size: WaveSize) -> List<Wave> {
  claim are_small(result, max_size)
  claim marks_temporary(result)

  settle(problem, changes.map(change => [change]), max_size, Map())
}

// Moves the changes of a safe draft as far forward as they can go without adding to its time, and
// says why each waits.
pub fn settle(
  problem: Problem,
  take waves: List<Wave>,
  max_size: WaveSize,
  durations: Durations,
) -> List<Wave> {
  require waves.all(wave => 1 <= wave.size <= max_size)
  claim are_small(result, max_size)
  claim marks_temporary(result)

  part_numbers = groups.part_numbers(problem)
  var has_moved = true

  // One change's move can clear the way for another that was tried earlier.
  while has_moved {
    var schedule = Schedule {
      stage: Stage(problem),
      max_size,
      durations,
      part_numbers,
      waves_of_part: List.filled(part_numbers.size, List<Size>()),
    }

    has_moved = false
    for wave in waves {
      if schedule.add(wave) { has_moved = true }
    }

    waves = take schedule.waves
  }

  explain_waits(problem, edit waves, max_size)
  mark_temporary(edit waves)
  waves
}

// Adds a wave at the end, but moves what it can of it to earlier ones. Returns whether any moved.
fn Schedule.add(edit self, wave: [Change]) -> Bool {
  proved require wave.size <= @max_size

  var waiting = List<Change>()
  for at, change in wave {
    least_time = @least_time_to_join(change, waiting, wave[at + 1..])
    if not @move_earlier(change, least_time) { waiting.push(change) }
  }

  has_moved = waiting.size < wave.size
  @stage.apply(waiting)
  for change in waiting { @note(@waves.size, @part_of(change)) }
  if waiting.size == @max_size { @first_open = @waves.size + 1 }
  if not waiting.is_empty() { @waves.push(waiting) }
  has_moved
}

// How long a wave has to last for the change to join it at no cost. That's the change's own
// duration, unless the wave that it leaves gets quicker. ahead and behind are the rest of that one.
fn Schedule.least_time_to_join(self, change: Change, ahead: [Change], behind: [Change]) -> Int {
  duration = timing.of_setting(@durations, change.setting)
  if duration == 1 { return 1 }
  min(duration, max(timing.of_wave(@durations, ahead), timing.of_wave(@durations, behind)))
}

fn Schedule.lasts(self, at: Size, least_time: Int) -> Bool {
  least_time <= 1 or timing.of_wave(@durations, @waves[at]) >= least_time
}

// Puts the change in the earliest wave that it can get to and that lasts for least_time. Returns
// false if there's none, or if the wave just before is too quick.
fn Schedule.move_earlier(edit self, change: Change, least_time: Int) -> Bool {
  if @waves.is_empty() or not @lasts(@waves.size - 1, least_time) { return false }

  setting = @stage.problem.index_of(change.setting)
  part = @part_numbers[setting]
  var earliest = @first_open, passed = List<Size>()
  @stage.set(setting, change.to)
  while @waves_of_part[part].last() is some(at) and at >= @first_open {
    if @waves[at].any(other => other.setting == change.setting) {
      earliest = at + 1
      break
    }

    related = @changes_in(at, part)
    @stage.undo(related)
    if @stage.find_conflict(related, setting) is not none {
      @stage.apply(related)
      earliest = at + 1
      break
    }

    passed.push(at)
    _ = @waves_of_part[part].pop()
  }

  @stage.set(setting, change.from)
  if earliest == @waves.size { return false }
  while not @lasts(earliest, least_time) { earliest += 1 }
  @waves[earliest].push(change)
  if @waves[earliest].size == @max_size { @first_open = earliest + 1 }
  place = passed.partition_point(at => at > earliest)
  if passed.get(place) != earliest { passed.insert(place, earliest) }
  for at in reverse passed {
    @stage.apply(@changes_in(at, part))
    @note(at, part)
  }

  true
}

fn Schedule.part_of(self, change: Change) -> Size {
  @part_numbers[@stage.problem.index_of(change.setting)]
}

fn Schedule.changes_in(self, at: Size, part: Size) -> List<Change> {
  @waves[at].filter(change => @part_of(change) == part)
}

// Records that this wave is the part's latest.
fn Schedule.note(edit self, at: Size, part: Size) {
  if @waves_of_part[part].last() != at { @waves_of_part[part].push(at) }
}

// Says why the change can't join a safe wave, whatever its size. The stage is at the wave's start.
fn hindrance(edit stage: Stage, wave: [Change], change: Change) -> Wait? {
  if wave.any(other => other.setting == change.setting) { return :same_setting }

  stage.apply([change])
  conflict = stage.find_conflict(wave, stage.problem.index_of(change.setting))
  stage.undo([change])
  :rule(try conflict)
}

// No change can move any more, so if nothing else hinders one, the wave before it is full or else
// too quick.
fn explain_waits(problem: Problem, edit waves: List<Wave>, max_size: WaveSize) {
  claim have_same_sizes(waves, old waves)

  var stage = Stage(problem)
  for at in 1..waves.size {
    before = copy waves[at - 1]
    otherwise = if before.size == max_size { Wait.wave_full } else { :saves_time }
    for edit change in waves[at] {
      change.wait = hindrance(edit stage, before, change) else otherwise
    }

    stage.apply(before)
  }
}

spec fn have_same_sizes(a: [Wave], b: [Wave]) -> Bool {
  a.size == b.size and every at in 0..a.size { a[at].size == b[at].size }
}

fn mark_temporary(edit waves: List<Wave>) {
  claim have_same_sizes(waves, old waves)
  claim marks_temporary(waves)

  var changed_later = Set<Text>()
  for at in reverse 0..waves.size {
    invariant every setting: Text {
      changed_later.has(setting) == is_changed_from(waves, at, setting)
    }

    invariant every done in at..waves.size {
      every change in waves[done] {
        change.is_temporary == is_changed_from(waves, done + 1, change.setting)
      }
    }

    mark_wave(edit waves[at], edit changed_later)
  }
}

fn mark_wave(edit wave: Wave, edit changed_later: Set<Text>) {
  claim wave.size == (old wave).size
  claim every change in wave {
    change.is_temporary == (old changed_later).has(change.setting)
  }

  claim every setting: Text {
    changed_later.has(setting)
      == ((old changed_later).has(setting) or any change in wave { change.setting == setting })
  }

  for edit change in wave { change.is_temporary = changed_later.has(change.setting) }
  for change in wave { changed_later.add(change.setting) }
}

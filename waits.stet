// Says what makes the reason for a wait true, and checks it. waves.stet only proposes the reasons.

import ./plans { Change, Conflict, Wave }
import ./problem { Problem }
import ./rule { Rule }
import ./safety { accepts_all_between, finish, lists_all_readers, value_after }
import ./timing { Durations, wave_time }
import ./values { Configuration, Value, is_mix }

// Each change after the first wave has a true reason not to be in the wave before.
pub spec fn are_true(problem: Problem, waves: [Wave], max_size: Int, durations: Durations) -> Bool {
  are_true_of_rules_and_room(problem, waves, max_size) and are_true_of_time(waves, durations)
}

spec fn are_true_of_rules_and_room(problem: Problem, waves: [Wave], max_size: Int) -> Bool {
  every at, wave in waves {
    every change in wave {
      if at == 0 { change.wait is none } else { is_true(problem, waves[..at], change, max_size) }
    }
  }
}

spec fn is_true(problem: Problem, earlier: [Wave], change: Change, max_size: Int) -> Bool {
  wave = earlier.last() else return false
  wait = change.wait else return false
  trial = Trial { start: problem.start, earlier, change }
  (wait is :same_setting) == (any other in wave { other.setting == change.setting })
    and match wait {
      :same_setting => true
      :wave_full => wave.size == max_size and every rule in problem.rules { trial.is_fine_by(rule) }
      :saves_time => wave.size < max_size and every rule in problem.rules { trial.is_fine_by(rule) }
      :rule(conflict) => any rule in problem.rules {
        rule.name == conflict.rule
          and trial.breaks_just_with(rule, conflict.along_with)
          and every other in problem.rules {
            if other.settings.size < rule.settings.size { trial.is_fine_by(other) }
          }
      }
    }
}

// If a change that waits to save time moved to the wave before, the two waves would take longer.
spec fn are_true_of_time(waves: [Wave], durations: Durations) -> Bool {
  every at in 1..waves.size {
    every change in waves[at] {
      if change.wait is some(:saves_time) {
        wave_time(durations, waves[at - 1] + [change])
            + wave_time(durations, waves[at].filter(other => other.setting != change.setting))
          > wave_time(durations, waves[at - 1]) + wave_time(durations, waves[at])
      }
    }
  }
}

// Supposes that the change had joined the last of the earlier waves, and has finished.
spec data Trial { start: Configuration, earlier: [Wave], change: Change }

// has_finished says whether that wave's own change to the setting has finished too.
spec fn Trial.value(self, setting: Text, has_finished: Bool) -> Value? {
  if setting == @change.setting { return @change.to }
  done = if has_finished { @earlier.size } else { max(@earlier.size - 1, 0) }
  value_after(@start, @earlier[..done], setting)
}

// Whether the rule can see these values when any subset of the wave's changes to some settings has
// finished, and none of its others.
spec fn Trial.can_show(self, rule: Rule, values: [Value], settings: [Text]) -> Bool {
  values.size == rule.settings.size and every slot, setting in rule.settings {
    @value(setting, false) == values[slot] or @value(setting, settings.has(setting)) == values[slot]
  }
}

// If the rule reads the change's setting, it holds whichever of the wave's changes have finished.
spec fn Trial.is_fine_by(self, rule: Rule) -> Bool {
  not rule.settings.has(@change.setting) or every values: List<Value> {
    if @can_show(rule, values, rule.settings) { rule.is_met_by(values) }
  }
}

// The wave changes each of these settings, and the rule reads it. The rule is broken once all those
// changes have finished, and holds as long as any hasn't.
spec fn Trial.breaks_just_with(self, rule: Rule, settings: [Text]) -> Bool {
  (every setting in rule.settings { @value(setting, false) is not none })
    and (every setting in settings {
      rule.settings.has(setting) and @value(setting, false) != @value(setting, true)
    })
    and every values: List<Value> {
      if @can_show(rule, values, settings) {
        rule.is_met_by(values) == any slot, setting in rule.settings {
          @value(setting, settings.has(setting)) != values[slot]
        }
      }
    }
}

// The problem has to have been validated.
pub fn check(problem: Problem, waves: [Wave], max_size: Int, durations: Durations = Map()) -> Bool {
  claim if result { are_true(problem, waves, max_size, durations) }

  check_rules_and_room(problem, waves, max_size) and check_time(waves, durations)
}

fn check_time(waves: [Wave], durations: Durations) -> Bool {
  claim if result { are_true_of_time(waves, durations) }

  for at in 1..waves.size {
    for change in waves[at] {
      if change.wait is not some(:saves_time) { continue }
      joined = timing.of_wave(durations, waves[at - 1] + [change])
      left = timing.of_wave(durations, waves[at].filter(other => other.setting != change.setting))
      as_planned = timing.of_wave(durations, waves[at - 1]) + timing.of_wave(durations, waves[at])
      if joined + left <= as_planned { return false }
    }
  }

  true
}

fn check_rules_and_room(problem: Problem, waves: [Wave], max_size: Int) -> Bool {
  claim if result { are_true_of_rules_and_room(problem, waves, max_size) }

  first = waves.first() else return true
  if first.any(change => change.wait is not none) { return false }

  readers = safety.readers_by_setting(problem.rules)
  var before = copy problem.start, after = copy problem.start
  finish(edit after, first)
  for at in 1..waves.size {
    invariant are_ends_of_last(before, after, problem.start, waves[..at])
    invariant every done in 1..at {
      every change in waves[done] { is_true(problem, waves[..done], change, max_size) }
    }

    boundary = Boundary { problem, earlier: waves[..at], before, after }
    for change in waves[at] {
      if not boundary.confirms(change, readers, max_size) { return false }
    }

    finish(edit before, waves[at - 1])
    finish(edit after, waves[at])
  }

  true
}

// The point between two waves, with the configurations at both ends of the one that's just over.
type Boundary {
  problem: read Problem,
  earlier: [Wave],
  before: read Configuration,
  after: read Configuration,
}
  claim are_ends_of_last(@before, @after, @problem.start, @earlier)

spec fn are_ends_of_last(
  before: Configuration,
  after: Configuration,
  start: Configuration,
  waves: [Wave],
) -> Bool {
  waves.size > 0 and every setting: Text {
    before.get(setting) == value_after(start, waves[..waves.size - 1], setting)
      and after.get(setting) == value_after(start, waves, setting)
  }
}

spec fn Boundary.trial(self, change: Change) -> Trial {
  Trial { start: @problem.start, earlier: @earlier, change }
}

fn Boundary.confirms(self, change: Change, readers: Map<Text, List<Size>>, max_size: Int) -> Bool {
  proved require lists_all_readers(readers, @problem.rules)
  claim if result { is_true(@problem, @earlier, change, max_size) }

  wave = @earlier[@earlier.size - 1]
  wait = change.wait else return false
  if wave.any(other => other.setting == change.setting) { return wait is :same_setting }

  conflict = match wait {
    :same_setting => return false
    :rule(conflict) => conflict
    :wave_full => return wave.size == max_size and @smaller_rules_allow(change, readers, none)
    :saves_time => return wave.size < max_size and @smaller_rules_allow(change, readers, none)
  }

  listed = readers.get(change.setting) else return false
  index = listed.first_where(each => @problem.rules[each].name == conflict.rule) else return false
  rule = @problem.rules[index]
  @breaks_just_with(rule, change, conflict.along_with)
    and @smaller_rules_allow(change, readers, rule.settings.size)
}

// Tries the rules that read fewer settings than the limit, or all of them if there's none.
fn Boundary.smaller_rules_allow(
  self,
  change: Change,
  readers: Map<Text, List<Size>>,
  limit: Size?,
) -> Bool {
  proved require lists_all_readers(readers, @problem.rules)
  claim if result {
    every rule in @problem.rules {
      if limit is not some(size) or rule.settings.size < size { @trial(change).is_fine_by(rule) }
    }
  }

  listed = readers.get(change.setting) else return true
  for index in listed {
    rule = @problem.rules[index]
    if limit is some(size) and rule.settings.size >= size { continue }
    if not @allows(rule, change) { return false }
  }

  true
}

fn Boundary.allows(self, rule: Rule, change: Change) -> Bool {
  claim if result { @trial(change).is_fine_by(rule) }

  accepts_all_between(
    rule.condition,
    view_with(rule, @before, change),
    view_with(rule, @after, change),
  )
}

fn Boundary.breaks_just_with(self, rule: Rule, change: Change, settings: [Text]) -> Bool {
  claim if result { @trial(change).breaks_just_with(rule, settings) }

  for setting in settings {
    if setting == change.setting or not rule.settings.has(setting) { return false }
    if @before.get(setting) == @after.get(setting) { return false }
  }

  unfinished = view_with(rule, @before, change)
  finished = List.filled_by(unfinished.size, slot => {
    if settings.has(rule.settings[slot]) { @after[rule.settings[slot]] } else { unfinished[slot] }
  })

  refuses_only_last_mix(rule, unfinished, finished)
}

fn view_with(rule: Rule, configuration: Configuration, change: Change) -> List<Value> {
  claim result.size == rule.settings.size
  claim every slot, setting in rule.settings {
    if setting == change.setting {
      result[slot] == change.to
    } else {
      configuration.get(setting) == result[slot]
    }
  }

  rule.settings.map(name => if name == change.setting { change.to } else { configuration[name] })
}

// Each pass tries the mixes that first differ from after at its slot.
fn refuses_only_last_mix(rule: Rule, before: [Value], after: [Value]) -> Bool {
  require before.size == after.size
  claim if result {
    every mix: List<Value> {
      if is_mix(mix, before, after, 0) { rule.is_met_by(mix) == (mix != after) }
    }
  }

  var values = copy before, held_back = copy after
  for slot in 0..values.size {
    invariant values == after[..slot] + before[slot..] and held_back == after
    invariant every mix: List<Value> {
      if is_mix(mix, before, after, 0) and mix[..slot] != after[..slot] { rule.is_met_by(mix) }
    }

    if values[slot] == after[slot] { continue }
    held_back[slot] = values[slot]
    if not accepts_all_between(rule.condition, values, held_back) { return false }
    held_back[slot] = after[slot]
    values[slot] = after[slot]
  }

  not rule.accepts(after)
}

// Says what makes a plan safe, and checks it. The search only proposes a plan: this decides.

import ./plans { Change, Wave }
import ./problem { Problem }
import ./rule { Rule }
import ./values { Configuration, Value }

// The value that a setting has once these waves have finished.
pub spec fn value_after(start: Configuration, waves: [Wave], setting: Text) -> Value? {
  last = waves.last() else return start.get(setting)
  value_after_wave(value_after(start, waves[..waves.size - 1], setting), last, setting)
}

spec fn value_after_wave(before: Value?, wave: [Change], setting: Text) -> Value? {
  last = wave.last() else return before
  if last.setting == setting { return last.to }
  value_after_wave(before, wave[..wave.size - 1], setting)
}

// Whether a configuration can arise while the wave at this position is under way, with any subset
// of its changes finished.
pub spec fn arises_during(
  configuration: Configuration,
  start: Configuration,
  waves: [Wave],
  at: Int,
) -> Bool {
  0 <= at < waves.size and every setting: Text {
    configuration.get(setting) == value_after(start, waves[..at], setting)
      or configuration.get(setting) == value_after(start, waves[..at + 1], setting)
  }
}

// The rule accepts the values that the configuration gives to its settings.
pub spec fn obeys(configuration: Configuration, rule: Rule) -> Bool {
  every values: List<Value> {
    if values.size == rule.settings.size
        and every slot, setting in rule.settings { configuration.get(setting) == values[slot] } {
      rule.accepts(values)
    }
  }
}

pub spec fn keeps_every_rule(problem: Problem, waves: [Wave]) -> Bool {
  every at in 0..waves.size {
    every configuration: Configuration {
      if arises_during(configuration, problem.start, waves, at) {
        every rule in problem.rules { obeys(configuration, rule) }
      }
    }
  }
}

pub spec fn ends_at_target(problem: Problem, waves: [Wave]) -> Bool {
  every setting: Text {
    value_after(problem.start, waves, setting) == problem.target.get(setting)
  }
}

// Each change is permitted, starts from the value that its setting has by then, and is the only
// one to that setting in its wave.
pub spec fn is_permitted(problem: Problem, waves: [Wave]) -> Bool {
  every at, wave in waves {
    every position, change in wave {
      problem.permits.get(change.setting) is some(permit)
        and permit.allows(change.from, change.to)
        and value_after(problem.start, waves[..at], change.setting) == change.from
        and every other in wave[..position] { other.setting != change.setting }
    }
  }
}

// The problem has to have been validated.
pub fn is_safe(problem: Problem, waves: [Wave]) -> Bool {
  claim if result { keeps_every_rule(problem, waves) }
  claim if result { ends_at_target(problem, waves) }
  claim if result { is_permitted(problem, waves) }

  var before = copy problem.start
  for at, wave in waves {
    invariant every setting: Text {
      before.get(setting) == value_after(problem.start, waves[..at], setting)
    }

    if not may_begin(problem, before, wave) { return false }
    after = finished(before, wave)
    for rule in problem.rules {
      if not holds_between(rule, before, after) { return false }
    }

    before = after
  }

  before == problem.target
}

fn may_begin(problem: Problem, before: Configuration, wave: [Change]) -> Bool {
  for position, change in wave {
    permit = problem.permits.get(change.setting) else return false
    if not permit.allows(change.from, change.to) { return false }
    if before.get(change.setting) != change.from { return false }
    if wave[..position].any(other => other.setting == change.setting) { return false }
  }

  true
}

fn finished(take configuration: Configuration, wave: [Change]) -> Configuration {
  claim every setting: Text {
    result.get(setting) == value_after_wave((old configuration).get(setting), wave, setting)
  }

  for at, change in wave {
    invariant every setting: Text {
      configuration.get(setting)
        == value_after_wave((old configuration).get(setting), wave[..at], setting)
    }

    configuration[change.setting] = change.to
  }

  configuration
}

// Only the changes that a rule reads matter to it, so only their subsets are tried.
fn holds_between(rule: Rule, before: Configuration, after: Configuration) -> Bool {
  claim if result {
    every configuration: Configuration {
      if every setting: Text {
        configuration.get(setting) == before.get(setting)
          or configuration.get(setting) == after.get(setting)
      } {
        obeys(configuration, rule)
      }
    }
  }

  var values = rule.view(before)
  accepts_every_mix(rule, edit values, rule.view(after), 0)
}

// Whether each slot of mix has its value from before, or else is at least first and has its value
// from after.
spec fn is_mix(mix: [Value], before: [Value], after: [Value], first: Int) -> Bool {
  mix.size == before.size and after.size == before.size and every slot in 0..mix.size {
    mix[slot] == before[slot] or (slot >= first and mix[slot] == after[slot])
  }
}

fn accepts_every_mix(rule: Rule, edit values: List<Value>, after: [Value], first: Size) -> Bool {
  require values.size == after.size, first <= values.size
  decreases values.size - first
  claim terminates
  claim values == old values
  claim if result {
    every mix: List<Value> {
      if is_mix(mix, old values, after, first) { rule.accepts(mix) }
    }
  }

  var slot = first
  while slot < values.size and values[slot] == after[slot] { slot += 1 }
  if slot == values.size { return rule.accepts(values) }

  // allow(deep-input): each level is for one change of a wave, and waves are small.
  if not accepts_every_mix(rule, edit values, after, slot + 1) { return false }

  unchanged = replace(edit values[slot], after[slot])
  accepts_changed = accepts_every_mix(rule, edit values, after, slot + 1)
  values[slot] = unchanged
  accepts_changed
}

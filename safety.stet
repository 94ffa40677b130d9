// Says what makes a plan safe, and checks it. The search only proposes a plan: this decides.

import ./condition { Condition }
import ./formula/bounds
import ./plans { Change, Wave }
import ./problem { Problem }
import ./rule { Rule }
import ./values { Configuration, Value, is_mix }

// The value that a setting has once these waves have finished.
pub spec fn value_after(start: Configuration, waves: [Wave], setting: Text) -> Value? {
  last = waves.last() else return start.get(setting)
  value_after_wave(value_after(start, waves[..waves.size - 1], setting), last, setting)
}

spec fn value_after_wave(before: Value?, wave: [Change], setting: Text) -> Value? {
  claim if every change in wave { change.setting != setting } { result == before }

  last = wave.last() else return before
  if last.setting == setting { return last.to }
  value_after_wave(before, wave[..wave.size - 1], setting)
}

// Whether a configuration can arise while the wave at this position is under way, with any subset
// of its changes finished.
pub spec fn arises_during(
  configuration: Configuration,
  start: Configuration,
  waves: [Wave],
  at: Int,
) -> Bool {
  0 <= at < waves.size and every setting: Text {
    configuration.get(setting) == value_after(start, waves[..at], setting)
      or configuration.get(setting) == value_after(start, waves[..at + 1], setting)
  }
}

// The configuration has a value for each of the rule's settings, and those values meet the rule.
pub spec fn obeys(configuration: Configuration, rule: Rule) -> Bool {
  (every setting in rule.settings { configuration.has(setting) }) and every values: List<Value> {
    if values.size == rule.settings.size
        and every slot, setting in rule.settings { configuration.get(setting) == values[slot] } {
      rule.is_met_by(values)
    }
  }
}

spec fn keeps_rules_during(problem: Problem, waves: [Wave], at: Int) -> Bool {
  every configuration: Configuration {
    if arises_during(configuration, problem.start, waves, at) {
      every rule in problem.rules { obeys(configuration, rule) }
    }
  }
}

// The two ends are named too, since a plan may have no waves.
pub spec fn keeps_every_rule(problem: Problem, waves: [Wave]) -> Bool {
  (every rule in problem.rules { obeys(problem.start, rule) and obeys(problem.target, rule) })
    and every at in 0..waves.size { keeps_rules_during(problem, waves, at) }
}

pub spec fn ends_at_target(problem: Problem, waves: [Wave]) -> Bool {
  every setting: Text {
    value_after(problem.start, waves, setting) == problem.target.get(setting)
  }
}

// Each change is permitted, starts from the value that its setting has by then, and is the only
// one to that setting in its wave.
spec fn is_permitted_after(problem: Problem, earlier: [Wave], wave: [Change]) -> Bool {
  every position, change in wave {
    is_allowed(problem, change)
      and value_after(problem.start, earlier, change.setting) == change.from
      and every other in wave[..position] { other.setting != change.setting }
  }
}

spec fn is_allowed(problem: Problem, change: Change) -> Bool {
  problem.permits.get(change.setting) is some(permit) and permit.allows(change.from, change.to)
}

pub spec fn is_permitted(problem: Problem, waves: [Wave]) -> Bool {
  every at, wave in waves { is_permitted_after(problem, waves[..at], wave) }
}

// The problem has to have been validated.
pub fn is_safe(problem: Problem, waves: [Wave]) -> Bool {
  claim if result { keeps_every_rule(problem, waves) }
  claim if result { ends_at_target(problem, waves) }
  claim if result { is_permitted(problem, waves) }

  leads_to_target(problem, waves) and is_safe_throughout(problem, waves)
}

fn leads_to_target(problem: Problem, waves: [Wave]) -> Bool {
  claim if result {
    ends_at_target(problem, waves) and is_permitted(problem, waves)
  }

  var current = copy problem.start
  for at, wave in waves {
    invariant every setting: Text {
      current.get(setting) == value_after(problem.start, waves[..at], setting)
    }

    invariant every done in 0..at { is_permitted_after(problem, waves[..done], waves[done]) }

    if not may_begin(problem, current, wave) { return false }
    prove is_permitted_after(problem, waves[..at], wave)
    finish(edit current, wave)
  }

  current == problem.target
}

fn may_begin(problem: Problem, before: Configuration, wave: [Change]) -> Bool {
  claim if result {
    every position, change in wave {
      is_allowed(problem, change)
        and before.get(change.setting) == change.from
        and every other in wave[..position] { other.setting != change.setting }
    }
  }

  for position, change in wave {
    permit = problem.permits.get(change.setting) else return false
    if not permit.allows(change.from, change.to) { return false }
    if before.get(change.setting) != change.from { return false }
    if wave[..position].any(other => other.setting == change.setting) { return false }
  }

  true
}

fn is_safe_throughout(problem: Problem, waves: [Wave]) -> Bool {
  proved require ends_at_target(problem, waves)
  claim if result { keeps_every_rule(problem, waves) }

  var before = copy problem.start, after = copy problem.start
  for rule in problem.rules {
    if not holds_between(rule, before, before) { return false }
  }

  readers = readers_by_setting(problem.rules)
  for at, wave in waves {
    invariant every setting: Text {
      before.get(setting) == value_after(problem.start, waves[..at], setting)
        and after.get(setting) == before.get(setting)
    }

    invariant every rule in problem.rules { obeys(before, rule) }
    invariant every done in 0..at { keeps_rules_during(problem, waves, done) }

    finish(edit after, wave)
    if not wave_keeps_rules(problem.rules, readers, wave, before, after) { return false }
    prove keeps_rules_during(problem, waves, at)
    spec earlier = before
    finish(edit before, wave)
    prove is_between(before, earlier, after)
  }

  true
}

pub spec fn lists_all_readers(readers: Map<Text, List<Size>>, rules: [Rule]) -> Bool {
  every index, rule in rules {
    every setting in rule.settings { readers.get(setting) is some(listed) and listed.has(index) }
  }
}

// Returns the positions of the rules that read each setting.
pub fn readers_by_setting(rules: [Rule]) -> Map<Text, List<Size>> {
  claim lists_all_readers(result, rules)

  var readers = Map<Text, List<Size>>()
  for index, rule in rules {
    invariant lists_all_readers(readers, rules[..index])

    for slot, setting in rule.settings {
      invariant lists_all_readers(readers, rules[..index])
      invariant every done in rule.settings[..slot] {
        readers.get(done) is some(listed) and listed.has(index)
      }

      readers.get_or_insert(setting, []).push(index)
    }
  }

  readers
}

// A rule that held before the wave, and reads nothing that it changes, needs no check.
fn wave_keeps_rules(
  rules: [Rule],
  readers: Map<Text, List<Size>>,
  wave: [Change],
  before: Configuration,
  after: Configuration,
) -> Bool {
  proved require lists_all_readers(readers, rules)
  proved require every rule in rules { obeys(before, rule) }
  proved require every setting: Text {
    after.get(setting) == value_after_wave(before.get(setting), wave, setting)
  }

  claim if result {
    every rule in rules { holds_everywhere_between(rule, before, after) }
  }

  touched = rules_touched(readers, wave)
  for index in touched {
    if not holds_between(rules[index], before, after) { return false }
  }

  prove every index, rule in rules { holds_everywhere_between(rule, before, after) } by {
    if not touched.has(index) {
      prove every setting in rule.settings {
        every change in wave { change.setting != setting }
      }

      prove every setting in rule.settings { after.get(setting) == before.get(setting) }
    }
  }

  true
}

fn rules_touched(readers: Map<Text, List<Size>>, wave: [Change]) -> Set<Size> {
  claim every change in wave {
    if readers.get(change.setting) is some(listed) {
      every index in listed { result.has(index) }
    }
  }

  var touched = Set<Size>()
  for change in wave {
    if readers.get(change.setting) is some(listed) { touched.extend(listed) }
  }

  touched
}

pub fn finish(edit configuration: Configuration, wave: [Change]) {
  claim every setting: Text {
    configuration.get(setting) == value_after_wave((old configuration).get(setting), wave, setting)
  }

  for change in wave { configuration[change.setting] = change.to }
}

spec fn is_between(
  configuration: Configuration,
  before: Configuration,
  after: Configuration,
) -> Bool {
  every setting: Text {
    configuration.get(setting) == before.get(setting)
      or configuration.get(setting) == after.get(setting)
  }
}

spec fn holds_everywhere_between(rule: Rule, before: Configuration, after: Configuration) -> Bool {
  every configuration: Configuration {
    if is_between(configuration, before, after) { obeys(configuration, rule) }
  }
}

// Only the changes that a rule reads matter to it, so only their subsets are tried.
fn holds_between(rule: Rule, before: Configuration, after: Configuration) -> Bool {
  claim if result { holds_everywhere_between(rule, before, after) }

  accepts_all_between(rule.condition, rule.view(before), rule.view(after))
}

// Where bounds don't settle all of the mixes, they may settle those with one change finished, or
// those without it. So a limit that only the whole wave would pass is found in a few tries.
pub fn accepts_all_between(condition: Condition, before: [Value], after: [Value]) -> Bool {
  require before.size == after.size
  claim if result {
    every mix: List<Value> {
      if is_mix(mix, before, after, 0) { condition.is_met_by(mix) }
    }
  }

  var changes = 0, slot: Size = 0
  for at, value in before {
    if value == after[at] { continue }
    changes += 1
    slot = at
  }

  if condition is :formula(expression)
      and bounds.are_worth_trying(changes)
      and bounds.must_hold(expression, before, after) {
    return true
  }

  var values = copy before
  if condition is :function(_) or not bounds.are_worth_retrying(changes) {
    return accepts_every_mix(condition, edit values, after, 0)
  }

  // This is the commonest way to fail, and splitting would take long to get to it.
  if not condition.accepts(before) { return false }

  var held_back = copy after
  held_back[slot] = before[slot]
  values[slot] = after[slot]

  // allow(may-not-terminate): each level settles one change of a wave, and waves are small.
  accepts_all_between(condition, before, held_back)
    and accepts_all_between(condition, values, after)
}

fn accepts_every_mix(
  condition: Condition,
  edit values: List<Value>,
  after: [Value],
  first: Size,
) -> Bool {
  require values.size == after.size, first <= values.size
  decreases values.size - first
  claim terminates
  claim values == old values
  claim if result {
    every mix: List<Value> {
      if is_mix(mix, old values, after, first) { condition.is_met_by(mix) }
    }
  }

  var slot = first
  while slot < values.size and values[slot] == after[slot] { slot += 1 }
  if slot == values.size { return condition.accepts(values) }

  // allow(deep-input): each level is for one change of a wave, and waves are small.
  if not accepts_every_mix(condition, edit values, after, slot + 1) { return false }

  unchanged = replace(edit values[slot], after[slot])
  accepts_changed = accepts_every_mix(condition, edit values, after, slot + 1)
  values[slot] = unchanged
  accepts_changed
}

// What a caller asks for, and the mistakes that it can have.

import ./permits { Permit }
import ./rule { BadRule, Rule }
import ./formula/typing { Shape }
import ./values { Configuration, Value }
import ./words

// start and target name the same settings. A setting with no permit can't change.
pub data Problem {
  start: Configuration,
  target: Configuration,
  permits: Map<Text, Permit>,
  rules: List<Rule>,
}

// start_breaks and target_breaks name a rule, and any other text is a setting.
pub type BadProblem =
  | not_in_start(Text)
  | not_in_target(Text)
  | mixed_kinds(Text)
  | empty_range(Text)
  | bad_duration(Text)
  | start_breaks(Text)
  | target_breaks(Text)
  // The rest are only for the way back.
  | bad_wave_count(Int)
  | not_in_next_wave(Text)
  | does_not_follow(Text)
  | wave_too_large
  | unsafe_plan

pub BadProblem is Shown {
  fn text(self) -> Text {
    match self {
      :not_in_start(setting) => "the start has no value for {setting}"
      :not_in_target(setting) => "the target has no value for {setting}"
      :mixed_kinds(setting) => "the values of {setting} must be all numbers, all words or all flags"
      :empty_range(setting) => "the range of {setting} needs low <= high and max_step >= 1"
      :bad_duration(setting) => "the duration of {setting} must be from 1 to 1,000,000"
      :start_breaks(rule) => "the start breaks the rule \"{rule}\""
      :target_breaks(rule) => "the target breaks the rule \"{rule}\""
      :bad_wave_count(count) =>
        "the finished waves must be from none to all of the plan's, not {count}"
      :not_in_next_wave(setting) => "the next wave has no change to {setting}"
      :does_not_follow(setting) => "a finished change to {setting} doesn't follow on from the start"
      :wave_too_large => "more changes have finished in one wave than max_wave_size allows"
      :unsafe_plan => "the finished changes don't keep to this problem's permits and rules"
    }
  }
}

// Once this has passed, every rule can be evaluated wherever permitted changes lead.
internal fn Problem.validate(self, known_words: [Text] = []) fails BadProblem | BadRule {
  claim if succeeds { words.are_known(self, known_words) }

  for name in @target.keys() + @permits.keys() {
    if not @start.has(name) { fail BadProblem.not_in_start(name) }
  }

  var shapes = Map<Text, Shape>(), rule_names = Set<Text>()
  for name, _ in @start { shapes[name] = @shape_of_setting(name) }

  known = words.known(self, known_words)
  for rule in @rules {
    // A wait names its rule, so a shared name would point to the wrong one.
    if not rule_names.add(rule.name) {
      fail BadRule { rule: rule.name, reason: "another rule has the same name" }
    }

    check_rule(rule, shapes)
    words.check(rule, known)
    if not rule.accepts(rule.view(@start)) { fail BadProblem.start_breaks(rule.name) }
    if not rule.accepts(rule.view(@target)) { fail BadProblem.target_breaks(rule.name) }
  }
}

fn Problem.shape_of_setting(self, name: Str) -> Shape {
  var values: List<Value> = [@target.get(name) else fail BadProblem.not_in_target(name)]
  if @permits.get(name) is some(permit) {
    if permit is :range(range) and (range.low > range.high or range.max_step < 1) {
      fail BadProblem.empty_range(name)
    }

    values.append(permit.named_values())
  }

  var shape = typing.shape_of_value(@start[name])
  for value in values {
    if value.kind() != shape.kind { fail BadProblem.mixed_kinds(name) }
    shape.magnitude = max(shape.magnitude, typing.shape_of_value(value).magnitude)
  }

  shape
}

fn check_rule(rule: Rule, shapes: Map<Text, Shape>) {
  slots = rule.settings.map(name => {
    shapes.get(name) else fail BadRule { rule: rule.name, reason: "no setting is named {name}" }
  })

  if rule.condition is :formula(expression) {
    typing.check_condition(expression, slots) catch e {
      fail BadRule { rule: rule.name, reason: "{e}" }
    }
  }
}

// The setting's position in the start.
internal fn Problem.index_of(self, setting: Str) -> Size {
  @start.position(setting) else panic("a validated problem only names its own settings")
}

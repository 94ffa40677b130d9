// A named condition that every configuration has to meet.

import ./condition { Condition }
import ./values { Configuration, Value }
import ./formula/parser

// A condition sees the values of its rule's settings and no others, so a change to any other
// setting can't affect it.
pub type Rule {
  pub readonly name: Text,
  pub readonly settings: List<Text>,
  internal condition: Condition,
  // Each number that's written in its formula, once.
  internal numbers: List<Int> = [],
}

pub data BadRule { rule: Text, reason: Text }

pub BadRule is Shown {
  fn text(self) -> Text { "the rule \"{@rule}\" can't be used: {@reason}" }
}

// Makes a rule from a formula, such as `old_pool + new_pool >= 4`.
pub fn Rule.new(name: Str, formula: Str) -> Rule fails BadRule {
  parsed = parser.parse(formula) catch e { fail BadRule { rule: name, reason: "{e}" } }
  var numbers = Set<Int>()
  for value in parsed.expression.constants() {
    if value is :number(number) { numbers.add(number) }
  }

  Rule {
    name,
    settings: parsed.settings,
    condition: :formula(parsed.expression),
    numbers: numbers.keys(),
  }
}

// Makes a rule from a function, which gets the values of these settings in this order.
pub fn Rule.custom(name: Str, settings: [Text], take holds: fn([Value]) -> Bool) -> Rule
    fails BadRule {
  if Set.of(settings).size < settings.size {
    fail BadRule { rule: name, reason: "it lists a setting twice" }
  }

  Rule { name, settings: copy settings, condition: :function(holds) }
}

// Whether these values of the rule's settings make its formula true, or its function return true.
internal spec fn Rule.is_met_by(self, values: [Value]) -> Bool { @condition.is_met_by(values) }

// values has a value for each of the rule's settings.
internal fn Rule.accepts(self, values: [Value]) -> Bool {
  claim result == @is_met_by(values)

  @condition.accepts(values)
}

// The effort that one check takes. There's no telling what a function does besides read its values.
internal fn Rule.effort(self, values: [Value]) -> Int {
  own = if @condition is :formula(expression) { expression.effort() } else { values.size }
  own + values.sum(value => value.extra_effort())
}

// The values that its formula has, in the order that they're written. A function shows none.
internal fn Rule.constants(self) -> List<Value> {
  if @condition is :formula(expression) { expression.constants() } else { [] }
}

// Picks out the values of the rule's settings.
internal fn Rule.view(self, configuration: Configuration) -> List<Value> {
  @settings.map(name => configuration[name])
}

// What a rule asks of a list of values, apart from its name and the settings that they belong to.

import ./formula/expression { Expression }
import ./formula/meaning
import ./values { Value }

pub type Condition = formula(Expression) | function(fn([Value]) -> Bool)

pub spec fn Condition.is_met_by(self, values: [Value]) -> Bool {
  match self {
    :formula(expression) => meaning.is_yes(meaning.of(expression, values))
    :function(holds) => holds(values)
  }
}

pub fn Condition.accepts(self, values: [Value]) -> Bool {
  claim result == @is_met_by(values)

  match self {
    :formula(expression) => expression.is_true(values)
    :function(holds) => holds(values)
  }
}

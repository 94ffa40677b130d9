// The formulas that rules are written in, and how they're evaluated.
//
// A formula doesn't name its settings. It refers to them by slot, which is a position in the list
// of values that it's given.

import ../values { Value }
import ./meaning { Meaning }

pub table Relation | symbol: Str {
  equal            | "=="
  unequal          | "!="
  at_most          | "<="
  at_least         | ">="
  less             | "<"
  greater          | ">"
}

pub type Expression =
  | constant(Value)
  | setting(Size)
  | negation(Expression)
  | all_of(List<Expression>)
  | any_of(List<Expression>)
  // Each relation stands between two neighboring operands, as in `1 <= x < 5`.
  | comparison(List<Expression>, List<Relation>)
  | all_different(List<Expression>)
  | sum(List<Expression>)
  | product(List<Expression>)
  | count(List<Expression>)

// The effort that evaluating it takes, at a unit for each of its parts.
pub fn Expression.effort(self) -> Int {
  1 + match self {
    :constant(value) => value.extra_effort()
    :setting(_) => 0
    :negation(inner) => inner.effort()
    :all_of(parts)
      | :any_of(parts)
      | :comparison(parts, _)
      | :all_different(parts)
      | :sum(parts)
      | :product(parts)
      | :count(parts) => parts.sum(part => part.effort())
  }
}

// Returns the values that are written in it, from left to right.
pub fn Expression.constants(self) -> List<Value> {
  claim every value: Value { result.has(value) == meaning.mentions(self, value) }

  match self {
    :constant(value) => [value]
    :setting(_) => []
    :negation(inner) => inner.constants()
    :all_of(parts)
      | :any_of(parts)
      | :comparison(parts, _)
      | :all_different(parts)
      | :sum(parts)
      | :product(parts)
      | :count(parts) => parts.flat_map(part => part.constants())
  }
}

// Returns the same kind of expression, with each of its direct parts replaced.
pub fn Expression.map_parts(self, replacement: fn(Expression) -> Expression) -> Expression {
  match self {
    :constant(_) | :setting(_) => self
    :negation(inner) => :negation(replacement(inner))
    :all_of(parts) => :all_of(parts.map(replacement))
    :any_of(parts) => :any_of(parts.map(replacement))
    :comparison(operands, relations) => :comparison(operands.map(replacement), relations)
    :all_different(parts) => :all_different(parts.map(replacement))
    :sum(terms) => :sum(terms.map(replacement))
    :product(factors) => :product(factors.map(replacement))
    :count(parts) => :count(parts.map(replacement))
  }
}

// The result of an expression. Unlike a Value it owns no memory, and its numbers are wide enough
// for sums and products of settings.
pub type Scalar = number(i128) | word(Str) | flag(Bool)

pub spec fn meaning_of(outcome: Scalar) -> Meaning {
  match outcome {
    :number(number) => :number(number)
    :word(word) => :word(word)
    :flag(flag) => :flag(flag)
  }
}

pub fn Scalar.as_number(self) -> i128 {
  :number(number) = self else panic("the type check found this to be a number")
  number
}

fn scalar(value: Value) -> Scalar {
  match value {
    :number(number) => :number(number)
    :word(word) => :word(word)
    :flag(flag) => :flag(flag)
  }
}

pub fn Relation.holds(self, left: Scalar, right: Scalar) -> Bool {
  claim result == meaning.are_related(meaning_of(left), self, meaning_of(right))

  match self {
    :equal => left == right
    :unequal => left != right
    :at_most => left.as_number() <= right.as_number()
    :at_least => left.as_number() >= right.as_number()
    :less => left.as_number() < right.as_number()
    :greater => left.as_number() > right.as_number()
  }
}

// The expression has to have passed the type check for values like these.
pub fn Expression.evaluate(self, values: [Value]) -> Scalar {
  claim meaning_of(result) == meaning.of(self, values)

  match self {
    :constant(value) => scalar(value)
    :setting(slot) => scalar(values[slot])
    :negation(inner) => :flag(not inner.is_true(values))
    :all_of(parts) => :flag(parts.all(part => part.is_true(values)))
    :any_of(parts) => :flag(parts.any(part => part.is_true(values)))
    :comparison(operands, relations) => :flag(chain_holds(operands, relations, values))
    :all_different(parts) => :flag(count_repeats(parts, values) == 0)
    :count(parts) => :number(parts.count(part => part.is_true(values)))
    :sum(terms) => {
      var total: i128 = 0
      for term in terms { total += term.evaluate(values).as_number() }
      :number(total)
    }
    :product(factors) => {
      var total: i128 = 1
      for factor in factors { total *= factor.evaluate(values).as_number() }
      :number(total)
    }
  }
}

pub fn Expression.is_true(self, values: [Value]) -> Bool {
  claim result == meaning.is_yes(meaning.of(self, values))

  :flag(flag) = @evaluate(values) else panic("the type check found this to be a flag")
  flag
}

fn chain_holds(operands: [Expression], relations: [Relation], values: [Value]) -> Bool {
  claim result == meaning.is_chain(operands.map(operand => meaning.of(operand, values)), relations)

  var left = operands[0].evaluate(values)
  for at, relation in relations {
    right = operands[at + 1].evaluate(values)
    if not relation.holds(left, right) { return false }
    left = right
  }

  true
}

// Counts the parts whose result an earlier part has too.
pub fn count_repeats(parts: [Expression], values: [Value]) -> Int {
  claim (result == 0) == meaning.are_different(parts.map(part => meaning.of(part, values)))

  results = parts.map(part => part.evaluate(values))
  spec meanings = parts.map(part => meaning.of(part, values))
  prove every at in 0..parts.size { meanings[at] == meaning_of(results[at]) }

  parts.size - Set.of(results).size
}

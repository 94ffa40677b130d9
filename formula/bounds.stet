// Works out, in one pass, what a formula can come to while each of its settings has either of two
// values. If that shows that it holds, the mixes of those values needn't be tried one by one.
//
// Each part is bounded by itself, so where two read the same setting, the bounds may be too wide.

import ../values { Value, is_mix }
import ./expression { Expression, Relation, Scalar, meaning_of }
import ./meaning { Meaning }

// A setting only has its two values, so one that goes from 1 to 9 is never 5.
type Bounds = either(Scalar, Scalar) | between(i128, i128)

// Whether a condition holds in every mix, and whether it could hold in any.
data Truth { must: Bool, may: Bool }

spec fn Bounds.covers(self, outcome: Meaning) -> Bool {
  match self {
    :either(a, b) => outcome == meaning_of(a) or outcome == meaning_of(b)
    :between(low, high) => outcome is :number(number) and low <= number <= high
  }
}

spec fn Truth.covers(self, holds: Bool) -> Bool {
  if holds { @may } else { not @must }
}

// Working out bounds takes about as long as trying the four mixes of two changes. The least time
// counts its effort by this choice, so changing it changes plans.
pub fn are_worth_trying(changes: Int) -> Bool { changes > 2 }

// Bounds that have failed for some changes are likely to fail for each half of their mixes too. So
// a second try only pays where there are far more mixes than a first one needs.
pub fn are_worth_retrying(changes: Int) -> Bool { changes > 6 }

// If this returns false, the condition may still hold in every mix. It has to have passed the type
// check for values like these, which also keeps its bounds from overflowing.
pub fn must_hold(condition: Expression, before: [Value], after: [Value]) -> Bool {
  claim if result {
    every mix: List<Value> {
      if is_mix(mix, before, after, 0) { meaning.is_yes(meaning.of(condition, mix)) }
    }
  }

  of(condition, before, after).truth().must
}

fn of(expression: Expression, before: [Value], after: [Value]) -> Bounds {
  claim every mix: List<Value> {
    if is_mix(mix, before, after, 0) { result.covers(meaning.of(expression, mix)) }
  }

  match expression {
    :constant(_) | :setting(_) => :either(expression.evaluate(before), expression.evaluate(after))
    :negation(inner) => of(inner, before, after).truth().negated().bounds()
    :all_of(parts) => all_are(true, parts, before, after).bounds()
    :any_of(parts) => all_are(false, parts, before, after).negated().bounds()
    :comparison(operands, relations) => chain(operands, relations, before, after).bounds()
    :all_different(parts) => Truth { must: never_meet(parts, before, after), may: true }.bounds()
    :count(parts) => count(parts, before, after)
    :sum(terms) => sum(terms, before, after)
    :product(factors) => product(factors, before, after)
  }
}

fn all_are(wanted: Bool, conditions: [Expression], before: [Value], after: [Value]) -> Truth {
  claim every mix: List<Value> {
    if is_mix(mix, before, after, 0) {
      result.covers(every part in conditions { meaning.is_yes(meaning.of(part, mix)) == wanted })
    }
  }

  var all = Truth { must: true, may: true }
  for condition in conditions {
    truth = of(condition, before, after).truth()
    all = all.along_with(if wanted { truth } else { truth.negated() })
  }

  all
}

// Whether each part has just two values, and shares neither with another part.
fn never_meet(parts: [Expression], before: [Value], after: [Value]) -> Bool {
  claim every mix: List<Value> {
    if result and is_mix(mix, before, after, 0) {
      meaning.are_different(parts.map(part => meaning.of(part, mix)))
    }
  }

  var seen = Set<Scalar>()
  for part in parts {
    :either(a, b) = of(part, before, after) else return false
    if not seen.add(a) or (b != a and not seen.add(b)) { return false }
  }

  true
}

fn count(conditions: [Expression], before: [Value], after: [Value]) -> Bounds {
  claim every mix: List<Value> {
    if is_mix(mix, before, after, 0) {
      result.covers(:number(conditions.count(each => meaning.is_yes(meaning.of(each, mix)))))
    }
  }

  var fewest = 0, most = 0
  for condition in conditions {
    truth = of(condition, before, after).truth()
    fewest += Int(truth.must)
    most += Int(truth.may)
  }

  :between(fewest, most)
}

fn sum(terms: [Expression], before: [Value], after: [Value]) -> Bounds {
  claim every mix: List<Value> {
    if is_mix(mix, before, after, 0) {
      result.covers(:number(terms.sum(term => meaning.amount(meaning.of(term, mix)))))
    }
  }

  var low: i128 = 0, high: i128 = 0
  for term in terms {
    (least, most) = of(term, before, after).ends()
    low += least
    high += most
  }

  :between(low, high)
}

fn product(factors: [Expression], before: [Value], after: [Value]) -> Bounds {
  claim every mix: List<Value> {
    if is_mix(mix, before, after, 0) {
      result.covers(
        :number(meaning.product(factors.map(each => meaning.amount(meaning.of(each, mix)))))
      )
    }
  }

  var ends: (i128, i128) = (1, 1)
  for factor in factors { ends = multiply(ends, of(factor, before, after).ends()) }
  :between(ends.0, ends.1)
}

fn multiply(left: (i128, i128), right: (i128, i128)) -> (i128, i128) {
  claim every x: Int {
    every y: Int {
      if left.0 <= x <= left.1 and right.0 <= y <= right.1 { result.0 <= x * y <= result.1 }
    }
  }

  (a, b, c, d) = (left.0 * right.0, left.0 * right.1, left.1 * right.0, left.1 * right.1)
  (min(min(a, b), min(c, d)), max(max(a, b), max(c, d)))
}

fn chain(operands: [Expression], relations: [Relation], before: [Value], after: [Value]) -> Truth {
  claim every mix: List<Value> {
    if is_mix(mix, before, after, 0) {
      result.covers(meaning.is_chain(operands.map(each => meaning.of(each, mix)), relations))
    }
  }

  var left = of(operands[0], before, after), all = Truth { must: true, may: true }
  for at, relation in relations {
    right = of(operands[at + 1], before, after)
    all = all.along_with(compare(left, relation, right))
    left = right
  }

  all
}

fn compare(left: Bounds, relation: Relation, right: Bounds) -> Truth {
  claim every x: Meaning {
    every y: Meaning {
      if left.covers(x) and right.covers(y) { result.covers(meaning.are_related(x, relation, y)) }
    }
  }

  if left is :either(a, b) and right is :either(c, d) {
    holding = Int(relation.holds(a, c))
      + Int(relation.holds(a, d))
      + Int(relation.holds(b, c))
      + Int(relation.holds(b, d))
    return Truth { must: holding == 4, may: holding > 0 }
  }

  ((a, b), (c, d)) = (left.ends(), right.ends())
  at_most = Truth { must: b <= c, may: a <= d }
  at_least = Truth { must: a >= d, may: b >= c }
  match relation {
    :at_most => at_most
    :at_least => at_least
    :less => at_least.negated()
    :greater => at_most.negated()
    :equal => at_most.along_with(at_least)
    :unequal => at_most.along_with(at_least).negated()
  }
}

// The least and the greatest that a number can be.
fn Bounds.ends(self) -> (i128, i128) {
  match self {
    :either(a, b) => (min(a.as_number(), b.as_number()), max(a.as_number(), b.as_number()))
    :between(low, high) => (low, high)
  }
}

fn Bounds.truth(self) -> Truth {
  :either(:flag(a), :flag(b)) = self else panic("the type check found this to be a flag")
  Truth { must: a and b, may: a or b }
}

fn Truth.bounds(self) -> Bounds { :either(:flag(@must), :flag(@may)) }

fn Truth.negated(self) -> Truth { Truth { must: not @may, may: not @must } }

fn Truth.along_with(self, other: Truth) -> Truth {
  Truth { must: @must and other.must, may: @may and other.may }
}

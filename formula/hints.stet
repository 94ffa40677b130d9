// Says how far a condition is from holding, and which settings are to blame. The search only uses
// this to choose what to try first, so nothing here can make a plan unsafe.

import ../values { Value }
import ./expression { Expression, Relation, Scalar, count_repeats }

// Leads from a formula to one of its parts, by a position in each `and` or `or` on the way. An
// empty one stands for the whole.
pub type Trail = List<Size>

// A part of a formula, the result that the whole needs from it, and the values that it reads.
pub type Part { condition: read Expression, wanted: Bool, values: [Value] }

pub fn Part.new(formula: Expression, values: [Value], trail: Trail) -> Part {
  var part = Part { condition: formula, wanted: true, values }
  for at in trail { part = step_into(part.condition, part.wanted, values, at) }
  part
}

fn step_into(condition: Expression, wanted: Bool, values: [Value], at: Size) -> Part {
  match condition {
    :negation(inner) => step_into(inner, not wanted, values, at)
    :all_of(parts) | :any_of(parts) => Part { condition: parts[at], wanted, values }
    else => panic("a trail is only followed in the formula that it came from")
  }
}

// It's 0 if the part's result is the one that's wanted, and otherwise at least 1.
pub fn Part.shortfall(self) -> F64 { shortfall(@condition, @wanted, @values) }

// Returns the slots whose change may help.
pub fn Part.suspects(self) -> Set<Size> {
  var slots = Set<Size>()
  blame(@condition, @wanted, @values, edit slots)
  slots
}

// Returns the trails from a part that falls short to those within it to work on next.
pub fn Part.unmet(self) -> List<Trail> { unmet(@condition, @wanted, @values) }

fn shortfall(condition: Expression, wanted: Bool, values: [Value]) -> F64 {
  match condition {
    :negation(inner) => shortfall(inner, not wanted, values)
    :all_of(parts) => combine(parts.map(part => shortfall(part, wanted, values)), needs_all: wanted)
    :any_of(parts) =>
      combine(parts.map(part => shortfall(part, wanted, values)), needs_all: not wanted)
    :all_different(parts) if wanted => F64(count_repeats(parts, values))
    :comparison(operands, relations) => {
      results = operands.map(operand => operand.evaluate(values))
      links = List.filled_by(relations.size, at => {
        link_shortfall(results[at], relations[at], results[at + 1], wanted)
      })

      combine(links, needs_all: wanted)
    }
    else => if condition.is_true(values) == wanted { 0.0 } else { 1.0 }
  }
}

fn combine(shortfalls: [F64], needs_all: Bool) -> F64 {
  var total = if needs_all { 0.0 } else { F64.infinity() }
  for each in shortfalls {
    total = if needs_all { total + each } else { min(total, each) }
  }

  total
}

fn link_shortfall(left: Scalar, relation: Relation, right: Scalar, wanted: Bool) -> F64 {
  if relation.holds(left, right) == wanted { return 0.0 }
  if left is :number(a) and right is :number(b) { 1.0 + (F64(a) - F64(b)).abs() } else { 1.0 }
}

// Adds the slots that are read by those parts of the condition whose result isn't the wanted one.
fn blame(condition: Expression, wanted: Bool, values: [Value], edit slots: Set<Size>) {
  if condition.is_true(values) == wanted { return }
  match condition {
    :negation(inner) => blame(inner, not wanted, values, edit slots)
    :all_of(parts) | :any_of(parts) => for part in parts { blame(part, wanted, values, edit slots) }
    :all_different(parts) if wanted => {
      var uses = Map<Scalar, Int>()
      for part in parts { uses.increment(part.evaluate(values)) }
      for part in parts {
        if uses[part.evaluate(values)] > 1 { add_slots(part, edit slots) }
      }
    }
    else => add_slots(condition, edit slots)
  }
}

// Where a condition needs all of several parts, the first that fails is next. Where any would do,
// each of them is.
fn unmet(condition: Expression, wanted: Bool, values: [Value]) -> List<Trail> {
  match condition {
    :negation(inner) => unmet(inner, not wanted, values)
    :all_of(parts) | :any_of(parts) => {
      var trails = List<Trail>()
      for at, part in parts {
        if part.is_true(values) == wanted { continue }
        trails.append(unmet(part, wanted, values).map(trail => [Size(at)] + trail))
        if (condition is :all_of(_)) == wanted { break }
      }

      trails
    }
    else => [[]]
  }
}

pub fn add_slots(expression: Expression, edit slots: Set<Size>) {
  match expression {
    :constant(_) => {}
    :setting(slot) => slots.add(slot)
    :negation(inner) => add_slots(inner, edit slots)
    :all_of(parts)
      | :any_of(parts)
      | :comparison(parts, _)
      | :all_different(parts)
      | :sum(parts)
      | :product(parts)
      | :count(parts) => for part in parts { add_slots(part, edit slots) }
  }
}

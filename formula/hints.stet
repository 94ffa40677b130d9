// Says how far a condition is from holding, and which settings are to blame. The search only uses
// this to choose what to try first, so nothing here can make a plan unsafe.

import ../values { Value }
import ./expression { Expression, Relation, Scalar, count_repeats }

// It's 0 if the condition's result is the one that's wanted, and otherwise at least 1.
pub fn shortfall(condition: Expression, wanted: Bool, values: [Value]) -> F64 {
  match condition {
    :negation(inner) => shortfall(inner, not wanted, values)
    :all_of(parts) => combine(parts.map(part => shortfall(part, wanted, values)), needs_all: wanted)
    :any_of(parts) =>
      combine(parts.map(part => shortfall(part, wanted, values)), needs_all: not wanted)
    :all_different(parts) if wanted => F64(count_repeats(parts, values))
    :comparison(operands, relations) => {
      results = operands.map(operand => operand.evaluate(values))
      links = List.filled_by(relations.size, at => {
        link_shortfall(results[at], relations[at], results[at + 1], wanted)
      })

      combine(links, needs_all: wanted)
    }
    else => if condition.is_true(values) == wanted { 0.0 } else { 1.0 }
  }
}

fn combine(shortfalls: [F64], needs_all: Bool) -> F64 {
  var total = if needs_all { 0.0 } else { F64.infinity() }
  for each in shortfalls {
    total = if needs_all { total + each } else { min(total, each) }
  }

  total
}

fn link_shortfall(left: Scalar, relation: Relation, right: Scalar, wanted: Bool) -> F64 {
  if relation.holds(left, right) == wanted { return 0.0 }
  if left is :number(a) and right is :number(b) { 1.0 + (F64(a) - F64(b)).abs() } else { 1.0 }
}

// Adds the slots that are read by those parts of the condition whose result isn't the wanted one.
pub fn blame(condition: Expression, wanted: Bool, values: [Value], edit slots: Set<Size>) {
  if condition.is_true(values) == wanted { return }
  match condition {
    :negation(inner) => blame(inner, not wanted, values, edit slots)
    :all_of(parts) | :any_of(parts) => for part in parts { blame(part, wanted, values, edit slots) }
    :all_different(parts) if wanted => {
      var uses = Map<Scalar, Int>()
      for part in parts { uses.increment(part.evaluate(values)) }
      for part in parts {
        if uses[part.evaluate(values)] > 1 { add_slots(part, edit slots) }
      }
    }
    else => add_slots(condition, edit slots)
  }
}

// Leads from a condition to one of its parts, by a position in each `and` or `or` on the way.
pub type Trail = List<Size>

// Returns the parts to work on next, of a condition whose result isn't the wanted one. Where it
// needs all of several that's the first that fails, and where any would do it's each of them.
pub fn unmet(condition: Expression, wanted: Bool, values: [Value]) -> List<Trail> {
  match condition {
    :negation(inner) => unmet(inner, not wanted, values)
    :all_of(parts) | :any_of(parts) => {
      var trails = List<Trail>()
      for at, part in parts {
        if part.is_true(values) == wanted { continue }
        trails.append(unmet(part, wanted, values).map(trail => [Size(at)] + trail))
        if (condition is :all_of(_)) == wanted { break }
      }

      trails
    }
    else => [[]]
  }
}

// A part of a condition, and the result that the whole needs from it.
pub data Part { condition: read Expression, wanted: Bool }

pub fn follow(condition: Expression, trail: [Size], wanted: Bool = true) -> Part {
  at = trail.first() else return Part { condition, wanted }
  match condition {
    :negation(inner) => follow(inner, trail, not wanted)
    :all_of(parts) | :any_of(parts) => follow(parts[at], trail[1..], wanted)
    else => panic("a trail is only followed in the condition that it came from")
  }
}

pub fn add_slots(expression: Expression, edit slots: Set<Size>) {
  match expression {
    :constant(_) => {}
    :setting(slot) => slots.add(slot)
    :negation(inner) => add_slots(inner, edit slots)
    :all_of(parts)
      | :any_of(parts)
      | :comparison(parts, _)
      | :all_different(parts)
      | :sum(parts)
      | :product(parts)
      | :count(parts) => for part in parts { add_slots(part, edit slots) }
  }
}

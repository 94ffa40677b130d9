// Checks an expression before it's evaluated, so that evaluating it can't go wrong.

import ../values { Kind, Value }
import ./expression { Expression }

// What's known of the results that a setting or an expression can have. No number among them is
// further from 0 than magnitude.
pub data Shape { kind: Kind, magnitude: i128 = 0 }

pub type Mismatch = wrong_kind(Kind, Kind) | too_large

pub Mismatch is Shown {
  fn text(self) -> Text {
    match self {
      :wrong_kind(needed, found) => "it has a {found.name} where a {needed.name} is needed"
      :too_large => "its arithmetic could need more than 128 bits"
    }
  }
}

pub fn shape_of_value(value: Value) -> Shape {
  Shape { kind: value.kind(), magnitude: if value is :number(n) { i128(n).abs() } else { 0 } }
}

// slots has the shape of each setting that the expression reads.
pub fn check_condition(condition: Expression, slots: [Shape]) fails Mismatch {
  _ = magnitude_as(:flag, condition, slots)
}

fn shape_of(expression: Expression, slots: [Shape]) -> Shape {
  match expression {
    :constant(value) => return shape_of_value(value)
    :setting(slot) => return slots[slot]
    :sum(terms) => {
      var magnitude: i128 = 0
      for term in terms {
        magnitude =
          magnitude.checked_add(magnitude_as(:number, term, slots)) else fail Mismatch.too_large
      }

      return Shape { kind: :number, magnitude }
    }
    :product(factors) => {
      var magnitude: i128 = 1
      for factor in factors {
        magnitude =
          magnitude.checked_mul(magnitude_as(:number, factor, slots)) else fail Mismatch.too_large
      }

      return Shape { kind: :number, magnitude }
    }
    :count(parts) => {
      check_all(:flag, parts, slots)
      return Shape { kind: :number, magnitude: parts.size }
    }
    :negation(inner) => check_condition(inner, slots)
    :all_of(parts) | :any_of(parts) => check_all(:flag, parts, slots)
    :all_different(parts) => check_alike(parts, slots)
    :comparison(operands, relations) => if relations.all(each => each is :equal | :unequal) {
      check_alike(operands, slots)
    } else {
      check_all(:number, operands, slots)
    }
  }

  Shape { kind: :flag }
}

fn magnitude_as(needed: Kind, expression: Expression, slots: [Shape]) -> i128 {
  shape = shape_of(expression, slots)
  if shape.kind != needed { fail Mismatch.wrong_kind(needed, shape.kind) }
  shape.magnitude
}

fn check_all(needed: Kind, parts: [Expression], slots: [Shape]) {
  for part in parts { _ = magnitude_as(needed, part, slots) }
}

// Values of different kinds are never equal, so a rule such as `port != '80'` would always hold and
// protect nothing.
fn check_alike(parts: [Expression], slots: [Shape]) {
  first = parts.first() else return
  check_all(shape_of(first, slots).kind, parts[1..], slots)
}

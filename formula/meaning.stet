// What a formula means, as README.md gives it, with exact arithmetic. Only claims use this. It
// shares no code with the evaluator, which is proved to agree with it.

import ../values { Value }
import ./expression { Expression, Relation }

// An operand of the wrong kind counts as 0 or as false. The type check refuses such formulas.
pub spec type Meaning = number(Int) | word(Text) | flag(Bool)

pub spec fn of_value(value: Value) -> Meaning {
  match value {
    :number(number) => :number(number)
    :word(word) => :word(word)
    :flag(flag) => :flag(flag)
  }
}

pub spec fn of(expression: Expression, values: [Value]) -> Meaning {
  match expression {
    :constant(value) => of_value(value)
    :setting(slot) => if slot < values.size { of_value(values[slot]) } else { :flag(false) }
    :negation(inner) => :flag(not is_yes(of(inner, values)))
    :all_of(parts) => :flag(every part in parts { is_yes(of(part, values)) })
    :any_of(parts) => :flag(any part in parts { is_yes(of(part, values)) })
    :comparison(operands, relations) =>
      :flag(is_chain(operands.map(operand => of(operand, values)), relations))
    :all_different(parts) => :flag(are_different(parts.map(part => of(part, values))))
    :count(parts) => :number(parts.count(part => is_yes(of(part, values))))
    :sum(terms) => :number(terms.sum(term => amount(of(term, values))))
    :product(factors) => :number(product(factors.map(factor => amount(of(factor, values)))))
  }
}

// Whether the value is written anywhere in the expression.
pub spec fn mentions(expression: Expression, value: Value) -> Bool {
  match expression {
    :constant(written) => written == value
    :setting(_) => false
    :negation(inner) => mentions(inner, value)
    :all_of(parts)
      | :any_of(parts)
      | :comparison(parts, _)
      | :all_different(parts)
      | :sum(parts)
      | :product(parts)
      | :count(parts) => any part in parts { mentions(part, value) }
  }
}

pub spec fn is_yes(meaning: Meaning) -> Bool { meaning is :flag(true) }

pub spec fn amount(meaning: Meaning) -> Int {
  if meaning is :number(number) { number } else { 0 }
}

pub spec fn are_related(left: Meaning, relation: Relation, right: Meaning) -> Bool {
  match relation {
    :equal => left == right
    :unequal => left != right
    :at_most => amount(left) <= amount(right)
    :at_least => amount(left) >= amount(right)
    :less => amount(left) < amount(right)
    :greater => amount(left) > amount(right)
  }
}

pub spec fn is_chain(operands: [Meaning], relations: [Relation]) -> Bool {
  every at, relation in relations {
    at + 1 < operands.size and are_related(operands[at], relation, operands[at + 1])
  }
}

pub spec fn are_different(parts: [Meaning]) -> Bool {
  every later in 0..parts.size {
    every earlier in 0..later { parts[earlier] != parts[later] }
  }
}

pub spec fn product(factors: [Int]) -> Int {
  last = factors.last() else return 1
  product(factors[..factors.size - 1]) * last
}

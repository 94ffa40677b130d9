// The changes that a setting is permitted to make.

import ./values { Value }

pub type Permit =
  // The setting may take any of these values, whatever it holds now.
  | one_of(List<Value>)
  // The setting may go from the first value of a pair to the second, but not back.
  | moves(List<(Value, Value)>)
  // The setting may go up or down within a range of numbers.
  | range(Range)

// Both ends are included. One change adds or subtracts at most max_step.
pub data Range { low: Int, high: Int, max_step: Int = Int.max_value() }

pub fn Range.has(self, number: Int) -> Bool { @low <= number <= @high }

pub fn Permit.allows(self, from: Value, to: Value) -> Bool {
  claim result
    == (from != to and match self {
      :one_of(values) => values.has(to)
      :moves(pairs) => any pair in pairs { pair.0 == from and pair.1 == to }
      :range(range) => from is :number(a)
        and to is :number(b)
        and range.low <= min(a, b)
        and max(a, b) <= range.high
        and max(a, b) - min(a, b) <= range.max_step
    })

  if from == to { return false }
  match self {
    :one_of(values) => values.has(to)
    :moves(pairs) => pairs.any(pair => pair.0 == from and pair.1 == to)
    :range(range) => from is :number(a)
      and to is :number(b)
      and range.has(a)
      and range.has(b)
      and gap(a, b) <= range.max_step
  }
}

// Returns the values that the permit names. For a range, those are its two ends.
internal fn Permit.named_values(self) -> List<Value> {
  match self {
    :one_of(values) => values
    :moves(pairs) => pairs.flat_map(pair => [pair.0, pair.1])
    :range(range) => [:number(range.low), :number(range.high)]
  }
}

// Returns how far apart two numbers are, which may be more than an Int holds.
pub fn gap(a: Int, b: Int) -> i128 { i128(max(a, b)) - i128(min(a, b)) }

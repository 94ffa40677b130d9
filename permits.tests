test "one_of allows a change to a listed value, from any other" {
  permit = Permit.one_of([:word("blue"), :word("green")])
  expect permit.allows(:word("red"), :word("blue"))
  expect not permit.allows(:word("blue"), :word("red"))
  expect not permit.allows(:word("blue"), :word("blue"))
}

test "a move goes one way" {
  permit = Permit.moves([(:number(1), :number(2)), (:number(2), :number(3))])
  expect permit.allows(:number(1), :number(2))
  expect not permit.allows(:number(2), :number(1))
  expect not permit.allows(:number(1), :number(3))
}

test "a range limits both ends of a change, and its size" {
  permit = Permit.range(Range { low: 0, high: 5, max_step: 2 })
  expect permit.allows(:number(3), :number(5)) and permit.allows(:number(2), :number(0))
  expect not permit.allows(:number(0), :number(3))
  expect not permit.allows(:number(5), :number(6)) and not permit.allows(:number(6), :number(5))
  expect not permit.allows(:word("1"), :number(2))
}

test "the widest range doesn't overflow" {
  permit = Permit.range(Range { low: Int.min_value(), high: Int.max_value() })
  expect permit.allows(:number(0), :number(Int.max_value()))
  expect not permit.allows(:number(Int.min_value()), :number(Int.max_value()))
}

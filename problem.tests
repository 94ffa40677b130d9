import ./permits { Range }

fn sample(formula: Str = "true") -> Problem {
  Problem {
    start: Map.of_pairs([("size", :number(1)), ("color", :word("red")), ("on", :flag(true))]),
    target: Map.of_pairs([("size", :number(2)), ("color", :word("red")), ("on", :flag(true))]),
    permits: Map.of_pairs([("size", :range(Range { low: 0, high: Int.max_value() }))]),
    rules: [Rule("sample", formula)],
  }
}

fn refusal(formula: Str) -> Text {
  sample(formula).validate() catch BadRule(e) { return e.reason }
  "none"
}

test "both ends name the same settings, and permits are for those" {
  var extra = sample(), missing = sample(), stray = sample()
  extra.target["shape"] = :number(1)
  missing.target.swap_remove("color")
  stray.permits["sise"] = :one_of([])
  expect extra.validate() fails BadProblem.not_in_start("shape")
  expect missing.validate() fails BadProblem.not_in_target("color")
  expect stray.validate() fails BadProblem.not_in_start("sise")
}

test "a setting's values are of one kind" {
  var by_target = sample(), by_permit = sample()
  by_target.target["color"] = :number(1)
  by_permit.permits["color"] = :moves([(:word("red"), :flag(true))])
  expect by_target.validate() fails BadProblem.mixed_kinds("color")
  expect by_permit.validate() fails BadProblem.mixed_kinds("color")
}

test "a range that permits nothing is refused" {
  var problem = sample()
  range = each(Range { low: 3, high: 2 }, Range { low: 0, high: 2, max_step: 0 })
  problem.permits["size"] = :range(range)
  expect problem.validate() fails BadProblem.empty_range("size")
}

test "both ends obey the rules" {
  expect sample("size > 1").validate() fails BadProblem.start_breaks("sample")
  expect sample("size < 2").validate() fails BadProblem.target_breaks("sample")
}

test "a rule has to make sense for the settings" {
  expect refusal("on and color == 'red' and count(on) + size > 0") == "none"
  expect refusal("sise > 0") == "no setting is named sise"
  expect refusal("size") == "it has a number where a flag is needed"
  expect refusal("size != '80'") == "it has a word where a number is needed"
  expect refusal("color < 'blue'") == "it has a word where a number is needed"
  expect refusal("size + on > 0") == "it has a flag where a number is needed"
  expect refusal("distinct(color, on)") == "it has a flag where a word is needed"
  expect refusal("count(size) > 0") == "it has a number where a flag is needed"
}

test "arithmetic that some permitted value would overflow is refused" {
  expect refusal("size * size > 0") == "none"
  expect refusal("size * size * size > 0") == "its arithmetic could need more than 128 bits"
  expect refusal("size * size + size * size + size * size > 0")
    == "its arithmetic could need more than 128 bits"
}

test "a formula that can't be read names its rule" {
  expect sample("size >") fails BadRule { rule: "sample", .. }
}

test "rules have different names" {
  var problem = sample()
  problem.rules.push(Rule("sample", "on"))
  expect problem.validate() fails BadRule {
    rule: "sample",
    reason: "another rule has the same name",
  }
}

fn is_small_and_red(values: [Value]) -> Bool { values == [:word("red"), :number(1)] }

test "a custom rule gets its settings in its own order" {
  rule = Rule.custom("custom", ["color", "size"], is_small_and_red)
  expect Problem { ..sample(), rules: [rule] }.validate() fails BadProblem.target_breaks("custom")
  expect Rule.custom("custom", ["size", "size"], is_small_and_red) fails BadRule { .. }
}

test "every part of a comparison or a call has its kind checked" {
  formula = each(
    "size == 1 == color",
    "1 != size != 'red'",
    "distinct(size, 1, color)",
    "0 < size == color",
    "color == 'red' < 'x'",
    "size * 2 * color > 0",
    "size + 1 - color > 0",
    "-color < 0",
  )

  expect refusal(formula) == "it has a word where a number is needed"

  mended = formula.replace("color", "size").replace("'red'", "3").replace("'x'", "4")
  expect refusal("{mended} or true") == "none"
}

test "every part of a condition has to be a flag" {
  formula =
    each("on and on and size", "on or size", "size implies on", "not size", "count(on, size) > 0")
  expect refusal(formula) == "it has a number where a flag is needed"
}

test "every value that a permit names has its kind checked" {
  (good, bad) = (Value.word("red"), Value.number(1))
  var problem = sample()
  problem.permits["color"] = each(
    Permit.one_of([good, good, bad]),
    Permit.moves([(good, good), (bad, good)]),
    Permit.moves([(good, good), (good, bad)]),
    Permit.range(Range { low: 0, high: 1 }),
  )

  expect problem.validate() fails BadProblem.mixed_kinds("color")
}

test "a number that could overflow is found wherever it's given, whatever its sign" {
  (one, huge) = (Value.number(1), each(Int.max_value(), Int.min_value()))
  var problem = sample("size * size * size != 0")
  problem.permits["size"] = :one_of([one])
  expect problem.validate() succeeds

  match each(0..6) {
    0 => problem.start["size"] = :number(huge)
    1 => problem.target["size"] = :number(huge)
    2 => problem.permits["size"] = :one_of([one, one, :number(huge)])
    3 => problem.permits["size"] = :moves([(:number(huge), one)])
    4 => problem.permits["size"] = :moves([(one, :number(huge))])
    else => problem.permits["size"] = :range(Range { low: min(huge, 0), high: max(huge, 0) })
  }

  expect problem.validate() fails BadRule {
    reason: "its arithmetic could need more than 128 bits",
    ..,
  }
}

test "a count may be as large as it has conditions" {
  expect refusal("size * size * count(on, on) >= 0") == "none"
  expect refusal("size * size * count(on, on, on) >= 0")
    == "its arithmetic could need more than 128 bits"
}

test "a range may hold just one number" {
  var problem = sample()
  problem.permits["size"] = :range(Range { low: 2, high: 2 })
  expect problem.validate() succeeds
}

test "a rule may name a word that its setting never has, but only if it's listed" {
  expect refusal("color != 'mauve'") == "the word 'mauve' isn't in the problem or in known_words"
  expect sample("color != 'mauve'").validate(["mauve"]) succeeds
}

test "an unknown word is reported even if it makes the start break the rule" {
  expect refusal("color == 'rde'") == "the word 'rde' isn't in the problem or in known_words"
}

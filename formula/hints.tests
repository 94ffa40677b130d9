import ./parser

// Each setting is named for its value, such as n3 or m3 for 3.
fn values_of(settings: [Text]) -> List<Value> {
  settings.map(name => :number(name[1..].to_int() else panic("not a number: {name}")))
}

fn shortfall_of(text: Str) -> F64 {
  formula = parser.parse(text)
  Part(formula.expression, values_of(formula.settings), []).shortfall()
}

fn blamed(text: Str) -> List<Text> {
  formula = parser.parse(text)
  slots = Part(formula.expression, values_of(formula.settings), []).suspects()
  slots.map(slot => formula.settings[slot])
}

test "a condition that holds has no shortfall, and nothing to blame" {
  text = each("n1 < n2 < n3", "not (n1 == n2)", "n1 > 5 or n2 == 2", "not distinct(n1, m1)")
  expect shortfall_of(text) == 0.0 and blamed(text).is_empty()
}

test "the shortfall shrinks as a condition comes closer to holding" {
  expect shortfall_of("n1 + n2 >= 9") > shortfall_of("n1 + n5 >= 9") > 0.0
  expect shortfall_of("n1 == 0 and m1 == 0") > shortfall_of("n0 == 0 and m1 == 0") > 0.0
  expect shortfall_of("not (n1 == 1 or m1 == 1)") > shortfall_of("not (n0 == 1 or m1 == 1)") > 0.0
  expect shortfall_of("distinct(n1, m1, k1)") > shortfall_of("distinct(n1, m1, k2)") > 0.0
}

test "of several ways to hold, the nearest counts" {
  expect shortfall_of("n1 > 90 or n2 > 3") == shortfall_of("n2 > 3")
}

test "only the parts that fail are blamed" {
  expect blamed("n1 == 1 and n2 + n3 == 0") == ["n2", "n3"]
  expect blamed("not (n1 == 1 or n2 == 1)") == ["n1"]
  expect blamed("distinct(n1, n2, m1)") == ["n1", "m1"]
}

// Names each part to work on by the settings that are blamed for it.
fn unmet_parts(text: Str) -> List<Text> {
  formula = parser.parse(text)
  values = values_of(formula.settings)
  Part(formula.expression, values, []).unmet().map(trail => {
    part = Part(formula.expression, values, trail)
    expect part.shortfall() > 0.0
    part.suspects().map(slot => formula.settings[slot]).join(" ")
  })
}

test "of parts that are all needed the first that fails is next, and of alternatives each is" {
  expect unmet_parts("n1 + n2 == 0") == ["n1 n2"]
  expect unmet_parts("n0 == 0 and n1 == 0 and n2 == 0") == ["n1"]
  expect unmet_parts("m1 == 1 implies n0 == 0 and n1 == 0 and n2 == 0") == ["m1", "n1"]
  expect unmet_parts("not (m1 == 1 and (n0 > 0 or n1 > 0 or n2 > 0))") == ["m1", "n1"]
}

import ../values { Value }

fn holds(text: Str) -> Bool {
  known = Map<Text, Value>.of_pairs([
    ("two", :number(2)),
    ("db.max_size", :number(Int.max_value())),
    ("web-1", :word("up")),
    ("on", :flag(true)),
    ("off", :flag(false)),
    ("count", :number(7)),
    ("notes", :flag(true)),
  ])

  formula = parse(text)
  formula.expression.is_true(formula.settings.map(name => known[name]))
}

fn complaint(text: Str) -> Text {
  _ = parse(text) catch e { return "{e.column}: {e.message}" }
  "none"
}

test "arithmetic has the usual precedence, and is exact" {
  expect holds("1 + two * 3 == 7") and holds("(1 + two) * 3 == 9")
  expect holds("10 - two - 3 == 5") and holds("-two * -two == 4") and holds("1 - -two == 3")
  expect holds("db.max_size + db.max_size > db.max_size")
}

test "each relation compares numbers as its symbol says" (a: i8, b: i8) {
  expect holds("{a} == {b}") == (a == b) and holds("{a} != {b}") == (a != b)
  expect holds("{a} < {b}") == (a < b) and holds("{a} <= {b}") == (a <= b)
  expect holds("{a} > {b}") == (a > b) and holds("{a} >= {b}") == (a >= b)
}

test "comparisons chain" {
  expect holds("1 <= two < 3")
  expect not holds("3 <= two < 4") and not holds("1 <= two < 2")
}

test "not binds tightest, then and, or and implies" {
  a = each(false, true)
  b = each(false, true)
  c = each(false, true)
  expect holds("not {a} and {b} or {c}") == ((not a and b) or c)
  expect holds("{a} or {b} and {c}") == (a or (b and c))
  expect holds("{a} or {b} implies {c}") == (not (a or b) or c)
  expect holds("{a} implies {b} implies {c}") == (not a or not b or c)
  expect holds("not two == 3")
}

test "words take either quote, and an odd name takes backticks" {
  expect holds("`web-1` == 'up'") and holds("`web-1` != \"it's\"")
}

test "count and distinct take any number of arguments" {
  expect holds("count(on, off, two > 1) == 2") and holds("count() == 0")
  expect holds("distinct(1, two, 3)") and not holds("distinct(two, 1, 2)")
  expect not holds("distinct('up', `web-1`)")
}

test "a name may be a function's, or begin with a keyword" { expect holds("count == 7 and notes") }

test "a setting has one slot, however often it's named" {
  expect parse("b + a > b").settings == ["b", "a"]
}

test "a mistake is reported with its place" {
  expect complaint("") == "1: expected a setting or a value"
  expect complaint("a and or b") == "7: expected a setting or a value"
  expect complaint("a == 'up") == "9: expected a closing '"
  expect complaint("a > 1.5") == "5: expected a whole number of 64 bits"
  expect complaint("a > 9223372036854775808") == "5: expected a whole number of 64 bits"
  expect complaint("count(a b) > 1") == "9: expected a comma or a closing parenthesis"
  expect complaint("a = 1").starts_with("3: ")
}

test "nesting is limited" {
  expect holds("(".repeat(100) + "on" + ")".repeat(100))
  expect complaint("(".repeat(101) + "on" + ")".repeat(101))
    == "102: parentheses can be nested at most 100 deep"
}

test "no text makes the parser panic" (text: Text) { _ = complaint(text) }

type Unsigned = Int where it >= 0

test "a number is read exactly" (number: Unsigned) {
  expect parse("{number}").expression == :constant(:number(number))
}

test "no part of the text is passed over" {
  text = each(
    "(on",
    "on)",
    "on) and off",
    "count(on",
    "count(on,)",
    "count(,on)",
    "on off",
    "on, off",
    "on # off",
    "on // off",
    "on && off",
    "`on",
    "two =< 3",
    "two > 1_000",
    "two > 0x10",
  )

  expect complaint(text) != "none"
}

test "a doubled not or minus needs parentheses" {
  expect holds("not (not on)") and holds("-(-two) == 2")
  expect complaint("not not on") != "none" and complaint("--two == 2") != "none"
}

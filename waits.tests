import ./plans { Wait }

fn change(setting: Str, wait: Wait? = none) -> Change {
  Change { setting, from: :number(0), to: :number(1), wait }
}

fn blaming(rule: Str, along_with: [Text] = []) -> Wait {
  :rule(Conflict { rule, along_with: copy along_with })
}

// All settings start at 0, and a rule is named by its formula.
fn sample(formulas: [Str]) -> Problem {
  names: List<Text> = ["a", "b", "c", "d", "e"]
  start = Map.of(names, name => (name, Value.number(0)))
  Problem { start, target: start, permits: Map(), rules: formulas.map(text => Rule(text, text)) }
}

// The first wave changes a, b and c, and the second has one change that waits.
fn accepts(formulas: [Str], wait: Wait?, setting: Str = "d", max_size: Int = 3) -> Bool {
  first: Wave = [change("a"), change("b"), change("c")]
  check(sample(formulas), [first, [change(setting, wait)]], max_size)
}

test "a change has a reason to wait exactly if it's after the first wave" {
  expect check(sample([]), [], 1) and check(sample([]), [[change("a")]], 1)
  expect not check(sample([]), [[change("a", :wave_full)]], 1)
  expect not accepts([], none)
}

test "the same setting is given if the wave before changes it, and only then" {
  expect accepts([], :same_setting, "a") and not accepts([], :same_setting)
  expect not accepts([], :wave_full, "a")
  expect not accepts(["a == 0"], blaming("a == 0"), "a")
}

test "a full wave is only given if it's full, and no subset of it would break a rule" {
  expect accepts(["a + b + c + d <= 4"], :wave_full)
  expect not accepts([], :wave_full, max_size: 4)
  expect not accepts(["a + 2 * b + 4 * c + 8 * d != {each(8..16)}"], :wave_full)
}

test "a rule is only blamed if it would break, along with just the settings that are named" {
  names: List<Text> = ["a", "b", "c"]
  (breaking, named) = (each(0..8), each(0..8))
  formula = "a + 2 * b + 4 * c + 8 * d != {8 + breaking}"
  along_with = names.filter(name => ((named >> (name[0] - 'a')) & 1) == 1)
  expect accepts([formula], blaming(formula, along_with)) == (named == breaking)
}

test "a setting isn't named if the rule would break without its change" {
  formula = "a + b + d + e <= 1 or d == 0"
  expect accepts([formula], blaming(formula, ["a"]))
  expect not accepts([formula], blaming(formula, ["a", each("b", "c", "d", "e", "unknown")]))
}

test "the rule that's blamed exists, and no smaller one forces the wait" {
  (small, large) = ("d <= a", "d <= b + c")
  expect accepts([large], blaming(large)) and not accepts([large], blaming(small))
  expect accepts([large, small], blaming(small)) and not accepts([large, small], blaming(large))
  expect not accepts([], blaming(small))
}

test "a wait is judged by the wave just before it" {
  problem = sample(["c <= a", "c <= b"])
  earlier: List<Wave> = [[change("a")], [change("b", :wave_full)]]
  expect check(problem, earlier + [[change("c", blaming("c <= b"))]], 1)
  expect not check(problem, earlier + [[change("c", blaming("c <= a"))]], 1)
}

// a is in the first wave, and b and c wait in the second, b to save time.
fn accepts_saving(durations: [Int; 3], formulas: [Str] = [], max_size: Int = 2) -> Bool {
  waves: List<Wave> = [[change("a")], [change("b", :saves_time), change("c", blaming("c <= a"))]]
  named: Durations = Map.of_pairs([("a", durations[0]), ("b", durations[1]), ("c", durations[2])])
  check(sample(["c <= a"] + formulas), waves, max_size, named)
}

test "time is only given if moving the change would make the plan take longer" {
  (a, b, c) = (each(1..4), each(1..4), each(1..4))
  expect accepts_saving([a, b, c]) == (max(a, b) + c > a + max(b, c))
}

test "time is only given if no other reason applies" {
  expect accepts_saving([1, 9, 9]) and not accepts_saving([1, 9, 9], max_size: 1)
  expect not accepts_saving([1, 9, 9], ["a + b <= 1"])
  expect not accepts([], :saves_time, "a", max_size: 4)
}

import random
import safesteps {
  BadProblem, Conflict, NoPlan, Obstacle, Options, Problem, Range, Rule, Value, plan,
}
import ../bench/builders { add_flag, add_number, add_rule, add_setting, count_changes, empty }
import ./helpers { outline, port_swap, too_hard }

test "a start that is the target needs no waves" {
  var problem = empty()
  expect plan(problem).waves.is_empty()
  add_flag(edit problem, "a", true, true)
  expect plan(problem).waves.is_empty()
}

test "a start that is the target is still refused if it breaks a rule" {
  var problem = empty()
  add_flag(edit problem, "a", true, true)
  add_rule(edit problem, "not a")
  expect plan(problem) fails BadProblem.start_breaks("rule 0")
}

test "direct changes are put in a safe order" {
  var problem = empty()
  for name in ["app", "schema", "logo"] { add_flag(edit problem, name, false, true) }
  add_rule(edit problem, "app implies schema")
  found = plan(problem)
  expect outline(found) == "schema=true logo=true | app=true"
  expect found.waves[1][0].wait == :rule(Conflict { rule: "rule 0", along_with: [] })
}

test "a swap goes through a temporary value" {
  found = plan(port_swap())
  expect outline(found) == "web=82 | api=80 | web=81"
  expect found.waves.map(wave => wave[0].is_temporary) == [true, false, false]
  expect found.is_known_shortest
}

test "a setting that's already at its target can step aside and come back" {
  var problem = empty()
  add_flag(edit problem, "serving", true, true)
  add_setting(
    edit problem,
    "version",
    :word("v1"),
    :word("v2"),
    :moves([(:word("v1"), :word("installing")), (:word("installing"), :word("v2"))]),
  )

  add_rule(edit problem, "version == 'installing' implies not serving")
  expect outline(plan(problem))
    == "serving=false | version='installing' | version='v2' | serving=true"
}

test "a swap with no spare value is impossible, and the rule is named" {
  expect plan(port_swap(81)) fails NoPlan.impossible([
    Obstacle { setting: "web", rule: "ports don't clash" },
    Obstacle { setting: "api", rule: "ports don't clash" },
  ])
}

test "a setting with no permit can't change" {
  var problem = port_swap()
  problem.permits.swap_remove("api")
  expect plan(problem) fails NoPlan.no_route("api")
}

test "running out of effort isn't reported as impossible" {
  expect plan(port_swap(), Options { max_effort: 0 }) fails NoPlan.gave_up(_)
}

test "a problem is validated first" {
  var problem = port_swap()
  add_rule(edit problem, "web < api")
  expect plan(problem) fails BadProblem.target_breaks("rule 1")
}

test "a target that's walled in is noticed, however much room the start has" {
  var problem = empty()
  names = List.filled_by(60, i => "f{i}")
  for name in names { add_flag(edit problem, name, false, true) }
  add_rule(edit problem, "count({names.join(", ")}) != 59")
  expect plan(problem) fails NoPlan.impossible(_)
}

test "the Towers of Hanoi take the fewest moves" {
  var problem = empty()
  for disk in 0..5 {
    // A disk passes through a number such as 12 on its way between pegs 1 and 2.
    links = [(1, 12), (2, 12), (1, 13), (3, 13), (2, 23), (3, 23)]
    add_setting(
      edit problem,
      "d{disk}",
      :number(1),
      :number(3),
      :moves(links.flat_map(((a, b)) => { [(:number(a), :number(b)), (:number(b), :number(a))] })),
    )

    for smaller in 0..disk {
      for (way, spare) in [(12, 3), (13, 2), (23, 1)] {
        add_rule(edit problem, "d{disk} == {way} implies d{smaller} == {spare}")
      }
    }
  }

  expect count_changes(plan(problem)) == 2 * 31
}

fn many_swaps(count: Int) -> Problem {
  var problem = empty()
  problem.start["top"] = :number(3)
  problem.target["top"] = :number(3)
  for i in 0..count {
    add_number(edit problem, "a{i}", 1, 2, Range { low: 1, high: 9 })
    add_number(edit problem, "b{i}", 2, 1, Range { low: 1, high: 9 })
    add_rule(edit problem, "a{i} != b{i} and a{i} <= top and b{i} <= top")
  }

  problem
}

test "parts that only share a fixed setting are solved apart, and share waves" {
  found = plan(many_swaps(40))
  expect found.is_known_shortest and count_changes(found) == 120
  expect found.waves.size == 120 / 8
}

test "one impossible part among many is the one that's reported" {
  var problem = many_swaps(40)
  add_rule(edit problem, "a20 < 3 and b20 < 3")
  expect plan(problem) fails NoPlan.impossible([
    Obstacle { setting: "a20", rule: "rule 20" },
    Obstacle { setting: "b20", rule: "rule 20" },
  ])
}

test "the longest series of changes begins first" {
  var problem = empty()
  for name in ["a", "b", "c"] { add_flag(edit problem, name, false, true) }
  add_number(edit problem, "n", 0, 3, Range { low: 0, high: 3, max_step: 1 })
  expect outline(plan(problem, Options { max_wave_size: 2 }))
    == "n=1 a=true | n=2 b=true | n=3 c=true"
}

test "a range that's too long to try in full is never called impossible" {
  var problem = empty()
  range = Range { low: 0, high: 1_000_000_000_000 }
  for name in each(["key", "stage"], ["stage", "key"]) {
    match name {
      "key" => add_number(edit problem, name, 0, 0, range)
      else => add_number(edit problem, name, 0, 2, Range { low: 0, high: 2, max_step: 1 })
    }
  }

  add_rule(edit problem, "key == 0 or key == 12345 * 6789")
  add_rule(edit problem, "stage == 1 implies key != 0")
  expect plan(problem) fails NoPlan.gave_up(_)
}

test "a plan prints each change, and why it waits" {
  var problem = empty()
  expect "{plan(problem)}" == "nothing to change"

  add_number(edit problem, "n", 0, 2, Range { low: 0, high: 2, max_step: 1 })
  add_flag(edit problem, "a", false, true)
  expect "{plan(problem, Options { max_wave_size: 1 })}" == """
    wave 1
      n: 0 -> 1 (temporary)
    wave 2
      n: 1 -> 2, waits for its earlier change
    wave 3
      a: false -> true, waits for room in a wave
    """
}

test "a wait prints the settings that it conflicts along with" {
  var problem = empty()
  for name in ["a", "b", "c"] { add_flag(edit problem, name, false, true) }
  add_flag(edit problem, "spare", false, true)
  add_rule(edit problem, "count(a, b, c) <= 2 or spare")
  expect "{plan(problem).waves[1][0]}" == "c: false -> true, waits for \"rule 0\" (with a, b)"
}

test "a wait under a long rule is along with just the settings that it takes to break it" {
  var problem = empty()
  names = List.filled_by(70, i => "s{i}")
  for name in names + ["spare"] { add_flag(edit problem, name, false, true) }
  add_rule(edit problem, "count({names.join(", ")}) <= 2 or spare")
  found = plan(problem)
  expect count_changes(found) == 71 and found.waves.size == 10
  expect found.waves[0].map(change => change.setting) == ["s0", "s1", "spare"]
  expect found.waves[1].map(change => change.setting) == names[2..10]
  for change in found.waves[1] {
    expect change.wait == :rule(Conflict { rule: "rule 0", along_with: ["s0", "s1"] })
  }
}

fn complaint(problem: Problem, options: Options = Options {}) -> Text {
  _ = plan(problem, options) catch e { return "{e}" }
  "none"
}

test "a failure prints as what it is, and giving up doesn't sound like no plan" {
  held_back = `; "ports don't clash" holds back web; "ports don't clash" holds back api`
  expect complaint(port_swap(81)) == "every way to the target breaks a rule{held_back}"
  expect complaint(port_swap(), Options { max_effort: 0 })
    == "no plan was found within max_effort{held_back}"
  expect complaint(port_swap(80)) == "no permitted changes take web to its target"

  (formula, expected) = each(
    ("web > api", `the start breaks the rule "rule 1"`),
    ("web < api", `the target breaks the rule "rule 1"`),
    ("web < db", `the rule "rule 1" can't be used: no setting is named db`),
  )

  var problem = port_swap()
  add_rule(edit problem, formula)
  expect complaint(problem) == expected
}

test "a slip in the problem prints as what it is, and is reported before a bad duration" {
  var no_start = port_swap(), no_target = port_swap(), mixed = port_swap(), reversed = port_swap()
  no_start.start.swap_remove("api")
  no_target.target.swap_remove("api")
  mixed.permits["web"] = :one_of([:word("http")])
  reversed.permits["web"] = :range(Range { low: 82, high: 80 })

  options = each(Options {}, Options { durations: Map.of_pairs([("web", 0)]) })
  expect complaint(no_start, options) == "the start has no value for api"
  expect complaint(no_target, options) == "the target has no value for api"
  expect complaint(mixed, options)
    == "the values of web must be all numbers, all words or all flags"
  expect complaint(reversed, options) == "the range of web needs low <= high and max_step >= 1"
}

test "all the parts of a problem share one limit on effort" {
  options = Options { max_effort: 100_000 }
  expect plan(many_swaps(2), options) succeeds
  expect plan(many_swaps(60), options) fails NoPlan.gave_up(_)
}

test "two numbers anywhere in 64 bits can be swapped, if there's a third" (
  a: Int,
  b: Int,
  spare: Int,
) {
  (low, high) = (min(a, min(b, spare)), max(a, max(b, spare)))
  if a == b or spare == a or spare == b { return }
  var problem = empty()
  add_number(edit problem, "a", a, b, Range { low, high })
  add_number(edit problem, "b", b, a, Range { low, high })
  add_rule(edit problem, "a != b")
  found = plan(problem, Options { max_effort: 10_000_000 })
  expect count_changes(found) >= 3
  if found.is_known_shortest { expect count_changes(found) == 3 }
}

test "a permit with no route is reported, even if a smaller part is too hard" {
  var problem = too_hard()
  for name in ["a", "b", "c"] { add_flag(edit problem, name, false, true) }
  add_rule(edit problem, "count(a, b, c) >= 0")
  expect plan(problem) fails NoPlan.gave_up(_)

  problem.permits["c"] = :one_of([:flag(false)])
  expect plan(problem) fails NoPlan.no_route("c")
}

test "a word with an apostrophe prints as one word" {
  expect "{Value.word("a' -> 'b")}" == "'a'' -> ''b'"
}

// Every rule adds up something about all the settings, and is far from its limits. The settings are
// of any kind, and each has a direct change.
fn roomy_problem(seed: Int) -> Problem {
  var rng = random.new(seed), problem = empty()
  kinds = List.filled_by(64, _ => rng.below(3))
  for at, kind in kinds {
    (from, to) = [
      (Value.number(-1), Value.number(2)),
      (:word("a"), :word("b")),
      (:flag(true), :flag(false)),
    ][kind]
    add_setting(edit problem, "s{at}", from, to, :one_of([to]))
  }

  shapes: [List<Text>; 3] = [
    ["_", "_ * _", "count(_ == 2)", "count(0 < _ <= 2)"],
    ["count(_ == 'a')", "count(_ != 'a' and _ != 'b', true)"],
    ["count(_)", "count(not _ or s0 == s0)"],
  ]

  for index in 0..20 {
    terms = List.filled_by(kinds.size, at => {
      choices = shapes[kinds[at]]
      "{rng.between(-9, 9)} * {choices[rng.below(choices.size)].replace("_", "s{at}")}"
    })

    total = terms.join([" + ", " - "][rng.below(2)])
    forms = [
      "_ <= 9999",
      "-9999 < _ < 9999",
      "_ != 9999",
      "not (_ == 9999)",
      "_ >= 9999 implies false",
    ]
    problem.rules.push(Rule("{index}", forms[rng.below(forms.size)].replace("_", total)))
  }

  problem
}

// Trying all 65,536 subsets of each wave on each rule would take this far past its time limit.
test "rules that are nowhere near their limits don't make large waves slow" (seed: Int) {
  found = plan(roomy_problem(seed), Options { max_wave_size: 16, max_effort: 20_000_000 })
  expect found.waves.map(wave => wave.size) == [16, 16, 16, 16]
}

test "a spare value that a rule spells out is found in a long range" {
  (spare, number) = each(("a == 9000", 9000), ("9000 < a < 9002", 9001))
  var problem = empty()
  range = Range { low: 1, high: 4_000_000_000 }
  add_number(edit problem, "a", 80, 443, range)
  add_number(edit problem, "b", 443, 80, range)
  for formula in ["a != b", "b == 80 or b == 443"] { add_rule(edit problem, formula) }
  add_rule(edit problem, "a == 80 or a == 443 or {spare}")
  expect outline(plan(problem)) == "a={number} | b=80 | a=443"
}

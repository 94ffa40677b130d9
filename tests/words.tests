// Every word that a formula has must be known.

import random
import safesteps { BadRule, NoPlan, Options, Permit, Problem, Rule, Value, plan }
import ../bench/builders { add_flag, add_rule, add_setting, empty }
import ./helpers { outline }
import ./terms { Kind, Variable, random_term, words }

fn one_of(listed: [Str]) -> Permit { :one_of(listed.map(word => Value.word(word))) }

fn unknown(rule: Str, word: Value) -> BadRule {
  BadRule { rule, reason: "the word {word} isn't in the problem or in known_words" }
}

fn refusal(problem: Problem, options: Options = Options {}) -> BadRule? {
  _ = plan(problem, options) catch BadRule(e) { return e }
  none
}

fn install(spelling: Str) -> Problem {
  var problem = empty()
  steps = Permit.moves([(:word("v1"), :word("installing")), (:word("installing"), :word("v2"))])
  add_setting(edit problem, "app", :word("v1"), :word("v2"), steps)
  add_flag(edit problem, "up", true, true)
  problem.rules.push(Rule("offline", "app == '{spelling}' implies not up"))
  problem
}

test "a misspelt word is refused, and doesn't switch its rule off" {
  spelling = each("instaling", "Installing")
  expect refusal(install(spelling)) == unknown("offline", :word(spelling))
  expect outline(plan(install("installing"))) == "up=false | app='installing' | app='v2' | up=true"
}

fn swap_among(listed: [Str], formula: Str) -> Problem {
  var problem = empty()
  add_setting(edit problem, "web", :word("x"), :word("y"), one_of(listed))
  add_setting(edit problem, "api", :word("y"), :word("x"), one_of(listed))
  add_rule(edit problem, formula)
  problem
}

test "a setting's name that's quoted by mistake is refused" {
  expect refusal(swap_among(["x", "y", "z"], `web != "api"`)) == unknown("rule 0", :word("api"))
}

test "a word is known from a setting that the rule doesn't read" {
  var problem = empty()
  add_setting(edit problem, "a", :word("h1"), :word("h2"), one_of(["h2"]))
  problem.start["b"] = :word("h3")
  problem.target["b"] = :word("h3")
  add_rule(edit problem, "b != 'h1' and b != 'h2'")
  expect outline(plan(problem)) == "a='h2'"
}

test "a listed word lets a rule be reused, and one that nothing uses does no harm" {
  var problem = empty()
  add_setting(edit problem, "app", :word("v2"), :word("v3"), one_of(["v3"]))
  problem.start["schema"] = :number(3)
  problem.target["schema"] = :number(3)
  add_rule(edit problem, "app == 'v1' implies schema <= 2")
  expect refusal(problem) == unknown("rule 0", :word("v1"))
  expect outline(plan(problem, Options { known_words: ["unused", "v1"] })) == "app='v3'"
}

test "listing a word permits no change to it" {
  problem = swap_among(["x", "y"], "web != api")
  expect plan(problem, Options { known_words: ["z"] }) fails NoPlan.impossible(_)
}

type Source = start | target | one_of | move_from | move_to | options | nowhere

// The problem gets a setting that no rule reads, which has the word in at most one place.
fn make_known(edit problem: Problem, edit options: Options, word: Text, source: Source) {
  (name, value, other) = ("has {word}", Value.word(word), Value.word("other"))
  add_setting(edit problem, name, other, other, :one_of([other]))
  match source {
    :start => problem.start[name] = value
    :target => problem.target[name] = value
    :one_of => problem.permits[name] = :one_of([other, value])
    :move_from => problem.permits[name] = :moves([(other, other), (value, other)])
    :move_to => problem.permits[name] = :moves([(other, other), (other, value)])
    :options => options.known_words.push(word)
    :nowhere => {}
  }
}

// Returns whether the problem was refused.
fn compare_with_model(seed: Int) -> Bool {
  var rng = random.new(seed), problem = empty(), options = Options {}
  sources = words.map(_ => Source.all[rng.below(Source.all.size)])
  for code, word in words { make_known(edit problem, edit options, word, sources[code]) }

  add_setting(edit problem, "w", :word("other"), :word("other"), :one_of([]))
  add_setting(edit problem, "n", :number(9), :number(9), :one_of([]))
  variables = [Variable { spelling: "w", kind: :word }, Variable { spelling: "n", kind: :number }]
  var expected: BadRule? = none
  for index in 0..3 {
    term = random_term(edit rng, variables, :flag, 4)
    problem.rules.push(Rule("{index}", "true or ({term.spell(variables)})"))
    if term.literals(:word).first_where(code => sources[code] is :nowhere) is some(code) {
      expected = expected else unknown("{index}", Kind.word.value(code))
    }
  }

  _ = plan(problem, options) catch e {
    if e is BadRule(bad) {
      expect bad == expected
      return true
    }
  }

  expect expected is none
  false
}

test "a problem is refused exactly if a word is unknown, and the first is named" (seed: Int) {
  _ = compare_with_model(seed)
}

test "so are 2,000 fixed ones, among which both outcomes are common" {
  set_time_limit(120s)
  expect 200 <= List.filled_by(2000, compare_with_model).count(is_refused => is_refused) <= 1800
}

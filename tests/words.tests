// Every word that a formula has must be known.

import safesteps { BadRule, Options, Permit, Problem, Rule, Value, plan }
import ./helpers { add_flag, add_rule, add_setting, empty, outline }

fn one_of(words: [Str]) -> Permit { :one_of(words.map(word => Value.word(word))) }

fn unknown(rule: Str, word: Value) -> BadRule {
  BadRule { rule, reason: "the word {word} isn't in the problem or in known_words" }
}

fn refusal(problem: Problem, options: Options = Options {}) -> BadRule? {
  _ = plan(problem, options) catch BadRule(e) { return e }
  none
}

fn install(spelling: Str) -> Problem {
  var problem = empty()
  steps = Permit.moves([(:word("v1"), :word("installing")), (:word("installing"), :word("v2"))])
  add_setting(edit problem, "app", :word("v1"), :word("v2"), steps)
  add_flag(edit problem, "up", true, true)
  problem.rules.push(Rule("offline", "app == '{spelling}' implies not up"))
  problem
}

test "a misspelt word is refused, and doesn't switch its rule off" {
  spelling = each("instaling", "Installing")
  expect refusal(install(spelling)) == unknown("offline", :word(spelling))
  expect outline(plan(install("installing"))) == "up=false | app='installing' | app='v2' | up=true"
}

fn swap_among(words: [Str], formula: Str) -> Problem {
  var problem = empty()
  add_setting(edit problem, "web", :word("x"), :word("y"), one_of(words))
  add_setting(edit problem, "api", :word("y"), :word("x"), one_of(words))
  add_rule(edit problem, formula)
  problem
}

test "a setting's name that's quoted by mistake is refused" {
  formula = `web != "api"`
  expect refusal(swap_among(["x", "y", "z"], formula)) == unknown(formula, :word("api"))
}

test "a word is known from a setting that the rule doesn't read" {
  var problem = empty()
  add_setting(edit problem, "a", :word("h1"), :word("h2"), one_of(["h2"]))
  problem.start["b"] = :word("h3")
  problem.target["b"] = :word("h3")
  add_rule(edit problem, "b != 'h1' and b != 'h2'")
  expect outline(plan(problem)) == "a='h2'"
}

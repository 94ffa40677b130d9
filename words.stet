// The words that a formula may have. A misspelt one is never equal to a setting's value, so it
// would silently switch its rule off.

import ./permits { Permit }
import ./problem { Problem }
import ./rule { BadRule, Rule }
import ./values { Value }
import ./formula/meaning

// Each word in each formula is listed, or is a value in the problem's start, target or permits.
pub spec fn are_known(problem: Problem, listed: [Text]) -> Bool {
  every rule in problem.rules {
    every value: Value {
      if has_word(rule, value) { is_known(problem, listed, value) }
    }
  }
}

spec fn has_word(rule: Rule, value: Value) -> Bool {
  value is :word(_)
    and rule.condition is :formula(expression)
    and meaning.mentions(expression, value)
}

spec fn is_known(problem: Problem, listed: [Text], value: Value) -> Bool {
  (value is :word(word) and listed.has(word))
    or (any _, held in problem.start { held == value })
    or (any _, held in problem.target { held == value })
    or any _, permit in problem.permits { names(permit, value) }
}

spec fn names(permit: Permit, value: Value) -> Bool {
  match permit {
    :one_of(values) => values.has(value)
    :moves(pairs) => any pair in pairs { pair.0 == value or pair.1 == value }
    :range(_) => false
  }
}

pub fn known(problem: Problem, listed: [Text]) -> Set<Value> {
  claim every value in result { is_known(problem, listed, value) }

  var found = Set.of(listed.map(word => Value.word(word)))
  for _, value in problem.start { add_if_word(edit found, value) }
  for _, value in problem.target { add_if_word(edit found, value) }
  for _, permit in problem.permits {
    for value in permit.named_values() { add_if_word(edit found, value) }
  }

  found
}

fn add_if_word(edit found: Set<Value>, value: Value) {
  if value is :word(_) { found.add(value) }
}

pub fn check(rule: Rule, known_words: Set<Value>) fails BadRule {
  claim succeeds == every value: Value {
    if has_word(rule, value) { known_words.has(value) }
  }

  for value in rule.constants() {
    if value is :word(_) and not known_words.has(value) {
      reason = "the word {value} isn't in the problem or in known_words"
      fail BadRule { rule: rule.name, reason }
    }
  }
}

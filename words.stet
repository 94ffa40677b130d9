// The words that a formula may have. A misspelt one is never equal to a setting's value, so it
// would silently switch its rule off.

import ./permits { Permit }
import ./problem { Problem }
import ./values { Value }
import ./formula/meaning

// Each word in each formula is listed, or is a value in the problem's start, target or permits.
pub spec fn are_known(problem: Problem, listed: [Text]) -> Bool {
  every rule in problem.rules {
    every value: Value {
      if rule.condition is :formula(expression)
          and meaning.mentions(expression, value)
          and value is :word(word) {
        listed.has(word) or has_value(problem, value)
      }
    }
  }
}

spec fn has_value(problem: Problem, value: Value) -> Bool {
  (any _, held in problem.start { held == value })
    or (any _, held in problem.target { held == value })
    or any _, permit in problem.permits { names(permit, value) }
}

spec fn names(permit: Permit, value: Value) -> Bool {
  match permit {
    :one_of(values) => values.has(value)
    :moves(pairs) => any pair in pairs { pair.0 == value or pair.1 == value }
    :range(_) => false
  }
}

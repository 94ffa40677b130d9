// Finds an order of small changes from one valid configuration to another that keeps every rule
// true along the way.

pub module

import ./permits
import ./problem
import ./rule
import ./values

pub type Value = values.Value
pub type Configuration = values.Configuration
pub type Permit = permits.Permit
pub type Range = permits.Range
pub type Rule = rule.Rule
pub type Problem = problem.Problem
pub type BadRule = rule.BadRule
pub type BadProblem = problem.BadProblem

// Finds an order of small changes from one valid configuration to another that keeps every rule
// true along the way.

pub module

import ./permits
import ./values

pub type Kind = values.Kind

pub type Value = values.Value
pub type Configuration = values.Configuration
pub type Permit = permits.Permit
pub type Range = permits.Range

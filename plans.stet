// What a caller gets back.

import ./values { Value }

pub data Change {
  setting: Text,
  from: Value,
  to: Value,
  // Whether a later change replaces this value.
  is_temporary: Bool = false,
  // Why the change isn't in the wave before its own. It's none in the first wave, and only there.
  wait: Wait? = none,
}

// Changes that may finish in any order. All of them have to finish before the next wave begins.
pub type Wave = List<Change>

// The first of these that applies is the one that's given.
pub type Wait =
  // The wave before changes the same setting.
  | same_setting
  | rule(Conflict)
  // The wave before has as many changes as a wave may.
  | wave_full

// If the change joined the wave before, the rule would be broken once it had finished along with
// that wave's changes to just these settings. No smaller part of them would break that rule.
pub data Conflict { rule: Text, along_with: List<Text> }

// What a caller gets back.

import ./values { Value }

pub data Change { setting: Text, from: Value, to: Value }

// Changes that may finish in any order. All of them have to finish before the next wave begins.
pub type Wave = List<Change>

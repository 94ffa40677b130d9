// What a caller gets back.

import ./values { Value }

pub data Change {
  setting: Text,
  from: Value,
  to: Value,
  // Whether a later change replaces this value.
  is_temporary: Bool = false,
  // Why the change isn't in the wave before its own. It's none in the first wave, and only there.
  wait: Wait? = none,
}

// Changes that may finish in any order. All of them have to finish before the next wave begins.
pub type Wave = List<Change>

// The first of these that applies is the one that's given.
pub type Wait =
  // The wave before changes the same setting.
  | same_setting
  | rule(Conflict)
  // The wave before has as many changes as a wave may.
  | wave_full
  // The change could join the wave before, but the plan would then take longer.
  | saves_time

// If the change joined the wave before, the rule would be broken once it had finished along with
// that wave's changes to just these settings. No smaller part of them would break that rule.
pub data Conflict { rule: Text, along_with: List<Text> }

pub data Plan {
  waves: List<Wave>,
  // True if no plan has fewer changes. If it's false, one may have.
  is_known_shortest: Bool,
  // The sum over the waves of each one's slowest change, in the unit of the durations.
  time: Int,
  // True if no plan with waves of this size takes less time. If it's false, one may.
  is_known_quickest: Bool,
}

pub Change is Shown {
  fn text(self) -> Text {
    var text = "{@setting}: {@from} -> {@to}"
    if @is_temporary { text.add(" (temporary)") }
    if @wait is some(wait) { text.add(", {wait}") }
    text
  }
}

pub Wait is Shown {
  fn text(self) -> Text {
    match self {
      :same_setting => "waits for its earlier change"
      :rule(conflict) if conflict.along_with.is_empty() => "waits for \"{conflict.rule}\""
      :rule(conflict) => "waits for \"{conflict.rule}\" (with {conflict.along_with.join(", ")})"
      :wave_full => "waits for room in a wave"
      :saves_time => "waits to save time"
    }
  }
}

// Writes a line for each wave, and below it a line for each of its changes.
pub Plan is Shown {
  fn text(self) -> Text {
    if @waves.is_empty() { return "nothing to change" }
    var lines = List<Text>()
    for at, wave in @waves {
      lines.push("wave {at + 1}")
      for change in wave { lines.push("  {change}") }
    }

    lines.join("\n")
  }
}

pub type NoPlan =
  // This setting's permit has no way from its start to its target.
  | no_route(Text)
  // Every way to the target breaks a rule.
  | impossible(List<Obstacle>)
  // There may be a plan, but looking further would take more than max_effort.
  | gave_up(List<Obstacle>)

// Where the search got furthest, this rule held back this setting.
pub data Obstacle { setting: Text, rule: Text }

pub NoPlan is Shown {
  fn text(self) -> Text {
    match self {
      :no_route(setting) => "no permitted changes take {setting} to its target"
      :impossible(obstacles) => "every way to the target breaks a rule{listed(obstacles)}"
      :gave_up(obstacles) => "no plan was found within max_effort{listed(obstacles)}"
    }
  }
}

fn listed(obstacles: [Obstacle]) -> Text {
  obstacles.map(obstacle => "; \"{obstacle.rule}\" holds back {obstacle.setting}").join("")
}

// This change has finished, and its setting's permit doesn't allow the opposite one. It isn't a
// NoPlan, since other steps may still lead back.
pub data CannotUndo { setting: Text, from: Value, to: Value }

pub CannotUndo is Shown {
  fn text(self) -> Text {
    "{@setting} isn't permitted to go back from {@to} to {@from}"
  }
}

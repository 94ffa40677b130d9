// The values that settings hold.

pub type Value = number(Int) | word(Text) | flag(Bool)

// Writes a value as a rule would.
pub Value is Shown {
  fn text(self) -> Text {
    match self {
      :number(number) => "{number}"
      :word(word) => "'{word.replace("'", "''")}'"
      :flag(flag) => "{flag}"
    }
  }
}

// A value for each setting, by the setting's name.
pub type Configuration = Map<Text, Value>

pub type Kind = number | word | flag

internal fn Value.kind(self) -> Kind {
  match self {
    :number(_) => :number
    :word(_) => :word
    :flag(_) => :flag
  }
}

// The effort that it takes to copy or compare a long word, beyond what any value takes.
internal fn Value.extra_effort(self) -> Size {
  if self is :word(word) { word.size / 64 } else { 0 }
}

// Whether each slot of mix has its value from before, or else is at least first and has its value
// from after.
pub spec fn is_mix(mix: [Value], before: [Value], after: [Value], first: Int) -> Bool {
  mix.size == before.size and after.size == before.size and every slot in 0..mix.size {
    mix[slot] == before[slot] or (slot >= first and mix[slot] == after[slot])
  }
}

import random
import ../tests/terms { Kind, Variable, random_code, random_term }
import ./parser

// Returns false if the formula had no sum to keep a total of.
fn compare_with_formula(seed: Int) -> Bool {
  var rng = random.new(seed)
  variables = List.filled_by(5, at => Variable { spelling: "s{at}", kind: Kind.all[at % 3] })
  formula = parser.parse(random_term(edit rng, variables, :flag, 4).spell(variables))
  kinds = formula.settings.map(name => variables[name[1] - '0'].kind)
  var view = kinds.map(kind => kind.value(random_code(edit rng, kind)))
  var tally = Tally(formula.expression, view, rng.between(1, 3)) else return false

  for _ in 0..10 {
    for slot, kind in kinds {
      while rng.chance(0.4) {
        view[slot] = kind.value(random_code(edit rng, kind))
        tally.note_write(slot)
      }
    }

    _ = tally.update(view)
    expect tally.is_usable
    expect tally.outline.is_true(tally.values) == formula.expression.is_true(view)

    outlined = hints.Part(tally.outline, tally.values, [])
    whole = hints.Part(formula.expression, view, [])
    expect outlined.shortfall() == whole.shortfall() and outlined.unmet() == whole.unmet()
    expect tally.slots_behind(outlined.suspects()).keys() == whole.suspects().keys()
  }

  slots = rng.sample(List.filled_by(view.size, slot => Size(slot)), rng.between(0, view.size))
  short = tally.narrowed(slots) else panic("these totals are small")
  for _ in 0..4 {
    for slot in slots {
      view[slot] = kinds[slot].value(random_code(edit rng, kinds[slot]))
    }

    expect short.is_true(slots.map(slot => view[slot])) == formula.expression.is_true(view)
    expect with_counts(formula.expression, 2).is_true(view) == formula.expression.is_true(view)
  }

  true
}

test "after any writes, the outline and a narrowed formula say what the whole does" (seed: Int) {
  _ = compare_with_formula(seed)
}

test "so it does for 3,000 fixed ones, many of which have a sum" {
  set_time_limit(120s)
  expect List.filled_by(3000, compare_with_formula).count(has_sum => has_sum) >= 500
}

test "a term is evaluated once, and only if one of its settings has changed" {
  var view = List.filled(3, Value.number(0))
  var tally = try Tally(parser.parse("a * b + c + 1 < 9").expression, view, 3)
  view[0] = :number(1)
  view[1] = :number(2)
  for slot in [0, 1, 2, 0] { tally.note_write(slot) }
  expect tally.update(view) == 3 * effort_per_slot + 3
  expect tally.is_usable and tally.values[3] == :number(3)
}

// Finds the rule, if any, that keeps a change from joining a wave.
//
// Each change may be tried with many waves, so a long rule is first narrowed to the few settings
// that the wave changes. Unlike a search's board, this counts no effort and gives no hints.

import ./condition { Condition }
import ./formula/tally { Tally, long_sum, with_counts }
import ./plans { Change, Conflict }
import ./problem { Problem }
import ./readers { Reader }
import ./safety { accepts_all_between }
import ./values { Value }

// The configuration at which a wave begins, in the form that the rules read.
pub type Stage {
  pub readonly problem: read Problem,
  // For each setting.
  readers: List<List<Reader>>,
  // For each rule, the values of its settings.
  views: List<List<Value>>,
  // For each rule whose formula has a long sum, `and` or `or`.
  tallies: List<Box<Tally>?>,
}

// It begins at the problem's start.
pub fn Stage.new(problem: Problem) -> Stage {
  all_readers = readers.of(problem)
  views = problem.rules.map(rule => rule.view(problem.start))
  tallies = List.filled_by(views.size, rule => {
    :formula(expression) = problem.rules[rule].condition else return none
    if expression.effort() < long_sum { return none }
    Box.of(try Tally(with_counts(expression), views[rule]))
  })

  Stage { problem, readers: all_readers, views, tallies }
}

pub fn Stage.set(edit self, setting: Size, value: Value) {
  for reader in @readers[setting] {
    @views[reader.rule][reader.slot] = value
    if edit @tallies[reader.rule] is some(tally) { tally.note_write(reader.slot) }
  }
}

pub fn Stage.apply(edit self, changes: [Change]) {
  for change in changes { @set(@problem.index_of(change.setting), change.to) }
}

pub fn Stage.undo(edit self, changes: [Change]) {
  for change in reverse changes { @set(@problem.index_of(change.setting), change.from) }
}

// Looks for a subset of the wave that breaks one of the rules that read this setting. The stage is
// at the wave's start, but for that setting's change.
pub fn Stage.find_conflict(edit self, wave: [Change], setting: Size) -> Conflict? {
  settings = wave.map(change => @problem.index_of(change.setting))
  var changes = List<read Change>(), slots = List<Size>()
  for index in 0..@readers[setting].size {
    rule = @readers[setting][index].rule
    changes.clear()
    slots.clear()
    for position, other in settings {
      slots.push(readers.slot_of(@problem, @readers[other], rule) else continue)
      changes.push(wave[position])
    }

    if @needed_to_break(rule, changes, slots) is some(along_with) {
      return Conflict { rule: @problem.rules[rule].name, along_with }
    }
  }

  none
}

// These are the changes of a wave that the rule reads, and the slot of each in its view.
fn Stage.needed_to_break(
  edit self,
  rule: Size,
  changes: [read Change],
  slots: [Size],
) -> List<Text>? {
  short = @narrowed(rule, slots)
    else return first_refused(@problem.rules[rule].condition, @views[rule], changes, slots)

  in_order = List.filled_by(changes.size, slot => Size(slot))
  first_refused(short, changes.map(change => change.from), changes, in_order)
}

// Returns a short condition that stands in for a long rule while only these slots change. It reads
// just those, in this order. It's none if the rule has no tally, or wouldn't get much shorter.
fn Stage.narrowed(edit self, rule: Size, slots: [Size]) -> Condition? {
  edit tally = @tallies[rule] else return none
  if not tally.is_worth_narrowing(slots) { return none }
  _ = tally.update(@views[rule])
  if tally.is_usable { :formula(try tally.narrowed(slots)) } else { none }
}

// Returns the settings of some changes that break the condition, and that all have to finish to do
// so. It leaves out the latest that it can. Subsets are tried on copies of the view, since trying
// them on the stage would write to every other rule that reads their settings.
fn first_refused(
  condition: Condition,
  view: [Value],
  changes: [read Change],
  slots: [Size],
) -> List<Text>? {
  var after = copy view
  for at, slot in slots { after[slot] = changes[at].to }
  if accepts_all_between(condition, view, after) { return none }

  var before = copy view, needed = List<Text>()
  for at, slot in reverse slots {
    if not condition.accepts(before) { break }
    after[slot] = before[slot]
    if accepts_all_between(condition, before, after) {
      before[slot] = changes[at].to
      after[slot] = changes[at].to
      needed.push(changes[at].setting)
    }
  }

  needed.reversed()
}

// One configuration of a problem, kept in the form that its rules read, so that trying a change
// only costs the rules that it touches.
//
// Settings are numbered in the order of the problem's start, and rules in their own order.

import ./plans { Change }
import ./problem { Problem }
import ./formula/hints { Trail }
import ./formula/tally { Tally, long_sum, with_counts }
import ./rule { Rule }
import ./values { Configuration, Value }

// A rule that reads a setting, and the setting's place in that rule's view.
pub data Reader { rule: Size, slot: Size }

pub type Board {
  pub readonly problem: read Problem,
  // For each setting, in order of `rank`.
  pub readonly readers: List<List<Reader>>,
  // For each rule, the values of its settings.
  pub readonly views: List<List<Value>>,
  // For each rule, the effort of checking it against its view.
  pub readonly prices: List<Int>,
  // For each rule whose formula has a long sum.
  tallies: List<Box<Tally>?>,
  // Counts the work of writing to views and of checking rules.
  pub readonly effort: Int = 0,
}

// With counts_lists, a long `and` or `or` gets a tally too, but then gives the search poor hints.
pub fn Board.new(
  problem: Problem,
  configuration: Configuration,
  counts_lists: Bool = false,
) -> Board {
  var readers = List.filled(problem.start.size, List<Reader>())
  for index, rule in problem.rules {
    for slot, name in rule.settings {
      readers[problem.index_of(name)].push(Reader { rule: index, slot })
    }
  }

  for edit some_readers in readers { some_readers.sort_by(reader => rank(problem, reader.rule)) }

  views = problem.rules.map(rule => rule.view(configuration))
  prices = List.filled_by(views.size, rule => problem.rules[rule].effort(views[rule]))
  tallies = List.filled_by(views.size, rule => {
    :formula(expression) = problem.rules[rule].condition else return none
    if prices[rule] < long_sum { return none }
    if counts_lists {
      return Box.of(try Tally(with_counts(expression), views[rule]))
    }

    Box.of(try Tally(expression, views[rule]))
  })

  Board { problem, readers, views, prices, tallies }
}

// Rules that read fewer settings come first.
fn rank(problem: Problem, rule: Size) -> (Size, Size) { (problem.rules[rule].settings.size, rule) }

pub fn Board.set(edit self, setting: Size, value: Value) {
  extra = value.extra_effort()
  for reader in @readers[setting] {
    edit held = @views[reader.rule][reader.slot]
    @prices[reader.rule] += extra - held.extra_effort()
    held = value
    if edit @tallies[reader.rule] is some(tally) { tally.note_write(reader.slot) }
  }

  @effort += (1 + @readers[setting].size) * (1 + extra)
}

pub fn Board.apply(edit self, changes: [Change]) {
  for change in changes { @set(@problem.index_of(change.setting), change.to) }
}

pub fn Board.undo(edit self, changes: [Change]) {
  for change in reverse changes { @set(@problem.index_of(change.setting), change.from) }
}

pub fn Board.holds(edit self, rule: Size) -> Bool {
  tally = @begin_check(rule) else return @problem.rules[rule].accepts(@views[rule])
  tally.outline.is_true(tally.values)
}

pub fn Board.shortfall(edit self, rule: Size, trail: [Size]) -> F64 {
  tally = @begin_check(rule) else return @problem.rules[rule].shortfall(@views[rule], trail)
  part = hints.follow(tally.outline, trail)
  hints.shortfall(part.condition, part.wanted, tally.values)
}

pub fn Board.unmet(edit self, rule: Size) -> List<Trail> {
  tally = @begin_check(rule) else return @problem.rules[rule].unmet(@views[rule])
  hints.unmet(tally.outline, true, tally.values)
}

// Counts the effort of a check, and returns the rule's tally if that can stand in for it.
fn Board.begin_check(edit self, rule: Size) -> edit Box<Tally>? {
  @effort += @prices[rule]
  edit tally = @tallies[rule] else return none
  if not tally.update(@views[rule], edit @effort) { return none }
  @effort -= tally.saving
  tally
}

// This follows a check, which has paid for all of the formula but what its tally saved.
pub fn Board.suspects(edit self, rule: Size, trail: [Size]) -> List<Size> {
  if edit @tallies[rule] is some(tally) and tally.update(@views[rule], edit @effort) {
    @effort += tally.saving
    return tally.blame(trail).map(slot => @problem.index_of(@problem.rules[rule].settings[slot]))
  }

  @problem.rules[rule].suspects(@views[rule], trail).map(name => @problem.index_of(name))
}

// Returns a short rule that stands in for a long one while only these slots change, and that reads
// just those. It's none if the rule has no tally, or wouldn't get much shorter.
pub fn Board.narrowed(edit self, rule: Size, slots: [Size]) -> Rule? {
  if not (try @tallies[rule]).is_worth_narrowing(slots) { return none }
  tally = try @begin_check(rule)
  Rule.unnamed(try tally.narrowed(slots))
}

// Returns a rule that reads this setting, and is broken.
pub fn Board.broken_rule(edit self, setting: Size) -> Size? {
  for at in 0..@readers[setting].size {
    rule = @readers[setting][at].rule
    if not @holds(rule) { return rule }
  }

  none
}

// The setting's place in the rule's view, or none if the rule doesn't read it.
pub fn Board.slot_of(self, rule: Size, setting: Size) -> Size? {
  readers = @readers[setting]
  at = readers.partition_point(reader => rank(@problem, reader.rule) < rank(@problem, rule))
  reader = try readers.get(at)
  if reader.rule == rule { reader.slot } else { none }
}

// The numbers in the formulas that read this setting.
pub fn Board.numbers_for(self, setting: Size) -> List<Int> {
  @readers[setting].flat_map(reader => @problem.rules[reader.rule].numbers)
}

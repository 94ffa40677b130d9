// One configuration of a problem, kept in the form that its rules read, so that trying a change
// only costs the rules that it touches. It's what the searches work on: it counts their effort, and
// gives them hints. Settings and rules have the numbers that readers.stet gives them.

import ./formula/hints { Part, Trail }
import ./formula/tally { Tally, long_sum }
import ./plans { Change }
import ./problem { Problem }
import ./readers { Reader }
import ./values { Configuration, Value }

pub type Board {
  pub readonly problem: read Problem,
  // For each setting.
  pub readonly readers: List<List<Reader>>,
  // For each rule, the values of its settings.
  pub readonly views: List<List<Value>>,
  // For each rule, the effort of checking all of it against its view.
  pub readonly prices: List<Int>,
  // For each rule whose formula has a long sum.
  tallies: List<Box<Tally>?>,
  // Counts the work of writing to views and of checking rules.
  pub readonly effort: Int = 0,
}

pub fn Board.new(problem: Problem, configuration: Configuration) -> Board {
  all_readers = readers.of(problem)
  views = problem.rules.map(rule => rule.view(configuration))
  prices = List.filled_by(views.size, rule => problem.rules[rule].effort(views[rule]))
  tallies = List.filled_by(views.size, rule => {
    :formula(expression) = problem.rules[rule].condition else return none
    if prices[rule] < long_sum { return none }
    Box.of(try Tally(expression, views[rule]))
  })

  Board { problem, readers: all_readers, views, prices, tallies }
}

pub fn Board.set(edit self, setting: Size, value: Value) {
  extra = value.extra_effort()
  for reader in @readers[setting] {
    edit held = @views[reader.rule][reader.slot]
    @prices[reader.rule] += extra - held.extra_effort()
    held = value
    if edit @tallies[reader.rule] is some(tally) { tally.note_write(reader.slot) }
  }

  @effort += (1 + @readers[setting].size) * (1 + extra)
}

pub fn Board.apply(edit self, changes: [Change]) {
  for change in changes { @set(@problem.index_of(change.setting), change.to) }
}

pub fn Board.undo(edit self, changes: [Change]) {
  for change in reverse changes { @set(@problem.index_of(change.setting), change.from) }
}

pub fn Board.holds(edit self, rule: Size) -> Bool {
  @pay_for_check(rule)
  tally = @usable_tally(rule) else return @problem.rules[rule].accepts(@views[rule])
  tally.outline.is_true(tally.values)
}

// How far the rule is from holding, or its part at the end of a trail is from being met. A function
// can only say whether it holds.
pub fn Board.shortfall(edit self, rule: Size, trail: Trail) -> F64 {
  @pay_for_check(rule)
  part = @part(rule, trail) else {
    return if @problem.rules[rule].accepts(@views[rule]) { 0.0 } else { 1.0 }
  }

  part.shortfall()
}

// Returns the parts of a broken rule to work on next. A function is all one part.
pub fn Board.unmet(edit self, rule: Size) -> List<Trail> {
  @pay_for_check(rule)
  @part(rule, []).map(part => part.unmet()) else [[]]
}

// Returns the settings whose change may help a rule, or a part of it, that falls short. For a
// function, that's all that it reads.
pub fn Board.suspects(edit self, rule: Size, trail: Trail) -> List<Size> {
  @pay_for_suspects(rule)
  names = @problem.rules[rule].settings
  part = @part(rule, trail) else return names.map(name => @problem.index_of(name))
  var slots = part.suspects()
  if @usable_tally(rule) is some(tally) { slots = tally.slots_behind(slots) }
  slots.map(slot => @problem.index_of(names[slot]))
}

// Returns none for a function. A tally's outline has the same parts as its formula.
fn Board.part(self, rule: Size, trail: Trail) -> Part? {
  if @usable_tally(rule) is some(tally) { return Part(tally.outline, tally.values, trail) }
  :formula(expression) = @problem.rules[rule].condition else return none
  Part(expression, @views[rule], trail)
}

// A check evaluates all of a rule but the sums that it has totals for.
fn Board.pay_for_check(edit self, rule: Size) {
  @update_tally(rule)
  @effort += @prices[rule] - @effort_of_totaled_sums(rule)
}

// Suspects are asked for after a check, so they only cost what that left out: they take in every
// setting of a long sum.
fn Board.pay_for_suspects(edit self, rule: Size) {
  @update_tally(rule)
  @effort += @effort_of_totaled_sums(rule)
}

fn Board.update_tally(edit self, rule: Size) {
  if edit @tallies[rule] is some(tally) { @effort += tally.update(@views[rule]) }
}

fn Board.effort_of_totaled_sums(self, rule: Size) -> Int {
  @usable_tally(rule)?.effort_of_sums else 0
}

// Paying for a question brings the tally up to date, so that has to come first.
fn Board.usable_tally(self, rule: Size) -> read Box<Tally>? {
  tally = try @tallies[rule]
  if tally.is_usable { tally } else { none }
}

// Returns a rule that reads this setting, and is broken.
pub fn Board.broken_rule(edit self, setting: Size) -> Size? {
  for at in 0..@readers[setting].size {
    rule = @readers[setting][at].rule
    if not @holds(rule) { return rule }
  }

  none
}

// The numbers in the formulas that read this setting.
pub fn Board.numbers_for(self, setting: Size) -> List<Int> {
  @readers[setting].flat_map(reader => @problem.rules[reader.rule].numbers)
}

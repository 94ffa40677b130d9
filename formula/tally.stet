// Keeps running totals of a formula's long sums and counts, so that checking it again only costs
// the terms whose settings have changed. The final checks of a plan don't use this.

import ../values { Value }
import ./expression { Expression }
import ./hints

// A sum or a count with fewer terms is cheap enough to add up afresh.
pub const long_sum = 64

// The effort of catching up with a slot that was written, apart from evaluating its terms.
const effort_per_slot = 10

pub type Tally {
  // The formula, with each long sum read from a further slot after those of the settings.
  pub readonly outline: Expression,
  // What the outline reads, as of the last update.
  pub readonly values: List<Value>,
  // Whether the outline could stand in for the formula, as of the last update. It can't while a
  // total is too large for a Value.
  pub readonly is_usable: Bool = false,
  // The effort of evaluating the long sums, which the outline leaves out.
  pub readonly effort_of_sums: Int,
  totals: List<i128>,
  // For each total, the slots that its terms read.
  sources: List<Set<Size>>,
  terms: List<Term>,
  // For each setting's slot, the terms that read it.
  readers: List<List<Size>>,
  // The slots that were written since the last update, and for each slot whether it's among them.
  written: List<Size> = [],
  is_written: List<Bool>,
}

// amount is what the term last added to its total.
data Term { expression: Expression, total: Size, effort: Int, amount: i128, is_stale: Bool }

// Returns none if the formula has no sum or count of at least min_terms.
pub fn Tally.new(formula: Expression, view: [Value], min_terms: Size = long_sum) -> Tally? {
  var sums = List<List<Expression>>()
  outline = replace_sums(formula, min_terms, view.size, edit sums)
  if sums.is_empty() { return none }

  var totals = List.filled(sums.size, i128(0)), terms = List<Term>()
  var sources = List.filled(sums.size, Set<Size>()), readers = List.filled(view.size, List<Size>())
  for total, parts in take sums {
    for expression in take parts {
      var slots = Set<Size>()
      hints.add_slots(expression, edit slots)
      for slot in slots { readers[slot].push(terms.size) }
      sources[total].add_all(slots)

      amount = amount_of(expression, view)
      totals[total] += amount
      terms.push(Term { effort: expression.effort(), expression, total, amount, is_stale: false })
    }
  }

  Tally {
    effort_of_sums: formula.effort() - outline.effort(),
    outline,
    values: view + totals.map(_ => Value.number(0)),
    totals,
    sources,
    terms,
    readers,
    is_written: List.filled(view.size, false),
  }
}

// Adds the terms of each long sum to sums, and puts a slot in its place, counting from first_slot.
fn replace_sums(
  expression: Expression,
  min_terms: Size,
  first_slot: Size,
  edit sums: List<List<Expression>>,
) -> Expression {
  match expression {
    :sum(parts) | :count(parts) if parts.size >= min_terms => {
      sums.push(parts)
      :setting(first_slot + sums.size - 1)
    }
    else => expression.map_parts(part => replace_sums(part, min_terms, first_slot, edit sums))
  }
}

// Returns the same condition with a count for each long `and` or `or`, so that those get totals
// too. It's no good for hints, which have to see each part that fails.
pub fn with_counts(expression: Expression, min_terms: Size = long_sum) -> Expression {
  rewritten = expression.map_parts(part => with_counts(part, min_terms))
  match take rewritten {
    :all_of(parts) if parts.size >= min_terms => at_least(parts.size, parts)
    :any_of(parts) if parts.size >= min_terms => at_least(1, parts)
    other => other
  }
}

fn at_least(number: Size, take conditions: List<Expression>) -> Expression {
  :comparison([:count(conditions), :constant(:number(number))], [:at_least])
}

fn amount_of(term: Expression, view: [Value]) -> i128 {
  outcome = term.evaluate(view)
  if outcome is :flag(flag) { Int(flag) } else { outcome.as_number() }
}

pub fn Tally.note_write(edit self, slot: Size) {
  if not replace(edit @is_written[slot], true) { @written.push(slot) }
}

// Catches up with the view, and returns the effort that it took.
pub fn Tally.update(edit self, view: [Value]) -> Int {
  var stale = List<Size>(), effort = 0
  while @written.pop() is some(slot) {
    @is_written[slot] = false
    effort += effort_per_slot
    if @values[slot] == view[slot] { continue }
    @values[slot] = view[slot]
    for index in @readers[slot] {
      if not replace(edit @terms[index].is_stale, true) { stale.push(index) }
    }
  }

  for index in stale {
    edit term = @terms[index]
    @totals[term.total] -= term.amount
    term.amount = amount_of(term.expression, view)
    @totals[term.total] += term.amount
    term.is_stale = false
    effort += term.effort
  }

  @is_usable = true
  for at, total in @totals {
    if Int.of(total) is some(number) {
      @values[view.size + at] = :number(number)
    } else {
      @is_usable = false
    }
  }

  effort
}

// Building a narrowed formula takes longer than evaluating one, so it has to leave out most terms.
pub fn Tally.is_worth_narrowing(self, slots: [Size]) -> Bool {
  4 * slots.sum(slot => @readers[slot].size) <= @terms.size
}

// Returns what's left of the formula once every slot but these has been given its value. That reads
// these slots, in this order, and of each long sum it has just the terms that do. The tally has to
// be up to date. Returns none if the rest of a sum is too large for a Value.
pub fn Tally.narrowed(self, slots: [Size]) -> Expression? {
  var touched = slots.flat_map(slot => @readers[slot])
  touched.sort()
  touched.dedup()

  var sums = List<Expression>()
  for at, total in @totals {
    var rest = total, parts = List<Expression>()
    for index in touched {
      term = @terms[index]
      if term.total != at { continue }
      rest -= term.amount
      part = @narrow(term.expression, slots, [])
      parts.push(if term.expression.evaluate(@values) is :flag(_) { :count([part]) } else { part })
    }

    parts.push(:constant(:number(try Int.of(rest))))
    sums.push(:sum(parts))
  }

  @narrow(@outline, slots, sums)
}

fn Tally.narrow(self, expression: Expression, slots: [Size], sums: [Expression]) -> Expression {
  :setting(slot) = expression else return expression.map_parts(part => @narrow(part, slots, sums))
  if slot >= @readers.size { return sums[slot - @readers.size] }
  if slots.find(slot) is some(at) { :setting(at) } else { :constant(@values[slot]) }
}

// Returns the formula's slots that are behind these slots of the outline.
pub fn Tally.slots_behind(self, outline_slots: Set<Size>) -> Set<Size> {
  var slots = Set<Size>()
  for slot in outline_slots {
    if slot < @readers.size {
      slots.add(slot)
    } else {
      slots.add_all(@sources[slot - @readers.size])
    }
  }

  slots
}

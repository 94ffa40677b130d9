// Packs a safe route into waves. Each change goes in the first wave that has room, is slow enough
// to take it at no cost and keeps its rules, or else begins a new wave. So the order of the route
// decides what shares a wave.
//
// This is waves.stet's job too, but here it's done many times over. So it counts its effort, gives
// no reasons, and holds a change back if it would cost too much to find out that it needn't.

import bitset { BitSet }
import ../formula/bounds
import ../search/search { OutOfEffort, effort_per_entry, effort_per_move }
import ../values { Configuration, Value }
import ./space { Draft, Space, Step }

// The most effort that goes into the subsets of a wave, for a formula that bounds don't settle.
const subset_limit = 5000

// Working out a formula's bounds is charged as this many checks, as it reads both ends of a wave.
const checks_per_bounds = 2

// How often a change's values are charged for being copied, into each rule's entries and views.
const copies_per_value = 4

// A BitSet passes over this many full waves at once.
const waves_per_word = 64

// Variations on the first pass.
pub data Style {
  // A change may make a wave up to this many times as slow, which suits durations that are alike.
  stretch: Int = 1,
  // This many changes all finish before any other begins, so that no job gets out of step by a
  // head start.
  prologue: Size = 0,
}

type Packer {
  stretch: Int,
  waves: Draft = [],
  times: List<Int> = [],
  with_room: BitSet = BitSet(),
  // For each setting, the wave after its latest change.
  next_waves: List<Size>,
  // For each rule.
  histories: List<History>,
}

// The changes that a rule reads, in the order of their waves. Both views are at the end of the last
// wave, except while they walk back to the two ends of an earlier one.
type History { rule: Size, entries: List<Entry> = [], before: List<Value>, after: List<Value> }

data Entry { wave: Size, slot: Size, from: Value, to: Value }

// Packs the route, and then repacks it from its end and its start in turn while that helps. Long
// series of changes stick out at one end, so they come first in the next pass, and the rest fill
// in.
pub fn pack(edit space: Space, route: [Step], style: Style) -> Draft fails OutOfEffort {
  problem = space.board.problem
  var draft = pack_from(edit space, problem.start, route, style)
  loop {
    forward = {
      backward = pack_from(edit space, problem.target, undoing(space, draft))
      pack_from(edit space, problem.start, undoing(space, backward))
    } catch OutOfEffort(_) {
      return draft
    }

    if space.cost(forward) >= space.cost(draft) { return draft }
    draft = forward
  }
}

fn undoing(space: Space, draft: Draft) -> List<Step> {
  space.flatten(draft.reversed()).map(step => Step { ..step, from: step.to, to: step.from })
}

fn pack_from(
  edit space: Space,
  first: Configuration,
  route: [Step],
  style: Style = Style {},
) -> Draft {
  rules = space.board.problem.rules
  slots = rules.sum(rule => rule.settings.size)
  space.charge(
    first.size + rules.size * effort_per_entry + slots * effort_per_move + space.board.prices.sum()
  )
  histories = List.filled_by(rules.size, rule => {
    view = rules[rule].view(first)
    History { rule, before: view, after: view }
  })

  var packer = Packer {
    stretch: style.stretch,
    next_waves: List.filled(first.size, Size(0)),
    histories,
  }

  for at, step in route {
    if at == style.prologue { packer.with_room.clear() }
    packer.add(edit space, step)
  }

  take packer.waves
}

fn Packer.add(edit self, edit space: Space, step: Step) {
  readers = copy space.board.readers[step.setting]
  duration = space.durations[step.setting]
  domain = space.domains[step.setting]
  (from, to) = (domain.value(step.from), domain.value(step.to))
  space.charge(
    (1 + readers.size)
      * (effort_per_entry + copies_per_value * (from.extra_effort() + to.extra_effort()))
  )

  var at = @first_fit(edit space, @next_waves[step.setting], duration)
  for reader in readers {
    earliest = @histories[reader.rule].earliest_wave(edit space, reader.slot, to, at)
    at = @first_fit(edit space, earliest, duration)
  }

  if at == @waves.size {
    @waves.push([])
    @times.push(duration)
    @with_room.add(at)
  }

  @waves[at].push(step)
  @times[at] = max(@times[at], duration)
  if @waves[at].size == space.max_wave_size { @with_room.remove(at) }
  @next_waves[step.setting] = at + 1
  for reader in readers {
    edit entries = @histories[reader.rule].entries
    place = entries.partition_point(entry => entry.wave <= at)
    entries.insert(place, Entry { wave: at, slot: reader.slot, from, to })
  }
}

fn Packer.first_fit(self, edit space: Space, earliest: Size, duration: Int) -> Size {
  var at = earliest
  while @with_room.first_from(at) is some(open) {
    space.charge(1 + (open - at) / waves_per_word)
    if @times[open] * @stretch >= duration { return open }
    at = open + 1
  }

  @waves.size
}

// Gives a slot its new value. Returns the earliest wave, from the floor on, such that the rule
// holds all through it and every later one if that value comes at any time.
fn History.earliest_wave(
  edit self,
  edit space: Space,
  slot: Size,
  value: Value,
  floor: Size,
) -> Size {
  @before[slot] = value
  @after[slot] = value
  var end = @entries.size, earliest = floor
  while end > 0 and @entries[end - 1].wave >= earliest {
    wave = @entries[end - 1].wave
    var first = end
    while first > 0 and @entries[first - 1].wave == wave { first -= 1 }

    if not @holds_throughout(edit space, first, end) { earliest = wave + 1 }
    for entry in @entries[first..end] {
      @before[entry.slot] = entry.from
      @after[entry.slot] = entry.from
    }

    end = first
  }

  for entry in @entries[end..] {
    @before[entry.slot] = entry.to
    @after[entry.slot] = entry.to
  }

  earliest
}

// These entries are one wave's, and the rule holds at its end.
fn History.holds_throughout(edit self, edit space: Space, first: Size, end: Size) -> Bool {
  rule = space.board.problem.rules[@rule]
  price = space.board.prices[@rule] + effort_per_move
  subsets = 1 << (end - first)
  if rule.condition is :formula(expression) and bounds.are_worth_trying(end - first) {
    space.charge(checks_per_bounds * price)
    for entry in @entries[first..end] { @before[entry.slot] = entry.from }
    if bounds.must_hold(expression, @before, @after) { return true }
    if subsets * price > subset_limit { return false }
  }

  for mask in 0..subsets - 1 {
    space.charge(price)
    for bit, entry in @entries[first..end] {
      @before[entry.slot] = if ((mask >> bit) & 1) == 1 { entry.to } else { entry.from }
    }

    if not rule.accepts(@before) { return false }
  }

  true
}

// Makes more use of spare values, which are those that no setting in a part has at either end.
//
// Treating a value as something that settings take turns at is only a guess about the rules, which
// suits addresses and ports. Whatever it suggests is checked against them.

import ../permits { gap }
import ../search/domain { Position }
import ../search/search { OutOfEffort, effort_per_entry, effort_per_move }
import ../search/tidy { next_of_same }
import ../values { Value }
import ./space { Space, Step }

// The effort of looking a value up in a Map.
const effort_per_lookup = 30

// For each part, how long each value has been taken for so far.
type Ledger { parts: Map<Size, Map<Value, Int>> }

const forever = Int.max_value()

fn Ledger.new(edit space: Space) -> Ledger {
  space.go_to_start()
  space.charge(space.domains.size * effort_per_entry)
  var ledger = Ledger { parts: Map() }
  for setting, domain in space.domains {
    edit taken = ledger.parts.get_or_insert(space.part_numbers[setting], Map())
    for end in [domain.origin, domain.goal] { taken[domain.value(end)] = forever }
  }

  ledger
}

fn Ledger.taken(self, space: Space, setting: Size, position: Position) -> Int {
  @parts[space.part_numbers[setting]].get(space.domains[setting].value(position)) else 0
}

fn Ledger.book(edit self, space: Space, setting: Size, position: Position, time: Int) {
  @parts[space.part_numbers[setting]].get_or_insert(
    space.domains[setting].value(position),
    0,
  ) += time
}

// Returns the least taken spare at which the setting can stay while other changes are made, and
// then go on to its destination. It has to have been taken for less than the limit.
fn Ledger.find_spare(
  self,
  edit space: Space,
  setting: Size,
  others: [Step],
  destination: Position,
  limit: Int,
) -> Position? {
  from = space.positions[setting]
  var numbers = List<Int>()
  if space.domains[setting].is_long_range(from) {
    for value, _ in @parts[space.part_numbers[setting]] {
      if value is :number(number) { numbers.push(number) }
    }
  }

  var choices = space.sample_moves(setting, from, numbers).map(to => {
    space.charge(effort_per_lookup * (1 + space.domains[setting].value(to).extra_effort()))
    (@taken(space, setting, to), gap(from, to), to)
  })

  choices.retain(choice => choice.0 < limit)
  choices.sort()
  for (_, _, spare) in choices {
    onward = Step { setting, from: spare, to: destination }
    if space.permits(onward) and space.can_stay(Step { setting, from, to: spare }, others) {
      return spare
    }
  }

  none
}

// The fewest changes may all go by way of one spare, and then have to take turns. This shares them
// out among all the spares.
pub fn spread(edit space: Space, take route: List<Step>) -> List<Step> fails OutOfEffort {
  var ledger = Ledger(edit space)
  for at, next in next_of_same(route.map(step => step.setting)) {
    setting = route[at].setting
    space.charge(effort_per_entry)
    taken = ledger.taken(space, setting, route[at].to)
    if next is some(later) and taken < forever {
      if taken > 0
          and ledger.find_spare(edit space, setting, route[at + 1..later], route[later].to, taken)
            is some(spare) {
        route[at].to = spare
        route[later].from = spare
      }

      space.charge(later - at)
      ledger.book(space, setting, route[at].to, space.work_of(route[at..=later]))
    }

    space.place(setting, route[at].to)
  }

  route
}

// For each change, returns the earlier one that left the value that it goes to. A chain of these
// has to be made one at a time.
fn leaders(edit space: Space, route: [Step]) -> List<Size?> {
  space.charge(route.size * effort_per_entry)
  var left_by = Map<(Size, Value), Size>(), found = List<Size?>()
  for at, Step { setting, from, to } in route {
    (part, domain) = (space.part_numbers[setting], space.domains[setting])
    found.push(left_by.swap_remove((part, domain.value(to))))
    left_by[(part, domain.value(from))] = at
  }

  found
}

// The time that the longest chain takes.
pub fn longest_chain(edit space: Space, route: [Step]) -> Int fails OutOfEffort {
  var times = List<Int>()
  for at, leader in leaders(edit space, route) {
    times.push(space.durations[route[at].setting] + (leader.map(each => times[each]) else 0))
  }

  times.max() else 0
}

// Cuts chains into lengths of about this much time, which can then run side by side. Where a chain
// is cut, a setting leaves its value for a spare early on, and so holds up nothing.
pub fn cut_chains(edit space: Space, route: [Step], length: Int) -> List<Step> fails OutOfEffort {
  var ledger = Ledger(edit space), times = List<Int>(), cut = List<Step>()
  for Step { setting, to, .. } in route {
    if ledger.taken(space, setting, to) < forever { ledger.book(space, setting, to, length) }
  }

  led_by = leaders(edit space, route)
  var followers = List<Step?>.filled(route.size, none)
  for at, leader in led_by {
    if leader is some(earlier) { followers[earlier] = route[at] }
  }

  for at, step in route {
    setting = step.setting
    duration = space.durations[setting]
    wait = led_by[at].map(leader => times[leader]) else 0
    is_due = wait > 0
      and followers[at] is some(next)
      and wait + duration + space.durations[next.setting] > length
    if is_due
        and ledger.taken(space, setting, step.from) == forever
        and ledger.find_spare(edit space, setting, [], step.to, forever) is some(spare) {
      ledger.book(space, setting, spare, length)
      cut.extend([Step { ..step, to: spare }, Step { ..step, from: spare }])
      times.push(duration)
    } else {
      cut.push(step)
      times.push(wait + duration)
    }

    space.place(setting, step.to)
  }

  cut
}

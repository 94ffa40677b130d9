// Cuts a route into jobs, and puts those in another order. A job is a single change, or else all
// that's done from when a setting steps aside until none is left aside, such as a server's upgrade.

import ../search/domain { Position }
import ../search/search { OutOfEffort, effort_per_entry, effort_per_move }
import ./space { Space, Step }

// A setting that's aside for more changes than this, or for most of the route, frames many jobs, as
// a maintenance mode does. Its changes are jobs of their own.
const longest_stay = 32

// A frame is only opened or closed when no other job can be done.
pub data Job { steps: List<Step>, is_frame: Bool }

pub type Order = slowest_first | quickest_first

pub fn split(space: Space, route: [Step]) -> List<Job> {
  var jobs = List<Job>(), is_frame = List.filled(route.size, false), end = 0
  for at, back in returns(space, route) {
    is_long = back - at > min(longest_stay, max(route.size * 3 / 4, 4))
    if is_long {
      for each in [at, back] { is_frame[each] = true }
    }

    if at == end { jobs.push(Job { steps: [], is_frame: is_frame[at] }) }
    jobs[jobs.size - 1].steps.push(route[at])
    end = max(end, 1 + if is_long { at } else { back })
  }

  jobs
}

// For a change that takes a setting aside, returns the place of the one that takes it to its goal
// or closer than it has been. For any other, it's the change's own place.
fn returns(space: Space, route: [Step]) -> List<Int> {
  var closest = space.domains.map(domain => domain.distance(domain.origin))
  var backs = List.filled_by(route.size, at => at), aside_since = Map<Size, Size>()
  for at, step in route {
    distance = space.domains[step.setting].distance(step.to)
    if distance > 0 and distance >= closest[step.setting] {
      _ = aside_since.get_or_insert(step.setting, at)
      continue
    }

    closest[step.setting] = distance
    if aside_since.swap_remove(step.setting) is some(since) { backs[since] = at }
  }

  backs
}

// With the slowest first, slow changes fill waves together. With the quickest first, they're held
// back until all that can be ready for the same wave are.
pub fn sorted(edit space: Space, route: [Step], order: Order) -> List<Step>? fails OutOfEffort {
  var jobs = split(space, route)
  jobs.sort_by(job => match order {
    :slowest_first => (-space.time_of(job.steps), -space.work_of(job.steps))
    :quickest_first => (space.time_of(job.steps), 0)
  })

  route_of(edit space, jobs)
}

// What a job has to wait for: a setting to have a value, or a change that a rule reads.
type Need = value(Size, Position) | rule(Size)

type Entry = (Bool, Size)

fn comes_first(a: Entry, b: Entry) -> Bool { a < b }

// Always does the first job that's safe by then. Returns none if that leaves some stuck.
pub fn route_of(edit space: Space, jobs: [Job]) -> List<Step>? fails OutOfEffort {
  space.go_to_start()
  var route = List<Step>(), waiting = Map<Need, List<Entry>>()
  var due = Heap.of(List.filled_by(jobs.size, at => (jobs[at].is_frame, Size(at))), comes_first)
  while due.pop(comes_first) is some(entry) {
    steps = jobs[entry.1].steps
    space.charge(effort_per_entry)
    if do_job(edit space, steps) is some(need) {
      waiting.get_or_insert(need, []).push(entry)
      continue
    }

    route.extend(steps)
    for step in steps {
      rules = space.board.readers[step.setting].map(reader => Need.rule(reader.rule))
      space.charge(rules.size * effort_per_move)
      for need in rules + [Need.value(step.setting, step.to)] {
        for woken in waiting.swap_remove(need) else [] { due.push(woken, comes_first) }
      }
    }
  }

  if waiting.is_empty() { route } else { none }
}

// Makes all of the changes, or else makes none and says why.
fn do_job(edit space: Space, steps: [Step]) -> Need? {
  for at, step in steps {
    if space.positions[step.setting] != step.from {
      space.undo(steps[..at])
      return :value(step.setting, step.from)
    }

    space.place(step.setting, step.to)
    if space.broken_rule(step.setting) is some(rule) {
      space.undo(steps[..at + 1])
      return :rule(rule)
    }
  }

  none
}

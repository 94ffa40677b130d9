// Cuts a route into jobs, and puts those in another order. A job is a single change, or else all
// that's done from when a setting steps aside until none is left aside, such as a server's upgrade.

import ../search/domain { Position }
import ../search/search { OutOfEffort, effort_per_entry, effort_per_move }
import ./space { Space, Step }

// A setting that's aside for more changes than this frames many jobs, as a maintenance mode does.
// Its changes are jobs of their own.
const longest_stay = 32

// One that's aside for no more than this never does, since a single swap or upgrade takes as many.
const stay_in_one_job = 4

// A frame is opened as soon as it can be, and is only closed when no other job can be done.
pub type Role = opens_frame | ordinary | closes_frame

pub data Job { steps: List<Step>, role: Role }

pub type Order = slowest_first | quickest_first

pub fn split(space: Space, route: [Step]) -> List<Job> {
  var jobs = List<Job>(), roles = List.filled(route.size, Role.ordinary), end = 0
  for at, back in returns(space, route) {
    is_long = is_frame(back - at, route.size)
    if is_long {
      roles[at] = :opens_frame
      roles[back] = :closes_frame
    }

    if at == end { jobs.push(Job { steps: [], role: roles[at] }) }
    jobs[jobs.size - 1].steps.push(route[at])
    end = max(end, 1 + if is_long { at } else { back })
  }

  jobs
}

// Takes the number of changes for which a setting is aside. A short route has no room for the
// longest stay, so there it's enough to be aside for most of the route.
fn is_frame(stay: Int, route_size: Size) -> Bool {
  most_of_route = route_size * 3 / 4
  stay > longest_stay or (stay > most_of_route and stay > stay_in_one_job)
}

// The number of changes at the start that only open a frame.
pub fn count_opening_frames(space: Space, route: [Step]) -> Size {
  split(space, route).find_where(job => job.role is not :opens_frame) else 0
}

// For a change that takes a setting aside, returns the place of the one that takes it to its goal
// or closer than it has been. For any other, it's the change's own place.
fn returns(space: Space, route: [Step]) -> List<Int> {
  var closest = space.domains.map(domain => domain.distance(domain.origin))
  var backs = List.filled_by(route.size, at => at), aside_since = Map<Size, Size>()
  for at, step in route {
    distance = space.domains[step.setting].distance(step.to)
    if distance > 0 and distance >= closest[step.setting] {
      _ = aside_since.get_or_insert(step.setting, at)
      continue
    }

    closest[step.setting] = distance
    if aside_since.swap_remove(step.setting) is some(since) { backs[since] = at }
  }

  backs
}

// With the slowest first, slow changes fill waves together. With the quickest first, they're held
// back until all that can be ready for the same wave are.
pub fn sorted(edit space: Space, route: [Step], order: Order) -> List<Step>? fails OutOfEffort {
  var jobs = split(space, route)
  sort(space, edit jobs, order)
  safe_route(edit space, jobs)
}

pub fn sort(space: Space, edit jobs: [Job], order: Order) {
  jobs.sort_by(job => match order {
    :slowest_first => (-space.time_of(job.steps), -space.work_of(job.steps))
    :quickest_first => (space.time_of(job.steps), 0)
  })
}

// What a job has to wait for: a setting to have a value, or a change that a rule reads.
type Need = value(Size, Position) | rule(Size)

// A job's role, as a number, and its place.
type Entry = (Int, Size)

fn comes_first(a: Entry, b: Entry) -> Bool { a < b }

// Always does the first job that's safe by then. Returns none if that leaves some stuck.
pub fn safe_route(edit space: Space, jobs: [Job]) -> List<Step>? fails OutOfEffort {
  space.go_to_start()
  var route = List<Step>(), waiting = Map<Need, List<Entry>>()
  var due = Heap.of(List.filled_by(jobs.size, at => (Int(jobs[at].role), Size(at))), comes_first)
  while due.pop(comes_first) is some(entry) {
    steps = jobs[entry.1].steps
    space.charge(effort_per_entry)
    if do_job(edit space, steps) is some(need) {
      waiting.get_or_insert(need, []).push(entry)
      continue
    }

    route.extend(steps)
    for step in steps {
      rules = space.board.readers[step.setting].map(reader => Need.rule(reader.rule))
      space.charge(rules.size * effort_per_move)
      for need in rules + [Need.value(step.setting, step.to)] {
        for woken in waiting.swap_remove(need) else [] { due.push(woken, comes_first) }
      }
    }
  }

  if waiting.is_empty() { route } else { none }
}

// Makes all of the changes, or else makes none and says why.
fn do_job(edit space: Space, steps: [Step]) -> Need? {
  for at, step in steps {
    if space.positions[step.setting] != step.from {
      space.undo(steps[..at])
      return :value(step.setting, step.from)
    }

    space.place(step.setting, step.to)
    if space.broken_rule(step.setting) is some(rule) {
      space.undo(steps[..at + 1])
      return :rule(rule)
    }
  }

  none
}

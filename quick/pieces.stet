// Plans the small pieces of a large problem afresh, by the exact search. If the effort runs out,
// the rest stay as they are.

import ../search/search { OutOfEffort, effort_per_move }
import ../values { Value }
import ./exact { Axis }
import ./jobs
import ./space { Draft, Space, Step }

// A rule that reads at most this many settings makes them neighbors.
const most_neighbors = 8

// A neighbor with more values than this would leave no room in the search for the others.
const most_neighbor_values = 8

// Gives each job the least work that its own spare values and its neighbors allow. So of two
// settings that could make way, it's the quicker that steps aside.
pub fn replan_jobs(edit space: Space, route: [Step]) -> List<Step> fails OutOfEffort {
  space.go_to_start()
  var replanned = List<Step>()
  for job in jobs.split(space, route) {
    draft = replan_job(edit space, job.steps) catch OutOfEffort(_) { none }
    replanned.extend(if draft is some(waves) { waves.join([]) } else { job.steps })
    for step in job.steps { space.place(step.setting, step.to) }
  }

  replanned
}

fn replan_job(edit space: Space, steps: [Step]) -> Draft? {
  if steps.size == 1 or space.time_of(steps) == 1 { return none }

  var axes = Map<Size, Axis>(), spares = Set<Value>()
  for Step { setting, from, to } in steps {
    if axes.has(setting) { spares.add(space.domains[setting].value(from)) }
    edit axis = axes.get_or_insert(setting, Axis { setting, positions: Set.of([from]), end: to })
    axis.positions.add(to)
    axis.end = to
  }

  var room = exact.medium
  for setting, edit axis in axes {
    for spare in spares {
      if space.move_to(setting, space.positions[setting], spare) is some(to) {
        axis.positions.add(to)
      }
    }

    room /= axis.positions.size
    if room == 0 { return none }
  }

  // The effort is shared by every job, so these only join a search that stays small.
  room /= exact.medium / exact.small
  for setting in neighbors(edit space, axes.keys()) {
    if axes.has(setting) or space.durations[setting] >= space.time_of(steps) { continue }
    positions = space.positions_of(setting, min(room, most_neighbor_values)) else continue
    axes[setting] = Axis { setting, positions, end: space.positions[setting] }
    room /= positions.size
  }

  exact.find(edit space, axes.values(), max_size: 1)
}

fn neighbors(edit space: Space, settings: [Size]) -> Set<Size> {
  problem = space.board.problem
  var found = Set<Size>()
  for setting in settings {
    space.charge(space.board.readers[setting].size * most_neighbors * effort_per_move)
    for reader in space.board.readers[setting] {
      names = problem.rules[reader.rule].settings
      if names.size <= most_neighbors { found.extend(names.map(name => problem.index_of(name))) }
    }
  }

  found
}

// longest_time is the most that any of the small parts takes alone.
pub data Replanned { route: List<Step>, longest_time: Int }

// Gives each small part its quickest waves of this size. Larger waves may save it time at the price
// of more changes, which may then crowd out those of other parts.
pub fn replan_parts(edit space: Space, route: [Step], max_size: Size) -> Replanned
    fails OutOfEffort {
  space.go_to_start()
  var replanned = Replanned { route: [], longest_time: 0 }
  for part, steps in route.group_by(step => space.part_numbers[step.setting]) {
    draft = replan_part(edit space, part, max_size) catch OutOfEffort(_) { none }
    replanned.route.append(if draft is some(waves) { space.flatten(waves) } else { steps })
    if draft is some(waves) {
      replanned.longest_time = max(replanned.longest_time, space.cost(waves).time)
    }
  }

  replanned
}

fn replan_part(edit space: Space, part: Size, max_size: Size) -> Draft? {
  settings = copy space.parts[part]
  if settings.size == 1 { return none }
  exact.find(edit space, try exact.whole_axes(edit space, settings, exact.small), max_size)
}

// Finds the quickest waves for a few settings with a few values each, by Dijkstra's search over
// all of their configurations. Of the quickest, it finds those with the fewest changes.

import ../cost { Cost }
import ../search/domain { Position }
import ../search/search { OutOfEffort, effort_per_entry, effort_per_move }
import ./space { Draft, Space, Step }

// The default effort is ample for this many configurations, and often enough for this many.
pub const small = 1000
pub const medium = 20_000

// The effort of making room for a configuration, and of looking up whether it's safe.
const effort_per_cell = 20
const effort_per_corner = 2

// A setting, the positions that it may have, and the one at which it has to end.
pub data Axis { setting: Size, positions: Set<Position>, end: Position }

// A configuration's number has a digit for each axis, and a change adds an offset to it.
type Grid {
  axes: List<Axis>,
  strides: List<Int>,
  rules: List<Size>,
  max_size: Size,
  cells: List<Cell>,
  queue: Heap<Entry> = Heap(),
}

data Cell { is_safe: Bool? = none, cost: Cost? = none, parent: Size = 0 }

type Entry = (Cost, Size)

fn comes_first(a: Entry, b: Entry) -> Bool { a < b }

// Returns axes with every value that the settings can pass through on the way to the target, or
// none if that makes more configurations than the limit.
pub fn whole_axes(edit space: Space, settings: [Size], limit: Int) -> List<Axis>?
    fails OutOfEffort {
  var axes = List<Axis>(), room = limit
  for setting in settings {
    positions = try space.positions_of(setting, room)
    room /= positions.size
    axes.push(Axis { setting, positions, end: space.domains[setting].goal })
  }

  axes
}

// Begins where the space is, and leaves it there. Returns none if the axes have no safe way.
pub fn find(edit space: Space, axes: [Axis], max_size: Size) -> Draft? fails OutOfEffort {
  var strides = List<Int>(), size = 1, rules = Set<Size>()
  for axis in axes {
    strides.push(size)
    size *= axis.positions.size
    for reader in space.board.readers[axis.setting] { rules.add(reader.rule) }
  }

  space.charge(size * effort_per_cell + rules.size * effort_per_move)
  var grid = Grid {
    axes,
    strides,
    rules: rules.keys(),
    max_size,
    cells: List.filled(size, Cell {}),
  }

  first = grid.number_of(axes.map(axis => space.positions[axis.setting]))
  last = grid.number_of(axes.map(axis => axis.end))
  grid.reach(edit space, first, first, Cost { time: 0, changes: 0 })
  while grid.queue.pop(comes_first) is some((cost, cell)) and cell != last {
    if grid.cells[cell].cost == cost { grid.expand(edit space, cell, cost) }
  }

  grid.go_to(edit space, first)
  if grid.cells[last].cost is none { none } else { grid.waves(first, last) }
}

fn Grid.offset(self, axis: Size, position: Position) -> Int {
  @strides[axis] * (@axes[axis].positions.position(position) else panic("it's on its axis"))
}

fn Grid.number_of(self, positions: [Position]) -> Size {
  List.filled_by(@axes.size, axis => @offset(axis, positions[axis])).sum()
}

fn Grid.position(self, cell: Size, axis: Size) -> Position {
  positions = @axes[axis].positions
  positions.key_at(cell / @strides[axis] % positions.size)
}

fn Grid.go_to(self, edit space: Space, cell: Size) {
  for at, axis in @axes { space.place(axis.setting, @position(cell, at)) }
}

fn Grid.is_safe(edit self, edit space: Space, cell: Size) -> Bool {
  if @cells[cell].is_safe is some(known) { return known }
  @go_to(edit space, cell)
  is_safe = @rules.all(rule => space.holds(rule))
  @cells[cell].is_safe = is_safe
  is_safe
}

fn Grid.reach(edit self, edit space: Space, parent: Size, cell: Size, cost: Cost) {
  if @cells[cell].cost is some(known) and known <= cost { return }
  space.charge(effort_per_entry)
  @cells[cell].cost = cost
  @cells[cell].parent = parent
  @queue.push((cost, cell), comes_first)
}

// Tries every safe wave from a configuration.
fn Grid.expand(edit self, edit space: Space, cell: Size, cost: Cost) {
  var offsets = List<List<Int>>()
  for at in 0..@axes.size {
    axis = @axes[at]
    from = @position(cell, at)
    moves = space.domains[axis.setting].moves_among(from, axis.positions)
    space.charge(axis.positions.size * effort_per_move)
    offsets.push(moves.map(to => @offset(at, to) - @offset(at, from)))
  }

  var wave = Trial { offsets, cost_before: cost, corners: [cell] }
  @extend(edit space, edit wave, first_axis: 0, size: 0, time: 0)
}

// A wave that's being put together. Its corners are the configurations that its subsets lead to,
// from the empty one to the whole.
data Trial { offsets: List<List<Int>>, cost_before: Cost, corners: List<Size> }

// Tries the wave with each further change. If it's unsafe with one, so is any that has more.
fn Grid.extend(
  edit self,
  edit space: Space,
  edit wave: Trial,
  first_axis: Size,
  size: Size,
  time: Int,
) {
  if size == @max_size { return }
  count = wave.corners.size
  for axis in first_axis..@axes.size {
    longer = max(time, space.durations[@axes[axis].setting])
    space.charge(wave.offsets[axis].size * (effort_per_move + count * effort_per_corner))
    for choice in 0..wave.offsets[axis].size {
      offset = wave.offsets[axis][choice]
      if not wave.corners.all(corner => @is_safe(edit space, corner + offset)) { continue }

      for at in 0..count { wave.corners.push(wave.corners[at] + offset) }
      cost = Cost {
        time: wave.cost_before.time + longer,
        changes: wave.cost_before.changes + size + 1,
      }

      @reach(edit space, wave.corners[0], wave.corners[2 * count - 1], cost)

      // allow(may-not-terminate): each level adds a change to the wave, which has at most 16.
      @extend(edit space, edit wave, axis + 1, size + 1, longer)
      wave.corners.truncate(count)
    }
  }
}

fn Grid.waves(self, first: Size, last: Size) -> Draft {
  var draft = Draft(), cell = last
  while cell != first {
    parent = @cells[cell].parent
    steps = List.filled_by(@axes.size, at => {
      Step { setting: @axes[at].setting, from: @position(parent, at), to: @position(cell, at) }
    })

    draft.push(steps.filter(step => step.from != step.to))
    cell = parent
  }

  draft.reversed()
}

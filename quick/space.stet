// A problem as the search for a quicker plan sees it: settings by number, values by position, one
// configuration to try things on, and the effort that has been spent.

import ../board { Board }
import ../cost { Cost }
import ../plans { Change, Wave }
import ../problem { Problem }
import ../search/domain { Domain, Position }
import ../search/groups
import ../search/search { OutOfEffort, effort_per_move, effort_per_number }
import ../timing { Durations }
import ../values { Value }

pub data Step { setting: Size, from: Position, to: Position }

// Safe waves, with no reasons yet for their waits.
pub type Draft = List<List<Step>>

pub type Space {
  pub readonly max_wave_size: Size,
  // These four have an item for each setting.
  pub readonly domains: List<Domain>,
  pub readonly durations: List<Int>,
  pub readonly positions: List<Position>,
  pub readonly part_numbers: List<Size>,
  // For each part that has something to do, the settings that can change.
  pub readonly parts: Map<Size, List<Size>>,
  pub readonly board: Board,
  limit: Int,
  charges: Int = 0,
}

// The problem has to have been validated, and each of its permits has to have a route.
pub fn Space.new(problem: Problem, durations: Durations, max_wave_size: Size, limit: Int) -> Space {
  domains = problem.start.map((name, start) => {
    Domain.new(start, problem.target[name], problem.permits.get(name), :forward)
      else panic("the first search found a route for each permit")
  })

  part_numbers = groups.part_numbers(problem)
  var parts = Map<Size, List<Size>>()
  for setting, number in part_numbers {
    if domains[setting].can_change() { parts.get_or_insert(number, []).push(setting) }
  }

  parts.retain((_, part) => part.any(setting => domains[setting].origin != domains[setting].goal))
  Space {
    max_wave_size,
    durations: problem.start.map((name, _) => timing.of_setting(durations, name)),
    positions: domains.map(domain => domain.origin),
    domains,
    part_numbers,
    parts,
    board: Board(problem, problem.start),
    limit,
  }
}

// Counts work that the board doesn't see.
pub fn Space.charge(edit self, effort: Int) fails OutOfEffort {
  @charges += effort
  @stop_if_spent()
}

// The board counts its own effort, but knows nothing of the limit.
fn Space.stop_if_spent(self) fails OutOfEffort {
  if @effort_left() < 0 { fail OutOfEffort {} }
}

pub fn Space.effort_left(self) -> Int { @limit - @charges - @board.effort }

// Gives some work one part in so many of the effort that's left, so that it can't starve the rest.
pub fn Space.attempt<Result: Owned>(
  edit self,
  share: Int,
  work: fn(edit Space) -> Result? fails OutOfEffort,
) -> Result? {
  kept = @effort_left() - @effort_left() / share
  @limit -= kept
  result = work(edit self) catch _ { none }
  @limit += kept
  result
}

pub fn Space.place(edit self, setting: Size, position: Position) {
  if replace(edit @positions[setting], position) != position {
    @board.set(setting, @domains[setting].value(position))
  }
}

pub fn Space.undo(edit self, steps: [Step]) {
  for step in reverse steps { @place(step.setting, step.from) }
}

pub fn Space.go_to_start(edit self) fails OutOfEffort {
  @charge(@domains.size * effort_per_move)
  for setting in 0..@domains.size { @place(setting, @domains[setting].origin) }
}

// Returns a rule that reads this setting, and is broken.
pub fn Space.broken_rule(edit self, setting: Size) -> Size? fails OutOfEffort {
  @charge(effort_per_move)
  @board.broken_rule(setting)
}

pub fn Space.holds(edit self, rule: Size) -> Bool fails OutOfEffort {
  @stop_if_spent()
  @board.holds(rule)
}

// Returns where a change to this value leads, or none if it isn't permitted or is a dead end.
pub fn Space.move_to(edit self, setting: Size, from: Position, value: Value) -> Position?
    fails OutOfEffort {
  domain = @domains[setting]
  choices = if domain.is_long_range(from) { 0 } else { Int(domain.most_moves(from)) }
  to = domain.move_to(from, value)
  @charge(effort_per_move + choices * (1 + value.extra_effort()))
  to
}

// Returns every position that the setting can pass through, or none if there are more than the
// limit.
pub fn Space.positions_of(edit self, setting: Size, limit: Int) -> Set<Position>?
    fails OutOfEffort {
  positions = try @domains[setting].positions(limit)
  @charge(positions.size * effort_per_move)
  Set.of(positions)
}

pub fn Space.permits(edit self, step: Step) -> Bool fails OutOfEffort {
  @move_to(step.setting, step.from, @domains[step.setting].value(step.to)) is not none
}

// A long range is sampled, at and next to these numbers and those in the setting's formulas.
pub fn Space.sample_moves(
  edit self,
  setting: Size,
  from: Position,
  take numbers: List<Int>,
) -> List<Position> fails OutOfEffort {
  if @domains[setting].is_long_range(from) { numbers.append(@board.numbers_for(setting)) }
  moves = @domains[setting].sample_moves(from, numbers)
  @charge(numbers.size * effort_per_number + moves.size * effort_per_move)
  moves
}

// Whether the rules that read the step's setting hold after it, and after each of these changes to
// other settings.
pub fn Space.can_stay(edit self, step: Step, others: [Step]) -> Bool fails OutOfEffort {
  @place(step.setting, step.to)
  var made = 0, is_safe = @broken_rule(step.setting) is none
  while is_safe and made < others.size {
    @place(others[made].setting, others[made].to)
    made += 1
    is_safe = @broken_rule(step.setting) is none
  }

  @undo(others[..made])
  @undo([step])
  is_safe
}

// Whether the rules hold after each of these changes from the start.
pub fn Space.is_safe(edit self, route: [Step]) -> Bool fails OutOfEffort {
  @go_to_start()
  for step in route {
    @place(step.setting, step.to)
    if @broken_rule(step.setting) is not none { return false }
  }

  true
}

pub fn Space.time_of(self, wave: [Step]) -> Int {
  wave.map(step => @durations[step.setting]).max() else 0
}

// The time that the steps take one after another.
pub fn Space.work_of(self, steps: [Step]) -> Int { steps.sum(step => @durations[step.setting]) }

pub fn Space.cost(self, draft: Draft) -> Cost {
  Cost { time: draft.sum(wave => @time_of(wave)), changes: draft.sum(wave => wave.size) }
}

// Returns a route through the draft. A wave's slowest change comes first, so that when the route is
// packed, the rest can join it.
pub fn Space.flatten(self, draft: Draft) -> List<Step> {
  draft.flat_map(wave => wave.sorted_by(step => -@durations[step.setting]))
}

// The waves have to be those of a plan.
pub fn Space.draft(self, waves: [Wave]) -> Draft {
  var positions = @domains.map(domain => domain.origin)
  waves.map(wave => wave.map(change => {
    setting = @board.problem.index_of(change.setting)
    to = @domains[setting].move_to(positions[setting], change.to)
      else panic("a plan only makes moves that can lead to the target")
    Step { setting, from: replace(edit positions[setting], to), to }
  }))
}

// Each wave lists its changes in the order of their settings.
pub fn Space.waves(self, draft: Draft) -> List<Wave> {
  draft.map(wave => wave.sorted_by(step => step.setting).map(step => @change(step)))
}

fn Space.change(self, step: Step) -> Change {
  domain = @domains[step.setting]
  Change {
    setting: @board.problem.start.key_at(step.setting),
    from: domain.value(step.from),
    to: domain.value(step.to),
  }
}

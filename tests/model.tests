// Small random problems, and a slow, plain model of what SPEC.md asks for. The model calls none of
// the package's code, and only `World.problem` builds the package's types.

import random { Rng }
import safesteps { Change, Durations, NoPlan, Permit, Plan, Problem, Range, Rule, Value }
import ./terms { Kind, Term, Variable, random_term }

// A small code for each setting, which stands for a value of that setting's kind.
pub type State = List<Int>

type Freedom = fixed | one_of(List<Int>) | moves(List<(Int, Int)>) | steps(Range)

type Law =
  | forbids(List<(Size, Int)>)
  | sum_within(List<Size>, Int, Int)
  | different(List<Size>)
  | formula(Term)
  // This many settings, from the first, have to be in one of these states.
  | among(Set<State>, Size)
  // The law counts its settings from this one.
  | shifted(Size, Law)

pub type World {
  kinds: List<Kind>,
  // Every code is from 0 to one less than this.
  span: Int = 4,
  start: State,
  target: State,
  freedoms: List<Freedom>,
  laws: List<Law>,
}

// Its settings are numbers, and its rules are of a few shapes that often block a change.
pub fn World.new(seed: Int) -> World {
  var rng = random.new(seed)
  size = rng.between(2, 4)
  start = List.filled_by(size, _ => rng.below(4))
  target = List.filled_by(size, _ => rng.below(4))
  freedoms = List.filled_by(size, setting => random_freedom(edit rng, target[setting]))
  var laws = List.filled_by(rng.between(1, 20), _ => random_law(edit rng, size))
  laws.retain(law => law.holds(start) and law.holds(target))
  World { kinds: List.filled(size, Kind.number), start, target, freedoms, laws }
}

// Its settings are of any kind, and its rules are any formulas.
pub fn World.mixed(seed: Int) -> World {
  var rng = random.new(seed)
  kinds = List.filled_by(rng.between(2, 5), _ => Kind.all[rng.below(3)])
  start = kinds.map(kind => rng.below(code_count(kind)))
  target = kinds.map(kind => rng.below(code_count(kind)))
  freedoms = List.filled_by(kinds.size, at => random_freedom(edit rng, target[at], kinds[at]))
  var laws = List.filled_by(rng.between(1, 40), _ => {
    Law.formula(random_term(edit rng, variables(kinds), :flag, rng.between(2, 3)))
  })

  laws.retain(law => law.holds(start) and law.holds(target))
  World { kinds, start, target, freedoms, laws }
}

// A maze has either many settings or long ranges, and one rule that leaves only two or three safe
// changes from a state. Its routes wind, and a search that skips any move can miss them.
pub fn World.maze(seed: Int) -> World {
  var rng = random.new(seed)
  (size, span) = [(8, 2), (4, 5), (2, 30)][rng.below(3)]
  max_step = rng.between(span / 2, span - 1)
  kinds = List.filled(size, Kind.number)
  start = List.filled_by(size, _ => rng.below(span))
  target = List.filled_by(size, _ => rng.below(span))
  var open = Set.of([start, target])
  open.extend(all_states(kinds, span).filter(_ => rng.chance(2.5 / F64(size * max_step))))
  World {
    kinds,
    span,
    start,
    target,
    freedoms: List.filled(size, Freedom.steps(Range { low: 0, high: span - 1, max_step })),
    laws: [:among(open, Size(size))],
  }
}

// Its settings trade values that no two may share, and have some spare ones.
pub fn World.crowd(seed: Int, size: Size, span: Size) -> World {
  var rng = random.new(seed)
  settings = List.filled_by(size, setting => Size(setting))
  start = rng.sample(List.filled_by(span, code => code), size)
  target = rng.sample(start, size)
  freedoms = settings.map(_ => {
    if rng.chance(0.5) { return Freedom.one_of(List.filled_by(span, code => code)) }
    Freedom.steps(Range { low: 0, high: span - 1, max_step: rng.between(span / 2, span) })
  })

  var laws = List.filled_by(rng.below(3), _ => random_law(edit rng, size))
  laws.retain(law => law.holds(start) and law.holds(target))
  laws.push(:different(settings))
  World { kinds: List.filled(size, Kind.number), span, start, target, freedoms, laws }
}

fn all_states(kinds: [Kind], span: Int) -> List<State> {
  var states: List<State> = [[]]
  for kind in kinds {
    states =
      states.flat_map(state => List.filled_by(code_count(kind, span), code => state + [code]))
  }

  states
}

// Half of these come from `World.new`, and half from `World.mixed`.
pub fn assorted_world(seed: Int) -> World {
  if seed % 2 == 0 { World(seed / 2) } else { World.mixed(seed / 2) }
}

// Makes one world of two that share no rule.
pub fn World.beside(self, other: World) -> World {
  World {
    kinds: @kinds + other.kinds,
    span: max(@span, other.span),
    start: @start + other.start,
    target: @target + other.target,
    freedoms: @freedoms + other.freedoms,
    laws: @laws + other.laws.map(law => Law.shifted(@kinds.size, law)),
  }
}

fn code_count(kind: Kind, span: Int = 4) -> Int {
  if kind is :flag { 2 } else { span }
}

fn variables(kinds: [Kind]) -> List<Variable> {
  List.filled_by(kinds.size, at => Variable { spelling: "s{at}", kind: kinds[at] })
}

fn random_freedom(edit rng: Rng, target: Int, kind: Kind = :number) -> Freedom {
  count = code_count(kind)
  match rng.below(20) {
    0 => :fixed
    1..=7 => :one_of([target, rng.below(count), rng.below(count)])
    8..=13 => :moves(List.filled_by(9, _ => (rng.below(count), rng.below(count))))
    _ if kind is :number => :steps(Range { low: 0, high: 3, max_step: rng.between(1, 3) })
    else => :one_of(List.filled_by(count, code => code))
  }
}

fn random_law(edit rng: Rng, size: Size) -> Law {
  count = rng.between(2, size)
  settings = rng.sample(List.filled_by(size, setting => Size(setting)), count)
  match rng.below(4) {
    0 => :different(settings)
    1 => {
      low = rng.below(2 * count)
      :sum_within(settings, low, low + rng.below(4))
    }
    else => :forbids(settings[..2].map(setting => (setting, rng.below(4))))
  }
}

fn Law.holds(self, state: State) -> Bool {
  match self {
    :forbids(pairs) => pairs.any(((setting, number)) => state[setting] != number)
    :sum_within(settings, low, high) => low <= settings.sum(setting => state[setting]) <= high
    :different(settings) => settings.all(a => settings.all(b => a == b or state[a] != state[b]))
    :formula(term) => term.result(state) == 1
    :among(open, size) => open.has(state[..size])
    :shifted(first, law) => law.holds(state[first..])
  }
}

fn Law.reads(self, setting: Int) -> Bool {
  match self {
    :forbids(pairs) => pairs.any(pair => pair.0 == setting)
    :sum_within(settings, _, _) | :different(settings) => settings.any(each => each == setting)
    :formula(term) => term.reads(setting)
    :among(_, size) => 0 <= setting < size
    :shifted(first, law) => law.reads(setting - first)
  }
}

fn World.count_read(self, law: Law) -> Int {
  List.filled_by(@kinds.size, setting => Int(law.reads(setting))).sum()
}

fn Freedom.allows(self, from: Int, to: Int) -> Bool {
  from != to and match self {
    :fixed => false
    :one_of(codes) => codes.has(to)
    :moves(pairs) => pairs.has((from, to))
    :steps(range) => range.low <= to <= range.high and (to - from).abs() <= range.max_step
  }
}

pub fn World.problem(self) -> Problem {
  var problem = Problem { start: Map(), target: Map(), permits: Map(), rules: [] }
  for setting, freedom in @freedoms {
    name = "s{setting}"
    kind = @kinds[setting]
    problem.start[name] = kind.value(@start[setting])
    problem.target[name] = kind.value(@target[setting])
    problem.permits[name] = match freedom {
      :fixed => continue
      :one_of(codes) => :one_of(codes.map(code => kind.value(code)))
      :moves(pairs) => :moves(pairs.map(((a, b)) => (kind.value(a), kind.value(b))))
      :steps(range) => :range(range)
    }
  }

  for index, law in @laws {
    problem.rules.push(law.rule("{index}", variables(@kinds), is_custom: index % 3 == 2))
  }

  problem
}

fn Law.rule(self, name: Str, known: [Variable], is_custom: Bool) -> Rule {
  match self {
    :forbids(pairs) if is_custom => {
      banned = pairs.map(pair => Value.number(pair.1))
      Rule.custom(name, names(known, pairs.map(pair => pair.0)), differs(_, banned))
    }
    :forbids(pairs) =>
      Rule(name, "not ({pairs.map(pair => "{known[pair.0].spelling} == {pair.1}").join(" and ")})")
    :sum_within(settings, low, high) =>
      Rule(name, "{low} <= {names(known, settings).join(" + ")} <= {high}")
    :different(settings) => Rule(name, "distinct({names(known, settings).join(", ")})")
    :formula(term) => Rule(name, term.spell(known))
    :among(open, size) =>
      Rule.custom(name, known[..size].map(each => each.spelling), is_among(_, open))
    :shifted(first, law) => law.rule(name, known[first..], is_custom)
  }
}

fn names(known: [Variable], settings: [Size]) -> List<Text> {
  settings.map(setting => known[setting].spelling)
}

fn is_among(values: [Value], open: Set<State>) -> Bool {
  open.has(values.map(value => if value is :number(code) { code } else { panic("not a number") }))
}

fn differs(values: [Value], banned: [Value]) -> Bool { values != banned }

fn World.is_valid(self, state: State) -> Bool { @laws.all(law => law.holds(state)) }

// Searches every state, breadth first.
pub fn World.fewest_changes(self) -> Int? {
  var seen = Set.of([@start]), layer: List<State> = [@start], changes = 0
  while not layer.is_empty() {
    if layer.has(@target) { return changes }
    var next_layer = List<State>()
    for state in layer {
      for setting, freedom in @freedoms {
        for to in 0..@span {
          var next = copy state
          next[setting] = to
          if freedom.allows(state[setting], to) and @is_valid(next) and seen.add(next) {
            next_layer.push(next)
          }
        }
      }
    }

    layer = next_layer
    changes += 1
  }

  none
}

// Returns the least time, and the fewest changes in that time. It tries every wave from every
// state, until no state's cost falls any more.
pub fn World.least_time(self, max_size: Int, durations: Durations) -> (Int, Int)? {
  safe = Set.of(all_states(@kinds, @span).filter(state => @is_valid(state)))
  var costs = Map.of_pairs([(@start, (0, 0))]), due: List<State> = [@start]
  while not due.is_empty() {
    state = due.remove(0)
    for wave in @safe_waves(state, max_size, safe) {
      slowest = wave.map(((at, _)) => durations.get("s{at}") else 1).max() else continue
      cost = (costs[state].0 + slowest, costs[state].1 + wave.size)
      next = changed(state, wave, mask: -1)
      if costs.get(next) is not some(known) or cost < known {
        costs[next] = cost
        due.push_unique(next)
      }
    }
  }

  costs.get(@target)
}

// A wave lists settings and their new codes.
fn World.safe_waves(self, state: State, max_size: Int, safe: Set<State>) -> List<List<(Int, Int)>> {
  var waves: List<List<(Int, Int)>> = [[]]
  for at, freedom in @freedoms {
    for smaller in waves.filter(wave => wave.size < max_size) {
      for to in 0..@span {
        if not freedom.allows(state[at], to) { continue }
        wave = smaller + [(at, to)]
        mixes = List.filled_by(1 << wave.size, mask => changed(state, wave, mask))
        if mixes.all(mix => safe.has(mix)) { waves.push(wave) }
      }
    }
  }

  waves
}

fn changed(take state: State, wave: [(Int, Int)], mask: Int) -> State {
  for bit, (at, to) in wave {
    if ((mask >> bit) & 1) == 1 { state[at] = to }
  }

  state
}

// About a third of the settings keep the default.
pub fn World.durations(self, seed: Int) -> Durations {
  var rng = random.new(seed), durations = Durations()
  for at in 0..@kinds.size {
    if rng.below(3) > 0 {
      durations["s{at}"] = [1, 2, 3, 5, 20, 20, 1_000_000][rng.below(7)]
    }
  }

  durations
}

fn index_of(name: Str) -> Int {
  name.trim_prefix("s").to_int() else panic("not a name: {name}")
}

fn World.code_of(self, setting: Int, value: Value) -> Int {
  for code in 0..@span {
    if @kinds[setting].value(code) == value { return code }
  }

  panic("s{setting} has no such value: {value}")
}

fn World.after(self, take state: State, changes: [Change]) -> State {
  for change in changes {
    setting = index_of(change.setting)
    state[setting] = @code_of(setting, change.to)
  }

  state
}

pub fn subsets(changes: [Change]) -> List<List<Change>> {
  var all: List<List<Change>> = [[]]
  for change in changes { all.append(all.map(subset => subset + [change])) }
  all
}

fn World.survives(self, state: State, wave: [Change]) -> Bool {
  subsets(wave).all(subset => @is_valid(@after(state, subset)))
}

// Expects the waves to be permitted and safe, and to end at the target.
pub fn World.expect_safe(self, waves: [List<Change>]) {
  var state = copy @start
  for wave in waves {
    expect @survives(state, wave)
    for change in wave {
      setting = index_of(change.setting)
      expect wave.count(other => other.setting == change.setting) == 1
      expect @code_of(setting, change.from) == state[setting]
      expect @freedoms[setting].allows(state[setting], @code_of(setting, change.to))
    }

    state = @after(state, wave)
  }

  expect state == @target
}

// Expects all that the plan says about its changes to be true.
pub fn World.expect_explained(self, plan: Plan, max_size: Int, durations: Durations = Map()) {
  expect plan.time == time_of(plan.waves, durations)
  for at, wave in plan.waves {
    expect 1 <= wave.size <= max_size
    later = plan.waves[at + 1..].join([])
    for change in wave {
      expect change.is_temporary == later.any(other => other.setting == change.setting)
      if at == 0 {
        expect change.wait is none
      } else {
        state = @after(@start, plan.waves[..at - 1].join([]))
        @expect_true_wait(state, plan.waves[at - 1], change, max_size)
        if change.wait == :saves_time {
          var moved = copy plan.waves
          moved[at - 1].push(change)
          moved[at].retain(other => other != change)
          expect time_of(moved, durations) > plan.time
        }
      }
    }
  }
}

fn time_of(waves: [List<Change>], durations: Durations) -> Int {
  var time = 0
  for wave in waves {
    var slowest = 0
    for change in wave { slowest = max(slowest, durations.get(change.setting) else 1) }
    time += slowest
  }

  time
}

fn World.expect_true_wait(self, state: State, before: List<Change>, change: Change, max_size: Int) {
  wait = change.wait else panic("a change waits for no reason")
  expect (wait is :same_setting) == before.any(other => other.setting == change.setting)
  match wait {
    :same_setting => {}
    :wave_full => expect before.size == max_size and @survives(state, before + [change])
    :saves_time => expect before.size < max_size and @survives(state, before + [change])
    :rule(conflict) => {
      law = @laws[index_of(conflict.rule)]
      along = before.filter(other => conflict.along_with.has(other.setting))
      expect along.size == conflict.along_with.size
      for subset in subsets(along) {
        expect law.holds(@after(state, subset + [change])) == (subset.size < along.size)
      }

      for other in @laws.filter(other => @count_read(other) < @count_read(law)) {
        expect subsets(before).all(subset => other.holds(@after(state, subset + [change])))
      }
    }
  }
}

pub fn World.may_undo(self, change: Change) -> Bool {
  setting = index_of(change.setting)
  @freedoms[setting].allows(@code_of(setting, change.to), @code_of(setting, change.from))
}

// Expects a plan like any other, from where the finished waves led to the start, that undoes their
// changes, latest first, and takes no longer.
pub fn World.expect_way_back(
  self,
  finished: [List<Change>],
  back: Plan,
  max_size: Int,
  durations: Durations,
) {
  homeward = World { ..self, start: @after(@start, finished.join([])), target: @start }
  homeward.expect_safe(back.waves)
  homeward.expect_explained(back, max_size, durations)
  expect back.time <= time_of(finished, durations)
  expect not back.is_known_shortest and not back.is_known_quickest
  for at in 0..@kinds.size {
    made = finished.join([]).filter(change => index_of(change.setting) == at)
    undone = back.waves.join([]).filter(change => index_of(change.setting) == at)
    expect undone.map(change => (change.to, change.from)).reversed()
      == made.map(change => (change.from, change.to))
  }
}

// Expects all that a failure says to be true.
pub fn World.expect_true_failure(self, failure: NoPlan) {
  match failure {
    :no_route(name) => expect not @has_route(index_of(name))
    :impossible(obstacles) | :gave_up(obstacles) => {
      expect failure is :gave_up(_) or (@fewest_changes() is none and not obstacles.is_empty())
      for obstacle in obstacles {
        expect @can_hold_back(@laws[index_of(obstacle.rule)], index_of(obstacle.setting))
      }
    }
  }
}

// Whether the setting could get to its target if there were no rules.
fn World.has_route(self, setting: Int) -> Bool {
  alone = World {
    kinds: [@kinds[setting]],
    span: @span,
    start: [@start[setting]],
    target: [@target[setting]],
    freedoms: [@freedoms[setting]],
    laws: [],
  }

  alone.fewest_changes() is not none
}

// Whether some permitted change to the setting, or the reverse of one, would break the law.
fn World.can_hold_back(self, law: Law, setting: Int) -> Bool {
  for state in all_states(@kinds, @span) {
    for to in 0..@span {
      if not @freedoms[setting].allows(state[setting], to) { continue }
      var next = copy state
      next[setting] = to
      if law.holds(next) != law.holds(state) { return true }
    }
  }

  false
}

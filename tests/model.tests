// Small random problems, and a slow, plain model of what SPEC.md asks for. The model calls none of
// the package's code, and only `World.problem` builds the package's types.

import random { Rng }
import safesteps { Change, Permit, Plan, Problem, Range, Rule, Value }

// A number from 0 to 3 for each setting.
pub type State = List<Int>

type Freedom = fixed | one_of(List<Int>) | moves(List<(Int, Int)>) | steps(Int)

type Law = forbids(List<(Size, Int)>) | sum_within(List<Size>, Int, Int) | different(List<Size>)

pub type World { start: State, target: State, freedoms: List<Freedom>, laws: List<Law> }

pub fn World.new(seed: Int) -> World {
  var rng = random.new(seed)
  size = rng.between(2, 4)
  start = List.filled_by(size, _ => rng.below(4))
  target = List.filled_by(size, _ => rng.below(4))
  freedoms = List.filled_by(size, setting => random_freedom(edit rng, target[setting]))
  var laws = List.filled_by(rng.between(1, 20), _ => random_law(edit rng, size))
  laws.retain(law => law.holds(start) and law.holds(target))
  World { start, target, freedoms, laws }
}

fn random_freedom(edit rng: Rng, target: Int) -> Freedom {
  match rng.below(20) {
    0 => :fixed
    1..=7 => :one_of([target, rng.below(4), rng.below(4)])
    8..=13 => :moves(List.filled_by(9, _ => (rng.below(4), rng.below(4))))
    else => :steps(rng.between(1, 3))
  }
}

fn random_law(edit rng: Rng, size: Size) -> Law {
  count = rng.between(2, size)
  settings = rng.sample(List.filled_by(size, setting => Size(setting)), count)
  match rng.below(4) {
    0 => :different(settings)
    1 => {
      low = rng.below(2 * count)
      :sum_within(settings, low, low + rng.below(4))
    }
    else => :forbids(settings[..2].map(setting => (setting, rng.below(4))))
  }
}

fn Law.holds(self, state: State) -> Bool {
  match self {
    :forbids(pairs) => pairs.any(((setting, number)) => state[setting] != number)
    :sum_within(settings, low, high) => low <= settings.sum(setting => state[setting]) <= high
    :different(settings) => settings.all(a => settings.all(b => a == b or state[a] != state[b]))
  }
}

fn Freedom.allows(self, from: Int, to: Int) -> Bool {
  from != to and match self {
    :fixed => false
    :one_of(numbers) => numbers.has(to)
    :moves(pairs) => pairs.has((from, to))
    :steps(most) => 0 <= to <= 3 and (to - from).abs() <= most
  }
}

pub fn World.problem(self) -> Problem {
  var problem = Problem { start: Map(), target: Map(), permits: Map(), rules: [] }
  for setting, freedom in @freedoms {
    name = "s{setting}"
    problem.start[name] = :number(@start[setting])
    problem.target[name] = :number(@target[setting])
    problem.permits[name] = match freedom {
      :fixed => continue
      :one_of(numbers) => :one_of(numbers.map(number => Value.number(number)))
      :moves(pairs) => :moves(pairs.map(((a, b)) => (Value.number(a), Value.number(b))))
      :steps(max_step) => :range(Range { low: 0, high: 3, max_step })
    }
  }

  for index, law in @laws {
    problem.rules.push(law.rule("{index}", is_custom: index % 3 == 2))
  }

  problem
}

fn Law.rule(self, name: Str, is_custom: Bool) -> Rule {
  match self {
    :forbids(pairs) if is_custom => {
      banned = pairs.map(pair => Value.number(pair.1))
      Rule.custom(name, names(pairs.map(pair => pair.0)), differs(_, banned))
    }
    :forbids(pairs) =>
      Rule(name, "not ({pairs.map(pair => "s{pair.0} == {pair.1}").join(" and ")})")
    :sum_within(settings, low, high) =>
      Rule(name, "{low} <= {names(settings).join(" + ")} <= {high}")
    :different(settings) => Rule(name, "distinct({names(settings).join(", ")})")
  }
}

fn names(settings: [Size]) -> List<Text> { settings.map(setting => "s{setting}") }

fn differs(values: [Value], banned: [Value]) -> Bool { values != banned }

fn World.is_valid(self, state: State) -> Bool { @laws.all(law => law.holds(state)) }

// Searches every state, breadth first.
pub fn World.fewest_changes(self) -> Int? {
  var seen = Set.of([@start]), layer: List<State> = [@start], changes = 0
  while not layer.is_empty() {
    if layer.has(@target) { return changes }
    var next_layer = List<State>()
    for state in layer {
      for setting, freedom in @freedoms {
        for to in 0..4 {
          var next = copy state
          next[setting] = to
          if freedom.allows(state[setting], to) and @is_valid(next) and seen.add(next) {
            next_layer.push(next)
          }
        }
      }
    }

    layer = next_layer
    changes += 1
  }

  none
}

fn index_of(name: Str) -> Int {
  name.trim_prefix("s").to_int() else panic("not a name: {name}")
}

fn number_of(value: Value) -> Int {
  :number(number) = value else panic("not a number: {value}")
  number
}

fn after(take state: State, changes: [Change]) -> State {
  for change in changes { state[index_of(change.setting)] = number_of(change.to) }
  state
}

fn subsets(changes: [Change]) -> List<List<Change>> {
  var all: List<List<Change>> = [[]]
  for change in changes { all.append(all.map(subset => subset + [change])) }
  all
}

fn World.survives(self, state: State, wave: [Change]) -> Bool {
  subsets(wave).all(subset => @is_valid(after(state, subset)))
}

// Expects the waves to be permitted and safe, and to end at the target.
pub fn World.expect_safe(self, waves: [List<Change>]) {
  var state = copy @start
  for wave in waves {
    expect @survives(state, wave)
    for change in wave {
      setting = index_of(change.setting)
      expect wave.count(other => other.setting == change.setting) == 1
      expect number_of(change.from) == state[setting]
      expect @freedoms[setting].allows(state[setting], number_of(change.to))
    }

    state = after(state, wave)
  }

  expect state == @target
}

// Expects all that the plan says about its changes to be true.
pub fn World.expect_explained(self, plan: Plan, max_size: Int) {
  for at, wave in plan.waves {
    expect 1 <= wave.size <= max_size
    later = plan.waves[at + 1..].join([])
    for change in wave {
      expect change.is_temporary == later.any(other => other.setting == change.setting)
      if at == 0 {
        expect change.wait is none
      } else {
        state = after(@start, plan.waves[..at - 1].join([]))
        @expect_true_wait(state, plan.waves[at - 1], change, max_size)
      }
    }
  }
}

fn World.expect_true_wait(self, state: State, before: List<Change>, change: Change, max_size: Int) {
  wait = change.wait else panic("a change waits for no reason")
  expect (wait is :same_setting) == before.any(other => other.setting == change.setting)
  match wait {
    :same_setting => {}
    :wave_full => expect before.size == max_size and @survives(state, before + [change])
    :rule(conflict) => {
      law = @laws[index_of(conflict.rule)]
      along = before.filter(other => conflict.along_with.has(other.setting))
      expect along.size == conflict.along_with.size
      for subset in subsets(along) {
        expect law.holds(after(state, subset + [change])) == (subset.size < along.size)
      }
    }
  }
}

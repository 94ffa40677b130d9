import random
import ./permits { Range }

// Three numbers go from 0 to 1.
fn sample(formula: Str) -> Problem {
  names: List<Text> = ["a", "b", "c"]
  Problem {
    start: Map.of(names, name => (name, :number(0))),
    target: Map.of(names, name => (name, :number(1))),
    permits: Map.of(names, name => (name, :range(Range { low: 0, high: 2, max_step: 1 }))),
    rules: [Rule("sample", formula)],
  }
}

fn change(setting: Str, from: Int = 0, to: Int = 1) -> Change {
  Change { setting, from: :number(from), to: :number(to) }
}

test "a wave is refused if any one subset of it breaks a rule" {
  subset = each(1..7)
  problem = sample("a + 2 * b + 4 * c != {subset}")
  expect not is_safe(problem, [[change("a"), change("b"), change("c")]])
}

test "waves are accepted in a safe order, and only in that" {
  problem = sample("a >= b")
  expect is_safe(problem, [[change("a"), change("c")], [change("b")]])
  expect not is_safe(problem, [[change("b"), change("c")], [change("a")]])
}

test "a plan has to end exactly at the target" {
  all: Wave = [change("a"), change("b"), change("c")]
  expect is_safe(sample("true"), [all])
  expect not is_safe(sample("true"), [all[..2]])
  expect not is_safe(sample("true"), [all, [change("a", 1, 2)]])
}

test "a change has to be permitted, and to start from its setting's value" {
  var problem = sample("true")
  others: Wave = [change("b"), change("c")]
  expect not is_safe(problem, [others, [change("a", 0, 2)], [change("a", 2, 1)]])
  expect not is_safe(problem, [others, [change("a", 2, 1)]])
  expect not is_safe(problem, [others, [change("a"), change("a")]])

  problem.permits.swap_remove("a")
  expect not is_safe(problem, [others, [change("a")]])
}

test "with no waves, the start still has to obey the rules" {
  (valid, broken) = (sample("a == 0"), sample("a == 1"))
  expect is_safe(Problem { ..valid, target: valid.start }, [])
  expect not is_safe(Problem { ..broken, target: broken.start }, [])
}

// The claim only says that no bad wave is accepted. Bounds seldom settle these at once.
test "a large wave is refused only if some subset of it breaks the rule" (seed: Int) {
  var rng = random.new(seed)
  weights = List.filled_by(rng.between(7, 10), _ => 2 * rng.between(-9, 9))
  banned = rng.between(-30, 30)
  terms = List.filled_by(weights.size, at => "{weights[at]} * s{at}")
  rule = Rule("sample", "{terms.join(" + ")} != {banned}")
  var totals = Set.of([0])
  for weight in weights { totals.extend(totals.map(total => total + weight)) }

  (before, after) = (weights.map(_ => Value.number(0)), weights.map(_ => Value.number(1)))
  expect accepts_all_between(rule.condition, before, after) == not totals.has(banned)
}

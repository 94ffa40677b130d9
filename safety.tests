import ./permits { Range }

// Three numbers go from 0 to 1.
fn sample(formula: Str) -> Problem {
  names: List<Text> = ["a", "b", "c"]
  Problem {
    start: Map.of(names, name => (name, :number(0))),
    target: Map.of(names, name => (name, :number(1))),
    permits: Map.of(names, name => (name, :range(Range { low: 0, high: 2, max_step: 1 }))),
    rules: [Rule("sample", formula)],
  }
}

fn change(setting: Str, from: Int = 0, to: Int = 1) -> Change {
  Change { setting, from: :number(from), to: :number(to) }
}

test "a wave is refused if any one subset of it breaks a rule" {
  subset = each(1..7)
  problem = sample("a + 2 * b + 4 * c != {subset}")
  expect not is_safe(problem, [[change("a"), change("b"), change("c")]])
}

test "waves are accepted in a safe order, and only in that" {
  problem = sample("a >= b")
  expect is_safe(problem, [[change("a"), change("c")], [change("b")]])
  expect not is_safe(problem, [[change("b"), change("c")], [change("a")]])
}

test "a plan has to end exactly at the target" {
  all: Wave = [change("a"), change("b"), change("c")]
  expect is_safe(sample("true"), [all])
  expect not is_safe(sample("true"), [all[..2]])
  expect not is_safe(sample("true"), [all, [change("a", 1, 2)]])
}

test "a change has to be permitted, and to start from its setting's value" {
  var problem = sample("true")
  others: Wave = [change("b"), change("c")]
  expect not is_safe(problem, [others, [change("a", 0, 2)], [change("a", 2, 1)]])
  expect not is_safe(problem, [others, [change("a", 2, 1)]])
  expect not is_safe(problem, [others, [change("a"), change("a")]])

  problem.permits.swap_remove("a")
  expect not is_safe(problem, [others, [change("a")]])
}

test "with no waves, the start still has to obey the rules" {
  (valid, broken) = (sample("a == 0"), sample("a == 1"))
  expect is_safe(Problem { ..valid, target: valid.start }, [])
  expect not is_safe(Problem { ..broken, target: broken.start }, [])
}

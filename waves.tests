import ./bench/builders { add_number, add_rule, empty }
import ./permits { Range }
import ./plans { Conflict }
import ./tests/helpers { stepwise }

fn gathered(steps: [(Str, Int)], formulas: [Str], max_size: WaveSize = 8) -> List<Wave> {
  (problem, changes) = stepwise(steps, formulas)
  gather(problem, changes, max_size)
}

fn outline(waves: [Wave]) -> Text {
  waves.map(wave => wave.map(change => change.setting).join(" ")).join(" | ")
}

test "changes that can't interfere share a wave, up to its size" {
  steps = [("a", 1), ("b", 1), ("c", 1)]
  expect outline(gathered(steps, ["a + b + c <= 3"])) == "a b c"

  small = gathered(steps, [], 2)
  expect outline(small) == "a b | c"
  expect small[0][0].wait is none and small[1][0].wait == :wave_full
}

test "a change waits for a rule, and a later one can pass it" {
  waves = gathered([("a", 1), ("b", 1), ("c", 1)], ["c < 5", "a >= b"])
  expect outline(waves) == "a c | b"
  expect waves[1][0].wait == :rule(Conflict { rule: "rule 1", along_with: [] })
}

test "changes that are safe alone, and all together, may still not share a wave" {
  waves = gathered([("a", 1), ("b", 1), ("c", 1)], ["b + c <= 1 + a"])
  expect outline(waves) == "a b | c"
  expect waves[1][0].wait == :rule(Conflict { rule: "rule 0", along_with: ["b"] })
}

test "of the changes that a wait could be along with, the earliest are named" {
  names = List.filled_by(13, i => "s{i}")
  total = names.join(" + ")
  steps = names + ["last"]
  waves = gathered(
    steps.map(name => (name[..], 1)),
    ["last == 1 implies {total} < 10 or {total} == 13"],
    16,
  )
  expect waves[1][0].wait is some(:rule(conflict)) and conflict.along_with == names[..10]
}

test "of several rules that force a wait, the one that reads the fewest settings is named" {
  var formulas = ["a >= b", "a >= b + c - c", "a + c + d >= b"]
  smallest = each(0..3)
  formulas.swap(0, smallest)
  waves = gathered([("a", 1), ("b", 1), ("c", 1), ("d", 1)], formulas)
  expect waves[1][0].wait == :rule(Conflict { rule: "rule {smallest}", along_with: [] })
}

test "a rule is named even if the wave before is full too" {
  waves = gathered([("a", 1), ("b", 1)], ["a >= b"], 1)
  expect waves[1][0].wait is some(:rule(_))
}

test "a setting's changes stay in order, and all but the last are temporary" {
  waves = gathered([("a", 5), ("a", 1), ("b", 1)], [])
  expect outline(waves) == "a b | a"
  expect waves[0].map(change => change.is_temporary) == [true, false]
  expect waves[1][0].wait == :same_setting and not waves[1][0].is_temporary
}

test "a change moves up once a later one has cleared its way" {
  // c has to follow b until d has come first.
  waves = gathered([("a", 1), ("b", 1), ("c", 1), ("d", 1)], ["a >= b", "c <= b + d"])
  expect outline(waves) == "a d | b c"
}

test "no changes need no waves" { expect gathered([], []).is_empty() }

// Each setting is named for its duration, as in a20, and goes from 0 to 1.
fn settled(draft: Str, formulas: [Str] = []) -> List<Wave> {
  var problem = empty(), durations = Durations(), waves = List<Wave>()
  for wave in draft.split('|') {
    waves.push(wave.words().map(setting => Change { setting, from: :number(0), to: :number(1) }))
    for setting in wave.words() {
      add_number(edit problem, setting, 0, 1, Range { low: 0, high: 1 })
      durations[setting] = setting[1..].to_int() else panic("it has no duration")
    }
  }

  for formula in formulas { add_rule(edit problem, formula) }
  settle(problem, waves, 3, durations)
}

test "a change of a draft stays behind only if moving it would add time" {
  waves = settled("a1 | b20 c20 d1")
  expect outline(waves) == "a1 d1 | b20 c20"
  expect waves[1].all(change => change.wait == :saves_time)

  // The first wave gets slower by as much as the second gets quicker.
  expect outline(settled("a5 | b20 c5", ["c5 <= a5"])) == "a5 b20 | c5"
  expect outline(settled("a5 | b20 c6", ["c6 <= a5"])) == "a5 | b20 c6"
}

test "a slow change skips the waves that are too quick for it" {
  formulas = ["a1 >= b20", "b20 >= c20", "d20 <= 1 + a1"]
  expect outline(settled("a1 | b20 | c20 d20", formulas)) == "a1 | b20 d20 | c20"
}

test "a full wave is named before the time that's saved" {
  expect settled("a1 b1 c1 | d20 e20")[1][0].wait == :wave_full
}

// Each of 1,500 changes passes up to 200 waves. If each of those took the whole rule, this would go
// far past its time limit.
test "passing a wave costs little, however long the rule and however it's worded" {
  names = List.filled_by(1500, i => "s{i}")
  tests = names.map(name => "{name} == 0")
  formula = each(
    "ramp < 200 implies count({tests.join(", ")}) >= 1",
    "ramp < 200 implies {tests.join(" or ")}",
    "{names.join(" == 1 and ")} == 1 implies ramp == 200",
    "200 * ({names.join(" + ")}) <= 200 * 1499 + ramp",
  )

  ramp = List.filled_by(200, i => ("ramp", i + 1))
  waves = gathered(ramp + names.map(name => (name[..], 1)), [formula], 16)
  expect waves.size == 201 and waves[200].size == 1
}

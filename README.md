# safesteps
A Stet package that finds an order of small changes from one valid configuration to another, and keeps every rule true along the way. It adds temporary changes where direct ones are blocked, gathers the changes into small waves, and says why each one waits. Run a wave's changes in any order or all at once, and let them all finish before you begin the next.

Add it to a project with `stet add PATH_TO_THIS_FOLDER ops/safesteps`. This program swaps two ports:

```stet
import ops/safesteps { Permit, Problem, Range, Rule, plan }

fn main() {
  ports = Permit.range(Range { low: 80, high: 82 })
  problem = Problem {
    start: Map.of_pairs([("web", :number(80)), ("api", :number(81))]),
    target: Map.of_pairs([("web", :number(81)), ("api", :number(80))]),
    permits: Map.of_pairs([("web", ports), ("api", ports)]),
    rules: [Rule("ports don't clash", "web != api")],
  }

  Console.print("{plan(problem)}")
}
```
```text
wave 1
  web: 80 -> 82 (temporary)
wave 2
  api: 81 -> 80, waits for "ports don't clash"
wave 3
  web: 82 -> 81, waits for "ports don't clash"
```
demo/main.stet plans a rolling upgrade. Try it with `stet run demo/main.stet`.

## The problem
`start` and `target` give a value to the same settings. A setting's values are all `:number(80)`, all `:word("blue")` or all `:flag(true)`. For something that's added or removed, use a word such as `absent`.

| Permit | The setting may change |
|-|-|
| `:one_of([a, b])` | to a listed value, from any. List the target too. |
| `:moves([(a, b), (b, c)])` | from a to b and from b to c, but not back. |
| `:range(Range { low, high, max_step })` | between numbers in the range, by at most `max_step`, which by default is the largest Int. |
| none | not at all. |

`Rule(name, formula)` makes a rule. Formulas have these parts, with the loosest binding first:

| Part | Example |
|-|-|
| `implies`, `or`, `and`, `not` | `app == 'v2' implies schema >= 2 and not frozen` |
| `==` `!=` `<` `<=` `>` `>=`, which chain | `9 <= blue + green <= 11` |
| `+` `-`, and then `*`, on whole numbers | `2 * large + small <= quota` |
| `count(…)`: how many conditions hold | `count(a == 'up', b == 'up', c == 'up') >= 2` |
| `distinct(…)`: no two are equal | `distinct(web, api, admin)` |

A word goes in single or double quotes, and doubles that quote to contain it, as in `'it''s'`. A `Value` prints as a formula would write it. A name has ASCII letters, digits, `_` and `.`, doesn't begin with a digit, and isn't `and`, `or`, `not`, `implies`, `true` or `false`. Any other name goes in backticks, as in `` `web-1` ``.

Every word in a formula has to be known, since a misspelt one would switch its rule off. It's known if it's a value of any setting in the start, the target or the permits, or is listed in the option `known_words`. Spelling and case must match. A wrong word that's known from elsewhere isn't caught, such as another setting's value, and numbers and custom rules aren't checked in this way.

For any other rule, write `Rule.custom(name, settings, holds)`, where `holds` is a named function from those settings' values, as a `[Value]`, to a Bool. It has to answer for any mix of their values, even one that other rules forbid. A formula guides the search better.

## The answer
`plan(problem).waves` is a list of waves, each a list of changes. A change has a `setting`, `from`, `to`, `is_temporary`, and after the first wave a `wait`:

| Wait | The change isn't in the wave before, because |
|-|-|
| `:same_setting` | that wave changes the same setting. |
| `:rule(Conflict { rule, along_with })` | the rule would break once it had finished along with that wave's changes to just the settings in `along_with`, which may be none. |
| `:wave_full` | that wave is full, and no rule is in the way. |
| `:saves_time` | none of those applies, but moving just this change there would make the plan take longer. Only a plan for the least time or a way back has this. |

If the plan's `is_known_shortest` is true, no plan has fewer changes. That's usual for small problems. Any other plan may have a temporary change that another order would avoid.

A wave lasts as long as its slowest change, and the plan's `time` is the sum over its waves. If `is_known_quickest` is true, no plan within `max_wave_size` takes less. With the default goal it's always false.

| `plan` fails with | When |
|-|-|
| `BadRule` | a formula names an unknown setting, mixes kinds, could overflow or has an unknown word (the first is named), or two rules share a name. `Rule(…)` fails with it too, for a formula that it can't read. |
| `BadProblem` | the settings or permits don't fit together, either end breaks a rule, or a duration is out of range or is for an unknown setting. |
| `NoPlan.no_route(setting)` | a permit can't take its setting to the target. |
| `NoPlan.impossible(obstacles)` | every way breaks a rule. Each obstacle names a setting, and a rule that held it back. |
| `NoPlan.gave_up(obstacles)` | the search stopped at its limit. There may still be a plan. |

## Options and size
`plan(problem, Options { max_wave_size: 4, max_effort: 5_000_000_000 })` changes the defaults.
- `max_wave_size` is from 1 to 16, and 8 by default. A formula is first given bounds, which often show in one pass that it holds for every subset of a wave. Where they don't, the wave is split and they're tried on each half. Where they never help, each extra change in a wave doubles the time to check a rule that reads them all.
- `max_effort` limits the search, but not the gathering and checking of waves. At the default of 1,000,000,000, a hopeless search takes some 2 to 15 seconds, and up to about 400 MB besides a few copies of the problem. A formula is charged by its length, except that a sum or a `count` of 64 or more terms is only charged for those that a change affects. A custom rule is only charged by the settings that it reads, so a slow function makes the search slow.
- With the default goal, raising `max_effort` never costs you a plan that the default effort finds. The default is tried first, and then four times as much each time that the search gives up, up to your limit. The search for the fewest changes gets longer too, though no more once the limit is past 20,000,000,000. That can add some 1 to 10 seconds and 400 MB to an easy request.
- **A search that finds nothing may use all of its effort, at up to about 400 MB for each 1,000,000,000.** That's 4 GB at 10^10 and 400 GB at 10^12, and nothing else limits the memory, so the program may run out. The tries on the way there can take as long again as the last, or a little more.
- `known_words` lists further words that formulas may have, so that a rule can be reused between migrations. There are none by default. Listing a word permits no change to it, and one that nothing uses does no harm.
- `durations` says how long one change to a setting takes, as in `Map.of_pairs([("db", 20)])`. Each is from 1 to 1,000,000, in a unit of your choosing, and is 1 by default.
- `goal` is `:fewest_changes` by default, and durations then only affect the plan's `time`. The other goal is `:least_time`, which has its own section below.

Settings that share no rule are searched separately. Each part gets a short search from both ends for the fewest changes, and then, if need be, a search from both ends that follows what blocks a change. If that's held up for long, it moves settings aside one after another without weighing the choices, which handles thousands but may take more changes than are needed.

A long range is sampled. The sample has strides of every scale, each number that's written in a formula that reads the setting, and the numbers one above and one below it, wherever the permit allows that change. Other spare values may be missed, such as the result of `90 * 100`, another setting's value, or one that a custom rule needs. The search then gives up, and listing the values with `one_of` helps.

These times are from bench/:

| Problem | Settings | Changes | Time |
|-|-:|-:|-:|
| 100,000 separate services | 200,000 | 200,000 | 2 s |
| A rolling upgrade of 1,000 servers under one capacity rule | 4,000 | 8,000 | 1 s |
| 100 swaps that share one spare address | 200 | 300 | 2 s |
| 480 machines regrouped among 40 hosts that are four fifths full, with a capacity rule each | 480 | 468 | 1 s |
| The same with 720 machines | 720 | 702 | 2 s |
| 500 machines that each move to the next of 40 roomy hosts | 500 | 500 | 1 s |
| A tree of 5,000 services that restart while their database migrates | 5,001 | 10,002 | 1 s |
| Traffic that's drained in 1,000 steps while 5,000 servers stop | 5,001 | 6,000 | 2 s |

These are still slow, since gathering and checking waves can take time that grows with the square of one part's size, and `max_effort` doesn't limit it:
- Rules that read thousands of settings, since the final check of each wait reads the whole rule. 2,000 machines regrouped among 40 hosts take 15 s.
- Rules that bounds can't settle, which are tried on every subset of a wave. Those are custom rules, `distinct` of sums, products or counts, and formulas that only hold because their parts move together or skip a value. 2,000 changes under one custom rule that reads them all take over 20 s.
- Long series of steps, since each other change in the part may have to pass every one. Four settings that share a rule and move in 8,000 steps each take 30 s, and draining traffic in 5,000 steps while 5,000 servers stop takes 10 s.

These still give up with the default effort, even where there is a plan:
- Mazes. With 40 settings tangled in 400 random rules, the search usually does.
- Huge placements, such as 4,000 machines regrouped among 40 hosts.
- Some 3,000 settings that all have to step aside for one change, under one long `and` or a rule each, or 600 pools of 100 values under one `and`. A sum or a `count` goes further.
- Many settings that have to step aside, where no one of them alone brings the rule any closer to holding. That's so under one custom rule, or under `count(a0 or b0, …, a19 or b19) == 0`. It helps to write a rule for each, or to join them with `and`.
- A spare that a long range's sample misses, as above.

## The least time
With `Options { goal: :least_time }`, a plan may use other spares, make more temporary changes and hold a change back. It starts from the default goal's plan, so it's never slower than that, and only has more changes if it's quicker. Looking for a quicker one may spend `max_effort` once more, and if that runs out, you get the best so far. The result is then gathered and checked again, so what's slow above takes twice as long.

If the permits allow at most 1,000 configurations in all, and the rules are a line or so each, the default effort finds the quickest plan, with the fewest changes among the quickest. With a few thousand it often does too. A larger problem gets the best of several rewrites:
- Its small parts are planned exactly, and a quick setting steps aside in place of a slow one.
- Jobs, such as a swap or one server's upgrade, are reordered so that slow changes share waves.
- Temporary changes are shared out among all the spares, and long chains are cut with further ones.
- Small random changes are tried, such as adding capacity for a while. They're the same on every run.

These times are from bench/, where a slow change takes 30 and any other 1:

| Problem | The plan's time | Time to find it |
|-|-:|-:|
| 200 addresses that each move on by one, with ten spares | 26 | 3 s |
| The same with every tenth slow | 118 | 4 s |
| The same with 2,000, and none slow | 251 | 10 s |
| The upgrade of 1,000 servers, with every fifth slow to install | 2,856 | 1 s |
| 480 machines regrouped, with every seventh slow | 320 | 4 s |
| 1,000 servers replaced by new ones in waves of 16, with durations from 1 to 53 | 3,644 | 2 s |

Larger plans fall short in these ways:
- They're only marked quickest if they take no longer than the direct changes would need with no rules, or than one small part needs alone. So a plan that needs temporary changes is often the quickest without being marked.
- Where durations are all different and changes depend on each other, waves mix slow and quick changes. Such plans took some 8% to 60% longer than the same changes would with no rules, and it isn't known how much of that could be saved.
- Spares and chains are only recognized where settings take turns at the same values, as with addresses. Other savings are left to the random changes, and are often missed. Examples are a halfway step under `a < b < c`, the quickest of many settings that could lend room, and fewer steps for a slow setting in a long range.
- A few slow changes scattered through chains of different lengths may fill more waves than they need to.
- One pass over a very large problem, or over long rules, costs much of the effort, so few rewrites are tried.

## The way back
If a wave goes badly, stop and ask for the way back to your start. Give `way_back` the plan, the problem and options that it was made with, and the number of its waves that have finished. You may also list the settings whose changes in the next wave have finished, and its other changes are taken never to have happened. With `Options` and `way_back` imported too, this goes back from the port swap above, once its first wave and then `api` have finished:

```stet
options = Options {}
found = plan(problem, options)
Console.print("{way_back(found, problem, options, 1, ["api"])}")
```
```text
wave 1
  api: 80 -> 81
wave 2
  web: 82 -> 80, waits for "ports don't clash"
```
The answer is a plan like any other, from where you are now to your start. It undoes each finished change, latest first, and takes no longer than they did. It groups them afresh, so a change that has no reason to wait is undone sooner. It's never marked shortest or quickest.

| `way_back` fails with | When |
|-|-|
| `CannotUndo { setting, from, to }` | that change has finished, and its permit doesn't allow the opposite one. |
| `BadProblem.bad_wave_count(count)` | the number of waves is below 0, or above the plan's. |
| `BadProblem.not_in_next_wave(setting)` | the next wave doesn't change a listed setting, or there is no next wave. |
| `BadProblem.does_not_follow(setting)` | a finished change doesn't follow on from the problem's start. |
| `BadProblem.unsafe_plan` or `.wave_too_large` | the finished changes break the problem's permits or rules, or `max_wave_size`, so the plan wasn't made with these. |
| `BadRule`, or another `BadProblem` | `plan` would refuse the problem or its durations. |

**Only permitted changes are undone.** So if you may want to go back, list the start in a `one_of`, and give `moves` both directions. You can also add those to the problem's permits when you ask. `CannotUndo` doesn't mean that nothing leads back: to look for new steps, call `plan` with where you are now as the start.

There's no search, so the time goes on gathering and checking waves. The way back takes a few milliseconds for the 200 addresses above, 1 s for the 100,000 services, and 2 s for the 720 machines. After an upgrade of 1,000 servers in waves of 16 it takes 0.2 s. What's listed above as slow to gather is as slow here.

## What's proved
All of this holds under both goals. It isn't proved that `plan` or `way_back` fails only when it should, that it never panics, or how long it runs.

A rule "holds" if its formula is true, with exact arithmetic, or if your custom function returns true. Evaluating a formula is proved (formula/meaning.stet), but reading its text is only tested.

**Every plan is checked before you get it,** by checks that are proved to let no bad one through (safety.stet and waits.stet). If a plan ever failed them, the call would panic.
- Every rule holds at the start, at the target, and while any wave is under way with any subset of its changes finished. That includes a plan with no waves.
- The plan ends exactly at the target.
- Each change is permitted, starts from the value that its setting has by then, and is the only one to that setting in its wave.
- Each change after the first wave has a `wait`, no change in the first has one, and each is true as the table of waits gives it. If a wait names a rule, every setting in `along_with` is needed to break it, and no rule that reads fewer settings forces the same wait.

**These are proved of `plan`,** and need no check.
- You never get a plan if a formula has a word that's neither in the problem nor in `known_words`, or if a duration is out of range or is for an unknown setting.
- Whenever the default goal gives a plan, the least time doesn't fail, its plan takes no longer, and it has more changes only if it's quicker (proved.stet).
- With the default goal, if the default effort gives a plan, `plan` doesn't fail with a greater one (proved.stet). That it doesn't run out of time or memory first is only tested.
- A plan's `time` is the sum of each wave's slowest change.
- With the default goal, durations make no difference to the waves or their waits.
- No wave is empty, or has more than `max_wave_size` changes.
- A change is marked temporary exactly if a later wave changes the same setting.

**The marks `is_known_shortest` and `is_known_quickest` are only tested.** Just two more things are proved of the search, and both are about its inner steps, not about what `plan` returns. It doesn't call its result the shortest if it had to fall back on following what blocks a change. And once it has recorded that its two ends met, running out of effort doesn't lose that result.

**These are proved of `way_back`.** That it retraces your own changes is only tested.
- Its answer begins exactly where the finished changes left you, ends exactly at your start, keeps every rule and permit, has true waits, and takes no longer than the finished changes did. All of that is checked on every call, as for any plan.
- Its `time`, the sizes of its waves and its temporary marks are right, as they are for `plan`. It's never marked shortest or quickest.
- You never get an answer if the number of waves is out of range, if the next wave doesn't change a listed setting, or if the finished changes aren't permitted or don't follow on from the start. Nor do you with an unknown word or a bad duration.
- If it fails with `CannotUndo`, a permit does forbid undoing some finished change. That it names the right one is only tested.

## What's only tested
- That a formula's text is read as this page says. 20,000 random formulas, with every part and kind of value, are compared with a plain model.
- That bad problems are refused and good ones accepted, and that no formula that's accepted mixes kinds or overflows.
- That a known word is accepted wherever it's known from, and that the first unknown one is named.
- That a plan is found and passes the checks, that `impossible` and `no_route` are true, and that a plan called shortest is. These are compared with a brute-force search on thousands of small problems, with numbers, words and flags, and on mazes of up to 8 settings or 30 values. The search tells configurations apart by 128-bit hashes, so a collision could in theory make it miss a plan, or a shorter one.
- That a plan called quickest is, that a small problem gets the quickest plan with the fewest changes, and that a plan for the least time is only called shortest if it is. These are compared with a brute-force search on thousands of small problems, with too little effort as well as enough.
- That larger problems get good plans for the least time (tests/time.tests and test/least_time.sh), and that a refused duration's setting is named.
- That the way back has just the opposites of the finished changes, with each setting's in reverse order, that it's found whenever those are permitted, and that `CannotUndo` names one that isn't. These are compared with a plain model, on some two thousand small problems, from every point at which their plans can stop.
- That a request for the way back is refused for the right reason, and that the way back from 200 addresses is found within 5 s (test/back.sh).
- That problems of up to 30 settings that are built around a known plan are never called impossible, and that a hard part doesn't hide a small one that has no plan.
- That an obstacle's rule can hold back its setting, on the same problems.
- That a long range's sample has the numbers at and next to those in its formulas, and that a search which only sampled a range gives up and doesn't say `impossible`.
- That services which stop and start around a migration get the fewest changes, in 100 random problems of up to 30 with several wordings of their rules.
- That more effort finds a plan or a shorter one that the default misses.
- That the running totals which the search and the gathering of waves keep for long formulas agree with them. The checks above don't use them.
- That plans and failures print as they should, and that a printed value is read back as itself.
- That the search stops at `max_effort`, however long the formulas, words and permits are (test/hopeless.sh).
- That easy requests are answered within 10 s, with many settings to move aside, waves of 16, long rules or a huge effort (the scripts in test/). Their memory was only measured by hand.
- That large problems are solved within the default effort and a minute, and the placements of 480 and 500 machines within 30 s (test/large.sh).

# safesteps
safesteps is a Stet package for operators who know the configuration that they have and the one that they want, but can't change everything at once. You give it both, along with the changes that you permit and the rules that must always hold. It finds an order of small changes that keeps every rule true along the way, and adds temporary changes where direct ones are blocked.

## Making a plan
Add the package to your project with `stet add PATH_TO_THIS_FOLDER ops/safesteps`. Then save this program as swap.stet, and run it with `stet run swap.stet`. It swaps two ports, which must never clash.

```stet
import ops/safesteps { Permit, Problem, Range, Rule, plan }

fn main() {
  ports = Permit.range(Range { low: 80, high: 82 })
  problem = Problem {
    start: Map.of_pairs([("web", :number(80)), ("api", :number(81))]),
    target: Map.of_pairs([("web", :number(81)), ("api", :number(80))]),
    permits: Map.of_pairs([("web", ports), ("api", ports)]),
    rules: [Rule("ports don't clash", "web != api")],
  }

  Console.print("{plan(problem)}")
}
```
```text
wave 1
  web: 80 -> 82 (temporary)
wave 2
  api: 81 -> 80, waits for "ports don't clash"
wave 3
  web: 82 -> 81, waits for "ports don't clash"
```
The plan gathers its changes into small waves, and says why each change waits. Run a wave's changes in any order or all at once, and let them all finish before you begin the next wave.

For a larger example, which plans a rolling upgrade, run `stet run demo/main.stet` in this folder.

## Going back
If a wave goes badly, stop and ask for the way back to your start. Give `way_back` the plan, the problem and options that it was made with, and the number of its waves that have finished. You may also list the settings whose changes in the next wave have finished, and that wave's other changes are taken never to have happened. This program goes back from the port swap, once its first wave and then `api` have finished.

```stet
import ops/safesteps { Options, Permit, Problem, Range, Rule, plan, way_back }

fn main() {
  ports = Permit.range(Range { low: 80, high: 82 })
  problem = Problem {
    start: Map.of_pairs([("web", :number(80)), ("api", :number(81))]),
    target: Map.of_pairs([("web", :number(81)), ("api", :number(80))]),
    permits: Map.of_pairs([("web", ports), ("api", ports)]),
    rules: [Rule("ports don't clash", "web != api")],
  }

  options = Options {}
  found = plan(problem, options)
  back = way_back(found, problem, options, 1, ["api"])
  Console.print("{back}")
}
```
```text
wave 1
  api: 80 -> 81
wave 2
  web: 82 -> 80, waits for "ports don't clash"
```
The way back is a plan like any other. It undoes each setting's finished changes, latest first. It groups them afresh, so a change that has no reason to wait may be undone ahead of another setting's later one.

**Only permitted changes are undone.** So if you may want to go back, permit the opposite of each change too, which you can still do when you ask. Otherwise `way_back` names a change that it can't undo, and looks for no new steps. Some may still lead back, and to find them you can call `plan` with where you are now as the start.

## What's proved
A plan can aim for the fewest changes, which is the default goal, or for the least time. What follows holds under both, unless it names one. A rule "holds" if its formula is true, with exact arithmetic, or if your own function returns true. A formula is proved to be evaluated in that way once its text has been read (formula/meaning.stet).

**Every plan, and every way back, is checked before you get it.** The checks are proved to let no bad one through (safety.stet and waits.stet), and if one ever failed them, the call would panic.
- Every rule holds at the start, at the target, and while any wave is under way with any subset of its changes finished. That includes a plan with no waves.
- A plan ends exactly at the target. A way back begins exactly where the finished changes left you, ends exactly at your start, and takes no longer than they did.
- Each change is permitted, starts from the value that its setting has by then, and is the only one to that setting in its wave.
- Each change after the first wave has a true reason to wait, and no change in the first has one. If the reason is a rule, every setting that's named with it is needed to break it, and no rule that reads fewer settings forces the same wait.

**These are proved of both calls,** and need no check.
- You never get an answer if a formula has an unknown word, or if a duration is out of range or is for an unknown setting.
- No wave is empty, or has more than `max_wave_size` changes.
- A change is marked temporary exactly if a later wave changes the same setting.
- The answer's `time` is the sum of each wave's slowest change.

**These are proved of `plan`** (proved.stet).
- Whenever the default goal gives a plan, the least time doesn't fail, its plan takes no longer, and it has more changes only if it's quicker.
- With the default goal, durations make no difference to the waves or their waits.
- With the default goal, if the default effort gives a plan, `plan` doesn't fail with a greater one.

**These are proved of `way_back`.**
- Its answer is never marked shortest or quickest.
- You never get an answer if the number of waves is out of range, if the next wave doesn't change a listed setting, or if the finished changes aren't permitted or don't follow on from the start.
- If it says that a change can't be undone, a permit does forbid undoing some finished change.

Two things are proved of the search's inner steps, but not of what `plan` returns. It doesn't call its result the shortest if it had to fall back on following what blocks a change. And once it has recorded that its two ends met, running out of effort doesn't lose that result.

## What's only tested
It isn't proved that either call fails only when it should, that it never panics, or how much time or memory it takes. The tests check the following.
- **Formulas.** Their text is read as this page says, in 20,000 random ones that are compared with a plain model. None that's accepted mixes kinds or overflows. The running totals that are kept for long ones agree with them, though the checks above don't use those.
- **Refusals.** Good requests are accepted, wherever their words are known from. Bad ones are refused for the right reason, which names the right word or setting.
- **Finding a plan.** One is found and passes the checks, `impossible` and `no_route` are true, and an obstacle's rule can hold back its setting. This is compared with a brute-force search on thousands of small problems, and on mazes of up to 8 settings or 30 values. Problems of up to 30 settings that are built around a known plan are never called impossible, and a hard part doesn't hide a small one that has no plan. The search tells configurations apart by 128-bit hashes, so a collision could in theory make it miss a plan, or a shorter one.
- **The marks `is_known_shortest` and `is_known_quickest`.** They're true, and a small problem gets the quickest plan if it asks for that. This is compared with a brute-force search too, with too little effort as well as enough.
- **Larger plans.** They're good ones for the least time, and services that stop and start around a migration get the fewest changes, in 100 random problems of up to 30. A long range is sampled as this page says. More effort finds a plan or a shorter one that the default misses.
- **The way back.** It has just the opposites of the finished changes, it's found whenever those are permitted, and otherwise it names one that isn't. This is compared with a plain model on some two thousand small problems, from every point at which their plans can stop.
- **Printing.** Plans and failures print as they should, a printed value is read back as itself, and this page's examples run as shown.
- **Speed** (the scripts in test/). The search stops at `max_effort`, however long the formulas, words and permits are. Large problems are solved with the default effort in a minute, and placements of 480 and 500 machines in 30 s. Easy requests take at most 10 s, even with many settings to move aside, waves of 16, long rules or a huge effort. The way back from 200 addresses takes at most 5 s. Memory was only measured by hand.

## Writing a problem
`start` and `target` give a value to the same settings. A setting's values are all `:number(80)`, all `:word("blue")` or all `:flag(true)`. For something that's added or removed, use a word such as `absent`.

| Permit | The setting may change |
|-|-|
| `:one_of([a, b])` | to a listed value, from any. List the target, and for a way back the start too. |
| `:moves([(a, b), (b, c)])` | from a to b and from b to c, but not back. |
| `:range(Range { low, high, max_step })` | between numbers in the range, by at most `max_step`, which by default is the largest Int. |
| none | not at all. |

`Rule(name, formula)` makes a rule. Formulas have these parts, with the loosest binding first:

| Part | Example |
|-|-|
| `implies`, `or`, `and`, `not` | `app == 'v2' implies schema >= 2 and not frozen` |
| `==` `!=` `<` `<=` `>` `>=`, which chain | `9 <= blue + green <= 11` |
| `+` `-`, and then `*`, on whole numbers | `2 * large + small <= quota` |
| `count(…)`: how many conditions hold | `count(a == 'up', b == 'up', c == 'up') >= 2` |
| `distinct(…)`: no two are equal | `distinct(web, api, admin)` |

A word goes in single or double quotes, and doubles that quote to contain it, as in `'it''s'`. A `Value` prints as a formula would write it. A name has ASCII letters, digits, `_` and `.`, doesn't begin with a digit, and isn't `and`, `or`, `not`, `implies`, `true` or `false`. Any other name goes in backticks, as in `` `web-1` ``.

A misspelt word would switch its rule off, so a word only counts as known if it's a value of any setting in the start, the target or the permits, or is listed in `known_words`. Spelling and case must match. A wrong word that's known from elsewhere isn't caught, such as another setting's value, and numbers and custom rules aren't checked in this way.

For any other rule, write `Rule.custom(name, settings, holds)`, where `holds` is a named function from those settings' values, as a `[Value]`, to a Bool. It has to answer for any mix of their values, even one that other rules forbid. A formula guides the search better.

To change an option, write `plan(problem, Options { max_wave_size: 4 })`.

| Option | Default | What it does |
|-|-|-|
| `goal` | `:fewest_changes` | The other goal is `:least_time`, for which a plan may use other spare values, make more temporary changes and hold a change back. |
| `durations` | 1 each | It says how long one change to a setting takes, as in `Map.of_pairs([("db", 20)])`. Each is from 1 to 1,000,000, in a unit of your choosing. |
| `max_wave_size` | 8 | It's from 1 to 16. |
| `max_effort` | 1,000,000,000 | It limits the search, but not the gathering and checking of waves. |
| `known_words` | none | It lists further words that formulas may have, so that a rule can be reused. Listing a word permits no change to it, and one that nothing uses does no harm. |

## Reading the answer
A plan's `waves` is a list of waves, each a list of changes. A change has a `setting`, `from`, `to`, `is_temporary` and `wait`.

| Wait | The change isn't in the wave before, because |
|-|-|
| `:same_setting` | that wave changes the same setting. |
| `:rule(Conflict { rule, along_with })` | the rule would break once it had finished along with that wave's changes to just the settings in `along_with`, which may be none. |
| `:wave_full` | that wave is full, and no rule is in the way. |
| `:saves_time` | none of those applies, but moving just this change there would make the plan take longer. Only a plan for the least time has this, or a way back under either goal. |

If `is_known_shortest` is true, no plan has fewer changes. That's usual for small problems, and any other plan may have a temporary change that another order would avoid. If `is_known_quickest` is true, no plan within `max_wave_size` takes less time. With the default goal it's always false.

| The call | Fails with | When |
|-|-|-|
| either | `BadRule` | a formula names an unknown setting, mixes kinds, could overflow or has an unknown word (the first is named), or two rules share a name. `Rule(…)` fails with it too, for a formula that it can't read. |
| either | `BadProblem` | the settings or permits don't fit together, either end breaks a rule, or a duration is bad. |
| `plan` | `NoPlan.no_route(setting)` | a permit can't take its setting to the target. |
| `plan` | `NoPlan.impossible(obstacles)` | every way breaks a rule. Each obstacle names a setting, and a rule that held it back. |
| `plan` | `NoPlan.gave_up(obstacles)` | the search stopped at its limit. There may still be a plan. |
| `way_back` | `CannotUndo { setting, from, to }` | that change has finished, and its permit doesn't allow the opposite one. |
| `way_back` | `BadProblem.bad_wave_count(count)` | the number of waves is below 0, or above the plan's. |
| `way_back` | `BadProblem.not_in_next_wave(setting)` | the next wave doesn't change a listed setting, or there is no next wave. |
| `way_back` | `BadProblem.does_not_follow(setting)` | a finished change doesn't follow on from the problem's start. |
| `way_back` | `BadProblem.unsafe_plan` or `.wave_too_large` | the finished changes break the problem's permits or rules, or `max_wave_size`, so the plan wasn't made with these. |

## Limits
### The search
Settings that share no rule are searched separately. Each part gets a short search from both ends for the fewest changes, and then, if need be, a search that follows what blocks a change. If that's held up for long, it moves settings aside one after another without weighing the choices, which handles thousands but may take more changes than are needed.

On nearly full hosts, a plan can have several times the changes that it needs, and a raised effort can help. One for 30 machines had 193, where a raised effort found 27.

A range that's too long to try in full within the effort is sampled. The sample has strides of every scale, each number that's written in a formula that reads the setting, and the numbers one above and one below it, wherever the permit allows that change. It may miss other spare values, such as the result of `90 * 100`, another setting's value, or one that a custom rule needs. The search then gives up, and never calls the problem impossible on that ground. Listing the values with `one_of` helps.

With the default effort it also gives up on these, even where there is a plan:
- It usually gives up on a maze, such as 40 settings tangled in 400 random rules.
- It gives up on a huge placement, such as 4,000 machines regrouped among 40 hosts.
- It gives up where some 3,000 settings all have to step aside for one change, under one long `and` or a rule each, or 600 pools of 100 values under one `and`. A sum or a `count` goes further.
- It gives up where many settings have to step aside, and no one of them alone brings the rule any closer to holding. That's so under one custom rule, or under `count(a0 or b0, …, a19 or b19) == 0`. It helps to write a rule for each, or to join them with `and`.

### Effort
With the default effort, a hopeless search takes some 2 to 15 seconds. A formula is charged by its length, except that a sum or a `count` of 64 or more terms is only charged for those that a change affects. A custom rule is only charged by the settings that it reads, so a slow function makes the search slow.

If you raise `max_effort`, the default is tried first, and then four times as much each time that the search gives up, up to your limit. The earlier tries can take as long again as the last, or a little more. The search for the fewest changes gets longer too, though no more once the limit is past 20,000,000,000. That can add some 1 to 10 seconds and 400 MB to an easy request.

**A search that finds nothing may use all of its effort, at up to about 400 MB for each 1,000,000,000,** besides a few copies of the problem. That's 4 GB at 10^10 and 400 GB at 10^12, and nothing else limits the memory, so the program may run out.

### Gathering and checking waves
A formula is first given bounds, which often show in one pass that it holds for every subset of a wave. Where they don't, the wave is split and they're tried on each half. This work can grow with the square of one part's size, and it's all that a way back takes, since that needs no search. Three things make it slow:
- The final check of each wait reads the whole rule, which may have thousands of settings. Regrouping 2,000 machines among 40 hosts takes 15 s.
- A rule that bounds can't settle is tried on every subset, so each further change in a wave that it reads doubles the time. That's so of custom rules, `distinct` of sums, products or counts, and formulas that only hold because their parts move together or skip a value. 2,000 changes under one custom rule that reads them all take over 20 s.
- Each change in a part may have to pass every step of a long series. Four settings that share a rule and move in 8,000 steps each take 30 s, and draining traffic in 5,000 steps while 5,000 servers stop takes 10 s.

### The least time
This goal starts from the default goal's plan, and may spend `max_effort` once more on looking for a quicker one. If that runs out, you get the best so far. The result is gathered and checked again, so that work takes twice as long.

If the permits allow at most 1,000 configurations in all, and the rules are a line or so each, the default effort finds the quickest plan, with the fewest changes among the quickest. With a few thousand it often does too. A larger problem gets the best of several rewrites:
- Its small parts are planned exactly, and a quick setting steps aside in place of a slow one.
- Jobs, such as a swap or one server's upgrade, are reordered so that slow changes share waves.
- Temporary changes are shared out among all the spares, and long chains are cut with further ones.
- Small random changes are tried, such as adding capacity for a while. They're the same on every run.

Such plans fall short in these ways:
- They're only marked quickest if they take no longer than the direct changes would need with no rules, or than one small part needs alone. So a plan that needs temporary changes is often the quickest without being marked.
- Where durations are all different and changes depend on each other, waves mix slow and quick changes. Such plans took some 8% to 60% longer than the same changes would with no rules, and it isn't known how much of that could be saved.
- Spares and chains are only recognized where settings take turns at the same values, as with addresses. Other savings are left to the random changes, and are often missed. Examples are a halfway step under `a < b < c`, the quickest of many settings that could lend room, and fewer steps for a slow setting in a long range.
- A few slow changes scattered through chains of different lengths may fill more waves than they need to.
- One pass over a very large problem, or over long rules, costs much of the effort, so few rewrites are tried.

### Timings
These are from bench/.

| For the fewest changes | Settings | Changes | Time to find it |
|-|-:|-:|-:|
| 100,000 separate services | 200,000 | 200,000 | 2 s |
| A rolling upgrade of 1,000 servers under one capacity rule | 4,000 | 8,000 | 1 s |
| 100 swaps that share one spare address | 200 | 300 | 2 s |
| 480 machines regrouped among 40 hosts that are four fifths full, with a capacity rule each | 480 | 468 | 1 s |
| The same with 720 machines | 720 | 702 | 2 s |
| 500 machines that each move to the next of 40 roomy hosts | 500 | 500 | 1 s |
| A tree of 5,000 services that restart while their database migrates | 5,001 | 10,002 | 1 s |
| Traffic that's drained in 1,000 steps while 5,000 servers stop | 5,001 | 6,000 | 2 s |

| For the least time, where a slow change takes 30 and any other 1 | The plan's time | Time to find it |
|-|-:|-:|
| 200 addresses that each move on by one, with ten spares | 26 | 3 s |
| The same with every tenth slow | 118 | 4 s |
| The same with 2,000, and none slow | 251 | 10 s |
| The upgrade of 1,000 servers, with every fifth slow to install | 2,856 | 1 s |
| 480 machines regrouped, with every seventh slow | 320 | 4 s |
| 1,000 servers replaced by new ones in waves of 16, with durations from 1 to 53 | 3,644 | 2 s |

The way back takes a few milliseconds for the 200 addresses, 1 s for the 100,000 services, and 2 s for the 720 machines. After an upgrade of 1,000 servers in waves of 16 it takes 0.2 s.

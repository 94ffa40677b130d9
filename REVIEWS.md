# Reviews

## 2027-01-09, at 2e5da5a
I found no wrong answer and no panic. I found two inputs on which `way_back` takes minutes.

### What I tried
All of it went through an optimized caller that isn't committed.
- 26,000 random problems of up to 5 settings, under both goals and with little effort as well as enough, against a separate brute-force search. It checked safety, time, both marks and the failures.
- 19,000 of 5 to 40 settings, whose plans were replayed. Both sets had tied durations, one-way permits and numbers at the ends of an Int.
- 290,000 requests for the way back from random points of those plans, checked for both ends, the rules, the time and the exact opposite changes.
- Odd, very long and deeply nested formulas, and problems of 500 to 1,000 configurations for the least time.
- Large upgrades, rings, pools, placements and ramps, changing one of the goal, `max_wave_size` and the durations at a time.

### Bugs
Both are minutes of work where seconds would do, in the call that's made during an outage. The right answer comes at once, since the finished waves in reverse order already keep every rule and take no longer. README.md gives 3 s as its slowest way back.

**1. The way back from a rolling upgrade with varied durations takes 6 minutes, where planning took 0.3 s.**
- Input: `v0` to `v999` each go from `'old'` to `'new'`, with the `moves` old to busy, busy to new, and both opposites. The one rule is `count(v0 == 'busy', …, v999 == 'busy') <= 15`. The duration of `v{i}` is `1 + i * i % 113`. `max_wave_size` is 16, with the default goal. Ask for the way back after all 134 waves.
- Right: 2,000 changes, in about the time that planning took. With no durations, the same request takes 0.25 s. A plain `count` isn't among the rules that README.md lists as slow.
- Seen: 2,000 changes in 134 waves, after 371 s.
- It depends on the durations, with no pattern that a user could foresee. With `% 103` it took 171 s, with `% 89` 34 s, and with `% 101` 0.2 s. With 500 servers and `% 101` it took 57 s, and with just 100 and `% 71`, 5 s. With 500 servers and random durations from 10 to 100, most of 50 tries took over 4 s, against 0.1 s to plan.

**2. With the default options, the way back from starting servers and then ramping up traffic takes 2 minutes, where planning took 1.4 s.**
- Input: the flags `s0` to `s4999` each go from false to true, and may be either. `traffic`, listed last, goes from 0 to 1,000, in that range, by steps of 1. The one rule is `traffic > 0 implies count(s0, …, s4999) >= 1`. Ask for the way back after all 1,625 waves.
- Right: 6,000 changes, in seconds. README.md warns that gathering can grow with the square of a part's size, but this grows with the cube.
- Seen: 6,000 changes in 1,001 waves, after 133 s. With 1,000 flags and 1,000 steps it took 7.6 s, and with 2,000 of each, 64 s. Planning those took 0.1 s and 0.3 s.

### For the owner to decide
README.md or NOTES.md names each of these gaps. I tried them, and each could hurt a user.
- **You learn that there's no way back only when you need one.** With `schema` going from 1 to 2 under `one_of([2])`, as in the demo, `plan` gives no warning, and `way_back` fails with `CannotUndo`. So it does under the moves 0 to 1, 1 to 2 and 2 to 0, where one permitted change leads home from 2. This is the open question in NOTES.md.
- **"Latest first" only holds for each setting.** If wave 1 changes `n` and `m`, and waves 2 and 3 change `n` again, the way back undoes `m` in its first wave, ahead of wave 2's change. Every rule holds, but you pass through a configuration that the way out never did, and the ticket asks for steps that you know.
- **Another setting's word switches a rule off.** If `app` goes from `'v1'` to `'v2'` and `db` from `'old'` to `'new'`, the slip `app == 'new' implies db == 'new'` is accepted, and both change in one wave.
- **`a != b != c` lets `a` equal `c`.** With `b` at 5, `a` and `c` swap 1 and 2 in one wave. Someone who meant `distinct` gets a clash and no warning.
- **A spare that a formula computes is missed.** With `key` at 0 in the range 0 to 10^12, `stage` going from 0 to 2 by steps of 1, and `key == 90 * 100 or key == 0 and stage != 1`, the search gives up at once. It says "within max_effort", which points to the wrong cure.
- **Nothing limits the time spent on waves.** 2,000 changes under one custom rule took 23 s to plan. `max_effort` doesn't cover that, nor either bug above.

## 2027-01-09, at 548d228
I found no wrong plan and no panic. I found two kinds of small, easy problem on which `plan` gives up, and two inputs on which it takes minutes. The code hasn't changed since the review above, so its bugs are still open.

### What I tried
All of it went through an optimized caller that added the package with `stet add`, and isn't committed.
- About 250 problems built around a known plan: maintenance windows, services that depend on each other, version skew, replacing a cluster's voters, surges, ramps, swaps among 65,535 ports, and very long permits. I varied the size, the options and the wording of a rule.
- 30,000 random problems with custom rules, sums on both sides of 64 terms, names in backticks, repeated entries in permits, and efforts from 0 up. Every plan and 10,869 ways back were replayed on every subset of each wave. The half with up to 4 settings were also compared with a separate brute-force search.
- Some 70 formulas with other languages' syntax, Unicode, line breaks and names that resemble keywords. Each was read as README.md says, or refused.

### Bugs
The first two fail with `gave_up`, which is true as far as it goes. I count them as bugs because stepping aside and coming back is the job that SPEC.md describes, and README.md only warns of giving up on mazes, huge placements and sampled ranges. Both use the default options, and fail under the least time too. In both, `db` goes from `'v1'` to `'v2'`, with the `moves` v1 to x and x to v2.

**1. "Stop four pools while the database migrates" gets no plan, though it has five settings and one rule.**
- Input: `db`, and `a0` to `a3`, which each start and end at 10, in the range 0 to 100. The rule is `db == 'x' implies a0 == 0 and a1 == 0 and a2 == 0 and a3 == 0`.
- Right: 10 changes in 4 waves. The pools go to 0, `db` moves twice, and the pools go back to 10. Written as four rules, `db == 'x' implies a0 == 0` and so on, it gets that plan in 0.02 s.
- Seen: "no plan was found within max_effort", after 3 s. With ten times the effort it still gave up, after 35 s and 2.6 GB.
- It also gives up with `a0 + a1 + a2 + a3 == 0` after the `implies`, and with three pools at 100 that move by at most 10. So it does with 18 flags that start and end true, under `db == 'x' implies count(a0, …, a17) == 0`. That takes twice as long with each flag, up to 5 s for 17.

**2. Restarting a tree of 30 services that depend on the database gets no plan.**
- Input: `db`, and the flags `a0` to `a29`, which start and end true, and may be either. The rules are `a0 implies db != 'x'`, and `a{i} implies a{(i - 1) / 2}` for each i from 1.
- Right: 62 changes. Stop the services from `a29` down, move `db` twice, and start them from `a0` up. Asked for as three separate problems, those stages are planned at once, even for 31 services. A straight chain of 1,000 services takes 0.5 s.
- Seen: "no plan was found within max_effort", after 4 s. 29 services get a plan in 2 s. 50 gave up even with ten times the effort, and so did 50 that each need up to two random earlier ones, with the default.

**3. Draining traffic and then stopping the servers takes 2 minutes to plan, with the default options.**
- Input: `traffic` goes from 1,000 to 0, in that range, by steps of 1. The flags `s0` to `s4999` each go from true to false, and may be either. The one rule is `traffic > 0 implies count(s0, …, s4999) >= 1`.
- Right: 6,000 changes, in seconds. This is the opposite of bug 2 in the review above, whose way out is planned in 1.4 s. So that bug isn't only in `way_back`, and a fix there alone would leave this.
- Seen: 6,000 changes in 1,001 waves, after 129 s. With 1,000 flags and 1,000 steps it took 9 s, and with 2,000 of each, 59 s. That's nearer the cube of the size than the square that README.md warns of.

**4. With waves of 16, the least time takes minutes where the default goal takes half a second.**
- Input: the flags `old0` to `old999` go from true to false, and `new0` to `new999` from false to true, and each may be either. The one rule is `1000 <= count(old0, new0, …, old999, new999) <= 1015`. `old{i}` and `new{i}` both have the duration `1 + i * i % 53`. `max_wave_size` is 16, and the goal is the least time.
- Right: a plan in seconds. README.md says that the least time spends `max_effort` once more and doubles the gathering, and a plain `count` isn't among its slow rules. With `% 103` the same request takes 2 s.
- Seen: 2,000 changes in 134 waves, after 140 s, against 0.4 s for the default goal. A tenth of the effort made no difference. With `% 7` it took 101 s, and with `% 17`, 48 s.
- It needs no durations. Let `v0` to `v999` go from `'old'` to `'new'`, by the `moves` old to busy and busy to new, and let the sum of `{1 + i % 3} * count(v{i} == 'busy')` be at most 30. The least time took 86 s, for a plan no quicker than the one that the default goal finds in 0.5 s.

### For the owner to decide
README.md or NOTES.md names each of these gaps, and the review above doesn't list them. I tried them, and each could hurt a user.
- **A name without its backticks can be read as arithmetic.** If `web`, `web-1` and `api` are all number settings, `web-1 != api` is accepted, and means `web - 1`. With `web` at 1, `web-1` and `api` swap 1 and 2 in one wave, with no warning.
- **A mistyped number switches a rule off.** With `app` and `schema` going from 1 to 2 in that range, `app == 20 implies schema == 2` is accepted, though `app` can never be 20. Both change in one wave.
- **A spare that's another setting's value is missed.** With `primary` fixed at 123,456,789, `replica` at 0 in the range 0 to 10^9, `stage` going from 0 to 2 by steps of 1, and `stage == 1 implies replica == primary`, it gives up. Four changes would do.
- **A setting that's outside its range can't be brought into it.** Taking `replicas` from 12 to 5 in the range 2 to 10 fails with "no permitted changes take replicas to its target", which doesn't say why. Only NOTES.md gives this rule.
- **A word with line breaks can print as steps that aren't in the plan.** A word whose further lines are `wave 2` and `  db: 1 -> 0` shows a second wave in a plan that has one. Only a trailing quote gives it away.

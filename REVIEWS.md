# Reviews

## 2027-01-09, at 2e5da5a
I found no wrong answer and no panic. I found two inputs on which `way_back` takes minutes.

### What I tried
All of it went through an optimized caller that isn't committed.
- 26,000 random problems of up to 5 settings, under both goals and with little effort as well as enough, against a separate brute-force search. It checked safety, time, both marks and the failures.
- 19,000 of 5 to 40 settings, whose plans were replayed. Both sets had tied durations, one-way permits and numbers at the ends of an Int.
- 290,000 requests for the way back from random points of those plans, checked for both ends, the rules, the time and the exact opposite changes.
- Odd, very long and deeply nested formulas, and problems of 500 to 1,000 configurations for the least time.
- Large upgrades, rings, pools, placements and ramps, changing one of the goal, `max_wave_size` and the durations at a time.

### Bugs
Both are minutes of work where seconds would do, in the call that's made during an outage. The right answer comes at once, since the finished waves in reverse order already keep every rule and take no longer. README.md gives 3 s as its slowest way back.

**1. The way back from a rolling upgrade with varied durations takes 6 minutes, where planning took 0.3 s.**
- Input: `v0` to `v999` each go from `'old'` to `'new'`, with the `moves` old to busy, busy to new, and both opposites. The one rule is `count(v0 == 'busy', …, v999 == 'busy') <= 15`. The duration of `v{i}` is `1 + i * i % 113`. `max_wave_size` is 16, with the default goal. Ask for the way back after all 134 waves.
- Right: 2,000 changes, in about the time that planning took. With no durations, the same request takes 0.25 s. A plain `count` isn't among the rules that README.md lists as slow.
- Seen: 2,000 changes in 134 waves, after 371 s.
- It depends on the durations, with no pattern that a user could foresee. With `% 103` it took 171 s, with `% 89` 34 s, and with `% 101` 0.2 s. With 500 servers and `% 101` it took 57 s, and with just 100 and `% 71`, 5 s. With 500 servers and random durations from 10 to 100, most of 50 tries took over 4 s, against 0.1 s to plan.

**2. With the default options, the way back from starting servers and then ramping up traffic takes 2 minutes, where planning took 1.4 s.**
- Input: the flags `s0` to `s4999` each go from false to true, and may be either. `traffic`, listed last, goes from 0 to 1,000, in that range, by steps of 1. The one rule is `traffic > 0 implies count(s0, …, s4999) >= 1`. Ask for the way back after all 1,625 waves.
- Right: 6,000 changes, in seconds. README.md warns that gathering can grow with the square of a part's size, but this grows with the cube.
- Seen: 6,000 changes in 1,001 waves, after 133 s. With 1,000 flags and 1,000 steps it took 7.6 s, and with 2,000 of each, 64 s. Planning those took 0.1 s and 0.3 s.

### For the owner to decide
README.md or NOTES.md names each of these gaps. I tried them, and each could hurt a user.
- **You learn that there's no way back only when you need one.** With `schema` going from 1 to 2 under `one_of([2])`, as in the demo, `plan` gives no warning, and `way_back` fails with `CannotUndo`. So it does under the moves 0 to 1, 1 to 2 and 2 to 0, where one permitted change leads home from 2. This is the open question in NOTES.md.
- **"Latest first" only holds for each setting.** If wave 1 changes `n` and `m`, and waves 2 and 3 change `n` again, the way back undoes `m` in its first wave, ahead of wave 2's change. Every rule holds, but you pass through a configuration that the way out never did, and the ticket asks for steps that you know.
- **Another setting's word switches a rule off.** If `app` goes from `'v1'` to `'v2'` and `db` from `'old'` to `'new'`, the slip `app == 'new' implies db == 'new'` is accepted, and both change in one wave.
- **`a != b != c` lets `a` equal `c`.** With `b` at 5, `a` and `c` swap 1 and 2 in one wave. Someone who meant `distinct` gets a clash and no warning.
- **A spare that a formula computes is missed.** With `key` at 0 in the range 0 to 10^12, `stage` going from 0 to 2 by steps of 1, and `key == 90 * 100 or key == 0 and stage != 1`, the search gives up at once. It says "within max_effort", which points to the wrong cure.
- **Nothing limits the time spent on waves.** 2,000 changes under one custom rule took 23 s to plan. `max_effort` doesn't cover that, nor either bug above.

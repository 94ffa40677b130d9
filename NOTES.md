# Notes

## Open questions about the spec
None.

## Rules that must always hold
1. No configuration along the way breaks one of my rules, whichever changes of a wave have finished so far.
2. After the last wave I have exactly my target, with no temporary value left behind.
3. I'm only told to make changes that I permitted, each from the value that the setting has by then.
4. The reason given for a wait is true: the change really couldn't join the wave before it, or if it "waits to save time", it could, but the plan would then take longer.
5. I'm told that there is no plan only if there is none.
6. I never get a plan if one of my formulas has a word that's neither in my problem nor in my list.
7. Asking for the least time never costs me a plan, never gives me a slower one, and only gives me more changes if it's quicker.
8. The time that I'm told is the plan's real time, and I'm told that it's the quickest only if it is.
9. The way back begins exactly where my finished changes left me, and ends exactly at my start. It's a plan, so the rules above hold of it too, with my start as its target.
10. With the default goal, raising the effort above its default never costs me a plan.

## Other rules
- The same problem and options always give the same answer, on any machine. Listing the settings or rules in another order may give another plan.
- A rule that compares values of different kinds is refused, since it could never fail. If it has an unknown word too, as in `port != '80'`, or an unknown setting, the word isn't what's reported.
- A formula's parentheses nest at most 100 deep, and its numbers fit in an Int.
- A chain only compares neighbors, so `a != b != c` lets a equal c. `a implies b implies c` means `a implies (b implies c)`.
- `not not a` and `--x` need parentheses, as in `not (not a)`.
- A setting that starts outside its range can't change, so going from 0 to 5 in the range 2 to 10 has no route.
- A word or a name with a line break in it is printed as it is.
- A change is marked temporary whenever a later one replaces its value, even if it's a step on the straight way to the target.
- If several rules force a wait, the one that reads the fewest settings is named.
- A range too long to try in full within the effort is only sampled, and a search that finds nothing there gives up. It never calls the problem impossible on that ground.
- Rule 10 compares a raised effort with the default. Of two raised efforts, the greater may in rare cases give up where the other didn't.
- With the default goal and a raised effort, I get the default effort's changes unless fewer are found, or as few are shown to be the shortest.
- If several parts of a problem have no plan, the failure is about one of them. A part that's too hard never hides a permit with no route, or another part that the short search finds impossible.
- Durations are checked after the rest of the problem, and before any search. One for an unknown setting is refused in the same words as a permit for one. A setting that can't change may have a duration.
- If the least time finds nothing quicker, and nothing as quick with fewer changes, I get the default goal's waves.
- Where the default goal gives up on a problem of at most 1,000 configurations, the least time still searches it in full. If that finds no plan, I get the default goal's failure.
- Once a large plan is known to be the quickest, the search stops, even if one as quick has fewer changes.
- If a permit doesn't allow a finished change to be undone, the way back fails, names the change, and looks for no new steps. So it doesn't say that there is no plan.
- The way back is the same under both goals, and `max_effort` makes no difference to it. Its changes may wait to save time even with the default goal, or it could take longer than the finished changes did.
- For the way back, "latest first" is exact for each setting. A change is undone ahead of another setting's later one where nothing makes it wait, since by rule 4 every wait needs a true reason.
- A request for the way back is checked in this order: the problem and durations, the number of waves, the listed settings, the finished changes, and whether they may be undone. If several may not, the one that's named is from the latest wave that has any.
- Only a plan's finished changes are compared with the problem and options. The plan's own time, marks and waits are ignored.

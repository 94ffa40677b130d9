# Notes

## Open questions about the spec
None.

## Rules that must always hold
1. No configuration along the way breaks one of my rules, whichever changes of a wave have finished so far.
2. After the last wave I have exactly my target, with no temporary value left behind.
3. I'm only told to make changes that I permitted, each from the value that the setting has by then.
4. The reason given for a wait is true: the change really couldn't join the wave before it, or if it "waits to save time", it could, but the plan would then take longer.
5. I'm told that there is no plan only if there is none.
6. I never get a plan if one of my formulas has a word that's neither in my problem nor in my list.
7. Asking for the least time never costs me a plan, never gives me a slower one, and only gives me more changes if it's quicker.
8. The time that I'm told is the plan's real time, and I'm told that it's the quickest only if it is.
9. The way back begins exactly where my finished changes left me, and ends exactly at my start. It's a plan, so the rules above hold of it too, with my start as its target.
10. With the default goal, raising the effort above its default never costs me a plan. I get the default effort's changes unless fewer are found, or as few are shown to be the shortest. This only compares with the default: of two raised efforts, the greater may in rare cases give up where the other didn't.

## Other rules
- The same problem and options always give the same answer, on any machine. Listing the settings or rules in another order may give another plan.
- A formula's parentheses nest at most 100 deep, and its numbers fit in an Int. `not not a` and `--x` need parentheses, as in `not (not a)`.
- A chain only compares neighbors, so `a != b != c` lets a equal c. `a implies b implies c` means `a implies (b implies c)`.
- If a rule has an unknown word, and also mixes kinds, as in `port != '80'`, or names an unknown setting, the word isn't what's reported.
- A setting that starts outside its range can't change, so going from 0 to 5 in the range 2 to 10 has no route.
- A word or a name with a line break in it is printed as it is.
- A setting that can't change may have a duration. One for an unknown setting is refused in the same words as a permit for one.
- A request is checked in this order, before any search: the problem, and then its durations. For the way back, those are followed by the number of waves, the listed settings, the finished changes, and whether they may be undone. If several may not, the one that's named is from the latest wave that has any.
- If several parts of a problem have no plan, the failure is about one of them. A part that's too hard never hides a permit with no route, or another part that the short search finds impossible.
- If the least time finds nothing quicker, and nothing as quick with fewer changes, I get the default goal's waves. Once a large plan is known to be the quickest, the search stops, even if one as quick has fewer changes.
- Where the default goal gives up on a problem of at most 1,000 configurations, the least time still searches it in full. If that finds no plan, I get the default goal's failure.
- The way back ignores the goal and `max_effort`, and the plan's own time, marks and waits. Only the plan's finished changes are compared with the problem and options.

# Notes

## Open questions about the spec
- **How small is a small wave?** SPEC.md gives no number. A wave has at most 8 changes unless the caller picks another size, up to 16. Each extra change doubles the subsets to check.
- **What if no rule forces a wait?** A change also waits if the wave before it is full, or changes the same setting. The plan says so, and blames no rule.
- **What if the search would take too long?** Some problems need an astronomical search, so the caller sets a limit on effort. Reaching it is a different failure from "there is no plan".

## Rules that must always hold
1. No configuration along the way breaks one of my rules, whichever changes of a wave have finished so far.
2. After the last wave I have exactly my target, with no temporary value left behind.
3. I'm only told to make changes that I permitted, each from the value that the setting has by then.
4. The reason given for a wait is true: the change really couldn't join the wave before it.
5. I'm told that there is no plan only if there is none.

## Other rules
- The same problem and options always give the same answer, on any machine. Listing the settings or rules in another order may give another plan.
- A rule that compares values of different kinds is refused, since it could never fail. One that names a word that its setting never has is accepted, so that rules can be reused between migrations.
- A formula's parentheses nest at most 100 deep, and its numbers fit in an Int.
- A `not` or a leading `-` can't be doubled without parentheses: `not (not a)` is read, and `not not a` is refused.
- A setting that starts outside its range can't change.
- A change is marked temporary whenever a later one replaces its value, even if it's a step on the straight way to the target.
- If several rules force a wait, the one that reads the fewest settings is named.
- A range too long to try in full within the effort is only sampled, and a search that finds nothing there gives up. It never calls the problem impossible on that ground.
- If several parts of a problem have no plan, the failure is about one of them. A part that's too hard never hides a permit with no route, or another part that the short search finds impossible.

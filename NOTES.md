# Notes

## Open questions about the spec
- **How small is a small wave?** SPEC.md gives no number. A wave has at most 8 changes unless the caller picks another size, up to 16. Each extra change doubles the subsets to check.
- **What if no rule forces a wait?** A change also waits if the wave before it is full, or changes the same setting. The plan says so, and blames no rule.
- **What if the search would take too long?** Some problems need an astronomical search, so the caller sets a limit on effort. Reaching it is a different failure from "there is no plan".

## Rules that must always hold
1. No configuration along the way breaks one of my rules, whichever changes of a wave have finished so far.
2. After the last wave I have exactly my target, with no temporary value left behind.
3. I'm only told to make changes that I permitted, each from the value that the setting has by then.
4. The reason given for a wait is true: the change really couldn't join the wave before it.
5. I'm told that there is no plan only if there is none.

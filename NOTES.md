# Notes

## Open questions about the spec
- **Do two stylesheets compete?** The library takes one text, and finds the conflicts inside it. To compare several files, join them in the order in which the page loads them.
- **Is a cascade layer an enclosing condition?** Taken as yes. Rules in different layers aren't compared, since the layers would decide between them, and not just importance and order.
- **Is `red` set differently from `red !important`?** Taken as yes, since the merged class then overrides rules that used to override one of the old classes.
- **Does one bad declaration make its rule unparsable?** Taken as no. A browser drops just `*zoom: 1` and keeps the rule, so the rule is renamed, and just the declaration is located.

## Rules that must always hold
1. Only whole class names in selectors change, and only as my table says.
2. Every other byte of my stylesheet stays as it was.
3. No old class name stays behind in a selector, unless I'm told where.
4. A rule that can't be parsed is copied untouched, and I'm told where it is.
5. I hear of a conflict exactly when selectors that were different become identical, under the same conditions, and set a property differently.
6. The winner that I'm told of is the one that importance, and then order, picks.

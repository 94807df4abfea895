# Notes

## Open questions
- **Must values match for sections to fold?** SPEC.md names only connections and directions. Here the values have to match too, since a folded section shows one value for all its copies.
- **Do springs in a closed loop each count as an independent store?** Here they do, as is usual in a bond graph, since each can start with its own tension. So the count can be more than twice the number of masses.
- **Is a dependent store a conflict?** Here it isn't. It's marked in another way, and left out of the count.
- **Do waves set a force or a speed?** A model can say either, with `wave` or `motion`. It can also have a rigid `strut`. Masses, springs and dampers alone never conflict.

## Rules that must always hold
1. At each junction, exactly one link sets the shared speed or force, or the junction is marked as a conflict.
2. Simplifying never removes one of my components.
3. The graph moves as my bridge does, before and after it's simplified.
4. Sections fold together only when their connections and their directions both match, and no section is lost in a fold.
5. I'm shown a conflict only if my bridge's equations have no single solution, and then I'm always shown one.
6. The count of independent energy stores is the order of my bridge's equations.

## Other rules
- Everything moves along one axis, such as up and down.

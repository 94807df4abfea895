# Notes

## Open questions
1. Should pontoons that all ride on one `joint sea` fold? They don't, so 100 of them are all drawn. Folding them needs a sign for one link that stands for a link from each copy.
2. Should pontoons fold if their joints' lines are in different orders? Two with the same pair of unlike moorings fold only if the moorings are written in the same order. Sorting the joints would mend that, but would move some junctions and turn some half arrows in today's pictures.
3. Should `spring k b a` be measured from b? It's measured along the backbone, whichever end is written first, so that like sections fold. The other way would turn its half arrows.
4. Should two springs side by side count as two independent stores? They do, since each can start with its own stretch. Counting them as one spring would give a lower count.

## Rules that must always hold
1. At each junction, exactly one link sets the shared speed or force, or the junction is marked as a conflict.
2. Simplifying never removes one of my components.
3. The graph moves as my bridge does, before and after it's simplified.
4. Sections fold together only when their connections and their directions both match, and no section is lost in a fold.
5. I'm shown a conflict only if my bridge's equations have no single solution, and then I'm always shown one.
6. The count of independent energy stores is the order of my bridge's equations.
7. From the picture alone, I can tell which two symbols each link joins, and they're the ones in my bridge's graph.
8. As drawn, exactly one link sets each junction's shared quantity, or the junction is marked as a conflict.
9. A model that's over the limit on lines is refused before it can fill memory, and one within it is never refused for its size.

## Other rules
- Everything moves along one axis, such as up and down.
- A line ends with LF, CR LF or CR. A `#` begins a comment anywhere, even in a title. Names are unique, and made of letters, digits and `_`. Repeats count up from 0 or more, and don't nest. A `title` counts toward the limit on lines.
- A mass's, spring's or damper's value has to be above 0. Values never change the counts, but they have to match exactly for sections to fold. A caption rounds a value of 1,000 or more to three places of its unit, as in `2.346 MN/m`.
- A model is refused if it has no components, if a component joins a point to itself or acts only on anchors, or if a joint has no path to a mass, an anchor or a source.
- A component between two points is measured from the one that's earlier along the backbone, so its half arrows run from there. But if just one of the two is a joint with a wave or a motion, it's measured from that one.
- Anchors aren't drawn, since no power passes through them.
- Simplifying keeps a mass's own junction, and a junction whose two links both bring power in or both take it out.
- A mass's speed is set by a motion or a strut if one fixes it. Of masses that struts join, the first is the independent one.
- Springs in a closed loop each count as an independent store, so the count can be more than twice the number of masses.
- A dependent store isn't a conflict. It's marked in another way, and left out of the count. Masses, springs and dampers alone never conflict.
- When sources clash, the conflict is marked at one of their junctions, a strut's if there is one. The counts of stores are then called provisional.
- A section is a mass, the joints that it reaches before any earlier mass does, and their connections to the ground and to later sections.
- The folds are chosen to draw the fewest sections. Each takes all of the copies that follow it, and folds don't nest.
- A pattern of several sections can fold as one. A copy's links may reach no further than its own length, so pontoons that all hang from one shared joint don't fold. Give each its own joint.
- The counts cover the whole bridge, including the copies that a fold hides. `--text` never folds.
- With `--out`, the counts are also printed on standard error.
- `--out` is refused if it is the model's own file, by any name or as `- < FILE`. A model that comes through a pipe can't be traced to its file.

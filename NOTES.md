# Notes

## Open questions
None.

## Rules that must always hold
1. At each junction, in the graph and as it's drawn, exactly one link sets the shared speed or force, or the junction is marked as a conflict.
2. Simplifying never removes one of my components, and the graph moves as my bridge does, both before and after.
3. I'm shown a conflict just when my bridge's equations have no single solution.
4. The count of independent energy stores is the order of my bridge's equations.
5. From the picture alone, I can tell which two symbols each link joins. With each frame and labeled link multiplied out, they make my whole bridge's graph, with each pontoon on the right sea. So no section is lost in a fold, and sections fold together only when their connections and their directions both match.
6. A model that's over the limit on lines is refused before it can fill memory, and one within it is never refused for its size.
7. The figures from `--response` are my bridge's own. At every period, the forces at each point balance, the waves and motions supply just the power that the dampers lose, and a damper of 0 carries no force and loses no power.
8. I never get figures for a bridge with a conflict or a missing value. Nothing but those figures needs values.
9. An `--out` that ends in `.bridge` never changes or creates a file.

## Other rules

### Reading a model
- Reading stops at the end of the first line that shows a bad character, a bad `repeat` or a model over the limit. Those are reported ahead of any other mistake. A line is always read whole, however long it is.
- A line ends with LF, CR LF or CR. A `#` begins a comment anywhere, even in a title. The text has to be UTF-8, even in a comment, and the message for that has no line number.
- Names are unique, and made of letters, digits and `_`. A combining mark isn't a letter.
- Repeats count up from 0 or more, and don't nest. A `title` counts toward the limit on lines.
- A damper's value that isn't 0, but is too small to tell from it, such as `1e-999`, is refused.
- A model is refused if it has no components, if a component joins a point to itself or acts only on anchors, or if a joint has no path to a mass, an anchor or a source. A damper of 0 counts as a path there, and in finding sections and shared seas.

### The graph
- A component between two points is measured from the one that's earlier along the backbone, so its half arrows run from there. But if just one of the two is a joint with a wave or a motion, it's measured from that one.
- Simplifying keeps a mass's own junction, and a junction whose two links both bring power in or both take it out.
- No value but a damper's 0 changes the directions or the counts. A damper with no value is taken to be above 0.
- A mass's speed is set by a motion or a strut if one fixes it. Of masses that struts join, the first is the independent one.
- Springs in a closed loop each count as an independent store, so the count can be more than twice the number of masses.
- Masses, springs and dampers alone never conflict, unless only dampers of 0 hold a joint or a group of joints.
- When sources clash, the conflict is marked at one of their junctions, a strut's if there is one. For a joint that only dampers of 0 hold, it's marked at one of theirs, or at a wave's if one pushes that joint. The counts of stores are then called provisional.

### The picture
- A section is a mass, the joints that it reaches before any earlier mass does, and their connections to the ground and to later sections. In a picture, nothing is reached by way of a shared sea. A joint that several pontoons reach goes with the first.
- A shared sea is drawn in the water, just before its first pontoon and outside any frame. But if that would draw more pontoons, the sea is a part of its first pontoon's section.
- Values have to match exactly for sections to fold, though a caption rounds a value of 1,000 or more to three places of its unit, as in `2.346 MN/m`.
- A pattern of several sections can fold as one, but folds don't nest. A copy's links may reach no further than its own length, unless they lead to a shared sea. So pontoons that all hang from one joint with no `motion` don't fold.
- A copy may be longer than its pattern and its links call for, if that draws fewer sections.
- A joint between a pontoon and a shared sea is measured from the sea, except perhaps at the sea's first pontoon. That pontoon's half arrows then differ, so it stays out of the fold.
- If a copy has several connections to shared seas, each has a labeled link of its own.
- `--text` never folds.

### Saving
- With `--out`, the counts are also printed on standard error, even with `--response`.
- An `--out` that's the model's own file is refused with "would overwrite the model", even if its name ends in `.bridge`.
- The ending `.bridge` is matched in lower case, on the name as it's given. So `m.BRIDGE` is saved, and so is a link of another name that leads to a `.bridge` file.

### The response
- A period or a step has a digit on each side of its point, if it has one, so `.5` and `5.` are refused. So is `8.0000`, which has four places. A sweep of just one period is still printed as a sweep.
- Any other mistake in the model is reported ahead of a missing value. The conflict that's named is the first that `--text` lists.
- A period's largest travel, force and speed are taken over all of the components, even in a sweep. A sweep's `lost_W` adds up the dampers before any is rounded or taken for 0.

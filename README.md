# Floating Bridge Energy Graph

This program is for studying how energy moves through a floating bridge. You describe the bridge as masses joined by springs and dampers, and pushed by waves. The program draws its bond graph as an SVG picture, and can also work out how far it moves in those waves. Everything moves along one axis, such as up and down.

## What a bond graph is

A bond graph is a drawing of the paths that power can take between a system's components. Each line in it is a **link**, which carries one force and one speed. Their product is the power in that link.

A component is drawn as a letter. **I** is a mass, **C** is a spring and **R** is a damper. **Se** is a source of force, such as a wave, and **Sf** is a source of speed, such as a moving sea. Links meet at **junctions**, and each link has two marks.

- A **1** is a junction whose links all share one speed, and whose forces balance. A pontoon is one, since all that's fixed to it moves with it.
- A **0** is a junction whose links all share one force, and whose speeds balance. A spring between two pontoons is on one, since it pulls equally on both, and stretches at the difference of their speeds.
- The **half arrow** points the way in which power is counted as positive. Power can still flow the other way.
- The **stroke** is the short bar across one end of a link, and shows the direction of cause. The end with the stroke sets the link's speed, and the other end sets its force.

At each junction, exactly one link should set the speed or the force that's shared. If none does, or several do, the junction is a **conflict**, and is marked in red. The bridge's equations then have no single solution, as when a tide has to lift a pontoon that's bolted to the shore.

Masses and springs store energy. A mass that sets its own speed, or a spring that sets its own force, is an **independent store**, and is green. Their count is the order of the bridge's equations, which is how many numbers it takes to give its state. Any other mass or spring is a **dependent store**, and is amber. That isn't a conflict: its energy just follows from the rest, as with the second of two pontoons that are bolted together.

## A first example

The model in examples/pair.bridge has two pontoons of 1,200 tonnes, with a springy deck between them. A wave pushes one, and the water drags on the other.

    title Two pontoons
    mass   west 1.2e6
    mass   east 1.2e6
    spring deck west east 4e7
    damper drag east ground 3e5
    wave   swell west 8e5

From the top of this project, build the program and draw the model:

    stet build
    tmp/main examples/pair.bridge -o tmp/pair.svg

The second command prints `3 independent energy stores, 0 dependent, 0 conflicts`. Open tmp/pair.svg in a browser, and you'll see this:

![The bond graph of two pontoons](examples/pair.svg)

Each pontoon is a 1, and the deck's spring is on the 0 between them. That row is the bridge's **backbone**. The half arrows lead from the wave, through the deck, to the damper. The strokes say that each mass sets its pontoon's speed, and that the spring sets the force between them, so those are the three independent stores. Fixed points such as the ground aren't drawn, since no power passes through them.

A longer bridge is **folded**. A **section** is a pontoon with its joints and links, and sections that repeat are drawn just once, in a dashed frame that says how many copies there are. The counts of stores still cover the whole bridge. This is examples/fjord.bridge:

![Twelve pontoons, with the middle ten folded into one](examples/fjord.svg)

## How far you can trust it

Some things are proved, for every model that the program accepts. The graph has each of your components once. A junction in it is a conflict unless exactly one link sets what it shares. Sections fold together only if their connections and their directions match, and none is lost.

Other things are only tested, mostly on random bridges. The graph and the figures of motion are compared with a separate solution of Newton's laws, and the picture is read back and compared with the graph. Reading your model is only tested too, apart from the limit on its size. [The last section](#whats-proved-and-whats-tested) has the full lists.

The rest of this page gives the fine points.

## Options and exit codes

    tmp/main examples/jammed.bridge --unfolded > tmp/jammed.svg   # draws every section
    tmp/main examples/jammed.bridge --text                        # lists the junctions in words
    tmp/main examples/fjord.bridge --response 8                   # gives its motion in 8-second waves

The result goes to standard output, unless `-o` or `--out` names a file. A model named `-` is read from standard input.

The exit code is 0 even if a picture or a listing has conflicts. It's 1 for a mistake in the model or a response that's refused. It's 2 for a bad option, a file that can't be read or written, or an `--out` that's refused.

To keep your models safe, `--out` is refused if it's the model's own file under any name, or if its name ends in `.bridge`, whether or not that file exists. A pipe can't be traced to its file, so a piped model with another ending isn't protected: `cat m.txt | tmp/main - -o m.txt` replaces it.

## Writing a model

A model has a line for each point or component, and a `repeat` saves writing like ones out.

    title Five pontoons
    repeat 1 to 5
      mass   p{i} 1.2e6              # kg
      spring float{i} p{i} ground    # values are optional, except with --response
      wave   wave{i} p{i}
    end
    repeat 1 to 4
      spring deck{i} p{i} p{i+1} 4e7
    end

| Line | Meaning | Symbol |
|-|-|-|
| `mass NAME [kg]` | a point with inertia, such as a pontoon | I |
| `joint NAME` | a point with no mass | |
| `anchor NAME` | a fixed point, like the built-in `ground` | |
| `spring NAME POINT POINT [N/m]` | a spring | C |
| `damper NAME POINT POINT [N·s/m]` | a damper | R |
| `strut NAME POINT POINT` | a rigid connection | Sf |
| `wave NAME POINT [N]` | a force that pushes a point | Se |
| `motion NAME POINT [m/s]` | a speed that a point has to follow | Sf |
| `repeat FIRST to LAST` … `end` | copies of the lines between, with `{i}`, `{i+N}` and `{i-N}` filled in | |
| `title WORDS` | the picture's heading | |

A mass's or a spring's value has to be above 0. A damper's can also be 0, but not below it. A wave's or a motion's can be any number.

Declare a point before you use it. Masses are drawn from left to right in the order that you declare them. Pontoons with several unlike moorings fold only if those are written in the same order.

A model may have at most 1,000,000 lines once its repeats are written out. Blank lines, comments, `repeat` and `end` don't count. A larger one is a mistake, and the message names the line that takes it over the limit, or the `repeat` that it's in.

### Turning a damper off

A damper of 0 has no force in it, however its ends move. `0`, `0.0`, `0e5` and `-0` all mean the same, but a damper with no value isn't a damper of 0. It's still drawn and listed, and `--response` gives it a row, with the travel between its ends and `0` for its force and its power. So the runs with it and without it line up.

It holds nothing back, which can change the counts:
- A spring in series with it can't be stretched, so that's a dependent store.
- If only dampers of 0 hold a joint, nothing decides how the joint moves. That's marked as a conflict, and `--response` refuses it. To turn off two dampers in series, set just one of them to 0.

## Reading the picture

These rules hold in every picture, folded or not:
- Each link is one unbroken line. Each of its ends is within 30 pixels of the symbol that it joins, and nearer to that one than to any other.
- No link runs through a junction or a component that it doesn't join. Links may cross, and a crossing is never a connection. A long link runs level below the backbone, and turns up or down to its junctions.
- Captions don't run together, and no words are cut off, in Helvetica or Arial.
- The strokes at a junction don't touch, however many links it has. A busy junction is drawn larger to make room, and its size means nothing else.

A dashed frame stands for as many copies as its count says. A plain link into a frame goes to its first copy. One out of it comes from its last, and each earlier copy has a like link to the same place in the next.

A **shared sea** is a joint with a `motion`, which components join directly to two or more masses.
- The components between a pontoon and a shared sea are drawn with that pontoon.
- Like pontoons on the same sea fold. That sea is drawn once, outside their frame, and the link to it has a label such as `× 98`. That link stands for one from each copy.
- A sea that's inside a frame is repeated with it, as when each pair of pontoons has its own.
- There's one exception. If a row of like seas has an odd float, drawing each float with its pontoon can break up a fold. Where that would make the picture longer, the floats of that fold's seas are drawn beside each sea's first pontoon. With `--unfolded`, they never are.

## Motion in waves

`--response` prints CSV in place of the picture, with the bridge's steady motion once any start has died away. Every wave and motion swings as a cosine of one period, and all peak together. Its value is its peak force or speed, and a negative one swings the opposite way.

`--response 8` has a row for each component, in the model's order, under the heading `name,kind,travel_m,force_N,power_W`.
- **Travel** is the peak distance from the middle position. For a spring, a damper or a strut, it's that of one end relative to the other. For the rest, it's that of their point.
- **Force** is the peak force in the component. For a mass it's the net force, and for a motion it's what's needed to impose it.
- **Power** is the mean that a damper loses, or that a wave or a motion supplies, which can be negative. For the rest, it's 0.

`--response FIRST:LAST:STEP` sweeps through up to 10,000 periods:

    $ tmp/main examples/fjord.bridge --response 2:2.6:0.1
    period_s,mass,travel_m,part,force_N,lost_W
    2.000,p6,3.295e-1,deck2,3.101e6,9.126e5
    2.100,p6,4.798e-1,deck1,4.532e6,1.813e6
    2.200,p6,7.678e-1,deck1,7.595e6,4.340e6
    2.300,p6,1.187e0,west_ramp,1.246e7,9.700e6
    2.400,p6,1.033e0,west_ramp,1.167e7,6.869e6
    2.500,p6,7.012e-1,west_ramp,8.406e6,2.959e6
    2.600,p6,5.171e-1,west_ramp,6.509e6,1.507e6

Each row has the mass that travels furthest, the spring, damper or strut with the largest force, and all the dampers' power. Among figures that print alike, the earliest component wins. With no such component, both cells are empty.

Periods and steps are plain decimals from 0.001 to 100000, with at most three places. Figures have four significant digits, and one that's at or extremely near a half may round either way, so a force of 15.715 can print as `1.571e1`. A travel or a force under a billionth of that period's largest is printed as `0`, and so is a power under a billionth of the largest force times the largest speed. Those billionths are the *floors*. `--out` saves the CSV, `--unfolded` changes nothing in it, and `--text` can't be used with it.

### When it's refused

Nothing is printed or saved if a component other than a strut has no value, or if the bridge has a conflict. After those, the first period whose figures can't be trusted is refused. The message doesn't guess at the cause:

    no trustworthy figures at 8.000 s: a resonance, a spring or damper so stiff that it should be a strut, or values out of range

Values are read to about 16 digits, and the arithmetic has about 31. Two forces or positions that agree to 26 digits count as equal. A period has to pass three tests:
1. **It isn't on a resonance.** The bridge is solved again, with the frequency raised by one part in 10¹⁶. No travel or force may change, in size or phase, by over 10⁻⁵ of the largest, or by over a tenth of itself plus its floor. So an undamped spring is refused within about 2 parts in 10¹¹ of resonance. But a figure that's tiny beside the largest need only be steady to a tenth, so its later digits can be wrong at a resonance that's very faintly driven.
2. **It balances.** The forces at each point add up to within 10⁻¹³ of the largest force. The power supplied matches the power lost, to within a billionth of it plus the floor. This can fail if a loaded spring or damper stretches by under 10⁻¹⁹ of its ends' travel. Write that one as a strut.
3. **It's in range.** No figure overflows, which happens near 10³⁰⁸. No value, and no floor, is under about 10⁻³⁰⁸ unless it's truly 0.

An undamped resonance that no wave or motion excites isn't refused, as when an undriven pontoon is in tune, or even waves meet a rocking mode. It gets its answer, in which that mode takes no part. But a start in that mode would never die away.

## Which bridges are slow

### To draw

A bridge of 100,000 like pontoons takes about two seconds and 400 MB, wherever any odd ones are, or four seconds and 700 MB if half are stayed from a tower. Twice as many take about twice as long. A million lines on one sea take about five seconds and 1.2 GB.

The time can grow with the square of the bridge's size where a fold's copy has to be thousands of pontoons long. That happens in two ways:
- The deck has very long braces. 100,000 pontoons that are each braced to the 20,000th after it take under four seconds, and 333,000 braced to the 66,000th take 26.
- A like deck runs into a long, irregular stretch that comes twice. Such a bridge took under three seconds with 100,000 pontoons, and 21 with 400,000.

### To solve for `--response`

One period takes two or three seconds and 400 MB for a deck of 100,000 pontoons, whether on the ground, on one sea or stayed from one tower. Each further period takes under a second. A thousand periods for 100 pontoons take under a second in all.

Bridges that are joined crosswise in many places are slow, since the time can grow with the cube of their size. One period for a raft of 100 by 100 pontoons takes under two seconds, and for 200 by 200 it takes 14. With two springs for each pontoon strung at random along the deck, 1,000 pontoons take one second and 3,000 take 30.

## What's proved, and what's tested

The proofs start from the model as it was read, and hold whenever the program finishes. They stop short of what you see: the printed words and numbers, how a symbol looks, and where symbols and links go on the page are only tested.

These are proved:
- **Conflicts.** A junction is a conflict just when no link sets its shared quantity, or several do, and the conflict says which. A wave or a damper of 0 always sets the force, and a motion or a strut always sets the speed, so no conflict is hidden by turning one of them around. That the graph has a conflict just when your bridge does is only tested.
- **Components in the graph.** The finished graph has each of your components once, unchanged. That each is on the right junction, and that the graph is as simple as it can be, are only tested.
- **Shared seas.** Moving seas and floats to their places in the picture changes no junction's kind, and no link's ends, half arrow or direction of cause. Finding the shared seas, and choosing each float's pontoon, are only tested.
- **Folds.** Every section is in exactly one fold, or stands alone. With `--unfolded`, all stand alone. The copies in a fold match in their junctions, conflicts, kinds and values of component, half arrows and directions of cause. Their links lead to the same place in a section that's equally far ahead, or to the very same shared sea. A link from an earlier section is matched just by how far back that section is. Finding the folds, and joining a frame to its neighbors and its seas, are only tested.
- **Components in the picture.** With each frame multiplied by its count, the picture has as many components of each kind and value as the model. Each junction and component in the sections that are drawn has a symbol.
- **Stores.** The independent stores are the masses that set their speed and the springs that set their force. The other masses and springs are counted as dependent. That this count is the order of the bridge's equations is only tested.
- **Size.** No model of over 1,000,000 lines is accepted, with its repeats written out. That it's refused at the right line and before memory fills, and that a smaller one is never refused for its size, are only tested.
- **Room for links.** However many links meet the top or the bottom of a junction, the places for their ends are outside it, within 30 pixels of its edge and at least 20 pixels apart.
- **Saving.** Nothing is ever saved to an `--out` whose name ends in `.bridge`, and the program changes files in no other way. The exit code and the message are only tested.
- **Refusing a response.** `--response` gives no figures if a component other than a strut has no value, or if the graph has a conflict. Nothing is printed or saved before a refusal. Which periods are refused, which refusal comes first, and that a sound bridge gets its answer, are only tested.
- **Dampers of 0.** The force that's worked out for a damper of 0 is exactly 0, at any period. Its power, its travel, and that it has no effect on the other components, are only tested.
- **Sweeps.** A sweep's periods are exactly FIRST, FIRST + STEP and so on, for as long as they don't pass LAST. There are at most 10,000. Reading those three numbers, and giving each period its row, are only tested.

Two rules are checked on every call, and not proved, as "When it's refused" says. The forces balance on each part of the bridge that's free to move, and the waves and motions supply the power that the dampers lose. Points that struts join count as one part. The force in a strut or a motion is taken to be whatever balances its point, so that force is only tested.

The rest is only tested:
- The figures of `--response` are the bridge's own. Travels, forces and powers are compared with a separate solution of Newton's laws, on hundreds of random bridges. Resonances, parts that are in tune, very stiff springs, overflow, the floors and a sweep's choice of component are tried on examples.
- With dampers of 0, the other components' travels, forces and powers are worked out exactly as if those lines were deleted, on hundreds of random bridges. The conflicts, the count of stores and the pictures are checked on such bridges too.
- The graph behaves as the bridge does, before and after simplifying: every component has the same force and speed, signs included. There's a conflict just when the bridge's equations have no single solution. Otherwise the count of stores is their order, and the stores that are marked independent can start at any values. All of this is compared with a separate solution of Newton's laws, on thousands of random bridges of up to six points and hundreds of up to 40.
- The picture is the graph, and keeps the rules under "Reading the picture". The tests read the SVG of over a thousand random bridges, and of junctions with up to 60 links, and take each link to join the symbols nearest its ends. They compare each component's letter, value and mark with the bridge, and each junction's mark with its strokes. Then they multiply the frames and the labeled links out by their printed counts, and compare that with the whole graph, and with the heading's counts and warnings. The bridges include repeated patterns in which one copy differs in just one thing, and seas that are shared, repeated, overlapping or joined to each other.
- No other choice of folds draws fewer pontoons, given that a fold takes all of the copies that follow it. That's compared with a trial of every fold, on thousands of rows of unconnected masses and hundreds of braced ones.
- No bridge is drawn with more pontoons than if its shared seas were plain joints. Where the seas go is chosen from a few trials, so a bridge with seas of several sizes may not get the very fewest.
- `--out` never overwrites the model's file, whether that's named or redirected to standard input.
- The listing is the graph, on hundreds of random bridges.
- The command hands the finished graph to the reordering, that to the folding, and the folded copies to the drawing, unchanged.
- Models are read as "Writing a model" says, and the rest of the picture is drawn as this page says.
- The program finishes without a panic. Indexes and sums are checked at run time.
- Looking for folds takes little longer than drawing every section does, apart from the cases under "Which bridges are slow". The tests time a few decks of up to 100,000 pontoons, and ten random ones of 50,000.

To run the proofs and the tests, use `stet prove --thorough` and then `stet test --thorough --scripts`. A module's tests are beside it in src/, and the tests of the whole command are in src/command/, with a file for each topic. The scripts in test/ try the built program, mostly on large bridges.

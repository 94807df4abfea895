# Floating Bridge Energy Graph

Turns a model of masses, springs and dampers into a bond graph. It simplifies the junctions, works out which end of each link sets the force, and draws an SVG along the bridge's backbone. The picture marks conflicts, counts the independent energy stores, and shows repeated pontoons once.

![Twelve pontoons, with the middle ten folded into one](examples/fjord.svg)

## Running it

    stet build
    tmp/main examples/fjord.bridge -o tmp/fjord.svg
    tmp/main examples/jammed.bridge --unfolded > tmp/jammed.svg   # draws every section
    tmp/main examples/jammed.bridge --text                        # lists the junctions in words

A model named `-` is read from standard input. The exit code is 0 even if there are conflicts, 1 for a mistake in the model, and 2 for a bad option or a file that can't be read or written.

## Writing a model

    title Five pontoons
    repeat 1 to 5
      mass   p{i} 1.2e6              # kg
      spring float{i} p{i} ground    # values are optional
      wave   wave{i} p{i}
    end
    repeat 1 to 4
      spring deck{i} p{i} p{i+1} 4e7
    end

| Line | Meaning | Symbol |
|-|-|-|
| `mass NAME [kg]` | a point with inertia, such as a pontoon | I |
| `joint NAME` | a point with no mass | |
| `anchor NAME` | a fixed point, like the built-in `ground` | |
| `spring NAME POINT POINT [N/m]` | a spring | C |
| `damper NAME POINT POINT [N·s/m]` | a damper | R |
| `strut NAME POINT POINT` | a rigid connection | Sf |
| `wave NAME POINT [N]` | a force that pushes a point | Se |
| `motion NAME POINT [m/s]` | a speed that a point has to follow | Sf |
| `repeat FIRST to LAST` … `end` | copies of the lines between, with `{i}`, `{i+N}` and `{i-N}` filled in | |
| `title WORDS` | the picture's heading | |

Declare a point before you use it. Masses are drawn from left to right in the order that you declare them.

## What's proved, and what's tested

Proved, for every call that returns:
- A junction is recorded as a conflict if, and only if, the number of links that set its shared quantity isn't exactly one.
- Simplifying removes, adds and changes no component.
- Every section is in exactly one stretch of the folded bridge, and the copies in a stretch have equal descriptions: connections, directions, values and conflicts. Making those descriptions from the graph is only tested, and so is finding the folds that exist.

Only tested:
- The graph behaves as the bridge does, before and after simplifying. There's a conflict just when the bridge's equations have no single solution, and otherwise the count of stores is their order. All of this is compared with a separate solution of Newton's laws, on hundreds to thousands of small random bridges.
- Reading models, the listing and the picture, including that the links drawn at each junction agree with its mark.
- The program finishes without a panic. Indexes and sums are checked at run time. A bridge of 100,000 like pontoons takes about two seconds and 400 MB.

# Fewer Points on Every Icon

Icons that have been traced or combined end up with hundreds of needless points. `fewer` is a Stet
package that replaces them with a few lines and cubic curves, within an error that you choose.

Add it to your program with `stet add PATH/TO/THIS/FOLDER local/fewer`.

```stet
import local/fewer { Outline, Point }

fn main() {
  // A circle of 360 points, of which one has to stay where it is.
  var circle = Outline.polygon(List.filled_by(360, degrees => {
    angle = F64(degrees).to_radians()
    Point { x: 50.0 * angle.cos(), y: 50.0 * angle.sin() }
  }))

  circle.nodes[90].is_pinned = true

  for answer in fewer.simplify([circle], 0.05) {
    Console.print("kept nodes {answer.sources}")  // kept nodes [0, 90, 180, 270]
    if answer.worst is some(mark) { Console.print("worst error {mark.error.to_fixed(3)}") }
  }
}
```

The demo draws five icons before and after, with their corners, pins and worst errors, and a card
both without and with its straight sides kept:

    stet build demo/main.stet -o tmp/demo && tmp/demo > tmp/icons.svg

## What goes in and comes out
`simplify(outlines, allowed_error, corner_degrees = 35.0, straight_sides = none, decimals = none)`
returns a `Simplified` for each outline. It fails with a `Problem` if a number isn't finite or is
out of range. It uses no ports. It works on every idle core, and gives the same answers on any
number of them. `STET_CORES=1` keeps it to one.

An `Outline` is a list of nodes. A `Node` has a `point`, may be pinned, and has `handles` if the
edge to the next node is a curve. The last edge leads back to the first node, so you needn't repeat
that. `outline.edge(i)` gives an edge as a `Curve`.

| In a `Simplified` | What it is |
|-|-|
| `outline` | The new outline. Its nodes are some of the old ones. |
| `sources` | Each node's index in the old outline. |
| `corners` | The old indexes of the nodes where the outline turns by `corner_degrees` or more. |
| `worst` | The `sample` with the largest `error`, and the `nearest` place to it on its curve. It's none if the outline is unchanged. |
| `sides` | The old indexes of each straight side's `first` and `last` node, in order of the first. It's empty unless you ask for sides. |

The allowed error is in the units of your coordinates. For a traced bitmap, allow about a pixel.
With much less, the pixels' steps count as corners and stay.

## Corners in a tracing
Pixels can make a blunt corner look round, and a circle look blunt. So **among a tracing's steps, a
blunt turn is a corner only if both of its sides are straight.** For a tracing that follows the
pixels' edges, at an allowed error of 1 and the default `corner_degrees`:

- A polygon's corner is found, within 4 pixels of its tip, from a turn of **45 degrees** between
  sides of **30 pixels**. Above 135 degrees, the pixels themselves may cut the tip back farther.
- A circle has no corners from a radius of **16 pixels**.

Anything smaller can't always show whether it was round or pointed, so it may be taken for either.

## Corners in a drawing
Rounded or relative coordinates leave points that just miss each other. A handle within a tenth of
the allowed error of its node doesn't hide a corner. Nor does a node that repeats the start or a pin
that closely: the start or pin is the corner, and the copy goes if it can. Small details, shallow
notches between small discs, and other turns that are split between two nodes may not be corners.
NOTES.md has the exact rules.

## Keeping straight sides straight
The fewest curves may bow a side: a card with rounded corners can come back as just four of them.
To prevent that, say how long a side has to be, and how far its nodes and handles may stray from it:

```stet
wanted = fewer.Straightness { length: 4.0, tolerance: 0.002 }
answers = fewer.simplify(outlines, 0.05, straight_sides: wanted)
```

Each side then keeps its two ends and comes back as a line, cut only at pins and the start. A single
edge stays as it was. New curves meet a side without a kink, unless its end is a corner. Level and
upright sides are taken first, and then the longest. This may keep more nodes. NOTES.md has the
exact rules.

| Icon | Length | Tolerance |
|-|-|-|
| Drawn, on a canvas of 24 | 4, or just under its shortest side | 0.002 if it's rounded to three decimals, and 0 if it's exact |
| Traced, at an allowed error of 1 to 1.5 pixels | A third of its width | 0 for level and upright sides, or 1 pixel for slanted ones too |

**A flat enough arc counts as straight,** and comes back as one line or several. That happens from a
radius of about length² / (8 × tolerance), if the line is within the allowed error too. A traced
circle has level and upright runs of up to √(8 × radius) pixels, which count even at a tolerance of
0. If a curve comes back with flats, raise the length or lower the tolerance.

## Rounding the new handles
A new curve's handles come back with numbers like 19.10456970231175. For smaller files that you can
read, ask for 0 to 9 decimals, with straight sides or without:

```stet
answers = fewer.simplify(outlines, 0.05, decimals: 2)  // That number is now 19.1.
```

An x or y that a handle shares with its own node stays as it is, so level and upright handles stay
so. Nodes aren't rounded, and neither are edges that are left as they were. The allowed error and
the mark are of the rounded curves.

| Icon | Decimals |
|-|-|
| Drawn, on a canvas of 24, at an allowed error of 0.02 or more | 2 |
| Traced, in pixels | 1 |

On the icons of demo/load.stet, those about halve the coordinates' text, and cost no nodes.

**Too few decimals keep more nodes,** since a curve isn't used if rounding takes it beyond the
allowed error. With 0, the load's drawn icons keep twice as many. Rounding also turns a slanted
handle, and a short one most. The worst kink between two of the load's new curves is 3.3 degrees
with the numbers above, and 25 degrees with 0 decimals. Small tracings can get kinks of over 30
degrees at 1 decimal.

## How it works
1. The outline's *samples* are its nodes, and more points along its longer edges.
2. Its corners are found (src/joints.stet), with near misses put right (src/corners/near_misses.stet). They, the
   start and the pins cut it into runs. Any two nodes of a run are a candidate stretch.
   If sides are asked for, their ends cut it too, and a run on a side is one line (src/sides.stet).
3. Each of 16 SIMD lanes takes a candidate, and alternates between fitting a cubic and sliding the
   samples to their nearest places on it (src/fitting/batch.stet). A quick probe on 16 samples rules out
   most candidates first, but never one that starts or ends its run. If decimals are asked for, a
   curve that passes is rounded (src/rounding.stet), and has to pass again.
4. A shortest-path search picks the fewest stretches that pass (src/cover.stet). Up to 64 nodes are
   searched at once, and each waits only for the routes that it needs (src/search.stet).
5. The plain version measures the chosen curves again, a sample at a time and in double precision
   (src/plain.stet). If it refuses one, the search is repeated with only stretches that it accepts.

## Speed
These times are from a shared Intel Xeon with four cores and AVX-512. One core takes about 3.3 times
as long, and four with only AVX2 about 1.4 times.

demo/load.stet simplifies 200 different icons, with 178,000 nodes in all, in about 6.4 s and 10 MB.
demo/bench.stet's five icons each end up with 4 to 32 nodes:

| Nodes in the icon | Time |
|-|-|
| 300 to 650 | 1 to 9 ms |
| 1,100 to 2,500 | 4 to 90 ms |
| 4,600 to 10,000 | 0.02 to 1.3 s |

Time grows with the square of the number of nodes in a run. It grows with their cube if the allowed
error equals the tracing's noise, or is just below it. A traced heart of 3,000 nodes took 1.5 s at
0.6 pixels. An edge of 5,300 nodes that steps between two rows took 80 s at 1, and 0.006 s at 1.1.

Finding sides takes up to about 1 ms on one of the load's icons, and often saves more than that in
fitting. A tilted square of 20,000 lines takes 25 ms in all, with sides or without. The slow case is
thousands of nodes in a row that are nearly but not quite straight, where time grows with the square
of their number. With its sides bowed by 5 times the tolerance, that square takes 0.3 s, and with a
tolerance far above the allowed error, about 2 s. A ragged edge of 4,000 nodes, whose bumps are
just too high, takes up to about 1 s.

Asking for decimals takes about as long, unless they are too few for the allowed error. Then most
curves fail only after a full fit, and time grows with the cube of the nodes in a run. With 0, the
load's drawn icons take three times as long. A circle of radius 10 at an allowed error of 0.002
takes 0.6 s with 1,000 nodes and 3 minutes with 10,000, against 0.1 s and 7 s without asking.

Nine tenths of the time goes to fits, and most of those fail. They can't be cut short or estimated
without changing answers, since a fit that looks hopeless can still pass in a later round.

## What's proved and what's tested
An outline can't be open, since its type has no way to say so. Below, the *mark* is an answer's
`worst`, and a *new* edge is one that replaces several old ones.

**Proved,** for every input, with or without straight sides and decimals:
- `simplify` always ends, and never panics unless memory or the stack runs out. The proof doesn't
  say how long a call takes.
- It fails if, and only if, one of these is so:
  - A coordinate isn't finite.
  - The allowed error or a side's tolerance is negative or isn't finite.
  - A side's length isn't a finite number above 0.
  - `corner_degrees` isn't above 0 and at most 180, or `decimals` isn't from 0 to 9.
- The first node, every pinned node and every node in `corners` is kept.
- The result's nodes are original ones, in order, at exactly the same coordinates and pinned as they
  were. Each edge ends where the next begins, and the last leads back to the first.
- Every coordinate of the result's nodes and handles is finite.
- An edge between two neighbors that both stay is left exactly as it was.
- An outline comes back either with fewer nodes, or exactly as it was and with no mark. It never has
  more control points (nodes and handles) than the original.
- Every original node is a sample, and the other samples are points along the old edges, at equal
  steps of t.
- Each new edge, as it's returned, passes within the allowed error of every sample that it replaces.
- The mark is on the sample whose measured error is the largest. Its `nearest` is a point on that
  sample's new edge, and its `error` is the distance between the two.
- Each side that an answer lists keeps both of its ends, and between them only pins and the start.
  Its edges come back as lines, or exactly as they were. Different sides share no edge, and none are
  listed unless you ask for them.
- If you ask for decimals, a new handle's x and y have no more than that, unless they're the same as
  its own node's. Neither is a negative zero.

**Where the proofs stop:**
- They don't say that anything is simplified. Returning every outline unchanged would meet them.
- The allowed error is proved only at the samples. That an edge gets enough of them is only tested.
- They don't say that the new curves stay near the old outline, only that its samples stay near
  them. A loop, a bulge, a kink or a flattened dot would meet them.
- They don't say which nodes are corners, or which edges are sides. Finding none would meet them,
  and so would listing a bent side, or the same side twice.
- They don't say that a handle is rounded to the *nearest* such number, or that a level or upright
  one stays so.
- They trust three things that the code uses too, and that are only tested: `Curve.at` and
  `Point.distance_to`, which work in double precision, and the table of powers of ten that says
  what a decimal is.
- They assume that the standard library keeps its claims, and that a parallel loop gives a plain
  loop's result.

No rule rests on a check that panics. The plain version does measure each answer, and starts a
second search if it has to, but it's proved that the answer of that search passes.

**Only tested:**
- The stretches are the fewest that pass, apart from those that double back three times. The search
  is compared with one that fits every candidate, on icons, odd outlines, freely drawn curves and
  outlines that double back (tests/every_candidate.stet), and the lanes with a plain fit. A probe is
  an estimate, so it can still rule out a passing stretch in the middle of a run.
- The plain version finds the *nearest* place. If it missed one, the mark could overstate an error
  or be on the wrong sample, but the allowed error would still hold.
- A convex shape that is up to 50 times as long as it's wide keeps between a third and three times
  its area, however large the allowed error is.
- An outline gets the same nodes and corners in any units, at scales from 2^-900 to 2^900.
- No new curve crosses itself.
- The sides are the ones that the rules choose. They are compared with a plain version that ranks
  every run of edges (tests/reference/sides.stet).
- New curves meet sides without a kink, and with exactly level or upright handles beside such sides.
- Asking for sides changes no corner, and changes nothing else in an outline that has none.
- Tracings within the limits above get their corners and no others (tests/traced_corners.tests).
- A handle that just misses its node, or a copy of a start or pin at a corner, changes no corner.
- The time to find sides grows at worst with the square of the nodes (tests/ragged_sides.stet).
- Corners are found, and curves meet smoothly elsewhere. With decimals, they and the curves beside
  sides may meet at the angle that rounding gives them, but no handle turns by 90 degrees.
- A rounded handle is the nearest to the fitted one, and prints with no more decimals. It's compared
  with `to_fixed`. Asking for decimals changes no corner and no side.
- Between samples, a new curve stays within twice the allowed error of the path through them, and
  the old edges within 2.375 times the allowed error of the new curve. That needn't hold of an old
  curve that would need more than its 256 samples: one's tip was cut off by 4.7 times the error.
- Every bit of an answer is the same as from the untuned version in tests/reference/, which runs on
  one core.

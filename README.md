# Fewer Points on Every Icon

Icons that have been traced or combined end up with hundreds of needless points. `fewer` is a Stet
package that replaces them with a few lines and cubic curves, within an error that you choose.

## Simplifying an outline
Add the package with `stet add PATH/TO/THIS/FOLDER local/fewer`, and then call `simplify`.

```stet
import local/fewer { Outline, Point }

fn main() {
  // A circle of 360 points, of which one has to stay where it is.
  var circle = Outline.polygon(List.filled_by(360, degrees => {
    angle = F64(degrees).to_radians()
    Point { x: 50.0 * angle.cos(), y: 50.0 * angle.sin() }
  }))

  circle.nodes[90].is_pinned = true

  for answer in fewer.simplify([circle], 0.05) {
    Console.print("kept nodes {answer.sources}")  // kept nodes [0, 90, 180, 270]
  }
}
```

An `Outline` is a list of nodes, and its last edge leads back to the first, which is its *start*. A
`Node` has a `point`, may be pinned, and has `handles` if the edge to the next node is a curve.

The package measures an outline at its *samples*, which are its nodes and more points along its
longer edges. A *stretch* is the outline from one node to a later one. It *passes* if one line or
curve can replace it and stay within the allowed error of its samples. The start, the pins and the
corners always stay, and a *run* is the outline from one node that has to stay to the next. The
package covers each run with the fewest stretches that pass.

`simplify(outlines, allowed_error, corner_degrees = 35.0, straight_sides = none, decimals = none)`
returns a `Simplified` for each outline, or fails with a `Problem`.

| Field | What it holds |
|-|-|
| `outline` | The new outline, whose nodes are some of the old ones. `edge(i)` gives an edge as a `Curve`. |
| `sources` | Each node's index in the old outline. |
| `corners` | The old indexes of the nodes where the outline turns by `corner_degrees` or more. |
| `worst` | The *mark*: the `sample` with the largest `error`, and the `nearest` place on its curve. It's none if the outline is unchanged. |
| `sides` | The old indexes of each straight side's `first` and `last` node, in order of the first. |

The allowed error is in the units of your coordinates. For a traced bitmap, allow about a pixel.
With much less, the pixels' steps count as corners and stay. NOTES.md has the exact rules and their
smaller limits.

To draw some icons before and after they're simplified, run this in the package's folder:

    stet build demo/main.stet -o tmp/demo && tmp/demo > tmp/icons.svg

## Corners in a tracing
Pixels can make a blunt corner look round, and a circle look blunt. So among a tracing's steps, a
blunt turn is a corner only if both of its sides are straight. These limits hold for a tracing that
follows the pixels' edges, at an allowed error of 1 and the default `corner_degrees`:

- A polygon's corner is found, within 4 pixels of its tip, from a turn of **45 degrees** between
  sides of **30 pixels**. Above 135 degrees, the pixels themselves may cut the tip back farther.
- A circle has no corners from a radius of **16 pixels**.

Anything smaller may be taken for either round or pointed.

## Straight sides and rounded handles
The fewest curves may bow a straight side, and their handles have numbers like 19.10456970231175.
You can ask to keep the sides straight, to round the new handles, or both.

```stet
import local/fewer { Outline, Point, Straightness }

fn main() {
  // Two half circles of 91 points each, joined by two level sides.
  pill = Outline.polygon(List.filled_by(182, i => {
    (center, degrees) = if i < 91 { (5.0, 2 * i - 90) } else { (-5.0, 2 * i - 92) }
    angle = F64(degrees).to_radians()
    Point { x: center + 4.0 * angle.cos(), y: 4.0 * angle.sin() }
  }))

  wanted = Straightness { length: 4.0, tolerance: 0.002 }
  answer = fewer.simplify([pill], 0.05, straight_sides: wanted, decimals: 2)[0]
  for side in answer.sides {
    Console.print("{side.first} to {side.last}")  // 90 to 91, and then 181 to 0
  }

  if answer.outline.nodes[0].handles is some(handles) {
    Console.print("{handles.first.x},{handles.first.y}")  // 7.21,-4
  }
}
```

A side has to be at least `length` long, and its nodes and handles may stray from it by `tolerance`.
It keeps its two ends and comes back as a line, cut only at pins and the start, which may cost a few
more nodes. Decimals round only the handles of new curves, and leave an x or y that a handle shares
with its own node. The allowed error and the mark are of the rounded curves.

| Icon | Length | Tolerance | Decimals |
|-|-|-|-|
| Drawn, on a canvas of 24 | 4, or just under its shortest side | 0.002 if it's rounded to three decimals, and 0 if it's exact | 2, at an allowed error of 0.02 or more |
| Traced, at an allowed error of 1 to 1.5 pixels | A third of its width | 0 for level and upright sides, or 1 pixel for slanted ones too | 1 |

**A flat enough arc counts as straight,** from a radius of about length² / (8 × tolerance), if its
line is within the allowed error too. A traced circle has level and upright flats of up to
√(8 × radius) pixels, which count even at a tolerance of 0. If a curve comes back with flats,
raise the length or lower the tolerance.

**Too few decimals keep more nodes,** since a curve isn't used if rounding takes it beyond the
allowed error. With 0, drawn icons keep about twice as many.

**Rounding can leave a kink,** since it turns a slanted handle, and a short one most. With the
settings above that is usually a few degrees at most, but small tracings can get over 30. Fewer
decimals make it worse.

## How long it takes
The package uses every idle core, and gives the same answers on any number of them. `STET_CORES=1`
keeps it to one. On four cores with AVX-512, an icon of 500 nodes takes a few milliseconds, and one
of 10,000 up to a second or two. The 200 icons of demo/load.stet take about 6 seconds.

Time grows with the square of the nodes in a run. **In two cases it grows with their cube:**
- The allowed error equals a tracing's noise, or is just below it. An edge of 5,300 nodes that steps
  between two rows of pixels takes 80 seconds at an error of 1, and 0.006 seconds at 1.1.
- The decimals are too few for the allowed error. A circle of 10,000 nodes takes 3 minutes at an
  error of 0.002 with 0 decimals, and 7 seconds without rounding.

Finding sides adds little, unless thousands of nodes in a row are nearly but not quite straight.
Then it can take a second or two.

## What's proved
These hold for every input, with or without sides and decimals. A *new* edge is one that replaces
several old ones.
- `simplify` always ends, and never panics unless memory or the stack runs out.
- It fails if, and only if, a number isn't finite or is out of range. The allowed error and a side's
  tolerance have to be at least 0, a side's length above 0, `corner_degrees` above 0 and at most
  180, and `decimals` from 0 to 9.
- The start, every pin and every node in `corners` is kept. The result's nodes are original ones, in
  order, at exactly the same coordinates and pinned as they were.
- The result is closed, and all of its coordinates are finite.
- An outline comes back either with fewer nodes, or exactly as it was and with no mark. It never has
  more nodes and handles in all, and an edge that isn't new is exactly as it was.
- Every original node is a sample, and the other samples are at equal steps of t along the old
  edges. Each new edge comes within the allowed error of every sample that it replaces.
- The mark is on the sample whose measured error is the largest. Its `nearest` is on that sample's
  new edge, and its `error` is the distance between the two.
- Each listed side keeps its ends, and between them only pins and the start. Its new edges are
  lines. Different sides share no edge, and none are listed unless you ask.
- A new handle's x and y have no more decimals than you asked for, unless they're the same as its
  own node's. With decimals, neither is a negative zero.

The proofs would also be met by code that simplified nothing, found no corners, listed a bent side,
or let a curve loop between samples. They assume that the standard library keeps its claims and
that a parallel loop gives a plain loop's result. They also trust `Curve.at`, `Point.distance_to`
and a table of powers of ten, which are only tested.

## What's only tested
- The stretches are the fewest that pass, apart from the two exceptions that NOTES.md gives.
- The mark's `nearest` is the nearest place. If it weren't, the mark could overstate an error or be
  on the wrong sample, but the allowed error would still hold.
- Between samples, a new curve stays within twice the allowed error of the path through them, and
  the old edges within 2.375 times that error of the new curve. An old curve that would need more
  than 256 samples can be missed by more: one's tip was cut off by 4.7 times the error.
- No new curve crosses itself. A convex shape that is up to 50 times as long as it's wide keeps
  between a third and three times its area, however large the allowed error is.
- Corners are found, in tracings within the limits above and in spite of points that are off by a
  rounding error. New curves meet smoothly elsewhere, apart from the kinks that decimals leave.
- The sides are the ones that the rules choose, new curves meet them smoothly too, and the time to
  find them grows at worst with the square of the nodes.
- A rounded handle is the nearest to the fitted one, and a level or upright one stays so.
- Sides and decimals change no corner, and decimals change no side. Asking for sides changes nothing
  in an outline that has none.
- An outline gets the same nodes and corners in any units, at scales from 2^-900 to 2^900.
- Every bit of an answer is the same as from the slow, plain version in tests/reference/.

## Working on the package
Check a change with `stet prove --thorough` and then `stet test --thorough --scripts`. If it's meant
to change no answer, demo/load.stet has to print the same digest. src/simplifying.stet takes an
outline through these steps:

1. src/sampling.stet takes its samples, and src/joints.stet finds its corners and directions, by the
   rules in src/corners/. src/sides.stet chooses its sides, whose ends have to stay too.
2. src/fitting/ fits 16 stretches at a time, one in each SIMD lane, by turns fitting a cubic and
   sliding the samples to their nearest places on it. A quick *probe* on a few samples rules out
   most of them first. Fits take nine tenths of the time, and can't be cut short without changing
   answers, since one that looks hopeless can still pass in a later round.
3. src/cover.stet picks the fewest stretches for each run, by a shortest-path search.
4. src/plain.stet measures the chosen edges again, a sample at a time and in double precision. If it
   refuses one, the search is repeated with only the stretches that it accepts.

The tests take their shapes from src/shapes.tests, and their random cases from
tests/generators.stet.

# Reviews

## 2027-01-09, at ee512c0

### What I tried
I called `simplify` from a program of my own, and measured its answers with separate code.
- 40,000 drawn, traced, noisy, thin and scribbled outlines, with pins, repeated nodes, sides and
  decimals. No sample was beyond the allowed error, every mark was right, and no new curve strayed
  from its samples' path by more than 1.2 times the error. Without decimals, new curves met
  smoothly except at corners.
- On 12,000 of them, one core and four agreed, no new handle had too many decimals, and decimals
  changed no corner or side. On 4,000, the sides were the ones that trying every run of edges gives.
  On 6,000, an extra pin never gave fewer nodes.
- Known answers: 400 smooth shapes that were cut into pieces never came back with more nodes than
  they were drawn with, and 300 tilted rectangles, traced in four ways, all got four corners.
- Times, changing one argument at a time, on up to 15,000 nodes. They're from four cores.

### Bugs
**1. Asking for sides takes minutes on a large tracing with a ragged edge.**
- Input: a polygon whose top edge steps between two rows of pixels. Begin with y = 0. For each whole
  x from 0 to W - 1, add (x, y), and if x is a multiple of 10 above 0, set y to 1 - y and add (x, y)
  again. End with (W, y) (W, W/2) (0, W/2). Use README.md's values for a tracing: an allowed error
  of 1, a side length of W/3 and a tolerance of 1.
- Right: about a second at most. README.md says that the time to find sides grows at worst with the
  square of the nodes, and gives 1.3 s for 20,000. The ticket asked that it cost little beside the
  fitting.
- It did this. The 46 s is the first question below.

  | W | Nodes | Without sides | With sides |
  |-|-|-|-|
  | 2,000 | 2,202 | 0.002 s | 0.002 s |
  | 3,000 | 3,302 | 0.005 s | 11 s |
  | 4,000 | 4,402 | 0.007 s | 42 to 60 s |
  | 6,000 | 6,602 | 46 s | 168 s |

  At an allowed error of 1.1, the last takes 0.007 s with sides. With steps at random places,
  W = 2,048 takes 0.9 to 2.4 s with sides, and W = 1,024 is fast.

**2. If an outline starts at a corner and repeats that point, it can keep needless nodes.** The
repeat may be the second node, or a last node that misses the first by rounding, as in a path that
was closed by adding up relative steps.
- Input: the polygon (0,0) (0,0) (10,0) (10,10) (0,10), at an allowed error of 0.05.
  - Right: four nodes, by rule 4. It does give four if (10,0) is the repeated one.
  - It came back unchanged, with five nodes and the corners 1, 2, 3 and 4. So did
    (0,0) (10,0) (10,10) (0,10) (-1e-12,0).
- Input: `chopped(drop(), 20)` from src/shapes.tests, with one more node at (-1e-12,0) or
  (-0.001,0) at the end, at an allowed error of 0.05.
  - Right: nodes 0 and 20, with the corner at 0. That is its answer without the extra node, or with
    it at (0,0) or (1e-12,0), and those two curves pass within the error of the extra node too.
  - It kept 0, 1, 20 and 40, which is twice as many, and gave 40 as the corner.

### For the owner to decide
README.md or NOTES.md names each of these, so I haven't counted them as bugs.
1. **Is it all right that an allowed error at the tracing's noise can take over a minute?** Bug 1's
   polygon with W = 4,000 and a step at every third pixel has 5,336 nodes. Without sides, it takes
   80 s at an error of 1, and 0.006 s at 1.1. README.md suggests "about a pixel", and its example
   of this slowness is 1.5 s.
2. **And that too few decimals can?** A circle of radius 10 with 10,000 nodes, at an error of 0.002,
   took 164 s with 0 decimals and 4.6 s without, as README.md says.
3. **Are these kinks "a little"?** This is the open question in NOTES.md, and it matters at the
   suggested decimals too. README.md gives 3.3 degrees for the load. But of 1,500 traced blobs up to
   40 pixels across, at an error of 1 with 1 decimal, 85 had a kink of over 10 degrees between two
   new curves, and the worst was 37. The pixels whose centers are in an ellipse with radii 12 and 10
   get 15 degrees. Drawn icons with 2 decimals had up to 5.3. Among the 40,000, where the decimals
   were often too few, the worst was 112, since both handles at a node can turn.
4. **Should small square details lose their corners?** At an error of 1, a traced square of 60
   pixels with 3 by 3 cut from one corner has no corner at any of the three right angles there, and
   they come back as a wave. A traced plus with arms 2 pixels thick gets one round corner and one
   sharp one on each arm. Asking for sides of length 8 mended both, on tracings that had nodes only
   at their turns.
5. **Should a turn that is split between two nodes be a corner?** A hexagon of radius 10 that starts
   at (10,0), and has a last node at (10,-1e-12), lists five corners.
6. **May a thin part collapse?** An L with arms 20 long and 0.4 thick, at an error of 1, goes from an
   area of 15.8 to 8, with both arms tapering to a point.

## 2027-01-09, a second look, at 0cf1596

### What I tried
I called `simplify` from a program of my own, and looked mostly at which nodes become corners. Below,
a *tracing* follows the edges of the pixels whose centers are inside a shape. It has a node at each
turn, and starts at the left end of the row from y = 0 to 1.
- About 3,000 traced discs and 1,200 traced regular polygons, at README.md's errors of 1 and 1.5.
- Known answers: 4,800 shapes with sharp corners, cut up, rounded or flattened. All of the 3,200
  whose handles were exactly on their nodes or well away got their corners back, and no more nodes.
- 4,000 outlines mirrored, reversed, moved and started elsewhere, half of them with sides. Mirroring
  never changed the number of nodes, and the drawn ones' corners never changed.
- The old edges between their samples, on 450 scribbles. They stayed within the allowed error.
- Lines written as curves, an outline that goes around twice, thin crescents, allowed errors from 0
  to 1e9, `corner_degrees` from 1e-9 to 180, and 200,000 nodes (4 s, 100 MB). I found no bug there.

### Bugs
The allowed error held in all three, as is proved. It's the corners that are wrong.

**1. Some traced circles get eight corners, and come back looking like octagons.**
- Input: the tracing of x² + y² < 16.5², at an allowed error of 1.
- Right: no corners, and two or three smooth curves. Radii of 16 and 17 give two curves, and so does
  this one at an error of 1.25. NOTES.md allows a corner on a bend whose radius is about four times
  the error, and this is 16 times.
- It listed eight corners, at (±16,±6) and (±6,±16), and kept nine nodes. They're joined by lines
  and curves in turn, with a kink of 38 degrees at each corner.
- A disc of radius 19 about (0.5,0.5), at an error of 1.5, came back as an octagon of lines. Of 2,000
  discs with random centers and radii from 10 to 30, 63 had corners at an error of 1, the largest
  with a radius of 25. Discs that exactly fill a box of 12 to 256 pixels had none.

**2. A large traced hexagon or octagon can lose corners.**
- Input: the tracing of |x| < 50 and |x|/2 + |y|·√3/2 < 50, which is a regular hexagon 100 pixels
  wide, at an allowed error of 1.
- Right: six corners. Each turns by 60 degrees, where 35 is enough, and has 58 straight pixels on
  either side. It does find six with 49 or 51 in place of 50, or at an error of 1.5. NOTES.md says
  that not every sharp turn is a corner, but its cases are small details and split nodes.
- It listed four. The top and bottom tips, at (±2,±57), kept no node. Each is rounded off by a curve
  from (-50,-29) to (13,-50), or its opposite.
- That happened for 24 of the 109 half-widths from 20 to 128, with sides or without. A regular
  octagon 120 pixels wide lost four of its corners at 8 of 45 whole degrees of tilt, such as 6.

**3. A handle that just misses its node hides a corner, which can then be removed.** Rounded or
relative coordinates can leave a handle there.
- Input: the nodes (0,0) (10,0) (15,8) (0,10), where only (10,0) has handles, (10.001,0) and (16,5).
  Cut it up by `chopped(outline, 10)` from src/shapes.tests, and allow an error of 0.05.
- Right: nodes 0, 10, 20 and 30, all corners. That is its answer with the handle at (10,0), and
  NOTES.md says that corners are judged at the scale of the allowed error, which is 50 times the miss.
- It kept 0, 12, 20 and 30. The corner at (10,0) wasn't listed, and its node was gone.
- With (10,10) as the third node and (13,5) as the second handle, a miss of 1e-12 is enough to hide
  a corner of 59 degrees. That keeps five nodes instead of four.

### For the owner to decide
These are in addition to the first review's. The rules allow each of them.
1. **Should a side leave a pixel's step beside a corner?** At README.md's values for a tracing, the
   hexagon above with 32 in place of 50 has 7 nodes without sides, and 13 with a length of 21.3 and
   a tolerance of 1. Its slanted sides stop a step short of their corners, and those steps stay. Of
   44 tilted rectangles, 80 by 50, at an error of 1.5, 28 kept from 6 to 15 nodes with a length of 26
   and a tolerance of 1. None kept more than 5 without sides.
2. **May a curve end in a hook at a corner?** With 64 in place of 50, at an error of 1 and with no
   sides, the hexagon's tips turn by 149 degrees instead of 60. A mitered stroke would show a spike
   there. Of the 109 hexagons, 13 had a turn of over 100 degrees.
3. **How large may a rounded-off notch be?** NOTES.md's example has discs whose radius is six times
   the allowed error. A drawn notch of 60 degrees is missed at 12 times too, and one of 50 degrees at
   16 times, which is a radius of 1.6 at an error of 0.1.

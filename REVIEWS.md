# Reviews

## 2027-01-09, at ee512c0

### What I tried
I called `simplify` from a program of my own, and measured its answers with separate code.
- 40,000 drawn, traced, noisy, thin and scribbled outlines, with pins, repeated nodes, sides and
  decimals. No sample was beyond the allowed error, every mark was right, and no new curve strayed
  from its samples' path by more than 1.2 times the error. Without decimals, new curves met
  smoothly except at corners.
- On 12,000 of them, one core and four agreed, no new handle had too many decimals, and decimals
  changed no corner or side. On 4,000, the sides were the ones that trying every run of edges gives.
  On 6,000, an extra pin never gave fewer nodes.
- Known answers: 400 smooth shapes that were cut into pieces never came back with more nodes than
  they were drawn with, and 300 tilted rectangles, traced in four ways, all got four corners.
- Times, changing one argument at a time, on up to 15,000 nodes. They're from four cores.

### Bugs
**1. Asking for sides takes minutes on a large tracing with a ragged edge.**
- Input: a polygon whose top edge steps between two rows of pixels. Begin with y = 0. For each whole
  x from 0 to W - 1, add (x, y), and if x is a multiple of 10 above 0, set y to 1 - y and add (x, y)
  again. End with (W, y) (W, W/2) (0, W/2). Use README.md's values for a tracing: an allowed error
  of 1, a side length of W/3 and a tolerance of 1.
- Right: about a second at most. README.md says that the time to find sides grows at worst with the
  square of the nodes, and gives 1.3 s for 20,000. The ticket asked that it cost little beside the
  fitting.
- It did this. The 46 s is the first question below.

  | W | Nodes | Without sides | With sides |
  |-|-|-|-|
  | 2,000 | 2,202 | 0.002 s | 0.002 s |
  | 3,000 | 3,302 | 0.005 s | 11 s |
  | 4,000 | 4,402 | 0.007 s | 42 to 60 s |
  | 6,000 | 6,602 | 46 s | 168 s |

  At an allowed error of 1.1, the last takes 0.007 s with sides. With steps at random places,
  W = 2,048 takes 0.9 to 2.4 s with sides, and W = 1,024 is fast.

**2. If an outline starts at a corner and repeats that point, it can keep needless nodes.** The
repeat may be the second node, or a last node that misses the first by rounding, as in a path that
was closed by adding up relative steps.
- Input: the polygon (0,0) (0,0) (10,0) (10,10) (0,10), at an allowed error of 0.05.
  - Right: four nodes, by rule 4. It does give four if (10,0) is the repeated one.
  - It came back unchanged, with five nodes and the corners 1, 2, 3 and 4. So did
    (0,0) (10,0) (10,10) (0,10) (-1e-12,0).
- Input: `chopped(drop(), 20)` from src/shapes.tests, with one more node at (-1e-12,0) or
  (-0.001,0) at the end, at an allowed error of 0.05.
  - Right: nodes 0 and 20, with the corner at 0. That is its answer without the extra node, or with
    it at (0,0) or (1e-12,0), and those two curves pass within the error of the extra node too.
  - It kept 0, 1, 20 and 40, which is twice as many, and gave 40 as the corner.

### For the owner to decide
README.md or NOTES.md names each of these, so I haven't counted them as bugs.
1. **Is it all right that an allowed error at the tracing's noise can take over a minute?** Bug 1's
   polygon with W = 4,000 and a step at every third pixel has 5,336 nodes. Without sides, it takes
   80 s at an error of 1, and 0.006 s at 1.1. README.md suggests "about a pixel", and its example
   of this slowness is 1.5 s.
2. **And that too few decimals can?** A circle of radius 10 with 10,000 nodes, at an error of 0.002,
   took 164 s with 0 decimals and 4.6 s without, as README.md says.
3. **Are these kinks "a little"?** This is the open question in NOTES.md, and it matters at the
   suggested decimals too. README.md gives 3.3 degrees for the load. But of 1,500 traced blobs up to
   40 pixels across, at an error of 1 with 1 decimal, 85 had a kink of over 10 degrees between two
   new curves, and the worst was 37. The pixels whose centers are in an ellipse with radii 12 and 10
   get 15 degrees. Drawn icons with 2 decimals had up to 5.3. Among the 40,000, where the decimals
   were often too few, the worst was 112, since both handles at a node can turn.
4. **Should small square details lose their corners?** At an error of 1, a traced square of 60
   pixels with 3 by 3 cut from one corner has no corner at any of the three right angles there, and
   they come back as a wave. A traced plus with arms 2 pixels thick gets one round corner and one
   sharp one on each arm. Asking for sides of length 8 mended both, on tracings that had nodes only
   at their turns.
5. **Should a turn that is split between two nodes be a corner?** A hexagon of radius 10 that starts
   at (10,0), and has a last node at (10,-1e-12), lists five corners.
6. **May a thin part collapse?** An L with arms 20 long and 0.4 thick, at an error of 1, goes from an
   area of 15.8 to 8, with both arms tapering to a point.

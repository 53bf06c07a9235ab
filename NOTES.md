# Notes

## Rules that must always hold
1. No sample of my outline ends up farther from the result than the error that I allowed.
2. My pinned points, the corners and each outline's start keep their exact coordinates.
3. A closed outline stays closed, and doesn't grow a loop or a bulge between my samples.
4. I get the fewest passing stretches that cover the outline from its start, and never more points
   than I gave.
5. An outline that can't be simplified comes back exactly as I gave it, and so does an edge between
   two neighbors that both stay.
6. The mark is on the sample that is farthest from its curve, and says how far that is.
7. When I ask for straight sides, each one comes back straight, between exactly the ends that it
   had.
8. When I ask for decimals, no new handle has more than that, except in an x or y that it shares
   with its own node.
9. Within the limit that README.md gives, my traced polygons keep their corners, and my traced
   circles get none.
10. A handle, or a copy of my start or pin, that's off by a rounding error doesn't hide a corner.

## Other rules

### Samples and stretches
- An edge's number of samples is the square root of its span divided by the allowed error, rounded
  up, from 1 (for a curve, 3) to 256. A line's span is half its length, and a curve's is twice the
  length of the path through its four control points.
- "Can't be simplified" means that no cover has fewer nodes, which is so of an empty outline too.
- A stretch passes only with a margin of two millionths of its length, for rounding. So an allowed
  error of 0 removes nothing but repeated nodes.
- A curve passes only if eight rounds of fitting find it. So up to 8 in 100 random S-curves that
  were cut into pieces don't come back as one curve.
- Two lines never become one curve, since that would have more control points.
- A new curve never crosses itself, so an outline that does have a loop keeps a node on it.
- A shape that is thinner than the allowed error doesn't vanish. A line may miss its samples by an
  eighth of the outline's width, plus rounding, and a curve by a quarter of that width or a
  thousandth of the perimeter, whichever is more. That is the width of the whole outline, so a thin
  part may collapse: an L with arms 0.4 thick loses half of its area at an allowed error of 1.
- Speed comes before rule 4 in two ways:
  - A probe can rule out a passing stretch in the middle of a run, which costs a node or two. That
    happens on 11 of 100,000 freely drawn outlines, such as `freely_drawn(5830)` in
    tests/generators.stet.
  - A stretch that doubles back three times along an axis or a diagonal may not be tried. A leg of
    such a zigzag counts if it's longer than twice the allowed error.
- Among covers of equal size, smooth lines are preferred, then curves, then lines with a kink, and
  smaller errors throughout. That choice is made from estimates. Any cover that keeps those
  preferences will do, if it's the same on every run.
- Outlines are simplified separately. Two that are closer than twice the allowed error may come to
  touch or cross, and so may two edges of one outline.

### Corners
- A pin or the start isn't a corner by itself: two fitted curves meet smoothly there. A line, or an
  edge that was left as it was, may meet its neighbor at an angle.
- A new curve may leave a corner in any direction, so it may end in a hook at a traced one.
- Corners are judged at the scale of the allowed error. Sharp turns within about four times that of
  each other count as one corner, and a traced bend with a radius that small may count as a corner.
- That scale is at most an eighth of the outline's width. So at an allowed error of 1, a slanted bar
  that is 1 pixel thick keeps 172 of its 241 nodes, where one of 3 pixels keeps 5.
- Not every sharp turn is a corner, though a pin keeps its node as a smooth one:
  - A notch of 89 degrees between two discs is rounded off, within the allowed error, if their
    radius is only six times that error. A shallower notch may be between larger discs too.
  - A small detail may have no corners, such as a cut of 3 by 3 pixels in a traced square.
  - A turn that is split between two nodes, however close, is no corner if neither of them turns by
    `corner_degrees`, unless one is a copy.
- A node is among a tracing's steps if, within 8 times the allowed error, the outline sidesteps by
  at most 1.5 times that error and goes on as before. There a turn is *blunt* if it seems to be
  under 43 degrees, and its sides have to be straight for 24 times the error.
- A *near miss* is within a tenth of the allowed error. It's also within a 200th of the perimeter,
  or a tiny round shape would get corners.
- Corners are judged as if each handle that is a near miss of an end of its edge were on that end.
  So a bend with such short handles may be a corner.
- The nodes next to the start or a pin are its *copies*, for as long as they and the handles between
  them are near misses of it. They also have to be within an eighth of the outline's width, so that
  a thin bar keeps its four corners. A corner among them is the start or pin. A copy is an ordinary
  node, which goes if it can. Of several pins that repeat each other, the first is the corner.

### Straight sides
- Consecutive edges are *straight* if their two end nodes are at least the length apart, all their
  nodes and handles are within the tolerance of the segment between those ends (plus a billionth of
  its length), they don't pass over a corner, and each of their parts is a single edge or passes as
  a line. Pins and the start cut them into those *parts*.
- The level and upright sides are taken first, whose nodes and handles all have exactly the same y
  or x, and then the others from the edges that are left. Within each group the longest from end to
  end goes first, then the one with more edges, then the lower first index.
- Where a side's end isn't a corner, a new curve meets it in the direction of the part that is
  there. Beside a level or upright side, that curve's handle has exactly the side's y or x.
- A part that stays a curve has the direction of its tangent at the side's end. A part whose ends
  are no farther apart than the allowed error has that of the next part in. If all of a side's parts
  are that short, only those that go nowhere, between repeated nodes, are passed over.
- On a tracing, a slanted side may stop a pixel's step short of a corner, and that step stays.
- Rule 4 counts only the covers that keep the sides, and the mark covers the sides' samples too.
- An answer lists its sides even if the outline is unchanged.

### Decimals
- Each coordinate of a new curve's handles is the nearest number with that many decimals, and no
  other is tried. A half goes away from zero. That is judged on the exact value, so the double
  nearest to 2.675 gives 2.67.
- The first handle's own node is the curve's start, and the second's is its end. A handle's zero is
  never negative, even if its node's is.
- A curve passes only if it's near enough to its samples both as it was fitted and once it's
  rounded, and the rounded curve doesn't loop or bulge.
- Unless its node is a corner, a curve doesn't pass if rounding puts a handle on that node, or turns
  it by 90 degrees or more.

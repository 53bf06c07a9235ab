# Notes

## Open questions
- **What is a "sample" of an outline that has long edges or curves?** SPEC.md doesn't say. Checking
  only the nodes would let a curve swing wide between them, so the samples are every node and more
  points along each edge.
- **May an outline get fewer nodes but more control points?** Two lines (2 points) could become one
  curve (3 points). That goes against the title, so such a stretch doesn't pass.
- **Should a shape that is thinner than the allowed error be allowed to vanish?** Two lines with
  nothing between them would be within the error. We assume not. So a line may miss its samples by
  an eighth of the outline's width, plus rounding, and a curve by a quarter of that width or a
  thousandth of the perimeter, whichever is more. That is the width of the whole outline, so a thin
  part isn't protected: an L with arms 0.4 thick loses half of its area at an allowed error of 1.
- **Should a traced hairline be smoothed, or keep its pixels?** Corners are judged at no more than
  an eighth of the width too. So at an allowed error of 1, a slanted bar that is 1 pixel thick keeps
  172 of its 241 nodes, where one of 3 pixels keeps 5. Smoothing it would risk closing it up.
- **Should every sharply drawn turn be a corner?** We assume not, since a tracing has one at each
  pixel. So a notch of 89 degrees between two discs is rounded off, within the allowed error, if
  their radius is only six times that error. Nor is a turn a corner if it's split between two nodes,
  however close, and neither turns by `corner_degrees`. A pin keeps a node, as a smooth one.
- **Should a stretch pass whenever some curve would fit it?** It passes if eight rounds of fitting
  find one. So up to 8 in 100 random S-curves that were cut into pieces don't come back as one
  curve. More rounds or more first guesses would cost time on every candidate.
- **Is rule 4 worth more than speed?** A probe is an estimate, and can rule out a passing stretch in
  the middle of a run, which costs a node or two. That happens on 11 of 100,000 freely drawn
  outlines, such as `freely_drawn(5830)` in tests/every_candidate.stet. Only fitting every candidate
  would rule it out, and that is many times slower. We assume that the speed matters more.
- **Does it matter which of several equally small covers is chosen?** We assume so, and keep the
  choice to the last bit. It depends on which candidates share a batch, so nearly every node has to
  be searched. A search that was free to choose another such cover could skip most of them.

## Rules that must always hold
1. No sample of my outline ends up farther from the result than the error that I allowed.
2. My pinned points, the corners and each outline's start keep their exact coordinates.
3. A closed outline stays closed, and doesn't grow a loop or a bulge between my samples.
4. I get the fewest passing stretches that cover the outline from its start, and never more points
   than I gave.
5. An outline that can't be simplified comes back exactly as I gave it.
6. The mark is on the sample that is farthest from its curve, and says how far that is.

## Other rules
- "Can't be simplified" means that no cover has fewer nodes. An empty outline is unchanged too.
- Samples cut each edge into equal steps of t. Their number is the square root of its span divided
  by the allowed error, rounded up, from 1 (for a curve, 3) to 256. A line's span is half its
  length, and a curve's is twice the length of the path through its four control points.
- An edge between two neighboring nodes that both stay is left exactly as it was.
- A pin or the start isn't a corner by itself: two fitted curves meet smoothly there. A line, or an
  edge that was left as it was, may meet its neighbor at an angle.
- Among covers of equal size, smooth lines are preferred, then curves, then lines with a kink, and
  smaller errors throughout. That choice is made from estimates.
- Corners are judged at the scale of the allowed error. Sharp turns within about four times that of
  each other count as one corner, and a traced bend with a radius that small may count as a corner.
- A new curve never crosses itself, so an outline that does have a loop keeps a node on it.
- A stretch that doubles back three times along an axis or a diagonal may not be tried. A leg of
  such a zigzag counts if it's longer than twice the allowed error.
- A stretch passes only with a margin of two millionths of its length, for rounding. So an allowed
  error of 0 removes nothing but repeated nodes.
- Outlines are simplified separately. Two that are closer than twice the allowed error may come to
  touch or cross, and so may two edges of one outline.

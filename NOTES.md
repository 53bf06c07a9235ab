# Notes

## Open questions
- **What is a "sample" of an outline that has long edges or curves?** SPEC.md doesn't say. Checking
  only the nodes would let a curve swing wide between them, so the samples are every node and more
  points along each edge.
- **May an outline get fewer nodes but more control points?** Two lines (2 points) could become one
  curve (3 points). That goes against the title, so such a stretch doesn't pass.

## Rules that must always hold
1. No sample of my outline ends up farther from the result than the error that I allowed.
2. My pinned points, the corners and each outline's start keep their exact coordinates.
3. A closed outline stays closed, and doesn't grow a loop or a bulge between my samples.
4. I get the fewest passing stretches that cover the outline from its start, and never more points
   than I gave.
5. An outline that can't be simplified comes back exactly as I gave it.
6. The mark is on the sample that is farthest from its curve, and says how far that is.

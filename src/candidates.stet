// Says what a stretch is, and what it takes for a cover to use one.

import ./fitting/fitter { Fitter }
import ./geometry { Curve, Handles, Outline }
import ./rounding { Decimals }
import ./sampling { Samples }

// The outline from one node to a later one, which one new edge might replace. Node numbers go up to
// the count of nodes, which stands for the return to the start.
pub data Candidate { start: Size, end: Size }

// The same, with the edge that replaces it.
pub data Stretch { start: Size, end: Size, handles: Handles?, cost: F64 }

// Returns the line that replaces a part of a side. It has no rivals, so it needs no cost.
pub fn side_line(start: Size, end: Size) -> Stretch {
  Stretch { start, end, handles: none, cost: 0.0 }
}

// A stretch of one edge is that edge as it was. A longer one has no more control points than the
// edges that it replaces, and they are finite.
pub spec fn Stretch.may_replace(self, outline: Outline) -> Bool {
  if not (@start < @end <= outline.nodes.size) { return false }
  if @end == @start + 1 { return identical(@handles, outline.nodes[@start].handles) }
  handles = @handles else return true
  handles.is_finite()
    and (@end - @start >= 3
      or outline.nodes[@start].handles is not none
      or outline.nodes[@start + 1].handles is not none)
}

pub spec fn Stretch.is_rounded(self, samples: Samples, decimals: Decimals?) -> Bool {
  @start < @end < samples.of_node.size
    and rounding.has_rounded_handles(
      Curve { start: samples.node_point(@start), handles: @handles, end: samples.node_point(@end) },
      decimals,
    )
}

pub spec fn Stretch.is_usable(self, fitter: Fitter) -> Bool {
  @may_replace(fitter.outline)
    and @cost >= 0.0
    and (@end == @start + 1
      or (fitter.accepts(self) and @is_rounded(fitter.samples, fitter.decimals)))
}

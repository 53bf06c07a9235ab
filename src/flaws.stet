// Rules out sides from one node without checking each of them in full. An edge that keeps one from
// being straight usually spoils the shorter ones too, so it's remembered and tried first.

import ./fitting/fitter { Fitter }
import ./geometry { Band }
import ./straight { Part, Side, Standard }

pub type Flaws {
  pub readonly fitter: read Fitter,
  standard: Standard,
  edges: List<Edge>,       // Those of the side that has the most. A step is a position among them.
  known: List<Size> = [],  // The steps that have spoiled a side.
}
  claim every edge in @edges { edge.is_on(@fitter) }
  claim every step in @known { step < @edges.size }

data Edge { index: Size, part: Part }

spec fn Edge.is_on(self, fitter: Fitter) -> Bool {
  @part.start <= @index < @part.end <= fitter.outline.nodes.size
}

pub fn Flaws.new(fitter: Fitter, standard: Standard, longest: Side) -> Flaws {
  proved require longest.is_on(fitter.outline)
  claim never panics
  claim terminates
  claim identical(result.fitter, fitter)

  var edges = List<Edge>()
  for part in straight.parts_of(longest, fitter.outline) {
    for index in part.start..part.end { edges.push(Edge { index, part }) }
  }

  Flaws { fitter, standard, edges }
}

// Says whether a node, a handle or a sample is too far from a side, which has to begin where the
// longest does.
pub fn Flaws.spoil(edit self, side: Side) -> Bool {
  proved require side.is_on(@fitter.outline)
  claim never panics except ["deep recursion"]
  claim terminates
  claim identical(@fitter, old @fitter)

  count = straight.edge_count(side, @fitter.outline)
  last = @edges.first_items(count).last() else return false
  limits = Limits {
    chord: straight.chord_band(side, @fitter.outline, @standard.wanted),
    last_part: Part { start: last.part.start, end: last.index + 1 },
    last_line: @fitter.line_band(last.part.start, last.index + 1),
  }

  @known.retain(step => step < count)
  if @known.any(step => @excess(step, limits) > 0.0) { return true }

  // This takes the worst edge within twice the distance from the end to the last bad one. So a long
  // search finds an edge that many shorter sides have too, and that they don't just scrape past.
  var worst: Size? = none, most = 0.0, earliest = 0
  for step, _ in reverse @edges.first_items(count) {
    if step < earliest { break }
    excess = @excess(step, limits)
    if not (excess > most) { continue }
    if worst is none { earliest = 2 * step - count }
    (worst, most) = (step, excess)
  }

  @known.push(worst else return false)
  true
}

// What one side's edges are measured against. Its other parts are the same as the longest side's.
data Limits { chord: Band, last_part: Part, last_line: Band }

// Returns how far an edge goes beyond a side's limits, or else 0.
fn Flaws.excess(self, step: Size, limits: Limits) -> F64 {
  proved require step < @edges.size
  proved require limits.last_part.start < limits.last_part.end <= @fitter.outline.nodes.size
  claim never panics except ["deep recursion"]
  claim terminates

  Edge { index, part } = @edges[step]
  off_chord = straight.chord_excess(limits.chord, @fitter.outline.nodes[index], step)
  is_last = part.start == limits.last_part.start
  own = if is_last { limits.last_part } else { part }
  if own.is_single_edge() { return off_chord }
  band = if is_last { limits.last_line } else { @fitter.line_band(own.start, own.end) }
  max(off_chord, @standard.line_excess(index, own, band, @fitter))
}

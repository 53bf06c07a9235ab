// Says whether some of an outline's edges are straight, taken together, and keeps them so.

part proofs/straight

import ./fitting/fitter { Fitter }
import ./geometry { Band, Curve, Node, Outline, Segment }
import ./plain
import ./sampling { Samples }

// What rounding may add to the tolerance, as a share of a side's length.
pub const rounding_share = 1e-9

// How long a side has to be from end to end, and how far its nodes and handles may stray from the
// segment between those ends. Both are in the units of the coordinates.
pub data Straightness { length: F64, tolerance: F64 }

// The edges from one node to another. If `last` is the lower, they lead to the start or over it.
pub data Side { first: Size, last: Size }

// The piece of a side from one end or cut to the next. As in a stretch, the count of nodes stands
// for the return to the start.
pub data Part { start: Size, end: Size }

pub fn Part.is_single_edge(self) -> Bool { @end == @start + 1 }

pub fn Part.line(self, samples: Samples) -> Curve {
  Curve { start: samples.node_point(@start), handles: none, end: samples.node_point(@end) }
}

// Returns what the part comes back as.
fn Part.new_edge(self, fitter: Fitter) -> Curve {
  if @is_single_edge() { fitter.outline.edge(@start) } else { @line(fitter.samples) }
}

// Returns the index of the node that is some steps on from another, at most once around.
pub fn node_after(outline: Outline, node: Size, steps: Size = 1) -> Size {
  if steps < outline.nodes.size - node { node + steps } else { node + steps - outline.nodes.size }
}

// Says whether a side that passes over the node is cut into parts there.
pub fn is_cut(outline: Outline, node: Size) -> Bool { node == 0 or outline.nodes[node].is_pinned }

pub fn edge_count(side: Side, outline: Outline) -> Size {
  side.last - side.first + if side.last < side.first { outline.nodes.size } else { 0 }
}

pub fn parts_of(side: Side, outline: Outline) -> List<Part> {
  proved require side.is_on(outline)
  claim never panics
  claim terminates
  claim every part in result { part.start < part.end <= outline.nodes.size }
  claim every from in 0..outline.nodes.size {
    every to in from + 1..outline.nodes.size + 1 {
      if is_part(side, from, to, outline) {
        result.any(part => part.start == from and part.end == to)
      }
    }
  }

  var parts = List<Part>(), start = side.first
  for step in 0..edge_count(side, outline) {
    spec done = steps_to(side, start, outline)

    invariant if step < edge_count(side, outline) {
      begins_part(side, start, start + step - done + 1, outline)
    } else {
      start == side.last
    }

    invariant every from in 0..outline.nodes.size {
      every to in from + 1..outline.nodes.size + 1 {
        if is_part(side, from, to, outline) and steps_to(side, from, outline) < done {
          parts.any(part => part.start == from and part.end == to)
        }
      }
    }

    edge = node_after(outline, side.first, step)
    next = node_after(outline, edge)
    if next == side.last or is_cut(outline, next) {
      parts.push(Part { start, end: edge + 1 })
      start = next
    }
  }

  parts
}

// Returns where a side's nodes and handles have to be, which is near the segment between its ends.
pub inline fn chord_band(side: Side, outline: Outline, wanted: Straightness) -> Band {
  segment = Segment.new(outline.nodes[side.first].point, outline.nodes[side.last].point)
  Band { segment, most: wanted.tolerance + rounding_share * segment.length }
}

// Returns how far a node or its handles are outside that band, or else 0. The node is `step` edges
// into the side. The first is the chord's own end, so only its handles count.
pub inline fn chord_excess(chord: Band, node: Node, step: Size) -> F64 {
  of_node = if step == 0 { 0.0 } else { chord.excess(node.point) }
  handles = node.handles else return of_node
  max(of_node, max(chord.excess(handles.first), chord.excess(handles.second)))
}

// Whether the plain check has to accept a side's lines too. It's slow, and only disagrees with
// `is_straight` far from the origin.
pub type PlainCheck = skipped | required

// What it takes for some edges to be a side.
pub data Standard { wanted: Straightness, plain_check: PlainCheck }

pub fn Standard.is_met_by(self, side: Side, fitter: Fitter) -> Bool {
  proved require side.is_on(fitter.outline)
  claim never panics except ["deep recursion"]
  claim terminates
  claim if result { is_sound(side, fitter, @plain_check) }

  is_straight(side, fitter, @wanted) and (@plain_check == :skipped or passes_check(side, fitter))
}

// Returns how far one edge's samples are beyond the limits for its part's line, or else 0. `band`
// is the part's `line_band`.
//
// src/flaws.stet refuses a side by this and `chord_excess`. So this mustn't be above 0 on a side
// that `is_met_by` accepts, or that side would be lost. src/flaws.tests checks that they agree.
pub inline fn Standard.line_excess(
  self,
  edge: Size,
  part: Part,
  band: Band,
  fitter: Fitter,
) -> F64 {
  samples = fitter.samples.between(edge, edge + 1)
  var most = 0.0
  for sample in samples {
    excess = band.excess(sample)
    if excess > most { most = excess }
  }

  if @plain_check == :skipped { return most }
  line = part.line(fitter.samples)
  for sample in samples {
    most = max(most, plain.measure(line, sample).error - fitter.allowed_error)
  }

  most
}

// If this comes to allow a part's line more, `Standard.line_excess` has to as well.
fn is_straight(side: Side, fitter: Fitter, wanted: Straightness) -> Bool {
  proved require side.is_on(fitter.outline)
  claim never panics
  claim terminates
  claim if result { passes_no_corner(side, fitter) }

  outline = fitter.outline
  chord = chord_band(side, outline, wanted)
  if not (chord.segment.length >= wanted.length) { return false }
  for step in 0..edge_count(side, outline) {
    invariant every inner in 0..outline.nodes.size {
      if 0 < steps_to(side, inner, outline) < step { not fitter.joints[inner].is_corner }
    }

    index = node_after(outline, side.first, step)
    if step > 0 and fitter.joints[index].is_corner { return false }
    if chord_excess(chord, outline.nodes[index], step) != 0.0 { return false }
  }

  parts_of(side, outline).all(part => {
    part.is_single_edge() or fitter.line_passes(part.start, part.end)
  })
}

// Says whether the plain check accepts the lines that would replace the side's parts. If this
// comes to allow them more, `Standard.line_excess` has to as well.
pub fn passes_check(side: Side, fitter: Fitter) -> Bool {
  proved require side.is_on(fitter.outline)
  claim never panics except ["deep recursion"]
  claim terminates
  claim if result {
    lines_pass(side, fitter.outline, fitter.samples, fitter.allowed_error)
  }

  parts_of(side, fitter.outline).all(part => {
    part.is_single_edge()
      or line_error(fitter.samples, part.start, part.end) <= fitter.allowed_error
  })
}

fn line_error(samples: Samples, start: Size, end: Size) -> F64 {
  plain.worst_error(Part { start, end }.line(samples), samples.between(start, end)).error
}

// Makes a cover keep each side's ends, give each of its parts one stretch, and meet it smoothly.
pub fn keep(sides: [Side], edit fitter: Fitter, edit must_keep: [Bool]) {
  proved require share_no_edge(sides) and every side in sides { passes_no_corner(side, fitter) }
  proved require must_keep.size == fitter.outline.nodes.size and every node in 0..must_keep.size {
    must_keep[node] == (fitter.outline.nodes[node].is_pinned or fitter.joints[node].is_corner)
      and not fitter.is_on_side[node]
  }

  claim never panics
  claim terminates
  claim are_kept(sides, fitter.outline, fitter.is_on_side, must_keep)
  claim every node in 0..must_keep.size { must_keep[node] or not (old must_keep)[node] }

  for at, side in sides {
    invariant every node in 0..must_keep.size {
      must_keep[node]
        == ((old must_keep)[node]
          or sides[..at].any(each => node == each.first or node == each.last))
    }

    keep_one(side, edit fitter, edit must_keep)
  }
}

fn keep_one(side: Side, edit fitter: Fitter, edit must_keep: [Bool]) {
  proved require side.is_on(fitter.outline) and must_keep.size == fitter.outline.nodes.size
  claim never panics
  claim terminates
  claim every node in 0..must_keep.size {
    must_keep[node] == ((old must_keep)[node] or node == side.first or node == side.last)
  }

  claim every edge in 0..must_keep.size {
    fitter.is_on_side[edge] == ((old fitter).is_on_side[edge] or side.has_edge(edge))
  }

  outline = fitter.outline
  must_keep[side.first] = true
  must_keep[side.last] = true
  for step in 0..edge_count(side, outline) {
    invariant every edge in 0..outline.nodes.size {
      fitter.is_on_side[edge]
        == ((old fitter).is_on_side[edge] or steps_to(side, edge, outline) < step)
    }

    fitter.put_on_side(node_after(outline, side.first, step))
  }

  // A sliver's direction is mostly rounding, and a part between repeated nodes has none.
  parts = parts_of(side, outline).map(part => part.new_edge(fitter))
  long = parts.filter(edge => edge.start.distance_to(edge.end) > fitter.allowed_error)
  edges = if long.is_empty() { parts } else { long }
  if edges.first_where(edge => edge.leaving().length() > 0.0) is some(edge) {
    fitter.set_direction(side.first, edge.leaving())
  }

  if edges.last_where(edge => edge.arriving().length() > 0.0) is some(edge) {
    fitter.set_direction(side.last, edge.arriving())
  }
}

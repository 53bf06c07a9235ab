// What is known of the sides that have been chosen, and of a fitter that keeps them.

part of straight

pub spec fn Side.has_edge(self, edge: Int) -> Bool {
  if @first <= @last { @first <= edge < @last } else { edge >= @first or edge < @last }
}

pub spec fn Side.is_on(self, outline: Outline) -> Bool {
  @first < outline.nodes.size and @last < outline.nodes.size and @first != @last
}

// If two sides shared an edge, one of them would have the other's first.
pub spec fn share_no_edge(sides: [Side]) -> Bool {
  every one in sides {
    every other in sides { one == other or not one.has_edge(other.first) }
  }
}

// How many edges come before this one, counting from the side's first.
spec fn steps_to(side: Side, edge: Int, outline: Outline) -> Int {
  edge - side.first + if edge < side.first { outline.nodes.size } else { 0 }
}

pub spec fn passes_no_corner(side: Side, fitter: Fitter) -> Bool {
  side.is_on(fitter.outline) and every node in 0..fitter.joints.size {
    if side.has_edge(node) and node != side.first { not fitter.joints[node].is_corner }
  }
}

// A part begins at `start`, and hasn't been cut before `end`.
spec fn begins_part(side: Side, start: Int, end: Int, outline: Outline) -> Bool {
  0 <= start < end <= outline.nodes.size
    and side.has_edge(start)
    and (start == side.first or start == 0 or outline.nodes[start].is_pinned)
    and every node in start + 1..end { node != side.last and not outline.nodes[node].is_pinned }
}

pub spec fn is_part(side: Side, start: Int, end: Int, outline: Outline) -> Bool {
  begins_part(side, start, end, outline)
    and (end == side.last or end == outline.nodes.size or outline.nodes[end].is_pinned)
}

// The plain check accepts the line for each part that isn't a single edge.
pub spec fn lines_pass(side: Side, outline: Outline, samples: Samples, allowed_error: F64) -> Bool {
  samples.has_nodes_of(outline) and every start in 0..outline.nodes.size {
    every end in start + 2..outline.nodes.size + 1 {
      if is_part(side, start, end, outline) { line_error(samples, start, end) <= allowed_error }
    }
  }
}

pub spec fn is_sound(side: Side, fitter: Fitter, plain_check: PlainCheck) -> Bool {
  passes_no_corner(side, fitter)
    and (plain_check == :skipped
      or lines_pass(side, fitter.outline, fitter.samples, fitter.allowed_error))
}

// The edges that are marked as on a side are these sides' edges. Their ends have to be kept, and
// inside them only the pins do.
pub spec fn are_kept(
  sides: [Side],
  outline: Outline,
  is_on_side: [Bool],
  must_keep: [Bool],
) -> Bool {
  is_on_side.size == must_keep.size == outline.nodes.size
    and (every edge in 0..is_on_side.size {
      is_on_side[edge] == sides.any(side => side.has_edge(edge))
    })
    and every side in sides {
      side.is_on(outline)
        and must_keep[side.first]
        and must_keep[side.last]
        and every node in 0..must_keep.size {
          if side.has_edge(node) and node != side.first {
            must_keep[node] == outline.nodes[node].is_pinned
          }
        }
    }
}

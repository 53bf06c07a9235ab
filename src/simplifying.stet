// Simplifies one outline. The lanes propose its curves, and the plain check has the last word.

import ./candidates { Fitter, Stretch }
import ./cover
import ./geometry { Curve, Node, Outline }
import ./plain { Mark }
import ./sampling { Samples }

pub data Simplified {
  outline: Outline,
  sources: List<Size>,  // For each node, its index in the original outline.
  corners: List<Size>,  // The original indexes of the nodes that were found to be corners.
  worst: Mark?,  // The sample that is farthest from its curve, or none if nothing was changed.
}

// The nodes are some of the original ones, in order and at the very same coordinates.
pub spec fn Simplified.has_nodes_of(self, original: Outline) -> Bool {
  @sources.size == @outline.nodes.size and every i in 0..@sources.size {
    @sources[i] < original.nodes.size
      and (i == 0 or @sources[i - 1] < @sources[i])
      and identical(@outline.nodes[i].point, original.nodes[@sources[i]].point)
  }
}

pub spec fn Simplified.keeps_what_it_must(self, original: Outline) -> Bool {
  every node in 0..original.nodes.size {
    if node == 0 or original.nodes[node].is_pinned or @corners.has(node) { @sources.has(node) }
  }
}

pub spec fn Simplified.is_smaller_or_unchanged(
  self,
  original: Outline,
  allowed_error: F64,
) -> Bool {
  match @worst {
    none => identical(@outline, original)
    some(mark) => @outline.nodes.size < original.nodes.size and mark.error <= allowed_error
  }
}

pub fn simplify(outline: Outline, allowed_error: F64, corner_degrees: F64) -> Simplified {
  proved require allowed_error.is_finite()
  claim never panics except ["deep recursion"]
  claim terminates
  claim result.has_nodes_of(outline) and result.keeps_what_it_must(outline)
  claim result.is_smaller_or_unchanged(outline, allowed_error)

  if outline.nodes.is_empty() { return unchanged(outline, []) }

  var fitter = Fitter.new(outline, allowed_error, corner_degrees)
  is_corner = fitter.joints.map(joint => joint.is_corner)
  corners = indexes_of(is_corner)
  must_keep = List.filled_by(outline.nodes.size, i => outline.nodes[i].is_pinned or is_corner[i])
  var stretches = cover.fewest(fitter, must_keep)
  var worst = worst_error(fitter.samples, stretches)

  // The check is too slow to run on every candidate, and seldom disagrees with the lanes. It can
  // when the coordinates are so large that rounding moves a handle by about the allowed error.
  if worst is some(mark) and not (mark.error <= allowed_error) {
    fitter.screen = passes_check(_, _, allowed_error)
    stretches = cover.fewest(fitter, must_keep)
    worst = worst_error(fitter.samples, stretches)
  }

  prove worst is not none or every i in 0..stretches.size { stretches[i].end == i + 1 }
  if stretches.size >= outline.nodes.size { return unchanged(outline, corners) }
  if not (worst is some(mark) and mark.error <= allowed_error) {
    panic("a smaller cover has fitted stretches, and they have all passed the check")
  }

  nodes =
    stretches.map(stretch => Node { ..outline.nodes[stretch.start], handles: stretch.handles })
  sources = stretches.map(stretch => stretch.start)
  Simplified { outline: Outline { nodes }, sources, corners, worst }
}

fn unchanged(outline: Outline, take corners: List<Size>) -> Simplified {
  claim result.has_nodes_of(outline) and result.keeps_what_it_must(outline)
  claim identical(result.outline, outline) and result.worst is none

  sources: List<Size> = List.filled_by(outline.nodes.size, node => node)
  Simplified { outline, sources, corners, worst: none }
}

fn indexes_of(marks: [Bool]) -> List<Size> {
  claim every index in result { index < marks.size and marks[index] }

  var indexes = List<Size>()
  for index, is_marked in marks {
    if is_marked { indexes.push(index) }
  }

  indexes
}

// The outline's own edges have no error, so this is none if there are only those.
fn worst_error(samples: Samples, stretches: [Stretch]) -> Mark? {
  proved require every stretch in stretches { stretch.start < stretch.end < samples.of_node.size }
  claim never panics except ["deep recursion"]
  claim terminates
  claim if result is some(mark) {
    any stretch in stretches {
      stretch.end > stretch.start + 1 and identical(stretch_error(samples, stretch), mark)
    }
  }

  claim every stretch in stretches {
    if stretch.end > stretch.start + 1 {
      result is some(mark) and stretch_error(samples, stretch).error <= mark.error
    }
  }

  var worst: Mark? = none
  for stretch in stretches {
    if stretch.end == stretch.start + 1 { continue }
    mark = stretch_error(samples, stretch)
    if worst is some(known) and known.error >= mark.error { continue }
    worst = mark
  }

  worst
}

// The search may ask about any stretch, so this refuses one that isn't on the outline.
fn passes_check(samples: Samples, stretch: Stretch, allowed_error: F64) -> Bool {
  stretch.start < stretch.end < samples.of_node.size
    and stretch_error(samples, stretch).error <= allowed_error
}

fn stretch_error(samples: Samples, stretch: Stretch) -> Mark {
  curve = Curve {
    start: samples.node_point(stretch.start),
    handles: stretch.handles,
    end: samples.node_point(stretch.end),
  }

  plain.worst_error(curve, samples.between(stretch.start, stretch.end))
}

// Simplifies one outline. The lanes propose its curves, and the plain check has the last word.

part proofs/simplifying

import ./candidates { Stretch }
import ./cover
import ./fitting/fitter { Fitter }
import ./geometry { Curve, Node, Outline }
import ./plain { Mark }
import ./rounding { Decimals }
import ./sampling { Samples }
import ./sides
import ./straight { Side, Straightness }

pub data Simplified {
  outline: Outline,
  sources: List<Size>,  // For each node, its index in the original outline.
  corners: List<Size>,  // The original indexes of the nodes that were found to be corners.
  worst: Mark?,  // The sample that is farthest from its curve, or none if nothing was changed.
  sides: List<Side> = [],  // The straight sides, by original indexes, if they were asked for.
}

// The nodes are some of the original ones, in order, at the very same coordinates, and pinned if
// and only if they were.
pub spec fn Simplified.has_nodes_of(self, original: Outline) -> Bool {
  @sources.size == @outline.nodes.size and every i in 0..@sources.size {
    @sources[i] < original.nodes.size
      and (i == 0 or @sources[i - 1] < @sources[i])
      and identical(@outline.nodes[i].point, original.nodes[@sources[i]].point)
      and @outline.nodes[i].is_pinned == original.nodes[@sources[i]].is_pinned
  }
}

pub spec fn Simplified.keeps_what_it_must(self, original: Outline) -> Bool {
  every node in 0..original.nodes.size {
    if node == 0 or original.nodes[node].is_pinned or @corners.has(node) { @sources.has(node) }
  }
}

// The original node that an edge ends at. The count of nodes stands for the return to the start.
pub spec fn Simplified.end_of(self, edge: Int, original: Outline) -> Int {
  @sources.get(edge + 1) else original.nodes.size
}

// The edge stands for more than one of the original's.
pub spec fn Simplified.is_fitted(self, edge: Int, original: Outline) -> Bool {
  0 <= edge < @sources.size and @end_of(edge, original) != @sources[edge] + 1
}

// An edge between two neighbors that both stay is left as it was.
pub spec fn Simplified.keeps_own_edges(self, original: Outline) -> Bool {
  @has_nodes_of(original) and every i in 0..@sources.size {
    @is_fitted(i, original) or identical(@outline.edge(i), original.edge(@sources[i]))
  }
}

// No two sides share an edge. Each keeps its two ends, and inside it only pins and the start. Its
// edges are lines, apart from those that are left as they were.
pub spec fn Simplified.keeps_its_sides(self, original: Outline) -> Bool {
  @has_nodes_of(original) and straight.share_no_edge(@sides) and every side in @sides {
    @sources.has(side.first) and @sources.has(side.last) and every i in 0..@sources.size {
      node = @sources[i]
      if side.has_edge(node) {
        (node == side.first or node == 0 or original.nodes[node].is_pinned)
          and (@outline.nodes[i].handles is none or not @is_fitted(i, original))
      }
    }
  }
}

// No new handle has more decimals than were asked for, except in an x or y that is its own node's.
pub spec fn Simplified.has_rounded_handles(self, original: Outline, decimals: Int?) -> Bool {
  @has_nodes_of(original) and every i in 0..@sources.size {
    if @is_fitted(i, original) { rounding.has_rounded_handles(@outline.edge(i), decimals) }
  }
}

// Each sample of a replaced stretch is within the allowed error of the edge that replaces it.
pub spec fn stays_near(
  answer: Simplified,
  original: Outline,
  samples: Samples,
  allowed_error: F64,
) -> Bool {
  answer.has_nodes_of(original)
    and samples.has_nodes_of(original)
    and every i in 0..answer.sources.size {
      if answer.is_fitted(i, original) {
        every sample in samples.between(answer.sources[i], answer.end_of(i, original)) {
          plain.comes_within(answer.outline.edge(i), sample, allowed_error)
        }
      }
    }
}

// The mark is the plain check's measurement of one of those samples, and no other's is larger.
pub spec fn is_worst(answer: Simplified, mark: Mark, original: Outline, samples: Samples) -> Bool {
  answer.has_nodes_of(original)
    and samples.has_nodes_of(original)
    and (every i in 0..answer.sources.size {
      if answer.is_fitted(i, original) {
        every sample in samples.between(answer.sources[i], answer.end_of(i, original)) {
          plain.measure(answer.outline.edge(i), sample).error <= mark.error
        }
      }
    })
    and any i in 0..answer.sources.size {
      answer.is_fitted(i, original)
        and any sample in samples.between(answer.sources[i], answer.end_of(i, original)) {
          identical(plain.measure(answer.outline.edge(i), sample), mark)
        }
    }
}

pub spec fn Simplified.is_smaller_or_unchanged(
  self,
  original: Outline,
  allowed_error: F64,
) -> Bool {
  match @worst {
    none => identical(@outline, original)
    some(mark) => @outline.nodes.size < original.nodes.size and mark.error <= allowed_error
  }
}

pub fn simplify(
  outline: Outline,
  allowed_error: F64,
  corner_degrees: F64,
  straight_sides: Straightness?,
  decimals: Decimals?,
) -> Simplified {
  proved require allowed_error.is_finite()
  claim never panics except ["deep recursion"]
  claim terminates
  claim result.has_nodes_of(outline) and result.keeps_what_it_must(outline)
  claim result.is_smaller_or_unchanged(outline, allowed_error)
  claim result.keeps_own_edges(outline) and result.keeps_its_sides(outline)
  claim result.has_rounded_handles(outline, decimals)
  claim straight_sides is not none or result.sides.is_empty()
  claim result.outline.control_point_count() <= outline.control_point_count()
  claim if outline.is_finite() { result.outline.is_finite() }
  claim if result.worst is some(mark) {
    samples = Samples.of(outline, allowed_error)
    stays_near(result, outline, samples, allowed_error) and is_worst(result, mark, outline, samples)
  }

  if outline.nodes.is_empty() { return unchanged(outline, [], []) }

  var fitter = Fitter.new(outline, allowed_error, corner_degrees, decimals)
  is_corner = fitter.joints.map(joint => joint.is_corner)
  corners = indexes_of(is_corner)
  var must_keep =
    List.filled_by(outline.nodes.size, i => outline.nodes[i].is_pinned or is_corner[i])
  found: List<Side> = if straight_sides is some(wanted) { sides.find(fitter, wanted) } else { [] }
  straight.keep(found, edit fitter, edit must_keep)
  prove every node in 0..outline.nodes.size {
    if outline.nodes[node].is_pinned or corners.has(node) { must_keep[node] }
  }

  proof runs_suit_sides(fitter, must_keep, found)
  var stretches = cover.fewest(fitter, must_keep)
  var worst = worst_error(fitter.samples, stretches)

  // The check is too slow to run on every candidate, and seldom disagrees with the lanes. It can
  // when the coordinates are so large that rounding moves a handle by about the allowed error.
  if worst is some(mark) and not (mark.error <= allowed_error) {
    fitter.screen = passes_check(_, _, allowed_error)
    proof check_accepts_parts(fitter, found, allowed_error)
    stretches = cover.fewest(fitter, must_keep)
    worst = worst_error(fitter.samples, stretches)
  }

  prove worst is not none or every i in 0..stretches.size { stretches[i].end == i + 1 }
  if stretches.size >= outline.nodes.size {
    proof every_node_stays(stretches, outline.nodes.size)
    same = unchanged(outline, corners, found)
    proof kept_in_answer(same, outline, stretches, fitter.is_on_side, must_keep)
    return same
  }

  answer = replaced(outline, stretches, corners, found, worst)
  proof mark_holds_for_answer(answer, outline, fitter.samples, stretches, allowed_error)
  proof rounded_in_answer(answer, outline, fitter.samples, stretches, decimals)
  proof kept_in_answer(answer, outline, stretches, fitter.is_on_side, must_keep)
  answer
}

// Returns the answer whose edges are the stretches.
fn replaced(
  outline: Outline,
  stretches: [Stretch],
  take corners: List<Size>,
  take found: List<Side>,
  worst: Mark?,
) -> Simplified {
  proved require cover.are_in_order(stretches, 0, outline.nodes.size)
  proved require every stretch in stretches { stretch.may_replace(outline) }
  claim never panics
  claim result.corners == corners and result.sides == found and identical(result.worst, worst)
  claim result.has_nodes_of(outline) and result.keeps_own_edges(outline)
  claim result.outline.control_point_count() <= outline.control_point_count()
  claim if outline.is_finite() { result.outline.is_finite() }
  claim is_made_of(result, stretches, outline)

  var nodes = List<Node>()
  for i, stretch in stretches {
    spec done = outline.nodes[..if i == 0 { 0 } else { stretches[i - 1].end }]

    invariant nodes.size == i and control_points(nodes) <= control_points(done)
    invariant every k in 0..i {
      identical(nodes[k], Node {
        ..outline.nodes[stretches[k].start],
        handles: stretches[k].handles,
      })
    }

    nodes.push(Node { ..outline.nodes[stretch.start], handles: stretch.handles })
  }

  sources = stretches.map(stretch => stretch.start)
  Simplified { outline: Outline { nodes }, sources, corners, worst, sides: found }
}

fn unchanged(outline: Outline, take corners: List<Size>, take found: List<Side>) -> Simplified {
  claim result.has_nodes_of(outline) and result.keeps_what_it_must(outline)
  claim identical(result.outline, outline)
    and result.worst is none
    and result.sides == found
    and result.corners == corners
  claim result.sources.size == outline.nodes.size
    and every i in 0..outline.nodes.size { result.sources[i] == i }
  claim result.keeps_own_edges(outline)
    and every i in 0..result.sources.size { not result.is_fitted(i, outline) }

  sources: List<Size> = List.filled_by(outline.nodes.size, node => node)
  Simplified { outline, sources, corners, worst: none, sides: found }
}

fn indexes_of(marks: [Bool]) -> List<Size> {
  claim every index in result { index < marks.size and marks[index] }

  var indexes = List<Size>()
  for index, is_marked in marks {
    if is_marked { indexes.push(index) }
  }

  indexes
}

// The outline's own edges have no error, so this is none if there are only those.
fn worst_error(samples: Samples, stretches: [Stretch]) -> Mark? {
  proved require every stretch in stretches { stretch.start < stretch.end < samples.of_node.size }
  claim never panics except ["deep recursion"]
  claim terminates
  claim if result is some(mark) {
    any stretch in stretches {
      stretch.end > stretch.start + 1 and identical(stretch_error(samples, stretch), mark)
    }
  }

  claim every stretch in stretches {
    if stretch.end > stretch.start + 1 {
      result is some(mark) and stretch_error(samples, stretch).error <= mark.error
    }
  }

  claim if result is some(mark) { is_worst_of(mark, samples, stretches) }

  var worst: Mark? = none
  for stretch in stretches {
    if stretch.end == stretch.start + 1 { continue }
    mark = stretch_error(samples, stretch)
    if worst is some(known) and known.error >= mark.error { continue }
    worst = mark
  }

  worst
}

// The search may ask about any stretch, so this refuses one that isn't on the outline.
fn passes_check(samples: Samples, stretch: Stretch, allowed_error: F64) -> Bool {
  stretch.start < stretch.end < samples.of_node.size
    and stretch_error(samples, stretch).error <= allowed_error
}

fn stretch_error(samples: Samples, stretch: Stretch) -> Mark {
  plain.worst_error(curve_of(samples, stretch), samples.between(stretch.start, stretch.end))
}

fn curve_of(samples: Samples, stretch: Stretch) -> Curve {
  Curve {
    start: samples.node_point(stretch.start),
    handles: stretch.handles,
    end: samples.node_point(stretch.end),
  }
}

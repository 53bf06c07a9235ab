// Simplifies one outline. The lanes propose its curves, and the plain check has the last word.

import ./candidates { Fitter, Stretch }
import ./cover
import ../../src/geometry { Curve, Node, Outline }
import ./plain { Mark }
import ../../src/rounding { Decimals }
import ./sampling { Samples }
import ./sides
import ../../src/straight { Side, Straightness }

pub data Simplified {
  outline: Outline,
  sources: List<Size>,  // For each node, its index in the original outline.
  corners: List<Size>,  // The original indexes of the nodes that were found to be corners.
  worst: Mark?,  // The sample that is farthest from its curve, or none if nothing was changed.
  sides: List<Side>,
}

pub fn simplify(
  outline: Outline,
  allowed_error: F64,
  corner_degrees: F64,
  straight_sides: Straightness?,
  decimals: Decimals?,
) -> Simplified {
  if outline.nodes.is_empty() { return unchanged(outline, [], []) }

  var fitter = Fitter.new(outline, allowed_error, corner_degrees)
  fitter.decimals = decimals
  samples = copy fitter.samples
  is_corner = fitter.joints.map(joint => joint.is_corner)
  corners = indexes_of(is_corner)
  var must_keep =
    List.filled_by(outline.nodes.size, i => outline.nodes[i].is_pinned or is_corner[i])
  var listed = List<Side>(), lines = List<Size>()
  if straight_sides is some(wanted) {
    for side in sides.find(fitter, wanted.length, wanted.tolerance) {
      last = side.last % outline.nodes.size
      listed.push(Side { first: side.first, last })
      (must_keep[side.first], must_keep[last]) = (true, true)
      sides.direct_ends(side, edit fitter)
      for (start, end) in sides.parts_of(side, outline) {
        if end > start + 1 { lines.push(start) }
      }
    }
  }

  var stretches = cover.fewest(edit fitter, must_keep, _ => true, lines)
  var worst = worst_error(samples, stretches)

  // The check is too slow to run on every candidate, and seldom disagrees with the lanes. It can
  // when the coordinates are so large that rounding moves a handle by about the allowed error.
  if worst is some(mark) and not (mark.error <= allowed_error) {
    stretches = cover.fewest(edit fitter, must_keep, stretch => {
      stretch_error(samples, stretch).error <= allowed_error
    }, lines)

    worst = worst_error(samples, stretches)
  }

  if stretches.size >= outline.nodes.size { return unchanged(outline, corners, listed) }
  if not (worst is some(mark) and mark.error <= allowed_error) {
    panic("a smaller cover has fitted stretches, and they have all passed the check")
  }

  nodes =
    stretches.map(stretch => Node { ..outline.nodes[stretch.start], handles: stretch.handles })
  sources = stretches.map(stretch => stretch.start)
  Simplified { outline: Outline { nodes }, sources, corners, worst, sides: listed }
}

fn unchanged(outline: Outline, take corners: List<Size>, take listed: List<Side>) -> Simplified {
  sources: List<Size> = List.filled_by(outline.nodes.size, node => node)
  Simplified { outline, sources, corners, worst: none, sides: listed }
}

fn indexes_of(marks: [Bool]) -> List<Size> {
  var indexes = List<Size>()
  for index, is_marked in marks {
    if is_marked { indexes.push(index) }
  }

  indexes
}

// The outline's own edges have no error, so this is none if there are only those.
fn worst_error(samples: Samples, stretches: [Stretch]) -> Mark? {
  var worst: Mark? = none
  for stretch in stretches {
    if stretch.end == stretch.start + 1 { continue }
    mark = stretch_error(samples, stretch)
    if worst is some(known) and known.error >= mark.error { continue }
    worst = mark
  }

  worst
}

fn stretch_error(samples: Samples, stretch: Stretch) -> Mark {
  curve = Curve {
    start: samples.node_point(stretch.start),
    handles: stretch.handles,
    end: samples.node_point(stretch.end),
  }

  plain.worst_error(curve, samples.between(stretch.start, stretch.end))
}

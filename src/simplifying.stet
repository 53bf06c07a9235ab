// Simplifies one outline. The lanes propose its curves, and the plain check has the last word.

import ./candidates { Fitter, Stretch }
import ./cover
import ./geometry { Curve, Node, Outline }
import ./plain { Mark }
import ./sampling { Samples }

pub data Simplified {
  outline: Outline,
  sources: List<Size>,  // For each node, its index in the original outline.
  corners: List<Size>,  // The original indexes of the nodes that were found to be corners.
  worst: Mark?,  // The sample that is farthest from its curve, or none if nothing was changed.
}

pub fn simplify(outline: Outline, allowed_error: F64, corner_degrees: F64) -> Simplified {
  if outline.nodes.is_empty() {
    return Simplified { outline, sources: [], corners: [], worst: none }
  }

  var fitter = Fitter.new(outline, allowed_error, corner_degrees)
  samples = copy fitter.samples
  var corners = List<Size>(), must_keep = List<Bool>()
  for index, node in outline.nodes {
    if fitter.joints[index].is_corner { corners.push(index) }
    must_keep.push(node.is_pinned or fitter.joints[index].is_corner)
  }

  var stretches = cover.fewest(edit fitter, must_keep, _ => true)
  var worst = worst_error(samples, stretches)

  // The check is too slow to run on every candidate, and seldom disagrees with the lanes. It can
  // when the coordinates are so large that rounding moves a handle by about the allowed error.
  if worst is some(mark) and mark.error > allowed_error {
    stretches = cover.fewest(edit fitter, must_keep, stretch => {
      stretch_error(samples, stretch).error <= allowed_error
    })

    worst = worst_error(samples, stretches)
  }

  nodes =
    stretches.map(stretch => Node { ..outline.nodes[stretch.start], handles: stretch.handles })
  sources = stretches.map(stretch => stretch.start)
  Simplified { outline: Outline { nodes }, sources, corners, worst }
}

// The outline's own edges have no error, so this is none if there are only those.
fn worst_error(samples: Samples, stretches: [Stretch]) -> Mark? {
  fitted = stretches.filter(stretch => stretch.end > stretch.start + 1)
  fitted.map(stretch => stretch_error(samples, stretch)).max_by(mark => mark.error)
}

fn stretch_error(samples: Samples, stretch: Stretch) -> Mark {
  curve = Curve {
    start: samples.node_point(stretch.start),
    handles: stretch.handles,
    end: samples.node_point(stretch.end),
  }

  plain.worst_error(curve, samples.between(stretch.start, stretch.end))
}

// Checks that a point which just misses another doesn't change an outline's corners.

import fewer { Handles, Outline, simplify }
import ../src/shapes { chopped, point }

fn polygon(places: [(F64, F64)]) -> Outline { Outline.polygon(places.map(((x, y)) => point(x, y))) }

// Goes the other way round, from the same start.
fn backward(outline: Outline) -> Outline {
  Outline {
    nodes: List.filled_by(outline.nodes.size, i => {
      edge = outline.edge(outline.nodes.size - 1 - i)
      handles = edge.handles.map(both => Handles { first: both.second, second: both.first })
      fewer.Node { point: edge.end, handles }
    }),
  }
}

test "a handle that just misses its node doesn't hide a corner" {
  (third, second) = each(((15.0, 8.0), point(16.0, 5.0)), ((10.0, 10.0), point(13.0, 5.0)))
  var drawn = polygon([(0.0, 0.0), (10.0, 0.0), third, (0.0, 10.0)])
  drawn.nodes[1].handles = Handles { first: point(10.0 + each(0.0, 1e-12, 0.001), 0.0), second }
  answer = simplify([chopped(if each(false, true) { backward(drawn) } else { drawn }, 10)], 0.05)[0]
  expect answer.sources == [0, 10, 20, 30] and answer.corners == [0, 10, 20, 30]
}

// Helps the gallery and the icon set to draw their shapes.

import fewer { Curve, Handles, Node, Point }

pub fn at(x: F64, y: F64) -> Point { Point { x, y } }
pub fn line_from(point: Point) -> Node { Node { point } }

pub fn curve_from(point: Point, first: Point, second: Point) -> Node {
  Node { point, handles: Handles { first, second } }
}

// Measures the two lines by way of the edge's middle, which is a little short for a curve.
pub fn rough_length(edge: Curve) -> F64 {
  edge.start.distance_to(edge.at(0.5)) + edge.at(0.5).distance_to(edge.end)
}

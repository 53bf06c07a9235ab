// Points, curves and closed outlines.

pub data Point { x: F64, y: F64 }

pub fn Point.plus(self, other: Point) -> Point { Point { x: @x + other.x, y: @y + other.y } }
pub fn Point.minus(self, other: Point) -> Point { Point { x: @x - other.x, y: @y - other.y } }
pub fn Point.times(self, factor: F64) -> Point { Point { x: @x * factor, y: @y * factor } }
pub fn Point.dot(self, other: Point) -> F64 { @x * other.x + @y * other.y }
pub fn Point.cross(self, other: Point) -> F64 { @x * other.y - @y * other.x }
pub fn Point.length(self) -> F64 { @x.hypot(@y) }
pub fn Point.distance_to(self, other: Point) -> F64 { @minus(other).length() }
pub fn Point.is_finite(self) -> Bool { @x.is_finite() and @y.is_finite() }

// Returns the point that is `share` of the way to `other`.
pub fn Point.toward(self, other: Point, share: F64) -> Point {
  @plus(other.minus(self).times(share))
}

// Returns a vector of length 1 in the same direction. A zero vector has none, and stays zero.
pub fn Point.unit(self) -> Point {
  length = @length()
  if length == 0.0 { self } else { Point { x: @x / length, y: @y / length } }
}

// Returns the angle between two vectors, from 0 to 180, or 0 if either is zero.
pub fn Point.degrees_to(self, other: Point) -> F64 {
  if @length() == 0.0 or other.length() == 0.0 { return 0.0 }

  // A product of two lengths could overflow, or come to zero.
  (from, to) = (@unit(), other.unit())
  from.cross(to).abs().atan2(from.dot(to)).to_degrees()
}

// A straight line between two points, for measuring how far other points are from it.
pub type Segment { start: Point, end: Point, direction: Point, pub readonly length: F64 }

pub inline fn Segment.new(start: Point, end: Point) -> Segment {
  Segment { start, end, direction: end.minus(start).unit(), length: end.distance_to(start) }
}

pub fn Segment.distance_to(self, point: Point) -> F64 {
  offset = point.minus(@start)
  along = @direction.dot(offset)
  if along <= 0.0 { return offset.length() }
  if along >= @length { return point.distance_to(@end) }
  @direction.cross(offset).abs()
}

pub fn Segment.is_within(self, point: Point, distance: F64) -> Bool {
  @distance_to(point) <= distance
}

// The places that are at most a distance from a segment.
pub data Band { segment: Segment, most: F64 }

pub fn Band.has(self, point: Point) -> Bool { @segment.is_within(point, @most) }

// Returns how far outside a point is. That is 0 just when the band has it.
pub fn Band.excess(self, point: Point) -> F64 {
  distance = @segment.distance_to(point)
  if distance <= @most { 0.0 } else { distance - @most }
}

// The two inner control points of a cubic Bézier curve, in the order of SVG's C command.
pub data Handles { first: Point, second: Point }

pub fn Handles.is_finite(self) -> Bool { @first.is_finite() and @second.is_finite() }

// A cubic Bézier curve, or a straight line if it has no handles.
pub data Curve { start: Point, handles: Handles?, end: Point }

// Returns the point at `t`, which runs from 0 at the start to 1 at the end.
pub fn Curve.at(self, t: F64) -> Point {
  handles = @handles else return @start.toward(@end, t)
  middle = handles.first.toward(handles.second, t)
  early = @start.toward(handles.first, t).toward(middle, t)
  late = middle.toward(handles.second.toward(@end, t), t)
  early.toward(late, t)
}

// Returns a vector in the direction that the curve sets off in, or zero if it goes nowhere.
pub fn Curve.leaving(self) -> Point {
  if @handles is some(handles) {
    if handles.first != @start { return handles.first.minus(@start) }
    if handles.second != @start { return handles.second.minus(@start) }
  }

  @end.minus(@start)
}

// Returns a vector in the direction that the curve has at its end, or zero if it goes nowhere.
pub fn Curve.arriving(self) -> Point {
  handles = @handles.map(handles => Handles { first: handles.second, second: handles.first })
  Curve { start: @end, handles, end: @start }.leaving().times(-1.0)
}

// A point that an outline passes through, with the edge from it to the next node.
pub data Node {
  point: Point,
  handles: Handles? = none,  // The edge is straight if there are none.
  is_pinned: Bool = false,
}

pub fn Node.is_finite(self) -> Bool {
  claim result
    == (@point.x.is_finite() and @point.y.is_finite() and match @handles {
      none => true
      some(both) =>
        [both.first.x, both.first.y, both.second.x, both.second.y].all(n => n.is_finite())
    })

  handles = @handles else return @point.is_finite()
  @point.is_finite() and handles.is_finite()
}

// The last node's edge leads back to the first node, so an outline can't be open.
pub data Outline { nodes: List<Node> }

pub spec fn Outline.is_finite(self) -> Bool { @nodes.all(node => node.is_finite()) }

// Returns the outline that joins the points with straight edges.
pub fn Outline.polygon(points: [Point]) -> Outline {
  Outline { nodes: points.map(point => Node { point }) }
}

// Returns the edge that leaves a node.
pub fn Outline.edge(self, index: Size) -> Curve {
  require index < @nodes.size
  claim identical(result.start, @nodes[index].point)
    and identical(result.handles, @nodes[index].handles)

  // Each edge ends where the next begins, and the last one closes the outline.
  claim identical(result.end, (@nodes.get(index + 1) else @nodes[0]).point)

  node = @nodes[index]
  Curve { start: node.point, handles: node.handles, end: @nodes[(index + 1) % @nodes.size].point }
}

// Counts the nodes and their handles.
pub fn Outline.control_point_count(self) -> Int {
  claim result == @nodes.sum(node => if node.handles is none { 1 } else { 3 })

  @nodes.size + 2 * @nodes.count(node => node.handles is not none)
}

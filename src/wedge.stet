// Keeps track of the directions in which a line through one point can pass near some others. It may
// allow too many directions, but never too few, whatever is rounded or overflows.

import ./geometry { Point }

const zero = Point { x: 0.0, y: 0.0 }

// Its lengths are multiplied by `scale`, so that their products stay in range.
pub type Wedge {
  apex: Point,
  scale: F64,
  slack: F64,  // How near is near enough.
  // The directions go counterclockwise from `right` to `left`. Both are zero until a point has
  // ruled some out.
  right: Point = zero,
  left: Point = zero,
  farthest_squared: F64 = 0.0,
  is_two_way: Bool = false,  // There are points on both sides of the apex.
}

// The slack has been scaled already, and has to allow for rounding.
pub fn Wedge.new(apex: Point, scale: F64, slack: F64) -> Wedge { Wedge { apex, scale, slack } }

pub inline fn Wedge.add(edit self, point: Point) {
  var offset = point.minus(@apex).times(@scale)
  squared = offset.dot(offset)

  // Leaving out the nearest points keeps a wedge within 60 degrees, where its two ways are clear.
  if not (squared > 4.0 * @slack * @slack) { return }
  if squared > @farthest_squared { @farthest_squared = squared }
  if offset.dot(@right) < 0.0 { (offset, @is_two_way) = (offset.times(-1.0), true) }
  ahead = offset.times((squared - @slack * @slack).sqrt())
  aside = Point { x: -offset.y, y: offset.x }.times(@slack)
  if @right.cross(ahead.minus(aside)) >= 0.0 { @right = ahead.minus(aside) }
  if ahead.plus(aside).cross(@left) >= 0.0 { @left = ahead.plus(aside) }
}

// Says whether some line through the apex may pass near all of the points.
pub inline fn Wedge.has_line(self) -> Bool { not (@right.cross(@left) < 0.0) }

// The same, for a segment that starts at the apex.
pub inline fn Wedge.has_segment(self) -> Bool { @has_line() and not @is_two_way }

// The same, for the segment from the apex to `end`.
pub inline fn Wedge.has_segment_to(self, end: Point) -> Bool {
  offset = end.minus(@apex).times(@scale)
  squared = offset.dot(offset)
  is_short = squared < @farthest_squared and squared.sqrt() + @slack < @farthest_squared.sqrt()
  @has_segment() and not (is_short or @right.cross(offset) < 0.0 or offset.cross(@left) < 0.0)
}

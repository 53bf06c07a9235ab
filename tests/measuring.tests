// Measures curves and outlines for the tests. It shares no code with the package's own check or its
// sampler, so that a slip in those can't hide itself.

import fewer { Curve, Handles, Outline, Point }
import ../src/shapes { point }

// Uses the textbook formula.
pub fn place_on(curve: Curve, t: F64) -> Point {
  s = 1.0 - t
  handles = curve.handles else return curve.start.times(s).plus(curve.end.times(t))
  early = curve.start.times(s * s * s).plus(handles.first.times(3.0 * s * s * t))
  early.plus(handles.second.times(3.0 * s * t * t)).plus(curve.end.times(t * t * t))
}

pub fn flattened(curve: Curve, steps: Int) -> List<Point> {
  if curve.handles is none { return [curve.start, curve.end] }
  List.filled_by(steps + 1, step => place_on(curve, F64(step) / F64(steps)))
}

// Returns an edge's samples without its end, as NOTES.md defines them.
pub fn samples_of_edge(edge: Curve, allowed_error: F64) -> List<Point> {
  var span = edge.start.distance_to(edge.end) / 2.0
  if edge.handles is some(both) {
    sides = [(edge.start, both.first), (both.first, both.second), (both.second, edge.end)]
    lengths = sides.map(((from, to)) => from.distance_to(to))
    span = 2.0 * (lengths[0] + lengths[1] + lengths[2])
  }

  var steps = if edge.handles is none { 1 } else { 3 }
  while steps < 256 and F64(steps) < (span / allowed_error).sqrt() { steps += 1 }
  List.filled_by(steps, step => place_on(edge, F64(step) / F64(steps)))
}

pub fn distance_to_path(place: Point, path: [Point]) -> F64 {
  var least = F64.infinity()
  for i in 1..path.size {
    side = path[i].minus(path[i - 1])
    offset = place.minus(path[i - 1])
    share = if side.dot(side) == 0.0 { 0.0 } else { offset.dot(side) / side.dot(side) }
    least = min(least, offset.distance_to(side.times(share.clamp(0.0, 1.0))))
  }

  least
}

// Says whether the line through `from` and `to` has the two places clearly on opposite sides.
fn separates(from: Point, to: Point, one: Point, other: Point) -> Bool {
  direction = to.minus(from).unit()
  (left, right) = (direction.cross(one.minus(from)), direction.cross(other.minus(from)))
  min(left, right) < -1e-9 and max(left, right) > 1e-9
}

pub fn crosses_itself(curve: Curve) -> Bool { parts_cross(curve, (0.0, 1.0), (0.0, 1.0), 3) }

// Each part is a range of t. Two chords can cross where the curve only comes close, so a crossing
// has to still be there after looking closer, `zooms` times.
fn parts_cross(curve: Curve, early: (F64, F64), late: (F64, F64), zooms: Int) -> Bool {
  (early_ts, late_ts) = (steps_across(early), steps_across(late))
  (one, other) = (early_ts.map(t => place_on(curve, t)), late_ts.map(t => place_on(curve, t)))
  for i in 1..one.size {
    for j in 1..other.size {
      if early_ts[i] >= late_ts[j - 1] { continue }
      (a, b, c, d) = (one[i - 1], one[i], other[j - 1], other[j])
      if not (separates(a, b, c, d) and separates(c, d, a, b)) { continue }
      if zooms == 0 or parts_cross(curve, around(early_ts, i), around(late_ts, j), zooms - 1) {
        return true
      }
    }
  }

  false
}

fn steps_across(part: (F64, F64)) -> List<F64> {
  List.filled_by(32, step => part.0 + (part.1 - part.0) * F64(step) / 31.0)
}

// Returns the step that ends at an index, with its neighbors.
fn around(ts: [F64], index: Int) -> (F64, F64) {
  (ts[max(index - 2, 0)], ts[min(index + 1, ts.size - 1)])
}

// It's negative if the outline goes clockwise.
pub fn area_of(outline: Outline) -> F64 {
  var area = 0.0
  for index in 0..outline.nodes.size {
    path = flattened(outline.edge(index), 20)
    for i in 1..path.size { area += path[i - 1].cross(path[i]) / 2.0 }
  }

  area
}

// Returns the longer side of the box around the outline.
pub fn size_of(outline: Outline) -> F64 {
  path = List.filled_by(outline.nodes.size, i => flattened(outline.edge(i), 20)).flatten()
  max(spread(path.map(place => place.x)), spread(path.map(place => place.y)))
}

fn spread(numbers: [F64]) -> F64 { (numbers.max() else 0.0) - (numbers.min() else 0.0) }

test "a curve that stops just short of itself isn't taken for one that crosses" {
  handles = Handles { first: point(12.0, 4.0), second: point(4.0, 11.0) }
  curve = Curve { start: point(11.0, 11.0), handles, end: point(11.0, 9.0) }
  expect not crosses_itself(curve)
  expect crosses_itself(Curve { ..curve, end: point(11.01, 9.0) })
}

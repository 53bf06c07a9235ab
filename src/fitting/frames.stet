// Converts between an outline's coordinates and the lanes'. A stretch's frame has its origin at the
// stretch's start and its x axis along the outline there, and measures in perimeters.

import ../geometry { Handles, Point }
import ../joints { Joint }
import ../sampling { Samples }
import ./batch { HandleRows }
import ./fitter { Fitter }

// It subtracts before it rounds, so an icon that is far from the origin loses nothing.
pub data Frame { origin: Point, axis: Point, distance: F64, scale: F64 }

pub fn Frame.at(fitter: Fitter, start: Size) -> Frame {
  Frame {
    origin: fitter.samples.node_point(start),
    axis: axis_at(fitter, start),
    distance: fitter.samples.node_distance(start),
    scale: fitter.scale,
  }
}

// The lanes need an axis even where the outline has no direction.
fn axis_at(fitter: Fitter, node: Size) -> Point {
  direction = fitter.joints[node].leaving
  if direction.dot(direction) > 0.0 { direction } else { Point { x: 1.0, y: 0.0 } }
}

pub inline fn Frame.sample(self, samples: Samples, index: Size) -> batch.Sample {
  @convert(samples.points[index], samples.distances[index])
}

pub inline fn Frame.convert(self, point: Point, distance: F64) -> batch.Sample {
  offset = point.minus(@origin).times(@scale)
  batch.Sample {
    x: F32(@axis.dot(offset)),
    y: F32(@axis.cross(offset)),
    distance: F32((distance - @distance) * @scale),
  }
}

pub inline fn Frame.set_end(
  self,
  end: Point,
  distance: F64,
  arriving: Point,
  k: Int,
  edit lanes: batch.Lanes,
) {
  sample = @convert(end, distance)
  (lanes.end_x[k], lanes.end_y[k]) = (sample.x, sample.y)
  lanes.length[k] = sample.distance
  lanes.back_x[k] = F32(-@axis.dot(arriving))
  lanes.back_y[k] = F32(-@axis.cross(arriving))
}

// Fills `loaded` with the samples from `first` on.
pub simd fn Frame.load(self, samples: Samples, first: Size, edit loaded: [batch.Sample]) {
  points = samples.points[first..first + loaded.size]
  distances = samples.distances[first..first + loaded.size]
  for i in 0..loaded.size { loaded[i] = @convert(points[i], distances[i]) }
}

pub fn may_turn(joint: Joint) -> F32 {
  if joint.is_corner { 1.0 } else { 0.0 }
}

// Returns the handles in lane k, whose stretch goes from `start` to `end`.
pub fn handles_in_lane(
  fitter: Fitter,
  start: Size,
  end: Size,
  rows: HandleRows,
  k: Int,
) -> Handles {
  Handles {
    first: handle(fitter, start, axis_at(fitter, start), rows[0][k], rows[1][k]),
    second: handle(fitter, end, back_from(fitter, end), rows[2][k], rows[3][k]),
  }
}

// This undoes `handles_in_lane`.
pub fn put_in_lane(
  fitter: Fitter,
  start: Size,
  end: Size,
  handles: Handles,
  k: Int,
  edit rows: HandleRows,
) {
  (rows[0][k], rows[1][k]) = along_and_left(fitter, start, axis_at(fitter, start), handles.first)
  (rows[2][k], rows[3][k]) = along_and_left(fitter, end, back_from(fitter, end), handles.second)
}

fn back_from(fitter: Fitter, end: Size) -> Point { fitter.joint(end).arriving.times(-1.0) }

fn handle(fitter: Fitter, node: Size, tangent: Point, along: F32, left: F32) -> Point {
  offset = tangent.times(F64(along)).plus(Point { x: -tangent.y, y: tangent.x }.times(F64(left)))
  fitter.samples.node_point(node).plus(offset.times(1.0 / fitter.scale))
}

fn along_and_left(fitter: Fitter, node: Size, tangent: Point, place: Point) -> (F32, F32) {
  offset = place.minus(fitter.samples.node_point(node)).times(fitter.scale)
  (F32(tangent.dot(offset)), F32(tangent.cross(offset)))
}

// Fits a batch of stretches that reach the same node. Each lane has its own frame and samples.

import ../candidates { Candidate, Stretch }
import ../geometry { Point }
import ./batch { Row, lane_count }
import ./fitter { Fitter }
import ./frames { Frame, may_turn }
import ./rounded
import ./verdicts

const empty_row = batch.SampleRow { x: batch.zeros, y: batch.zeros }

// Says whether `passing` can take the outline's stretches. The zeros that it pads a lane with
// only have no effect where the numbers are finite.
pub fn can_fit(fitter: Fitter) -> Bool { (fitter.scale * fitter.samples.perimeter()).is_finite() }

spec fn may_start_at(fitter: Fitter, starts: [Size], end: Size) -> Bool {
  1 <= starts.size <= lane_count
    and starts.all(start => start + 2 <= end)
    and end <= fitter.outline.nodes.size
}

// Fits a stretch from each of `starts` to `end`, and returns those that pass.
pub fn passing(fitter: Fitter, starts: [Size], end: Size) -> List<Stretch> {
  require 1 <= starts.size <= lane_count
  proved require may_start_at(fitter, starts, end)
  claim never panics
  claim terminates
  claim every stretch in result {
    starts.has(stretch.start)
      and stretch.end == end
      and stretch.may_replace(fitter.outline)
      and stretch.is_rounded(fitter.samples, fitter.decimals)
      and stretch.cost >= 0.0
  }

  frames = frames_at(fitter, starts)
  lanes = lanes_to(fitter, starts, frames, end)
  effort = verdicts.full_effort(fitter)
  (samples, distances) = samples_to(fitter, starts, frames, end, lanes)
  var places = distances
  var fits = batch.fit_apart(samples, lanes, effort, edit places)
  candidates = starts.map(start => Candidate { start, end })
  if rounded.rows_to_remeasure(fitter, candidates, fits, effort.limit) is some(rows) {
    fits.remeasure_apart(rows, samples, lanes, edit places)
  }

  verdicts.passing(fitter, candidates, fits)
}

type Frames = [Frame; lane_count]

// Spare lanes repeat the last start.
fn frames_at(fitter: Fitter, starts: [Size]) -> Frames {
  var frames = [Frame.at(fitter, starts[starts.size - 1]); lane_count]
  for k, start in starts { frames[k] = Frame.at(fitter, start) }
  frames
}

fn lanes_to(fitter: Fitter, starts: [Size], frames: Frames, end: Size) -> batch.Lanes {
  joint = fitter.joint(end)
  var lanes = batch.Lanes { end_may_turn: [may_turn(joint); lane_count] }
  for k in 0..lane_count {
    lanes.start_may_turn[k] = may_turn(fitter.joints[starts[min(k, starts.size - 1)]])
    (point, distance) = (fitter.samples.node_point(end), fitter.samples.node_distance(end))
    frames[k].set_end(point, distance, joint.arriving, k, edit lanes)
  }

  lanes
}

// Returns each lane's samples and their distances, with zeros before the lane's own start.
simd fn samples_to(
  fitter: Fitter,
  starts: [Size],
  frames: Frames,
  end: Size,
  lanes: batch.Lanes,
) -> (List<batch.SampleRow>, List<Row>) {
  proved require may_start_at(fitter, starts, end)
  claim never panics
  claim terminates
  claim result.0.size == result.1.size

  var x = [0.0; lane_count], y = [0.0; lane_count], distance = [0.0; lane_count]
  var axis_x = [0.0; lane_count], axis_y = [0.0; lane_count]
  for k, frame in frames {
    (x[k], y[k], distance[k]) = (frame.origin.x, frame.origin.y, frame.distance)
    (axis_x[k], axis_y[k]) = (frame.axis.x, frame.axis.y)
  }

  first = fitter.samples.of_node[starts.min() else panic("a batch has a stretch")] + 1
  count = fitter.samples.of_node[end] + 1 - first
  var rows = List<batch.SampleRow>(), distances = List<Row>()
  rows.reserve(count)
  distances.reserve(count)
  for i in 0..count {
    (point, along) = (fitter.samples.points[first + i], fitter.samples.distances[first + i])
    var row = empty_row, row_distances = batch.zeros
    for k in 0..lane_count {
      frame = Frame {
        origin: Point { x: x[k], y: y[k] },
        axis: Point { x: axis_x[k], y: axis_y[k] },
        distance: distance[k],
        scale: fitter.scale,
      }

      sample = frame.convert(point, along)
      row.set(k, sample, lanes)
      row_distances[k] = sample.distance
    }

    rows.push(row)
    distances.push(row_distances)
  }

  for k in 0..lane_count {
    for i in 0..fitter.samples.of_node[starts[min(k, starts.size - 1)]] + 1 - first {
      (rows[i].x[k], rows[i].y[k], distances[i][k]) = (0.0, 0.0, 0.0)
    }
  }

  (rows, distances)
}

// Finds where an outline has zigzagged too often for any one curve to follow it. That keeps the
// search of a long, wavy outline from trying every pair of its nodes.

import ./geometry { Point }
import ./reviews { Schedule }
import ./sampling { Samples }

// Along any axis, a cubic's speed is a quadratic, so it turns back at most twice.
const most_reversals = 2.0

const diagonal = 0.5.sqrt()

const axes = [
  Point { x: 1.0, y: 0.0 },
  Point { x: 0.0, y: 1.0 },
  Point { x: diagonal, y: diagonal },
  Point { x: diagonal, y: -diagonal },
]

const lane_count = 8

const zeros = [0.0; lane_count]

// For each review of a run, returns the last node that a stretch from there or before it could
// reach.
pub fn for_reviews(samples: Samples, first: Size, last: Size, allowed_error: F64) -> List<Size> {
  proved require first < last < samples.of_node.size
  claim never panics
  claim terminates
  claim result.size == Schedule { first, last }.count()
  claim result.all(horizon => horizon <= last)

  schedule = Schedule { first, last }
  starts = List.filled_by(schedule.count(), review => Size(schedule.node_of(review)))
  var horizons = List<Size>(), horizon = last
  for some_starts in starts.chunks(lane_count) {
    invariant horizons.size + _rest.remaining().sum(part => part.size) == starts.size
    invariant horizon <= last and horizons.all(each => each <= last)

    for found in find(samples, some_starts, horizon, allowed_error) {
      horizon = min(horizon, found)
      horizons.push(horizon)
    }
  }

  horizons
}

// Returns the horizon of each start, up to `limit`. A leg counts once it's longer than the allowed
// error at both of its ends could explain.
simd fn find(samples: Samples, starts: [Size], limit: Size, allowed_error: F64) -> List<Size> {
  require 1 <= starts.size <= lane_count
  proved require limit < samples.of_node.size and starts.all(start => start < samples.of_node.size)
  claim never panics
  claim terminates
  claim result.size == starts.size

  var from = zeros, x = zeros, y = zeros, horizons = zeros
  for k in 0..lane_count {
    start = starts[min(k, starts.size - 1)]
    origin = samples.node_point(start)
    (from[k], x[k], y[k], horizons[k]) = (F64(start), origin.x, origin.y, F64(limit))
  }

  var low = [zeros; 4], high = [zeros; 4], legs = [zeros; 4], heading = [zeros; 4]
  for node in (starts.min() else panic("there is a start")) + 1..limit + 1 {
    invariant are_node_numbers(horizons)

    (point, number) = (samples.node_point(node), F64(node))
    var most_legs = zeros
    for a in 0..4 {
      for k in 0..lane_count {
        along = point.minus(Point { x: x[k], y: y[k] }).dot(axes[a])
        place = if number > from[k] { along } else { 0.0 }
        (least, most) = (min(low[a][k], place), max(high[a][k], place))
        turns_up = (heading[a][k] != 1.0) & (place - least > 2.0 * allowed_error)
        turns_down = (heading[a][k] != -1.0) & (most - place > 2.0 * allowed_error)
        turns = turns_up | turns_down
        legs[a][k] += if turns { 1.0 } else { 0.0 }
        heading[a][k] = if turns_up { 1.0 } else if turns_down { -1.0 } else { heading[a][k] }
        low[a][k] = if turns { place } else { least }
        high[a][k] = if turns { place } else { most }
        most_legs[k] = if legs[a][k] > most_legs[k] { legs[a][k] } else { most_legs[k] }
      }
    }

    var open = 0
    for k in 0..lane_count {
      is_past = (most_legs[k] > most_reversals + 1.0) & (number <= horizons[k])
      horizons[k] = if is_past { number - 1.0 } else { horizons[k] }
      open += Int(number < horizons[k])
    }

    if open == 0 { break }
  }

  horizons[..starts.size].map(horizon => Size(horizon.to_int() else panic("it's a node's number")))
}

spec fn are_node_numbers(lanes: [F64; lane_count]) -> Bool {
  every k in 0..lane_count { 0.0 <= lanes[k] <= F64(1 << 56) }
}

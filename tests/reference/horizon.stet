// Finds where an outline has zigzagged too often for any one curve to follow it. That keeps the
// search of a long, wavy outline from trying every pair of its nodes.

import ../../src/geometry { Point }
import ./sampling { Samples }

// Along any axis, a cubic's speed is a quadratic, so it turns back at most twice.
const most_reversals = 2

const diagonal = 0.5.sqrt()

const axes = [
  Point { x: 1.0, y: 0.0 },
  Point { x: 0.0, y: 1.0 },
  Point { x: diagonal, y: diagonal },
  Point { x: diagonal, y: -diagonal },
]

// Returns the last node, up to `limit`, that a stretch from `start` or before it could reach.
pub fn find(samples: Samples, start: Size, limit: Size, allowed_error: F64) -> Size {
  var horizon = limit
  for axis in axes {
    horizon = along_axis(samples, start, horizon, axis, allowed_error)
  }

  horizon
}

// A leg counts once it's longer than the allowed error at both of its ends could explain.
fn along_axis(samples: Samples, start: Size, limit: Size, axis: Point, allowed_error: F64) -> Size {
  origin = samples.node_point(start)
  var low = 0.0, high = 0.0, legs = 0, heading = 0
  for node in start + 1..=limit {
    place = samples.node_point(node).minus(origin).dot(axis)
    (low, high) = (min(low, place), max(high, place))
    turns_up = heading != 1 and place - low > 2.0 * allowed_error
    turns_down = heading != -1 and high - place > 2.0 * allowed_error
    if turns_up or turns_down {
      legs += 1
      if legs > most_reversals + 1 { return node - 1 }
      (heading, low, high) = (if turns_up { 1 } else { -1 }, place, place)
    }
  }

  limit
}

// A pointed corner is a sharp turn among wiggles, which still looks like a point from a little way
// off.

import math
import ../geometry { Point }
import ../surveying { Survey, look_count }
import ./steps { Steps }

// Among steps, a circle with a radius of 16 grains can look pointed, and seem to turn by 42.1.
const least_degrees_among_steps = 43.0

// `turn` is the node's turn as it's seen, and `degrees` is the least that makes a corner.
pub fn fits(survey: Survey, steps: Steps, node: Size, turn: F64, degrees: F64) -> Bool {
  turn >= degrees
    and (turn >= least_degrees_among_steps or not steps.are_near(survey, node))
    and is_more_v_than_u(survey, node)
}

// In a tracing, two turns may be exactly a corner's size apart. Rounding may add this share to it.
const size_rounding = 1e-9

// The corners that were found already hide what is behind them, and it has to turn by enough
// without that.
pub fn has_room(survey: Survey, node: Size, is_corner: [Bool], degrees: F64) -> Bool {
  room = survey.room_around(node, is_corner, survey.reach())
  room.least() > survey.corner_size() * (1.0 + size_rounding)
    and survey.directions_seen(node, room).turn() >= degrees
}

// How far to look to tell a corner from a tight bend, and by how many square grains the corner has
// to be the better fit. These were chosen on traced circles and polygons, like those in the tests.
const longest_look_in_grains = 12.0
const least_lead = 0.7

// The midpoints of chords across a V move away from its tip in proportion to their reach, and
// across a U in proportion to its square. This compares how much of their movement each of those
// explains.
fn is_more_v_than_u(survey: Survey, node: Size) -> Bool {
  samples = survey.samples
  here = samples.node_distance(node)
  var middles = [Point { x: 0.0, y: 0.0 }; look_count + 1]
  var behind = samples.of_node[node], ahead = samples.of_node[node]
  for step in 0..=look_count {
    distance = survey.grain * longest_look_in_grains * F64(step) / F64(look_count)
    back = samples.point_at(here - distance, edit behind)
    middle = back.toward(samples.point_at(here + distance, edit ahead), 0.5)
    middles[step] = middle.minus(samples.node_point(node)).times(1.0 / survey.grain)
  }

  lead = explained(middles, step => step) - explained(middles, step => step * step)
  lead > least_lead
}

// Returns the sum of squares of the part of the points' movement that follows a trend.
fn explained(points: [Point], trend: fn(F64) -> F64) -> F64 {
  values = List.filled_by(points.size, step => trend(F64(step)))
  mean = math.sum(values) / F64(values.size)
  var covariance = Point { x: 0.0, y: 0.0 }, variance = 0.0
  for step, value in values {
    covariance = covariance.plus(points[step].times(value - mean))
    variance += (value - mean) * (value - mean)
  }

  covariance.dot(covariance) / variance
}

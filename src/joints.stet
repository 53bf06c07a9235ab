// Works out how the outline passes through each node: around a corner, or smoothly in some
// direction.

import math
import ./geometry { Outline, Point }
import ./sampling { Samples }
import ./surveying { Directions, Room, Survey, drawn_directions, look_count }
import ./tidying

// How far an edge may wander from its direction beside a corner, and still be clean.
const crisp_degrees = 5.0

// How far to look to tell a corner from a tight bend, and by how many square grains the corner has
// to be the better fit. These were chosen on traced circles and polygons, like those in the tests.
const pointed_reach_in_grains = 12.0
const least_pointed_lead = 0.7

// Two sharp turns that are this close together, in grains, are one blunt corner.
const corner_size_in_grains = 4.0

// In a tracing they may be exactly that far apart, which rounding may add this share to.
const size_rounding = 1e-9

// A tracing's step is a pixel or its diagonal, and turns by 45 or 90 degrees and back again.
const longest_step_in_grains = 1.5
const least_step_degrees = 40.0

// Among steps, a circle with a radius of 16 grains can look pointed, and seem to turn by 42.1.
const least_traced_point_degrees = 43.0

// Where two straight sides of a tracing meet, the node shows this much of their turn, and hides no
// more than this. The sides bend by less than this share of it, and a circle's by two thirds.
const least_shown_degrees = 25.0
const most_hidden_degrees = 25.0
const most_side_bend = 0.3

// A node whose edges differ by less than this was drawn to be smooth.
const smooth_degrees = 0.5

// A turn that equals `corner_degrees` may be rounded down by up to this share of it.
const turn_rounding = 1e-9

// The directions have length 1, unless the outline goes nowhere. They differ only at a corner.
pub data Joint { is_corner: Bool, arriving: Point, leaving: Point }

// Returns a joint for each node.
pub fn find(
  outline: Outline,
  samples: Samples,
  allowed_error: F64,
  corner_degrees: F64,
) -> List<Joint> {
  proved require samples.of_node.size == outline.nodes.size + 1
  claim never panics
  claim terminates
  claim result.size == outline.nodes.size

  survey = Survey.new(samples, drawn_directions(outline), allowed_error)
  drawn = survey.drawn
  degrees = corner_degrees * (1.0 - turn_rounding)
  miss = tidying.most_miss(allowed_error, samples.perimeter())

  // A node that is more than a grain away is no copy, but the other corner of a thin bar's end.
  originals = tidying.originals(outline, min(miss, survey.grain))
  tidy = tidying.tidied(outline, originals, miss)
  found = if tidy == outline {
    find_corners(survey, degrees)
  } else {
    tidy_samples = Samples.of(tidy, allowed_error)
    directions = tidy_directions(tidy, originals, drawn)
    find_corners(Survey.new(tidy_samples, directions, allowed_error), degrees)
  }

  var is_corner = List.filled(drawn.size, false)
  for node, original in originals {
    if found[node] { is_corner[original] = true }
  }

  List.filled_by(drawn.size, node => {
    room = survey.room_around(node, is_corner, survey.reach())
    if is_corner[node] {
      seen = survey.directions_seen(node, room)
      return Joint { is_corner: true, arriving: seen.arriving.unit(), leaving: seen.leaving.unit() }
    }

    touches_curve = outline.nodes[node].handles is not none
      or outline.nodes[(node + drawn.size - 1) % drawn.size].handles is not none
    tangent = if outline.nodes[node].is_pinned and is_corner[originals[node]] {
      // A corner's copy that has to stay goes by the side that leads away from the corner.
      ways = if touches_curve { drawn[node] } else { survey.directions_seen(node, room) }
      if room.ahead < room.behind { ways.arriving } else { ways.leaving }
    } else if touches_curve and drawn[node].turn() < smooth_degrees {
      drawn[node].arriving
    } else {
      survey.tangent_seen(node, room)
    }

    Joint { is_corner: false, arriving: tangent.unit(), leaving: tangent.unit() }
  })
}

// Says whether the outline turns by more than a right angle at a node that isn't a corner.
pub fn has_hairpin(samples: Samples, joints: [Joint]) -> Bool {
  proved require samples.of_node.size == joints.size + 1
  claim never panics
  claim terminates

  for node in 1..joints.size {
    around = samples.points[samples.of_node[node] - 1..]
    turns_back = around[1].minus(around[0]).unit().dot(around[2].minus(around[1])) < 0.0
    if turns_back and not joints[node].is_corner { return true }
  }

  false
}

// A copy may really be the next node of a finely cut outline. Moving it then bends the edge beyond
// it, which can split a turn. So the nodes that would get no turn, since they're repeated, get the
// directions of the edges that were drawn into and out of their group.
fn tidy_directions(tidy: Outline, originals: [Size], drawn: [Directions]) -> List<Directions> {
  proved require originals.size == drawn.size == tidy.nodes.size
  proved require originals.all(each => each < drawn.size)
  claim never panics
  claim terminates
  claim result.size == drawn.size

  var of_group = copy drawn, is_repeated = List.filled(drawn.size, false)
  for node, original in originals {
    next = (node + 1) % drawn.size
    is_repeated[node] = originals[next] == original and tidy.edge(node).leaving().length() == 0.0
    if is_repeated[node] { continue }
    of_group[original].leaving = drawn[node].leaving
    of_group[originals[next]].arriving = drawn[next].arriving
  }

  own = drawn_directions(tidy)
  List.filled_by(drawn.size, node => {
    if is_repeated[node] { of_group[originals[node]] } else { own[node] }
  })
}

// A sharp turn between clean edges is a corner. Among wiggles, it also has to look like one from a
// little way off. A tracing's steps can fake or hide a blunt point, so there it's straight sides
// that make one. The sharpest of those are taken first, and then hide what is behind them, so that
// a corner's neighbors don't borrow its turn.
fn find_corners(survey: Survey, degrees: F64) -> List<Bool> {
  claim never panics
  claim terminates
  claim result.size == survey.drawn.size

  (drawn, grain, reach) = (survey.drawn[..], survey.grain, survey.reach())
  is_step = find_steps(survey)
  var is_corner = List.filled(drawn.size, false), sharp = List<Suspect>()
  for node, directions in drawn {
    invariant is_corner.size == drawn.size and sharp.all(each => each.node < drawn.size)

    if directions.turn() < degrees { continue }
    turn = survey.directions_seen(node, Room { behind: reach, ahead: reach }).turn()
    if is_crisp(survey, node, directions, grain * corner_size_in_grains) {
      // Seen from far enough, the small steps beside a corner can line up with its sides too.
      room = survey.room_around(node, is_corner, reach)
      is_corner[node] = room.least() >= grain * corner_size_in_grains / 2.0
      continue
    }

    if turn < min(degrees, least_shown_degrees) { continue }
    is_traced = survey.room_around(node, is_step, reach).least() < reach
    least_turn = if is_traced { max(degrees, least_traced_point_degrees) } else { degrees }
    if turn >= least_turn and is_pointed(survey, node) {
      sharp.push(Suspect { node, turn, looks_pointed: true })
    } else if is_traced and joins_straight_sides(survey, node, reach, turn, degrees) {
      sharp.push(Suspect { node, turn, looks_pointed: false })
    }
  }

  sharp.sort_by(suspect => -suspect.turn)
  for Suspect { node, looks_pointed, .. } in sharp {
    is_corner[node] = if looks_pointed {
      room = survey.room_around(node, is_corner, reach)
      room.least() > grain * corner_size_in_grains * (1.0 + size_rounding)
        and survey.directions_seen(node, room).turn() >= degrees
    } else {
      clear = grain * pointed_reach_in_grains
      survey.room_around(node, is_corner, clear).least() >= clear
    }
  }

  is_corner
}

// A node that is a corner unless a sharper one is too near.
data Suspect { node: Size, turn: F64, looks_pointed: Bool }

// Marks both ends of each short sidestep, after which the outline goes on as it did before.
fn find_steps(survey: Survey) -> List<Bool> {
  claim never panics
  claim terminates
  claim result.size == survey.drawn.size

  (samples, drawn, grain) = (survey.samples, survey.drawn[..], survey.grain)
  var turns = List<Size>(), is_step = List.filled(drawn.size, false)
  for node, directions in drawn {
    if directions.turn() >= least_step_degrees { turns.push(node) }
  }

  for at, node in turns {
    next = turns[(at + 1) % turns.size]
    length = samples.node_point(node).distance_to(samples.node_point(next))
    if length > grain * longest_step_in_grains { continue }
    if drawn[node].arriving.degrees_to(drawn[next].leaving) < crisp_degrees {
      (is_step[node], is_step[next]) = (true, true)
    }
  }

  is_step
}

// Says whether the outline is straight for three reaches on both sides of a node, and those sides
// turn by `degrees`. A rounded corner has such sides too, but shows too little of their turn.
fn joins_straight_sides(survey: Survey, node: Size, reach: F64, shown: F64, degrees: F64) -> Bool {
  (back, bend_behind) = side_seen(survey, node, -reach)
  (onward, bend_ahead) = side_seen(survey, node, reach)
  turn = back.times(-1.0).degrees_to(onward)
  turn >= degrees
    and shown >= max(least_shown_degrees, turn - most_hidden_degrees)
    and bend_behind + bend_ahead < most_side_bend * turn
}

// Returns the direction of the next three reaches of the outline, and how many degrees they bend
// by.
fn side_seen(survey: Survey, node: Size, reach: F64) -> (Point, F64) {
  near = survey.mean_offset(node, reach)
  middle = survey.mean_offset(node, reach, skipped: reach)
  far = survey.mean_offset(node, reach, skipped: 2.0 * reach)
  (far.minus(near), middle.minus(near).degrees_to(far.minus(middle)))
}

// Says whether the outline holds its drawn directions for `reach` on both sides of a node.
fn is_crisp(survey: Survey, node: Size, drawn: Directions, reach: F64) -> Bool {
  survey.mean_offset(node, -reach).times(-1.0).degrees_to(drawn.arriving) < crisp_degrees
    and survey.mean_offset(node, reach).degrees_to(drawn.leaving) < crisp_degrees
}

// Says whether the outline around a node is more like a V than a U. The midpoints of chords across
// a V move away from its tip in proportion to their reach, and across a U in proportion to its
// square. This compares how much of their movement each of those explains.
fn is_pointed(survey: Survey, node: Size) -> Bool {
  (samples, grain) = (survey.samples, survey.grain)
  here = samples.node_distance(node)
  var middles = [Point { x: 0.0, y: 0.0 }; look_count + 1]
  var behind = samples.of_node[node], ahead = samples.of_node[node]
  for step in 0..=look_count {
    distance = grain * pointed_reach_in_grains * F64(step) / F64(look_count)
    back = samples.point_at(here - distance, edit behind)
    middle = back.toward(samples.point_at(here + distance, edit ahead), 0.5)
    middles[step] = middle.minus(samples.node_point(node)).times(1.0 / grain)
  }

  lead = explained(middles, step => step) - explained(middles, step => step * step)
  lead > least_pointed_lead
}

// Returns the sum of squares of the part of the points' movement that follows a trend.
fn explained(points: [Point], trend: fn(F64) -> F64) -> F64 {
  values = List.filled_by(points.size, step => trend(F64(step)))
  mean = math.sum(values) / F64(values.size)
  var covariance = Point { x: 0.0, y: 0.0 }, variance = 0.0
  for step, value in values {
    covariance = covariance.plus(points[step].times(value - mean))
    variance += (value - mean) * (value - mean)
  }

  covariance.dot(covariance) / variance
}

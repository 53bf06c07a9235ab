// Among a tracing's steps, a blunt corner needn't look pointed. There it's the straight sides
// before and after it that make it one.

import ../geometry { Point }
import ../surveying { Survey }
import ./steps { Steps }

// The node shows this much of the sides' turn, and hides no more than this. A rounded corner has
// straight sides too, but shows too little of their turn.
const least_shown_degrees = 25.0
const most_hidden_degrees = 25.0

// The sides bend by less than this share of their turn, and a circle's by two thirds.
const most_bend = 0.3

// `shown` is the node's turn as it's seen, and `degrees` is the least that makes a corner.
pub fn fits(survey: Survey, steps: Steps, node: Size, shown: F64, degrees: F64) -> Bool {
  if not (shown >= least_shown_degrees and steps.are_near(survey, node)) { return false }
  (back, bend_behind) = side_seen(survey, node, -survey.reach())
  (onward, bend_ahead) = side_seen(survey, node, survey.reach())
  turn = back.times(-1.0).degrees_to(onward)
  turn >= degrees
    and shown >= turn - most_hidden_degrees
    and bend_behind + bend_ahead < most_bend * turn
}

// Returns the direction of the next three reaches of the outline, and how many degrees they bend
// by.
fn side_seen(survey: Survey, node: Size, reach: F64) -> (Point, F64) {
  near = survey.mean_offset(node, reach)
  middle = survey.mean_offset(node, reach, skipped: reach)
  far = survey.mean_offset(node, reach, skipped: 2.0 * reach)
  (far.minus(near), middle.minus(near).degrees_to(far.minus(middle)))
}

// The nodes that are nearer than this to a corner see much the same sides as it does.
const least_room_in_grains = 12.0

pub fn has_room(survey: Survey, node: Size, is_corner: [Bool]) -> Bool {
  needed = survey.grain * least_room_in_grains
  survey.room_around(node, is_corner, needed).least() >= needed
}

// A crisp corner is a sharp turn between clean edges, as in a drawing.

import ../surveying { Survey }

// How far an edge may wander from its direction beside a corner, and still be clean.
const most_wander_degrees = 5.0

// Says whether the outline holds its drawn directions for a corner's size on both sides of a node.
pub fn fits(survey: Survey, node: Size) -> Bool {
  (drawn, size) = (survey.drawn[node], survey.corner_size())
  survey.mean_offset(node, -size).times(-1.0).degrees_to(drawn.arriving) < most_wander_degrees
    and survey.mean_offset(node, size).degrees_to(drawn.leaving) < most_wander_degrees
}

// Seen from far enough, the small steps beside a corner can line up with its sides too.
pub fn has_room(survey: Survey, node: Size, is_corner: [Bool]) -> Bool {
  survey.room_around(node, is_corner, survey.reach()).least() >= survey.corner_size() / 2.0
}

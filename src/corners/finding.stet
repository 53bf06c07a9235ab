// Finds an outline's corners. There are three kinds, and each has a module beside this one, which
// says whether a node looks like that kind and how much room it needs.

import ../surveying { Room, Survey }
import ./between_sides
import ./crisp
import ./pointed
import ./steps { Steps }

// A turn that equals `corner_degrees` may be rounded down by up to this share of it.
const turn_rounding = 1e-9

// Says of each node whether it's a corner.
pub fn find_corners(survey: Survey, corner_degrees: F64) -> List<Bool> {
  claim never panics
  claim terminates
  claim result.size == survey.drawn.size

  degrees = corner_degrees * (1.0 - turn_rounding)
  var is_corner = List.filled(survey.drawn.size, false)
  for Suspect { node, kind, .. } in ranked_suspects(survey, degrees) {
    is_corner[node] = match kind {
      :crisp => crisp.has_room(survey, node, is_corner)
      :pointed => pointed.has_room(survey, node, is_corner, degrees)
      :between_sides => between_sides.has_room(survey, node, is_corner)
    }
  }

  is_corner
}

type Kind = crisp | pointed | between_sides

// A node that is a corner, unless one that goes before it is too near. `turn` is as it's seen.
data Suspect { node: Size, kind: Kind, turn: F64 }

// The crisp ones go first, in the outline's order. Of the rest the sharpest go first, so that a
// corner's neighbors don't borrow its turn.
fn ranked_suspects(survey: Survey, degrees: F64) -> List<Suspect> {
  claim never panics
  claim terminates
  claim every each in result { each.node < survey.drawn.size }

  steps = Steps.of(survey)
  var suspects = List<Suspect>()
  for node in 0..survey.drawn.size {
    if suspect_at(survey, steps, node, degrees) is some(suspect) { suspects.push(suspect) }
  }

  suspects.sort_by(each => if each.kind == :crisp { -F64.infinity() } else { -each.turn })
  suspects
}

// A corner of any kind has to turn by enough as it's drawn. It's of the first kind that it fits.
fn suspect_at(survey: Survey, steps: Steps, node: Size, degrees: F64) -> Suspect? {
  if survey.drawn[node].turn() < degrees { return none }
  turn = survey.directions_seen(node, Room { behind: survey.reach(), ahead: survey.reach() }).turn()
  kind: Kind = if crisp.fits(survey, node) {
    :crisp
  } else if pointed.fits(survey, steps, node, turn, degrees) {
    :pointed
  } else if between_sides.fits(survey, steps, node, turn, degrees) {
    :between_sides
  } else {
    return none
  }

  Suspect { node, kind, turn }
}

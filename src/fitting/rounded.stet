// Gives a fitted curve the decimals that the caller asked for, and sees what that does to it.

import ../candidates { Candidate }
import ../geometry { Handles, Point }
import ../rounding
import ./batch { Fits, HandleRows }
import ./fitter { Fitter }
import ./frames

// Returns the handles that a caller would get.
pub fn handles(fitter: Fitter, start: Size, end: Size, fitted: Handles) -> Handles {
  decimals = fitter.decimals else return fitted
  Handles {
    first: rounding.round_handle(fitted.first, fitter.samples.node_point(start), decimals),
    second: rounding.round_handle(fitted.second, fitter.samples.node_point(end), decimals),
  }
}

// Returns the rounded handles of each candidate's lane, for its curve to be measured again. That is
// none if no decimals were asked for, or if no curve was within the limit as it was fitted.
pub fn rows_to_remeasure(
  fitter: Fitter,
  candidates: [Candidate],
  fits: Fits,
  limit: F32,
) -> HandleRows? {
  if fitter.decimals is none or not fits.has_curve_within(limit) { return none }
  var rows = copy fits.handles
  for k, Candidate { start, end } in candidates {
    fitted = frames.handles_in_lane(fitter, start, end, fits.handles, k)
    frames.put_in_lane(fitter, start, end, handles(fitter, start, end, fitted), k, edit rows)
  }

  rows
}

// Says whether rounding has put a smooth node's handle on the node, or beside or behind it.
pub fn has_kink(fitter: Fitter, node: Size, fitted: Point, rounded: Point) -> Bool {
  if rounded == fitted or fitter.joint(node).is_corner { return false }
  point = fitter.samples.node_point(node)
  rounded.minus(point).unit().dot(fitted.minus(point).unit()) <= 0.0
}

// The plain version of the search. It gives every candidate a full fit, with no probes, horizons or
// reviews, and shares only the fits with the real one.

import ../src/cover
import ../src/fitting/batch { lane_count }
import ../src/fitting/fan { Fan }
import ../src/fitting/fitter { Fitter }
import ../src/geometry { Point }
import ../src/rounding { Decimals }
import ../src/sides
import ../src/straight { Straightness }
import ./generators { Case }

// The fewest stretches that cover an outline: out of all that pass, out of those that the search
// has to try, and out of those of them that no probe may rule out, since they touch a kept node.
pub data Counts { of_all: Int, of_required: Int, of_sure: Int }

pub fn fewest(fitter: Fitter, must_keep: [Bool]) -> Counts {
  var least = List.filled_by(must_keep.size + 1, node => {
    Counts { of_all: node, of_required: node, of_sure: node }
  })

  for start in 0..must_keep.size {
    for end in [start + 1] + passing_ends(fitter, must_keep, start) {
      before = least[start]
      edit after = least[end]
      after.of_all = min(after.of_all, before.of_all + 1)
      is_sure = end == start + 1 or is_kept(must_keep, start) or is_kept(must_keep, end)
      may_gain = before.of_required + 1 < after.of_required
        or (is_sure and before.of_sure + 1 < after.of_sure)
      if not may_gain or doubles_back_three_times(fitter, start, end) { continue }
      after.of_required = min(after.of_required, before.of_required + 1)
      if is_sure { after.of_sure = min(after.of_sure, before.of_sure + 1) }
    }
  }

  least[must_keep.size]
}

fn is_kept(must_keep: [Bool], node: Int) -> Bool {
  node == 0 or node == must_keep.size or must_keep[node]
}

fn passing_ends(fitter: Fitter, must_keep: [Bool], start: Size) -> List<Int> {
  require start < must_keep.size, must_keep.size == fitter.outline.nodes.size

  var ends = List<Size>(), passing = List<Int>()
  for end in start + 2..must_keep.size + 1 {
    invariant ends.all(each => start + 2 <= each <= must_keep.size)

    if must_keep[end - 1] { break }
    ends.push(end)
  }

  // A part of a side is always one line.
  if fitter.is_on_side[start] { return ends.last_items(1).map(end => Int(end)) }
  for some_ends in ends.chunks(lane_count) {
    for stretch in Fan.new(fitter, start).passing(some_ends) { passing.push(stretch.end) }
  }

  passing
}

// Looks for five nodes that go to and fro along an axis or a diagonal, each time by more than twice
// the allowed error.
fn doubles_back_three_times(fitter: Fitter, start: Size, end: Size) -> Bool {
  nodes = fitter.outline.nodes
  points = List.filled_by(end + 1 - start, i => nodes[(start + i) % nodes.size].point)
  [(1.0, 0.0), (0.0, 1.0), (1.0, 1.0), (1.0, -1.0)].any(((x, y)) => {
    axis = Point { x, y }.unit()
    places = points.map(point => point.minus(points[0]).dot(axis))

    // The most legs that end at each node, with the last one going up or going down.
    var up = List.filled(places.size, 0), down = List.filled(places.size, 0)
    for to, place in places {
      for from in 0..to {
        if place - places[from] > 2.0 * fitter.allowed_error {
          up[to] = max(up[to], down[from] + 1)
        } else if places[from] - place > 2.0 * fitter.allowed_error {
          down[to] = max(down[to], up[from] + 1)
        }
      }
    }

    (up + down).any(legs => legs >= 4)
  })
}

// Says what is wrong with the number of stretches that the real search finds, if anything is. With
// `probes_may_err`, it needn't find a stretch that lies between two nodes that aren't kept.
pub fn find_fault(
  case: Case,
  probes_may_err: Bool = false,
  straight_sides: Straightness? = none,
  decimals: Decimals? = none,
) -> Text? {
  var fitter = Fitter.new(case.outline, case.allowed_error, case.corner_degrees, decimals)
  var must_keep = List.filled_by(case.outline.nodes.size, node => {
    case.outline.nodes[node].is_pinned or fitter.joints[node].is_corner
  })

  if straight_sides is some(wanted) {
    straight.keep(sides.find(fitter, wanted), edit fitter, edit must_keep)
  }

  found = cover.fewest(fitter, must_keep).size
  least = fewest(fitter, must_keep)
  most = if probes_may_err { least.of_sure } else { least.of_required }
  if least.of_all <= found <= most { return none }
  "it found {found} stretches, and not {least.of_all} to {most}"
}

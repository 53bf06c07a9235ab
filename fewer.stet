// Replaces the needless points of an icon's outlines with a few curves.

pub module

import parallel
import ./src/geometry
import ./src/plain
import ./src/rounding { Decimals }
import ./src/sampling { Samples }
import ./src/simplifying
import ./src/straight

pub type Point = geometry.Point
pub type Handles = geometry.Handles
pub type Curve = geometry.Curve
pub type Node = geometry.Node
pub type Outline = geometry.Outline
pub type Mark = plain.Mark
pub type Simplified = simplifying.Simplified
pub type Straightness = straight.Straightness
pub type Side = straight.Side

pub type Problem =
  | bad_allowed_error
  | bad_corner_degrees
  | not_finite(outline: Size, node: Size)
  | bad_side_length
  | bad_side_tolerance
  | bad_decimals

Problem is Shown {
  fn text(self) -> Text {
    match self {
      :bad_allowed_error => "the allowed error has to be a finite number, and at least 0"
      :bad_corner_degrees => "corner_degrees has to be more than 0, and at most 180"
      :not_finite(outline, node) =>
        "node {node} of outline {outline} has a coordinate that isn't finite"
      :bad_side_length => "a side's length has to be a finite number, and more than 0"
      :bad_side_tolerance => "a side's tolerance has to be a finite number, and at least 0"
      :bad_decimals => "the number of decimals has to be from 0 to 9"
    }
  }
}

// Returns each outline with as few of its nodes as will keep all of its samples within
// `allowed_error`, which is in the units of the coordinates. The first node, the pinned nodes and
// the corners always stay. A corner is where the outline turns by at least `corner_degrees`.
// With `straight_sides`, each side that is that long and that straight keeps its two ends, and
// comes back as a line. With `decimals`, from 0 to 9, the new curves' handles are rounded to that
// many, and it's the rounded curves that are within the allowed error.
pub fn simplify(
  outlines: [Outline],
  allowed_error: F64,
  corner_degrees: F64 = 35.0,
  straight_sides: Straightness? = none,
  decimals: Int? = none,
) -> List<Simplified> fails Problem {
  // The only recursion is in the plain check, and is 16 calls deep.
  claim never panics except ["deep recursion"]
  claim terminates
  claim if succeeds {
    result.size == outlines.size and every i in 0..outlines.size {
      result[i].has_nodes_of(outlines[i])
        and result[i].keeps_what_it_must(outlines[i])
        and result[i].is_smaller_or_unchanged(outlines[i], allowed_error)
        and result[i].keeps_own_edges(outlines[i])
        and result[i].outline.control_point_count() <= outlines[i].control_point_count()
    }
  }

  claim if succeeds {
    every answer in result { answer.outline.is_finite() }
  }

  claim if succeeds {
    every i in 0..outlines.size {
      result[i].keeps_its_sides(outlines[i])
        and (straight_sides is not none or result[i].sides.is_empty())
    }
  }

  claim if succeeds {
    every i in 0..outlines.size {
      if result[i].worst is some(mark) {
        samples = Samples.of(outlines[i], allowed_error)
        simplifying.stays_near(result[i], outlines[i], samples, allowed_error)
          and simplifying.is_worst(result[i], mark, outlines[i], samples)
      }
    }
  }

  claim if succeeds {
    every i in 0..outlines.size { result[i].has_rounded_handles(outlines[i], decimals) }
  }

  claim succeeds
    == (allowed_error.is_finite()
      and allowed_error >= 0.0
      and 0.0 < corner_degrees <= 180.0
      and outlines.all(outline => outline.is_finite())
      and if straight_sides is some(wanted) {
        0.0 < wanted.length < F64.infinity() and 0.0 <= wanted.tolerance < F64.infinity()
      }
      and if decimals is some(count) { 0 <= count <= 9 })

  if not (allowed_error.is_finite() and allowed_error >= 0.0) { fail :bad_allowed_error }
  if not (0.0 < corner_degrees <= 180.0) { fail :bad_corner_degrees }
  if straight_sides is some(wanted) {
    if not (wanted.length.is_finite() and wanted.length > 0.0) { fail :bad_side_length }
    if not (wanted.tolerance.is_finite() and wanted.tolerance >= 0.0) { fail :bad_side_tolerance }
  }

  var places: Decimals? = none
  if decimals is some(count) { places = Decimals.of(count) else fail :bad_decimals }

  for index, outline in outlines {
    if outline.nodes.find_where(node => not node.is_finite()) is some(node) {
      fail :not_finite(index, node)
    }
  }

  parallel.map(
    outlines,
    outline => simplifying.simplify(outline, allowed_error, corner_degrees, straight_sides, places),
  )
}

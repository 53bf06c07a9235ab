// Holds what every fit needs to know of one outline, and how far a new edge may miss its samples.

import ../candidates { Stretch }
import ../geometry { Band, Outline, Point, Segment }
import ../joints { Joint }
import ../rounding { Decimals }
import ../sampling { Samples }
import ../surveying

pub type Fitter {
  pub readonly outline: read Outline,
  pub readonly samples: Samples,
  pub readonly joints: List<Joint>,
  pub readonly is_on_side: List<Bool>,  // For each edge, whether it belongs to a straight side.
  pub readonly allowed_error: F64,
  pub readonly decimals: Decimals?,  // What a new curve's handles are rounded to, if anything.
  grain: F64,
  pub readonly curve_limit: F64,  // The most that a curve may miss its samples by.
  // The lanes measure in perimeters, so that an icon of any size fits their range.
  pub readonly scale: F64,
  pub readonly doubles_back: Bool,
  // A fitted stretch that has passed is only used if this agrees. It isn't a closure, since the
  // prover can't follow one through the search's nested parallel loops.
  pub screen: fn(Samples, Stretch) -> Bool = accept_any(_, _),
}
  claim @samples.has_nodes_of(@outline) and @joints.size == @outline.nodes.size
  claim @is_on_side.size == @outline.nodes.size and @allowed_error.is_finite()

pub fn Fitter.new(
  outline: Outline,
  allowed_error: F64,
  corner_degrees: F64,
  decimals: Decimals? = none,
) -> Fitter {
  require not outline.nodes.is_empty(), allowed_error.is_finite()
  claim never panics
  claim terminates
  claim identical(result.samples, Samples.of(outline, allowed_error))
    and identical(result.outline, outline)
    and identical(result.allowed_error, allowed_error)
    and result.decimals == decimals
  claim every edge in 0..outline.nodes.size { not result.is_on_side[edge] }

  samples = Samples.of(outline, allowed_error)
  grain = surveying.grain(samples, allowed_error)
  curve_limit = min(allowed_error, shape_limit(samples))
  found = joints.find(outline, samples, allowed_error, corner_degrees)
  scale = if samples.perimeter() > 0.0 { 1.0 / samples.perimeter() } else { 1.0 }
  doubles_back = joints.has_hairpin(samples, found)
  is_on_side = List.filled(outline.nodes.size, false)
  Fitter {
    outline,
    samples,
    joints: found,
    is_on_side,
    allowed_error,
    decimals,
    grain,
    curve_limit,
    scale,
    doubles_back,
  }
}

pub fn Fitter.put_on_side(edit self, edge: Size) { @is_on_side[edge] = true }

// Makes new curves meet a node in this direction, unless it's a corner.
pub fn Fitter.set_direction(edit self, node: Size, direction: Point) {
  if @joints[node].is_corner { return }
  @joints[node] = Joint { is_corner: false, arriving: direction.unit(), leaving: direction.unit() }
}

// A curve that misses by more than this could flatten a small or thin outline, or make it swell. In
// one that is nearly flat already, the width is mostly the rounding of its coordinates.
fn shape_limit(samples: Samples) -> F64 { max(samples.width() / 4.0, samples.perimeter() / 1000.0) }

fn accept_any(_samples: Samples, _stretch: Stretch) -> Bool { true }

pub fn Fitter.accepts(self, stretch: Stretch) -> Bool { @screen(@samples, stretch) }

// What single precision may hide, as a share of a stretch's length.
const rounding_margin = 2e-6

// Says whether a stretch is so long that its margin for rounding is more than the allowed error.
pub fn Fitter.is_too_long(self, start: Size, end: Size) -> Bool {
  @margin(start, end) > @allowed_error
}

pub fn Fitter.margin(self, start: Size, end: Size) -> F64 {
  rounding_margin * (@samples.node_distance(end) - @samples.node_distance(start))
}

// A line is held to the grain, or a thin outline could become two lines with nothing between.
// What rounding adds doesn't count against that, since an outline may have no width at all.
pub fn Fitter.line_limit(self, margin: F64) -> F64 { min(@grain + 2.0 * margin, @allowed_error) }

// No line that passes misses a sample by more than this.
pub fn Fitter.most_line_error(self) -> F64 { @line_limit(rounding_margin * @samples.perimeter()) }

// Says whether one stretch passes as a line, even if a curve would be better. It needs no lanes.
pub fn Fitter.line_passes(self, start: Size, end: Size) -> Bool {
  proved require start < end <= @outline.nodes.size
  claim never panics
  claim terminates

  band = @line_band(start, end)
  @samples.between(start, end).all(point => band.has(point))
}

// Returns where a stretch's samples have to be, for it to pass as a line.
pub inline fn Fitter.line_band(self, start: Size, end: Size) -> Band {
  margin = @margin(start, end)
  segment = Segment.new(@samples.node_point(start), @samples.node_point(end))
  Band { segment, most: @line_limit(margin) - margin }
}

// The count of nodes stands for the return to the start.
pub fn Fitter.joint(self, node: Size) -> Joint {
  @joints[if node == @joints.size { 0 } else { node }]
}

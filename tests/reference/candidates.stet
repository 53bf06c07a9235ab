// Decides which candidate stretches pass, and what replaces each of them.

import ./batch { Fits, Row, lane_count }
import ../../src/geometry { Handles, Outline, Point }
import ../../src/rounding { Decimals }
import ./joints { Joint }
import ./sampling { Samples }

// A full fit decides whether a stretch passes. A probe fits just a few of its samples, to rule it
// out cheaply. It needs slack, since a few noisy samples can lead it to a worse curve. It needs
// more on an outline that doubles back.
pub table Trial | most_samples: Int | rounds: Int | slack: F64 | slack_if_doubling_back: F64 {
  full          | Int.max_value()   | 8           | 1.0        | 1.0
  probe         | 16                | 10          | 2.0        | 4.0
}

// What single precision may hide, as a share of a stretch's length.
const rounding_margin = 2e-6

// A line that is within 2 degrees of a smooth node's tangent leaves no kink that anyone would see.
const least_smooth_cosine = 0.99939

// Among covers of equal size, lines are better than curves, and curves are better than kinks. These
// costs are added to the square of the share of the allowed error that a stretch uses.
const curve_cost = 1.0
const kink_cost = 2.0

// The edge that replaces the outline from one node to a later one. Node numbers go up to the count
// of nodes, which stands for the return to the start.
pub data Stretch { start: Size, end: Size, handles: Handles?, cost: F64 }

pub type Fitter {
  pub readonly outline: Outline,
  pub readonly samples: Samples,
  pub joints: List<Joint>,
  pub decimals: Decimals? = none,
  pub readonly allowed_error: F64,
  pub readonly grain: F64,
  curve_limit: F64,  // The most that a curve may miss its samples by.
  scale: F64,  // The lanes measure in perimeters, so that an icon of any size fits their range.
  doubles_back: Bool,
  loaded: List<batch.Sample> = [],
  places: List<Row> = [],
}

pub fn Fitter.new(take outline: Outline, allowed_error: F64, corner_degrees: F64) -> Fitter {
  require not outline.nodes.is_empty()

  samples = Samples.of(outline, allowed_error)
  grain = joints.grain(samples, allowed_error)
  curve_limit = min(allowed_error, shape_limit(samples))
  found = joints.find(outline, samples, allowed_error, corner_degrees)
  scale = if samples.perimeter() > 0.0 { 1.0 / samples.perimeter() } else { 1.0 }
  doubles_back = joints.has_hairpin(samples, found)
  Fitter { outline, samples, joints: found, allowed_error, grain, curve_limit, scale, doubles_back }
}

// A curve that misses by more than this could flatten a small or thin outline, or make it swell. In
// one that is nearly flat already, the width is mostly the rounding of its coordinates.
fn shape_limit(samples: Samples) -> F64 { max(samples.width() / 4.0, samples.perimeter() / 1000.0) }

// Returns the stretch that is one of the outline's own edges. It has no error, so it always passes.
pub fn Fitter.own_edge(self, start: Size) -> Stretch {
  handles = @outline.nodes[start].handles
  cost = if handles is none { @line_cost(start, start + 1) } else { curve_cost }
  Stretch { start, end: start + 1, handles, cost }
}

// Fits a stretch from `start` to each of `ends`, and returns those that pass the trial.
pub fn Fitter.passing(edit self, start: Size, ends: [Size], trial: Trial = :full) -> List<Stretch> {
  require 1 <= ends.size <= lane_count

  fits = @fit(start, ends, trial)
  var passed = List<Stretch>()
  for k, end in ends {
    if @judge(start, end, fits, k, trial) is some(stretch) { passed.push(stretch) }
  }

  passed
}

fn Fitter.fit(edit self, start: Size, ends: [Size], trial: Trial) -> Fits {
  frame = Frame {
    origin: @samples.node_point(start),
    axis: @leaving(start),
    distance: @samples.node_distance(start),
    scale: @scale,
  }

  // Spare lanes repeat the last stretch.
  var stretches = batch.Stretches { start_may_turn: [may_turn(@joints[start]); lane_count] }
  for k in 0..lane_count {
    end = ends[min(k, ends.size - 1)]
    sample = frame.sample(@samples, @samples.of_node[end])
    (stretches.end_x[k], stretches.end_y[k]) = (sample.x, sample.y)
    stretches.length[k] = sample.distance
    joint = @joint(end)
    stretches.back_x[k] = F32(-frame.axis.dot(joint.arriving))
    stretches.back_y[k] = F32(-frame.axis.cross(joint.arriving))
    stretches.end_may_turn[k] = may_turn(joint)
  }

  farthest = ends.max() else panic("a batch has a stretch")
  first = @samples.of_node[start]
  span = @samples.of_node[farthest] - first
  count = min(span, trial.most_samples)
  @loaded.clear()
  for step in 1..=count {
    offset = if count == span { step } else { step * span / count }
    @loaded.push(frame.sample(@samples, first + offset))
  }

  @places.grow_to(count, batch.zeros)
  effort = batch.Effort { rounds: trial.rounds, counts_bulge: count == span }
  var fits = batch.fit(@loaded, stretches, effort, edit @places[..count])
  if trial == :probe or @decimals is none { return fits }

  var rows = copy fits.handles
  for k, end in ends {
    handles = @rounded(start, end, @handles(start, end, fits, k))
    onward = handles.first.minus(frame.origin).times(@scale)
    backward = handles.second.minus(@samples.node_point(end)).times(@scale)
    back = @joint(end).arriving.times(-1.0)
    (rows[0][k], rows[1][k]) = (F32(frame.axis.dot(onward)), F32(frame.axis.cross(onward)))
    (rows[2][k], rows[3][k]) = (F32(back.dot(backward)), F32(back.cross(backward)))
  }

  fits.curve_error = batch.rounded_errors(fits, rows, @loaded, stretches, edit @places[..count])
  fits
}

fn Fitter.rounded(self, start: Size, end: Size, fitted: Handles) -> Handles {
  decimals = @decimals else return fitted
  (from, to) = (@samples.node_point(start), @samples.node_point(end))
  Handles {
    first: Point {
      x: coordinate(fitted.first.x, from.x, decimals),
      y: coordinate(fitted.first.y, from.y, decimals),
    },
    second: Point {
      x: coordinate(fitted.second.x, to.x, decimals),
      y: coordinate(fitted.second.y, to.y, decimals),
    },
  }
}

// It goes by way of text, which is slow but exact.
fn coordinate(fitted: F64, of_node: F64, decimals: Decimals) -> F64 {
  if not fitted.is_finite() { return fitted }
  nearest = fitted.to_fixed(decimals).to_float() else panic("it's a number")
  chosen = if fitted == of_node { fitted } else { nearest }
  if chosen == 0.0 { 0.0 } else { chosen }
}

fn Fitter.still_leads_on(self, node: Size, fitted: Point, rounded: Point) -> Bool {
  point = @samples.node_point(node)
  @joint(node).is_corner
    or rounded == fitted
    or fitted.minus(point).unit().dot(rounded.minus(point).unit()) > 0.0
}

fn may_turn(joint: Joint) -> F32 {
  if joint.is_corner { 1.0 } else { 0.0 }
}

// Converts to the lanes' coordinates. It subtracts before it rounds, so an icon that is far from
// the origin loses nothing.
data Frame { origin: Point, axis: Point, distance: F64, scale: F64 }

fn Frame.sample(self, samples: Samples, index: Size) -> batch.Sample {
  offset = samples.points[index].minus(@origin).times(@scale)
  batch.Sample {
    x: F32(@axis.dot(offset)),
    y: F32(@axis.cross(offset)),
    distance: F32((samples.distances[index] - @distance) * @scale),
  }
}

// Says whether a stretch is so long that its margin for rounding is more than the allowed error.
pub fn Fitter.is_too_long(self, start: Size, end: Size) -> Bool {
  @margin(start, end) > @allowed_error
}

fn Fitter.margin(self, start: Size, end: Size) -> F64 {
  rounding_margin * (@samples.node_distance(end) - @samples.node_distance(start))
}

// Returns lane k's line or curve, if either passes.
fn Fitter.judge(self, start: Size, end: Size, fits: Fits, k: Int, trial: Trial) -> Stretch? {
  slack = if @doubles_back { trial.slack_if_doubling_back } else { trial.slack }
  fitted = @handles(start, end, fits, k)
  handles = if trial == :probe { fitted } else { @rounded(start, end, fitted) }
  is_clean = trial == :probe
    or (handles.is_finite()
      and not @has_loop(start, end, handles)
      and @still_leads_on(start, fitted.first, handles.first)
      and @still_leads_on(end, fitted.second, handles.second))
  margin = @margin(start, end)
  line_error = F64(fits.line_error[k]) / @scale + margin
  curve_error = F64(fits.curve_error[k]) / @scale + margin
  curve_passes =
    is_clean and curve_error <= slack * @curve_limit and @has_room_for_curve(start, end)

  // A line is held to the grain, or a thin outline could become two lines with nothing between.
  // What rounding adds doesn't count against that, since an outline may have no width at all.
  if line_error <= slack * min(@grain + 2.0 * margin, @allowed_error) {
    cost = @line_cost(start, end)
    if cost == 0.0 or not curve_passes or line_error <= curve_error {
      return Stretch { start, end, handles: none, cost: cost + @error_cost(line_error) }
    }
  }

  if not curve_passes { return none }
  Stretch { start, end, handles, cost: curve_cost + @error_cost(curve_error) }
}

fn Fitter.handles(self, start: Size, end: Size, fits: Fits, k: Int) -> Handles {
  back = @joint(end).arriving.times(-1.0)
  Handles {
    first: @handle(start, @leaving(start), fits.handles[0][k], fits.handles[1][k]),
    second: @handle(end, back, fits.handles[2][k], fits.handles[3][k]),
  }
}

fn Fitter.handle(self, node: Size, tangent: Point, along: F32, left: F32) -> Point {
  offset = tangent.times(F64(along)).plus(Point { x: -tangent.y, y: tangent.x }.times(F64(left)))
  @samples.node_point(node).plus(offset.times(1.0 / @scale))
}

// A cubic passes through one place twice, at most. This solves for the sum and the difference of
// the two values of t. A curve that ends where it starts has used that place up.
fn Fitter.has_loop(self, start: Size, end: Size, handles: Handles) -> Bool {
  (from, to) = (@samples.node_point(start), @samples.node_point(end))
  early = handles.first.minus(from).times(@scale)
  middle = handles.second.minus(handles.first).times(@scale)
  late = to.minus(handles.second).times(@scale)
  quadratic = middle.minus(early)
  cubic = late.minus(middle).minus(quadratic)
  sum = -cubic.cross(early) / cubic.cross(quadratic)
  difference = (12.0 * quadratic.cross(early) / cubic.cross(quadratic) - 3.0 * sum * sum).sqrt()
  from != to and difference < sum < 2.0 - difference
}

// A curve takes three control points, so it mustn't replace just two lines.
fn Fitter.has_room_for_curve(self, start: Size, end: Size) -> Bool {
  end - start >= 3 or @outline.nodes[start..end].any(node => node.handles is not none)
}

fn Fitter.line_cost(self, start: Size, end: Size) -> F64 {
  direction = @samples.node_point(end).minus(@samples.node_point(start)).unit()
  is_smooth = [@joint(start), @joint(end)].all(joint => {
    joint.is_corner or direction.dot(joint.leaving) >= least_smooth_cosine
  })

  if is_smooth { 0.0 } else { kink_cost }
}

fn Fitter.error_cost(self, error: F64) -> F64 {
  if error == 0.0 { 0.0 } else { (error / @allowed_error) * (error / @allowed_error) }
}

fn Fitter.joint(self, node: Size) -> Joint {
  @joints[if node == @joints.size { 0 } else { node }]
}

// The lanes need an axis even where the outline has no direction.
fn Fitter.leaving(self, node: Size) -> Point {
  direction = @joints[node].leaving
  if direction.dot(direction) > 0.0 { direction } else { Point { x: 1.0, y: 0.0 } }
}

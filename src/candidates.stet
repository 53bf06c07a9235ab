// Decides which candidate stretches pass, and what replaces each of them.

import ./fitting/batch { Fits, Row, lane_count }
import ./fitting/frames { Frame, may_turn }
import ./fitting/rounded
import ./fitting/verdicts { Trial }
import ./geometry { Curve, Handles, Outline, Point, Segment }
import ./joints { Joint }
import ./rounding { Decimals }
import ./sampling { Samples }
import ./surveying

// How many of a stretch's samples a probe has.
const probe_size = 16

const no_sample = batch.Sample { x: 0.0, y: 0.0, distance: 0.0 }
const empty_row = batch.SampleRow { x: batch.zeros, y: batch.zeros }

// What single precision may hide, as a share of a stretch's length.
const rounding_margin = 2e-6

// The outline from one node to a later one, which one new edge might replace. Node numbers go up to
// the count of nodes, which stands for the return to the start.
pub data Candidate { start: Size, end: Size }

// A candidate that passes, with the edge that would replace it.
pub data Stretch { start: Size, end: Size, handles: Handles?, cost: F64 }

// Returns the line that replaces a part of a side. It has no rivals, so it needs no cost.
pub fn side_line(start: Size, end: Size) -> Stretch {
  Stretch { start, end, handles: none, cost: 0.0 }
}

// A stretch of one edge is that edge as it was. A longer one has no more control points than the
// edges that it replaces, and they are finite.
pub spec fn Stretch.may_replace(self, outline: Outline) -> Bool {
  if not (@start < @end <= outline.nodes.size) { return false }
  if @end == @start + 1 { return identical(@handles, outline.nodes[@start].handles) }
  handles = @handles else return true
  handles.is_finite()
    and (@end - @start >= 3
      or outline.nodes[@start].handles is not none
      or outline.nodes[@start + 1].handles is not none)
}

pub spec fn Stretch.is_rounded(self, samples: Samples, decimals: Decimals?) -> Bool {
  @start < @end < samples.of_node.size
    and rounding.has_rounded_handles(
      Curve { start: samples.node_point(@start), handles: @handles, end: samples.node_point(@end) },
      decimals,
    )
}

pub spec fn Stretch.is_usable(self, fitter: Fitter) -> Bool {
  @may_replace(fitter.outline)
    and @cost >= 0.0
    and (@end == @start + 1
      or (fitter.accepts(self) and @is_rounded(fitter.samples, fitter.decimals)))
}

pub type Fitter {
  pub readonly outline: read Outline,
  pub readonly samples: Samples,
  pub readonly joints: List<Joint>,
  pub readonly is_on_side: List<Bool>,  // For each edge, whether it belongs to a straight side.
  pub readonly allowed_error: F64,
  pub readonly decimals: Decimals?,  // What a new curve's handles are rounded to, if anything.
  grain: F64,
  pub readonly curve_limit: F64,  // The most that a curve may miss its samples by.
  // The lanes measure in perimeters, so that an icon of any size fits their range.
  pub readonly scale: F64,
  pub readonly doubles_back: Bool,
  // A fitted stretch that has passed is only used if this agrees. It isn't a closure, since the
  // prover can't follow one through the search's nested parallel loops.
  pub screen: fn(Samples, Stretch) -> Bool = accept_any(_, _),
}
  claim @samples.has_nodes_of(@outline) and @joints.size == @outline.nodes.size
  claim @is_on_side.size == @outline.nodes.size and @allowed_error.is_finite()

pub fn Fitter.new(
  outline: Outline,
  allowed_error: F64,
  corner_degrees: F64,
  decimals: Decimals? = none,
) -> Fitter {
  require not outline.nodes.is_empty(), allowed_error.is_finite()
  claim never panics
  claim terminates
  claim identical(result.samples, Samples.of(outline, allowed_error))
    and identical(result.outline, outline)
    and identical(result.allowed_error, allowed_error)
    and result.decimals == decimals
  claim every edge in 0..outline.nodes.size { not result.is_on_side[edge] }

  samples = Samples.of(outline, allowed_error)
  grain = surveying.grain(samples, allowed_error)
  curve_limit = min(allowed_error, shape_limit(samples))
  found = joints.find(outline, samples, allowed_error, corner_degrees)
  scale = if samples.perimeter() > 0.0 { 1.0 / samples.perimeter() } else { 1.0 }
  doubles_back = joints.has_hairpin(samples, found)
  is_on_side = List.filled(outline.nodes.size, false)
  Fitter {
    outline,
    samples,
    joints: found,
    is_on_side,
    allowed_error,
    decimals,
    grain,
    curve_limit,
    scale,
    doubles_back,
  }
}

pub fn Fitter.put_on_side(edit self, edge: Size) { @is_on_side[edge] = true }

// Makes new curves meet a node in this direction, unless it's a corner.
pub fn Fitter.set_direction(edit self, node: Size, direction: Point) {
  if @joints[node].is_corner { return }
  @joints[node] = Joint { is_corner: false, arriving: direction.unit(), leaving: direction.unit() }
}

// A curve that misses by more than this could flatten a small or thin outline, or make it swell. In
// one that is nearly flat already, the width is mostly the rounding of its coordinates.
fn shape_limit(samples: Samples) -> F64 { max(samples.width() / 4.0, samples.perimeter() / 1000.0) }

fn accept_any(_samples: Samples, _stretch: Stretch) -> Bool { true }

pub fn Fitter.accepts(self, stretch: Stretch) -> Bool { @screen(@samples, stretch) }

// The stretches that leave one node. It keeps the samples that their fits have in common.
pub type Fan {
  pub readonly fitter: read Fitter,
  pub readonly start: Size,
  frame: Frame,
  loaded: List<batch.Sample> = [],
  places: List<Row> = [],
}
  claim @start < @fitter.outline.nodes.size

spec fn Fan.may_end_at(self, ends: [Size]) -> Bool {
  1 <= ends.size <= lane_count and ends.all(end => @start + 2 <= end <= @fitter.outline.nodes.size)
}

spec fn Fitter.may_start_at(self, starts: [Size], end: Size) -> Bool {
  1 <= starts.size <= lane_count
    and starts.all(start => start + 2 <= end)
    and end <= @outline.nodes.size
}

pub fn Fitter.fan(self, start: Size) -> Fan {
  proved require start < @outline.nodes.size
  claim never panics
  claim terminates
  claim result.start == start and identical(result.fitter, self)

  Fan { fitter: self, start, frame: Frame.at(self, start) }
}

// Fits a stretch to each of `ends`, and returns those that pass.
pub fn Fan.passing(edit self, ends: [Size]) -> List<Stretch> {
  require 1 <= ends.size <= lane_count
  proved require @may_end_at(ends)
  claim never panics
  claim terminates
  claim every stretch in result {
    stretch.start == @start
      and ends.has(stretch.end)
      and stretch.may_replace(@fitter.outline)
      and stretch.is_rounded(@fitter.samples, @fitter.decimals)
      and stretch.cost >= 0.0
  }

  candidates = ends.map(end => Candidate { start: @start, end })
  effort = verdicts.full_effort(@fitter)
  var fits = @fit(ends, effort)
  if rounded.rows_to_remeasure(@fitter, candidates, fits, effort.limit) is some(rows) {
    fits.remeasure(rows, @loaded, @lanes(ends), edit @places)
  }

  verdicts.passing(@fitter, candidates, fits)
}

// Probes a stretch to each of `ends`, and returns the estimated cost of each one that isn't ruled
// out. They share their samples, which are spread over the longest.
pub fn Fan.probe(edit self, ends: [Size]) -> [F64?; lane_count] {
  require 1 <= ends.size <= lane_count
  proved require @may_end_at(ends)
  claim never panics
  claim terminates
  claim every k in 0..lane_count { (result[k] else 0.0) >= 0.0 }

  limit = verdicts.limit(@fitter, :probe)
  fits = @fit_roughly(ends, limit)
  var costs: [F64?; lane_count] = [none; lane_count]
  for k, end in ends {
    if fits.rules_out(k, limit) { continue }
    costs[k] = verdicts.judge(@fitter, @start, end, fits, k, :probe)?.cost
  }

  costs
}

// Fits the stretches to a probe's samples.
inline fn Fan.fit_roughly(edit self, ends: [Size], limit: F32) -> Fits {
  proved require @may_end_at(ends)
  claim never panics
  claim terminates

  span = @span(ends)
  effort = batch.Effort { rounds: Trial.probe.rounds, counts_bulge: span <= probe_size, limit }
  if span <= probe_size { return @fit(ends, effort) }
  first = @fitter.samples.of_node[@start]
  var samples = [no_sample; probe_size]
  for i in 0..probe_size {
    samples[i] = @frame.sample(@fitter.samples, first + (i + 1) * span / probe_size)
  }

  batch.fit(samples, @lanes(ends), effort, edit @places)
}

// Counts the samples after the start of the longest stretch.
fn Fan.span(self, ends: [Size]) -> Size {
  proved require @may_end_at(ends)
  claim never panics
  claim terminates
  claim @fitter.samples.of_node[@start] + result < @fitter.samples.points.size

  farthest = ends.max() else panic("a batch has a stretch")
  @fitter.samples.of_node[farthest] - @fitter.samples.of_node[@start]
}

// Fits the stretches to all of their samples.
fn Fan.fit(edit self, ends: [Size], effort: batch.Effort) -> Fits {
  proved require @may_end_at(ends)
  claim never panics
  claim terminates

  (span, known) = (@span(ends), @loaded.size)
  if span > known {
    @loaded.grow_to(span, no_sample)
    @places = []
    @places.reserve(span)
    @frame.load(@fitter.samples, @fitter.samples.of_node[@start] + 1 + known, edit @loaded[known..])
  }

  batch.fit(@loaded[..span], @lanes(ends), effort, edit @places)
}

// Says whether a stretch is so long that its margin for rounding is more than the allowed error.
pub fn Fitter.is_too_long(self, start: Size, end: Size) -> Bool {
  @margin(start, end) > @allowed_error
}

pub fn Fitter.margin(self, start: Size, end: Size) -> F64 {
  rounding_margin * (@samples.node_distance(end) - @samples.node_distance(start))
}

// A line is held to the grain, or a thin outline could become two lines with nothing between.
// What rounding adds doesn't count against that, since an outline may have no width at all.
pub fn Fitter.line_limit(self, margin: F64) -> F64 { min(@grain + 2.0 * margin, @allowed_error) }

// No line that passes misses a sample by more than this.
pub fn Fitter.most_line_error(self) -> F64 { @line_limit(rounding_margin * @samples.perimeter()) }

// Says whether one stretch passes as a line, even if a curve would be better. It needs no lanes.
pub fn Fitter.line_passes(self, start: Size, end: Size) -> Bool {
  proved require start < end <= @outline.nodes.size
  claim never panics
  claim terminates

  (line, most) = @line_and_limit(start, end)
  @samples.between(start, end).all(point => line.is_within(point, most))
}

// Returns a stretch's line, and how far its samples may be from that.
pub fn Fitter.line_and_limit(self, start: Size, end: Size) -> (Segment, F64) {
  margin = @margin(start, end)
  (Segment.new(@samples.node_point(start), @samples.node_point(end)), @line_limit(margin) - margin)
}

// Says whether `passing_to` can take the outline's stretches. The zeros that it pads a lane with
// only have no effect where the numbers are finite.
pub fn Fitter.can_fit_apart(self) -> Bool { (@scale * @samples.perimeter()).is_finite() }

// Fits a stretch from each of `starts` to `end`, and returns those that pass.
pub fn Fitter.passing_to(self, starts: [Size], end: Size) -> List<Stretch> {
  require 1 <= starts.size <= lane_count
  proved require @may_start_at(starts, end)
  claim never panics
  claim terminates
  claim every stretch in result {
    starts.has(stretch.start)
      and stretch.end == end
      and stretch.may_replace(@outline)
      and stretch.is_rounded(@samples, @decimals)
      and stretch.cost >= 0.0
  }

  frames = @frames(starts)
  lanes = @lanes_to(starts, frames, end)
  effort = verdicts.full_effort(self)
  (samples, distances) = @samples_to(starts, frames, end, lanes)
  var places = distances
  var fits = batch.fit_apart(samples, lanes, effort, edit places)
  candidates = starts.map(start => Candidate { start, end })
  if rounded.rows_to_remeasure(self, candidates, fits, effort.limit) is some(rows) {
    fits.remeasure_apart(rows, samples, lanes, edit places)
  }

  verdicts.passing(self, candidates, fits)
}

type Frames = [Frame; lane_count]

// Spare lanes repeat the last start.
fn Fitter.frames(self, starts: [Size]) -> Frames {
  var frames = [Frame.at(self, starts[starts.size - 1]); lane_count]
  for k, start in starts { frames[k] = Frame.at(self, start) }
  frames
}

fn Fitter.lanes_to(self, starts: [Size], frames: Frames, end: Size) -> batch.Lanes {
  joint = @joint(end)
  var lanes = batch.Lanes { end_may_turn: [may_turn(joint); lane_count] }
  for k in 0..lane_count {
    lanes.start_may_turn[k] = may_turn(@joints[starts[min(k, starts.size - 1)]])
    (point, distance) = (@samples.node_point(end), @samples.node_distance(end))
    frames[k].set_end(point, distance, joint.arriving, k, edit lanes)
  }

  lanes
}

// Returns each lane's samples and their distances, with zeros before the lane's own start.
simd fn Fitter.samples_to(
  self,
  starts: [Size],
  frames: Frames,
  end: Size,
  lanes: batch.Lanes,
) -> (List<batch.SampleRow>, List<Row>) {
  proved require @may_start_at(starts, end)
  claim never panics
  claim terminates
  claim result.0.size == result.1.size

  var x = [0.0; lane_count], y = [0.0; lane_count], distance = [0.0; lane_count]
  var axis_x = [0.0; lane_count], axis_y = [0.0; lane_count]
  for k, frame in frames {
    (x[k], y[k], distance[k]) = (frame.origin.x, frame.origin.y, frame.distance)
    (axis_x[k], axis_y[k]) = (frame.axis.x, frame.axis.y)
  }

  first = @samples.of_node[starts.min() else panic("a batch has a stretch")] + 1
  count = @samples.of_node[end] + 1 - first
  var rows = List<batch.SampleRow>(), distances = List<Row>()
  rows.reserve(count)
  distances.reserve(count)
  for i in 0..count {
    (point, along) = (@samples.points[first + i], @samples.distances[first + i])
    var row = empty_row, row_distances = batch.zeros
    for k in 0..lane_count {
      frame = Frame {
        origin: Point { x: x[k], y: y[k] },
        axis: Point { x: axis_x[k], y: axis_y[k] },
        distance: distance[k],
        scale: @scale,
      }

      sample = frame.convert(point, along)
      row.set(k, sample, lanes)
      row_distances[k] = sample.distance
    }

    rows.push(row)
    distances.push(row_distances)
  }

  for k in 0..lane_count {
    for i in 0..@samples.of_node[starts[min(k, starts.size - 1)]] + 1 - first {
      (rows[i].x[k], rows[i].y[k], distances[i][k]) = (0.0, 0.0, 0.0)
    }
  }

  (rows, distances)
}

// Spare lanes repeat the last stretch.
simd fn Fan.lanes(self, ends: [Size]) -> batch.Lanes {
  require 1 <= ends.size <= lane_count
  proved require @may_end_at(ends)
  claim never panics
  claim terminates

  var x = [0.0; lane_count], y = [0.0; lane_count], distance = [0.0; lane_count]
  var arriving_x = [0.0; lane_count], arriving_y = [0.0; lane_count], end_may_turn = batch.zeros
  for k in 0..lane_count {
    end = ends[min(k, ends.size - 1)]
    joint = @fitter.joint(end)
    Point { x: end_x, y: end_y } = @fitter.samples.node_point(end)
    (x[k], y[k], distance[k]) = (end_x, end_y, @fitter.samples.node_distance(end))
    (arriving_x[k], arriving_y[k]) = (joint.arriving.x, joint.arriving.y)
    end_may_turn[k] = may_turn(joint)
  }

  start_may_turn = [may_turn(@fitter.joints[@start]); lane_count]
  var lanes = batch.Lanes { start_may_turn, end_may_turn }
  for k in 0..lane_count {
    arriving = Point { x: arriving_x[k], y: arriving_y[k] }
    @frame.set_end(Point { x: x[k], y: y[k] }, distance[k], arriving, k, edit lanes)
  }

  lanes
}

// The count of nodes stands for the return to the start.
pub fn Fitter.joint(self, node: Size) -> Joint {
  @joints[if node == @joints.size { 0 } else { node }]
}

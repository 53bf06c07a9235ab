// Fits a batch of stretches that leave the same node. They overlap, so the lanes share each sample.

import ../candidates { Candidate, Stretch }
import ../geometry { Point }
import ./batch { Fits, Row, lane_count }
import ./fitter { Fitter }
import ./frames { Frame, may_turn }
import ./rounded
import ./verdicts { Trial }

// How many of a stretch's samples a probe has.
const probe_size = 16

const no_sample = batch.Sample { x: 0.0, y: 0.0, distance: 0.0 }

// It keeps the samples that the fits from its node have in common.
pub type Fan {
  pub readonly fitter: read Fitter,
  pub readonly start: Size,
  frame: Frame,
  loaded: List<batch.Sample> = [],
  places: List<Row> = [],
}
  claim @start < @fitter.outline.nodes.size

spec fn Fan.may_end_at(self, ends: [Size]) -> Bool {
  1 <= ends.size <= lane_count and ends.all(end => @start + 2 <= end <= @fitter.outline.nodes.size)
}

pub fn Fan.new(fitter: Fitter, start: Size) -> Fan {
  proved require start < fitter.outline.nodes.size
  claim never panics
  claim terminates
  claim result.start == start and identical(result.fitter, fitter)

  Fan { fitter, start, frame: Frame.at(fitter, start) }
}

// Fits a stretch to each of `ends`, and returns those that pass.
pub fn Fan.passing(edit self, ends: [Size]) -> List<Stretch> {
  require 1 <= ends.size <= lane_count
  proved require @may_end_at(ends)
  claim never panics
  claim terminates
  claim every stretch in result {
    stretch.start == @start
      and ends.has(stretch.end)
      and stretch.may_replace(@fitter.outline)
      and stretch.is_rounded(@fitter.samples, @fitter.decimals)
      and stretch.cost >= 0.0
  }

  candidates = ends.map(end => Candidate { start: @start, end })
  effort = verdicts.full_effort(@fitter)
  var fits = @fit(ends, effort)
  if rounded.rows_to_remeasure(@fitter, candidates, fits, effort.limit) is some(rows) {
    fits.remeasure(rows, @loaded, @lanes(ends), edit @places)
  }

  verdicts.passing(@fitter, candidates, fits)
}

// Probes a stretch to each of `ends`, and returns the estimated cost of each one that isn't ruled
// out. They share their samples, which are spread over the longest.
pub fn Fan.probe(edit self, ends: [Size]) -> [F64?; lane_count] {
  require 1 <= ends.size <= lane_count
  proved require @may_end_at(ends)
  claim never panics
  claim terminates
  claim every k in 0..lane_count { (result[k] else 0.0) >= 0.0 }

  limit = verdicts.limit(@fitter, :probe)
  fits = @fit_roughly(ends, limit)
  var costs: [F64?; lane_count] = [none; lane_count]
  for k, end in ends {
    if fits.rules_out(k, limit) { continue }
    costs[k] = verdicts.judge(@fitter, @start, end, fits, k, :probe)?.cost
  }

  costs
}

// Fits the stretches to a probe's samples.
inline fn Fan.fit_roughly(edit self, ends: [Size], limit: F32) -> Fits {
  proved require @may_end_at(ends)
  claim never panics
  claim terminates

  span = @span(ends)
  effort = batch.Effort { rounds: Trial.probe.rounds, counts_bulge: span <= probe_size, limit }
  if span <= probe_size { return @fit(ends, effort) }
  first = @fitter.samples.of_node[@start]
  var samples = [no_sample; probe_size]
  for i in 0..probe_size {
    samples[i] = @frame.sample(@fitter.samples, first + (i + 1) * span / probe_size)
  }

  batch.fit(samples, @lanes(ends), effort, edit @places)
}

// Counts the samples after the start of the longest stretch.
fn Fan.span(self, ends: [Size]) -> Size {
  proved require @may_end_at(ends)
  claim never panics
  claim terminates
  claim @fitter.samples.of_node[@start] + result < @fitter.samples.points.size

  farthest = ends.max() else panic("a batch has a stretch")
  @fitter.samples.of_node[farthest] - @fitter.samples.of_node[@start]
}

// Fits the stretches to all of their samples.
fn Fan.fit(edit self, ends: [Size], effort: batch.Effort) -> Fits {
  proved require @may_end_at(ends)
  claim never panics
  claim terminates

  (span, known) = (@span(ends), @loaded.size)
  if span > known {
    @loaded.grow_to(span, no_sample)
    @places = []
    @places.reserve(span)
    @frame.load(@fitter.samples, @fitter.samples.of_node[@start] + 1 + known, edit @loaded[known..])
  }

  batch.fit(@loaded[..span], @lanes(ends), effort, edit @places)
}

// Spare lanes repeat the last stretch.
simd fn Fan.lanes(self, ends: [Size]) -> batch.Lanes {
  require 1 <= ends.size <= lane_count
  proved require @may_end_at(ends)
  claim never panics
  claim terminates

  var x = [0.0; lane_count], y = [0.0; lane_count], distance = [0.0; lane_count]
  var arriving_x = [0.0; lane_count], arriving_y = [0.0; lane_count], end_may_turn = batch.zeros
  for k in 0..lane_count {
    end = ends[min(k, ends.size - 1)]
    joint = @fitter.joint(end)
    Point { x: end_x, y: end_y } = @fitter.samples.node_point(end)
    (x[k], y[k], distance[k]) = (end_x, end_y, @fitter.samples.node_distance(end))
    (arriving_x[k], arriving_y[k]) = (joint.arriving.x, joint.arriving.y)
    end_may_turn[k] = may_turn(joint)
  }

  start_may_turn = [may_turn(@fitter.joints[@start]); lane_count]
  var lanes = batch.Lanes { start_may_turn, end_may_turn }
  for k in 0..lane_count {
    arriving = Point { x: arriving_x[k], y: arriving_y[k] }
    @frame.set_end(Point { x: x[k], y: y[k] }, distance[k], arriving, k, edit lanes)
  }

  lanes
}

// Decides from a fit whether a stretch passes, whether it becomes a line or a curve, and what it
// costs.

import ../candidates { Candidate, Stretch }
import ../geometry { Handles }
import ./batch { Fits, lane_count }
import ./fitter { Fitter }
import ./frames
import ./rounded

// A full fit decides whether a stretch passes. A probe fits just a few of its samples, to rule it
// out cheaply. It needs slack, since a few noisy samples can lead it to a worse curve. It needs
// more on an outline that doubles back, but giving that much to every outline takes a third longer.
pub table Trial | rounds: Int | slack: F64 | slack_if_doubling_back: F64 {
  full          | 8           | 1.0        | 1.0
  probe         | 10          | 2.0        | 4.0
}

fn slack(fitter: Fitter, trial: Trial) -> F64 {
  if fitter.doubles_back { trial.slack_if_doubling_back } else { trial.slack }
}

// Returns an error in the lanes' units, above which nothing passes however it's rounded.
pub fn limit(fitter: Fitter, trial: Trial) -> F32 {
  most = slack(fitter, trial) * fitter.allowed_error + F64.smallest_normal()
  F32(most * fitter.scale * 1.001) + F32.smallest_normal()
}

pub fn full_effort(fitter: Fitter) -> batch.Effort {
  batch.Effort {
    rounds: Trial.full.rounds,
    counts_bulge: true,
    limit: limit(fitter, :full),
    keeps_places: fitter.decimals is not none,
  }
}

// Returns the stretch that is one of the outline's own edges. It has no error, so it always passes.
pub fn own_edge(fitter: Fitter, start: Size) -> Stretch {
  proved require start < fitter.outline.nodes.size
  claim never panics
  claim terminates
  claim result.start == start and result.end == start + 1 and result.may_replace(fitter.outline)
  claim result.cost >= 0.0

  handles = fitter.outline.nodes[start].handles
  cost = if handles is none { line_cost(fitter, start, start + 1) } else { curve_cost }
  Stretch { start, end: start + 1, handles, cost }
}

pub data Verdict { is_line: Bool, cost: F64 }

// Chooses between lane k's line and its curve, if either passes. A curve has to be clean, which
// a probe can't tell, since it isn't the one that would be used.
pub inline fn judge(
  fitter: Fitter,
  start: Size,
  end: Size,
  fits: Fits,
  k: Int,
  trial: Trial,
  is_clean: Bool = true,
) -> Verdict? {
  proved require start + 2 <= end <= fitter.outline.nodes.size and 0 <= k < lane_count
  claim never panics
  claim terminates
  claim if result is some(verdict) {
    verdict.cost >= 0.0
      and (verdict.is_line or (is_clean and has_room_for_curve(fitter, start, end)))
  }

  margin = fitter.margin(start, end)
  line_error = F64(fits.line_error[k]) / fitter.scale + margin
  curve_error = F64(fits.curve_error[k]) / fitter.scale + margin
  curve_passes = is_clean
    and curve_error <= slack(fitter, trial) * fitter.curve_limit
    and has_room_for_curve(fitter, start, end)
  if line_error <= slack(fitter, trial) * fitter.line_limit(margin) {
    cost = line_cost(fitter, start, end)
    if cost == 0.0 or not curve_passes or line_error <= curve_error {
      return Verdict { is_line: true, cost: cost + error_cost(fitter, line_error) }
    }
  }

  if not curve_passes { return none }
  Verdict { is_line: false, cost: curve_cost + error_cost(fitter, curve_error) }
}

// Returns the stretches that pass a full fit, whose lanes have these candidates in order.
pub fn passing(fitter: Fitter, candidates: [Candidate], fits: Fits) -> List<Stretch> {
  proved require candidates.size <= lane_count
  proved require candidates.all(each => each.start + 2 <= each.end <= fitter.outline.nodes.size)
  claim never panics
  claim terminates
  claim every stretch in result {
    candidates.any(each => each.start == stretch.start and each.end == stretch.end)
      and stretch.may_replace(fitter.outline)
      and stretch.is_rounded(fitter.samples, fitter.decimals)
      and stretch.cost >= 0.0
  }

  most = limit(fitter, :full)
  var passed = List<Stretch>()
  for k, Candidate { start, end } in candidates {
    // This changes no verdict. It only saves working out the handles of a lane that can't pass.
    if fits.rules_out(k, most) { continue }
    if passing_in_lane(fitter, start, end, fits, k) is some(stretch) { passed.push(stretch) }
  }

  passed
}

// Returns lane k's line or curve from a full fit, if either passes.
fn passing_in_lane(fitter: Fitter, start: Size, end: Size, fits: Fits, k: Int) -> Stretch? {
  proved require start + 2 <= end <= fitter.outline.nodes.size and 0 <= k < lane_count
  claim never panics
  claim terminates
  claim if result is some(stretch) {
    stretch.start == start
      and stretch.end == end
      and stretch.may_replace(fitter.outline)
      and stretch.is_rounded(fitter.samples, fitter.decimals)
      and stretch.cost >= 0.0
  }

  fitted = frames.handles_in_lane(fitter, start, end, fits.handles, k)
  handles = rounded.handles(fitter, start, end, fitted)
  is_clean = handles.is_finite()
    and not has_loop(fitter, start, end, handles)
    and not rounded.has_kink(fitter, start, fitted.first, handles.first)
    and not rounded.has_kink(fitter, end, fitted.second, handles.second)
  verdict = try judge(fitter, start, end, fits, k, :full, is_clean)
  Stretch { start, end, handles: if verdict.is_line { none } else { handles }, cost: verdict.cost }
}

// A cubic passes through one place twice, at most. This solves for the sum and the difference of
// the two values of t. A curve that ends where it starts has used that place up.
fn has_loop(fitter: Fitter, start: Size, end: Size, handles: Handles) -> Bool {
  (from, to) = (fitter.samples.node_point(start), fitter.samples.node_point(end))
  early = handles.first.minus(from).times(fitter.scale)
  middle = handles.second.minus(handles.first).times(fitter.scale)
  late = to.minus(handles.second).times(fitter.scale)
  quadratic = middle.minus(early)
  cubic = late.minus(middle).minus(quadratic)
  sum = -cubic.cross(early) / cubic.cross(quadratic)
  difference = (12.0 * quadratic.cross(early) / cubic.cross(quadratic) - 3.0 * sum * sum).sqrt()
  from != to and difference < sum < 2.0 - difference
}

// A curve takes three control points, so it mustn't replace just two lines.
fn has_room_for_curve(fitter: Fitter, start: Size, end: Size) -> Bool {
  end - start >= 3 or fitter.outline.nodes[start..end].any(node => node.handles is not none)
}

// A line that is within 2 degrees of a smooth node's tangent leaves no kink that anyone would see.
const least_smooth_cosine = 0.99939

// Among covers of equal size, lines are better than curves, and curves are better than kinks. These
// costs are added to the square of the share of the allowed error that a stretch uses.
const curve_cost = 1.0
const kink_cost = 2.0

fn line_cost(fitter: Fitter, start: Size, end: Size) -> F64 {
  direction = fitter.samples.node_point(end).minus(fitter.samples.node_point(start)).unit()
  is_smooth = [fitter.joint(start), fitter.joint(end)].all(joint => {
    joint.is_corner or direction.dot(joint.leaving) >= least_smooth_cosine
  })

  if is_smooth { 0.0 } else { kink_cost }
}

fn error_cost(fitter: Fitter, error: F64) -> F64 {
  claim error.is_nan() or result >= 0.0

  if error == 0.0 {
    0.0
  } else {
    (error / fitter.allowed_error) * (error / fitter.allowed_error)
  }
}

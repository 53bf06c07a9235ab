// The vector code. It fits a curve to each of 16 stretches, one in each lane.
//
// Coordinates are single precision. A stretch's start is their origin, and the outline leaves it
// along the x axis.
//
// A fit is so sensitive that another rounding can lead it to another curve. So the order of the
// arithmetic here is part of the package's answers.

import masks { bitmask_x16 }

pub const lane_count = 16

const all_lanes: u16 = 0xffff

// A handle's length along its tangent, as a share of the stretch's length. A shorter one would look
// like a kink, and a longer one is likely to make a loop.
const shortest_handle: F32 = 0.02
const longest_handle: F32 = 2.0

// The most that a sample's t changes in one slide. A longer step could jump to another bend.
const longest_slide: F32 = 0.125

// How many slides a sample gets, to find its place again on a curve whose handles have moved.
const slides_to_settle = 4

// Damping in proportion to the error keeps the first steps short, and lets the last ones converge.
const damping: F32 = 2.0
const least_damping: F32 = 1e-7

pub type Row = [F32; lane_count]

pub const zeros: Row = [0.0; lane_count]

// `distance` is measured along the outline, from the start.
pub data Sample { x: F32, y: F32, distance: F32 }

// What each lane knows of its stretch, apart from the samples.
pub data Lanes {
  end_x: Row = zeros,
  end_y: Row = zeros,
  length: Row = zeros,
  back_x: Row = zeros,  // The unit vector from the end back along the outline.
  back_y: Row = zeros,
  // A handle may turn away from the tangent only at a corner. These are 1 there, and otherwise 0.
  start_may_turn: Row = zeros,
  end_may_turn: Row = zeros,
}

// The first handle's offset from the start, along its tangent and then to the left of it, followed
// by the same for the second handle and the end.
pub type HandleRows = [Row; 4]

pub data Fits {
  handles: HandleRows,
  // The larger of the worst sample's distance and the most that the curve bulges between samples.
  curve_error: Row,
  line_error: Row,  // The worst sample's distance from the straight line.
}

pub fn Fits.rules_out(self, k: Int, limit: F32) -> Bool {
  (@curve_error[k] > limit) & (@line_error[k] > limit)
}

pub fn Fits.has_curve_within(self, limit: F32) -> Bool { @curve_error.any(error => error <= limit) }

// A bulge only means something if there are all of the stretch's samples. An error that is above
// `limit` isn't worked out exactly, and may be reported as any number above it. If
// `keeps_places`, the samples' places are of use afterward, so the last round slides them all.
pub data Effort { rounds: Int, counts_bulge: Bool, limit: F32, keeps_places: Bool = false }

// A sample for each lane.
pub data SampleRow { x: Row, y: Row }

// Returns the best curve that each lane found in any round. The stretches leave the same node, so
// each sample is loaded once and sent to every lane. `samples` has to reach the end of the longest
// stretch. `places` is set to each sample's t in each lane.
pub simd fn fit(samples: [Sample], lanes: Lanes, effort: Effort, edit places: List<Row>) -> Fits {
  claim never panics
  claim terminates

  places.clear()
  for sample in samples {
    places.push(first_place([sample.distance; lane_count], lanes))
  }

  shared = samples.partition_point(sample => {
    bitmask_x16(k => sample.distance < lanes.length[k]) == all_lanes
  })

  fit_lanes(lanes, effort, shared, edit places, (i, is_shared) => {
    spread(samples[i], lanes, is_shared)
  })
}

// Does the same for stretches that leave different nodes, so each lane has its own samples. A lane
// with fewer of them begins with zeros, which lie on its curve at t = 0 and so have no effect.
// `places` begins as how far along its stretch each sample is.
pub simd fn fit_apart(
  samples: [SampleRow],
  lanes: Lanes,
  effort: Effort,
  edit places: [Row],
) -> Fits {
  require places.size == samples.size
  claim never panics
  claim terminates

  for edit place in places { place = first_place(place, lanes) }
  fit_lanes(lanes, effort, 0, edit places, (i, _) => samples[i])
}

// Raises the error of each curve that `fit` found, if it's worse with the `rounded` handles. The
// samples start from the places that the fit kept, since in a tight bend they couldn't find them.
pub simd fn Fits.remeasure(
  edit self,
  rounded: HandleRows,
  samples: [Sample],
  lanes: Lanes,
  edit places: [Row],
) {
  require places.size <= samples.size
  claim never panics
  claim terminates

  @remeasure_lanes(rounded, lanes, edit places, i => spread(samples[i], lanes, false))
}

// Does the same for the curves that `fit_apart` found.
pub simd fn Fits.remeasure_apart(
  edit self,
  rounded: HandleRows,
  samples: [SampleRow],
  lanes: Lanes,
  edit places: [Row],
) {
  require places.size == samples.size
  claim never panics
  claim terminates

  @remeasure_lanes(rounded, lanes, edit places, i => samples[i])
}

inline fn Fits.remeasure_lanes(
  edit self,
  rounded: HandleRows,
  lanes: Lanes,
  edit places: [Row],
  sample_at: fn(Size) -> SampleRow,
) {
  cubics = cubics_of(lanes, rounded)
  for _ in 0..slides_to_settle { slide(lanes, cubics, edit places, i => sample_at(i)) }
  error = measure(lanes, cubics, true, 0, places, (i, _) => sample_at(i)).error
  bulge = bulges(cubics, places)
  for k in 0..lane_count {
    first = squared(rounded[0][k] - @handles[0][k], rounded[1][k] - @handles[1][k])
    second = squared(rounded[2][k] - @handles[2][k], rounded[3][k] - @handles[3][k])

    // The slides may miss the nearest places. But no place on a curve moves by more than three
    // quarters as much as its handles do, so a slight rounding never costs much.
    at_most = @curve_error[k] + 0.75 * greater(first, second).sqrt()
    @curve_error[k] = greater(lesser(greater(error[k], bulge[k]), at_most), @curve_error[k])
  }
}

// A lane takes every sample beyond its own stretch to be the stretch's end. That lies on the curve
// at t = 1, where the handles have no weight, so it needs no mask.
pub inline fn SampleRow.set(
  edit self,
  k: Int,
  sample: Sample,
  lanes: Lanes,
  is_shared: Bool = false,
) {
  is_inside = is_shared or sample.distance < lanes.length[k]
  @x[k] = if is_inside { sample.x } else { lanes.end_x[k] }
  @y[k] = if is_inside { sample.y } else { lanes.end_y[k] }
}

inline fn spread(sample: Sample, lanes: Lanes, is_shared: Bool) -> SampleRow {
  var x = zeros, y = zeros
  var row = SampleRow { x, y }
  for k in 0..lane_count { row.set(k, sample, lanes, is_shared) }
  row
}

// The first `shared` samples are inside every lane's stretch. They get loops of their own, which
// tell `sample_at` so.
inline fn fit_lanes(
  lanes: Lanes,
  effort: Effort,
  shared: Size,
  edit places: [Row],
  sample_at: fn(Size, Bool) -> SampleRow,
) -> Fits {
  require shared <= places.size

  var fits = Fits {
    handles: [zeros; 4],
    curve_error: [F32.infinity(); lane_count],
    line_error: line_errors(lanes, effort.limit, places.size, i => sample_at(i, false)),
  }

  var handles = first_handles(lanes), is_smooth = lanes.are_smooth()
  for _ in 1..effort.rounds {
    cubics = cubics_of(lanes, handles)
    slide(lanes, cubics, edit places[..shared], i => sample_at(i, true))
    slide(lanes, cubics, edit places[shared..], i => sample_at(shared + i, false))
    if is_smooth {
      sums = measure(lanes, cubics, true, shared, places, sample_at)
      fits.keep_better(handles, sums.error, cubics, places, effort)
      is_smooth = refit_smooth(lanes, sums, edit handles)
    }

    if not is_smooth {
      sums = measure(lanes, cubics, false, shared, places, sample_at)
      fits.keep_better(handles, sums.error, cubics, places, effort)
      refit(lanes, sums, edit handles)
    }
  }

  // The last round only has to find the errors, and can stop once none of them can be of use.
  cubics = cubics_of(lanes, handles)
  var worst = zeros, error = zeros
  for phase in [1, 3, 0, 2] {
    for i in phase..places.size by 4 {
      sample = sample_at(i, false)
      place = slid(sample, places[i], lanes, cubics)
      for k in 0..lane_count {
        (gap_x, _) = gap_and_slope(cubics.x, k, place[k], sample.x[k])
        (gap_y, _) = gap_and_slope(cubics.y, k, place[k], sample.y[k])
        worst[k] = greater(squared(gap_x, gap_y), worst[k])
      }

      places[i] = place
    }

    for k in 0..lane_count { error[k] = worst[k].sqrt() }
    if not (effort.keeps_places or fits.may_gain(error, effort.limit)) { return fits }
  }

  fits.keep_better(handles, error, cubics, places, effort)
  fits
}

inline fn Lanes.are_smooth(self) -> Bool {
  bitmask_x16(k => @start_may_turn[k] + @end_may_turn[k] > 0.0) == 0
}

inline fn first_handles(lanes: Lanes) -> HandleRows {
  var handles = [zeros; 4]
  for k in 0..lane_count {
    handles[0][k] = lanes.length[k] / 3.0
    handles[2][k] = lanes.length[k] / 3.0
  }

  handles
}

// Says whether a round whose samples are this far off could give any lane a better, passing curve.
inline fn Fits.may_gain(self, error: Row, limit: F32) -> Bool {
  bitmask_x16(k => (error[k] < @curve_error[k]) & (not (error[k] > limit))) != 0
}

inline fn Fits.keep_better(
  edit self,
  handles: HandleRows,
  sample_error: Row,
  cubics: Cubics,
  places: [Row],
  effort: Effort,
) {
  var error = zeros
  if effort.counts_bulge {
    if not @may_gain(sample_error, effort.limit) { return }
    error = bulges(cubics, places)
  }

  for k in 0..lane_count { error[k] = greater(sample_error[k], error[k]) }
  for i in 0..4 {
    for k in 0..lane_count {
      @handles[i][k] = if error[k] < @curve_error[k] { handles[i][k] } else { @handles[i][k] }
    }
  }

  for k in 0..lane_count { @curve_error[k] = lesser(error[k], @curve_error[k]) }
}

// Gives a sample a first t, by its distance along the outline.
inline fn first_place(distance: Row, lanes: Lanes) -> Row {
  var place = zeros
  for k in 0..lane_count {
    per_length = 1.0 / greater(lanes.length[k], F32.smallest_normal())
    place[k] = lesser(distance[k] * per_length, 1.0)
  }

  place
}

// It starts in the middle, since that sample alone usually rules out every line.
inline fn line_errors(
  lanes: Lanes,
  limit: F32,
  count: Size,
  sample_at: fn(Size) -> SampleRow,
) -> Row {
  var per_chord_squared = zeros, worst = zeros, error = zeros
  for k in 0..lane_count {
    chord_squared = squared(lanes.end_x[k], lanes.end_y[k])
    per_chord_squared[k] = 1.0 / greater(chord_squared, F32.smallest_normal())
  }

  for (from, to) in [(count / 2, min(count / 2 + 1, count)), (0, count)] {
    for i in from..to {
      sample = sample_at(i)
      for k in 0..lane_count {
        (x, y) = (sample.x[k], sample.y[k])
        (end_x, end_y) = (lanes.end_x[k], lanes.end_y[k])
        share = between(x.mul_add(end_x, y * end_y) * per_chord_squared[k], 0.0, 1.0)
        worst[k] = greater(squared(share.mul_add(end_x, -x), share.mul_add(end_y, -y)), worst[k])
      }
    }

    for k in 0..lane_count { error[k] = worst[k].sqrt() }
    if bitmask_x16(k => error[k] > limit) == all_lanes { break }
  }

  error
}

// For each axis, the coefficients of t³, t² and t.
data Cubics { x: [Row; 3], y: [Row; 3] }

inline fn cubics_of(lanes: Lanes, handles: HandleRows) -> Cubics {
  var x = [zeros; 3], y = [zeros; 3]
  for k in 0..lane_count {
    (back_x, back_y) = (lanes.back_x[k], lanes.back_y[k])
    second_x = lanes.end_x[k] + handles[2][k] * back_x - handles[3][k] * back_y
    second_y = lanes.end_y[k] + handles[2][k] * back_y + handles[3][k] * back_x
    (x[0][k], x[1][k], x[2][k]) = coefficients(handles[0][k], second_x, lanes.end_x[k])
    (y[0][k], y[1][k], y[2][k]) = coefficients(handles[1][k], second_y, lanes.end_y[k])
  }

  Cubics { x, y }
}

inline fn coefficients(first: F32, second: F32, end: F32) -> (F32, F32, F32) {
  (end + 3.0 * (first - second), 3.0 * (second - 2.0 * first), 3.0 * first)
}

// Returns how far a target is from the cubic at t on one axis, and the cubic's slope there.
inline fn gap_and_slope(cubic: [Row; 3], k: Int, t: F32, target: F32) -> (F32, F32) {
  linear = cubic[0][k].mul_add(t, cubic[1][k])
  quadratic = linear.mul_add(t, cubic[2][k])
  (quadratic.mul_add(-t, target), cubic[0][k].mul_add(t, linear).mul_add(t, quadratic))
}

// Returns a curve's squared speed, kept above zero where the curve comes to a stop.
inline fn speed_squared(speed_x: F32, speed_y: F32, length: F32) -> F32 {
  speed_x.mul_add(speed_x, speed_y.mul_add(speed_y, 1e-4 * length * length + 1e-30))
}

// Slides each sample toward its nearest place on each lane's curve. A slide has three stages, each
// of which waits for the last, so the loop does each stage for a different sample.
inline fn slide(
  lanes: Lanes,
  cubics: Cubics,
  edit places: [Row],
  sample_at: fn(Size) -> SampleRow,
) {
  if places.size < 2 {
    for i in 0..places.size { places[i] = slid(sample_at(i), places[i], lanes, cubics) }
    return
  }

  var step = tug_on(sample_at(0), places[0], lanes, cubics).step()
  var tug = tug_on(sample_at(1), places[1], lanes, cubics)
  for i in 2..places.size {
    next_tug = tug_on(sample_at(i), places[i], lanes, cubics)
    next_step = tug.step()
    places[i - 2] = moved(places[i - 2], step)
    (tug, step) = (next_tug, next_step)
  }

  places[places.size - 2] = moved(places[places.size - 2], step)
  places[places.size - 1] = moved(places[places.size - 1], tug.step())
}

inline fn slid(sample: SampleRow, place: Row, lanes: Lanes, cubics: Cubics) -> Row {
  moved(place, tug_on(sample, place, lanes, cubics).step())
}

// `along` is how far ahead of its place a sample is, times the curve's speed there.
data Tug { along: Row, speed_squared: Row }

inline fn tug_on(sample: SampleRow, place: Row, lanes: Lanes, cubics: Cubics) -> Tug {
  var along = zeros, squares = zeros
  for k in 0..lane_count {
    (gap_x, speed_x) = gap_and_slope(cubics.x, k, place[k], sample.x[k])
    (gap_y, speed_y) = gap_and_slope(cubics.y, k, place[k], sample.y[k])
    along[k] = gap_x.mul_add(speed_x, gap_y * speed_y)
    squares[k] = speed_squared(speed_x, speed_y, lanes.length[k])
  }

  Tug { along, speed_squared: squares }
}

inline fn Tug.step(self) -> Row {
  var step = zeros
  for k in 0..lane_count { step[k] = @along[k] * (1.0 / @speed_squared[k]) }
  step
}

inline fn moved(place: Row, step: Row) -> Row {
  var row = zeros
  for k in 0..lane_count {
    row[k] = between(place[k] + between(step[k], -longest_slide, longest_slide), 0.0, 1.0)
  }

  row
}

// Each curve's error, and the least-squares equations for a better curve.
data Sums {
  error: Row,
  matrix: [[Row; 4]; 4],  // It's symmetric, and only the upper triangle is filled in.
  pull: [Row; 4],
}

// If `is_smooth`, this leaves out the sums that only a handle that may turn has a use for.
inline fn measure(
  lanes: Lanes,
  cubics: Cubics,
  is_smooth: Bool,
  shared: Size,
  places: [Row],
  sample_at: fn(Size, Bool) -> SampleRow,
) -> Sums {
  require shared <= places.size

  // Written as one constant, this would be copied into memory and loaded back.
  var matrix = [[zeros; 4]; 4], pull = [zeros; 4]
  var sums = Sums { error: zeros, matrix, pull }
  for i in 0..shared {
    sums.add(sample_at(i, true), places[i], lanes, cubics, is_smooth)
  }

  for i in shared..places.size {
    sums.add(sample_at(i, false), places[i], lanes, cubics, is_smooth)
  }

  // These put right the square and the sign that `add` leaves.
  for k in 0..lane_count {
    sums.error[k] = sums.error[k].sqrt()
    sums.pull[0][k] = -sums.pull[0][k]
  }

  for column in 1..4 {
    for k in 0..lane_count { sums.matrix[0][column][k] = -sums.matrix[0][column][k] }
  }

  sums
}

// Only a sample's distance across the curve goes into the equations, since the next slide removes
// any distance along it. That converges in a few rounds, where fitting to fixed places takes
// dozens.
inline fn Sums.add(
  edit self,
  sample: SampleRow,
  place: Row,
  lanes: Lanes,
  cubics: Cubics,
  is_smooth: Bool,
) {
  var effects = [zeros; 4], weight = zeros, across = zeros
  for k in 0..lane_count {
    t = place[k]
    (gap_x, speed_x) = gap_and_slope(cubics.x, k, t, sample.x[k])
    (gap_y, speed_y) = gap_and_slope(cubics.y, k, t, sample.y[k])
    @error[k] = greater(squared(gap_x, gap_y), @error[k])
    across[k] = speed_x.mul_add(gap_y, -(speed_y * gap_x))
    weight[k] = 1.0 / speed_squared(speed_x, speed_y, lanes.length[k])

    // How far each of the four handle offsets moves the curve toward its left, times its speed.
    // The first has the wrong sign, which saves an instruction.
    both = 3.0 * t * (1.0 - t)
    late = both * t
    early = both - late
    (back_x, back_y) = (lanes.back_x[k], lanes.back_y[k])
    effects[0][k] = early * speed_y
    effects[1][k] = early * speed_x
    effects[2][k] = late * speed_x.mul_add(back_y, -(speed_y * back_x))
    effects[3][k] = late * speed_x.mul_add(back_x, speed_y * back_y)
  }

  for row in 0..4 {
    var weighted = zeros
    for k in 0..lane_count { weighted[k] = effects[row][k] * weight[k] }
    if not is_smooth or row % 2 == 0 {
      for k in 0..lane_count {
        @pull[row][k] = weighted[k].mul_add(across[k], @pull[row][k])
      }
    }

    for column in row..4 {
      if not is_smooth or column == row or (row == 0 and column == 2) {
        for k in 0..lane_count {
          @matrix[row][column][k] = weighted[k].mul_add(effects[column][k], @matrix[row][column][k])
        }
      }
    }
  }
}

// Between two places, a curve strays from its chord by at most an eighth of its largest second
// derivative, times the square of the step.
inline fn bulges(cubics: Cubics, places: [Row]) -> Row {
  var previous = zeros, widest_step = zeros, bulge = zeros
  for place in places {
    for k in 0..lane_count {
      widest_step[k] = greater((place[k] - previous[k]).abs(), widest_step[k])
      previous[k] = place[k]
    }
  }

  for k in 0..lane_count {
    (x, y) = (cubics.x[1][k], cubics.y[1][k])
    bend = greater(squared(x, y), squared(x + 3.0 * cubics.x[0][k], y + 3.0 * cubics.y[0][k]))
    bulge[k] = 0.25 * bend.sqrt() * widest_step[k] * widest_step[k]
  }

  bulge
}

inline fn resistances(lanes: Lanes, sums: Sums) -> Row {
  matrix = sums.matrix
  var resistance = zeros
  for k in 0..lane_count {
    share = sums.error[k] / lanes.length[k]
    total = matrix[0][0][k] + matrix[1][1][k] + matrix[2][2][k] + matrix[3][3][k]
    resistance[k] = total * (damping * share * share + least_damping) + 1e-12
  }

  resistance
}

// This is what is left of `refit` when no handle may turn, and its other terms are all multiplied
// by zero. That isn't so for a number that isn't finite, so then it does nothing and returns false.
inline fn refit_smooth(lanes: Lanes, sums: Sums, edit handles: HandleRows) -> Bool {
  resistance = resistances(lanes, sums)
  var first = zeros, second = zeros
  for k in 0..lane_count {
    mixed = sums.matrix[0][2][k]
    first_pivot = 1.0 / (sums.matrix[0][0][k] + resistance[k])
    factor = mixed * first_pivot
    second_pivot = 1.0 / (sums.matrix[2][2][k] + resistance[k] - factor * mixed)
    second[k] = (sums.pull[2][k] - factor * sums.pull[0][k]) * second_pivot
    first[k] = (sums.pull[0][k] - mixed * second[k]) * first_pivot
  }

  are_finite = bitmask_x16(k => (first[k] + second[k] + resistance[k]).abs() < F32.infinity())
  if are_finite != all_lanes { return false }
  for k in 0..lane_count {
    (shortest, longest) = (shortest_handle * lanes.length[k], longest_handle * lanes.length[k])
    handles[0][k] = between(handles[0][k] + first[k], shortest, longest)
    handles[2][k] = between(handles[2][k] + second[k], shortest, longest)
  }

  true
}

// Moves the handles to the least-squares solution, by Gaussian elimination.
inline fn refit(lanes: Lanes, sums: Sums, edit handles: HandleRows) {
  ones: Row = [1.0; lane_count]
  may_move = [ones, lanes.start_may_turn, ones, lanes.end_may_turn]
  resistance = resistances(lanes, sums)
  var matrix = sums.matrix, step = sums.pull
  for row in 0..4 {
    for column in row..4 {
      for k in 0..lane_count {
        matrix[row][column][k] *= may_move[row][k] * may_move[column][k]
      }
    }

    for k in 0..lane_count {
      matrix[row][row][k] += resistance[k]
      step[row][k] *= may_move[row][k]
    }
  }

  for pivot in 0..4 {
    for k in 0..lane_count { matrix[pivot][pivot][k] = 1.0 / matrix[pivot][pivot][k] }
    for row in pivot + 1..4 {
      var factor = zeros
      for k in 0..lane_count {
        factor[k] = matrix[pivot][row][k] * matrix[pivot][pivot][k]
        step[row][k] -= factor[k] * step[pivot][k]
      }

      for column in row..4 {
        for k in 0..lane_count {
          matrix[row][column][k] -= factor[k] * matrix[pivot][column][k]
        }
      }
    }
  }

  for row in reverse 0..4 {
    for column in row + 1..4 {
      for k in 0..lane_count { step[row][k] -= matrix[row][column][k] * step[column][k] }
    }

    for k in 0..lane_count { step[row][k] *= matrix[row][row][k] }
  }

  for k in 0..lane_count {
    (shortest, longest) = (shortest_handle * lanes.length[k], longest_handle * lanes.length[k])
    handles[0][k] = between(handles[0][k] + step[0][k], shortest, longest)
    handles[1][k] = between(handles[1][k] + step[1][k], -longest, longest)
    handles[2][k] = between(handles[2][k] + step[2][k], shortest, longest)
    handles[3][k] = between(handles[3][k] + step[3][k], -longest, longest)
  }
}

inline fn squared(x: F32, y: F32) -> F32 { x.mul_add(x, y * y) }

// Each of these comparisons is one instruction, and returns `b` if `a` is NaN.
inline fn lesser(a: F32, b: F32) -> F32 {
  if a < b { a } else { b }
}

inline fn greater(a: F32, b: F32) -> F32 {
  if a > b { a } else { b }
}

inline fn between(x: F32, low: F32, high: F32) -> F32 { lesser(greater(x, low), high) }

// The vector code. It fits a curve to each of 16 stretches that leave the same node, one in each
// lane. The stretches overlap, so each sample is loaded once and sent to every lane.
//
// Coordinates are single precision. The shared start is their origin, and the outline leaves it
// along the x axis.

pub const lane_count = 16

// A handle's length along its tangent, as a share of the stretch's length. A shorter one would look
// like a kink, and a longer one makes a loop.
const shortest_handle: F32 = 0.02
const longest_handle: F32 = 2.0

// The most that a sample's t changes in one slide. A longer step could jump to another bend.
const longest_slide: F32 = 0.125

// Damping in proportion to the error keeps the first steps short, and lets the last ones converge.
const damping: F32 = 2.0
const least_damping: F32 = 1e-7

pub type Row = [F32; lane_count]

pub const zeros: Row = [0.0; lane_count]

// `distance` is measured along the outline, from the start.
pub data Sample { x: F32, y: F32, distance: F32 }

// What differs from lane to lane.
pub data Stretches {
  end_x: Row = zeros,
  end_y: Row = zeros,
  length: Row = zeros,
  back_x: Row = zeros,  // The unit vector from the end back along the outline.
  back_y: Row = zeros,
  // A handle may turn away from the tangent only at a corner. These are 1 there, and otherwise 0.
  start_may_turn: Row = zeros,
  end_may_turn: Row = zeros,
}

// The first handle's offset from the start, along its tangent and then to the left of it, followed
// by the same for the second handle and the end.
pub type HandleRows = [Row; 4]

pub data Fits {
  handles: HandleRows,
  // The larger of the worst sample's distance and the most that the curve bulges between samples.
  curve_error: Row,
  line_error: Row,  // The worst sample's distance from the straight line.
}

// A bulge only means something if `samples` has all of the stretch's samples.
pub data Effort { rounds: Int, counts_bulge: Bool }

// Returns the best curve that each lane found in any round. `samples` has to reach the end of the
// longest stretch. `places` is scratch space, for each sample's t in each lane.
pub simd fn fit(
  samples: [Sample],
  stretches: Stretches,
  effort: Effort,
  edit places: [Row],
) -> Fits {
  require places.size == samples.size

  var fits = Fits {
    handles: [zeros; 4],
    curve_error: [F32.infinity(); lane_count],
    line_error: place_on_lines(samples, stretches, edit places),
  }

  var handles = [zeros; 4]
  for k in 0..lane_count {
    handles[0][k] = stretches.length[k] / 3.0
    handles[2][k] = stretches.length[k] / 3.0
  }

  for round in 0..effort.rounds {
    cubics = cubics_of(stretches, handles)
    slide(samples, stretches, cubics, edit places)
    sums = measure(samples, stretches, cubics, places)
    var error = if effort.counts_bulge { bulges(cubics, places) } else { zeros }
    for k in 0..lane_count { error[k] = greater(sums.error[k], error[k]) }
    for i in 0..4 {
      for k in 0..lane_count {
        is_better = error[k] < fits.curve_error[k]
        fits.handles[i][k] = if is_better { handles[i][k] } else { fits.handles[i][k] }
      }
    }

    for k in 0..lane_count { fits.curve_error[k] = lesser(error[k], fits.curve_error[k]) }

    if round + 1 < effort.rounds { refit(stretches, sums, edit handles) }
  }

  fits
}

// Returns the curves' errors with the `rounded` handles. `places` has to be as `fit` left it.
pub simd fn rounded_errors(
  fits: Fits,
  rounded: HandleRows,
  samples: [Sample],
  stretches: Stretches,
  edit places: [Row],
) -> Row {
  require places.size == samples.size

  cubics = cubics_of(stretches, rounded)
  for _ in 0..4 { slide(samples, stretches, cubics, edit places) }
  (sums, bulge) = (measure(samples, stretches, cubics, places), bulges(cubics, places))
  var errors = zeros
  for k in 0..lane_count {
    first = squared(rounded[0][k] - fits.handles[0][k], rounded[1][k] - fits.handles[1][k])
    second = squared(rounded[2][k] - fits.handles[2][k], rounded[3][k] - fits.handles[3][k])
    at_most = fits.curve_error[k] + 0.75 * greater(first, second).sqrt()
    errors[k] = greater(lesser(greater(sums.error[k], bulge[k]), at_most), fits.curve_error[k])
  }

  errors
}

// A lane takes every sample beyond its own stretch to be the stretch's end. That lies on the curve
// at t = 1, where the handles have no weight, so it needs no mask.
inline fn sample_in(stretches: Stretches, k: Int, sample: Sample) -> (F32, F32) {
  is_inside = sample.distance < stretches.length[k]
  (
    if is_inside { sample.x } else { stretches.end_x[k] },
    if is_inside { sample.y } else { stretches.end_y[k] },
  )
}

// Gives each sample a first t, by its distance along the outline, and returns the lines' errors.
inline fn place_on_lines(samples: [Sample], stretches: Stretches, edit places: [Row]) -> Row {
  require places.size == samples.size

  var per_length = zeros, per_chord_squared = zeros, worst = zeros
  for k in 0..lane_count {
    per_length[k] = 1.0 / greater(stretches.length[k], F32.smallest_normal())
    chord_squared = squared(stretches.end_x[k], stretches.end_y[k])
    per_chord_squared[k] = 1.0 / greater(chord_squared, F32.smallest_normal())
  }

  for i, sample in samples {
    var place = zeros
    for k in 0..lane_count {
      (x, y) = sample_in(stretches, k, sample)
      (end_x, end_y) = (stretches.end_x[k], stretches.end_y[k])
      share = between(x.mul_add(end_x, y * end_y) * per_chord_squared[k], 0.0, 1.0)
      worst[k] = greater(squared(share.mul_add(end_x, -x), share.mul_add(end_y, -y)), worst[k])
      place[k] = lesser(sample.distance * per_length[k], 1.0)
    }

    places[i] = place
  }

  for k in 0..lane_count { worst[k] = worst[k].sqrt() }
  worst
}

// For each axis, the coefficients of t³, t² and t.
data Cubics { x: [Row; 3], y: [Row; 3] }

inline fn cubics_of(stretches: Stretches, handles: HandleRows) -> Cubics {
  var x = [zeros; 3], y = [zeros; 3]
  for k in 0..lane_count {
    (back_x, back_y) = (stretches.back_x[k], stretches.back_y[k])
    second_x = stretches.end_x[k] + handles[2][k] * back_x - handles[3][k] * back_y
    second_y = stretches.end_y[k] + handles[2][k] * back_y + handles[3][k] * back_x
    (x[0][k], x[1][k], x[2][k]) = coefficients(handles[0][k], second_x, stretches.end_x[k])
    (y[0][k], y[1][k], y[2][k]) = coefficients(handles[1][k], second_y, stretches.end_y[k])
  }

  Cubics { x, y }
}

inline fn coefficients(first: F32, second: F32, end: F32) -> (F32, F32, F32) {
  (end + 3.0 * (first - second), 3.0 * (second - 2.0 * first), 3.0 * first)
}

// Returns how far a target is from the cubic at t on one axis, and the cubic's slope there.
inline fn gap_and_slope(cubic: [Row; 3], k: Int, t: F32, target: F32) -> (F32, F32) {
  linear = cubic[0][k].mul_add(t, cubic[1][k])
  quadratic = linear.mul_add(t, cubic[2][k])
  (quadratic.mul_add(-t, target), cubic[0][k].mul_add(t, linear).mul_add(t, quadratic))
}

// Returns one over a curve's squared speed, kept finite where the curve comes to a stop.
inline fn per_speed_squared(speed_x: F32, speed_y: F32, length: F32) -> F32 {
  1.0 / speed_x.mul_add(speed_x, speed_y.mul_add(speed_y, 1e-4 * length * length + 1e-30))
}

// Slides each sample toward its nearest place on each lane's curve.
inline fn slide(samples: [Sample], stretches: Stretches, cubics: Cubics, edit places: [Row]) {
  require places.size == samples.size

  for i, sample in samples {
    var place = places[i]
    for k in 0..lane_count {
      (x, y) = sample_in(stretches, k, sample)
      (gap_x, speed_x) = gap_and_slope(cubics.x, k, place[k], x)
      (gap_y, speed_y) = gap_and_slope(cubics.y, k, place[k], y)
      along = gap_x.mul_add(speed_x, gap_y * speed_y)
      step = along * per_speed_squared(speed_x, speed_y, stretches.length[k])
      place[k] = between(place[k] + between(step, -longest_slide, longest_slide), 0.0, 1.0)
    }

    places[i] = place
  }
}

// Each curve's error, and the least-squares equations for a better curve.
data Sums {
  error: Row,
  matrix: [[Row; 4]; 4],  // It's symmetric, and only the upper triangle is filled in.
  pull: [Row; 4],
}

// Only a sample's distance across the curve goes into the equations, since the next slide removes
// any distance along it. That converges in a few rounds, where fitting to fixed places takes
// dozens.
inline fn measure(samples: [Sample], stretches: Stretches, cubics: Cubics, places: [Row]) -> Sums {
  require places.size == samples.size

  var matrix = [[zeros; 4]; 4], pull = [zeros; 4], worst = zeros
  for i, sample in samples {
    place = places[i]
    var effects = [zeros; 4], weight = zeros, across = zeros
    for k in 0..lane_count {
      t = place[k]
      (x, y) = sample_in(stretches, k, sample)
      (gap_x, speed_x) = gap_and_slope(cubics.x, k, t, x)
      (gap_y, speed_y) = gap_and_slope(cubics.y, k, t, y)
      worst[k] = greater(squared(gap_x, gap_y), worst[k])
      across[k] = speed_x.mul_add(gap_y, -speed_y * gap_x)
      weight[k] = per_speed_squared(speed_x, speed_y, stretches.length[k])

      // How far each of the four handle offsets moves the curve toward its left, times its speed.
      both = 3.0 * t * (1.0 - t)
      late = both * t
      early = both - late
      (back_x, back_y) = (stretches.back_x[k], stretches.back_y[k])
      effects[0][k] = -early * speed_y
      effects[1][k] = early * speed_x
      effects[2][k] = late * speed_x.mul_add(back_y, -speed_y * back_x)
      effects[3][k] = late * speed_x.mul_add(back_x, speed_y * back_y)
    }

    for row in 0..4 {
      var weighted = zeros
      for k in 0..lane_count {
        weighted[k] = effects[row][k] * weight[k]
        pull[row][k] = weighted[k].mul_add(across[k], pull[row][k])
      }

      for column in row..4 {
        for k in 0..lane_count {
          matrix[row][column][k] = weighted[k].mul_add(effects[column][k], matrix[row][column][k])
        }
      }
    }
  }

  for k in 0..lane_count { worst[k] = worst[k].sqrt() }
  Sums { error: worst, matrix, pull }
}

// Between two places, a curve strays from its chord by at most an eighth of its largest second
// derivative, times the square of the step.
inline fn bulges(cubics: Cubics, places: [Row]) -> Row {
  var previous = zeros, widest_step = zeros, bulge = zeros
  for place in places {
    for k in 0..lane_count {
      widest_step[k] = greater((place[k] - previous[k]).abs(), widest_step[k])
      previous[k] = place[k]
    }
  }

  for k in 0..lane_count {
    (x, y) = (cubics.x[1][k], cubics.y[1][k])
    bend = greater(squared(x, y), squared(x + 3.0 * cubics.x[0][k], y + 3.0 * cubics.y[0][k]))
    bulge[k] = 0.25 * bend.sqrt() * widest_step[k] * widest_step[k]
  }

  bulge
}

// Moves the handles to the least-squares solution, by Gaussian elimination.
inline fn refit(stretches: Stretches, sums: Sums, edit handles: HandleRows) {
  ones: Row = [1.0; lane_count]
  may_move = [ones, stretches.start_may_turn, ones, stretches.end_may_turn]
  var matrix = sums.matrix, step = sums.pull, resistance = zeros
  for k in 0..lane_count {
    share = sums.error[k] / stretches.length[k]
    total = matrix[0][0][k] + matrix[1][1][k] + matrix[2][2][k] + matrix[3][3][k]
    resistance[k] = total * (damping * share * share + least_damping) + 1e-12
  }

  for row in 0..4 {
    for column in row..4 {
      for k in 0..lane_count {
        matrix[row][column][k] *= may_move[row][k] * may_move[column][k]
      }
    }

    for k in 0..lane_count {
      matrix[row][row][k] += resistance[k]
      step[row][k] *= may_move[row][k]
    }
  }

  for pivot in 0..4 {
    for k in 0..lane_count { matrix[pivot][pivot][k] = 1.0 / matrix[pivot][pivot][k] }
    for row in pivot + 1..4 {
      var factor = zeros
      for k in 0..lane_count {
        factor[k] = matrix[pivot][row][k] * matrix[pivot][pivot][k]
        step[row][k] -= factor[k] * step[pivot][k]
      }

      for column in row..4 {
        for k in 0..lane_count {
          matrix[row][column][k] -= factor[k] * matrix[pivot][column][k]
        }
      }
    }
  }

  for row in reverse 0..4 {
    for column in row + 1..4 {
      for k in 0..lane_count { step[row][k] -= matrix[row][column][k] * step[column][k] }
    }

    for k in 0..lane_count { step[row][k] *= matrix[row][row][k] }
  }

  for k in 0..lane_count {
    (shortest, longest) =
      (shortest_handle * stretches.length[k], longest_handle * stretches.length[k])
    handles[0][k] = between(handles[0][k] + step[0][k], shortest, longest)
    handles[1][k] = between(handles[1][k] + step[1][k], -longest, longest)
    handles[2][k] = between(handles[2][k] + step[2][k], shortest, longest)
    handles[3][k] = between(handles[3][k] + step[3][k], -longest, longest)
  }
}

inline fn squared(x: F32, y: F32) -> F32 { x.mul_add(x, y * y) }

// Each of these comparisons is one instruction, and returns `b` if `a` is NaN.
inline fn lesser(a: F32, b: F32) -> F32 {
  if a < b { a } else { b }
}

inline fn greater(a: F32, b: F32) -> F32 {
  if a > b { a } else { b }
}

inline fn between(x: F32, low: F32, high: F32) -> F32 { lesser(greater(x, low), high) }

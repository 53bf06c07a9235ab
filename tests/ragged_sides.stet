// Times the search for sides on edges that just fail to be straight. One whose time grew with the
// cube of their nodes takes half a minute on many of them.

import error
import fewer { Outline, Point, Straightness }
import ../demo/drawing { at }
import ../src/fitting/fitter { Fitter }
import ../src/sides
import ./generators

fn main() {
  time_ragged_tracing()
  for seed in 0..40 { time_ragged_box(u64(seed)) }
}

// This leaves out the fitting, which is slow on such an edge too.
fn time_ragged_box(seed: u64) {
  (case, wanted) = generators.ragged(seed, 4000)
  fitter = Fitter.new(case.outline, case.allowed_error, case.corner_degrees)
  start = Clock.monotonic()
  _ = sides.find(fitter, wanted)
  time = Clock.monotonic() - start
  if time > 10s { fail error.other("ragged box {seed} took {time}") }
}

// Its top edge steps between two rows of pixels.
fn time_ragged_tracing() {
  var points = List<Point>(), y = 0.0
  for x in 0..4000 {
    points.push(at(F64(x), y))
    if x > 0 and x % 10 == 0 {
      y = 1.0 - y
      points.push(at(F64(x), y))
    }
  }

  outline = Outline.polygon(points + [at(4000.0, 1.0), at(4000.0, 2000.0), at(0.0, 2000.0)])
  wanted = Straightness { length: 1333.0, tolerance: 1.0 }
  start = Clock.monotonic()
  answer = fewer.simplify([outline], 1.0, straight_sides: wanted)[0]
  time = Clock.monotonic() - start
  ends = answer.sides.map(side => (side.first, side.last))
  if answer.sources != [0, 2331, 2332, 4399, 4400, 4401]
      or ends != [(0, 2331), (2332, 4399), (4399, 4400), (4400, 4401), (4401, 0)] {
    fail error.other("the ragged tracing keeps {answer.sources}, with the sides {ends}")
  }

  if time > 4s { fail error.other("the ragged tracing took {time}") }
}

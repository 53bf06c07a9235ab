// Times squares whose sides are cut into many lines. A search for sides whose time grew with the
// square of their nodes would take about a minute on the larger.

import error
import fewer { Outline, Point, Side, Straightness }

fn main() {
  for (pieces, allowed_error, limit) in [(5000, 0.1, 1s), (50_000, 0.01, 10s)] {
    outline = tilted_square(pieces)
    wanted = Straightness { length: 4.0, tolerance: 0.0 }
    start = Clock.monotonic()
    answer = fewer.simplify([outline], allowed_error, straight_sides: wanted)[0]
    time = Clock.monotonic() - start
    sides = List.filled_by(4, i => Side { first: i * pieces, last: (i + 1) % 4 * pieces })
    if answer.sides != sides or answer.sources != sides.map(side => side.first) {
      fail error.other("a square of 4 times {pieces} lines doesn't get just its four sides")
    }

    if time > limit {
      fail error.other("a square of 4 times {pieces} lines took {time}")
    }
  }
}

// Its sides are 100 long, and turned by 30 degrees.
fn tilted_square(pieces: Int) -> Outline {
  along = Point { x: (30.0).to_radians().cos(), y: (30.0).to_radians().sin() }.times(100.0)
  across = Point { x: -along.y, y: along.x }
  corners = [Point { x: 0.0, y: 0.0 }, along, along.plus(across), across]
  Outline.polygon(List.filled_by(4 * pieces, i => {
    corners[i / pieces].toward(corners[(i / pieces + 1) % 4], F64(i % pieces) / F64(pieces))
  }))
}

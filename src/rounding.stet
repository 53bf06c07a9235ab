// Rounds a new curve's handles to the number of decimals that a caller asks for.

import ./geometry { Point }

pub type Decimals = Int where 0 <= it <= 9

const powers_of_ten = [1.0, 1e1, 1e2, 1e3, 1e4, 1e5, 1e6, 1e7, 1e8, 1e9]

// From 2^53 of the last decimal's units on, doubles are more than a unit apart. So each of them is
// the nearest to some number with that many decimals, and already prints with no more.
const most_units = 9_007_199_254_740_992.0

// An x or y that the handle shares with its node stays, so that it's still level or upright.
pub fn round_handle(handle: Point, node: Point, decimals: Decimals) -> Point {
  x = if handle.x == node.x { handle.x } else { round(handle.x, decimals) }
  y = if handle.y == node.y { handle.y } else { round(handle.y, decimals) }

  // Adding zero turns -0 into 0.
  Point { x: x + 0.0, y: y + 0.0 }
}

// Returns the nearest number with that many decimals. A half goes away from zero. `F64.round_to`
// won't do, since it rounds twice, and so can go the wrong way near a half.
fn round(number: F64, decimals: Decimals) -> F64 {
  power = powers_of_ten[decimals]
  units = number.abs() * power
  if not (units < most_units) { return number }
  lost = number.abs().mul_add(power, -units)  // This is exactly what the product left out.
  below = units.floor()
  nearest = if lost >= 0.5 - (units - below) { below + 1.0 } else { below }
  (if number < 0.0 { -nearest } else { nearest }) / power
}

// Checks the rules in NOTES.md on many outlines, with straight sides asked for.

import fewer { Node, Straightness, simplify }
import random
import ../src/shapes { card, chopped, point, polygon, scaled, turned }
import ./expecting {
  expect_kept_points, expect_same_shape, expect_straight, flattening_error, is_near_origin,
}
import ./generators { Exponent, Places }

test "sides come back straight, and break no other rule" (seed: u64) {
  set_time_limit(120s)
  (case, wanted) = generators.with_sides(seed, 24)
  original = case.outline
  answer = simplify([original], case.allowed_error, case.corner_degrees, wanted)[0]
  unasked = simplify([original], case.allowed_error, case.corner_degrees)[0]
  expect answer.corners == unasked.corners and (not answer.sides.is_empty() or answer == unasked)
  expect_kept_points(original, answer)
  expect (answer.worst?.error else 0.0) <= case.allowed_error

  // Farther out, rounding turns a handle and defeats these measurements.
  if not is_near_origin(original) { return }
  for side in answer.sides { expect_straight(original, answer, side, case.allowed_error) }

  // This can't measure anything finer than its own flattening and rounding.
  if case.allowed_error >= flattening_error {
    expect_same_shape(original, answer, case.allowed_error)
  }
}

test "curves meet a slanted side without a kink, wherever a pin cuts a sliver from it" (seed: u64) {
  var rng = random.new(seed)
  var original = turned(chopped(card(), 5), 360.0 * rng.float())
  for end in [35, 30, 25, 20, 15, 10, 5] {
    // The side's end stays where it is, and a pin goes just inside it, a little off its line.
    inside = original.nodes[if end % 10 == 5 { end + 1 } else { end - 1 }].point
    noise = point(rng.float() - 0.5, rng.float() - 0.5).times(0.001)
    place = original.nodes[end].point.toward(inside, 0.001 + 0.01 * rng.float()).plus(noise)
    if rng.below(2) == 0 { continue }
    original.nodes.insert(end + end % 10 / 5, Node { point: place, is_pinned: true })
  }

  answer = simplify([original], 0.05, 35.0, Straightness { length: 4.0, tolerance: 0.002 })[0]
  expect answer.sides.size == 4
  for side in answer.sides { expect_straight(original, answer, side, 0.05) }
}

test "no numbers make sides panic or move a kept point" (places: Places, numbers: [F64; 3]) {
  original = polygon(places)
  wanted = Straightness { length: numbers[0].abs(), tolerance: numbers[1].abs() }
  answers = simplify([original], numbers[2].abs(), each(35.0, 180.0), wanted) catch _ {
    expect wanted.length == 0.0
      or numbers.any(number => not number.is_finite())
      or original.nodes.any(node => not node.point.is_finite())
    return
  }

  expect_kept_points(original, answers[0])
}

test "an outline's units make no difference to its sides" (seed: u64, exponent: Exponent) {
  set_time_limit(120s)
  (case, wanted) = generators.with_sides(seed, 24)
  scale = (2.0).powi(exponent)
  expected = simplify([case.outline], case.allowed_error, 35.0, wanted)[0]
  in_new_units = Straightness { length: wanted.length * scale, tolerance: wanted.tolerance * scale }
  outline = scaled(case.outline, scale)
  expect simplify([outline], case.allowed_error * scale, 35.0, in_new_units)[0].sides
    == expected.sides
}

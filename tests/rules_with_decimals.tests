// Checks the rules in NOTES.md on many outlines, with decimals asked for.

import fewer { Outline, Simplified, Straightness, simplify }
import ../src/shapes { cut_card, flower, mapped, point, scaled, shifted }
import ./expecting {
  expect_kept_points, expect_same_shape, expect_straight, flattening_error, is_near_origin,
}
import ./generators

// Goes by how the numbers print.
fn expect_short_handles(original: Outline, answer: Simplified, decimals: Int) {
  for index, start in answer.sources {
    if (answer.sources.get(index + 1) else original.nodes.size) == start + 1 { continue }
    edge = answer.outline.edge(index)
    both = edge.handles else continue
    for (handle, node) in [(both.first, edge.start), (both.second, edge.end)] {
      for (number, of_node) in [(handle.x, node.x), (handle.y, node.y)] {
        expect number == of_node or (number.without_exponent().cut('.').1 else "").size <= decimals
        expect number != 0.0 or number.bits() == 0
      }
    }
  }
}

fn expect_rules_with_decimals(seed: u64) {
  (case, wanted, decimals) = generators.with_decimals(seed, 24)
  original = case.outline
  answer = simplify([original], case.allowed_error, case.corner_degrees, wanted, decimals)[0]
  unasked = simplify([original], case.allowed_error, case.corner_degrees, wanted)[0]
  expect answer.corners == unasked.corners and answer.sides == unasked.sides
  expect_short_handles(original, answer, decimals)
  expect_kept_points(original, answer)
  expect (answer.worst?.error else 0.0) <= case.allowed_error

  // These measurements have the same limits as they do without decimals.
  if not is_near_origin(original) { return }
  for side in answer.sides {
    expect_straight(original, answer, side, case.allowed_error, 90.0)
  }

  if case.allowed_error >= flattening_error {
    expect_same_shape(original, answer, case.allowed_error)
  }
}

test "handles come back rounded, and break no other rule" (seed: u64) {
  set_time_limit(120s)
  expect_rules_with_decimals(seed)
}

test "a curve that rounding would make loop isn't used" { expect_rules_with_decimals(3957) }

test "a handle isn't rounded onto its smooth node, or behind it" {
  // The first handle is 0.11 long, and its y would be rounded down to 2.
  start = point(0.0, each(2.0, 2.01))
  small = mapped(cut_card(), at => at.minus(point(22.0, 18.0)).times(0.1).plus(start))
  wanted = Straightness { length: 0.4, tolerance: 0.0 }
  answer = simplify([small], 0.1, straight_sides: wanted, decimals: 0)[0]
  expect answer.sides.size == 4
  for side in answer.sides { expect_straight(small, answer, side, 0.1) }
}

test "rounded handles keep the rules at the edge of the range of numbers" {
  scale = each(1e-320, 1e-300, 1e-9, 1e5, 1e6, 1e15, 1e300, 7e306)
  original = scaled(flower(20.0, 3, 4.0, 18), scale)
  (allowed_error, decimals) = (each(2.0, 20.0) * scale, each(0, 9))
  answer = simplify([original], allowed_error, decimals: decimals)[0]
  expect_short_handles(original, answer, decimals)
  expect_kept_points(original, answer)
  expect (answer.worst?.error else 0.0) <= allowed_error
}

test "handles are rounded where the plain check may overrule the lanes" {
  // Out here, coordinates are multiples of 0.125.
  original = shifted(flower(20.0, 3, 4.0, 80), 1e15, 1e15)
  (allowed_error, decimals) = (each(0.1, 0.12, 0.15, 0.2), each(0, 9))
  answer = simplify([original], allowed_error, decimals: decimals)[0]
  expect_short_handles(original, answer, decimals)
  expect answer.worst is some(mark) and mark.error <= allowed_error
}

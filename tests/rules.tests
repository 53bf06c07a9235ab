// Checks the rules in NOTES.md on many outlines, with neither sides nor decimals asked for.

import fewer { Handles, Node, Outline, Simplified, simplify }
import random
import ../src/shapes {
  chopped, circle, drop, flower, mapped, point, polygon, rectangle, scaled, shifted, star,
  started_at, traced, turned,
}
import ./expecting { expect_kept_points, expect_same_shape }
import ./generators { Exponent, Places }
import ./measuring { area_of, size_of }

fn expect_rules(original: Outline, allowed_error: F64, corner_degrees: F64 = 35.0) -> Simplified {
  answer = simplify([original], allowed_error, corner_degrees)[0]
  expect_kept_points(original, answer)
  expect_same_shape(original, answer, allowed_error)
  answer
}

test "traced and chopped icons keep the rules, and lose most of their nodes" {
  (original, allowed_error) = each(
    (traced(circle(20.0, 500)), 1.0),
    (traced(chopped(star(45.0), 60)), 1.0),
    (traced(flower(22.0, 4, 5.0, 600)), 0.8),
    (flower(50.0, 5, 12.0, 120), 0.3),
    (chopped(drop(), 20), 0.2),
    (chopped(rectangle(100.0, 0.1), 10), 1.0),
  )

  expect expect_rules(original, allowed_error).outline.nodes.size * 5 <= original.nodes.size
}

test "outlines that double back keep the rules" (seed: u64) {
  set_time_limit(120s)
  case = generators.doubling_back(seed, 30)
  _ = expect_rules(case.outline, case.allowed_error, case.corner_degrees)
}

test "a dot that is smaller than the allowed error keeps its area" {
  dot = circle(0.45, 40)
  expect area_of(expect_rules(dot, each(1.0, 5.0)).outline).is_near(area_of(dot), 0.05)
}

test "no allowed error makes a shape vanish, swell or turn inside out" (seed: u64) {
  var rng = random.new(seed)
  shape = match rng.below(3) {
    0 => circle(50.0, 5 + rng.below(30))
    1 => chopped(circle(50.0, 3 + rng.below(6)), 1 + rng.below(4))
    else => chopped(drop(), 1 + rng.below(10))
  }

  squash = (0.02).pow(rng.float())
  var original = mapped(shape, place => point(place.x, squash * place.y))
  original.nodes[rng.below(original.nodes.size)].is_pinned = rng.below(3) == 0

  // This is from a tenth of the shape's height to ten times it.
  allowed_error = 10.0 * squash * (100.0).pow(rng.float())
  degrees = [35.0, 180.0][rng.below(2)]
  answer = simplify([original], allowed_error, degrees)[0]
  expect 1.0 / 3.0 < area_of(answer.outline) / area_of(original) < 3.0

  // Nor does rounding, even if the whole shape is smaller than the last decimal.
  scale = (0.002).pow(rng.float())
  small = shifted(scaled(original, scale), 0.3, 0.4)
  coarse = simplify([small], allowed_error * scale, degrees, decimals: 0)[0]
  expect 1.0 / 3.0 < area_of(coarse.outline) / area_of(small) < 3.0
}

test "a small flower doesn't grow a loop" { _ = expect_rules(flower(8.0, 6, 3.0, 100), 1.0) }

test "a chopped bar gets its straight sides back, however thin it is" (seed: u64) {
  var rng = random.new(seed)
  height = 100.0 * (1e-8).pow(rng.float())
  bar = turned(rectangle(100.0, if rng.below(4) == 0 { 0.0 } else { height }), F64(rng.below(360)))
  answer = simplify([chopped(bar, 2 + rng.below(8))], 10.0 * (0.001).pow(rng.float()))[0]
  expect answer.outline.control_point_count() <= 4 and answer.corners.size >= 2
}

test "a regular polygon has corners just when they turn by enough" (seed: u64) {
  var rng = random.new(seed)
  (sides, pieces) = (3 + rng.below(10), 1 + rng.below(3))
  original = chopped(turned(circle(100.0, sides), 360.0 * rng.float()), pieces)
  turn = 360.0 / F64(sides)
  expect simplify([original], 1.0, turn)[0].corners == List.filled_by(sides, i => i * pieces)
  expect simplify([original], 1.0, turn + 0.001)[0].corners == []
}

// A curve is likeliest to loop where a petal is about as narrow as the allowed error.
test "flowers with narrow petals keep the rules" (seed: u64) {
  set_time_limit(120s)
  var rng = random.new(seed)
  original = flower(6.0 + 4.0 * rng.float(), 3 + rng.below(5), 2.0 + 2.0 * rng.float(), 40)
  _ = expect_rules(original, 1.0 + 2.0 * rng.float())
}

data Scribble { x: i8, y: i8, bend: (i8, i8)?, is_pinned: Bool }
type Scribbles = List<Scribble> where it.size <= 8
type Pieces = Int where 1 <= it <= 4

// These cross themselves, double back, repeat nodes and have cusps.
fn outline_of(scribbles: Scribbles) -> Outline {
  Outline {
    nodes: scribbles.map(scribble => Node {
      point: point(F64(scribble.x), F64(scribble.y)),
      handles: scribble.bend.map(((a, b)) => {
        Handles { first: point(F64(a), F64(b)), second: point(F64(b), F64(scribble.x)) }
      }),
    }),
  }
}

test "any scribble keeps the rules" (scribbles: Scribbles, pieces: Pieces, error_level: u8) {
  var original = chopped(outline_of(scribbles), pieces)
  for index, scribble in scribbles {
    original.nodes[index * pieces + index % pieces].is_pinned = scribble.is_pinned
  }

  _ = expect_rules(original, [0.5, 2.0, 10.0, 500.0][error_level % 4])
}

// The nodes are drawn together, so that most of the shape is in the handles.
test "no scribble shrinks to a speck" (scribbles: Scribbles, error_level: u8) {
  var original = outline_of(scribbles)
  for edit node in original.nodes { node.point = node.point.times(0.01) }
  answer = simplify([original], [-0.0, 0.0, 50.0, 1e6][error_level % 4], each(35.0, 180.0))[0]
  expect size_of(answer.outline) >= size_of(original) / 3.0
}

test "no numbers make simplify panic or move a kept point" (places: Places, allowed_error: F64) {
  original = polygon(places)
  answers = simplify([original], allowed_error) catch _ {
    is_in_range = allowed_error.is_finite() and allowed_error >= 0.0
    expect not (is_in_range and original.nodes.all(node => node.point.is_finite()))
    return
  }

  expect_kept_points(original, answers[0])
  if answers[0].worst is some(mark) { expect mark.error <= allowed_error }
}

test "an icon at the edge of the range of numbers keeps the rules" {
  scale = each(1e-320, 1e-300, 1e-160, 1e150, 1e160, 1e300, 1e306, 7e306)
  original = scaled(flower(20.0, 3, 4.0, 18), scale)
  allowed_error = each(0.2, 20.0) * scale
  answer = simplify([original], allowed_error)[0]
  expect_kept_points(original, answer)
  if answer.worst is some(mark) { expect mark.error <= allowed_error }
}

test "an outline's units make no difference to its answer" (seed: u64, exponent: Exponent) {
  set_time_limit(120s)
  case = if seed % 2 == 0 { generators.odd(seed, 30) } else { generators.doubling_back(seed, 20) }

  scale = (2.0).powi(exponent)
  expected = simplify([case.outline], case.allowed_error)[0]
  answer = simplify([scaled(case.outline, scale)], case.allowed_error * scale)[0]
  expect answer.corners == expected.corners and answer.sources == expected.sources
  error = (answer.worst?.error else 0.0) / scale
  expect error.is_near(expected.worst?.error else 0.0, 1e-6 * case.allowed_error)
}

test "the plain check overrules the lanes where rounding moves the curves" {
  // Out here, coordinates are multiples of 0.125.
  original = shifted(flower(20.0, 3, 4.0, 80), 1e15, 1e15)
  allowed_error = each(0.1, 0.12, 0.15, 0.2)
  answer = simplify([original], allowed_error)[0]
  expect_kept_points(original, answer)
  expect answer.worst is some(mark) and mark.error <= allowed_error
}

test "a handle that would be beyond the largest number isn't returned" {
  original = shifted(started_at(circle(1e307, 10), 3), 1.69e308, 0.0)
  expect_kept_points(original, simplify([original], 3e307)[0])
}

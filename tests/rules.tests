// Checks the rules in NOTES.md on many outlines, by measurements that share no code with the
// package's own check or its sampler.

import fewer { Curve, Handles, Node, Outline, Point, Simplified, Straightness, simplify }
import random
import ../src/shapes {
  card, chopped, circle, cut_card, drop, flower, mapped, point, polygon, rectangle, scaled, shifted,
  star, started_at, traced, turned,
}
import ./generators

// Uses the textbook formula.
fn place_on(curve: Curve, t: F64) -> Point {
  s = 1.0 - t
  handles = curve.handles else return curve.start.times(s).plus(curve.end.times(t))
  early = curve.start.times(s * s * s).plus(handles.first.times(3.0 * s * s * t))
  early.plus(handles.second.times(3.0 * s * t * t)).plus(curve.end.times(t * t * t))
}

fn flattened(curve: Curve, steps: Int) -> List<Point> {
  if curve.handles is none { return [curve.start, curve.end] }
  List.filled_by(steps + 1, step => place_on(curve, F64(step) / F64(steps)))
}

// Returns an edge's samples without its end, as NOTES.md defines them.
fn samples_of_edge(edge: Curve, allowed_error: F64) -> List<Point> {
  var span = edge.start.distance_to(edge.end) / 2.0
  if edge.handles is some(both) {
    sides = [(edge.start, both.first), (both.first, both.second), (both.second, edge.end)]
    lengths = sides.map(((from, to)) => from.distance_to(to))
    span = 2.0 * (lengths[0] + lengths[1] + lengths[2])
  }

  var steps = if edge.handles is none { 1 } else { 3 }
  while steps < 256 and F64(steps) < (span / allowed_error).sqrt() { steps += 1 }
  List.filled_by(steps, step => place_on(edge, F64(step) / F64(steps)))
}

fn distance_to_path(place: Point, path: [Point]) -> F64 {
  var least = F64.infinity()
  for i in 1..path.size {
    side = path[i].minus(path[i - 1])
    offset = place.minus(path[i - 1])
    share = if side.dot(side) == 0.0 { 0.0 } else { offset.dot(side) / side.dot(side) }
    least = min(least, offset.distance_to(side.times(share.clamp(0.0, 1.0))))
  }

  least
}

// Says whether the line through `from` and `to` has the two places clearly on opposite sides.
fn separates(from: Point, to: Point, one: Point, other: Point) -> Bool {
  direction = to.minus(from).unit()
  (left, right) = (direction.cross(one.minus(from)), direction.cross(other.minus(from)))
  min(left, right) < -1e-9 and max(left, right) > 1e-9
}

fn crosses_itself(curve: Curve) -> Bool { parts_cross(curve, (0.0, 1.0), (0.0, 1.0), 3) }

// Each part is a range of t. Two chords can cross where the curve only comes close, so a crossing
// has to still be there after looking closer, `zooms` times.
fn parts_cross(curve: Curve, early: (F64, F64), late: (F64, F64), zooms: Int) -> Bool {
  (early_ts, late_ts) = (steps_across(early), steps_across(late))
  (one, other) = (early_ts.map(t => place_on(curve, t)), late_ts.map(t => place_on(curve, t)))
  for i in 1..one.size {
    for j in 1..other.size {
      if early_ts[i] >= late_ts[j - 1] { continue }
      (a, b, c, d) = (one[i - 1], one[i], other[j - 1], other[j])
      if not (separates(a, b, c, d) and separates(c, d, a, b)) { continue }
      if zooms == 0 or parts_cross(curve, around(early_ts, i), around(late_ts, j), zooms - 1) {
        return true
      }
    }
  }

  false
}

fn steps_across(part: (F64, F64)) -> List<F64> {
  List.filled_by(32, step => part.0 + (part.1 - part.0) * F64(step) / 31.0)
}

// Returns the step that ends at an index, with its neighbors.
fn around(ts: [F64], index: Int) -> (F64, F64) {
  (ts[max(index - 2, 0)], ts[min(index + 1, ts.size - 1)])
}

test "a curve that stops just short of itself isn't taken for one that crosses" {
  handles = Handles { first: point(12.0, 4.0), second: point(4.0, 11.0) }
  curve = Curve { start: point(11.0, 11.0), handles, end: point(11.0, 9.0) }
  expect not crosses_itself(curve)
  expect crosses_itself(Curve { ..curve, end: point(11.01, 9.0) })
}

fn expect_kept_points(original: Outline, answer: Simplified) {
  expect answer.sources.size == answer.outline.nodes.size
  expect Set.of(answer.sources).size == answer.sources.size and answer.sources.is_sorted()
  for index, node in original.nodes {
    if index == 0 or node.is_pinned or answer.corners.has(index) {
      expect answer.sources.has(index)
    }
  }

  for index, node in answer.outline.nodes {
    source = original.nodes[answer.sources[index]]
    expect node.point.x.bits() == source.point.x.bits()
    expect node.point.y.bits() == source.point.y.bits()
    expect node.is_pinned == source.is_pinned
    if node.handles is some(both) { expect both.first.is_finite() and both.second.is_finite() }
  }

  expect answer.outline.control_point_count() <= original.control_point_count()
  is_unchanged = answer.outline.nodes.size == original.nodes.size
  expect is_unchanged == (answer.outline == original) and is_unchanged == (answer.worst is none)
}

// The shapes here are at most 256 across, so 1,000 steps flatten a curve to within this.
const flattening_error = 0.001

fn expect_same_shape(original: Outline, answer: Simplified, allowed_error: F64) {
  mark = answer.worst else return
  var worst = 0.0, is_mark_found = false
  for index, start in answer.sources {
    end = answer.sources.get(index + 1) else original.nodes.size
    edge = answer.outline.edge(index)
    if end == start + 1 {
      expect edge == original.edge(start)
      continue
    }

    expect not crosses_itself(edge)
    replaced = List.filled_by(end - start, i => original.edge(start + i))
    samples = replaced.flat_map(each => samples_of_edge(each, allowed_error)) + [edge.end]
    path = flattened(edge, 1000)
    for sample in samples { worst = max(worst, distance_to_path(sample, path)) }
    if samples.any(sample => sample.distance_to(mark.sample) < 1e-9) {
      is_mark_found = is_mark_found or distance_to_path(mark.nearest, path) <= flattening_error
    }

    // The other way around: the new curve stays near the samples' path.
    for place in flattened(edge, 100) {
      expect distance_to_path(place, samples) <= 2.0 * allowed_error
    }

    // Places that aren't samples are near it too. An old curve may bulge from the samples' path by
    // three eighths of the allowed error.
    for old_edge in replaced {
      for t in [0.17, 0.5, 0.79] {
        expect distance_to_path(place_on(old_edge, t), path) <= 2.375 * allowed_error
      }
    }
  }

  expect mark.error <= allowed_error and mark.error.is_near(worst, flattening_error)
  expect is_mark_found and mark.sample.distance_to(mark.nearest) == mark.error
}

fn expect_rules(original: Outline, allowed_error: F64, corner_degrees: F64 = 35.0) -> Simplified {
  answer = simplify([original], allowed_error, corner_degrees)[0]
  expect_kept_points(original, answer)
  expect_same_shape(original, answer, allowed_error)
  answer
}

test "traced and chopped icons keep the rules, and lose most of their nodes" {
  (original, allowed_error) = each(
    (traced(circle(20.0, 500)), 1.0),
    (traced(chopped(star(45.0), 60)), 1.0),
    (traced(flower(22.0, 4, 5.0, 600)), 0.8),
    (flower(50.0, 5, 12.0, 120), 0.3),
    (chopped(drop(), 20), 0.2),
    (chopped(rectangle(100.0, 0.1), 10), 1.0),
  )

  expect expect_rules(original, allowed_error).outline.nodes.size * 5 <= original.nodes.size
}

test "outlines that double back keep the rules" (seed: u64) {
  set_time_limit(120s)
  case = generators.doubling_back(seed, 30)
  _ = expect_rules(case.outline, case.allowed_error, case.corner_degrees)
}

// It's negative if the outline goes clockwise.
fn area_of(outline: Outline) -> F64 {
  var area = 0.0
  for index in 0..outline.nodes.size {
    path = flattened(outline.edge(index), 20)
    for i in 1..path.size { area += path[i - 1].cross(path[i]) / 2.0 }
  }

  area
}

test "a dot that is smaller than the allowed error keeps its area" {
  dot = circle(0.45, 40)
  expect area_of(expect_rules(dot, each(1.0, 5.0)).outline).is_near(area_of(dot), 0.05)
}

test "no allowed error makes a shape vanish, swell or turn inside out" (seed: u64) {
  var rng = random.new(seed)
  shape = match rng.below(3) {
    0 => circle(50.0, 5 + rng.below(30))
    1 => chopped(circle(50.0, 3 + rng.below(6)), 1 + rng.below(4))
    else => chopped(drop(), 1 + rng.below(10))
  }

  squash = (0.02).pow(rng.float())
  var original = mapped(shape, place => point(place.x, squash * place.y))
  original.nodes[rng.below(original.nodes.size)].is_pinned = rng.below(3) == 0

  // This is from a tenth of the shape's height to ten times it.
  allowed_error = 10.0 * squash * (100.0).pow(rng.float())
  degrees = [35.0, 180.0][rng.below(2)]
  answer = simplify([original], allowed_error, degrees)[0]
  expect 1.0 / 3.0 < area_of(answer.outline) / area_of(original) < 3.0

  // Nor does rounding, even if the whole shape is smaller than the last decimal.
  scale = (0.002).pow(rng.float())
  small = shifted(scaled(original, scale), 0.3, 0.4)
  coarse = simplify([small], allowed_error * scale, degrees, decimals: 0)[0]
  expect 1.0 / 3.0 < area_of(coarse.outline) / area_of(small) < 3.0
}

test "a small flower doesn't grow a loop" { _ = expect_rules(flower(8.0, 6, 3.0, 100), 1.0) }

test "a chopped bar gets its straight sides back, however thin it is" (seed: u64) {
  var rng = random.new(seed)
  height = 100.0 * (1e-8).pow(rng.float())
  bar = turned(rectangle(100.0, if rng.below(4) == 0 { 0.0 } else { height }), F64(rng.below(360)))
  answer = simplify([chopped(bar, 2 + rng.below(8))], 10.0 * (0.001).pow(rng.float()))[0]
  expect answer.outline.control_point_count() <= 4 and answer.corners.size >= 2
}

test "a regular polygon has corners just when they turn by enough" (seed: u64) {
  var rng = random.new(seed)
  (sides, pieces) = (3 + rng.below(10), 1 + rng.below(3))
  original = chopped(turned(circle(100.0, sides), 360.0 * rng.float()), pieces)
  turn = 360.0 / F64(sides)
  expect simplify([original], 1.0, turn)[0].corners == List.filled_by(sides, i => i * pieces)
  expect simplify([original], 1.0, turn + 0.001)[0].corners == []
}

// A curve is likeliest to loop where a petal is about as narrow as the allowed error.
test "flowers with narrow petals keep the rules" (seed: u64) {
  set_time_limit(120s)
  var rng = random.new(seed)
  original = flower(6.0 + 4.0 * rng.float(), 3 + rng.below(5), 2.0 + 2.0 * rng.float(), 40)
  _ = expect_rules(original, 1.0 + 2.0 * rng.float())
}

data Scribble { x: i8, y: i8, bend: (i8, i8)?, is_pinned: Bool }
type Scribbles = List<Scribble> where it.size <= 8
type Pieces = Int where 1 <= it <= 4

// These cross themselves, double back, repeat nodes and have cusps.
fn outline_of(scribbles: Scribbles) -> Outline {
  Outline {
    nodes: scribbles.map(scribble => Node {
      point: point(F64(scribble.x), F64(scribble.y)),
      handles: scribble.bend.map(((a, b)) => {
        Handles { first: point(F64(a), F64(b)), second: point(F64(b), F64(scribble.x)) }
      }),
    }),
  }
}

test "any scribble keeps the rules" (scribbles: Scribbles, pieces: Pieces, error_level: u8) {
  var original = chopped(outline_of(scribbles), pieces)
  for index, scribble in scribbles {
    original.nodes[index * pieces + index % pieces].is_pinned = scribble.is_pinned
  }

  _ = expect_rules(original, [0.5, 2.0, 10.0, 500.0][error_level % 4])
}

// Returns the longer side of the box around the outline.
fn size_of(outline: Outline) -> F64 {
  path = List.filled_by(outline.nodes.size, i => flattened(outline.edge(i), 20)).flatten()
  max(spread(path.map(place => place.x)), spread(path.map(place => place.y)))
}

fn spread(numbers: [F64]) -> F64 { (numbers.max() else 0.0) - (numbers.min() else 0.0) }

// The nodes are drawn together, so that most of the shape is in the handles.
test "no scribble shrinks to a speck" (scribbles: Scribbles, error_level: u8) {
  var original = outline_of(scribbles)
  for edit node in original.nodes { node.point = node.point.times(0.01) }
  answer = simplify([original], [-0.0, 0.0, 50.0, 1e6][error_level % 4], each(35.0, 180.0))[0]
  expect size_of(answer.outline) >= size_of(original) / 3.0
}

type Places = List<(F64, F64)> where it.size <= 6

test "no numbers make it panic or move a kept point" (places: Places, allowed_error: F64) {
  original = polygon(places)
  answers = simplify([original], allowed_error) catch _ {
    is_in_range = allowed_error.is_finite() and allowed_error >= 0.0
    expect not (is_in_range and original.nodes.all(node => node.point.is_finite()))
    return
  }

  expect_kept_points(original, answers[0])
  if answers[0].worst is some(mark) { expect mark.error <= allowed_error }
}

test "an icon at the edge of the range of numbers keeps the rules" {
  scale = each(1e-320, 1e-300, 1e-160, 1e150, 1e160, 1e300, 1e306, 7e306)
  original = scaled(flower(20.0, 3, 4.0, 18), scale)
  allowed_error = each(0.2, 20.0) * scale
  answer = simplify([original], allowed_error)[0]
  expect_kept_points(original, answer)
  if answer.worst is some(mark) { expect mark.error <= allowed_error }
}

type Exponent = Int where -900 <= it <= 900

// Scaling by a power of two rounds nothing.
test "an outline's units make no difference to its answer" (seed: u64, exponent: Exponent) {
  set_time_limit(120s)
  case = if seed % 2 == 0 { generators.odd(seed, 30) } else { generators.doubling_back(seed, 20) }

  scale = (2.0).powi(exponent)
  expected = simplify([case.outline], case.allowed_error)[0]
  answer = simplify([scaled(case.outline, scale)], case.allowed_error * scale)[0]
  expect answer.corners == expected.corners and answer.sources == expected.sources
  error = (answer.worst?.error else 0.0) / scale
  expect error.is_near(expected.worst?.error else 0.0, 1e-6 * case.allowed_error)
}

test "the plain check overrules the lanes where rounding moves the curves" {
  // Out here, coordinates are multiples of 0.125.
  original = shifted(flower(20.0, 3, 4.0, 80), 1e15, 1e15)
  allowed_error = each(0.1, 0.12, 0.15, 0.2)
  answer = simplify([original], allowed_error)[0]
  expect_kept_points(original, answer)
  expect answer.worst is some(mark) and mark.error <= allowed_error
}

test "a handle that would be beyond the largest number isn't returned" {
  original = shifted(started_at(circle(1e307, 10), 3), 1.69e308, 0.0)
  expect_kept_points(original, simplify([original], 3e307)[0])
}

// Checks a side's edges in the answer, and the new curves on either side of them, which have to
// turn from it by less than `degrees`.
fn expect_straight(
  original: Outline,
  answer: Simplified,
  side: fewer.Side,
  allowed_error: F64,
  degrees: F64 = 1e-4,
) {
  (count, kept) = (original.nodes.size, answer.sources.size)
  first = answer.sources.find(side.first) else panic("a side's first node is kept")
  last = answer.sources.find(side.last) else panic("a side's last node is kept")
  is_new = List.filled_by(kept, i => (answer.sources.get(i + 1) else count) > answer.sources[i] + 1)
  var edges = List<Curve>()
  for step in 0..(last - first).floor_mod(kept) {
    at = (first + step) % kept
    (edge, source) = (answer.outline.edge(at), answer.sources[at])
    expect step == 0 or source == 0 or original.nodes[source].is_pinned
    expect step == 0 or not answer.corners.has(source)
    expect if is_new[at] { edge.handles is none } else { edge == original.edge(source) }
    if edge.leaving() != point(0.0, 0.0) { edges.push(edge) }
  }

  // The direction of a part that is shorter than the allowed error is mostly rounding.
  if edges.any(edge => edge.start.distance_to(edge.end) > allowed_error) {
    edges.retain(edge => edge.start.distance_to(edge.end) > allowed_error)
  }

  (opening, closing, before) = (edges[0], edges[edges.size - 1], (first + kept - 1) % kept)
  if is_new[before] and not answer.corners.has(side.first) {
    if answer.outline.nodes[before].handles is some(both) {
      expect_in_line(
        original.nodes[side.first].point.minus(both.second),
        opening.leaving(),
        degrees,
      )
    }
  }

  if is_new[last] and not answer.corners.has(side.last) {
    if answer.outline.nodes[last].handles is some(both) {
      expect_in_line(both.first.minus(original.nodes[side.last].point), closing.arriving(), degrees)
    }
  }
}

fn expect_in_line(handle: Point, side: Point, degrees: F64) {
  expect handle.length() > 0.0 and handle.degrees_to(side) < degrees
  expect (side.y != 0.0 or handle.y == 0.0) and (side.x != 0.0 or handle.x == 0.0)
}

fn is_near_origin(outline: Outline) -> Bool { outline.nodes[0].point.length() < 1e3 }

test "sides come back straight, and break no other rule" (seed: u64) {
  set_time_limit(120s)
  (case, wanted) = generators.with_sides(seed, 24)
  original = case.outline
  answer = simplify([original], case.allowed_error, case.corner_degrees, wanted)[0]
  unasked = simplify([original], case.allowed_error, case.corner_degrees)[0]
  expect answer.corners == unasked.corners and (not answer.sides.is_empty() or answer == unasked)
  expect_kept_points(original, answer)
  expect (answer.worst?.error else 0.0) <= case.allowed_error

  // Farther out, rounding turns a handle and defeats these measurements.
  if not is_near_origin(original) { return }
  for side in answer.sides { expect_straight(original, answer, side, case.allowed_error) }

  // This can't measure anything finer than its own flattening and rounding.
  if case.allowed_error >= flattening_error {
    expect_same_shape(original, answer, case.allowed_error)
  }
}

test "curves meet a slanted side without a kink, wherever a pin cuts a sliver from it" (seed: u64) {
  var rng = random.new(seed)
  var original = turned(chopped(card(), 5), 360.0 * rng.float())
  for end in [35, 30, 25, 20, 15, 10, 5] {
    // The side's end stays where it is, and a pin goes just inside it, a little off its line.
    inside = original.nodes[if end % 10 == 5 { end + 1 } else { end - 1 }].point
    noise = point(rng.float() - 0.5, rng.float() - 0.5).times(0.001)
    place = original.nodes[end].point.toward(inside, 0.001 + 0.01 * rng.float()).plus(noise)
    if rng.below(2) == 0 { continue }
    original.nodes.insert(end + end % 10 / 5, Node { point: place, is_pinned: true })
  }

  answer = simplify([original], 0.05, 35.0, Straightness { length: 4.0, tolerance: 0.002 })[0]
  expect answer.sides.size == 4
  for side in answer.sides { expect_straight(original, answer, side, 0.05) }
}

test "no numbers make sides panic or move a kept point" (places: Places, numbers: [F64; 3]) {
  original = polygon(places)
  wanted = Straightness { length: numbers[0].abs(), tolerance: numbers[1].abs() }
  answers = simplify([original], numbers[2].abs(), each(35.0, 180.0), wanted) catch _ {
    expect wanted.length == 0.0
      or numbers.any(number => not number.is_finite())
      or original.nodes.any(node => not node.point.is_finite())
    return
  }

  expect_kept_points(original, answers[0])
}

test "an outline's units make no difference to its sides" (seed: u64, exponent: Exponent) {
  set_time_limit(120s)
  (case, wanted) = generators.with_sides(seed, 24)
  scale = (2.0).powi(exponent)
  expected = simplify([case.outline], case.allowed_error, 35.0, wanted)[0]
  in_new_units = Straightness { length: wanted.length * scale, tolerance: wanted.tolerance * scale }
  outline = scaled(case.outline, scale)
  expect simplify([outline], case.allowed_error * scale, 35.0, in_new_units)[0].sides
    == expected.sides
}

// Goes by how the numbers print.
fn expect_short_handles(original: Outline, answer: Simplified, decimals: Int) {
  for index, start in answer.sources {
    if (answer.sources.get(index + 1) else original.nodes.size) == start + 1 { continue }
    edge = answer.outline.edge(index)
    both = edge.handles else continue
    for (handle, node) in [(both.first, edge.start), (both.second, edge.end)] {
      for (number, of_node) in [(handle.x, node.x), (handle.y, node.y)] {
        expect number == of_node or (number.without_exponent().cut('.').1 else "").size <= decimals
        expect number != 0.0 or number.bits() == 0
      }
    }
  }
}

fn expect_rules_with_decimals(seed: u64) {
  (case, wanted, decimals) = generators.with_decimals(seed, 24)
  original = case.outline
  answer = simplify([original], case.allowed_error, case.corner_degrees, wanted, decimals)[0]
  unasked = simplify([original], case.allowed_error, case.corner_degrees, wanted)[0]
  expect answer.corners == unasked.corners and answer.sides == unasked.sides
  expect_short_handles(original, answer, decimals)
  expect_kept_points(original, answer)
  expect (answer.worst?.error else 0.0) <= case.allowed_error

  // These measurements have the same limits as they do without decimals.
  if not is_near_origin(original) { return }
  for side in answer.sides {
    expect_straight(original, answer, side, case.allowed_error, 90.0)
  }

  if case.allowed_error >= flattening_error {
    expect_same_shape(original, answer, case.allowed_error)
  }
}

test "handles come back rounded, and break no other rule" (seed: u64) {
  set_time_limit(120s)
  expect_rules_with_decimals(seed)
}

test "a curve that rounding would make loop isn't used" { expect_rules_with_decimals(3957) }

test "a handle isn't rounded onto its smooth node, or behind it" {
  // The first handle is 0.11 long, and its y would be rounded down to 2.
  start = point(0.0, each(2.0, 2.01))
  small = mapped(cut_card(), at => at.minus(point(22.0, 18.0)).times(0.1).plus(start))
  wanted = Straightness { length: 0.4, tolerance: 0.0 }
  answer = simplify([small], 0.1, straight_sides: wanted, decimals: 0)[0]
  expect answer.sides.size == 4
  for side in answer.sides { expect_straight(small, answer, side, 0.1) }
}

test "rounded handles keep the rules at the edge of the range of numbers" {
  scale = each(1e-320, 1e-300, 1e-9, 1e5, 1e6, 1e15, 1e300, 7e306)
  original = scaled(flower(20.0, 3, 4.0, 18), scale)
  (allowed_error, decimals) = (each(2.0, 20.0) * scale, each(0, 9))
  answer = simplify([original], allowed_error, decimals: decimals)[0]
  expect_short_handles(original, answer, decimals)
  expect_kept_points(original, answer)
  expect (answer.worst?.error else 0.0) <= allowed_error
}

test "handles are rounded where the plain check may overrule the lanes" {
  // Out here, coordinates are multiples of 0.125.
  original = shifted(flower(20.0, 3, 4.0, 80), 1e15, 1e15)
  (allowed_error, decimals) = (each(0.1, 0.12, 0.15, 0.2), each(0, 9))
  answer = simplify([original], allowed_error, decimals: decimals)[0]
  expect_short_handles(original, answer, decimals)
  expect answer.worst is some(mark) and mark.error <= allowed_error
}

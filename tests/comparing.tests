import ../demo/icon_set
import ../src/shapes { flower, polygon, scaled }
import ./generators { Places }

test "small icons get the reference's answers" {
  icon = icon_set.icon(each(0..24), 0.12)
  for outline in icon.outlines { expect agrees(outline, icon.allowed_error) }
}

test "odd outlines get the reference's answers" (seed: u64) {
  case = generators.odd(seed, 40)
  expect agrees(case.outline, case.allowed_error, case.corner_degrees)
}

test "any numbers get the reference's answers" (places: Places, allowed_error: F64) {
  outline = polygon(places)
  if allowed_error.is_finite() and outline.nodes.all(node => node.point.is_finite()) {
    expect agrees(outline, allowed_error.abs(), each(35.0, 180.0))
  }
}

test "an icon at the edge of the range of numbers gets the reference's answer" {
  scale = each(1e-320, 1e-310, 1e-300, 1e-160, 1e150, 1e160, 1e300, 1e306, 7e306)
  outline = scaled(flower(20.0, 3, 4.0, 24), scale)
  expect agrees(outline, each(0.2, 20.0) * scale, each(35.0, 180.0))
}

test "an own edge that is found late settles a search as an early one does" {
  case = generators.odd(311, 400)
  expect agrees(case.outline, case.allowed_error, case.corner_degrees)
}

test "a pin that has had its turn doesn't become a copy of a later one" {
  (case, _) = generators.with_sides(5152, 60)
  expect agrees(case.outline, case.allowed_error, case.corner_degrees)
}

test "outlines with straight sides get the reference's answers" (seed: u64) {
  (case, wanted) = generators.with_sides(seed, 30)
  expect agrees(case.outline, case.allowed_error, case.corner_degrees, wanted)
}

test "outlines with decimals get the reference's answers" (seed: u64) {
  (case, wanted, decimals) = generators.with_decimals(seed, 24)
  expect agrees(case.outline, case.allowed_error, case.corner_degrees, wanted, decimals)
}

import ./geometry { Handles }
import ./shapes { chopped, circle, point, rectangle }

fn is_side(outline: Outline, side: Side, length: F64, tolerance: F64, error: F64 = 0.5) -> Bool {
  is_straight(side, Fitter.new(outline, error, 35.0), Straightness { length, tolerance })
}

// The nodes from 0 to 10 are 10 apart, along the x axis.
fn box() -> Outline { chopped(rectangle(100.0, 60.0), 10) }

const bottom = Side { first: 0, last: 10 }

test "a side's ends are at least the length apart" {
  expect is_side(box(), bottom, 100.0, 0.0) and not is_side(box(), bottom, 100.001, 0.0)
}

test "a side's nodes are within the tolerance, plus a billionth of its length" {
  (bump, tolerance, expected) =
    each((0.2, 0.2, true), (0.2, 0.19, false), (0.9e-7, 0.0, true), (1.1e-7, 0.0, false))
  var outline = box()
  outline.nodes[3].point.y = bump
  expect is_side(outline, bottom, 5.0, tolerance) == expected
}

test "a side's handles are within the tolerance too, even beyond its ends" {
  var outline = box()
  outline.nodes[0].handles = each(
    Handles { first: point(3.0, 0.0), second: point(6.0, 0.2) },
    Handles { first: point(-0.2, 0.0), second: point(6.0, 0.0) },
  )

  expect is_side(outline, bottom, 5.0, 0.2) and not is_side(outline, bottom, 5.0, 0.19)
}

test "a side doesn't pass over a corner, even a pinned one" {
  var outline = box()
  outline.nodes[10].is_pinned = true
  expect not is_side(outline, Side { first: 9, last: 11 }, 5.0, 100.0)
}

test "pins and the start cut a side into parts" {
  var outline = circle(100.0, 360)
  outline.nodes[1].is_pinned = true
  expect parts_of(Side { first: 357, last: 4 }, outline)
    == [Part { start: 357, end: 360 }, Part { start: 0, end: 1 }, Part { start: 1, end: 4 }]
  expect parts_of(Side { first: 357, last: 0 }, outline) == [Part { start: 357, end: 360 }]
}

test "each part of a side is a single edge or passes as a line" {
  var outline = box()
  outline.nodes[5].point.y = 0.3
  side = Side { first: 4, last: 6 }
  expect is_side(outline, side, 5.0, 1.0) and not is_side(outline, side, 5.0, 1.0, error: 0.1)
  outline.nodes[5].is_pinned = true
  expect is_side(outline, side, 5.0, 1.0, error: 0.0)
}

import ./src/shapes {
  chopped, circle, drop, flower, point, polygon, rectangle, scaled, shifted, star, traced, turned,
}

fn simplified(outline: Outline, allowed_error: F64) -> Simplified {
  simplify([outline], allowed_error)[0]
}

test "each outline of an icon is simplified, in order" {
  icon = [chopped(rectangle(100.0, 60.0), 25), Outline { nodes: [] }, chopped(star(50.0), 12)]
  results = simplify(icon, 0.5)
  expect results.map(each => each.outline) == [rectangle(100.0, 60.0), icon[1], star(50.0)]
  expect results[0].sources == [0, 25, 50, 75] and results[0].corners == [0, 25, 50, 75]
}

test "a chopped outline gets its two curves back" {
  answer = simplified(chopped(drop(), 40), 0.01)
  expect answer.sources == [0, 40] and answer.corners == [0]
}

test "a chopped curve with a tight bend comes back as one curve" {
  handles = each(
    Handles { first: point(-20.0, 100.0), second: point(-20.0, 10.0) },
    Handles { first: point(100.0, 10.0), second: point(-30.0, 110.0) },
  )

  drawn = Outline {
    nodes: [Node { point: point(0.0, 0.0), handles }, Node { point: point(100.0, 0.0) }],
  }

  expect simplified(chopped(drawn, 10), 0.1).sources == [0, 10]
}

test "a circle takes more curves as less error is allowed" {
  // The best curves for a half, a third and a quarter of it are off by about 1.3, 0.11 and 0.02.
  (allowed_error, curves) = each((2.0, 2), (0.3, 3), (0.05, 4))
  expect simplified(circle(100.0, 120), allowed_error).outline.nodes.size == curves
}

test "the curves of a traced circle meet smoothly" {
  outline = simplified(traced(circle(25.0, 600)), 1.0).outline
  expect outline.nodes.size <= 4
  for index in 0..outline.nodes.size {
    next = outline.edge((index + 1) % outline.nodes.size)
    expect outline.edge(index).arriving().degrees_to(next.leaving()) < 1e-6
  }
}

test "a pinned node stays, even in the middle of a straight side" {
  var box = chopped(rectangle(100.0, 60.0), 10)
  box.nodes[3].is_pinned = true
  answer = simplified(box, 0.5)
  expect answer.sources == [0, 3, 10, 20, 30] and answer.outline.nodes[1] == box.nodes[3]
}

test "the worst error is marked" {
  var box = chopped(rectangle(100.0, 60.0), 10)
  box.nodes[3].point.y = 0.2
  box.nodes[25].point.y = 60.3
  mark = simplified(box, 0.5).worst else panic("it should be simplified")
  expect mark.sample == box.nodes[25].point and mark.nearest.distance_to(point(50.0, 60.0)) < 1e-6
  expect mark.error.is_near(0.3, 1e-9)
}

test "corner_degrees says which turns are corners" {
  twelve_sides = chopped(circle(100.0, 12), 10)
  expect simplify([twelve_sides], 3.0)[0].corners == []
  expect simplify([twelve_sides], 3.0, 25.0)[0].outline == circle(100.0, 12)
}

test "a right angle is a corner of 90 degrees on a tilted rectangle too" {
  tilted = turned(rectangle(100.0, 60.0), 10.0)
  expect simplify([chopped(tilted, 10)], 1.0, 90.0)[0].corners == [0, 10, 20, 30]
}

test "an outline that can't be simplified is returned unchanged" {
  var pinned = circle(10.0, 50)
  for edit node in pinned.nodes { node.is_pinned = true }
  outline = each(
    star(50.0),
    drop(),
    pinned,
    Outline.polygon([point(1.0, 2.0)]),
    Outline.polygon([point(1.0, 2.0), point(3.0, 4.0)]),
  )

  answer = simplified(outline, 0.5)
  expect answer.outline == outline and answer.worst is none
}

test "a dot or a sliver that is smaller than the allowed error doesn't vanish" {
  expect simplified(chopped(rectangle(100.0, 0.1), 9), 5.0).outline == rectangle(100.0, 0.1)
  expect simplified(circle(0.1, 40), 5.0).outline.nodes.all(node => node.handles is not none)
}

test "a stroke with no width becomes two lines" {
  stroke = Outline.polygon([point(0.0, 0.0), each(point(100.0, 0.0), point(0.0, 100.0))])
  expect simplified(chopped(stroke, 10), each(0.1, 1.0)).outline == stroke
}

test "a figure of eight doesn't shrink to the point that its nodes share" {
  right = Handles { first: point(100.0, 100.0), second: point(100.0, -100.0) }
  left = Handles { first: point(-100.0, 100.0), second: point(-100.0, -100.0) }
  middle = point(0.0, 0.0)
  eight = Outline {
    nodes: [Node { point: middle, handles: right }, Node { point: middle, handles: left }],
  }

  expect simplified(eight, each(-0.0, 1000.0)).outline == eight
}

test "the icon's size and place make no difference" {
  (scale, offset) = each((1e-30, 0.0), (1e30, 0.0), (1.0, 1e9))
  petals = flower(50.0, 5, 8.0, 150)
  expected = simplified(petals, 0.3).outline.nodes.size
  moved = shifted(scaled(petals, scale), offset, offset)
  expect simplified(moved, 0.3 * scale).outline.nodes.size == expected
}

test "a huge or tiny rectangle keeps its corners and loses its other nodes" {
  scale = each(1e-200, 1e200)
  answer = simplified(scaled(chopped(rectangle(100.0, 60.0), 10), scale), 0.5 * scale)
  expect answer.corners == [0, 10, 20, 30] and answer.sources == [0, 10, 20, 30]
}

test "bad numbers are refused" {
  expect simplify([], each(-0.1, F64.nan(), F64.infinity())) fails :bad_allowed_error
  expect simplify([], 1.0, each(0.0, 180.1, F64.nan())) fails :bad_corner_degrees

  var broken = drop()
  broken.nodes[1].handles = Handles { first: point(0.0, 0.0), second: point(F64.nan(), 0.0) }
  expect simplify([drop(), drop(), broken], 1.0) fails :not_finite(2, 1)
  expect simplify([Outline.polygon([point(0.0, F64.infinity())])], 1.0) fails :not_finite(0, 0)
}

test "of several bad numbers, the arguments' are reported in order, and then a node's" {
  messages = [
    "the allowed error has to be a finite number, and at least 0",
    "corner_degrees has to be more than 0, and at most 180",
    "a side's length has to be a finite number, and more than 0",
    "a side's tolerance has to be a finite number, and at least 0",
    "the number of decimals has to be from 0 to 9",
    "node 1 of outline 0 has a coordinate that isn't finite",
  ]

  put_right = each(0..6)
  allowed_error = if put_right > 0 { 0.1 } else { -1.0 }
  corner_degrees = if put_right > 1 { 35.0 } else { 0.0 }
  length = if put_right > 2 { 4.0 } else { 0.0 }
  tolerance = if put_right > 3 { 0.0 } else { -1.0 }
  decimals = if put_right > 4 { 2 } else { 10 }
  outline = polygon([(0.0, 0.0), (F64.nan(), 0.0)])
  wanted = Straightness { length, tolerance }
  var message = ""
  _ = simplify([outline], allowed_error, corner_degrees, wanted, decimals) catch problem {
    message = "{problem}"
  }

  expect message == messages[put_right]
}

expect "{Problem.not_finite(2, 1)}" == "node 1 of outline 2 has a coordinate that isn't finite"

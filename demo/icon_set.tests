test "the icons have the sizes and pins that their kinds call for" {
  for number in 0..200 {
    made = icon(number)
    nodes = made.outlines.flat_map(outline => outline.nodes)
    (least, most) = [(200, 6200), (250, 1000), (200, 6200), (100, 400)][number % 4]
    expect 1 <= made.outlines.size <= 3 and least <= nodes.size <= most
    expect nodes.count(node => node.is_pinned) == if number % 4 == number / 24 % 4 { 2 } else { 0 }
  }
}

test "a traced square follows its pixels' steps, or the middles of their sides" {
  square = Outline.polygon([at(0.25, 0.25), at(0.5, 0.25), at(0.5, 0.5), at(0.25, 0.5)])
  expect traced(square, 4.0, true)
    == Outline.polygon([at(1.0, 1.0), at(2.0, 1.0), at(2.0, 2.0), at(1.0, 2.0)])
  expect traced(square, 4.0, false)
    == Outline.polygon([at(1.5, 1.0), at(2.0, 1.5), at(1.5, 2.0), at(1.0, 1.5)])
}

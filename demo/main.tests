test "an outline is written as a closed SVG path" {
  (a, b) = (Point { x: 1.0, y: 2.0 }, Point { x: 3.5, y: 4.0 })
  handles = fewer.Handles { first: a, second: b }
  outline = Outline { nodes: [fewer.Node { point: a, handles }, fewer.Node { point: b }] }
  expect path_data(outline) == "M1,2 C1,2 3.5,4 3.5,4 L1,2 Z"
}

test "the picture shows each icon twice, and marks each outline's worst error" {
  svg = picture(gallery.icons(0.25)).text()
  expect svg.count("<path") == 10 and svg.count("#d62828") == 6
}

test "the card is shown as four curves, and again with four straight sides" {
  (index, nodes, sides) = each((0, 4, 0), (1, 8, 4))
  svg = picture([gallery.cards()[index]]).text()
  expect svg.contains(": 160 nodes") and svg.contains(">{nodes} nodes")
  expect svg.count(" C") == 80 + 4 and svg.count("<polyline") == sides
}

// Examples of what a caller gets by asking for decimals.

import fewer { Handles, Node, Outline, Point, Simplified, Straightness, simplify }
import ../src/shapes { card, chopped, circle, cut_card, point, rectangle, shifted }
import ./generators

fn with_sides(outline: Outline, decimals: Int) -> Simplified {
  wanted = Straightness { length: 4.0, tolerance: 0.0 }
  simplify([outline], 0.1, straight_sides: wanted, decimals: decimals)[0]
}

// Returns each curve's handles as they print.
fn curves_of(answer: Simplified) -> List<Text> {
  answer.outline.nodes.filter_map(node => node.handles).map(both => {
    "({both.first.x},{both.first.y}) ({both.second.x},{both.second.y})"
  })
}

const card_nodes: List<Size> = [0, 20, 40, 60, 80, 100, 120, 140]

test "the cut card gets handles with 2 decimals, and its sides are lines" {
  answer = with_sides(cut_card(), 2)
  expect answer.sources == card_nodes
  expect curves_of(answer)
    == ["(22,19.1) (21.1,20)", "(2.9,20) (2,19.1)", "(2,4.9) (2.9,4)", "(21.1,4) (22,4.9)"]
  expect answer.sides.map(side => (side.first, side.last))
    == [(20, 40), (60, 80), (100, 120), (140, 0)]
  expect answer.outline.nodes[each(1, 3, 5, 7)].handles is none
}

test "with 0 decimals the cut card keeps its 8 nodes, and its mark is of the rounded curves" {
  answer = with_sides(cut_card(), 0)
  expect answer.sources == card_nodes
  expect curves_of(answer) == ["(22,19) (21,20)", "(3,20) (2,19)", "(2,5) (3,4)", "(21,4) (22,5)"]

  // Each handle is 0.1045695 short, which moves a curve's middle by 3/8 of that along both axes.
  expect answer.worst is some(mark) and mark.error.is_near(0.375 * 0.1045695 * 2.0.sqrt(), 1e-6)
}

test "rounding keeps handles level and upright, and makes no zero negative" {
  answer = with_sides(shifted(cut_card(), -21.125, 0.125), 1)
  expect answer.sources == card_nodes and answer.outline.nodes[0].point == point(0.875, 18.125)
  expect curves_of(answer) == [
    "(0.875,19.2) (0,20.125)",
    "(-18.2,20.125) (-19.125,19.2)",
    "(-19.125,5) (-18.2,4.125)",
    "(0,4.125) (0.875,5)",
  ]

  expect answer.outline.nodes[0].handles?.second.x.bits() == 0
  expect answer.outline.nodes[6].handles?.first.x.bits() == 0
}

test "an edge that is left as it was isn't rounded" {
  expect with_sides(card(), 1).outline == card()

  answer = with_sides(Outline { nodes: cut_card().nodes[..20] + card().nodes[1..] }, 1)
  expect answer.sources == [0, 20, 21, 22, 23, 24, 25, 26]
  expect curves_of(answer)[0] == "(22,19.1) (21.1,20)"
  expect answer.outline.nodes[1..] == card().nodes[1..]
}

test "a pinned circle's handles are rounded, and its nodes aren't" {
  var outline = circle(50.0, 360)
  for node in [90, 180, 270] { outline.nodes[node].is_pinned = true }
  answer = simplify([outline], 0.1, decimals: 1)[0]
  expect answer.sources == [0, 90, 180, 270]
  for at, node in answer.outline.nodes { expect node.point == outline.nodes[90 * at].point }
  expect curves_of(answer) == [
    "(50,27.6) (27.6,50)",
    "(-27.6,50) (-50,27.6)",
    "(-50,-27.6) (-27.6,-50)",
    "(27.6,-50) (50,-27.6)",
  ]
}

test "lines have nothing to round" {
  outline = chopped(rectangle(10.0 / 3.0, 10.0 / 3.0), 6)
  answer = simplify([outline], 0.01, decimals: 0)[0]
  expect answer == simplify([outline], 0.01)[0]
  expect answer.sources == [0, 6, 12, 18] and curves_of(answer) == []
}

test "a bad number of decimals is refused, even with no outlines" {
  expect simplify([], 0.1, decimals: each(10, -1, Int.max_value())) fails :bad_decimals
  expect "{fewer.Problem.bad_decimals}" == "the number of decimals has to be from 0 to 9"
  expect simplify([], 0.1, decimals: each(0, 9)) == []
}

test "an empty outline and a single node are unchanged by decimals" {
  handles = Handles { first: point(5.4321, 0.0), second: point(0.0, 5.4321) }
  outline = each(Outline { nodes: [] }, Outline.polygon([point(1.2345, 2.0)]), Outline {
    nodes: [Node { point: point(1.2345, 2.0), handles }],
  })

  answer = simplify([outline], 0.1, decimals: 2)[0]
  expect answer.outline == outline and answer.worst is none
}

test "a curve that rounding would take beyond the allowed error isn't used" {
  wanted = Straightness { length: 4.0, tolerance: 0.0 }
  expect simplify([cut_card()], 0.05, straight_sides: wanted)[0].sources == card_nodes
  answer = simplify([cut_card()], 0.05, straight_sides: wanted, decimals: 0)[0]
  expect 8 < answer.sources.size < 40 and answer.worst is some(mark) and mark.error <= 0.05
}

test "a tight bend that is still near enough once it's rounded keeps no more nodes" {
  (seed, decimals) = each((10, 2), (8, 1))
  case = generators.freely_drawn(u64(seed))
  answer = simplify([case.outline], case.allowed_error, decimals: decimals)[0]
  expect answer.sources.size == simplify([case.outline], case.allowed_error)[0].sources.size
}

// Checks that a point which just misses another doesn't change an outline's corners.

import fewer { Handles, Node, Outline, Point, simplify }
import math { tau }
import random { Rng }
import ../src/shapes {
  backward, card, chopped, circle, drop, mapped, point, polygon, rectangle, started_at,
}
import ./generators { one_of }

test "a handle that just misses its node doesn't hide a corner" {
  (third, second) = each(((15.0, 8.0), point(16.0, 5.0)), ((10.0, 10.0), point(13.0, 5.0)))
  var drawn = polygon([(0.0, 0.0), (10.0, 0.0), third, (0.0, 10.0)])
  drawn.nodes[1].handles = Handles { first: point(10.0 + each(0.0, 1e-12, 0.001), 0.0), second }
  answer = simplify([chopped(if each(false, true) { backward(drawn) } else { drawn }, 10)], 0.05)[0]
  expect answer.sources == [0, 10, 20, 30] and answer.corners == [0, 10, 20, 30]
}

// Returns a vector in any direction, whose length is from a rounding error to `most`.
fn miss(most: F64, edit rng: Rng) -> Point {
  angle = tau * if rng.below(2) == 0 { F64(rng.below(4)) / 4.0 } else { rng.float() }
  point(angle.cos(), angle.sin()).times(most * one_of([1e-10, 0.02, 0.5, 1.0], edit rng))
}

// Returns lines and curves around a circle that may be squashed, cut into pieces. Half of the
// curves' handles are on their nodes.
fn any_drawing(squash: F64, edit rng: Rng) -> Outline {
  var drawn = circle(10.0, 3 + rng.below(8))
  for index in 0..drawn.nodes.size {
    if rng.below(3) == 0 { continue }
    edge = drawn.edge(index)
    bulge = miss(0.3 * edge.leaving().length(), edit rng)
    drawn.nodes[index].handles = Handles {
      first: if rng.below(2) == 0 { edge.start } else { edge.at(0.3).plus(bulge) },
      second: if rng.below(2) == 0 { edge.end } else { edge.at(0.7).plus(bulge) },
    }
  }

  chopped(mapped(drawn, at => point(at.x, squash * at.y)), 1 + rng.below(5))
}

test "handles within a tenth of the error give the corners that they do on their nodes" (
  seed: u64,
) {
  var rng = random.new(seed)
  exact = any_drawing(one_of([1.0, 1.0, 0.3, 0.001], edit rng), edit rng)
  allowed_error = one_of([0.005, 0.05, 0.5], edit rng)
  var missing = copy exact
  for index, edit node in missing.nodes {
    edit both = node.handles else continue
    (edge, tenth) = (exact.edge(index), allowed_error / 10.0)
    if both.first == edge.start { both.first = edge.start.plus(miss(tenth, edit rng)) }
    if both.second == edge.end { both.second = edge.end.plus(miss(tenth, edit rng)) }
  }

  expect simplify([missing], allowed_error)[0].corners
    == simplify([exact], allowed_error)[0].corners
}

test "a rounded shape that is far smaller than the allowed error gets no corners" {
  expect simplify([chopped(card(), each(1, 2))], 1000.0)[0].corners == []
}

fn expect_only_corners(outline: Outline, kept: List<Size>) {
  answer = simplify([outline], 0.05)[0]
  expect answer.sources == kept and answer.corners == kept
}

test "a repeated start or pin is the corner, and its copy goes" {
  square = [(0.0, 0.0), (10.0, 0.0), (10.0, 10.0), (0.0, 10.0)]
  expect_only_corners(polygon(square[..1] + square[..]), [0, 2, 3, 4])

  var pinned = polygon(square[..2] + square[1..])
  pinned.nodes[1].is_pinned = true
  expect_only_corners(pinned, [0, 1, 3, 4])

  pinned.nodes[2].is_pinned = true
  both = simplify([pinned], 0.05)[0]
  expect both.sources == [0, 1, 2, 3, 4] and both.corners.size == 4
}

// Its corner at (10,0) is there three times.
const tripled = [(0.0, 0.0), (10.0, 0.0), (10.0, 0.0), (10.0, 0.0), (10.0, 10.0), (0.0, 10.0)]

test "of a node's repeats, the last is the corner if none is pinned" {
  outline = polygon(tripled[..1] + [(5.0, 0.0)] + tripled[1..])
  expect_only_corners(outline, [0, 4, 5, 6])
  exact = simplify([outline], 0.0)[0]
  expect exact.sources == [0, 1, 2, 4, 5, 6] and exact.corners == [0, 4, 5, 6]
}

test "of several pins that repeat each other, the first is the corner, and all stay" {
  var outline = polygon(tripled)
  for node in 1..=3 { outline.nodes[node].is_pinned = true }
  answer = simplify([outline], 0.05)[0]
  expect answer.sources == [0, 1, 2, 3, 4, 5] and answer.corners == [0, 1, 4, 5]
}

test "a last node is a copy of the start up to a tenth of the allowed error from it" {
  square = [(0.0, 0.0), (10.0, 0.0), (10.0, 10.0), (0.0, 10.0)]
  expect_only_corners(polygon(square[..] + [(-0.005, 0.0)]), [0, 1, 2, 3])

  beyond = polygon(square[..] + [(-0.006, 0.0)])
  answer = simplify([beyond], 0.05)[0]
  expect answer.outline == beyond and answer.corners == [1, 2, 3, 4]
}

// Gives the outline one more node at its end, which just misses its start.
fn closed_roughly(take outline: Outline) -> Outline {
  way = each(point(-1.0, 0.0), point(1.0, 0.0), point(0.0, -1.0), point(0.0, 1.0))
  last = Node { point: outline.nodes[0].point.plus(way.times(each(1e-12, 0.001))) }
  Outline { nodes: outline.nodes + [last] }
}

test "a last node that just misses the start of a polygon goes" {
  expect_only_corners(closed_roughly(rectangle(10.0, 10.0)), [0, 1, 2, 3])
}

test "a last node that just misses the start of a hexagon doesn't split the turn there" {
  expect_only_corners(closed_roughly(circle(10.0, 6)), [0, 1, 2, 3, 4, 5])
}

test "a last node that just misses the start of a drop doesn't take its corner" {
  answer = simplify([closed_roughly(chopped(drop(), 20))], 0.05)[0]
  expect answer.sources == [0, 20] and answer.corners == [0]
}

// Puts up to two copies before a node and up to two after it. Returns the new outline, and the new
// index of each old node.
fn with_copies(exact: Outline, kept: Size, most: F64, edit rng: Rng) -> (Outline, List<Size>) {
  var nodes = List<Node>(), indexes = List<Size>()
  for index, node in exact.nodes {
    indexes.push(nodes.size)
    nodes.push(node)
    if index == kept {
      for _ in 0..rng.below(3) {
        nodes[nodes.size - 1].handles = none
        nodes.push(Node { point: node.point.plus(miss(most, edit rng)), handles: node.handles })
      }
    }

    if (index + 1) % exact.nodes.size == kept {
      for _ in 0..rng.below(3) {
        nodes.push(Node { point: exact.nodes[kept].point.plus(miss(most, edit rng)) })
      }
    }
  }

  (Outline { nodes }, indexes)
}

fn is_one_line(outline: Outline, from: Size, to: Size) -> Bool {
  count = outline.nodes.size
  edges = List.filled_by((to - from).floor_mod(count), step => outline.edge((from + step) % count))
  from != to
    and edges.all(
      edge => edge.handles is none and edge.leaving().degrees_to(edges[0].leaving()) < 1e-6
    )
}

test "copies of a start or pin at a corner change no corner, and go beside lines" (seed: u64) {
  var rng = random.new(seed)
  var exact = any_drawing(one_of([1.0, 0.3], edit rng), edit rng)
  allowed_error = one_of([0.005, 0.05, 0.5], edit rng)
  corners = simplify([exact], allowed_error)[0].corners
  kept = rng.choice(corners) else return
  exact.nodes[kept].is_pinned = kept > 0

  most = one_of([0.0, 0.1, 0.1], edit rng) * allowed_error
  (repeating, indexes) = with_copies(exact, kept, most, edit rng)
  answer = simplify([repeating], allowed_error)[0]
  expect answer.corners == corners.map(corner => indexes[corner])

  // Where a curve is fitted, a copy may serve as well as another node to end it.
  at = corners.find(kept) else panic("it was chosen from them")
  (before, after) = (corners[(at - 1).floor_mod(corners.size)], corners[(at + 1) % corners.size])
  if is_one_line(exact, before, kept) and is_one_line(exact, kept, after) {
    expect answer.sources.all(source => indexes.has(source))
  }
}

test "a pinned copy stays, and costs no other node" {
  var outline = closed_roughly(chopped(drop(), 20))
  outline.nodes[40].is_pinned = true
  answer = simplify([if each(false, true) { backward(outline) } else { outline }], 0.05)[0]
  expect answer.sources.size == 3 and answer.corners == [0]
}

test "a start that is just beside a corner of a finely cut outline takes the corner" {
  outline = started_at(chopped(circle(4.0, 8), 100), each(797, 798, 799, 1, 2, 3))
  corners = simplify([outline], 1.0)[0].corners
  expect corners.size == 8 and corners[0] == 0
}

test "the other corner of a thin bar's end isn't a copy of its start" {
  expect simplify([rectangle(100.0, 0.1)], 5.0)[0].corners == [0, 1, 2, 3]
}

// Examples of what a caller gets by asking for straight sides.

import fewer { Handles, Outline, Point, Simplified, Straightness, simplify }
import ../src/shapes {
  along_pixels, at_every_pixel, card, chopped, circle, cut_card, mapped, point, polygon, shifted,
  started_at, turned,
}

fn with_sides(outline: Outline, length: F64, tolerance: F64 = 0.0, error: F64 = 0.1) -> Simplified {
  simplify([outline], error, straight_sides: Straightness { length, tolerance })[0]
}

fn sides_of(answer: Simplified) -> List<(Size, Size)> {
  answer.sides.map(side => (side.first, side.last))
}

// Returns the old indexes of the nodes whose new edges are curves.
fn curves_of(answer: Simplified) -> List<Size> {
  var starts = List<Size>()
  for index, node in answer.outline.nodes {
    if node.handles is not none { starts.push(answer.sources[index]) }
  }

  starts
}

fn has_square_handles(outline: Outline) -> Bool {
  List.filled_by(outline.nodes.size, index => outline.edge(index)).all(edge => {
    both = edge.handles else return true
    is_square(both.first.minus(edge.start)) and is_square(both.second.minus(edge.end))
  })
}

fn is_square(offset: Point) -> Bool { (offset.x == 0.0) != (offset.y == 0.0) }

fn turn_after(outline: Outline, edge: Size) -> F64 {
  outline.edge(edge).arriving().degrees_to(outline.edge((edge + 1) % outline.nodes.size).leaving())
}

test "the cut card gets its four sides back, with level and upright handles" {
  answer = with_sides(cut_card(), each(4.0, 12.0))
  expect sides_of(answer) == [(20, 40), (60, 80), (100, 120), (140, 0)]
  expect answer.sources == [0, 20, 40, 60, 80, 100, 120, 140]
  expect curves_of(answer) == [0, 40, 80, 120] and has_square_handles(answer.outline)
}

test "the cut card has no sides and becomes four curves, if sides aren't asked for" {
  answer = simplify([cut_card()], 0.1)[0]
  expect answer.sides == [] and answer.sources.size == 4 and curves_of(answer) == answer.sources
}

test "a side that is shorter than the length isn't one" {
  answer = with_sides(cut_card(), 13.0)
  expect sides_of(answer) == [(20, 40), (100, 120)]
  for side in answer.sides {
    expect answer.sources.find(side.first) is some(at)
      and answer.sources[at + 1] == side.last
      and answer.outline.nodes[at].handles is none
  }
}

test "the drawn card is unchanged, and still lists its sides" {
  answer = with_sides(card(), 4.0)
  expect answer.outline == card() and answer.worst is none
  expect sides_of(answer) == [(1, 2), (3, 4), (5, 6), (7, 0)]
}

test "a side passes over the start and a pin, which stay" {
  var outline = started_at(cut_card(), 38)
  outline.nodes[32].is_pinned = true
  answer = with_sides(outline, 4.0)
  expect sides_of(answer) == [(22, 42), (62, 82), (102, 122), (142, 2)]
  expect answer.sources == [0, 2, 22, 32, 42, 62, 82, 102, 122, 142]
  expect curves_of(answer) == [2, 42, 82, 122]
  expect answer.outline.nodes.filter(node => node.is_pinned) == [outline.nodes[32]]
}

test "a tilted and rounded card's curves meet its lines without a kink" {
  tilted = mapped(turned(cut_card(), 30.0), at => point(at.x.round_to(3), at.y.round_to(3)))
  answer = with_sides(tilted, 4.0, 0.002)
  expect sides_of(answer) == [(20, 40), (60, 80), (100, 120), (140, 0)]
  expect answer.sources == [0, 20, 40, 60, 80, 100, 120, 140]
  expect curves_of(answer) == [0, 40, 80, 120]
  for edge in 0..8 { expect turn_after(answer.outline, edge) < 1e-9 }
}

test "a level side goes before a longer one that is nearly level" {
  outline = polygon([(0.0, 0.0), (10.0, 0.0), (20.0, 0.0), (30.0, 0.06), (30.0, 10.0), (0.0, 10.0)])
  answer = with_sides(outline, 5.0, 0.1)
  expect sides_of(answer) == [(0, 2), (2, 3), (3, 4), (4, 5), (5, 0)]
  expect answer.sources == [0, 2, 3, 4, 5]
}

test "a side has to be within both the tolerance and the allowed error" {
  outline = polygon([(0.0, 0.0), (10.0, 0.3), (20.0, 0.0), (20.0, 10.0), (0.0, 10.0)])
  strict = with_sides(outline, 15.0, 0.5)
  expect sides_of(strict) == [(3, 4)] and strict.outline == outline

  loose = with_sides(outline, 15.0, 0.5, error: 0.5)
  expect sides_of(loose) == [(0, 2), (3, 4)] and loose.sources == [0, 2, 3, 4]
  expect loose.worst is some(mark)
    and mark.sample == point(10.0, 0.3)
    and mark.error.is_near(0.3, 1e-12)

  narrow = with_sides(outline, 15.0, 0.2, error: 0.5)
  expect sides_of(narrow) == [(3, 4)] and narrow.sources == [0, 2, 3, 4]
}

// Follows the pixels whose centers are in a rectangle of 120 by 80, with corners of radius 16.
fn traced_card() -> Outline {
  centered = along_pixels(at => {
    at.distance_to(point(at.x.clamp(-44.0, 44.0), at.y.clamp(-24.0, 24.0))) <= 16.0
  })

  outline = shifted(at_every_pixel(centered), 60.0, 40.0)
  start = outline.nodes.find_where(node => node.point == point(12.0, 0.0))
  started_at(outline, start else panic("the first side begins there"))
}

test "a traced card becomes four lines and four curves" {
  expect traced_card().nodes.size == 400
  answer = with_sides(traced_card(), 40.0, error: 1.5)
  expect sides_of(answer) == [(0, 96), (120, 176), (200, 296), (320, 376)]
  expect answer.sources == [0, 96, 120, 176, 200, 296, 320, 376]
  expect curves_of(answer) == [96, 176, 296, 376] and has_square_handles(answer.outline)
}

test "a traced circle's level and upright runs are sides, if they're long enough" {
  tracing = along_pixels(at => at.dot(at) < 50.0 * 50.0)
  expect tracing.nodes.size == 236
  expect tracing.edge(0).start == point(-50.0, 7.0) and tracing.edge(0).end == point(-50.0, -7.0)

  flats = with_sides(tracing, 14.0, error: 1.5)
  expect sides_of(flats) == [(0, 1), (59, 60), (118, 119), (177, 178)]
  expect flats.sources == [0, 1, 59, 60, 118, 119, 177, 178] and flats.corners == []

  round = with_sides(tracing, 15.0, error: 1.5)
  expect round.sides == [] and round == simplify([tracing], 1.5)[0]
}

test "a circle has no sides, and the same answer as without asking" {
  answer = with_sides(circle(10.0, 360), 4.0, 0.01, error: 0.05)
  expect answer.sides == [] and answer == simplify([circle(10.0, 360)], 0.05)[0]
}

test "a curve meets a side whose end is a repeated start" {
  var outline = started_at(cut_card(), 20)
  outline.nodes.push(fewer.Node { point: outline.nodes[0].point })
  answer = with_sides(outline, 4.0)
  expect sides_of(answer) == [(40, 60), (80, 100), (120, 140), (160, 20)]
  expect curves_of(answer) == [20, 60, 100, 140] and has_square_handles(answer.outline)
}

// Its side from the origin ends at node 1, which is just past the start. A cut curve follows.
fn with_sliver() -> Outline {
  var bend = polygon([(8.001, 6.002), (8.0, 9.0)])
  bend.nodes[0].handles = Handles { first: point(8.8, 6.6), second: point(9.0, 8.0) }
  var outline = polygon([(8.0, 6.0), (8.0, 9.0), (0.0, 0.0)])
  outline.nodes = outline.nodes[..1] + chopped(bend, 5).nodes[..5] + outline.nodes[1..]
  outline
}

test "a curve meets a side that runs a sliver past the start in the side's own direction" {
  answer = with_sides(with_sliver(), 4.0, 0.002, error: 0.05)
  expect answer.sources == [0, 1, 6, 7] and sides_of(answer) == [(6, 7), (7, 1)]
  expect answer.outline.edge(1).leaving().degrees_to(point(8.0, 6.0)) < 1e-6
}

test "a curve beside a sliver gets its drawn handles back with 2 decimals" {
  wanted = Straightness { length: 4.0, tolerance: 0.002 }
  answer = simplify([with_sliver()], 0.05, straight_sides: wanted, decimals: 2)[0]
  expect answer.sources == [0, 1, 6, 7] and answer.outline.nodes[1].point == point(8.001, 6.002)
  expect answer.outline.nodes[1].handles
    == Handles { first: point(8.8, 6.6), second: point(9.0, 8.0) }
}

test "each outline of a call gets the sides and decimals that it would alone" {
  hole = chopped(polygon([(8.0, 8.0), (8.0, 14.0), (16.0, 14.0), (16.0, 8.0)]), 5)
  icon = [cut_card(), Outline { nodes: [] }, hole]
  wanted = Straightness { length: 7.0, tolerance: 0.0 }
  answers = simplify(icon, 0.1, straight_sides: wanted, decimals: 2)
  expect sides_of(answers[0]) == [(20, 40), (60, 80), (100, 120), (140, 0)]
  expect answers[2].sources == [0, 5, 10, 15] and sides_of(answers[2]) == [(5, 10), (15, 0)]
  for at, outline in icon {
    expect answers[at] == simplify([outline], 0.1, straight_sides: wanted, decimals: 2)[0]
  }
}

test "a side that is one flat curve stays as it was, and is met along its tangent" {
  var outline = cut_card()
  outline.nodes.remove_range(21, 40)
  outline.nodes[20].handles = Handles { first: point(15.0, 20.04), second: point(9.0, 20.04) }
  answer = with_sides(outline, 15.9, 0.04, error: 0.02)
  expect sides_of(answer)[0] == (20, 21) and answer.sources[..3] == [0, 20, 21]
  expect answer.outline.edge(1) == outline.edge(20)
  expect turn_after(answer.outline, 0) < 1e-9 and turn_after(answer.outline, 1) < 1e-9
}

test "a bad length or tolerance for sides is refused, even with no outlines" {
  for length in [0.0, -1.0, F64.infinity(), F64.nan()] {
    wanted = Straightness { length, tolerance: 0.0 }
    expect simplify([], 0.1, straight_sides: wanted) fails :bad_side_length
  }

  for tolerance in [-1.0, F64.infinity(), F64.nan()] {
    wanted = Straightness { length: 4.0, tolerance }
    expect simplify([], 0.1, straight_sides: wanted) fails :bad_side_tolerance
  }

  expect "{fewer.Problem.bad_side_length}".starts_with("a side's length")
  expect "{fewer.Problem.bad_side_tolerance}".starts_with("a side's tolerance")
}

test "an empty outline and a single node are unchanged, and have no sides" {
  outline = each(Outline { nodes: [] }, polygon([(1.0, 2.0)]))
  answer = with_sides(outline, 4.0)
  expect answer.outline == outline and answer.sides == [] and answer.worst is none
}

// Makes any number of different icons, of the kinds that designers pass in.

import fewer { Curve, Handles, Node, Outline, Point }
import math { tau }
import random { Rng }
import ./drawing { at, curve_from, line_from, rough_length }
import ./gallery { Icon }

table Shape | title: Str {
  ring      | "ring"
  heart     | "heart"
  blob      | "blob"
  rounded   | "rounded rectangle"
  star      | "star"
  house     | "house"
}

// Half are traced from bitmaps, a quarter are flattened into lines, and a quarter are cut into
// curves. A `detail` below 1 gives the same icon with fewer nodes.
pub fn icon(number: Size, detail: F64 = 1.0) -> Icon {
  var rng = random.new(u64(number))
  shape = Shape.all[number / 4 % Shape.all.size]
  drawn = draw(shape, edit rng)
  fine_error = if rng.below(2) == 0 { 0.02 } else { 0.05 }
  var made = if number % 2 == 0 {
    pixels = if number is 96 | 106 { 1024.0 } else { between(128.0, 512.0, edit rng) }
    outlines = drawn.map(outline => traced(outline, (pixels * detail).round(), number % 4 == 0))
    Icon { name: "traced {shape.title}", outlines, allowed_error: 1.0 }
  } else if number % 4 == 1 {
    outlines = cut(drawn, between(250.0, 990.0, edit rng) * detail, false)
    Icon { name: "flattened {shape.title}", outlines, allowed_error: fine_error }
  } else {
    outlines = cut(drawn, between(100.0, 390.0, edit rng) * detail, true)
    Icon { name: "cut {shape.title}", outlines, allowed_error: fine_error }
  }

  // One of each four is pinned, and the kinds take turns at it.
  if number % 4 == number / 24 % 4 {
    edit nodes = made.outlines[0].nodes
    for half in 0..2 {
      nodes[half * nodes.size / 2 + rng.below(nodes.size / 2)].is_pinned = true
    }
  }

  made
}

fn between(low: F64, high: F64, edit rng: Rng) -> F64 { low + (high - low) * rng.float() }
fn whole(number: F64) -> Int { number.to_int() else panic("icons are small") }

// Returns the outlines of a shape, on a canvas that is 1 across.
fn draw(shape: Shape, edit rng: Rng) -> List<Outline> {
  size = between(0.38, 0.46, edit rng)
  center = at(between(0.48, 0.52, edit rng), between(0.48, 0.52, edit rng))
  share = between(0.4, 0.7, edit rng)
  outlines: List<Outline> = match shape {
    :ring => [blob(at(0.0, 0.0), [1.0; 8]), blob(at(0.0, 0.0), [share; 8])]
    :heart => [heart(share)]
    :blob => {
      var parts = List<Outline>()
      parts.push(blob(at(0.0, 0.0), radii(6 + rng.below(4), 0.7, 1.0, edit rng)))
      for hole in 0..1 + rng.below(2) {
        parts.push(blob(at(0.6 * F64(hole) - 0.3, 0.0), radii(5, 0.17, 0.27, edit rng)))
      }

      parts
    }
    :rounded => [rounded(share + 0.3, between(0.15, 0.4, edit rng))]
    :star => [star(5 + rng.below(4), share - 0.1)]
    :house => [
      Outline.polygon([
        at(0.0, -1.0),
        at(1.0, 0.0),
        at(share + 0.1, 0.0),
        at(share + 0.1, 1.0),
        at(-share - 0.1, 1.0),
        at(-share - 0.1, 0.0),
        at(-1.0, 0.0),
      ]),
      Outline.polygon([at(-0.2, 0.2), at(0.2, 0.2), at(0.2, 0.6), at(-0.2, 0.6)]),
    ]
  }

  outlines.map(outline => moved(outline, point => center.plus(point.times(size))))
}

fn moved(outline: Outline, move: fn(Point) -> Point) -> Outline {
  Outline {
    nodes: outline.nodes.map(node => Node {
      point: move(node.point),
      handles: node.handles.map(both => {
        Handles { first: move(both.first), second: move(both.second) }
      }),
    }),
  }
}

fn radii(count: Int, least: F64, most: F64, edit rng: Rng) -> List<F64> {
  List.filled_by(count, _ => between(least, most, edit rng))
}

fn around(radius: F64, turns: F64) -> Point {
  at((tau * turns).cos(), (tau * turns).sin()).times(radius)
}

// A smooth outline through points at these distances from the center.
fn blob(center: Point, distances: [F64]) -> Outline {
  count = distances.size
  points = List.filled_by(count, i => center.plus(around(distances[i], F64(i) / F64(count))))
  pull = (tau / F64(4 * count)).tan() / (1.5 * (tau / F64(count)).sin())
  tangents = List.filled_by(count, i => {
    points[(i + 1) % count].minus(points[(i + count - 1) % count]).times(pull)
  })

  Outline {
    nodes: List.filled_by(count, i => {
      next = (i + 1) % count
      curve_from(points[i], points[i].plus(tangents[i]), points[next].minus(tangents[next]))
    }),
  }
}

fn heart(notch: F64) -> Outline {
  Outline {
    nodes: [
      curve_from(at(0.0, 1.0), at(-0.45, 0.55), at(-1.0, 0.2)),
      curve_from(at(-1.0, -0.35), at(-1.0, -1.0), at(-0.2, -1.1)),
      curve_from(at(0.0, -notch), at(0.2, -1.1), at(1.0, -1.0)),
      curve_from(at(1.0, -0.35), at(1.0, 0.2), at(0.45, 0.55)),
    ],
  }
}

fn rounded(half_height: F64, radius: F64) -> Outline {
  var nodes = List<Node>()
  for quarter, (x, y) in [(1.0, 1.0), (-1.0, 1.0), (-1.0, -1.0), (1.0, -1.0)] {
    center = at(x * (1.0 - radius), y * (half_height - radius))
    (out, onward) = (around(radius, F64(quarter) / 4.0), around(radius, F64(quarter + 1) / 4.0))
    (start, end) = (center.plus(out), center.plus(onward))
    nodes.push(curve_from(start, start.plus(onward.times(0.5523)), end.plus(out.times(0.5523))))
    nodes.push(line_from(end))
  }

  Outline { nodes }
}

fn star(tips: Int, inner: F64) -> Outline {
  Outline.polygon(List.filled_by(2 * tips, i => {
    around(if i % 2 == 0 { 1.0 } else { inner }, F64(i) / F64(2 * tips) - 0.25)
  }))
}

fn edges_of(outline: Outline) -> List<Curve> {
  List.filled_by(outline.nodes.size, node => outline.edge(node))
}

// Cuts the outlines into about `count` pieces, on a canvas that is 24 across.
pub fn cut(outlines: [Outline], count: F64, as_curves: Bool) -> List<Outline> {
  total = outlines.flat_map(edges_of).sum(rough_length)
  outlines.map(outline => {
    nodes = edges_of(outline).flat_map(edge => {
      pieces = (rough_length(edge) / total * count).ceil()
      List.filled_by(whole(pieces), piece => {
        [a, b, c, d] = [0.0, 1.0, 2.0, 3.0].map(k => edge.at((F64(piece) + k / 3.0) / pieces))
          else panic("there are four")
        if as_curves { curve_from(a, handle(a, b, c, d), handle(d, c, b, a)) } else { line_from(a) }
      })
    })

    moved(
      Outline { nodes },
      point => at((24.0 * point.x).round_to(3), (24.0 * point.y).round_to(3)),
    )
  })
}

// Returns the first handle of the cubic that passes through four points at even steps.
fn handle(a: Point, b: Point, c: Point, d: Point) -> Point {
  a.times(-5.0).plus(b.times(18.0)).plus(c.times(-9.0)).plus(d.times(2.0)).times(1.0 / 6.0)
}

// Fills the outline on a bitmap, and walks around the filled pixels. The nodes are the pixels'
// corners, or else the middles of their sides.
fn traced(outline: Outline, pixels: F64, along_steps: Bool) -> Outline {
  rows = crossings(moved(outline, point => point.times(pixels)), whole(pixels))
  top = rows.find_where(row => row.any(x => is_between(row, x))) else panic("it has pixels")
  left = rows[top].filter(x => is_filled(rows, x, top)).min() else panic("the row has a pixel")
  var points = List<Point>(), x = left, y: Int = top, step_x = 1, step_y = 0
  loop {
    offset = if along_steps { 0.0 } else { 0.5 }
    points.push(at(F64(x) + offset * F64(step_x), F64(y) + offset * F64(step_y)))
    (x, y) = (x + step_x, y + step_y)
    if x == left and y == top { return Outline.polygon(points) }

    // These are the two pixels ahead. The filled ones stay on the inner side.
    inner = is_filled(rows, x + (step_x - step_y - 1) / 2, y + (step_y + step_x - 1) / 2)
    outer = is_filled(rows, x + (step_x + step_y - 1) / 2, y + (step_y - step_x - 1) / 2)
    if not inner {
      (step_x, step_y) = (-step_y, step_x)
    } else if outer {
      (step_x, step_y) = (step_y, -step_x)
    }
  }
}

// For each row of pixels, returns the columns where the outline crosses the row's middle.
fn crossings(outline: Outline, pixels: Int) -> List<List<Int>> {
  var rows = List.filled(pixels, List<Int>())
  points = edges_of(outline).flat_map(edge => List.filled_by(128, i => edge.at(F64(i) / 128.0)))
  for i, from in points {
    to = points[(i + 1) % points.size]
    for y in whole((min(from.y, to.y) - 0.5).ceil())..whole((max(from.y, to.y) - 0.5).ceil()) {
      rows[y].push(whole(from.toward(to, (F64(y) + 0.5 - from.y) / (to.y - from.y)).x.round()))
    }
  }

  rows
}

fn is_filled(rows: [List<Int>], x: Int, y: Int) -> Bool {
  rows.get(y) is some(row) and is_between(row, x)
}

fn is_between(row: [Int], x: Int) -> Bool { row.count(crossing => crossing <= x) % 2 == 1 }

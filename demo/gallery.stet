// Some icons with far too many points, on a canvas that is 128 across.

import fewer { Curve, Node, Outline, Point, Straightness }
import math { tau }
import ./drawing { at, curve_from, line_from, rough_length }

pub data Icon {
  name: Text,
  outlines: List<Outline>,
  allowed_error: F64,
  straight_sides: Straightness? = none,
}

// With a `detail` of 1, an outline has about a node for each unit of its length.
pub fn icons(detail: F64 = 1.0) -> List<Icon> {
  var pinned_cloud = flattened(cloud(), detail)
  pinned_cloud.nodes[pinned_cloud.nodes.size * 7 / 8].is_pinned = true
  [
    traced_icon("traced heart", [heart()], detail),
    traced_icon("traced gear", [gear(), ring(17.0, 0, 0.0)], detail),
    traced_icon("traced flower", [ring(45.0, 6, 11.0)], detail),
    Icon { name: "combined cloud", outlines: [pinned_cloud], allowed_error: 0.2 },
    Icon { name: "combined bubble", outlines: [flattened(bubble(), detail)], allowed_error: 0.1 },
  ]
}

// A card of 20 by 16 at five times its size, in 160 pieces, without and with its sides asked for.
pub fn cards() -> List<Icon> {
  drawn = card()
  outline = Outline {
    nodes: List.filled_by(
      160,
      i => piece(drawn.edge(i / 20), F64(i % 20) / 20.0, F64(i % 20 + 1) / 20.0),
    ),
  }

  cut = Icon { name: "cut card", outlines: [outline], allowed_error: 0.5 }
  straight_sides = Straightness { length: 20.0, tolerance: 0.0 }
  [cut, Icon { ..cut, name: "card with straight sides", straight_sides }]
}

// Tracing a bitmap snaps each point to a pixel, so the allowed error has to be about a pixel.
fn traced_icon(name: Str, drawn: [Outline], detail: F64) -> Icon {
  outlines = drawn.map(outline => {
    var points = flattened(outline, 2.0 * detail).nodes.map(node => {
      at((node.point.x * detail).round() / detail, (node.point.y * detail).round() / detail)
    })

    points.dedup()
    Outline.polygon(points)
  })

  Icon { name, outlines, allowed_error: 1.0 / detail }
}

// Combining shapes often turns their curves into many short lines.
fn flattened(outline: Outline, detail: F64) -> Outline {
  var points = List<Point>()
  for index in 0..outline.nodes.size {
    edge = outline.edge(index)
    steps =
      (rough_length(edge) * detail).ceil().to_int() else panic("the gallery's icons are small")
    for step in 0..steps { points.push(edge.at(F64(step) / F64(steps))) }
  }

  Outline.polygon(points)
}

// Returns the node whose edge is the part of another between two values of t.
fn piece(edge: Curve, from: F64, to: F64) -> Node {
  both = edge.handles else return line_from(edge.at(from))
  [first, second] = [from, to].map(t => {
    middle = both.first.toward(both.second, t)
    early = edge.start.toward(both.first, t).toward(middle, from)
    early.toward(middle.toward(both.second.toward(edge.end, t), from), to)
  }) else panic("there are two")

  curve_from(edge.at(from), first, second)
}

fn around_center(radius: F64, turns: F64) -> Point {
  at(64.0 + radius * (tau * turns).cos(), 64.0 + radius * (tau * turns).sin())
}

fn ring(radius: F64, petals: Int, depth: F64) -> Outline {
  Outline.polygon(List.filled_by(240, i => {
    turns = F64(i) / 240.0
    around_center(radius + depth * (tau * F64(petals) * turns).cos(), turns)
  }))
}

fn gear() -> Outline {
  tooth = [(40.0, 0.0), (56.0, 0.12), (56.0, 0.42), (40.0, 0.54)]
  Outline.polygon(List.filled_by(28, i => {
    (radius, share) = tooth[i % 4]
    around_center(radius, (F64(i / 4) + share) / 7.0)
  }))
}

fn heart() -> Outline {
  Outline {
    nodes: [
      curve_from(at(64.0, 114.0), at(40.0, 92.0), at(10.0, 72.0)),
      curve_from(at(10.0, 44.0), at(10.0, 12.0), at(52.0, 6.0)),
      curve_from(at(64.0, 36.0), at(76.0, 6.0), at(118.0, 12.0)),
      curve_from(at(118.0, 44.0), at(118.0, 72.0), at(88.0, 92.0)),
    ],
  }
}

fn cloud() -> Outline {
  Outline {
    nodes: [
      curve_from(at(30.0, 100.0), at(2.0, 100.0), at(0.0, 60.0)),
      curve_from(at(28.0, 57.0), at(28.0, 20.0), at(78.0, 12.0)),
      curve_from(at(88.0, 48.0), at(128.0, 42.0), at(132.0, 100.0)),
      line_from(at(96.0, 100.0)),
    ],
  }
}

fn bubble() -> Outline {
  Outline {
    nodes: [
      line_from(at(30.0, 116.0)),
      line_from(at(34.0, 92.0)),
      curve_from(at(28.0, 92.0), at(18.0, 92.0), at(10.0, 84.0)),
      line_from(at(10.0, 74.0)),
      curve_from(at(10.0, 34.0), at(10.0, 24.0), at(18.0, 16.0)),
      line_from(at(28.0, 16.0)),
      curve_from(at(100.0, 16.0), at(110.0, 16.0), at(118.0, 24.0)),
      line_from(at(118.0, 34.0)),
      curve_from(at(118.0, 74.0), at(118.0, 84.0), at(110.0, 92.0)),
      line_from(at(100.0, 92.0)),
      line_from(at(60.0, 92.0)),
    ],
  }
}

fn card() -> Outline {
  pull = 5.5228475
  Outline {
    nodes: [
      curve_from(at(114.0, 94.0), at(114.0, 94.0 + pull), at(104.0 + pull, 104.0)),
      line_from(at(104.0, 104.0)),
      curve_from(at(24.0, 104.0), at(24.0 - pull, 104.0), at(14.0, 94.0 + pull)),
      line_from(at(14.0, 94.0)),
      curve_from(at(14.0, 34.0), at(14.0, 34.0 - pull), at(24.0 - pull, 24.0)),
      line_from(at(24.0, 24.0)),
      curve_from(at(104.0, 24.0), at(104.0 + pull, 24.0), at(114.0, 34.0 - pull)),
      line_from(at(114.0, 34.0)),
    ],
  }
}

// Shapes that several modules' tests use.

import math { tau }
import ./geometry { Curve, Handles, Node, Outline, Point }

pub fn point(x: F64, y: F64) -> Point { Point { x, y } }

pub fn polygon(places: [(F64, F64)]) -> Outline {
  Outline.polygon(places.map(((x, y)) => point(x, y)))
}

// Goes counterclockwise around the origin, from the positive x axis.
pub fn circle(radius: F64, count: Size) -> Outline { flower(radius, 0, 0.0, count) }

// A circle whose radius swells and shrinks by `depth` for each petal.
pub fn flower(radius: F64, petals: Int, depth: F64, count: Size) -> Outline {
  Outline.polygon(List.filled_by(count, i => {
    angle = tau * F64(i) / F64(count)
    point(angle.cos(), angle.sin()).times(radius + depth * (F64(petals) * angle).cos())
  }))
}

pub fn rectangle(width: F64, height: F64) -> Outline {
  Outline.polygon([point(0.0, 0.0), point(width, 0.0), point(width, height), point(0.0, height)])
}

// Has five tips, and a corner between each two of them.
pub fn star(radius: F64) -> Outline { flower(0.7 * radius, 5, 0.3 * radius, 10) }

// Two curves that meet smoothly at the top, and in a corner at the origin.
pub fn drop() -> Outline {
  right = Handles { first: point(50.0, 40.0), second: point(40.0, 100.0) }
  left = Handles { first: point(-25.0, 100.0), second: point(-60.0, 50.0) }
  Outline {
    nodes: [
      Node { point: point(0.0, 0.0), handles: right },
      Node { point: point(0.0, 100.0), handles: left },
    ],
  }
}

// It's 20 by 16, with corners of radius 2. Its even edges are the curves.
pub fn card() -> Outline {
  (x, y) = (point(1.1045695, 0.0), point(0.0, 1.1045695))
  bends = [
    (point(22.0, 18.0), y, x, point(20.0, 20.0)),
    (point(4.0, 20.0), x.times(-1.0), y, point(2.0, 18.0)),
    (point(2.0, 6.0), y.times(-1.0), x.times(-1.0), point(4.0, 4.0)),
    (point(20.0, 4.0), x, y.times(-1.0), point(22.0, 6.0)),
  ]

  var nodes = List<Node>()
  for (start, onward, back, end) in bends {
    handles = Handles { first: start.plus(onward), second: end.plus(back) }
    nodes.extend([Node { point: start, handles }, Node { point: end }])
  }

  Outline { nodes }
}

pub fn cut_card() -> Outline { chopped(card(), 20) }

// Cuts each edge into pieces without changing the shape, as combining shapes does.
pub fn chopped(outline: Outline, pieces: Int) -> Outline {
  var nodes = List<Node>()
  for index in 0..outline.nodes.size {
    var rest = outline.edge(index)
    for left in reverse 1..pieces + 1 {
      t = 1.0 / F64(left)
      var early: Handles? = none, late: Handles? = none
      if rest.handles is some(handles) {
        first = rest.start.toward(handles.first, t)
        middle = handles.first.toward(handles.second, t)
        last = handles.second.toward(rest.end, t)
        early = Handles { first, second: first.toward(middle, t) }
        late = Handles { first: middle.toward(last, t), second: last }
      }

      nodes.push(Node { point: rest.start, handles: early })
      rest = Curve { start: rest.at(t), handles: late, end: rest.end }
    }
  }

  Outline { nodes }
}

// Snaps each node to a whole pixel, as tracing a bitmap does.
pub fn traced(outline: Outline) -> Outline {
  var points = outline.nodes.map(node => point(node.point.x.round(), node.point.y.round()))
  points.dedup()
  Outline.polygon(points)
}

// Follows the edges of the pixels whose centers are inside a shape, with a node at each turn. The
// shape has to hold the pixel at the origin. Its first edge is at the left end of that pixel's row.
pub fn along_pixels(is_inside: fn(Point) -> Bool) -> Outline {
  var start = point(0.0, 1.0)
  while is_inside(start.minus(point(0.5, 0.5))) { start.x -= 1.0 }
  while is_inside(start.plus(point(0.5, 0.5))) and not is_inside(start.plus(point(-0.5, 0.5))) {
    start.y += 1.0
  }

  var points: List<Point> = [start], at = start, step = point(0.0, -1.0)
  loop {
    at = at.plus(step)
    if at == start { return Outline.polygon(points) }
    inward = point(-step.y, step.x)
    if not is_inside(at.plus(step.plus(inward).times(0.5))) {
      step = inward
    } else if is_inside(at.plus(step.minus(inward).times(0.5))) {
      step = inward.times(-1.0)
    } else {
      continue
    }

    points.push(at)
  }
}

// Gives an outline from `along_pixels` a node at every pixel's corner along it.
pub fn at_every_pixel(tracing: Outline) -> Outline {
  var points = List<Point>()
  for index in 0..tracing.nodes.size {
    edge = tracing.edge(index)
    var at = edge.start
    while at != edge.end {
      points.push(at)
      at = at.plus(edge.leaving().unit())
    }
  }

  Outline.polygon(points)
}

pub fn started_at(outline: Outline, node: Size) -> Outline {
  Outline { nodes: outline.nodes[node..] + outline.nodes[..node] }
}

// Goes the other way round, from the same start.
pub fn backward(outline: Outline) -> Outline {
  Outline {
    nodes: List.filled_by(outline.nodes.size, i => {
      edge = outline.edge(outline.nodes.size - 1 - i)
      handles = edge.handles.map(both => Handles { first: both.second, second: both.first })
      Node { ..outline.nodes[(-i).floor_mod(outline.nodes.size)], handles }
    }),
  }
}

pub fn mapped(outline: Outline, move: fn(Point) -> Point) -> Outline {
  Outline {
    nodes: outline.nodes.map(node => Node {
      ..node,
      point: move(node.point),
      handles: node.handles.map(both => {
        Handles { first: move(both.first), second: move(both.second) }
      }),
    }),
  }
}

pub fn scaled(outline: Outline, factor: F64) -> Outline {
  mapped(outline, place => place.times(factor))
}

pub fn shifted(outline: Outline, x: F64, y: F64) -> Outline {
  mapped(outline, place => place.plus(point(x, y)))
}

pub fn turned(outline: Outline, degrees: F64) -> Outline {
  across = point(degrees.to_radians().cos(), degrees.to_radians().sin())
  mapped(outline, place => across.times(place.x).plus(point(-across.y, across.x).times(place.y)))
}

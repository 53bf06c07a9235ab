// Prints an SVG picture of some icons, before and after they are simplified. Corners are squares,
// pinned points are orange, and a red ring marks each outline's worst remaining error.
// Straight sides are green, if they were asked for.

import fewer { Outline, Point, Simplified }
import markup
import ./gallery { Icon }

const cell = 140

fn main() {
  Console.print(picture(gallery.icons() + gallery.cards()).text())
}

fn picture(icons: [Icon]) -> Html {
  var columns = List<Html>()
  for index, icon in icons {
    answers = fewer.simplify(icon.outlines, icon.allowed_error, straight_sides: icon.straight_sides)
    columns.push("""
      <g transform="translate({index * cell + 6} 0)">{before(icon)}</g>
      <g transform="translate({index * cell + 6} {cell + 10})">{after(icon, answers)}</g>
      """)
  }

  (width, height) = (icons.size * cell, 2 * cell + 24)
  """
    <svg xmlns="http://www.w3.org/2000/svg" width="{2 * width}" height="{2 * height}"
      viewBox="0 0 {width} {height}" font-family="sans-serif" font-size="7" text-anchor="middle">
    <rect width="{width}" height="{height}" fill="white"/>
    {columns}
    </svg>
    """
}

fn before(icon: Icon) -> Html {
  nodes = icon.outlines.flat_map(outline => outline.nodes)
  dots = nodes.map(node => dot(node.point, 0.45, "#1d3557"))
  "{shape(icon.outlines)}{dots}{caption("{icon.name}: {nodes.size} nodes")}"
}

fn after(icon: Icon, answers: [Simplified]) -> Html {
  var marks = List<Html>(), node_count = 0, worst = 0.0
  for at, answer in answers {
    node_count += answer.outline.nodes.size
    old_nodes = icon.outlines[at].nodes
    for side in answer.sides {
      ends = "{pair(old_nodes[side.first].point)} {pair(old_nodes[side.last].point)}"
      marks.push("<polyline points='{ends}' stroke='#2a9d4f' stroke-width='1.2'/>")
    }

    for index, node in answer.outline.nodes {
      color = if node.is_pinned { "#f77f00" } else { "#1d3557" }
      is_corner = answer.corners.has(answer.sources[index])
      marks.push(if is_corner { square(node.point, color) } else { dot(node.point, 1.8, color) })
    }

    if answer.worst is some(mark) {
      worst = max(worst, mark.error)
      (x, y) = (mark.sample.x, mark.sample.y)
      marks.push(
        "<circle cx='{x}' cy='{y}' r='3' fill='none' stroke='#d62828' stroke-width='0.7'/>"
      )
    }
  }

  summary = "{node_count} nodes, error {worst.to_fixed(2)} of {icon.allowed_error}"
  "{shape(answers.map(answer => answer.outline))}{marks}{caption(summary)}"
}

fn shape(outlines: [Outline]) -> Html {
  path = outlines.map(path_data).join(" ")
  "<path d='{path}' fill='#dbeafe' fill-rule='evenodd' stroke='#457b9d' stroke-width='0.6'/>"
}

fn path_data(outline: Outline) -> Text {
  first = outline.nodes.first() else return ""
  var path = "M{pair(first.point)}"
  for index in 0..outline.nodes.size {
    edge = outline.edge(index)
    path.add(match edge.handles {
      none => " L{pair(edge.end)}"
      some(handles) => " C{pair(handles.first)} {pair(handles.second)} {pair(edge.end)}"
    })
  }

  path + " Z"
}

fn pair(point: Point) -> Text { "{point.x},{point.y}" }

fn dot(point: Point, radius: F64, color: Str) -> Html {
  "<circle cx='{point.x}' cy='{point.y}' r='{radius}' fill='{color}'/>"
}

fn square(point: Point, color: Str) -> Html {
  "<rect x='{point.x - 1.6}' y='{point.y - 1.6}' width='3.2' height='3.2' fill='{color}'/>"
}

fn caption(text: Str) -> Html { "<text x='64' y='136' fill='#333333'>{text}</text>" }

// Simplifies the gallery's icons at full size and at twice their detail, which would take too
// long in a test. Rounding their handles to two decimals costs them no nodes.

import error
import fewer
import ../demo/gallery

// For each icon, in the gallery's order.
const most_nodes = [4, 32, 14, 5, 10]

fn main() {
  for detail in [1.0, 2.0] {
    for index, icon in gallery.icons(detail) {
      for decimals in [none, some(2)] {
        answers = fewer.simplify(icon.outlines, icon.allowed_error, decimals: decimals)
        nodes = answers.sum(answer => answer.outline.nodes.size)
        if nodes > most_nodes[index] {
          fail error.other("{icon.name} at detail {detail} still has {nodes} nodes")
        }
      }
    }
  }
}

// Times the package on the gallery's icons, at their own size and with more and more nodes.

import fewer
import ./gallery

fn main() {
  for (detail, runs) in [(1.0, 20), (4.0, 3), (16.0, 1)] {
    for icon in gallery.icons(detail) {
      var best = 24h, nodes_after = 0
      for _ in 0..runs {
        start = Clock.monotonic()
        answers = fewer.simplify(icon.outlines, icon.allowed_error)
        best = min(best, Clock.monotonic() - start)
        nodes_after = answers.sum(answer => answer.outline.nodes.size)
      }

      nodes_before = icon.outlines.sum(outline => outline.nodes.size)
      milliseconds = (best.float_seconds() * 1000.0).to_fixed(2).pad_start(9)
      Console.print(
        "{icon.name.pad_end(16)}{milliseconds} ms  {nodes_before} -> {nodes_after} nodes"
      )
    }
  }
}

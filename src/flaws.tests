import ../tests/generators

test "a long enough side is spoiled just when it doesn't meet the standard" (seed: u64) {
  (case, wanted) = if seed % 2 == 0 {
    generators.ragged(seed, 12)
  } else {
    generators.with_sides(seed, 16)
  }

  outline = case.outline
  fitter = Fitter.new(outline, case.allowed_error, case.corner_degrees)
  standard = Standard { wanted, plain_check: each(:skipped, :required) }
  for first in 0..outline.nodes.size by 4 {
    sides = up_to_a_corner(first, fitter)
    var flaws = Flaws.new(fitter, standard, sides.last() else continue)
    for side in reverse sides {
      if straight.chord_band(side, outline, wanted).segment.length < wanted.length { continue }
      expect flaws.spoil(side) == not standard.is_met_by(side, fitter)
    }
  }
}

// Returns the sides from a node that pass over no corner, the shortest first.
fn up_to_a_corner(first: Size, fitter: Fitter) -> List<Side> {
  var sides = List<Side>()
  for steps in 1..fitter.outline.nodes.size {
    last = straight.node_after(fitter.outline, first, steps)
    sides.push(Side { first, last })
    if fitter.joints[last].is_corner { break }
  }

  sides
}

// How a cover's stretches relate to the answer that is made of them.

part of simplifying

// Carries what `worst_error` found about the stretches over to the answer that is made of them.
proof fn mark_holds_for_answer(
  answer: Simplified,
  outline: Outline,
  samples: Samples,
  stretches: [Stretch],
  allowed_error: F64,
) {
  require samples.has_nodes_of(outline) and answer.has_nodes_of(outline)
  require cover.are_in_order(stretches, 0, outline.nodes.size)
    and is_made_of(answer, stretches, outline)
  require answer.worst is some(mark)
    and mark.error <= allowed_error
    and is_worst_of(mark, samples, stretches)
  claim stays_near(answer, outline, samples, allowed_error)
  claim answer.worst is some(mark) and is_worst(answer, mark, outline, samples)

  prove every i in 0..stretches.size {
    identical(answer.outline.edge(i), curve_of(samples, stretches[i]))
  }
}

// Carries the stretches' rounding over to the answer that is made of them.
proof fn rounded_in_answer(
  answer: Simplified,
  outline: Outline,
  samples: Samples,
  stretches: [Stretch],
  decimals: Decimals?,
) {
  require samples.has_nodes_of(outline) and answer.has_nodes_of(outline)
  require cover.are_in_order(stretches, 0, outline.nodes.size)
    and is_made_of(answer, stretches, outline)
  require every stretch in stretches {
    stretch.end == stretch.start + 1 or stretch.is_rounded(samples, decimals)
  }

  claim answer.has_rounded_handles(outline, decimals)

  prove every i in 0..stretches.size {
    identical(answer.outline.edge(i), curve_of(samples, stretches[i]))
  }
}

spec fn is_made_of(answer: Simplified, stretches: [Stretch], outline: Outline) -> Bool {
  answer.sources.size == stretches.size
    and answer.outline.nodes.size == stretches.size
    and every i in 0..stretches.size {
      answer.sources[i] == stretches[i].start
        and answer.end_of(i, outline) == stretches[i].end
        and identical(answer.outline.nodes[i].handles, stretches[i].handles)
    }
}

spec fn is_worst_of(mark: Mark, samples: Samples, stretches: [Stretch]) -> Bool {
  (every stretch in stretches {
    stretch.start < stretch.end < samples.of_node.size
      and if stretch.end > stretch.start + 1 {
        every sample in samples.between(stretch.start, stretch.end) {
          plain.measure(curve_of(samples, stretch), sample).error <= mark.error
            and plain.comes_within(curve_of(samples, stretch), sample, mark.error)
        }
      }
  })
    and any stretch in stretches {
      stretch.end > stretch.start + 1
        and any sample in samples.between(stretch.start, stretch.end) {
          identical(plain.measure(curve_of(samples, stretch), sample), mark)
        }
    }
}

spec fn control_points(nodes: [Node]) -> Int {
  nodes.sum(node => if node.handles is none { 1 } else { 3 })
}

spec fn accepts_parts(fitter: Fitter, found: [Side]) -> Bool {
  every side in found {
    every start in 0..fitter.outline.nodes.size {
      every end in start + 2..fitter.outline.nodes.size + 1 {
        if straight.is_part(side, start, end, fitter.outline) {
          fitter.accepts(candidates.side_line(start, end))
        }
      }
    }
  }
}

// The second search can't refuse a part, since the plain check has accepted its line already.
proof fn check_accepts_parts(fitter: Fitter, found: [Side], allowed_error: F64) {
  require every stretch: Stretch {
    fitter.accepts(stretch) == passes_check(fitter.samples, stretch, allowed_error)
  }

  require every side in found {
    straight.lines_pass(side, fitter.outline, fitter.samples, allowed_error)
  }

  claim accepts_parts(fitter, found)
}

// Each run on a side is one of its parts.
proof fn runs_suit_sides(fitter: Fitter, must_keep: [Bool], found: [Side]) {
  require straight.are_kept(found, fitter.outline, fitter.is_on_side, must_keep)
  require accepts_parts(fitter, found)
  claim cover.all_suit_sides(fitter, must_keep)
}

// Carries what the cover keeps over to the answer that is made of it.
proof fn kept_in_answer(
  answer: Simplified,
  outline: Outline,
  stretches: [Stretch],
  is_on_side: [Bool],
  must_keep: [Bool],
) {
  require answer.has_nodes_of(outline) and straight.share_no_edge(answer.sides)
  require straight.are_kept(answer.sides, outline, is_on_side, must_keep)
  require is_made_of(answer, stretches, outline)
  require every stretch in stretches { cover.keeps_sides(stretch, is_on_side, must_keep) }
  require every node in 0..must_keep.size {
    if outline.nodes[node].is_pinned or answer.corners.has(node) { must_keep[node] }
  }

  require every node in 0..must_keep.size {
    if node == 0 or must_keep[node] { stretches.any(stretch => stretch.start == node) }
  }

  claim answer.keeps_its_sides(outline) and answer.keeps_what_it_must(outline)
}

proof fn every_node_stays(stretches: [Stretch], count: Int) {
  require cover.are_in_order(stretches, 0, count)
  claim stretches.size <= count
  claim if stretches.size == count {
    every i in 0..count { stretches[i].start == i }
  }

  if stretches.last() is some(last) {
    every_node_stays(stretches[..stretches.size - 1], last.start)
  }
}

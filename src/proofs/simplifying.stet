// How a cover's stretches relate to the answer that is made of them.

part of simplifying

// Carries what `worst_error` found about the stretches over to the answer that is made of them.
proof fn mark_holds_for_answer(
  answer: Simplified,
  outline: Outline,
  samples: Samples,
  stretches: [Stretch],
  allowed_error: F64,
) {
  require samples.has_nodes_of(outline) and answer.has_nodes_of(outline)
  require cover.are_in_order(stretches, 0, outline.nodes.size)
    and is_made_of(answer, stretches, outline)
  require answer.worst is some(mark)
    and mark.error <= allowed_error
    and is_worst_of(mark, samples, stretches)
  claim stays_near(answer, outline, samples, allowed_error)
  claim answer.worst is some(mark) and is_worst(answer, mark, outline, samples)

  prove every i in 0..stretches.size {
    identical(answer.outline.edge(i), curve_of(samples, stretches[i]))
  }
}

spec fn is_made_of(answer: Simplified, stretches: [Stretch], outline: Outline) -> Bool {
  answer.sources.size == stretches.size
    and answer.outline.nodes.size == stretches.size
    and every i in 0..stretches.size {
      answer.sources[i] == stretches[i].start
        and answer.end_of(i, outline) == stretches[i].end
        and identical(answer.outline.nodes[i].handles, stretches[i].handles)
    }
}

spec fn is_worst_of(mark: Mark, samples: Samples, stretches: [Stretch]) -> Bool {
  (every stretch in stretches {
    stretch.start < stretch.end < samples.of_node.size
      and if stretch.end > stretch.start + 1 {
        every sample in samples.between(stretch.start, stretch.end) {
          plain.measure(curve_of(samples, stretch), sample).error <= mark.error
            and plain.comes_within(curve_of(samples, stretch), sample, mark.error)
        }
      }
  })
    and any stretch in stretches {
      stretch.end > stretch.start + 1
        and any sample in samples.between(stretch.start, stretch.end) {
          identical(plain.measure(curve_of(samples, stretch), sample), mark)
        }
    }
}

spec fn control_points(nodes: [Node]) -> Int {
  nodes.sum(node => if node.handles is none { 1 } else { 3 })
}

// Finds the nodes that reach the end of their run in one stretch. No route can beat that, so they
// need no search, and each takes one lane where a search would spend a batch on it. That is
// cheap enough to give every one a full fit, with no probe.

import parallel
import ./candidates { Stretch }
import ./fitting/batch { lane_count }
import ./fitting/fitter { Fitter }
import ./fitting/funnel

// Says whether `find` gives the verdict on a node's stretch to `last`.
pub fn tries(fitter: Fitter, start: Size, last: Size) -> Bool {
  start + 2 <= last and funnel.can_fit(fitter) and not fitter.is_too_long(start, last)
}

// Returns the passing stretches to `last` from the nodes that it tries in `from..to`.
pub fn find(fitter: Fitter, from: Size, to: Size, last: Size) -> List<Stretch> {
  proved require last <= fitter.outline.nodes.size
  claim never panics except ["deep recursion"]
  claim terminates
  claim every stretch in result {
    from <= stretch.start < to and stretch.end == last and stretch.is_usable(fitter)
  }

  var starts = List<Size>()
  for start in from..to {
    invariant are_within(starts, from, min(to, last - 1))

    if tries(fitter, start, last) { starts.push(start) }
  }

  batches = starts.chunks(lane_count).list()
  prove every batch in batches { are_within(batch, from, min(to, last - 1)) }
  passed = parallel.map(batches, some_starts => {
    funnel.passing(fitter, some_starts, last).filter(stretch => fitter.accepts(stretch))
  })

  prove every batch in passed {
    every stretch in batch {
      from <= stretch.start < to and stretch.end == last and stretch.is_usable(fitter)
    }
  }

  passed.flatten()
}

spec fn are_within(nodes: [Size], from: Int, to: Int) -> Bool {
  every node in nodes { from <= node < to }
}

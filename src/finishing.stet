// Finds the nodes that reach the end of their run in one stretch. No route can beat that, so they
// need no search, and each takes one lane where a search would spend a batch on it.

import parallel
import ./batch { lane_count }
import ./candidates { Fitter, Stretch }

// Says whether `find` gives the verdict on a node's stretch to `last`.
pub fn tries(fitter: Fitter, start: Size, last: Size) -> Bool {
  start + 2 <= last and fitter.can_fit_apart(start, last)
}

// Returns the passing stretches to `last` from the nodes that it tries in `from..to`, in batches.
pub fn find(
  fitter: Fitter,
  from: Size,
  to: Size,
  last: Size,
  accept: pure fn(Stretch) -> Bool,
) -> List<List<Stretch>> {
  var starts = List<Size>()
  for start in from..to {
    if tries(fitter, start, last) { starts.push(start) }
  }

  probed = parallel.map(starts.chunks(lane_count).list(), some_starts => {
    fitter.probe_to(some_starts, last)
  })

  survivors = probed.flatten()
  parallel.map(survivors.chunks(lane_count).list(), some_starts => {
    fitter.passing_to(some_starts, last).filter(stretch => accept(stretch))
  })
}

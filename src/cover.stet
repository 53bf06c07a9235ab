// Chooses the fewest passing stretches that cover an outline. That is a shortest path from the
// outline's start back to its start, and it's worked out from the last node backward.

import ./batch { lane_count }
import ./candidates { Fitter, Stretch }

// The best way from a node to the end of the outline.
data Route { stretch_count: Int, cost: F64, first: Stretch }

fn Route.is_better_than(self, other: Route) -> Bool {
  @stretch_count < other.stretch_count
    or (@stretch_count == other.stretch_count and @cost < other.cost)
}

// Returns the stretches in order. None of them passes over a node that `must_keep` marks, and a
// fitted one is only used if `accept` agrees.
pub fn fewest(
  edit fitter: Fitter,
  must_keep: [Bool],
  accept: fn(Stretch) -> Bool,
) -> List<Stretch> {
  count = must_keep.size
  finish = Stretch { start: count, end: count, handles: none, cost: 0.0 }
  var routes = List.filled(count + 1, Route { stretch_count: 0, cost: 0.0, first: finish })
  var next_kept = count
  for start in reverse 0..count {
    var best = route_by(fitter.own_edge(start), routes)
    ends: List<Size> = List.filled_by(next_kept - start - 1, i => start + 2 + i)
    for some_ends in ends.chunks(lane_count) {
      for stretch in fitter.passing(start, some_ends) {
        route = route_by(stretch, routes)
        if route.is_better_than(best) and accept(stretch) { best = route }
      }
    }

    routes[start] = best
    if must_keep[start] { next_kept = start }
  }

  var stretches = List<Stretch>(), at = 0
  while at < count {
    stretches.push(routes[at].first)
    at = routes[at].first.end
  }

  stretches
}

fn route_by(first: Stretch, routes: [Route]) -> Route {
  rest = routes[first.end]
  Route { stretch_count: rest.stretch_count + 1, cost: rest.cost + first.cost, first }
}

// Chooses the fewest passing stretches that cover an outline. That is a shortest path from the
// outline's start back to its start, and it's worked out from the last node backward.

import ./batch { lane_count }
import ./candidates { Fitter, Stretch }

// The best way from a node to the end of the outline.
data Route { stretch_count: Int, cost: F64, first: Stretch }

fn Route.is_better_than(self, other: Route) -> Bool {
  @stretch_count < other.stretch_count
    or (@stretch_count == other.stretch_count and @cost < other.cost)
}

// Returns the stretches in order. None of them passes over a node that `must_keep` marks, and a
// fitted one is only used if `accept` agrees.
pub fn fewest(
  edit fitter: Fitter,
  must_keep: [Bool],
  accept: fn(Stretch) -> Bool,
) -> List<Stretch> {
  count = must_keep.size
  finish = Stretch { start: count, end: count, handles: none, cost: 0.0 }
  var routes = List.filled(count + 1, Route { stretch_count: 0, cost: 0.0, first: finish })

  // Where a fitted stretch from `start` may end, with the fewest stretches left to go first.
  var ends = List<Size>()
  for start in reverse 0..count {
    routes[start] = best_route(edit fitter, start, ends, routes, accept)
    if must_keep[start] {
      ends.clear()
    } else {
      left = routes[start + 1].stretch_count
      ends.insert(ends.partition_point(end => routes[end].stretch_count <= left), start + 1)
    }
  }

  var stretches = List<Stretch>(), at = 0
  while at < count {
    stretches.push(routes[at].first)
    at = routes[at].first.end
  }

  stretches
}

// Most candidates fail, and most of the rest wouldn't be chosen. So they are probed in order of
// promise, and only the best of those that survive get a full fit.
fn best_route(
  edit fitter: Fitter,
  start: Size,
  ends: [Size],
  routes: [Route],
  accept: fn(Stretch) -> Bool,
) -> Route {
  var best = route_by(fitter.own_edge(start), routes), prospects = List<Route>(), probed = 0
  while probed < ends.size and routes[ends[probed]].stretch_count < best.stretch_count {
    // Ends that leave as many stretches are probed together, so that their costs can be compared.
    left = routes[ends[probed]].stretch_count
    prospects.clear()
    while probed < ends.size and routes[ends[probed]].stretch_count == left {
      some_ends = ends[probed..].first_items(lane_count)
      for stretch in fitter.passing(start, some_ends, :probe) {
        prospects.push(route_by(stretch, routes))
      }

      probed += some_ends.size
    }

    prospects.sort_with((a, b) => a.is_better_than(b))
    for rivals in prospects.chunks(lane_count) {
      if not rivals[0].is_better_than(best) { break }
      for stretch in fitter.passing(start, rivals.map(route => route.first.end)) {
        route = route_by(stretch, routes)
        if route.is_better_than(best) and accept(stretch) { best = route }
      }

      // The remaining prospects could at most tie, and their probes showed higher costs.
      if best.stretch_count <= rivals[rivals.size - 1].stretch_count { break }
    }
  }

  best
}

fn route_by(first: Stretch, routes: [Route]) -> Route {
  rest = routes[first.end]
  Route { stretch_count: rest.stretch_count + 1, cost: rest.cost + first.cost, first }
}

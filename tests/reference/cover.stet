// Chooses the fewest passing stretches that cover an outline. The nodes that have to be kept cut it
// into runs. Each run's cover is a shortest path, which is worked out from its last node backward.

import ./batch { lane_count }
import ./candidates { Fitter, Stretch }
import ./horizon

// How many nodes the search does between its attempts to rule out more work.
const review_interval = 16

// A way from a node to the end of its run.
data Route { stretch_count: Int, cost: F64, first: Stretch }

fn Route.is_better_than(self, other: Route) -> Bool {
  @stretch_count < other.stretch_count
    or (@stretch_count == other.stretch_count and @cost < other.cost)
}

// Returns the stretches in order. None of them passes over a node that `must_keep` marks, and a
// fitted one is only used if `accept` agrees. A run that begins at one of `lines` is one line.
pub fn fewest(
  edit fitter: Fitter,
  must_keep: [Bool],
  accept: fn(Stretch) -> Bool,
  lines: [Size] = [],
) -> List<Stretch> {
  count = must_keep.size
  var routes = List.filled(count + 1, no_route(0)), stretches = List<Stretch>(), at = 0
  for last in 1..count + 1 {
    if last < count and not must_keep[last] { continue }
    if lines.has(at) {
      routes[at].first = Stretch { start: at, end: last, handles: none, cost: 0.0 }
    } else {
      search_run(edit fitter, at, last, edit routes, accept)
    }

    while at < last {
      stretches.push(routes[at].first)
      at = routes[at].first.end
    }
  }

  stretches
}

// Finds the best route from one kept node to the next. Other nodes between them get a route too,
// which is the best one if that could matter.
fn search_run(
  edit fitter: Fitter,
  first: Size,
  last: Size,
  edit routes: [Route],
  accept: fn(Stretch) -> Bool,
) {
  require first < last < routes.size

  routes[last] = no_route(0)

  // Where a fitted stretch from `start` may end, with the fewest stretches left to go first.
  var ends = List<Size>()
  var opening = no_route(last - first + 1), farthest = last
  for start in reverse first + 1..last {
    if (last - start) % review_interval == 2 {
      farthest = horizon.find(fitter.samples, start, farthest, fitter.allowed_error)
      ends.retain(end => end <= farthest)
      found = improved(opening, edit fitter, first, ends, routes, accept)
      if found.stretch_count < opening.stretch_count { opening = found }
    }

    // Once `first` has a route, a stretch is no use to a later node unless that node would need
    // fewer stretches than the route has. If one curve spans the run, that rules out everything.
    useful = ends.partition_point(end => routes[end].stretch_count + 1 < opening.stretch_count)
    own = route_by(fitter.own_edge(start), routes)

    // The stretch that would finish the run gets a full fit, whatever a probe would say.
    var route = own
    if ends[..useful].first() == last {
      route = fully_fitted(own, edit fitter, start, [last], routes, accept)
    }

    routes[start] = improved(route, edit fitter, start, ends[..useful], routes, accept)

    left = routes[start + 1].stretch_count
    ends.insert(ends.partition_point(end => routes[end].stretch_count <= left), start + 1)
  }

  own = route_by(fitter.own_edge(first), routes)
  routes[first] = improved(own, edit fitter, first, ends, routes, accept, trusts_probes: false)

  // The opening's first stretch may have gone beyond the horizon since it was found.
  if opening.stretch_count < routes[first].stretch_count { routes[first] = opening }
}

// Returns the best of `known` and the routes that begin with a stretch from `start` to one of
// `ends`.
//
// Most candidates fail, and most of the rest wouldn't be chosen. So they are probed in order of
// promise, and only the best of those that survive get a full fit. Without `trusts_probes`, the
// others are ranked last.
fn improved(
  known: Route,
  edit fitter: Fitter,
  start: Size,
  ends: [Size],
  routes: [Route],
  accept: fn(Stretch) -> Bool,
  trusts_probes: Bool = true,
) -> Route {
  var best = known, prospects = List<Route>(), probed = 0
  while probed < ends.size and routes[ends[probed]].stretch_count < best.stretch_count {
    // Ends that leave as many stretches are probed together, so that their costs can be compared.
    left = routes[ends[probed]].stretch_count
    prospects.clear()
    while probed < ends.size and routes[ends[probed]].stretch_count == left {
      some_ends = ends[probed..].first_items(lane_count)
      survivors = fitter.passing(start, some_ends, :probe)
      for end in some_ends {
        if survivors.first_where(stretch => stretch.end == end) is some(stretch) {
          prospects.push(route_by(stretch, routes))
        } else if not trusts_probes and not fitter.is_too_long(start, end) {
          prospects.push(
            route_by(Stretch { start, end, handles: none, cost: F64.infinity() }, routes)
          )
        }
      }

      probed += some_ends.size
    }

    prospects.sort_with((a, b) => a.is_better_than(b))
    for at in 0..prospects.size by lane_count {
      rivals = prospects[at..min(at + lane_count, prospects.size)]
      if not rivals[0].is_better_than(best) { break }
      rival_ends = rivals.map(route => route.first.end)
      best = fully_fitted(best, edit fitter, start, rival_ends, routes, accept)

      // The remaining prospects could at most tie, and their probes showed higher costs.
      if best.stretch_count <= rivals[rivals.size - 1].stretch_count { break }
    }
  }

  best
}

// Does the same for one batch of ends, with no probes.
fn fully_fitted(
  known: Route,
  edit fitter: Fitter,
  start: Size,
  ends: [Size],
  routes: [Route],
  accept: fn(Stretch) -> Bool,
) -> Route {
  var best = known
  for stretch in fitter.passing(start, ends) {
    route = route_by(stretch, routes)
    if route.is_better_than(best) and accept(stretch) { best = route }
  }

  best
}

fn route_by(first: Stretch, routes: [Route]) -> Route {
  rest = routes[first.end]
  Route { stretch_count: rest.stretch_count + 1, cost: rest.cost + first.cost, first }
}

// Stands for the end of a run, or for a route that hasn't been found.
fn no_route(stretch_count: Int) -> Route {
  Route { stretch_count, cost: 0.0, first: Stretch { start: 0, end: 0, handles: none, cost: 0.0 } }
}

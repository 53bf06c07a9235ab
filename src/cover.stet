// Chooses the fewest passing stretches that cover an outline. The nodes that have to be kept cut it
// into runs. Each run's cover is a shortest path, which is worked out from its last node backward.

import ./batch { lane_count }
import ./candidates { Fitter, Stretch }
import ./finishing
import ./horizon

// A way from a node to the end of its run.
data Route { stretch_count: Int, cost: F64, first: Stretch }

fn Route.is_better_than(self, other: Route) -> Bool {
  @stretch_count < other.stretch_count
    or (@stretch_count == other.stretch_count and @cost < other.cost)
}

// Each stretch moves forward from where the one before it ended, from node 0 to node `last`.
pub spec fn are_in_order(stretches: [Stretch], last: Int) -> Bool {
  (if stretches.is_empty() { last == 0 } else { stretches[stretches.size - 1].end == last })
    and every i in 0..stretches.size {
      stretches[i].start < stretches[i].end <= last
        and stretches[i].start == if i == 0 { 0 } else { stretches[i - 1].end }
    }
}

spec fn Route.leads_on(self, start: Int, last: Int) -> Bool {
  @first.start == start and start < @first.end <= last
}

spec fn is_a_choice(route: Route, known: Route, start: Int, ends: [Size]) -> Bool {
  identical(route, known) or (route.first.start == start and ends.has(route.first.end))
}

// Returns the stretches in order. None of them passes over a node that `must_keep` marks, and a
// fitted one is only used if `accept` agrees.
pub fn fewest(
  fitter: Fitter,
  must_keep: [Bool],
  accept: pure fn(Stretch) -> Bool,
) -> List<Stretch> {
  tested claim are_in_order(result, must_keep.size)
  tested claim every node in 0..must_keep.size {
    if node == 0 or must_keep[node] { result.any(stretch => stretch.start == node) }
  }

  count = must_keep.size
  var routes = List.filled(count + 1, no_route(0)), stretches = List<Stretch>(), at = 0
  for last in 1..count + 1 {
    if last < count and not must_keep[last] { continue }
    search_run(fitter, at, last, edit routes, accept)
    spec first = at
    while at < last {
      decreases last - at
      invariant first <= at <= last and are_in_order(stretches, at)
      invariant every node in 0..last {
        if node != at and (node == 0 or must_keep[node]) {
          stretches.any(stretch => stretch.start == node)
        }
      }

      stretches.push(routes[at].first)
      at = routes[at].first.end
    }
  }

  stretches
}

// Finds the best route from one kept node to the next. Other nodes between them get a route too,
// which is the best one if that could matter.
fn search_run(
  fitter: Fitter,
  first: Size,
  last: Size,
  edit routes: [Route],
  accept: pure fn(Stretch) -> Bool,
) {
  require first < last < routes.size
  tested claim routes[first].leads_on(first, last)

  routes[last] = no_route(0)
  horizons = horizon.for_reviews(fitter.samples, first, last, fitter.allowed_error)
  if horizons.all(each => each == last) {
    for stretch in finishing.find(fitter, first, first + 1, last, accept).flatten() {
      routes[first] = route_by(stretch, routes)
      return
    }
  }

  in_sight =
    max(first + 1, last - 1 - horizon.review_interval * horizons.count(each => each == last))
  for stretches in finishing.find(fitter, in_sight, last, last, accept) {
    for stretch in stretches { routes[stretch.start] = route_by(stretch, routes) }
  }

  // Where a fitted stretch from `start` may end, with the fewest stretches left to go first.
  var ends = List<Size>()
  var opening = no_route(last - first + 1), farthest = last
  for start in reverse first + 1..last {
    invariant every end in ends { start < end <= last }
    invariant every node in start..last { routes[node].leads_on(node, last) }

    if (last - start) % horizon.review_interval == 2 {
      farthest = horizons[(last - start) / horizon.review_interval]
      ends.retain(end => end <= farthest)
      opening = improved(opening, fitter, first, ends, routes, accept)
    }

    // Once `first` has a route, a stretch is no use to a later node unless that node would need
    // fewer stretches than the route has. If one curve spans the run, that rules out everything.
    useful = ends.partition_point(end => routes[end].stretch_count + 1 < opening.stretch_count)
    own = route_by(fitter.own_edge(start), routes)
    is_tried = start >= in_sight and finishing.tries(fitter, start, last)
    if useful == 0 or routes[start].stretch_count != 1 {
      rivals = if is_tried and useful == 1 { 0 } else { useful }
      routes[start] = improved(own, fitter, start, ends[..rivals], routes, accept)
    }

    left = routes[start + 1].stretch_count
    ends.insert(ends.partition_point(end => routes[end].stretch_count <= left), start + 1)
  }

  own = route_by(fitter.own_edge(first), routes)
  routes[first] = improved(own, fitter, first, ends, routes, accept)
}

// Returns the best of `known` and the routes that begin with a stretch from `start` to one of
// `ends`.
//
// Most candidates fail, and most of the rest wouldn't be chosen. So they are probed in order of
// promise, and only the best of those that survive get a full fit.
fn improved(
  known: Route,
  fitter: Fitter,
  start: Size,
  ends: [Size],
  routes: [Route],
  accept: pure fn(Stretch) -> Bool,
) -> Route {
  tested claim is_a_choice(result, known, start, ends)

  var best = known, prospects = List<Prospect>(), probed = 0, fan = fitter.fan(start)
  while probed < ends.size and routes[ends[probed]].stretch_count < best.stretch_count {
    // Ends that leave as many stretches are probed together, so that their costs can be compared.
    left = routes[ends[probed]].stretch_count
    prospects.clear()
    while probed < ends.size and routes[ends[probed]].stretch_count == left {
      some_ends = ends[probed..].first_items(lane_count)
      fan.probe(some_ends, (k, cost) => {
        rest = routes[some_ends[k]]
        prospects.push(Prospect {
          stretch_count: rest.stretch_count + 1,
          cost: rest.cost + cost,
          end: some_ends[k],
        })
      })

      probed += some_ends.size
    }

    for at in 0..prospects.size by lane_count {
      bring_best_forward(edit prospects[at..])
      rivals = prospects[at..].first_items(lane_count)
      if not best.may_lose_to(rivals[0]) { break }
      for stretch in fan.passing(rivals.map(rival => rival.end)) {
        route = route_by(stretch, routes)
        if route.is_better_than(best) and accept(stretch) { best = route }
      }

      // The remaining prospects could at most tie, and their probes showed higher costs.
      if best.stretch_count <= rivals[rivals.size - 1].stretch_count { break }
    }
  }

  best
}

// A route whose first stretch has only been probed.
data Prospect { stretch_count: Int, cost: F64, end: Size }

fn Prospect.goes_before(self, other: Prospect) -> Bool {
  if @stretch_count != other.stretch_count { return @stretch_count < other.stretch_count }
  if @cost != other.cost { @cost < other.cost } else { @end > other.end }
}

fn Route.may_lose_to(self, prospect: Prospect) -> Bool {
  prospect.stretch_count < @stretch_count
    or (prospect.stretch_count == @stretch_count and prospect.cost < @cost)
}

// Sorts a batch of the best prospects to the front. The rest are seldom needed.
fn bring_best_forward(edit prospects: [Prospect]) {
  for i in 1..prospects.size {
    prospect = prospects[i]
    var at = min(i, lane_count)
    if not prospect.goes_before(prospects[at - 1]) { continue }
    prospects[i] = prospects[at - 1]
    at -= 1
    while at > 0 and prospect.goes_before(prospects[at - 1]) {
      prospects[at] = prospects[at - 1]
      at -= 1
    }

    prospects[at] = prospect
  }
}

fn route_by(first: Stretch, routes: [Route]) -> Route {
  rest = routes[first.end]
  Route { stretch_count: rest.stretch_count + 1, cost: rest.cost + first.cost, first }
}

// Stands for the end of a run, or for a route that hasn't been found.
fn no_route(stretch_count: Int) -> Route {
  Route { stretch_count, cost: 0.0, first: Stretch { start: 0, end: 0, handles: none, cost: 0.0 } }
}

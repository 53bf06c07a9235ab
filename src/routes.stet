// Keeps the routes that have been found from a run's nodes to its end.

import ./candidates { Stretch }
import ./fitting/fitter { Fitter }

// What it takes to get to the end of a run. Fewer stretches are better, and then a lower cost.
pub data Score { stretch_count: Int, cost: F64 }

pub const at_end = Score { stretch_count: 0, cost: 0.0 }

pub fn Score.loses_to(self, stretch_count: Int, cost: F64) -> Bool {
  stretch_count < @stretch_count or (stretch_count == @stretch_count and cost < @cost)
}

// Returns the route that takes one stretch to a node with this score.
pub fn Score.after(self, first: Stretch) -> Route {
  Route { stretch_count: @stretch_count + 1, cost: @cost + first.cost, first }
}

// A way from a node to the end of its run.
pub data Route { stretch_count: Int, cost: F64, first: Stretch }

pub fn Route.score(self) -> Score { Score { stretch_count: @stretch_count, cost: @cost } }

// The route moves on from `node` by a usable stretch, and doesn't pass `last`.
pub spec fn Route.leads_on(self, node: Int, last: Int, fitter: Fitter) -> Bool {
  @first.start == node
    and @first.end <= last
    and @first.is_usable(fitter)
    and 1 <= @stretch_count <= last - node
    and @cost >= 0.0
}

// The last node of the run has no place in `found`, since it needs no route.
pub data Routes { first: Size, found: List<Route?> }

pub fn Routes.new(first: Size, last: Size) -> Routes {
  Routes { first, found: List.filled(last - first, none) }
}

pub fn Routes.last(self) -> Int { @first + @found.size }

pub fn Routes.from(self, node: Size) -> Route? { @found[node - @first] }

pub fn Routes.put(edit self, node: Size, route: Route) { @found[node - @first] = route }

pub spec fn Routes.has_score(self, node: Int) -> Bool {
  node == @last() or (@first <= node < @last() and @found[node - @first] is not none)
}

pub fn Routes.score_at(self, node: Size) -> Score {
  proved require @has_score(node)

  if node == @last() { return at_end }
  (@from(node) else panic("it has a score")).score()
}

// No route has more stretches than there are edges left, or a cost that can't be ranked.
pub spec fn Routes.are_short(self) -> Bool {
  every i in 0..@found.size {
    if @found[i] is some(route) {
      0 <= route.stretch_count <= @found.size - i and route.cost >= 0.0
    }
  }
}

// Each route leads on from its node.
pub spec fn Routes.are_sound(self, first: Int, last: Int, fitter: Fitter) -> Bool {
  @first == first and @last() == last and every i in 0..@found.size {
    if @found[i] is some(route) { route.leads_on(first + i, last, fitter) }
  }
}

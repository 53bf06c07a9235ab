// Looks for the best route from one node. Many nodes are searched at once, so the routes that a
// search needs may not be known yet. It goes as far as the known ones take it, and carries on from
// there when it's called again. So it makes the same fits as it would if it had known them all.

import ./fitting/batch { lane_count }
import ./fitting/fan { Fan }
import ./fitting/fitter { Fitter }
import ./geometry { Outline }
import ./prospects { Prospect, Prospects }
import ./routes { Route, Routes, Score }

// More stretches than any route has.
pub const too_many = 1 << 60

// Some searches take dozens of full fits. They pause, so that the other cores don't wait for them.
const fits_per_turn = 3

// A node where a stretch may end, and how many stretches are left to go from there.
pub data End { stretch_count: Int, node: Size }

// Ends are tried in this order: the fewest stretches left to go, and then the farthest.
pub fn End.goes_before(self, other: End) -> Bool {
  @stretch_count < other.stretch_count
    or (@stretch_count == other.stretch_count and @node > other.node)
}

pub spec fn are_ranked(ends: [End]) -> Bool {
  every i in 0..ends.size {
    every later in i + 1..ends.size { not ends[later].goes_before(ends[i]) }
  }
}

// What is known so far.
pub data View {
  routes: read Routes,  // Only the ends' routes are ready.
  ends: [End],          // They are in order, and no other end will turn up among them.
  least_beyond: Int,    // The fewest stretches that an end after those could leave.
  own: Route?,          // The route that begins with the node's own edge.
  least_own: Int,       // The fewest stretches that it could have.
}

// The last node of the run.
pub spec fn View.last(self) -> Int { @routes.last() }

// It's a view of a run that includes `start`.
pub spec fn View.is_sound(self, start: Size, outline: Outline) -> Bool {
  @routes.first <= start < @last() <= outline.nodes.size
    and @routes.are_short()
    and are_ranked(@ends)
    and @ends.all(end => end.stretch_count < too_many and @routes.has_score(end.node))
    and @least_beyond <= too_many
}

// The search has nothing to wait for.
pub spec fn View.is_complete_for(self, search: Search) -> Bool {
  @least_beyond == too_many and (not search.needs_own or @own is not none)
}

// How many stretches are left to go from the end at an index, or at least, if that isn't known yet.
fn View.left_at(self, at: Int) -> Int { @ends.get(at)?.stretch_count else @least_beyond }

pub type Search {
  pub readonly start: Size,
  pub readonly nearest: Size,  // The ends from this node to `farthest` are tried.
  pub readonly farthest: Size,
  // If not, an end that a probe rules out is ranked last, and is fitted if it could save a stretch.
  trusts_probes: Bool,
  pub readonly best: Route? = none,
  pub readonly count_to_beat: Int = too_many,  // Only a route with fewer stretches is of use.
  pub readonly is_done: Bool = false,
  // The fewest stretches that a route with a fitted stretch could turn out to have.
  pub readonly least: Int = 1,
  pub readonly has_fitted: Bool = false,
  pub readonly needs_own: Bool = true,  // It has yet to weigh the route by its node's own edge.
  pub readonly last_probed: End = End { stretch_count: -1, node: 0 },
  // Ends that leave as many stretches are probed together, so that their costs can be compared.
  // While that goes on, this is how many they leave.
  group: Int = -1,
  pub readonly prospects: Prospects = Prospects.new(),
  last_rival_count: Int = 0,  // The stretches in the route of the last prospect that was fitted.
}

// It only tries ends within the run, and it isn't done until it has a route or a count to beat.
pub spec fn Search.is_sound(self, routes: Routes) -> Bool {
  @start + 2 <= @nearest
    and @farthest <= routes.last()
    and @prospects.end_within(@nearest, @farthest, routes)
    and @group < too_many
    and @to_beat().stretch_count <= too_many
    and (@to_beat().stretch_count < too_many or (@needs_own and not @is_done))
}

// It has probed more ends, or has fewer prospects left from the same ones.
pub spec fn Search.is_ahead_of(self, earlier: Search) -> Bool {
  earlier.last_probed.goes_before(@last_probed)
    or (@last_probed == earlier.last_probed and @prospects.size() < earlier.prospects.size())
}

spec fn Search.is_not_behind(self, earlier: Search) -> Bool {
  earlier.last_probed.goes_before(@last_probed)
    or (@last_probed == earlier.last_probed and @prospects.size() <= earlier.prospects.size())
}

pub fn Search.new(
  start: Size,
  nearest: Size,
  farthest: Size,
  trusts_probes: Bool = true,
) -> Search {
  Search { start, nearest, farthest, trusts_probes }
}

// Returns a search that only wants a route with fewer stretches than some number. It leaves out the
// node's own edge, and may end with no route.
pub fn Search.for_shorter(
  start: Size,
  nearest: Size,
  farthest: Size,
  count_to_beat: Int,
) -> Search {
  Search { start, nearest, farthest, trusts_probes: true, count_to_beat, needs_own: false }
}

// No cost is below 0, so a route can't beat a count by tying with it.
fn Search.to_beat(self) -> Score {
  if @best is some(route) {
    route.score()
  } else {
    Score { stretch_count: @count_to_beat, cost: 0.0 }
  }
}

// The own edge wins a tie, so it makes no difference how late it's known.
fn Search.weigh_own(edit self, own: Route) {
  rival = @to_beat()
  if not own.score().loses_to(rival.stretch_count, rival.cost) { @best = own }
  @needs_own = false
}

// Its best route leads on from its node, if it has one.
pub spec fn Search.leads_on(self, last: Int, fitter: Fitter) -> Bool {
  if @best is some(route) { route.leads_on(@start, last, fitter) }
}

// Most candidates fail, and most of the rest wouldn't be chosen. So they are probed in order of
// promise, and only the best of those that survive get a full fit.
pub fn Search.advance(edit self, fitter: Fitter, view: View) {
  proved require @is_sound(view.routes) and view.is_sound(@start, fitter.outline)
  proved require match view.own {
    some(own) => own.leads_on(@start, view.last(), fitter)
    none => not @needs_own or view.least_own <= too_many
  }

  claim @is_sound(view.routes) and (not @needs_own or old @needs_own)
  claim identical(@best, old @best) or @leads_on(view.last(), fitter)
  claim never panics except ["deep recursion"]
  claim terminates
  claim if view.is_complete_for(old self) { @is_done or @is_ahead_of(old self) }

  if @needs_own and view.own is some(own) { @weigh_own(own) }

  // A route with fewer stretches than this beats the own edge, whatever that turns out to take.
  sure = if @needs_own { view.least_own } else { too_many + 1 }
  var fan = Fan.new(fitter, @start), fits_left = fits_per_turn
  var at = view.ends.partition_point(end => not @last_probed.goes_before(end))
  loop {
    decreases (
      view.ends.size - at,
      fits_left,
      Int(not @prospects.is_empty()),
      Int(view.left_at(at) > @group),
    )
    invariant every i in at..view.ends.size { (old @last_probed).goes_before(view.ends[i]) }
    invariant @is_not_behind(old self) and (fits_left == fits_per_turn or @is_ahead_of(old self))
    invariant @is_sound(view.routes)

    while at < view.ends.size and not @may_end_at(view.ends[at]) { at += 1 }
    (left, to_beat) = (view.left_at(at), @to_beat())
    @least = min(to_beat.stretch_count, left + 1)
    if left <= @group {
      if not @probe_batch(edit fan, view, edit at) { return }
    } else if @prospects.best() is some(leader) {
      @group = -1
      @least = min(@least, leader.stretch_count)

      // Once the best route is as short as the last rival's, the remaining prospects could at most
      // tie, and their probes showed higher costs.
      is_settled = to_beat.stretch_count <= @last_rival_count
      if is_settled or not to_beat.loses_to(leader.stretch_count, leader.cost) {
        @prospects = Prospects.new()
      } else if leader.stretch_count < sure and fits_left > 0 {
        @fit_rivals(edit fan, view)
        fits_left -= 1
        @has_fitted = true
      } else {
        return
      }
    } else if to_beat.loses_to(left + 1, 0.0) {
      if at == view.ends.size or left + 1 >= sure { return }
      (@group, @last_rival_count) = (left, 0)
    } else {
      @is_done = to_beat.stretch_count < sure
      return
    }
  }
}

fn Search.may_end_at(self, end: End) -> Bool { @nearest <= end.node <= @farthest }

// Probes the next batch of ends, or returns false if those aren't all known yet.
fn Search.probe_batch(edit self, edit fan: Fan, view: View, edit at: Int) -> Bool {
  proved require @is_sound(view.routes) and view.is_sound(@start, fan.fitter.outline)
  proved require fan.start == @start and 0 <= at <= view.ends.size
  proved require if at < view.ends.size {
    @may_end_at(view.ends[at])
  } else {
    view.least_beyond < too_many
  }

  claim never panics
  claim @is_sound(view.routes)
  claim terminates
  claim result or view.least_beyond < too_many
  claim if result {
    old at < at <= view.ends.size and view.ends[old at..at].has(@last_probed)
  }

  var nodes = [Size(0); lane_count], count = 0, last_end = @last_probed
  while count < lane_count and at < view.ends.size {
    invariant 0 <= count <= lane_count and (count > 0 or at == old at)
    invariant every k in 0..count {
      @nearest <= nodes[k] <= @farthest and view.routes.has_score(nodes[k])
    }

    invariant old at <= at
      and (count == 0 or (at <= view.ends.size and view.ends[old at..at].has(last_end)))

    nodes[count] = view.ends[at].node
    if @may_end_at(view.ends[at]) { (last_end, count) = (view.ends[at], count + 1) }
    at += 1
  }

  if count < lane_count and view.least_beyond < too_many { return false }
  costs = fan.probe(nodes[..count])
  for k, end in nodes[..count] {
    invariant @is_sound(view.routes)

    if costs[k] is none and (@trusts_probes or fan.fitter.is_too_long(@start, end)) { continue }
    cost = costs[k] else F64.infinity()
    rest = view.routes.score_at(end)
    @prospects.add(Prospect { stretch_count: rest.stretch_count + 1, cost: rest.cost + cost, end })
  }

  @last_probed = last_end
  true
}

// Gives a full fit to the best batch of prospects, and drops them.
fn Search.fit_rivals(edit self, edit fan: Fan, view: View) {
  proved require @is_sound(view.routes) and view.is_sound(@start, fan.fitter.outline)
  proved require fan.start == @start and not @prospects.is_empty()
  claim never panics except ["deep recursion"]
  claim @is_sound(view.routes)
  claim identical(@best, old @best) or @leads_on(view.last(), fan.fitter)
  claim terminates
  claim @prospects.size() < (old @prospects).size()

  var ends = [Size(0); lane_count], count = 0
  while count < lane_count and @prospects.take_best() is some(rival) {
    invariant @is_sound(view.routes)
    invariant every k in 0..count {
      @nearest <= ends[k] <= @farthest and view.routes.has_score(ends[k])
    }

    invariant @prospects.size() == (old @prospects).size() - count

    (ends[count], @last_rival_count) = (rival.end, rival.stretch_count)
    count += 1
  }

  for stretch in fan.passing(ends[..count]) {
    route = view.routes.score_at(stretch.end).after(stretch)
    if @to_beat().loses_to(route.stretch_count, route.cost) and fan.fitter.accepts(stretch) {
      @best = route
    }
  }
}

// Chooses the fewest passing stretches that cover an outline. The nodes that have to be kept cut it
// into runs. Each run's cover is a shortest path, which is worked out from its last node backward.
//
// Every so often, a review looks for a route from the run's first node, which can rule out work.
// Many searches and reviews are under way at once, but each sees just what it would if they were
// done one after another. So the answer doesn't depend on the number of cores.

part proofs/cover

import parallel
import ./candidates { Stretch, side_line }
import ./finishing
import ./fitting/fitter { Fitter }
import ./fitting/verdicts { own_edge }
import ./horizon
import ./reviews { Schedule }
import ./routes { Route, Routes, at_end }
import ./search { End, Search, View, are_ranked, too_many }

// How many searches may be under way. More would keep the cores busier, but waste more work when a
// review makes them start again.
const most_searches = 64

// With fewer ends than this, a search is too short to be worth handing to another core.
const least_ends_to_share = 32

// Each stretch moves forward from where the one before it ended, from node `first` to node `last`.
pub spec fn are_in_order(stretches: [Stretch], first: Int, last: Int) -> Bool {
  (if stretches.is_empty() { last == first } else { stretches[stretches.size - 1].end == last })
    and every i in 0..stretches.size {
      first <= stretches[i].start < stretches[i].end <= last
        and stretches[i].start == if i == 0 { first } else { stretches[i - 1].end }
    }
}

// Both nodes have to be kept, and none between them does.
pub spec fn is_run(first: Int, last: Int, must_keep: [Bool]) -> Bool {
  0 <= first < last <= must_keep.size
    and (first == 0 or must_keep[first])
    and (last == must_keep.size or must_keep[last])
    and every node in first + 1..last { not must_keep[node] }
}

// A run is all on a side or not at all, and the fitter accepts its line if it needs one.
pub spec fn suits_sides(fitter: Fitter, first: Int, last: Int) -> Bool {
  0 <= first < last <= fitter.is_on_side.size
    and (every edge in first..last { fitter.is_on_side[edge] == fitter.is_on_side[first] })
    and if fitter.is_on_side[first] and last > first + 1 { fitter.accepts(side_line(first, last)) }
}

pub spec fn all_suit_sides(fitter: Fitter, must_keep: [Bool]) -> Bool {
  every first in 0..must_keep.size {
    every last in first + 1..must_keep.size + 1 {
      if is_run(first, last, must_keep) { suits_sides(fitter, first, last) }
    }
  }
}

// A stretch on a side starts at a kept node, and is a line unless it's a single edge.
pub spec fn keeps_sides(stretch: Stretch, is_on_side: [Bool], must_keep: [Bool]) -> Bool {
  stretch.start < is_on_side.size == must_keep.size
    and if is_on_side[stretch.start] {
      (stretch.start == 0 or must_keep[stretch.start])
        and (stretch.end == stretch.start + 1 or stretch.handles is none)
    }
}

// Returns the stretches in order. None of them passes over a node that `must_keep` marks, and a
// fitted one is only used if the fitter accepts it. A run that is on a side takes just one.
pub fn fewest(fitter: Fitter, must_keep: [Bool]) -> List<Stretch> {
  proved require must_keep.size == fitter.outline.nodes.size and all_suit_sides(fitter, must_keep)
  claim never panics except ["deep recursion"]
  claim terminates
  claim are_in_order(result, 0, must_keep.size)
  claim every stretch in result { stretch.is_usable(fitter) }
  claim every stretch in result { keeps_sides(stretch, fitter.is_on_side, must_keep) }
  claim every node in 0..must_keep.size {
    if node == 0 or must_keep[node] { result.any(stretch => stretch.start == node) }
  }

  spans = spans_of(must_keep)
  runs = parallel.map(spans, span => cover_run(fitter, span.first, span.last))
  var stretches = List<Stretch>()
  for i, run in runs {
    spec at = if i == 0 { 0 } else { spans[i - 1].last }

    invariant are_in_order(stretches, 0, at)
    invariant every node in 0..at {
      if node == 0 or must_keep[node] { stretches.any(stretch => stretch.start == node) }
    }

    stretches.extend(run)
  }

  stretches
}

// The nodes from one that has to be kept to the next.
data Span { first: Size, last: Size }

spec fn are_spans_up_to(spans: [Span], last: Int, must_keep: [Bool]) -> Bool {
  last <= must_keep.size
    and last == (if spans.is_empty() { 0 } else { spans[spans.size - 1].last })
    and every i in 0..spans.size {
      spans[i].first == (if i == 0 { 0 } else { spans[i - 1].last })
        and spans[i].first < spans[i].last <= last
        and is_run(spans[i].first, spans[i].last, must_keep)
    }
}

fn spans_of(must_keep: [Bool]) -> List<Span> {
  claim never panics
  claim terminates
  claim are_spans_up_to(result, must_keep.size, must_keep)

  var spans = List<Span>(), first: Size = 0
  for last in 1..must_keep.size + 1 {
    if last < must_keep.size and not must_keep[last] { continue }
    spans.push(Span { first, last })
    first = last
  }

  spans
}

// Returns the best stretches from one kept node to the next.
fn cover_run(fitter: Fitter, first: Size, last: Size) -> List<Stretch> {
  require first < last
  proved require last <= fitter.outline.nodes.size and suits_sides(fitter, first, last)
  claim never panics except ["deep recursion"]
  claim terminates
  claim are_in_order(result, first, last)
  claim every stretch in result { stretch.is_usable(fitter) }
  claim if fitter.is_on_side[first] {
    result.size == 1 and (last == first + 1 or result[0].handles is none)
  }

  if last == first + 1 { return [own_edge(fitter, first)] }
  if fitter.is_on_side[first] { return [side_line(first, last)] }
  horizons = horizon.for_reviews(fitter.samples, first, last, fitter.allowed_error)
  if horizons.all(each => each == last) {
    whole = finishing.find(fitter, first, first + 1, last)
    if whole.first() is some(stretch) { return [stretch] }
  }

  var run = Run.new(fitter, first, last, horizons)
  while run.next >= first or not run.tasks.is_empty() {
    // A restart needs a shorter opening, and the task at the front never waits for another.
    spec front = run.front_work()

    decreases (run.opening_count(), run.next + 1 - first, run.tasks.size, front.0, front.1, front.2)

    // Each of the four steps relies on this, and the last of them leaves it so.
    invariant run.is_sound() and are_recorded_if_done(run.tasks)

    run.add_tasks()
    run.advance_tasks()
    run.record_tasks()
    run.retire_tasks()
  }

  // The last search misses a review's route if that has since gone beyond the horizon. The other
  // nodes were only searched for routes that could beat it, so nothing else would come close.
  if run.opening is some(route) and route.stretch_count < run.routes.score_at(first).stretch_count {
    run.routes.put(first, route)
  }

  var stretches = List<Stretch>(), at = first
  while at < last {
    decreases last - at
    invariant first <= at <= last and are_in_order(stretches, first, at)

    stretch = (run.routes.from(at) else panic("each node has been searched")).first
    stretches.push(stretch)
    at = stretch.end
  }

  stretches
}

type Run {
  fitter: read Fitter,
  first: Size,
  last: Size,
  horizons: List<Size>,  // For each review.
  // For each node, a route that is the best one if that could matter.
  routes: Routes,
  // The nodes that have been searched, apart from those that are beyond the horizon.
  ends: List<End>,
  // The shortest route that a review has found for `first`. A stretch is no use to a later node
  // unless that node would need fewer stretches.
  opening: Route? = none,
  reviewed: Size,  // The node whose review found that.
  // A review has come close to finding the first route, so little should be staked on the next one.
  is_close: Bool = false,
  tasks: List<Task> = [],  // They are in the order that one core would do them in.
  next: Int,               // The node that is next to get a task.
}

// A review searches from `first`, among the ends that `node` has. Any other task searches from
// `node` itself.
data Task { node: Size, is_review: Bool, search: Search, is_recorded: Bool = false }

fn Run.new(fitter: Fitter, first: Size, last: Size, take horizons: List<Size>) -> Run {
  proved require first < last <= fitter.outline.nodes.size and are_horizons(horizons, first, last)
  claim never panics except ["deep recursion"]
  claim terminates
  claim result.is_sound() and result.first == first and result.last == last
  claim identical(result.fitter, fitter) and result.tasks.is_empty()

  // The end of the run is within the horizon until the first review whose horizon falls short.
  short = Schedule { first, last }.node_of(horizons.count(each => each == last))
  in_sight = max(first, short) + 1
  var routes = Routes.new(first, last)
  for stretch in finishing.find(fitter, in_sight, last, last) {
    routes.put(stretch.start, at_end.after(stretch))
  }

  ends: List<End> = [End { stretch_count: 0, node: last }]
  Run { fitter, first, last, horizons, routes, ends, next: last - 1, reviewed: last }
}

// Counts the opening's stretches. Until there is one, this is more than any route could have.
fn Run.opening_count(self) -> Int { @opening?.stretch_count else (@last - @first + 1) }

fn Run.schedule(self) -> Schedule { Schedule { first: @first, last: @last } }

// Returns the last node that a stretch from this one could reach, as far as the reviews know.
fn Run.farthest_from(self, node: Size) -> Size {
  if @schedule().latest_at(node) is some(review) { @horizons[review] } else { @last }
}

fn Run.add_tasks(edit self) {
  proved require @is_sound() and are_recorded_if_done(@tasks)
  claim @is_sound() and are_recorded_if_done(@tasks)
  claim never panics
  claim terminates
  claim @next < old @next or (@next == old @next and identical(@tasks, old @tasks))
  claim if (old @tasks).is_empty() and old @next >= @first { @next < old @next }

  var room = if @ends.size < least_ends_to_share { 1 } else { most_searches }
  room -= @tasks.count(task => not task.search.is_done)
  while room > 0 and @next >= @first {
    invariant @next < old @next
      or (@next == old @next
        and identical(@tasks, old @tasks)
        and (room > 0 or not @tasks.is_empty()))
    invariant @is_sound()

    node = Size(@next)
    if @schedule().has_review_at(node) and node < @reviewed {
      if @is_close and @tasks.any(task => task.is_review) { return }
      @add_review(node)
      room -= 1
    }

    if @add_node(node) { room -= 1 }
    @next -= 1
  }
}

fn Run.add_review(edit self, node: Size) {
  search = Search.for_shorter(@first, node + 2, @farthest_from(node), @opening_count())
  @tasks.push(Task { node, is_review: true, search })
}

// Returns whether the node needs a task.
fn Run.add_node(edit self, node: Size) -> Bool {
  if @routes.from(node) is some(route) and route.stretch_count == 1 and @opening_count() > 1 {
    @record(node, route)
    return false
  }

  // If only the end of the run is of use, and that stretch has been refused, no end is left to try.
  is_refused = node > @first and @opening_count() <= 2 and finishing.tries(@fitter, node, @last)
  nearest = if is_refused { @last + 1 } else { node + 2 }

  // A probe errs most at a corner, and one node of a run can afford to fit all that it rules out.
  search = Search.new(node, nearest, @farthest_from(node), trusts_probes: node > @first)
  @tasks.push(Task { node, is_review: false, search })
  true
}

fn Run.record(edit self, node: Size, route: Route) {
  @routes.put(node, route)
  end = End { stretch_count: route.stretch_count, node }
  @ends.insert(@ends.partition_point(each => each.goes_before(end)), end)
}

// What a task may rely on, while the searches of later nodes are still under way.
data Outlook {
  unsure: End,  // None of those nodes will go before this one in the order of ends.
  own: Route?,
  least_own: Int,
}

fn Run.outlooks(self) -> List<Outlook> {
  proved require @is_sound() and are_recorded_if_done(@tasks)
  claim never panics
  claim terminates
  claim result.size == @tasks.size
  claim every i in 0..result.size { result[i].suits(@tasks[i], @last, @fitter) }
  claim if @tasks.first() is some(front) { result[0].is_complete_for(front) }

  // `latest` is the earliest place in the order of ends that the last unfinished node could take.
  var outlooks = List<Outlook>(), unsure = End { stretch_count: too_many, node: 0 }
  var latest = unsure
  for at, task in @tasks {
    invariant if at == 0 {
      latest.node == 0 and unsure == latest and unsure.stretch_count == too_many
    } else {
      outlooks[0].is_complete_for(@tasks[0])
    }

    invariant outlooks.size == at
      and (latest.node == 0 or latest.stretch_count <= @last - latest.node)
    invariant every i in 0..at {
      if @tasks[i].is_unfinished() {
        latest.node <= @tasks[i].node
          and any j in 0..at { @tasks[j].is_unfinished() and @tasks[j].node == latest.node }
      }
    }

    invariant every i in 0..at { outlooks[i].suits(@tasks[i], @last, @fitter) }

    // A stretch never ends at the very next node, so that one only matters to the own edge.
    is_next_unsure = latest.node == task.node + 1
    if not is_next_unsure and latest.goes_before(unsure) { unsure = latest }
    var outlook = Outlook { unsure, own: none, least_own: latest.stretch_count + 1 }
    if not task.is_review and not task.search.is_done {
      if not is_next_unsure {
        own = @routes.score_at(task.node + 1).after(own_edge(@fitter, task.node))
        outlook = Outlook { unsure, own, least_own: own.stretch_count }
      }

      if latest.goes_before(unsure) { unsure = latest }
      latest = End { stretch_count: min(task.search.least, outlook.least_own), node: task.node }
    }

    outlooks.push(outlook)
  }

  outlooks
}

fn Run.advance_tasks(edit self) {
  proved require @is_sound() and are_recorded_if_done(@tasks)
  claim @is_sound()
  claim never panics except ["deep recursion"]
  claim terminates
  claim @tasks.size == (old @tasks).size
  claim if @tasks.first() is some(front) {
    front.search.is_done or front.search.is_ahead_of((old @tasks)[0].search)
  }

  outlooks = @outlooks()
  fitter = @fitter
  routes = @routes
  (ends, first, opening) = (@ends[..], @first, @opening_count())
  @tasks.parallel_each((i, edit task) => {
    if task.search.is_done { return }
    useless = if task.is_review or task.node == first { too_many } else { opening - 1 }
    task.search.advance(fitter, view_of(routes, ends, outlooks[i], useless))
  })
}

fn Run.record_tasks(edit self) {
  proved require @is_sound()
  claim @is_sound()
  claim never panics
  claim terminates
  claim are_recorded_if_done(@tasks)
  claim @tasks.size == (old @tasks).size
  claim every i in 0..@tasks.size { identical(@tasks[i].search, (old @tasks)[i].search) }

  for i in 0..@tasks.size {
    if @tasks[i].search.is_done and not @tasks[i].is_review and not @tasks[i].is_recorded {
      @tasks[i].is_recorded = true
      @record(@tasks[i].node, @tasks[i].search.best else panic("a node has its own edge"))
    }
  }
}

// Leaves out the ends that have `useless` stretches left to go, or more.
fn view_of(routes: Routes, ends: [End], outlook: Outlook, useless: Int) -> View {
  known =
    ends.partition_point(end => end.stretch_count < useless and end.goes_before(outlook.unsure))
  least_beyond = outlook.unsure.stretch_count
  View {
    routes,
    ends: ends[..known],
    least_beyond: if least_beyond < useless { least_beyond } else { too_many },
    own: outlook.own,
    least_own: outlook.least_own,
  }
}

// Drops the tasks at the front that are done. The tasks after a review assume that it finds
// nothing, so they have to start again if it does.
fn Run.retire_tasks(edit self) {
  proved require @is_sound()
  proved require are_recorded_if_done(@tasks)
  claim @is_sound() and are_recorded_if_done(@tasks)
  claim never panics
  claim terminates
  claim @opening_count() < (old self).opening_count()
    or (identical(@opening, old @opening)
      and @next == old @next
      and if (old @tasks).first() is some(front) and front.search.is_done {
        @tasks.size < (old @tasks).size
      } else {
        identical(@tasks, old @tasks)
      })

  var count = 0
  while count < @tasks.size and @tasks[count].search.is_done {
    (node, found) = (@tasks[count].node, @tasks[count].search.best)
    if @tasks[count].is_review and found is some(route) and route.stretch_count < @opening_count() {
      @opening = route
      @is_close = false
      @tasks.clear()
      @ends.retain(end => end.node > node)
      (@next, @reviewed) = (node, node)
      return
    }

    if @tasks[count].is_review {
      @is_close = @opening is none and @tasks[count].search.has_fitted
      farthest = @tasks[count].search.farthest
      @ends.retain(end => end.node <= farthest)
    }

    count += 1
  }

  @tasks.remove_range(0, count)
}

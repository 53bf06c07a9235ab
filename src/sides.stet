// Chooses an outline's sides from among its straight edges, the longest first.
//
// Each node has a contender: a side from there that ranks at least as high as any that it really
// has. Only the contender that leads is ever looked at more closely, so most never are.

import parallel
import ./fitting/fitter { Fitter }
import ./flaws { Flaws }
import ./geometry { Curve, Outline, Point }
import ./straight { Side, Standard, Straightness, is_sound, node_after, rounding_share }
import ./wedge { Wedge }

// Returns the sides in order of their first nodes.
pub fn find(fitter: Fitter, wanted: Straightness) -> List<Side> {
  claim never panics except ["deep recursion"]
  claim terminates
  claim straight.share_no_edge(result)
  claim every side in result { is_sound(side, fitter, :required) }

  // The plain check is too slow to run on every rival, unless it turns out to be needed.
  found = choose(fitter, Standard { wanted, plain_check: :skipped })
  if found.all(side => straight.passes_check(side, fitter)) {
    found
  } else {
    choose(fitter, Standard { wanted, plain_check: :required })
  }
}

fn choose(fitter: Fitter, standard: Standard) -> List<Side> {
  claim never panics except ["deep recursion"]
  claim terminates
  claim straight.share_no_edge(result)
  claim every side in result { is_sound(side, fitter, standard.plain_check) }

  is_taken = List.filled(fitter.outline.nodes.size, false)
  var chooser = Chooser { fitter, standard, is_taken }
  chooser.take_longest([:level, :upright])
  chooser.take_longest([:any_way])
  chooser.sides.sorted_by(side => side.first)
}

type Chooser {
  fitter: read Fitter,
  standard: Standard,
  is_taken: List<Bool>,  // For each edge.
  sides: List<Side> = [],
}
  claim @is_taken.size == @fitter.outline.nodes.size and straight.share_no_edge(@sides)
  claim every side in @sides { is_sound(side, @fitter, @standard.plain_check) }
  claim every side in @sides {
    every edge in 0..@is_taken.size {
      if side.has_edge(edge) { @is_taken[edge] }
    }
  }

type Heading = level | upright | any_way

fn Heading.allows(self, edge: Curve) -> Bool {
  (start, end) = (edge.start, edge.end)
  (first, second) = (edge.handles?.first else start, edge.handles?.second else start)
  match self {
    :level => start.y == first.y and start.y == second.y and start.y == end.y
    :upright => start.x == first.x and start.x == second.x and start.x == end.x
    :any_way => true
  }
}

// At first it's a guess, which has only a length that no side from its node could beat. Once it has
// been sighted it leads to a node, and once it has been confirmed it's straight.
data Contender {
  first: Size,
  heading: Heading,
  length: F64,
  edge_count: Size,
  most_edges: Size,  // No side from this node can have more.
  is_confirmed: Bool = false,
}

spec fn Contender.is_within(self, fitter: Fitter) -> Bool {
  @first < fitter.outline.nodes.size and @edge_count <= @most_edges < fitter.outline.nodes.size
}

spec fn Contender.is_sighted(self, fitter: Fitter, standard: Standard) -> Bool {
  @is_within(fitter)
    and @edge_count >= 1
    and (not @is_confirmed or is_sound(@side(fitter.outline), fitter, standard.plain_check))
}

// Each closer look leaves a contender with less.
spec fn Contender.work_left(self) -> Int {
  2 * @most_edges + if @is_confirmed { 1 } else { 2 }
}

fn Contender.side(self, outline: Outline) -> Side {
  Side { first: @first, last: node_after(outline, @first, @edge_count) }
}

fn goes_before(a: Contender, b: Contender) -> Bool {
  if a.length != b.length { return a.length > b.length }
  if a.edge_count != b.edge_count { a.edge_count > b.edge_count } else { a.first < b.first }
}

// Takes sides with any of the headings, until the edges that are left have none.
fn Chooser.take_longest(edit self, headings: [Heading]) {
  claim never panics except ["deep recursion"]
  claim terminates

  var guesses = headings.flat_map(heading => @guesses(heading))
  guesses.sort_with(goes_before)
  var sighted = Heap<Contender>(), at = 0, streak = 0
  loop {
    decreases (guesses.size - at, sighted.items().sum(each => each.work_left()))
    invariant 0 <= streak <= at <= guesses.size
    invariant every each in sighted.items() { each.is_sighted(@fitter, @standard) }

    if guesses.get(at) is some(guess) and leads(guess, sighted) {
      // The longer it takes to find a side, the more guesses are shared out among the cores.
      open = guesses[at..].first_items(streak + 1).filter(each => not @is_taken[each.first])
      (at, streak) = (min(at + streak + 1, guesses.size), streak + open.size)
      for contender in @sight_all(open) {
        invariant every each in sighted.items() { each.is_sighted(@fitter, @standard) }

        sighted.push(contender, goes_before)
      }

      continue
    }

    spec work = sighted.items().sum(each => each.work_left())
    leader = sighted.pop(goes_before) else return
    prove sighted.items().sum(each => each.work_left()) == work - leader.work_left()
    var next: Contender? = none
    if not @is_free(leader) {
      next = best_of(@sight(leader, leader.edge_count - 1))
    } else if leader.is_confirmed or @standard.is_met_by(leader.side(@fitter.outline), @fitter) {
      @take_side(leader)
      streak = 0
    } else {
      next = @best_straight(leader)
    }

    if next is some(contender) { sighted.push(contender, goes_before) }
    prove 0 <= sighted.items().sum(each => each.work_left()) < work
  }
}

fn Chooser.sight_all(self, guesses: [Contender]) -> List<Contender> {
  proved require every guess in guesses { guess.is_within(@fitter) }
  claim never panics
  claim terminates
  claim every each in result { each.is_sighted(@fitter, @standard) }

  parallel.map(guesses, guess => best_of(@sight(guess, guess.most_edges))).filter_map(best => best)
}

fn leads(guess: Contender, sighted: Heap<Contender>) -> Bool {
  not (sighted.peek() is some(leader) and goes_before(leader, guess))
}

// Looking ahead from every node of a long side would take time with the square of their number. So
// this only looks ahead from a few posts, and lets each of them vouch for the nodes just before it.
fn Chooser.guesses(self, heading: Heading) -> List<Contender> {
  claim never panics
  claim terminates
  claim every guess in result { guess.is_within(@fitter) }

  nodes = @fitter.outline.nodes
  var found = List<Contender>(), done = 0, post = 0
  while done < nodes.size {
    decreases nodes.size - done

    (steps, ahead) = @look_ahead(post, heading)
    var bounds = copy ahead
    for first in reverse done..post + 1 {
      bounds.add(nodes[first].point)
      length = bounds.farthest_from(nodes[first].point) * (1.0 + rounding_share)
      if length < @standard.wanted.length { continue }
      most_edges = min(post - first + steps, nodes.size - 1)
      found.push(Contender { first, heading, length, edge_count: most_edges, most_edges })
    }

    (done, post) = (post + 1, min(post + max(steps / 2, 1), nodes.size - 1))
  }

  found
}

// Returns how many edges a side that has reached a node could go on for, and the box around them.
// The node may be off the side's line by the tolerance too, so that is doubled.
fn Chooser.look_ahead(self, post: Size, heading: Heading) -> (Size, Bounds) {
  proved require post < @is_taken.size
  claim never panics
  claim terminates
  claim result.0 < @is_taken.size

  nodes = @fitter.outline.nodes
  var wedge =
    Wedge.new(nodes[post].point, @fitter.scale, 2.0 * @slack_for(@standard.wanted.tolerance))
  var bounds = Bounds { low: nodes[post].point, high: nodes[post].point }
  for step in 0..nodes.size - 1 {
    edge = @open_edge(post, step, heading) else return (step, bounds)
    wedge.add(edge.end)
    if not wedge.has_line() { return (step, bounds) }
    bounds.add(edge.end)
  }

  (nodes.size - 1, bounds)
}

data Bounds { low: Point, high: Point }

fn Bounds.add(edit self, point: Point) {
  @low = Point { x: min(@low.x, point.x), y: min(@low.y, point.y) }
  @high = Point { x: max(@high.x, point.x), y: max(@high.y, point.y) }
}

fn Bounds.farthest_from(self, point: Point) -> F64 {
  max(@high.x - point.x, point.x - @low.x).hypot(max(@high.y - point.y, point.y - @low.y))
}

// Returns the sides from a contender's node that are long enough, and could be straight.
fn Chooser.sight(self, from: Contender, most_edges: Size) -> List<Contender> {
  proved require from.first < @is_taken.size and most_edges < @is_taken.size
  claim never panics
  claim terminates
  claim every each in result {
    each.is_within(@fitter)
      and each.edge_count >= 1
      and each.most_edges == most_edges
      and not each.is_confirmed
  }

  (outline, samples, scale) = (@fitter.outline, @fitter.samples, @fitter.scale)
  origin = outline.nodes[from.first].point
  part_slack = @slack_for(@fitter.most_line_error())
  var whole = Wedge.new(origin, scale, @slack_for(@standard.wanted.tolerance))
  var part = Wedge.new(origin, scale, part_slack), part_start = from.first
  var found = List<Contender>()
  for step in 0..most_edges {
    edge = @open_edge(from.first, step, from.heading) else break
    index = node_after(outline, from.first, step)
    if edge.handles is some(both) {
      whole.add(both.first)
      whole.add(both.second)
    }

    whole.add(edge.end)
    for sample in samples.between(index, index + 1)[1..] { part.add(sample) }
    is_single = index == part_start
    part_may_go_on = part.has_segment() and not @fitter.is_too_long(part_start, index + 1)
    if not (whole.has_segment() and (is_single or part_may_go_on)) { break }

    part_may_end = is_single or part.has_segment_to(edge.end)
    if part_may_end and whole.has_segment_to(edge.end) {
      length = edge.end.distance_to(origin)
      if length >= @standard.wanted.length {
        found.push(Contender {
          ..from,
          is_confirmed: false,
          length,
          edge_count: step + 1,
          most_edges,
        })
      }
    }

    next = node_after(outline, index)
    if straight.is_cut(outline, next) {
      if not part_may_end { break }
      (part, part_start) = (Wedge.new(edge.end, scale, part_slack), next)
    }
  }

  found
}

// Returns the edge that is some steps on from a node, unless a side has to stop before it.
inline fn Chooser.open_edge(self, first: Size, step: Size, heading: Heading) -> Curve? {
  index = node_after(@fitter.outline, first, step)
  if @is_taken[index] or (step > 0 and @fitter.joints[index].is_corner) { return none }
  edge = @fitter.outline.edge(index)
  if heading.allows(edge) { edge } else { none }
}

// This is in perimeters. No side is longer than half of one, so it allows amply for rounding.
fn Chooser.slack_for(self, distance: F64) -> F64 { distance * @fitter.scale + rounding_share }

fn best_of(contenders: [Contender]) -> Contender? {
  claim never panics
  claim terminates
  claim if result is some(best) { contenders.any(each => identical(each, best)) }

  var best: Contender? = none
  for contender in contenders {
    if best is some(known) and goes_before(known, contender) { continue }
    best = contender
  }

  best
}

fn Chooser.best_straight(self, from: Contender) -> Contender? {
  proved require from.is_within(@fitter)
  claim never panics except ["deep recursion"]
  claim terminates
  claim if result is some(best) {
    best.is_sighted(@fitter, @standard) and best.is_confirmed and best.most_edges == from.most_edges
  }

  var rivals = @sight(from, from.most_edges)
  longest = (try rivals.last()).side(@fitter.outline)
  var flaws = Flaws.new(@fitter, @standard, longest)
  rivals.sort_with(goes_before)

  // Checking every rival in full, from every node, would take time with the cube of their number.
  for rival in rivals {
    side = rival.side(@fitter.outline)
    if not flaws.spoil(side) and @standard.is_met_by(side, @fitter) {
      return Contender { ..rival, is_confirmed: true }
    }
  }

  none
}

spec fn Chooser.has_free(self, side: Side) -> Bool {
  every edge in 0..@is_taken.size {
    if side.has_edge(edge) { not @is_taken[edge] }
  }
}

fn Chooser.is_free(self, contender: Contender) -> Bool {
  proved require contender.is_within(@fitter)
  claim never panics
  claim terminates
  claim if result { @has_free(contender.side(@fitter.outline)) }

  for step in 0..contender.edge_count {
    if @is_taken[node_after(@fitter.outline, contender.first, step)] { return false }
  }

  true
}

fn Chooser.take_side(edit self, contender: Contender) {
  proved require contender.is_within(@fitter) and @has_free(contender.side(@fitter.outline))
  proved require is_sound(contender.side(@fitter.outline), @fitter, @standard.plain_check)
  claim identical(@fitter, old @fitter) and identical(@standard, old @standard)
  claim never panics
  claim terminates

  for step in 0..contender.edge_count {
    @is_taken[node_after(@fitter.outline, contender.first, step)] = true
  }

  @sides.push(contender.side(@fitter.outline))
}

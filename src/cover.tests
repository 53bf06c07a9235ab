import ../demo/gallery
import ../tests/every_candidate
import ../tests/generators
import ../tests/reference/candidates as reference_candidates
import ../tests/reference/cover as reference_cover
import ./fitting/fan { Fan }
import ./geometry { Outline }
import ./sampling { Samples }
import ./shapes { chopped, circle, drop, flower, star, traced }

fn nodes_of(stretches: [Stretch]) -> List<Int> { stretches.map(stretch => Int(stretch.start)) }

test "a kept node ends a stretch" {
  fitter = Fitter.new(circle(100.0, 60), 3.0, 40.0)
  var must_keep = List.filled(60, false)
  expect nodes_of(fewest(fitter, must_keep)) == [0, 30]
  must_keep[7] = true
  must_keep[8] = true
  expect nodes_of(fewest(fitter, must_keep)) == [0, 7, 8, 34]
}

fn refuse_any(_samples: Samples, _stretch: Stretch) -> Bool { false }

test "if no fitted stretch is accepted, the outline's own edges cover it" {
  var fitter = Fitter.new(circle(100.0, 8), 30.0, 90.0)
  fitter.screen = refuse_any(_, _)
  expect nodes_of(fewest(fitter, [false; 8])) == [0, 1, 2, 3, 4, 5, 6, 7]
}

fn is_spared(_samples: Samples, stretch: Stretch, refused: [[Bool; 13]; 12]) -> Bool {
  not refused[stretch.start][stretch.end]
}

// Rejecting stretches at random makes the longest first step a poor choice.
test "no choice of nodes gives a smaller cover" (refused: [[Bool; 13]; 12], kept: u8) {
  var fitter = Fitter.new(flower(50.0, 2, 10.0, 12), 6.0, 90.0)
  must_keep = List.filled_by(12, node => node == kept % 24)
  var passes = [[false; 13]; 12]
  for start in 0..12 {
    passes[start][start + 1] = true
    for end in start + 2..13 {
      passes[start][end] =
        not refused[start][end] and not Fan.new(fitter, start).passing([end]).is_empty()
    }
  }

  // Each bit of a choice says whether a node stays. The start and the return to it always do.
  var least = 12
  for inner in 0..1 << 11 {
    choice = 1 | (inner << 1) | (1 << 12)
    var from = 0, is_cover = true
    for node in 1..13 {
      if ((choice >> node) & 1) == 1 {
        is_cover = is_cover and passes[from][node]
        from = node
      } else if must_keep[node] {
        is_cover = false
      }
    }

    if is_cover { least = min(least, choice.count_ones() - 1) }
  }

  fitter.screen = is_spared(_, _, refused)
  stretches = fewest(fitter, must_keep)
  expect stretches.size == least
  expect stretches.all(stretch => passes[stretch.start][stretch.end])
}

fn expect_as_few_as_plain(outline: Outline, allowed_error: F64) {
  fitter = Fitter.new(outline, allowed_error, 35.0)
  must_keep = fitter.joints.map(joint => joint.is_corner)
  least = every_candidate.fewest(fitter, must_keep).of_all
  expect fewest(fitter, must_keep).size == least
}

test "the search finds as few stretches as fitting every candidate does" {
  (outline, allowed_error) = each(
    (circle(100.0, 70), 0.1),
    (flower(50.0, 5, 12.0, 90), 0.4),
    (chopped(drop(), 12), 0.3),
    (traced(flower(14.0, 3, 3.0, 400)), 0.8),
    (traced(chopped(star(25.0), 30)), 1.0),
  )

  expect_as_few_as_plain(outline, allowed_error)
}

test "the search finds the fewest stretches on generated flowers" (
  petals: u8,
  depth: u8,
  error_level: u8,
  is_traced: Bool,
) {
  set_time_limit(120s)
  drawn = flower(12.0, Int(petals % 7), F64(depth) / 64.0, 48)
  allowed_error = 0.1 + F64(error_level) / 200.0
  expect_as_few_as_plain(if is_traced { traced(drawn) } else { drawn }, allowed_error)
}

test "the search finds the fewest stretches on outlines that double back" (seed: u64) {
  set_time_limit(120s)
  expect every_candidate.find_fault(generators.doubling_back(seed, 48)) is none
}

test "a review's route is kept when it goes beyond the horizon" {
  case = each(generators.odd(1013, 60), generators.doubling_back(34, 60))
  expect every_candidate.find_fault(case) is none
}

test "a probe doesn't rule out a noisy stretch that only just passes" {
  gear = gallery.icons(1.3)[1]
  expect_as_few_as_plain(gear.outlines[0], 0.65 * gear.allowed_error)
}

test "a probe doesn't rule out a stretch that doubles back" {
  seed: u64 = each(4413, 10057, 20321, 20524, 21980, 40197, 45798, 48123)
  expect every_candidate.find_fault(generators.doubling_back(seed, 60)) is none
}

// With so many stretches refused, neighbors need different numbers of them, and searches often
// have to wait for each other.
test "searches that are under way together choose what the reference does" (seed: u64, odds: u8) {
  set_time_limit(120s)
  case = generators.odd(seed, 90)
  allowed_error = max(case.allowed_error, 0.5)
  must_keep = case.outline.nodes.map(node => node.is_pinned)
  var fitter = Fitter.new(case.outline, allowed_error, 180.0)
  fitter.screen = is_lucky_stretch(_, _, odds)
  var reference = reference_candidates.Fitter.new(case.outline, allowed_error, 180.0)
  expected = reference_cover.fewest(edit reference, must_keep, stretch => {
    is_lucky(stretch.start, stretch.end, odds)
  })

  found = fewest(fitter, must_keep)
  expect found.map(stretch => (stretch.end, stretch.handles, stretch.cost))
    == expected.map(stretch => (stretch.end, stretch.handles, stretch.cost))
}

fn is_lucky_stretch(_samples: Samples, stretch: Stretch, odds: u8) -> Bool {
  is_lucky(stretch.start, stretch.end, odds)
}

fn is_lucky(start: Size, end: Size, odds: u8) -> Bool {
  (start * 7919 + end * end * 31) % 101 % (1 + Int(odds % 32)) == 0
}

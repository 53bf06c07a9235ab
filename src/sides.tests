import ../tests/generators { Case }
import ../tests/reference/candidates as reference_candidates
import ../tests/reference/sides as reference_sides
import ./shapes { polygon, shifted }

fn sides_of(places: [(F64, F64)], length: F64, tolerance: F64) -> List<(Size, Size)> {
  found = find(Fitter.new(polygon(places), 0.5, 35.0), Straightness { length, tolerance })
  found.map(side => (side.first, side.last))
}

test "the longest side is taken first, and another may use what is left" {
  roof = [(0.0, 1.0), (10.0, 0.0), (20.0, -0.5), (32.0, -0.6), (15.0, 8.0)]
  expect sides_of(roof, 5.0, 0.3) == [(0, 1), (1, 3), (3, 4), (4, 0)]
}

test "a level or upright side is taken before a longer one" {
  box = [(0.0, 0.0), (10.0, 0.0), (20.0, 0.06), (40.0, 0.1), (20.0, 10.0)]
  places = if each(false, true) { box.map(((x, y)) => (y, x)) } else { copy box[..] }
  expect sides_of(places, 5.0, 0.1) == [(0, 1), (1, 3), (3, 4), (4, 0)]
  expect sides_of(places, 11.0, 0.1) == [(0, 3), (3, 4), (4, 0)]
}

test "a tie goes to the side with more edges, and then to the lower first index" {
  even = [(0.0, 0.5), (10.0, 0.0), (20.0, 0.0), (30.0, 0.5), (15.0, 4.0)]
  expect sides_of(even, 19.0, 0.3) == [(0, 2)]
  uneven = [(0.0, 0.5), (10.0, 0.0), (20.0, 0.0), (25.0, 0.25), (30.0, 0.5), (15.0, 4.0)]
  expect sides_of(uneven, 19.0, 0.3) == [(1, 4)]
}

test "the sides are those that ranking every run of edges gives" (seed: u64) {
  (case, wanted) = generators.with_sides(seed, 40)
  expect_ranked_sides(case, wanted)
}

test "an edge that just fails to be straight gets the sides that ranking gives" (seed: u64) {
  (case, wanted) = generators.ragged(seed, 24)
  expect_ranked_sides(case, wanted)
}

fn expect_ranked_sides(case: Case, wanted: Straightness) {
  found = find(Fitter.new(case.outline, case.allowed_error, case.corner_degrees), wanted)
  reference = reference_candidates.Fitter.new(case.outline, case.allowed_error, case.corner_degrees)
  expect found == reference_sides.find(reference, wanted.length, wanted.tolerance).map(side => {
    Side { first: side.first, last: side.last % case.outline.nodes.size }
  })
}

test "the plain check overrules a side where rounding moves its line" {
  // Out here, coordinates are multiples of 0.125.
  places = List.filled_by(12, i => (F64(i), F64(i * 3 / 4) / 8.0)) + [(5.0, 9.0)]
  outline = shifted(polygon(places), 1e15, 1e15)
  fitter = Fitter.new(outline, 0.1, 35.0)
  wanted = Straightness { length: 2.0, tolerance: 0.1 }
  unchecked = choose(fitter, Standard { wanted, plain_check: :skipped })
  expect not unchecked.all(side => straight.passes_check(side, fitter))
  expect find(fitter, wanted).all(side => straight.passes_check(side, fitter))
  expect find(fitter, wanted).any(side => side.first + 2 <= side.last)
}

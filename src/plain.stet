// The plain version of the error check. It takes one sample at a time, in double precision, and
// knows nothing of how a curve was fitted. Each distance that it reports is to a real point of the
// curve, so a slip in the search could only overstate an error.

import ./geometry { Curve, Point }

// A piece this short is within a billionth of the curve's size from its chord.
const halvings = 15

// No comparison with this is true, so a search never stops early for it.
const never_enough = F64.nan()

// How far a sample is from a curve, and the place on the curve that is nearest to it.
pub data Mark { sample: Point, nearest: Point, error: F64 }

pub spec fn is_on(place: Point, curve: Curve) -> Bool {
  identical(place, curve.end) or any t: F64 { 0.0 <= t <= 1.0 and identical(place, curve.at(t)) }
}

// The place is on the curve, and the error is the sample's distance from it, unless that overflows.
pub spec fn Mark.is_true_of(self, curve: Curve) -> Bool {
  distance = @nearest.distance_to(@sample)
  is_on(@nearest, curve)
    and (identical(@error, distance) or (distance.is_nan() and @error == F64.infinity()))
}

// Some place on the curve is within `distance` of the sample. This doesn't rest on the search
// below.
pub spec fn comes_within(curve: Curve, sample: Point, distance: F64) -> Bool {
  distance == F64.infinity() or any place: Point {
    is_on(place, curve) and place.distance_to(sample) <= distance
  }
}

// Returns the mark of the first sample among those that are farthest from the curve.
pub fn worst_error(curve: Curve, samples: [Point]) -> Mark {
  require not samples.is_empty()
  claim never panics except ["deep recursion"]
  claim terminates
  claim every sample in samples { measure(curve, sample).error <= result.error }
  claim samples.any(sample => identical(measure(curve, sample), result))
  claim every sample in samples { comes_within(curve, sample, result.error) }

  var worst = measure(curve, samples[0])
  for at, sample in samples {
    invariant not worst.error.is_nan()
      and every each in samples[..at] { comes_within(curve, each, worst.error) }

    mark = measure_down_to(curve, sample, worst.error)
    if mark.error > worst.error { worst = mark }
  }

  worst
}

pub fn measure(curve: Curve, sample: Point) -> Mark {
  claim never panics except ["deep recursion"]
  claim terminates
  claim not result.error.is_nan()
  claim identical(result.sample, sample) and result.is_true_of(curve)

  without_nan(search(curve, whole(curve), halvings, never_enough, mark_at_end(curve, sample)))
}

// Stops at the first place that is within `enough` of the sample, though there may be a nearer one.
fn measure_down_to(curve: Curve, sample: Point, enough: F64) -> Mark {
  claim is_as_good(result, measure(curve, sample), enough)
  claim comes_within(curve, sample, result.error) and not result.error.is_nan()

  start = mark_at_end(curve, sample)
  proof stopping_loses_nothing(curve, whole(curve), halvings, enough, start)
  without_nan(search(curve, whole(curve), halvings, enough, start))
}

spec fn is_as_good(early: Mark, full: Mark, enough: F64) -> Bool {
  identical(early, full) or full.error <= early.error <= enough
}

fn mark_at_end(curve: Curve, sample: Point) -> Mark {
  Mark { sample, nearest: curve.end, error: curve.end.distance_to(sample) }
}

// A NaN comes from overflow. It would lose every comparison, and so never count as the worst.
fn without_nan(mark: Mark) -> Mark {
  if mark.error.is_nan() { Mark { ..mark, error: F64.infinity() } } else { mark }
}

// The part of a curve from t = low to t = high, which stays within `bulge` of its chord.
data Piece { low: F64, high: F64, bulge: F64 }

spec fn Piece.is_on_curve(self) -> Bool { 0.0 <= @low <= 1.0 and 0.0 <= @high <= 1.0 }

fn whole(curve: Curve) -> Piece { Piece { low: 0.0, high: 1.0, bulge: bulge(curve) } }

// Returns the mark, moved to a nearer place in the piece if there is one.
fn search(curve: Curve, piece: Piece, halvings_left: Int, enough: F64, known: Mark) -> Mark {
  claim terminates
  claim identical(result, known) or result.error < known.error
  claim identical(result.sample, known.sample)
  claim if piece.is_on_curve() and known.is_true_of(curve) { result.is_true_of(curve) }

  if known.error <= enough { return known }
  (mark, one, other) = look_at(curve, piece, known) else return known
  if halvings_left <= 0 { return mark }

  // allow(deep-input): The depth is at most `halvings`.
  search(
    curve,
    other,
    halvings_left - 1,
    enough,
    search(curve, one, halvings_left - 1, enough, mark),
  )
}

// Tries the place that the piece's chord points to. Returns the nearer mark and the piece's halves,
// with the likelier one first, or none if no place in the piece could be nearer.
fn look_at(curve: Curve, piece: Piece, known: Mark) -> (Mark, Piece, Piece)? {
  claim if result is some((mark, _, _)) { identical(mark, known) or mark.error < known.error }
  claim if result is some((mark, one, other)) {
    identical(mark.sample, known.sample)
      and if piece.is_on_curve() and known.is_true_of(curve) {
        mark.is_true_of(curve) and one.is_on_curve() and other.is_on_curve()
      }
  }

  start = curve.at(piece.low)
  end = curve.at(piece.high)
  chord = end.minus(start)
  along = known.sample.minus(start).dot(chord.unit()) / chord.length()
  share = if along > 0.0 { min(along, 1.0) } else { 0.0 }
  may_be_nearer = start.toward(end, share).distance_to(known.sample) - piece.bulge < known.error
  if not may_be_nearer { return none }

  // The clamp changes nothing, but lets it be proved that the place is on the curve.
  place = curve.at((piece.low + share * (piece.high - piece.low)).clamp(0.0, 1.0))
  error = place.distance_to(known.sample)
  mark = if error < known.error { Mark { ..known, nearest: place, error } } else { known }
  middle = (piece.low + piece.high) / 2.0
  early = Piece { low: piece.low, high: middle, bulge: piece.bulge / 4.0 }
  late = Piece { low: middle, high: piece.high, bulge: piece.bulge / 4.0 }
  if share < 0.5 { (mark, early, late) } else { (mark, late, early) }
}

proof fn stopping_loses_nothing(
  curve: Curve,
  piece: Piece,
  halvings_left: Int,
  enough: F64,
  known: Mark,
) {
  claim is_as_good(
    search(curve, piece, halvings_left, enough, known),
    search(curve, piece, halvings_left, never_enough, known),
    enough,
  )

  if halvings_left > 0 and look_at(curve, piece, known) is some((mark, one, other)) {
    stopping_loses_nothing(curve, one, halvings_left - 1, enough, mark)
    stopping_loses_nothing(
      curve,
      other,
      halvings_left - 1,
      enough,
      search(curve, one, halvings_left - 1, enough, mark),
    )
  }
}

// A curve strays from its chord by at most an eighth of its largest second derivative.
fn bulge(curve: Curve) -> F64 {
  handles = curve.handles else return 0.0
  middle = handles.second.minus(handles.first)
  early = handles.first.minus(curve.start).distance_to(middle)
  late = curve.end.minus(handles.second).distance_to(middle)
  0.75 * max(early, late)
}

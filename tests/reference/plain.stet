// The plain version of the error check. It takes one sample at a time, in double precision, and
// knows nothing of how a curve was fitted. Each distance that it reports is to a real point of the
// curve, so a slip in the search could only overstate an error.

import ../../src/geometry { Curve, Point }

// A piece this short is within a billionth of the curve's size from its chord.
const halvings = 15

// How far a sample is from a curve, and the place on the curve that is nearest to it.
pub data Mark { sample: Point, nearest: Point, error: F64 }

// Returns the mark of the first sample among those that are farthest from the curve.
pub fn worst_error(curve: Curve, samples: [Point]) -> Mark {
  require not samples.is_empty()

  var worst = measure(curve, samples[0])
  for sample in samples {
    mark = measure(curve, sample)
    if mark.error > worst.error { worst = mark }
  }

  worst
}

pub fn measure(curve: Curve, sample: Point) -> Mark {
  var mark = Mark { sample, nearest: curve.end, error: curve.end.distance_to(sample) }
  search(curve, Piece { low: 0.0, high: 1.0, bulge: bulge(curve) }, halvings, edit mark)

  // A NaN comes from overflow. It would lose every comparison, and so never count as the worst.
  if mark.error.is_nan() { mark.error = F64.infinity() }
  mark
}

// The part of a curve from t = low to t = high, which stays within `bulge` of its chord.
data Piece { low: F64, high: F64, bulge: F64 }

// Moves the mark to a nearer place in the piece, if there is one.
fn search(curve: Curve, piece: Piece, halvings_left: Int, edit mark: Mark) {
  claim terminates

  start = curve.at(piece.low)
  end = curve.at(piece.high)
  chord = end.minus(start)
  along = mark.sample.minus(start).dot(chord.unit()) / chord.length()
  share = if along > 0.0 { min(along, 1.0) } else { 0.0 }
  may_be_nearer = start.toward(end, share).distance_to(mark.sample) - piece.bulge < mark.error
  if not may_be_nearer { return }

  place = curve.at(piece.low + share * (piece.high - piece.low))
  error = place.distance_to(mark.sample)
  if error < mark.error { mark = Mark { sample: mark.sample, nearest: place, error } }
  if halvings_left <= 0 { return }

  middle = (piece.low + piece.high) / 2.0
  early = Piece { low: piece.low, high: middle, bulge: piece.bulge / 4.0 }
  late = Piece { low: middle, high: piece.high, bulge: piece.bulge / 4.0 }
  for half in if share < 0.5 { [early, late] } else { [late, early] } {
    // allow(deep-input): The depth is at most `halvings`.
    search(curve, half, halvings_left - 1, edit mark)
  }
}

// A curve strays from its chord by at most an eighth of its largest second derivative.
fn bulge(curve: Curve) -> F64 {
  handles = curve.handles else return 0.0
  middle = handles.second.minus(handles.first)
  early = handles.first.minus(curve.start).distance_to(middle)
  late = curve.end.minus(handles.second).distance_to(middle)
  0.75 * max(early, late)
}

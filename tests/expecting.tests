// What the rules in NOTES.md expect of an answer, going by the measurements in measuring.tests.

import fewer { Curve, Outline, Point, Simplified }
import ../src/shapes { point }
import ./measuring { crosses_itself, distance_to_path, flattened, place_on, samples_of_edge }

pub fn expect_kept_points(original: Outline, answer: Simplified) {
  expect answer.sources.size == answer.outline.nodes.size
  expect Set.of(answer.sources).size == answer.sources.size and answer.sources.is_sorted()
  for index, node in original.nodes {
    if index == 0 or node.is_pinned or answer.corners.has(index) {
      expect answer.sources.has(index)
    }
  }

  for index, node in answer.outline.nodes {
    source = original.nodes[answer.sources[index]]
    expect node.point.x.bits() == source.point.x.bits()
    expect node.point.y.bits() == source.point.y.bits()
    expect node.is_pinned == source.is_pinned
    if node.handles is some(both) { expect both.first.is_finite() and both.second.is_finite() }
  }

  expect answer.outline.control_point_count() <= original.control_point_count()
  is_unchanged = answer.outline.nodes.size == original.nodes.size
  expect is_unchanged == (answer.outline == original) and is_unchanged == (answer.worst is none)
}

// The tests' shapes are at most 256 across, so 1,000 steps flatten a curve to within this.
pub const flattening_error = 0.001

pub fn expect_same_shape(original: Outline, answer: Simplified, allowed_error: F64) {
  mark = answer.worst else return
  var worst = 0.0, is_mark_found = false
  for index, start in answer.sources {
    end = answer.sources.get(index + 1) else original.nodes.size
    edge = answer.outline.edge(index)
    if end == start + 1 {
      expect edge == original.edge(start)
      continue
    }

    expect not crosses_itself(edge)
    replaced = List.filled_by(end - start, i => original.edge(start + i))
    samples = replaced.flat_map(each => samples_of_edge(each, allowed_error)) + [edge.end]
    path = flattened(edge, 1000)
    for sample in samples { worst = max(worst, distance_to_path(sample, path)) }
    if samples.any(sample => sample.distance_to(mark.sample) < 1e-9) {
      is_mark_found = is_mark_found or distance_to_path(mark.nearest, path) <= flattening_error
    }

    // The other way around: the new curve stays near the samples' path.
    for place in flattened(edge, 100) {
      expect distance_to_path(place, samples) <= 2.0 * allowed_error
    }

    // Places that aren't samples are near it too. An old curve may bulge from the samples' path by
    // three eighths of the allowed error.
    for old_edge in replaced {
      for t in [0.17, 0.5, 0.79] {
        expect distance_to_path(place_on(old_edge, t), path) <= 2.375 * allowed_error
      }
    }
  }

  expect mark.error <= allowed_error and mark.error.is_near(worst, flattening_error)
  expect is_mark_found and mark.sample.distance_to(mark.nearest) == mark.error
}

// Checks a side's edges in the answer, and the new curves on either side of them, which have to
// turn from it by less than `degrees`.
pub fn expect_straight(
  original: Outline,
  answer: Simplified,
  side: fewer.Side,
  allowed_error: F64,
  degrees: F64 = 1e-4,
) {
  (count, kept) = (original.nodes.size, answer.sources.size)
  first = answer.sources.find(side.first) else panic("a side's first node is kept")
  last = answer.sources.find(side.last) else panic("a side's last node is kept")
  is_new = List.filled_by(kept, i => (answer.sources.get(i + 1) else count) > answer.sources[i] + 1)
  var edges = List<Curve>()
  for step in 0..(last - first).floor_mod(kept) {
    at = (first + step) % kept
    (edge, source) = (answer.outline.edge(at), answer.sources[at])
    expect step == 0 or source == 0 or original.nodes[source].is_pinned
    expect step == 0 or not answer.corners.has(source)
    expect if is_new[at] { edge.handles is none } else { edge == original.edge(source) }
    if edge.leaving() != point(0.0, 0.0) { edges.push(edge) }
  }

  // The direction of a part that is shorter than the allowed error is mostly rounding.
  if edges.any(edge => edge.start.distance_to(edge.end) > allowed_error) {
    edges.retain(edge => edge.start.distance_to(edge.end) > allowed_error)
  }

  (opening, closing, before) = (edges[0], edges[edges.size - 1], (first + kept - 1) % kept)
  if is_new[before] and not answer.corners.has(side.first) {
    if answer.outline.nodes[before].handles is some(both) {
      expect_in_line(
        original.nodes[side.first].point.minus(both.second),
        opening.leaving(),
        degrees,
      )
    }
  }

  if is_new[last] and not answer.corners.has(side.last) {
    if answer.outline.nodes[last].handles is some(both) {
      expect_in_line(both.first.minus(original.nodes[side.last].point), closing.arriving(), degrees)
    }
  }
}

fn expect_in_line(handle: Point, side: Point, degrees: F64) {
  expect handle.length() > 0.0 and handle.degrees_to(side) < degrees
  expect (side.y != 0.0 or handle.y == 0.0) and (side.x != 0.0 or handle.x == 0.0)
}

pub fn is_near_origin(outline: Outline) -> Bool { outline.nodes[0].point.length() < 1e3 }

import ./fitting/fan { Fan }
import ./shapes { chopped, circle, drop, flower, traced }

test "a stretch gets the same verdict and curve as it does in a batch of its own" {
  (outline, allowed_error) = each(
    (traced(circle(14.0, 400)), 1.0),
    (flower(50.0, 3, 8.0, 90), 0.3),
    (chopped(drop(), 20), 0.05),
  )

  fitter = Fitter.new(outline, allowed_error, 35.0)
  last = outline.nodes.size
  var expected = List<Stretch>()
  for start in 0..last {
    if tries(fitter, start, last) { expected.append(Fan.new(fitter, start).passing([last])) }
  }

  expect expected.size >= 5 and find(fitter, 0, last, last) == expected
}

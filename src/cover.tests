import ./shapes { circle, flower }

fn nodes_of(stretches: [Stretch]) -> List<Int> { stretches.map(stretch => Int(stretch.start)) }

test "a kept node ends a stretch" {
  var fitter = Fitter.new(circle(100.0, 60), 3.0, 40.0), must_keep = List.filled(60, false)
  expect nodes_of(fewest(edit fitter, must_keep, _ => true)) == [0, 30]
  must_keep[7] = true
  must_keep[8] = true
  expect nodes_of(fewest(edit fitter, must_keep, _ => true)) == [0, 7, 8, 34]
}

test "if no fitted stretch is accepted, the outline's own edges cover it" {
  var fitter = Fitter.new(circle(100.0, 8), 30.0, 90.0)
  expect nodes_of(fewest(edit fitter, [false; 8], _ => false)) == [0, 1, 2, 3, 4, 5, 6, 7]
}

// Rejecting stretches at random makes the longest first step a poor choice.
test "no choice of nodes gives a smaller cover" (refused: [[Bool; 13]; 12], kept: u8) {
  var fitter = Fitter.new(flower(50.0, 2, 10.0, 12), 6.0, 90.0)
  must_keep = List.filled_by(12, node => node == kept % 24)
  var passes = [[false; 13]; 12]
  for start in 0..12 {
    passes[start][start + 1] = true
    for end in start + 2..13 {
      passes[start][end] = not refused[start][end] and not fitter.passing(start, [end]).is_empty()
    }
  }

  // Each bit of a choice says whether a node stays. The start and the return to it always do.
  var least = 12
  for inner in 0..1 << 11 {
    choice = 1 | (inner << 1) | (1 << 12)
    var from = 0, is_cover = true
    for node in 1..13 {
      if ((choice >> node) & 1) == 1 {
        is_cover = is_cover and passes[from][node]
        from = node
      } else if must_keep[node] {
        is_cover = false
      }
    }

    if is_cover { least = min(least, choice.count_ones() - 1) }
  }

  stretches = fewest(edit fitter, must_keep, stretch => not refused[stretch.start][stretch.end])
  expect stretches.size == least
  expect stretches.all(stretch => passes[stretch.start][stretch.end])
}

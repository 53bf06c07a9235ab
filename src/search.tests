import ./shapes { circle }

test "a search waits for the ends and the own edge that could change its choice" {
  fitter = Fitter.new(circle(100.0, 60), 3.0, 35.0)
  ends = List.filled_by(20, i => End { stretch_count: 1, node: 40 - i })
  own = no_route(1).after(fitter.own_edge(0))
  var search = Search.new(0, 2, 60)
  search.advance(fitter, View { ends, least_beyond: 1, own: none, least_own: 3 }, _ => true)
  expect not search.is_done and search.least == 2 and search.best.stretch_count == too_many

  var tied = Search.new(0, 2, 60)
  tied.advance(fitter, View { ends, least_beyond: too_many, own: none, least_own: 2 }, _ => true)
  expect not tied.is_done
  tied.advance(fitter, View { ends, least_beyond: too_many, own, least_own: 2 }, _ => true)
  search.advance(fitter, View { ends, least_beyond: too_many, own: none, least_own: 3 }, _ => true)
  expect tied.is_done
    and search.is_done
    and search.best.first.end == 21
    and tied.best == search.best
}

test "the best prospects come to the front in order, and none is lost" (drawn: List<(Bool, u8)>) {
  var prospects = List.filled_by(drawn.size, node => {
    Prospect { end: End { stretch_count: Int(drawn[node].0), node }, cost: F64(drawn[node].1 % 8) }
  })

  sorted = prospects.sorted_by(each => (each.stretch_count(), each.cost, -each.end.node))
  bring_best_forward(edit prospects)
  expect prospects.first_items(lane_count) == sorted.first_items(lane_count)
  expect prospects.sorted_by(each => each.end.node) == sorted.sorted_by(each => each.end.node)
}

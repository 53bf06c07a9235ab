import ./candidates { side_line }
import ./fitting/verdicts { own_edge }
import ./routes { at_end }
import ./shapes { circle }

test "a search waits for the ends and the own edge that could change its choice" {
  fitter = Fitter.new(circle(100.0, 60), 3.0, 35.0)
  ends = List.filled_by(20, i => End { stretch_count: 1, node: 40 - i })
  var routes = Routes.new(0, 60)
  for node in 1..60 { routes.put(node, at_end.after(side_line(node, 60))) }
  own = routes.score_at(1).after(own_edge(fitter, 0))
  whole = View { routes, ends, least_beyond: too_many, own: none, least_own: 3 }
  var search = Search.new(0, 2, 60)
  search.advance(fitter, View { ..whole, least_beyond: 1 })
  expect not search.is_done and search.least == 2 and search.best is none
  search.advance(fitter, whole)
  expect search.is_done and search.best?.first.end == 21

  var tied = Search.new(0, 2, 60)
  tied.advance(fitter, View { ..whole, least_own: 2 })
  expect not tied.is_done
  tied.advance(fitter, View { ..whole, own, least_own: 2 })
  expect tied.is_done and tied.best == search.best
}

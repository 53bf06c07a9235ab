test "prospects come out as a stable sort would put them" (drawn: List<(Bool, u8)>) {
  costs = [0.0, 1e-320, 0.5, 1.0, 1.5, 7.0, 1e300, F64.infinity()]
  added = List
    .filled_by(drawn.size, end => {
      Prospect { stretch_count: Int(drawn[end].0), cost: costs[drawn[end].1 % 8], end }
    })
    .sorted_by(each => each.stretch_count)

  var prospects = Prospects.new()
  for prospect in added { prospects.add(prospect) }
  for expected in added.sorted_by(each => (each.stretch_count, each.cost)) {
    expect prospects.best() == expected and prospects.take_best() == expected
  }

  expect prospects.best() is none and prospects.take_best() is none
}

test "reviews fall 2 nodes before a run's end, and then every 16, but not on its first node" {
  (first, expected): (Size, List<Int>) =
    each((5, [38, 22, 6]), (6, [38, 22]), (37, [38]), (38, []), (39, []))
  schedule = Schedule { first, last: 40 }
  expect List.filled_by(schedule.count(), review => schedule.node_of(review)) == expected
  for node in first..=40 {
    expect schedule.has_review_at(node) == expected.has(node)
    expect schedule.latest_at(node) == expected.find_last_where(at => at >= node)
  }
}

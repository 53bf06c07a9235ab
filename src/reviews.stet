// Says where a run's reviews fall. They're numbered from 0 in the order that the search meets them,
// which is from the run's last node backward. None falls on its first node.

// How many nodes the search does between its attempts to rule out more work.
const interval = 16

// How far review 0 is from the run's end. No later node has the two edges that a fit needs.
const edges_at_end = 2

// The reviews of the run from `first` to `last`.
pub data Schedule { first: Size, last: Size }

// Returns where a review falls, or would if the run were long enough.
pub fn Schedule.node_of(self, review: Size) -> Int { @last - edges_at_end - review * interval }

pub fn Schedule.count(self) -> Size {
  // They go on for as long as they're after the first node.
  claim result == 0 or @last - edges_at_end - (result - 1) * interval > @first
  claim @last - edges_at_end - result * interval <= @first

  @count_from(@first)
}

// Returns the last review that the search has met by the time that it's at a node.
pub fn Schedule.latest_at(self, node: Size) -> Size? { Size.of(@count_from(node) - 1) }

pub fn Schedule.has_review_at(self, node: Size) -> Bool {
  @latest_at(node) is some(review) and @node_of(review) == node
}

// Counts the reviews that fall at a node or after it.
fn Schedule.count_from(self, node: Size) -> Size {
  before = @node_of(0) - max(node, @first + 1)
  if before < 0 { 0 } else { before / interval + 1 }
}

// Makes outlines whose curves are hard to round.

import random
import ../src/rounding { Decimals }
import ../src/straight { Straightness }
import ./comparing { Case }
import ./every_candidate
import ./sided

// Most are so few that rounding moves a handle by about the allowed error, or about its own length.
const choices: List<Decimals> = [0, 0, 0, 0, 1, 1, 1, 2, 2, 3, 6, 9]

// Returns an outline, and the sides and decimals to ask for. It has up to `most_nodes`, unless it's
// freely drawn.
pub fn case(seed: u64, most_nodes: Size) -> (Case, Straightness?, Decimals) {
  var rng = random.new(seed)
  decimals = choices[rng.below(choices.size)]
  (with_legs, wanted) = sided.case(rng.next(), most_nodes)
  match rng.below(5) {
    0 => (every_candidate.doubling_back(rng.next(), most_nodes), none, decimals)
    1 => (every_candidate.freely_drawn(rng.next()), none, decimals)
    2 => (comparing.odd_case(rng.next(), most_nodes), none, decimals)
    else => (with_legs, wanted, decimals)
  }
}

// Ranks the routes whose first stretch has only been probed: by the fewest stretches, then by the
// least cost, and then in the order that they were added. Usually only the best few are needed, so
// each is found by a vector scan, and the rest are never sorted.

import masks { bitmask_x16 }
import ./routes { Routes }

pub data Prospect { stretch_count: Int, cost: F64, end: Size }

// The prospects with one number of stretches. One that has been taken has NaN as its cost.
data Tier { stretch_count: Int, ends: List<Size> = [], costs: List<F64> = [], left: Size = 0 }

spec fn Tier.is_sound(self) -> Bool {
  @ends.size == @costs.size and @left > 0 and @left == @costs.count(cost => not cost.is_nan())
}

pub type Prospects { tiers: List<Tier> = [] }
  claim every tier in @tiers { tier.is_sound() }

pub spec fn Prospects.size(self) -> Int {
  claim result >= 0

  @tiers.sum(tier => tier.left)
}

pub spec fn Prospects.is_empty(self) -> Bool { @tiers.is_empty() }

// Each end is in that range, and has a score among the routes.
pub spec fn Prospects.end_within(self, nearest: Int, farthest: Int, routes: Routes) -> Bool {
  every tier in @tiers {
    every end in tier.ends { nearest <= end <= farthest and routes.has_score(end) }
  }
}

pub fn Prospects.new() -> Prospects { Prospects {} }

// They have to be added in order of their numbers of stretches.
pub inline fn Prospects.add(edit self, prospect: Prospect) {
  proved require not prospect.cost.is_nan()
  claim never panics

  if @tiers.last()?.stretch_count != prospect.stretch_count {
    @tiers.push(Tier { stretch_count: prospect.stretch_count })
  }

  edit tier = @tiers[@tiers.size - 1]
  tier.ends.push(prospect.end)
  tier.costs.push(prospect.cost)

  // The count can't overflow, since the list didn't.
  prove tier.left < tier.costs.size
  tier.left += 1
}

pub fn Prospects.best(self) -> Prospect? {
  tier = try @tiers.first()
  tier.at(find_least(tier.costs))
}

pub fn Prospects.take_best(edit self) -> Prospect? {
  claim never panics
  claim terminates
  claim (result is none) == (old self).is_empty()
  claim @size() == (old self).size() - Int(result is not none)

  if @tiers.is_empty() { return none }
  edit tier = @tiers[0]
  index = find_least(tier.costs)
  best = tier.at(index)
  tier.costs[index] = F64.nan()
  tier.left -= 1
  if tier.left == 0 { _ = @tiers.remove(0) }
  best
}

fn Tier.at(self, index: Size) -> Prospect {
  Prospect { stretch_count: @stretch_count, cost: @costs[index], end: @ends[index] }
}

// Returns the index of the first of the least numbers, ignoring NaNs.
simd fn find_least(numbers: [F64]) -> Size {
  proved require numbers.any(number => not number.is_nan())
  claim never panics
  claim terminates
  claim result < numbers.size and not numbers[result].is_nan()

  rest = numbers.size - numbers.size % 16
  var lanes = [F64.infinity(); 16], least = F64.infinity()

  // The least is one of the numbers, or else it's still infinity, and then so is this one.
  spec witness = numbers.find_where(number => not number.is_nan()) else 0
  for at in 0..rest by 16 {
    invariant every k in 0..16 { is_among(lanes[k], numbers) }
    invariant witness >= at or lanes[witness % 16] <= numbers[witness]

    block = numbers[at..at + 16]
    for k in 0..16 { lanes[k] = lesser(block[k], lanes[k]) }
  }

  prove every k in 0..16 { is_among(lanes[k], numbers) }
  prove witness >= rest or lanes[witness % 16] <= numbers[witness]
  for i in rest..numbers.size {
    invariant is_among(least, numbers) and (not (rest <= witness < i) or least <= numbers[witness])

    least = lesser(numbers[i], least)
  }

  for k in 0..8 { lanes[k] = lesser(lanes[k + 8], lanes[k]) }
  for k in 0..8 { least = lesser(lanes[k], least) }
  prove is_among(least, numbers) and least <= numbers[witness]
  prove any i in 0..numbers.size { numbers[i] == least }
  for at in 0..rest by 16 {
    invariant every i in 0..at { numbers[i] != least }

    block = numbers[at..at + 16]
    found = bitmask_x16(k => block[k] == least)
    if found != 0 { return at + found.trailing_zeros() }
  }

  prove every i in 0..rest { numbers[i] != least }
  prove any i in 0..numbers.size - rest { numbers[rest..][i] == least }
  rest + (numbers[rest..].find_where(number => number == least) else panic("a tier has a prospect"))
}

spec fn is_among(number: F64, numbers: [F64]) -> Bool {
  number == F64.infinity() or any i in 0..numbers.size { numbers[i] == number }
}

inline fn lesser(a: F64, b: F64) -> F64 {
  if a < b { a } else { b }
}

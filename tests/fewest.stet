// Compares the search with fitting every candidate, on outlines that are too large for a test. The
// reference has to agree too, on the ones that double back or are freely drawn.
//
// Usage: fewest [CASE_COUNT MOST_NODES]

import error
import parallel
import ./comparing
import ./every_candidate
import ./generators

fn main() {
  numbers = Env.args().map(arg => arg.to_int() else panic("the arguments are numbers"))
  most_nodes = numbers.get(1) else 300
  count = numbers.get(0) else 400
  parallel.each_index(count, seed => {
    if every_candidate.find_fault(generators.odd(u64(seed), most_nodes)) is some(fault) {
      fail error.other("odd outline {seed}: {fault}")
    }

    case = generators.doubling_back(u64(seed), most_nodes)
    if every_candidate.find_fault(case) is some(fault) {
      fail error.other("outline {seed} that doubles back: {fault}")
    }

    if not comparing.agrees(case.outline, case.allowed_error, case.corner_degrees) {
      fail error.other("outline {seed} that doubles back gets another answer from the reference")
    }
  })

  // These are small, and it takes many to meet a probe that doesn't settle.
  parallel.each_index(25 * count, seed => {
    case = generators.freely_drawn(u64(seed))
    if every_candidate.find_fault(case, probes_may_err: true) is some(fault) {
      fail error.other("freely drawn outline {seed}: {fault}")
    }

    if not comparing.agrees(case.outline, case.allowed_error, case.corner_degrees) {
      fail error.other("freely drawn outline {seed} gets another answer from the reference")
    }
  })

  parallel.each_index(10 * count, seed => {
    (case, wanted) = generators.with_sides(u64(seed), 60)
    if every_candidate.find_fault(case, straight_sides: wanted) is some(fault) {
      fail error.other("outline {seed} with straight sides: {fault}")
    }
  })

  parallel.each_index(10 * count, seed => {
    (case, wanted, decimals) = generators.with_decimals(u64(seed), 60)
    if every_candidate.find_fault(case, false, wanted, decimals) is some(fault) {
      fail error.other("outline {seed} with decimals: {fault}")
    }
  })
}

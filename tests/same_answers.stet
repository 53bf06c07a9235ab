// Compares the package with its reference version, on outlines that are too large for a test.
//
// Usage: same_answers [ICON_COUNT ODD_COUNT MOST_NODES]

import error
import parallel
import ../demo/icon_set
import ./comparing
import ./generators

fn main() {
  numbers = Env.args().map(arg => arg.to_int() else panic("the arguments are numbers"))
  for number in 0..(numbers.get(0) else 48) {
    icon = icon_set.icon(number)
    if not icon.outlines.all(outline => comparing.agrees(outline, icon.allowed_error)) {
      fail error.other("icon {number} gets another answer")
    }
  }

  parallel.each_index(numbers.get(1) else 1500, seed => {
    case = generators.odd(u64(seed), numbers.get(2) else 400)
    if not comparing.agrees(case.outline, case.allowed_error, case.corner_degrees) {
      fail error.other("odd outline {seed} gets another answer")
    }
  })

  // Most are small, since the reference ranks every run of edges.
  parallel.each_index(10 * (numbers.get(1) else 1500), seed => {
    (case, wanted) = generators.with_sides(u64(seed), if seed % 20 == 0 { 250 } else { 60 })
    if not comparing.agrees(case.outline, case.allowed_error, case.corner_degrees, wanted) {
      fail error.other("outline {seed} with straight sides gets another answer")
    }
  })

  parallel.each_index(4 * (numbers.get(1) else 1500), seed => {
    (case, wanted, decimals) =
      generators.with_decimals(u64(seed), if seed % 20 == 0 { 250 } else { 60 })
    if not comparing.agrees(
      case.outline, case.allowed_error, case.corner_degrees, wanted, decimals,
    ) {
      fail error.other("outline {seed} with decimals gets another answer")
    }
  })
}

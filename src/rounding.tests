import ./shapes { point }

test "a number becomes the nearest with that many decimals, and a half goes away from zero" {
  (number, decimals, rounded) = each(
    (19.10456970231175, 2, 19.1),
    (19.10456970231175, 9, 19.104569702),
    (2.5, 0, 3.0),
    (0.125, 2, 0.13),
    (0.49999999999999994, 0, 0.0),
    (2.675, 2, 2.67),  // The double is just below the half.
    (4503599.6279296875, 9, 4503599.627929688),
    (1e300, 9, 1e300),
  )

  expect round(number, decimals) == rounded and round(-number, decimals) == -rounded
}

test "a handle's x or y isn't rounded if it's exactly its node's, but is if it's only near" {
  node = point(0.875, 18.125)
  expect round_handle(point(0.875, 19.23), node, 1) == point(0.875, 19.2)
  expect round_handle(point(1.98, 18.125), node, 1) == point(2.0, 18.125)
  expect round_handle(point(0.8750000000000001, 0.875), node, 1) == point(0.9, 0.9)
}

test "a rounded handle's zero is never negative" {
  handle = round_handle(point(-0.02, -0.0), point(1.0, each(1.0, 0.0, -0.0)), 1)
  expect handle.x.bits() == 0 and handle.y.bits() == 0
}

// `to_fixed` works on the number's exact digits.
fn expect_as_text(number: F64, decimals: Decimals) {
  rounded = round(number, decimals)
  expect rounded == number.to_fixed(decimals).to_float()
  expect rounded.decimal_digits() is some((_, exponent)) and exponent >= -decimals
}

test "any number is rounded as its text is, and prints with no more decimals" (number: F64) {
  if number.is_finite() { expect_as_text(number, each(0..10)) }
}

test "numbers next to a half, of every size, are rounded as their text is" (
  bits: u64,
  decimals: Decimals,
) {
  for shift in 8..64 {
    half = F64.from_decimal(10 * Int(bits >> shift) + 5, -1 - decimals)
    for number in [half.nextafter(0.0), half, half.nextafter(F64.infinity())] {
      expect_as_text(number, decimals)
      expect_as_text(-number, decimals)
    }
  }
}

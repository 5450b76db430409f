fn money(part: Int, whole: u64) -> Money { Money(Integer.from_int(part), Nat.from_u64(whole)) }

test "a fraction is in lowest terms" {
  expect money(40_000, 15).fraction() == "8000/3"
  expect money(11_000, 2).fraction() == "5500"
  expect money(0, 7).fraction() == "0"
}

test "an amount has two places, and a half goes away from zero" {
  expect money(8000, 3).rounded() == "2666.67"
  expect money(18_505, 8).rounded() == "2313.13"
  expect money(-18_505, 8).rounded() == "-2313.13"
  expect money(1, 200).rounded() == "0.01"
  expect money(-1, 200).rounded() == "-0.01"
  expect money(1, 10).rounded() == "0.10"
  expect money(1999, 200).rounded() == "10.00"
  expect money(20 * 999_999_999, 1).rounded() == "19999999980.00"
}

test "an amount that rounds to nothing keeps its sign" {
  expect money(-1, 201).rounded() == "-0.00"
  expect money(1, 201).rounded() == "0.00"
  expect money(-1, 3).minus(money(-1, 3)).rounded() == "0.00"
}

test "amounts compare and subtract as fractions do" (a: i16, b: i16) {
  gap = Int(a) * 300 - Int(b) * 255
  expect money(a, 255).is_above(money(b, 300)) == (gap > 0)
  expect money(a, 255).minus(money(b, 300)) == money(gap, 255 * 300)
}

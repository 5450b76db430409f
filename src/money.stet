// Exact amounts of money, such as an expected cost or a saving.
import big { Integer, Nat }
import ./chance { divide_exactly }

// A fraction that may be negative. It's kept in lowest terms, so `==` compares values.
pub type Money { pub readonly numerator: Integer, pub readonly denominator: Nat }
  where not denominator.is_zero()

pub spec fn Money.equals_ratio(self, part: Int, whole: Int) -> Bool {
  whole > 0
    and @denominator.value() > 0
    and @numerator.value() * whole == part * @denominator.value()
}

pub fn Money.new(part: Integer, whole: Nat) -> Money {
  require not whole.is_zero()
  claim result.equals_ratio(part.value(), whole.value())

  common = part.magnitude.gcd(whole)
  numerator = Integer.from_sign_and_magnitude(part.negative, divide_exactly(part.magnitude, common))
  Money { numerator, denominator: divide_exactly(whole, common) }
}

// The numerator of the difference between two amounts, over the product of their denominators.
pub spec fn Money.lead_over(self, other: Money) -> Int {
  @numerator.value() * other.denominator.value() - other.numerator.value() * @denominator.value()
}

pub spec fn Money.is_difference(self, first: Money, second: Money) -> Bool {
  @equals_ratio(first.lead_over(second), first.denominator.value() * second.denominator.value())
}

pub fn Money.minus(self, other: Money) -> Money {
  claim result.is_difference(self, other)

  own_part = @numerator.mul(other.denominator.to_integer())
  other_part = other.numerator.mul(@denominator.to_integer())
  Money(own_part.sub(other_part), @denominator.mul(other.denominator))
}

pub fn Money.is_above(self, other: Money) -> Bool {
  claim result == (@lead_over(other) > 0)

  @minus(other).numerator.sign() > 0
}

// The exact value, such as 8000/3 or 5500.
pub fn Money.fraction(self) -> Text {
  spec above = signed_decimal(@numerator.value())
  claim result == above + "/" + decimal(@denominator.value())
    or (@denominator.value() == 1 and result == above)

  if @denominator == Nat.from_u64(1) { "{@numerator}" } else { "{@numerator}/{@denominator}" }
}

// The amount to two places. A negative one keeps its sign, even as -0.00.
pub fn Money.rounded(self) -> Text {
  sign = if @numerator.negative { "-" } else { "" }
  digits = @unsigned_hundredths().decimal().pad_start(3, '0')
  point = digits.size - 2
  "{sign}{digits[..point]}.{digits[point..]}"
}

fn Money.unsigned_hundredths(self) -> Integer {
  // **Rounded fairly.** This is the nearest number of hundredths, and a half goes away from zero.
  spec whole = @denominator.value()
  claim -whole < 2 * (result.value() * whole - 100 * @numerator.magnitude.value()) <= whole

  @numerator.abs().mul_int(100).div_rounded(@denominator.to_integer(), :half_up)
    else panic("a denominator isn't zero")
}

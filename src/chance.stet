// Exact chances, and how people write them.
import big { Nat }

// A fraction from 0 to 1. It's kept in lowest terms, so `==` compares values.
pub type Chance { pub readonly numerator: Nat, pub readonly denominator: Nat }

pub spec fn Chance.equals_ratio(self, part: Int, whole: Int) -> Bool {
  whole > 0
    and @denominator.value() > 0
    and @numerator.value() * whole == part * @denominator.value()
}

pub fn Chance.new(part: Nat, whole: Nat) -> Chance {
  require not whole.is_zero(), part.compare(whole) <= 0
  claim result.equals_ratio(part.value(), whole.value())

  common = part.gcd(whole)
  Chance { numerator: divide_exactly(part, common), denominator: divide_exactly(whole, common) }
}

pub fn Chance.zero() -> Chance { Chance(Nat.zero(), Nat.from_u64(1)) }
pub fn Chance.certain() -> Chance { Chance(Nat.from_u64(1), Nat.from_u64(1)) }

fn divide_exactly(number: Nat, factor: Nat) -> Nat {
  claim factor.value() > 0 and result.value() * factor.value() == number.value()

  division = number.div_rem(factor) else panic("a factor isn't zero")
  if not division.remainder.is_zero() { panic("a factor leaves no remainder") }
  division.quotient
}

// Reads a percentage, such as 60% or 12.5%, or a fraction, such as 1/3, of at most 1.
pub fn Chance.parse(text: Str) -> Chance? {
  (part, whole) = if text.strip_suffix("%") is some(number) {
    try parse_percentage(number)
  } else {
    (above, below) = text.cut('/')
    (try Nat.parse_decimal(above), try Nat.parse_decimal(try below))
  }

  if whole.is_zero() or part.compare(whole) > 0 { return none }
  Chance(part, whole)
}

fn parse_percentage(number: Str) -> (Nat, Nat)? {
  (units, after_point) = number.cut('.')
  decimals = after_point else ""
  (try Nat.parse_decimal("{units}{decimals}"), Nat.from_u64(10).pow(decimals.size + 2))
}

pub fn Chance.is_zero(self) -> Bool { @numerator.is_zero() }
pub fn Chance.is_certain(self) -> Bool { @numerator == @denominator }

pub fn Chance.is_above(self, other: Chance) -> Bool {
  @numerator.mul(other.denominator).compare(other.numerator.mul(@denominator)) > 0
}

// Returns none if `other` is the larger.
pub fn Chance.minus(self, other: Chance) -> Chance? {
  difference = try @numerator.mul(other.denominator).checked_sub(other.numerator.mul(@denominator))
  Chance(difference, @denominator.mul(other.denominator))
}

// Returns the numerators that these chances have over their lowest common denominator.
pub fn to_weights(chances: [Chance]) -> List<Nat> {
  var common = Nat.from_u64(1)
  for chance in chances {
    common = common.mul(divide_exactly(chance.denominator, common.gcd(chance.denominator)))
  }

  chances.map(chance => chance.numerator.mul(divide_exactly(common, chance.denominator)))
}

// The exact value, such as 3/8, 0 or 1.
pub fn Chance.fraction(self) -> Text {
  if @denominator == Nat.from_u64(1) { "{@numerator}" } else { "{@numerator}/{@denominator}" }
}

// A percentage to two places. Rounding never makes a chance look impossible or certain.
pub fn Chance.percent(self) -> Text {
  if @is_zero() { return "0%" }
  if @is_certain() { return "100%" }
  rounded = @numerator.to_integer().mul_int(10_000).div_rounded(@denominator.to_integer(), :half_up)
    else panic("a denominator isn't zero")
  hundredths = rounded.to_int() else panic("a chance is at most 1")
  match hundredths {
    0 => "<0.01%"
    10_000 => ">99.99%"
    else => "{hundredths / 100}.{(hundredths % 100).zero_pad(2)}%"
  }
}

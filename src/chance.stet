// Exact chances, and how people write them.
import big { Nat }

// A fraction from 0 to 1. It's kept in lowest terms, so `==` compares values.
pub type Chance { pub readonly numerator: Nat, pub readonly denominator: Nat }
  where not denominator.is_zero() and numerator.compare(denominator) <= 0

pub spec fn Chance.equals_ratio(self, part: Int, whole: Int) -> Bool {
  whole > 0
    and @denominator.value() > 0
    and @numerator.value() * whole == part * @denominator.value()
}

pub fn Chance.new(part: Nat, whole: Nat) -> Chance {
  require not whole.is_zero(), part.compare(whole) <= 0
  claim result.equals_ratio(part.value(), whole.value())

  common = part.gcd(whole)
  Chance { numerator: divide_exactly(part, common), denominator: divide_exactly(whole, common) }
}

pub fn Chance.zero() -> Chance { Chance(Nat.zero(), Nat.from_u64(1)) }
pub fn Chance.certain() -> Chance { Chance(Nat.from_u64(1), Nat.from_u64(1)) }

pub fn divide_exactly(number: Nat, factor: Nat) -> Nat {
  claim factor.value() > 0 and result.value() * factor.value() == number.value()

  division = number.div_rem(factor) else panic("a factor isn't zero")
  if not division.remainder.is_zero() { panic("a factor leaves no remainder") }
  division.quotient
}

spec fn number_in(digits: [u8]) -> Int { value_of_digits(digits, 10) }

// The numerator and denominator that a percentage stands for. For 12.5, they're 125 and 1000.
spec fn percentage_ratio(number: [u8]) -> (Int, Int) {
  (units, after_point) = number.cut('.')
  decimals = after_point else []
  (number_in(units + decimals), 100 * big.power(10, decimals.size))
}

spec fn written_ratio(text: [u8]) -> (Int, Int) {
  if text.ends_with("%") { return percentage_ratio(text[..text.size - 1]) }
  (above, below) = text.cut('/')
  (number_in(above), number_in(below else []))
}

pub spec fn Chance.is_written_as(self, text: [u8]) -> Bool {
  (part, whole) = written_ratio(text)
  @equals_ratio(part, whole)
}

// True if the text stands for exactly part / whole.
pub spec fn is_written_ratio(text: [u8], part: Int, whole: Int) -> Bool {
  (written_part, written_whole) = written_ratio(text)
  whole > 0 and written_whole > 0 and part * written_whole == written_part * whole
}

pub proof fn written_chance_keeps_its_ratio(chance: Chance, text: [u8], part: Int, whole: Int) {
  about chance.is_written_as(text), chance.equals_ratio(part, whole)
  claim if chance.is_written_as(text) and chance.equals_ratio(part, whole) {
    is_written_ratio(text, part, whole)
  }
}

// Reads a percentage, such as 60% or 12.5%, or a fraction, such as 1/3, of at most 1.
pub fn Chance.parse(text: Str) -> Chance? {
  // **As written.** Nothing is rounded when a chance is read.
  claim if result is some(chance) { chance.is_written_as(text) }

  (part, whole) = if text.strip_suffix("%") is some(number) {
    try parse_percentage(number)
  } else {
    (above, below) = text.cut('/')
    (try Nat.parse_decimal(above), try Nat.parse_decimal(try below))
  }

  if whole.is_zero() or part.compare(whole) > 0 { return none }
  Chance(part, whole)
}

fn parse_percentage(number: Str) -> (Nat, Nat)? {
  claim if result is some((part, whole)) {
    (part.value(), whole.value()) == percentage_ratio(number)
  }

  (units, after_point) = number.cut('.')
  decimals = after_point else ""
  (try Nat.parse_decimal("{units}{decimals}"), Nat.from_u64(10).pow(decimals.size + 2))
}

pub fn Chance.is_zero(self) -> Bool { @numerator.is_zero() }
pub fn Chance.is_certain(self) -> Bool { @numerator == @denominator }

// The numerator of the difference between two chances, over the product of their denominators.
pub spec fn Chance.lead_over(self, other: Chance) -> Int {
  @numerator.value() * other.denominator.value() - other.numerator.value() * @denominator.value()
}

pub fn Chance.is_above(self, other: Chance) -> Bool {
  claim result == (@lead_over(other) > 0)

  @numerator.mul(other.denominator).compare(other.numerator.mul(@denominator)) > 0
}

pub spec fn Chance.is_difference(self, larger: Chance, smaller: Chance) -> Bool {
  @equals_ratio(larger.lead_over(smaller), larger.denominator.value() * smaller.denominator.value())
}

// Returns none if `other` is the larger.
pub fn Chance.minus(self, other: Chance) -> Chance? {
  claim match result {
    some(gap) => gap.is_difference(self, other)
    none => @lead_over(other) < 0
  }

  difference = try @numerator.mul(other.denominator).checked_sub(other.numerator.mul(@denominator))
  Chance(difference, @denominator.mul(other.denominator))
}

pub spec fn total_of(weights: [Nat]) -> Int { weights.sum(weight => weight.value()) }

pub fn add_up(weights: [Nat]) -> Nat {
  claim result.value() == total_of(weights)

  var total = Nat.zero()
  for weight in weights { total = total.add(weight) }
  total
}

// Returns the numerators that these chances have over their lowest common denominator, or none if
// they don't add up to 1.
pub fn to_weights(chances: [Chance]) -> List<Nat>? {
  // **Weights are chances.** Each weight's share of the total is exactly its chance.
  claim if result is some(weights) {
    weights.size == chances.size and every kind, chance in chances {
      chance.equals_ratio(weights[kind].value(), total_of(weights))
    }
  }

  var common = Nat.from_u64(1)
  for chance in chances {
    // No denominator is zero, so their common multiple isn't.
    invariant common.value() > 0

    common = lowest_common_multiple(common, chance.denominator)
  }

  weights = chances.map(chance => chance.numerator_over(common))
  if add_up(weights) == common { weights } else { none }
}

fn lowest_common_multiple(a: Nat, b: Nat) -> Nat {
  claim if not a.is_zero() and not b.is_zero() { result.value() > 0 }

  a.mul(divide_exactly(b, a.gcd(b)))
}

fn Chance.numerator_over(self, multiple: Nat) -> Nat {
  claim if multiple.value() > 0 { @equals_ratio(result.value(), multiple.value()) }

  @numerator.mul(divide_exactly(multiple, @denominator))
}

// The exact value, such as 3/8, 0 or 1.
pub fn Chance.fraction(self) -> Text {
  claim result == decimal(@numerator.value()) + "/" + decimal(@denominator.value())
    or (@denominator.value() == 1 and result == decimal(@numerator.value()))

  if @denominator == Nat.from_u64(1) { "{@numerator}" } else { "{@numerator}/{@denominator}" }
}

// True if this many hundredths of a percent is the nearest to the chance, with a half going up.
spec fn Chance.rounds_to(self, hundredths: Int) -> Bool {
  whole = @denominator.value()
  -whole < 2 * (hundredths * whole - 10_000 * @numerator.value()) <= whole
}

// A percentage to two places. Rounding never makes a chance look impossible or certain.
pub fn Chance.percent(self) -> Text {
  // **No false verdicts.** Only a chance of exactly 0 or 1 is shown as 0% or 100%.
  claim (result == "0%") == (@numerator.value() == 0)
  claim if result == "100%" { @numerator.value() == @denominator.value() }

  // **Rounded fairly.** Any other is the nearest hundredth, but never 0.00% or 100.00%.
  claim result == "0%"
    or result == "100%"
    or (result == "<0.01%" and @rounds_to(0))
    or (result == ">99.99%" and @rounds_to(10_000))
    or any shown in 1..10_000 {
      @rounds_to(shown) and result == decimal(shown / 100) + "." + zero_padded(shown % 100, 2) + "%"
    }

  if @is_zero() { return "0%" }
  if @is_certain() { return "100%" }
  rounded = @numerator.to_integer().mul_int(10_000).div_rounded(@denominator.to_integer(), :half_up)
    else panic("a denominator isn't zero")
  hundredths = rounded.to_int() else panic("a chance is at most 1")
  match hundredths {
    0 => "<0.01%"
    10_000 => ">99.99%"
    else => "{hundredths / 100}.{(hundredths % 100).zero_pad(2)}%"
  }
}

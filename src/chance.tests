fn chance(text: Str) -> Chance { Chance.parse(text) else panic("the test's chance is valid") }

test "percentages and fractions are read exactly" {
  expect chance("60%").fraction() == "3/5"
  expect chance("12.5%") == chance("2/16")
  expect chance("0%").fraction() == "0"
  expect chance("100.00%").fraction() == "1"
  expect chance("0.0000000000000000000001%").fraction() == "1/1000000000000000000000000"
}

test "anything else is refused" {
  text =
    each("", "%", ".%", "60", "0.6", "-1%", "100.1%", "1.2.3%", "1/0", "0/0", "3/2", "1/", "1/2%")
  expect Chance.parse(text) is none
}

test "a percentage is rounded, but never to 0% or 100%" {
  expect chance("2/3").percent() == "66.67%"
  expect chance("1.005%").percent() == "1.01%"
  expect chance("0/7").percent() == "0%"
  expect chance("7/7").percent() == "100%"
  expect chance("0.004%").percent() == "<0.01%"
  expect chance("99.995%").percent() == ">99.99%"
}

test "a percentage is the nearest hundredth, and a half goes up" (a: u16, b: u16) {
  part = Int(a) + 1
  whole = part + Int(b) + 1
  shown = chance("{part}/{whole}").percent()
  hundredths = match shown {
    "<0.01%" => 0
    ">99.99%" => 10_000
    else => shown.trim_suffix("%").replace(".", "").to_int() else panic("it's a number")
  }

  expect -whole < 2 * (hundredths * whole - 10_000 * part) <= whole
}

test "chances compare and subtract as fractions do" (a: u8, b: u8) {
  first = chance("{a}/255")
  second = chance("{b}/300")
  gap = Int(a) * 300 - Int(b) * 255
  expect first.is_above(second) == (gap > 0)
  expect first.minus(second) == Chance.parse("{gap}/{255 * 300}")
}

test "weights share the lowest common denominator" {
  weights = to_weights([chance("1/3"), chance("50%"), chance("0%"), chance("1/6")])
    else panic("they add up to 1")
  expect weights.map(weight => weight.decimal()) == ["2", "3", "0", "1"]
}

test "chances have weights just when they add up to 1" {
  sun = each(0..=6)
  rain = each(0..=4)
  weights = to_weights([chance("{sun}/6"), chance("{rain}/4")])
  expect (weights is not none) == (2 * sun + 3 * rain == 12)
}

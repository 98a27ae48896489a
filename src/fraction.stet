// Exact numbers of any size.
import big { Integer }

pub data Fraction { top: Integer, bottom: Integer } where bottom.sign() > 0

// Returns -1, 0 or 1, as this is less than, equal to or greater than `whole`.
pub fn Fraction.compare(self, whole: Int) -> Int {
  claim result == (@top.value() - whole * @bottom.value()).sign()

  @top.compare(@bottom.mul_int(whole))
}

pub spec fn Fraction.is_at_most(self, other: Fraction) -> Bool {
  @top.value() * other.bottom.value() <= other.top.value() * @bottom.value()
}

pub fn Fraction.to_float(self) -> F64 {
  @top.divide_to_float(@bottom) else panic("the limits on input keep a result in a float")
}

pub fn lesser(a: Integer, b: Integer) -> Integer {
  claim result.value() == min(a.value(), b.value())

  if a.compare(b) <= 0 { a } else { b }
}

pub fn greater(a: Integer, b: Integer) -> Integer {
  claim result.value() == max(a.value(), b.value())

  if a.compare(b) >= 0 { a } else { b }
}

// Writes two places, and rounds up, so that a bound is still a bound.
pub fn Fraction.text_rounded_up(self) -> Text {
  require not @top.negative
  claim result.bytes == two_places(@hundredths_up())

  hundredths = @top.mul_int(100).div_rounded(@bottom, :ceiling) else panic("the bottom isn't 0")
  prove hundredths.value() == @hundredths_up()
  split = hundredths.div_rem_floor(Integer.from_int(100)) else panic("100 isn't 0")
  places = split.remainder.to_int() else panic("it's under 100")
  "{split.quotient.decimal()}.{places / 10}{places % 10}"
}

// The fewest hundredths that are at least this number.
pub spec fn Fraction.hundredths_up(self) -> Int {
  claim (result - 1) * @bottom.value() < @top.value() * 100 <= result * @bottom.value()

  (@top.value() * 100 + @bottom.value() - 1).floor_div(@bottom.value())
}

pub proof fn rounding_keeps_order(less: Fraction, more: Fraction) {
  require less.is_at_most(more)
  claim less.hundredths_up() <= more.hundredths_up()

  mul_monotonic(
    more.top.value() * 100,
    more.hundredths_up() * more.bottom.value(),
    less.bottom.value(),
  )
}

pub spec fn two_places(hundredths: Int) -> [u8] {
  signed_decimal(hundredths / 100)
    + ".".bytes
    + signed_decimal(hundredths % 100 / 10)
    + signed_decimal(hundredths % 10)
}

fn over(top: Int, bottom: Int) -> Fraction {
  Fraction { top: Integer.from_int(top), bottom: Integer.from_int(bottom) }
}

test "a fraction is compared and rounded exactly" {
  expect [-4, -3, -2].map(whole => over(-9, 3).compare(whole)) == [1, 0, -1]
  expect over(0, 7).text_rounded_up() == "0.00"
  expect over(7, 100).text_rounded_up() == "0.07"
  expect over(700_000_000_000_000_001, 100_000_000_000_000_000).text_rounded_up() == "7.01"
  expect over(99_999, 1000).text_rounded_up() == "100.00"
}

// Reads and writes values as a builder spells them, such as 4k7, -1.5V, 0.1% and 1/12. Reading is
// exact: a number with more places than can be kept is refused, and not rounded.
import ./parts { Travel }
import ./tolerance { Tolerance }

// Reads a decimal with no sign, in units of its last allowed place.
pub fn parse_scaled(text: Str, places: Int) -> Size? {
  (whole, after) = text.cut('.')
  fraction = after else ""
  if fraction.size > places or (whole.is_empty() and fraction.is_empty()) { return none }
  Size.of(try "{whole}{fraction.pad_end(places, '0')}".parse_digits(10))
}

pub fn parse_signed(text: Str, places: Int) -> Int? {
  if text.strip_prefix("-") is some(rest) { return -(try parse_scaled(rest, places)) }
  parse_scaled(text.trim_prefix("+"), places)
}

// In micro-ohms. The letter may end the number or stand for its point. A small m could mean either
// milliohms or megohms, so it isn't accepted.
pub fn parse_ohms(text: Str) -> Size? {
  for (letter, places) in [("R", 6), ("r", 6), ("k", 9), ("K", 9), ("M", 12)] {
    (whole, some(fraction)) = text.cut_text(letter) else continue
    return parse_scaled(if fraction.is_empty() { "{whole}" } else { "{whole}.{fraction}" }, places)
  }

  parse_scaled(text, 6)
}

// In microvolts.
pub fn parse_volts(text: Str) -> Int? {
  if text.strip_suffix("mV") is some(number) { return parse_signed(number, 3) }
  parse_signed(text.trim_suffix("V"), 6)
}

pub fn parse_tolerance(text: Str) -> Tolerance? {
  Tolerance.of(try parse_scaled(try text.strip_suffix("%"), 4))
}

// Rounds down to a whole degree, which can only overstate a slip.
pub fn parse_turns(text: Str) -> Travel? {
  Travel.of(try (try parse_scaled(text, 3)).mul_div(360, 1000, :floor))
}

// Reads a decimal, or one over another, as a signed top and a bottom.
pub fn parse_fraction(text: Str) -> (Int, Size)? {
  (top, bottom) = text.cut('/')
  (try parse_signed(top, 9), try parse_scaled(bottom else "1", 9))
}

fn scaled_text(value: Size, places: Int) -> Text {
  unit = 10.pow(places)
  fraction = (value % unit).zero_pad(places)
  trimmed("{value / unit}.{fraction}")
}

pub fn ohms_text(micro_ohms: Size) -> Text {
  if micro_ohms >= 1_000_000_000_000 { return "{scaled_text(micro_ohms, 12)}M" }
  if micro_ohms >= 1_000_000_000 { return "{scaled_text(micro_ohms, 9)}k" }
  "{scaled_text(micro_ohms, 6)}R"
}

pub fn tolerance_text(tolerance: Tolerance) -> Text { "{scaled_text(tolerance, 4)}%" }

// With two places, like a pitch error.
pub fn cents_text(hundredths: Size) -> Text {
  "{hundredths / 100}.{(hundredths % 100).zero_pad(2)}"
}

// Rounds to at most this many places.
pub fn number_text(value: F64, places: Int) -> Text {
  text = trimmed(value.to_fixed(places))
  if text == "-0" { "0" } else { text }
}

// Drops the zeros that end a fraction, and then a bare point.
fn trimmed(number: Str) -> Text {
  if not number.has('.') { return number }
  var rest = number
  while rest.strip_suffix("0") is some(shorter) { rest = shorter }
  rest.trim_suffix(".")
}

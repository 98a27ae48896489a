// One line of a project file: a keyword, its values in order, and any options written as
// name=value.
import ./notation
import ./parts { Resistor }
import ./tolerance { Rated, Tolerance }

// What's wrong with a project file, and where, unless it's something that the file lacks.
pub data Mistake { line: Int?, message: Text }

pub type Statement {
  pub readonly line: Int,
  pub readonly keyword: Text,
  // What hasn't been read yet.
  values: List<Text>,
  options: Map<Text, Text>,
}

const max_microvolts = 1_000_000_000

// Returns none for a line that's blank or only a comment.
pub fn split(text: Str, line: Int) -> Statement? {
  words = text.cut('#').0.words().list()
  var statement = Statement { line, keyword: try words.first(), values: [], options: Map() }
  for word in words[1..] {
    (name, some(value)) = word.cut('=') else {
      statement.values.push(word)
      continue
    }

    if statement.options.has(name) { fail statement.mistake("{name}= is given twice") }
    statement.options[name] = value
  }

  statement
}

pub fn Statement.mistake(self, message: Str) -> Mistake { Mistake { line: @line, message } }

pub fn Statement.unexpected(self, word: Str, wanted: Str) -> Mistake {
  @mistake("expected {wanted}, but found '{word}'")
}

// Takes the next value. `wanted` describes it, in case it's missing or `parse` returns none.
pub fn Statement.value<T: Owned>(edit self, wanted: Str, parse: fn(Str) -> T?) -> T {
  if @values.is_empty() { fail @mistake("expected {wanted}") }
  word = @values.remove(0)
  parse(word) else fail @unexpected(word, wanted)
}

pub fn Statement.option<T: Owned>(edit self, name: Str, wanted: Str, parse: fn(Str) -> T?) -> T? {
  word = try @options.swap_remove(name)
  parse(word) else fail @unexpected(word, wanted)
}

pub fn Statement.required<T: Owned>(edit self, name: Str, wanted: Str, parse: fn(Str) -> T?) -> T {
  @option(name, wanted, parse) else fail @mistake("expected {name}= with {wanted}")
}

// Refuses whatever is left, so that a misspelled option isn't ignored.
pub fn Statement.finish(self) {
  if @values.first() is some(word) { fail @unexpected(word, "the end of the line") }
  if @options.keys().first() is some(name) { fail @mistake("{@keyword} has no option {name}=") }
}

pub const a_voltage = "a voltage from -1000V to 1000V"

pub fn parse_voltage(word: Str) -> Int? {
  microvolts = try notation.parse_volts(word)
  if microvolts.abs() <= max_microvolts { microvolts } else { none }
}

pub fn Statement.microvolts(edit self) -> Int { @value(a_voltage, word => parse_voltage(word)) }

pub fn Statement.tolerance(edit self) -> Tolerance {
  @value("a tolerance from 0% to 50%", word => notation.parse_tolerance(word))
}

// A resistance and its tolerance.
pub fn Statement.resistor(edit self) -> Resistor {
  exact = @value("a resistance from 1R to 100M", word => Resistor.of(Rated {
    nominal: try notation.parse_ohms(word),
  }))

  Rated { nominal: exact.nominal, tolerance: @tolerance() }
}

test "a statement is read piece by piece, and nothing may be left" {
  var statement = split("  trimmer\t1k turns=25 10% x3 # spare", 7) else panic("it isn't blank")
  expect statement.keyword == "trimmer"
  expect statement.resistor() == Rated { nominal: 1_000_000_000, tolerance: 100_000 }
  expect statement.finish() fails Mistake { line: some(7), .. }
  expect statement.value("a count", word => word.trim_prefix("x").to_int()) == 3
  expect statement.finish() fails Mistake { message: "trimmer has no option turns=", .. }
  expect statement.required("turns", "a number", word => word.to_int()) == 25
  expect statement.finish() succeeds
  expect split("  # nothing", 1) is none
}

// Reads a project file. README.md describes the format.
import ./chain { Chain, Microvolts }
import ./design { Accuracy, Project }
import ./drawer { Boards, Drawer }
import ./notation
import ./parts { Part, Resistor, Trimmer }
import ./stage { Gain, Kind, Offset, Stage, is_within_ratio, max_ratio }
import ./statement { Mistake, Statement, a_voltage, parse_voltage, split }
import ./tolerance { Range, Rated }
import ./trim { Precision }

// With the limit on each gain, this keeps the product of all the gains within a float.
const max_stages = 64

// What a fixed stage's impedance is kept within, unless the file says: 10k to 1M.
const fixed_impedance = Range { low: 10_000_000_000, high: 1_000_000_000_000 }

// A perfect hand would make every design's pitch error zero.
type HandPrecision = Precision where it >= 1

type Keyword =
  | boards
  | supply
  | headroom
  | input
  | octave
  | source
  | load
  | precision
  | accuracy
  | reference
  | divider
  | amplifier
  | resistor
  | trimmer

// What has been read so far. Voltages are in microvolts.
data Draft {
  boards: Boards? = none,
  supply: (Int, Int)? = none,
  headroom: Size? = none,
  input: (Int, Int)? = none,
  octave: Size? = none,
  source: Rated? = none,
  load: Resistor? = none,
  precision: HandPrecision? = none,
  accuracy: Accuracy? = none,
  positive_reference: Rated? = none,
  negative_reference: Rated? = none,
  drawer: Drawer = Drawer {},
  // These are read last, since a stage may come before the reference that it uses.
  stages: List<Statement> = [],
}

pub fn parse(text: Str) -> Project {
  var draft = Draft {}
  for index, line in text.trim_prefix("\u{feff}").lines() {
    draft.add(split(line, index + 1) else continue)
  }

  (lowest, highest) = draft.supply else fail missing("supply -12V 12V")
  (first, last) = draft.input else fail missing("input 0V 5V")
  headroom = draft.headroom else 0
  if lowest + headroom >= highest - headroom {
    fail Mistake { line: none, message: "the headroom leaves nothing of the supply" }
  }

  chain = Chain {
    stages: draft.read_stages(),
    input: Microvolts { low: first, high: last },
    limits: Microvolts { low: lowest + headroom, high: highest - headroom },
    octave: draft.octave else 1_000_000,
    source: draft.source else Rated { nominal: 0 },
    load: draft.load,
    precision: draft.precision else 5,
  }

  for index, line in draft.stages {
    if chain.stages[index].is_trimmed() { check_group(chain, index, line) }
  }

  Project { chain, drawer: draft.drawer, boards: draft.boards else 1, accuracy: draft.accuracy }
}

fn check_group(chain: Chain, index: Int, line: Statement) {
  gain = chain.group_goal(index).gain
  (top, bottom) = (gain.low.abs(), gain.over)
  if top.compare(bottom.mul_int(max_ratio)) > 0 or bottom.compare(top.mul_int(max_ratio)) > 0 {
    name = chain.group_name(index)
    fail line.mistake("the size of a group's gain ({name}) has to be from 0.0001 to 10000")
  }
}

fn missing(example: Str) -> Mistake {
  Mistake { line: none, message: "the file needs a line such as '{example}'" }
}

fn Draft.add(edit self, take line: Statement) {
  keyword = Keyword.from_name(line.keyword) else fail line.unexpected(
    line.keyword,
    "one of {Keyword.all.map(each => each.name).join(", ")}",
  )
  match keyword {
    :boards => set(
      edit @boards,
      line.value("a number of boards from 1", word => Boards.of(try word.to_int())),
      line,
    )
    :supply => set(edit @supply, read_volts_range(edit line), line)
    :headroom =>
      set(edit @headroom, read_voltage_from(edit line, 0, "a voltage from 0V to 1000V"), line)
    :input => set(edit @input, read_volts_range(edit line), line)
    :octave =>
      set(edit @octave, read_voltage_from(edit line, 1, "a voltage above 0V, up to 1000V"), line)
    :source => set(edit @source, line.resistor(), line)
    :load => set(edit @load, line.resistor(), line)
    :precision => set(
      edit @precision,
      line.value("whole degrees from 1 to 360", word => HandPrecision.of(try word.to_int())),
      line,
    )
    :accuracy => set(
      edit @accuracy,
      line.value(
        "an accuracy from 0 to 1200 cents, with no unit and at most two places",
        word => Accuracy.of(try notation.parse_scaled(word, 2)),
      ),
      line,
    )
    :reference => @add_reference(edit line)
    :resistor => @add_stock(:resistor(line.resistor()), edit line)
    :trimmer => {
      track = line.resistor()
      travel =
        line.required("turns", "a number from 0.1 to 1000", word => notation.parse_turns(word))
      @add_stock(:trimmer(Trimmer { track, travel }), edit line)
    }
    :divider | :amplifier => {
      if @stages.size == max_stages { fail line.mistake("a chain has at most {max_stages} stages") }
      return @stages.push(line)
    }
  }

  line.finish()
}

fn set<T>(edit setting: T?, take value: T, line: Statement) {
  if setting is not none {
    fail line.mistake("this {line.keyword} repeats an earlier one")
  }

  setting = value
}

fn read_volts_range(edit line: Statement) -> (Int, Int) {
  low = line.microvolts()
  high = line.microvolts()
  if low >= high {
    fail line.mistake("the first voltage has to be below the second")
  }

  (low, high)
}

fn read_voltage_from(edit line: Statement, least: Size, wanted: Str) -> Size {
  line.value(wanted, word => {
    microvolts = try parse_voltage(word)
    if microvolts >= least { Size(microvolts) } else { none }
  })
}

fn Draft.add_reference(edit self, edit line: Statement) {
  microvolts = line.microvolts()
  if microvolts == 0 { fail line.mistake("a reference can't be 0V") }
  edit side = if microvolts > 0 { @positive_reference } else { @negative_reference }
  set(edit side, Rated { nominal: microvolts.abs(), tolerance: line.tolerance() }, line)
}

// Two lines for the same part are two bags of it.
fn Draft.add_stock(edit self, part: Part, edit line: Statement) {
  count = line.value(
    "a count such as x20",
    word => Size.of(try (try word.strip_prefix("x")).parse_digits(10)),
  )
  total = Size.of(@drawer.held(part) + count) else fail line.mistake("that's too many to count")
  @drawer.counts[part] = total
}

fn Draft.read_stages(self) -> List<Stage> {
  if @stages.is_empty() { fail missing("amplifier scale gain=-1") }
  var stages = List<Stage>()
  for line in @stages {
    stage = @read_stage(line)
    if stages.any(other => other.name == stage.name) {
      fail line.mistake("there's already a stage named {stage.name}")
    }

    stages.push(stage)
  }

  stages
}

fn Draft.read_stage(self, take line: Statement) -> Stage {
  name = line.value("the stage's name", word => parse_name(word))
  (top, bottom) =
    line.required("gain", "a gain such as -1.2 or 1/12", word => notation.parse_fraction(word))
  is_divider = line.keyword == Keyword.divider.name
  if is_divider and not (0 < top < bottom) {
    fail line.mistake("a divider's gain is between 0 and 1")
  }

  if not is_divider and top >= 0 {
    fail line.mistake("a summing amplifier inverts, so its gain is negative")
  }

  if not is_within_ratio(top.abs(), bottom) {
    fail line.mistake("a gain's size has to be from 0.0001 to 10000")
  }

  kind: Kind = if is_divider { :divider } else { :amplifier(@read_offset(edit line)) }
  var impedance =
    line.option("impedance", "a range such as 50k..200k", word => parse_impedance(word))
  allowance =
    line.option("fixed", "an allowance from 0% to 50%", word => notation.parse_tolerance(word))
  line.finish()
  if allowance is not none and impedance is none { impedance = fixed_impedance }
  Stage { name, kind, gain: Gain { top: top.abs(), bottom }, impedance, allowance }
}

fn Draft.read_offset(self, edit line: Statement) -> Offset? {
  shift = try line.option("offset", a_voltage, word => parse_voltage(word))
  if shift == 0 { return none }

  (found, sign) = if shift > 0 {
    (@negative_reference, "negative")
  } else {
    (@positive_reference, "positive")
  }

  reference =
    found else fail line.mistake("the amplifier inverts, so this offset needs a {sign} reference")
  if not is_within_ratio(shift.abs(), reference.nominal) {
    fail line.mistake("an offset's size has to be from 0.0001 to 10000 times its reference")
  }

  Offset { shift, reference }
}

fn parse_name(word: Str) -> Text? {
  if word.char_list().any(char => char.is_unsafe_to_print()) { none } else { word }
}

fn parse_impedance(word: Str) -> Range? {
  (first, last) = word.cut_text("..")
  low = try notation.parse_ohms(first)
  high = try notation.parse_ohms(try last)
  if low <= high { Range { low, high } } else { none }
}

// A slow model of the builder's bench. It solders one board with each part at an end of its
// tolerance, calibrates it by measuring, and plays it. It uses the program's types, but none of its
// functions.
import ./chain { Chain }
import ./parts { Arm, Network }
import ./stage { Build }
import ./tolerance { Rated }

// Each bit puts one value at its low or its high end.
data Corner { bits: Int, used: Int = 0 }

// `strays` is whether a fixed stage left its allowance, or any stage its impedance range.
// `misreads` is whether a trimmer was set by a reading that clipping spoils. `stages` is empty
// until a board has been measured.
pub data Measured {
  cents: F64 = 0.0,
  clips: Bool = false,
  strays: Bool = false,
  misreads: Bool = false,
  stages: List<Readings> = [],
}

pub data Readings { volts: Extent, ohms: Extent }
pub data Extent { low: F64, high: F64 }

fn Extent.and_also(self, other: Extent) -> Extent {
  Extent { low: min(@low, other.low), high: max(@high, other.high) }
}

fn Measured.add(edit self, other: Measured) {
  @cents = max(@cents, other.cents)
  @clips = @clips or other.clips
  @strays = @strays or other.strays
  @misreads = @misreads or other.misreads
  if @stages.is_empty() { @stages = other.stages }
  for index, edit stage in @stages {
    stage.volts = stage.volts.and_also(other.stages[index].volts)
    stage.ohms = stage.ohms.and_also(other.stages[index].ohms)
  }
}

// Resistances are in micro-ohms, and a position is a fraction of the travel.
data RealArm { network: F64, track: F64, slip: F64, position: F64 = 0.0 }
data RealStage { is_divider: Bool, anchor: F64, gain: RealArm, offset: RealArm?, reference: F64 }
data RealBoard { stages: List<RealStage>, source: F64, load: F64 }

fn Corner.sign(edit self) -> F64 {
  @used += 1
  if ((@bits >> (@used - 1)) & 1) == 0 { -1.0 } else { 1.0 }
}

fn Corner.value(edit self, rated: Rated) -> F64 {
  if rated.tolerance == 0 { return F64(rated.nominal) }
  F64(rated.nominal) * (1.0 + @sign() * F64(rated.tolerance) / 1e6)
}

fn Corner.network(edit self, network: Network) -> F64 {
  match network {
    :single(a) => @value(a)
    :series(a, b) => @value(a) + @value(b)
    :parallel(a, b) => 1.0 / (1.0 / @value(a) + 1.0 / @value(b))
  }
}

fn Corner.arm(edit self, arm: Arm, precision: Int) -> RealArm {
  network = @network(arm.network)
  trimmer = arm.trimmer else return RealArm { network, track: 0.0, slip: 0.0 }
  RealArm {
    network,
    track: @value(trimmer.track),
    slip: @sign() * F64(precision) / F64(trimmer.travel),
  }
}

fn Corner.solder(edit self, chain: Chain, builds: [Build]) -> RealBoard {
  var board = RealBoard { stages: [], source: @value(chain.source), load: F64.infinity() }
  if chain.load is some(load) { board.load = @value(load) }
  var references = Map<Int, F64>()
  for index, build in builds {
    var real = RealStage {
      is_divider: chain.stages[index].kind is :divider,
      anchor: @network(build.anchor),
      gain: @arm(build.gain, chain.precision),
      offset: none,
      reference: 0.0,
    }

    if chain.stages[index].kind is :amplifier(some(offset)) {
      real.offset = @arm(build.offset else panic("an offset has an arm"), chain.precision)
      sign = -offset.shift.sign()
      if not references.has(sign) { references[sign] = @value(offset.reference) }
      real.reference = F64(sign) * references[sign] / 1e6
    }

    board.stages.push(real)
  }

  board
}

fn RealArm.ohms(self) -> F64 { @network + @track * @position }

// What an ohmmeter reads at a stage's input. An amplifier's summing point is at ground.
fn RealBoard.resistance_into(self, index: Int) -> F64 {
  stage = @stages.get(index) else return @load
  if not stage.is_divider { return stage.gain.ohms() }
  stage.gain.ohms() + 1.0 / (1.0 / stage.anchor + 1.0 / @resistance_into(index + 1))
}

// Drives a stage, and measures its output with the rest of the board connected. This carries a
// Thevenin equivalent, in place of the program's formulas.
fn RealBoard.probe(self, index: Int, volts: F64) -> F64 {
  stage = @stages[index]
  upper = stage.gain.ohms() + if index == 0 { @source } else { 0.0 }
  if not stage.is_divider {
    offset_current = if stage.offset is some(arm) { stage.reference / arm.ohms() } else { 0.0 }
    return -stage.anchor * (volts / upper + offset_current)
  }

  open_volts = volts * stage.anchor / (upper + stage.anchor)
  inner = upper * stage.anchor / (upper + stage.anchor)
  open_volts / (1.0 + inner / @resistance_into(index + 1))
}

// Turns a trimmer until a reading is on target. The inverse of a reading is
// linear in the position, so the two ends tell where that is.
fn RealBoard.adjust(
  edit self,
  target: F64,
  reading: fn(RealBoard) -> F64,
  turn_to: fn(edit RealBoard, F64),
) -> Bool {
  turn_to(edit self, 0.0)
  at_start = 1.0 / reading(self)
  turn_to(edit self, 1.0)
  position = (1.0 / target - at_start) / (1.0 / reading(self) - at_start)
  turn_to(edit self, position)
  -1e-9 <= position <= 1.0 + 1e-9
}

fn RealArm.let_slip(edit self) { @position = (@position + @slip).clamp(0.0, 1.0) }

fn targets(chain: Chain, index: Int) -> (F64, F64) {
  stage = chain.stages[index]
  size = F64(stage.gain.top) / F64(stage.gain.bottom)
  match stage.kind {
    :divider => (size, 0.0)
    :amplifier(none) => (-size, 0.0)
    :amplifier(some(offset)) => (-size, F64(offset.shift) / 1e6)
  }
}

// Drives one stage, and measures at a later one.
fn RealBoard.probe_across(self, first: Int, last: Int, input: F64) -> F64 {
  var volts = input
  for index in first..=last { volts = @probe(index, volts) }
  volts
}

// How the builder reads a group. He takes its gain from two inputs, and its offset from the line
// through those readings, unless he reads that at 0V.
pub data Method { inputs: Extent = Extent { low: 0.0, high: 1.0 }, reads_at_zero: Bool = true }

// A trimmed stage, and the first and last stages that it's measured across.
pub data Group { index: Int, first: Int, last: Int }

// In the order that they're set.
pub fn groups(chain: Chain) -> List<Group> {
  var found = List<Group>(), last = chain.stages.size - 1
  for index, stage in reverse chain.stages {
    if stage.allowance is not none { continue }
    first = if chain.stages[..index].all(earlier => earlier.allowance is not none) {
      0
    } else {
      index
    }

    found.push(Group { index, first, last })
    last = index - 1
  }

  found
}

fn RealBoard.read_gain(self, group: Group, method: Method) -> F64 {
  Extent { low, high } = method.inputs
  (@probe_across(group.first, group.last, high) - @probe_across(group.first, group.last, low))
    / (high - low)
}

fn RealBoard.read_offset(self, group: Group, method: Method) -> F64 {
  input = if method.reads_at_zero { 0.0 } else { method.inputs.low }
  @probe_across(group.first, group.last, input) - @read_gain(group, method) * input
}

fn RealBoard.set_group(edit self, chain: Chain, group: Group, method: Method) -> Bool {
  Group { index, first, last } = group
  var gain = 1.0, shift = 0.0
  for member in first..=last {
    (own_gain, own_shift) = targets(chain, member)
    gain *= own_gain
    shift = shift * own_gain + own_shift
  }

  is_gain_set = @adjust(
    gain,
    board => board.read_gain(group, method),
    (board, position) => board.stages[index].gain.position = position,
  )
  @stages[index].gain.let_slip()
  if @stages[index].offset is none { return is_gain_set }

  // With the reference unplugged, what's left at the output is the other stages' offsets.
  reference = replace(edit @stages[index].reference, 0.0)
  others = @read_offset(group, method)
  @stages[index].reference = reference
  is_offset_set = @adjust(
    shift - others,
    board => board.read_offset(group, method) - others,
    (board, position) => if edit board.stages[index].offset is some(arm) {
      arm.position = position
    },
  )
  if edit @stages[index].offset is some(arm) { arm.let_slip() }
  is_gain_set and is_offset_set
}

fn is_clipped(chain: Chain, index: Int, volts: F64) -> Bool {
  chain.stages[index].kind is not :divider
    and not (F64(chain.limits.low) < volts * 1e6 < F64(chain.limits.high))
}

// Whether an amplifier in the group, or in a later one, clips at an input that's read.
fn RealBoard.misreads(self, chain: Chain, group: Group, method: Method) -> Bool {
  var inputs: List<F64> = [method.inputs.low, method.inputs.high]
  if method.reads_at_zero and @stages[group.index].offset is not none { inputs.push(0.0) }
  for index in group.first..@stages.size {
    if inputs.any(input => is_clipped(chain, index, @probe_across(group.first, index, input))) {
      return true
    }
  }

  false
}

fn RealBoard.strays(self, chain: Chain, index: Int) -> Bool {
  stage = chain.stages[index]
  ohms = @resistance_into(index)
  if stage.impedance is some(wanted) and not (F64(wanted.low) <= ohms <= F64(wanted.high)) {
    return true
  }

  share = F64(stage.allowance else return false) / 1e6 + 1e-12
  (gain, shift) = targets(chain, index)
  at_zero = @probe(index, 0.0)
  (@probe(index, 1.0) - at_zero - gain).abs() > gain.abs() * share
    or (at_zero - shift).abs() > shift.abs() * share
}

fn RealBoard.play(self, chain: Chain, input: F64) -> Measured {
  var measured = Measured {}, volts = input, ideal = input, octave = F64(chain.octave) / 1e6
  for index, stage in @stages {
    (gain, shift) = targets(chain, index)
    volts = @probe(index, volts)
    ideal = ideal * gain + shift
    octave *= gain
    if is_clipped(chain, index, volts) { measured.clips = true }

    ohms = @resistance_into(index)
    measured.stages.push(Readings {
      volts: Extent { low: volts, high: volts },
      ohms: Extent { low: ohms, high: ohms },
    })
  }

  measured.cents = ((volts - ideal) / octave).abs() * 12.0 * 100.0
  measured
}

// Returns none if a trimmer hits its end stop before its target.
pub fn measure(chain: Chain, builds: [Build], bits: Int) -> Measured? {
  measure_by(chain, builds, bits, _ => Method {})
}

pub fn measure_by(
  chain: Chain,
  builds: [Build],
  bits: Int,
  method_for: fn(Group) -> Method,
) -> Measured? {
  var corner = Corner { bits }, board = corner.solder(chain, builds), measured = Measured {}
  for group in groups(chain) {
    method = method_for(group)
    if not board.set_group(chain, group, method) { return none }
    if board.misreads(chain, group, method) { measured.misreads = true }
  }

  for index in 0..builds.size {
    measured.strays = measured.strays or board.strays(chain, index)
  }

  (lowest, highest) = (F64(chain.input.low) / 1e6, F64(chain.input.high) / 1e6)
  for input in [lowest, (lowest + highest) / 2.0, highest] {
    measured.add(board.play(chain, input))
  }

  measured
}

pub fn corner_count(chain: Chain, builds: [Build]) -> Int {
  var corner = Corner { bits: 0 }
  _ = corner.solder(chain, builds)
  1 << corner.used
}

// The worst of all corners, or none if any can't be calibrated.
pub fn measure_all(chain: Chain, builds: [Build]) -> Measured? {
  var worst = Measured {}
  for bits in 0..corner_count(chain, builds) { worst.add(try measure(chain, builds, bits)) }
  worst
}

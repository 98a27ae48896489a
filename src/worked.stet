// One board, worked by hand. The rules say nothing of a board that circuit.stet doesn't accept, so
// this shows that it accepts a real one: a loaded divider, and an amplifier whose offset has
// slipped.
import ./chain { Chain, Microvolts }
import ./circuit {
  Note, RealArm, RealBoard, RealDrive, RealNetwork, RealStage, RealTransfer, Voltage,
}
import ./parts { Arm, Resistor, Trimmer }
import ./stage { Build, Gain, Offset, Stage }
import ./tolerance { Rated }

fn marked(ohms: Int) -> Resistor { Rated { nominal: ohms * 1_000_000, tolerance: 10_000 } }

fn trimmer(ohms: Int) -> Trimmer { Trimmer { track: marked(ohms), travel: 9000 } }

const lift = Offset { shift: 2_000_000, reference: Rated { nominal: 5_000_000 } }

const two_stages = Chain {
  stages: [
    Stage { name: "half", kind: :divider, gain: Gain { top: 1, bottom: 2 } },
    Stage { name: "flip", kind: :amplifier(lift), gain: Gain { top: 1, bottom: 1 } },
  ],
  input: Microvolts { low: 0, high: 5_000_000 },
  limits: Microvolts { low: -12_000_000, high: 12_000_000 },
  source: marked(1000),
}

const builds: List<Build> = [
  Build {
    anchor: :parallel(marked(50_000), marked(50_000)),
    gain: Arm { fixed: :single(marked(18_000)), trimmer: trimmer(2000) },
  },
  Build {
    anchor: :single(marked(100_000)),
    gain: Arm { fixed: :single(marked(97_600)), trimmer: trimmer(5000) },
    offset: Arm { fixed: :series(marked(220_000), marked(20_000)), trimmer: trimmer(20_000) },
  },
]

// The offset arm is left at 250,001 ohms, so its 2 V is 250,000/250,001 of that.
const scale = 500_002
const mega = 1_000_000 * scale  // An ohm, or a volt.

spec fn network(a: Int, b: Int, ohms: Int) -> RealNetwork {
  RealNetwork { a: a * mega, b: b * mega, ohms: ohms * mega }
}

spec fn arm(fixed: RealNetwork, track: Int, aim: Int, wiper: Int) -> RealArm {
  RealArm { fixed, track: track * mega, aim: aim * mega, wiper: wiper * mega }
}

spec fn board() -> RealBoard {
  offset = arm(network(220_000, 20_000, 240_000), 20_000, 10_000, 10_001)
  nothing = RealTransfer { gain: scale, shift: 0 }
  halving = RealTransfer { gain: scale / 2, shift: 0 }
  flipping = RealTransfer { gain: -scale, shift: 2 * mega }
  half = RealStage {
    anchor: network(50_000, 50_000, 25_000),
    gain: arm(network(18_100, 0, 18_100), 2000, 900, 900),
    leg: 20_000 * mega,
    offset,
    reference: 0,
    drive: RealDrive { gain: scale, shift: 0, ohms: 1000 * mega },
    own: halving,
    passed: 0,
    rest: nothing,
    goal: halving,
  }

  flip = RealStage {
    anchor: network(100_000, 0, 100_000),
    gain: arm(network(97_600, 0, 97_600), 5000, 2400, 2400),
    leg: 0,
    offset,
    reference: 5 * mega,
    drive: RealDrive { gain: scale, shift: 0, ohms: 0 },
    own: flipping,
    passed: 0,
    rest: nothing,
    goal: flipping,
  }

  RealBoard { scale, source: 1000 * mega, stages: [half, flip], load: 0 }
}

spec fn four_volts() -> Note {
  input = Voltage { signal: 4 * mega, shift: 0 }
  halved = Voltage { signal: 2 * mega, shift: 0 }
  Note {
    real: [input, halved, Voltage { signal: -2 * mega, shift: 2_000_000 * 500_000 }],
    target: [input, halved, Voltage { signal: -2 * mega, shift: 2 * mega }],
    octave: [mega, mega / 2, mega / 2],
  }
}

pub proof fn a_real_board_plays() { claim board().plays(two_stages, builds, four_volts()) }

expect two_stages.calibrate(builds) is not none

// Two boards, worked by hand. The rules say nothing of a board that circuit.stet doesn't accept, so
// this shows that it accepts real ones. The first has a loaded divider, and an amplifier whose
// offset has slipped.
import ./chain { Chain, Microvolts }
import ./circuit {
  Note, RealArm, RealBoard, RealDrive, RealNetwork, RealReference, RealReferences, RealStage,
  RealTransfer, Voltage,
}
import ./parts { Arm, Resistor, Trimmer }
import ./stage { Build, Gain, Offset, Stage }
import ./tolerance { Rated }

fn marked(ohms: Int) -> Resistor { Rated { nominal: ohms * 1_000_000, tolerance: 10_000 } }

fn trimmer(ohms: Int) -> Trimmer { Trimmer { track: marked(ohms), travel: 9000 } }

const lift = Offset { shift: 2_000_000, reference: Rated { nominal: 5_000_000 } }

const two_stages = Chain {
  stages: [
    Stage { name: "half", kind: :divider, gain: Gain { top: 1, bottom: 2 } },
    Stage { name: "flip", kind: :amplifier(lift), gain: Gain { top: 1, bottom: 1 } },
  ],
  input: Microvolts { low: 0, high: 5_000_000 },
  limits: Microvolts { low: -12_000_000, high: 12_000_000 },
  source: marked(1000),
}

const builds: List<Build> = [
  Build {
    anchor: :parallel(marked(50_000), marked(50_000)),
    gain: Arm { network: :single(marked(18_000)), trimmer: trimmer(2000) },
  },
  Build {
    anchor: :single(marked(100_000)),
    gain: Arm { network: :single(marked(97_600)), trimmer: trimmer(5000) },
    offset: Arm { network: :series(marked(220_000), marked(20_000)), trimmer: trimmer(20_000) },
  },
]

// The offset arm is left at 250,001 ohms, so its 2 V is 250,000/250,001 of that.
const scale = 500_002
const mega = 1_000_000 * scale  // An ohm, or a volt.

spec fn network(a: Int, b: Int, ohms: Int) -> RealNetwork {
  RealNetwork { a: a * mega, b: b * mega, ohms: ohms * mega }
}

spec fn arm(soldered: RealNetwork, track: Int, aim: Int, wiper: Int) -> RealArm {
  RealArm { network: soldered, track: track * mega, aim: aim * mega, wiper: wiper * mega }
}

spec fn references(volts: Int) -> RealReferences {
  reference = RealReference { rated: lift.reference, volts }
  RealReferences { negative: reference, positive: reference }
}

spec fn board() -> RealBoard {
  offset = arm(network(220_000, 20_000, 240_000), 20_000, 10_000, 10_001)
  nothing = RealTransfer { gain: scale, shift: 0 }
  halving = RealTransfer { gain: scale / 2, shift: 0 }
  flipping = RealTransfer { gain: -scale, shift: 2 * mega }
  half = RealStage {
    anchor: network(50_000, 50_000, 25_000),
    gain: arm(network(18_100, 0, 18_100), 2000, 900, 900),
    leg: 20_000 * mega,
    offset,
    reference: 0,
    drive: RealDrive { gain: scale, shift: 0, ohms: 1000 * mega },
    own: halving,
    passed: 0,
    rest: nothing,
    goal: halving,
  }

  flip = RealStage {
    anchor: network(100_000, 0, 100_000),
    gain: arm(network(97_600, 0, 97_600), 5000, 2400, 2400),
    leg: 0,
    offset,
    reference: 5 * mega,
    drive: RealDrive { gain: scale, shift: 0, ohms: 0 },
    own: flipping,
    passed: 0,
    rest: nothing,
    goal: flipping,
  }

  RealBoard {
    scale,
    source: 1000 * mega,
    references: references(5 * mega),
    stages: [half, flip],
    load: 0,
  }
}

spec fn four_volts() -> Note {
  input = Voltage { signal: 4 * mega, shift: 0 }
  halved = Voltage { signal: 2 * mega, shift: 0 }
  Note {
    real: [input, halved, Voltage { signal: -2 * mega, shift: 2_000_000 * 500_000 }],
    target: [input, halved, Voltage { signal: -2 * mega, shift: 2 * mega }],
    octave: [mega, mega / 2, mega / 2],
  }
}

pub proof fn a_real_board_plays() { claim board().plays(two_stages, builds, four_volts()) }

expect two_stages.calibrate(builds) is not none

// The second is one group, with fixed stages on both sides of a trimmer that has slipped.
const one_group = Chain {
  ..two_stages,
  stages: [
    Stage {
      name: "shift",
      kind: :amplifier(Offset { ..lift, shift: 1_000_000 }),
      gain: Gain { top: 1, bottom: 1 },
      allowance: 50_000,
    },
    Stage { name: "pad", kind: :divider, gain: Gain { top: 1, bottom: 2 }, allowance: 100_000 },
    Stage { name: "scale", kind: :amplifier(lift), gain: Gain { top: 2, bottom: 1 } },
    Stage {
      name: "flip",
      kind: :amplifier(none),
      gain: Gain { top: 1, bottom: 1 },
      allowance: 50_000,
    },
  ],
}

fn plain(ohms: Int) -> Arm { Arm { network: :single(marked(ohms)) } }

const group_builds: List<Build> = [
  Build { anchor: :single(marked(100_000)), gain: plain(99_000), offset: plain(500_000) },
  Build { anchor: :single(marked(10_000)), gain: plain(10_000) },
  Build {
    anchor: :single(marked(200_000)),
    gain: Arm { ..plain(86_000), trimmer: trimmer(25_000) },
    offset: Arm { ..plain(450_000), trimmer: trimmer(150_000) },
  },
  Build { anchor: :single(marked(102_000)), gain: plain(100_000) },
]

// The fixed stages give 0.51 of the gain, behind 5k, so the trimmer's path should be 102,000 ohms.
// It's left at 102,001. These are the denominators that come of that.
spec fn fine() -> Int { 100 * 102 * 102_001 * 107_001 * 204_001 }

// A gain, and a number of ohms or volts.
spec fn times(top: Int, bottom: Int) -> Int { top * fine() / bottom }
spec fn units(whole: Int) -> Int { units_over(whole, 1) }
spec fn units_over(top: Int, bottom: Int) -> Int { times(top * 1_000_000, bottom) }

spec fn bare(ohms: Int) -> RealArm {
  RealArm {
    network: RealNetwork { a: units(ohms), b: 0, ohms: units(ohms) },
    track: 0,
    aim: 0,
    wiper: 0,
  }
}

// What the trimmed stage has to add to the shift's 1 V, for the group to give -1 V.
spec fn tuned() -> Int { units_over(100, 102) + units_over(100_000, 102_001) }

spec fn group_board() -> RealBoard {
  nothing = RealTransfer { gain: fine(), shift: 0 }
  padding = RealTransfer { gain: times(97_001, 204_002), shift: 0 }
  flipping = RealTransfer { gain: times(-102, 100), shift: 0 }
  shift = RealStage {
    anchor: bare(100_000).network,
    gain: bare(99_000),
    leg: 0,
    offset: bare(500_000),
    reference: units(5),
    drive: RealDrive { gain: fine(), shift: 0, ohms: units(1000) },
    own: RealTransfer { gain: -fine(), shift: units(1) },
    passed: 0,
    rest: padding,
    goal: RealTransfer { gain: -fine(), shift: units(-1) },
  }

  pad = RealStage {
    ..shift,
    anchor: bare(10_000).network,
    gain: bare(10_000),
    leg: units_over(10_000 * 97_001, 107_001),
    drive: RealDrive { gain: -fine(), shift: units(-1), ohms: 0 },
    own: padding,
    rest: nothing,
    goal: RealTransfer { gain: fine(), shift: units(-2) },
  }

  setting = units_over(1_020_000 * 102_001, 204_001) - units(450_000)
  trimmed = RealStage {
    ..shift,
    anchor: bare(200_000).network,
    gain: RealArm {
      ..bare(86_000),
      track: units(25_000),
      aim: units(11_000),
      wiper: units(11_001),
    },
    offset: RealArm { ..bare(450_000), track: units(150_000), aim: setting, wiper: setting },
    drive: RealDrive { gain: times(-1, 2), shift: units(-1), ohms: units(5000) },
    own: RealTransfer { gain: times(-200, 102), shift: tuned() },
    passed: units_over(-100_000, 102_001),
    rest: flipping,
    goal: RealTransfer { gain: 2 * fine(), shift: units(-2) },
  }

  flip = RealStage {
    ..shift,
    anchor: bare(102_000).network,
    gain: bare(100_000),
    drive: RealDrive { gain: fine(), shift: 0, ohms: 0 },
    own: flipping,
    rest: nothing,
    goal: RealTransfer { gain: -fine(), shift: 0 },
  }

  RealBoard {
    scale: fine(),
    source: units(1000),
    references: references(units(5)),
    stages: [shift, pad, trimmed, flip],
    load: 0,
  }
}

spec fn group_note() -> Note {
  input = Voltage { signal: units(4), shift: 0 }
  shifted = Voltage { signal: units(-4), shift: units(1) }
  Note {
    real: [
      input,
      shifted,
      Voltage { signal: units_over(-3 * 97_001, 204_002), shift: 0 },
      Voltage { signal: units_over(300_000, 102_001), shift: tuned() },
      Voltage { signal: units_over(-4 * 102_000, 102_001) - units(1), shift: 0 },
    ],
    target: [
      input,
      shifted,
      Voltage { signal: units_over(-3, 2), shift: 0 },
      Voltage { signal: units(3), shift: units(2) },
      Voltage { signal: units(-5), shift: 0 },
    ],
    octave: [units(1), units(1), units_over(1, 2), units(1), units(1)],
  }
}

pub proof fn a_real_group_plays() {
  claim group_board().plays(one_group, group_builds, group_note())

  spec (real, note) = (group_board(), group_note())
  prove every index in 0..4 { stage_plays(real, note, index) } by { cases index }
}

spec fn stage_plays(real: RealBoard, note: Note, index: Int) -> Bool {
  if not (0 <= index < real.stages.size == 4 and note.real.size == 5) { return false }
  (own, stage, socket) =
    (real.stages[index], one_group.stages[index], real.socket(one_group, index))
  own.is_soldered(stage, group_builds[index], socket)
    and real.has_drive(one_group, index)
    and real.has_rest(one_group, index)
    and real.has_goal(one_group, index)
    and real.has_own(one_group, index)
    and (index != 2 or own.is_set(stage, group_builds[index], socket, one_group.precision))
    and own.turns(stage, socket, note.real[index].total(), note.real[index + 1])
}

expect one_group.calibrate(group_builds) is not none

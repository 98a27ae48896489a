// Short ways for tests to write parts and stages, and the values that several files use.
import ./chain { Chain, Microvolts }
import ./drawer { Drawer }
import ./parts { Arm, Network, Resistor, Trimmer }
import ./search { Tuning }
import ./stage { Build, Gain, Offset, Stage, Surroundings }
import ./tolerance { Rated, exactly }

pub const ohm = 1_000_000
pub const volt = 1_000_000

pub fn millivolts(low: Int, high: Int) -> Microvolts {
  Microvolts { low: low * 1000, high: high * 1000 }
}

pub fn ohms(value: Int, percent: Int = 1) -> Resistor {
  Rated { nominal: value * ohm, tolerance: percent * 10_000 }
}

pub fn trimmer(value: Int, percent: Int = 10, turns: Int = 25) -> Trimmer {
  Trimmer { track: ohms(value, percent), travel: turns * 360 }
}

pub fn single(value: Int, percent: Int = 1) -> Network { :single(ohms(value, percent)) }

// A 1% resistor and a 10% trimmer of 25 turns.
pub fn arm(value: Int, track: Int) -> Arm {
  Arm { network: single(value), trimmer: trimmer(track) }
}

// An arm of a fixed stage.
pub fn plain(value: Int, percent: Int = 1) -> Arm { Arm { network: single(value, percent) } }

pub fn fixed(stage: Stage, percent: Int) -> Stage { Stage { ..stage, allowance: percent * 10_000 } }

pub fn divider(top: Int, bottom: Int) -> Stage {
  Stage { name: "divider", kind: :divider, gain: Gain { top, bottom } }
}

// An offset is made from a 5 V reference of 0.5%.
pub fn amplifier(top: Int, bottom: Int, shift_mv: Int = 0) -> Stage {
  reference = Rated { nominal: 5_000_000, tolerance: 5000 }
  offset: Offset? = if shift_mv == 0 { none } else { Offset { shift: shift_mv * 1000, reference } }

  Stage { name: "amplifier", kind: :amplifier(offset), gain: Gain { top, bottom } }
}

// Takes 0 to 5 V, and clips at 10 V either way.
pub fn chain_of(stages: [Stage]) -> Chain {
  Chain { stages, input: millivolts(0, 5000), limits: millivolts(-10_000, 10_000) }
}

// Holds `count` of each 1% resistor and each trimmer.
pub fn drawer_of(resistors: [Int], trimmers: [Int], count: Size) -> Drawer {
  var drawer = Drawer {}
  for value in resistors { drawer.counts[:resistor(ohms(value))] = count }
  for value in trimmers { drawer.counts[:trimmer(trimmer(value))] = count }
  drawer
}

// Builds for a gain of -1, with a trimmer and without.
pub const inverter = Build { anchor: single(100_000), gain: arm(97_600, 5000) }
pub const fixed_inverter = Build { anchor: single(100_000), gain: plain(100_000) }

pub const ideal = Surroundings { source: exactly(0), load: none }

// Enough steps to try every design in a small drawer.
pub const thorough = Tuning { pair_cost: 0.05, max_steps: 1_000_000_000 }

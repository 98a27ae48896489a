// Short ways for tests to write parts.
import ./parts { Arm, Network, Resistor, Trimmer }
import ./tolerance { Rated }

pub const ohm = 1_000_000

pub fn ohms(value: Int, percent: Int = 1) -> Resistor {
  Rated { nominal: value * ohm, tolerance: percent * 10_000 }
}

pub fn trimmer(value: Int, percent: Int = 10, turns: Int = 25) -> Trimmer {
  Trimmer { track: ohms(value, percent), travel: turns * 360 }
}

pub fn single(value: Int, percent: Int = 1) -> Network { :single(ohms(value, percent)) }

// A 1% resistor and a 10% trimmer of 25 turns.
pub fn arm(fixed: Int, track: Int) -> Arm { Arm { fixed: single(fixed), trimmer: trimmer(track) } }

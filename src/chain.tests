import random
import ./band { Volts }
import ./bench
import ./parts { Arm, Network }
import ./samples { amplifier, arm, chain_of, divider, millivolts, ohms, single, trimmer, volt }
import ./stage { Stage }

const inverter = Build { anchor: single(100_000), gain: arm(97_600, 5000) }

test "a divider is loaded by the next stage, and the last stage by the chain's load" {
  unloaded = Build { anchor: single(10_000), gain: arm(9530, 1000) }
  loaded = Build { anchor: single(10_000), gain: arm(8660, 1000) }
  two = chain_of([divider(1, 2), amplifier(1, 1)])
  expect two.calibrate([unloaded, inverter]) is none
  expect two.calibrate([loaded, inverter]) is not none

  one = chain_of([divider(1, 2)])
  expect one.calibrate([unloaded]) is not none
  expect Chain { ..one, load: ohms(100_000) }.calibrate([unloaded]) is none
}

test "only the first stage is fed through the source" {
  chain = Chain { ..chain_of([amplifier(1, 1), amplifier(1, 1)]), source: ohms(10_000, 0) }
  first = Build { ..inverter, gain: arm(87_600, 5000) }
  expect chain.calibrate([first, inverter]) is not none
  expect chain.calibrate([inverter, inverter]) is none
  expect chain.calibrate([first, first]) is none
}

test "the pitch error of an inverter, worked by hand" {
  chain = chain_of([amplifier(1, 1)])
  calibrations = chain.calibrate([inverter]) else panic("it's in reach")

  // 5 degrees of 25 turns is 3.0556 ohms of 5,500. That's 30.865 ppm of 99k, over 6,000 cents.
  expect chain.worst_cents(calibrations).to_float().is_near(0.18519, 0.00001)
}

test "an amplifier clips if it touches a limit, and a divider never does" {
  chain = chain_of([amplifier(1, 1, 2000), divider(1, 2), amplifier(8, 1)])
  expect chain.ideal_swings().map(swing => swing.volts()) == [
    Volts { low: -3.0, high: 2.0 },
    Volts { low: -1.5, high: 1.0 },
    Volts { low: -8.0, high: 12.0 },
  ]
  for (low, high, clipped) in [
    (-8100, 12_100, -1),
    (-8100, 12_000, 2),
    (-8000, 12_100, 2),
    (-3000, 13_000, 0),
  ] {
    limited = Chain { ..chain, limits: millivolts(low, high) }
    expect (limited.first_clipped(chain.ideal_swings()) else -1) == clipped
  }

  passive = Chain { ..chain_of([divider(1, 2)]), limits: millivolts(-1000, 1000) }
  expect passive.first_clipped(passive.ideal_swings()) is none
}

fn network_near(edit rng: random.Rng, value: Int) -> Network {
  match rng.below(4) {
    0 => :series(ohms(value / 4, 2), ohms(value * 3 / 4))
    1 => :parallel(ohms(value * 3, 2), ohms(value * 3 / 2, 0))
    else => single(value)
  }
}

// An arm that's a little below `value`, and may or may not reach it on every board.
fn arm_near(edit rng: random.Rng, value: F64) -> Arm {
  whole = value.to_int() else panic("it's a modest resistance")
  Arm {
    fixed: network_near(edit rng, whole * rng.between(92, 98) / 100),
    trimmer: trimmer(whole * rng.between(8, 22) / 100),
  }
}

fn builds_near(edit rng: random.Rng, chain: Chain) -> List<Build> {
  var builds = List<Build>(), load = F64(chain.load?.nominal else (1 << 55)) / 1e6
  for index, stage in reverse chain.stages {
    anchor = rng.between(20_000, 90_000)
    leg = if stage.kind is :divider { 1.0 / (1.0 / F64(anchor) + 1.0 / load) } else { F64(anchor) }
    load = leg / stage.signed_gain().abs()
    var upper = load - if stage.kind is :divider { leg } else { 0.0 }
    if index == 0 { upper -= F64(chain.source.nominal) / 1e6 }
    var build = Build { anchor: network_near(edit rng, anchor), gain: arm_near(edit rng, upper) }
    if stage.offset() is not none {
      build.offset = arm_near(edit rng, F64(anchor) * 5.0 / stage.shift_volts().abs())
    }

    builds.insert(0, build)
  }

  builds
}

fn small_chains() -> List<List<Stage>> {
  [
    [divider(1, 3)],
    [amplifier(6, 5, 1500)],
    [amplifier(2, 1, -250)],
    [divider(1, 2), amplifier(4, 1)],
    [divider(1, 2), divider(1, 4)],
    [amplifier(1, 2), divider(1, 2)],
  ]
}

test "reach, clipping and pitch error agree with a bench that tries every corner" {
  var rng = random.new(1), passed = 0, refused = 0, clipped = 0
  for stages in small_chains() {
    for round in 0..12 {
      var chain = Chain { ..chain_of(stages), octave: 1_200_000 }
      chain.input.low = -2 * volt
      if round % 2 == 0 { chain.source = ohms(1000, 5) }
      if round % 3 == 0 { chain.load = ohms(100_000, 5) }
      builds = builds_near(edit rng, chain)
      measured = bench.measure_all(chain, builds)
      calibrations = chain.calibrate(builds)
      expect (calibrations is none) == (measured is none)
      (some(found), some(worst)) = (calibrations, measured) else {
        refused += 1
        continue
      }

      passed += 1
      if worst.clips { clipped += 1 }
      expect (chain.first_clipped(chain.swings(found)) is not none) == worst.clips
      cents = chain.worst_cents(found).to_float()
      expect cents * 0.999 <= worst.cents <= cents + 1e-9
    }
  }

  expect passed >= 15 and refused >= 15 and clipped >= 3
}

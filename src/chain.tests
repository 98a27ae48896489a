import random
import ./band { Volts }
import ./bench
import ./parts { Arm, Network }
import ./samples {
  amplifier, arm, chain_of, divider, fixed, fixed_inverter, inverter, millivolts, ohm, ohms, plain,
  single, trimmer, volt,
}
import ./stage { Offset, Stage }

test "a divider is loaded by the next stage, and the last stage by the chain's load" {
  unloaded = Build { anchor: single(10_000), gain: arm(9530, 1000) }
  loaded = Build { anchor: single(10_000), gain: arm(8660, 1000) }
  two = chain_of([divider(1, 2), amplifier(1, 1)])
  expect two.calibrate([unloaded, inverter]) is none
  expect two.calibrate([loaded, inverter]) is not none

  one = chain_of([divider(1, 2)])
  expect one.calibrate([unloaded]) is not none
  expect Chain { ..one, load: ohms(100_000) }.calibrate([unloaded]) is none
}

test "only the first stage is fed through the source" {
  chain = Chain { ..chain_of([amplifier(1, 1), amplifier(1, 1)]), source: ohms(10_000, 0) }
  first = Build { ..inverter, gain: arm(87_600, 5000) }
  expect chain.calibrate([first, inverter]) is not none
  expect chain.calibrate([inverter, inverter]) is none
  expect chain.calibrate([first, first]) is none
}

test "the pitch error of an inverter, worked by hand" {
  chain = chain_of([amplifier(1, 1)])
  calibrations = chain.calibrate([inverter]) else panic("it's in reach")

  // 5 degrees of 25 turns is 3.0556 ohms of 5,500. That's 30.865 ppm of 99k, over 6,000 cents.
  expect chain.worst_cents(calibrations).to_float().is_near(0.18519, 0.00001)
}

test "an amplifier clips if it touches a limit, and a divider never does" {
  chain = chain_of([amplifier(1, 1, 2000), divider(1, 2), amplifier(8, 1)])
  expect chain.ideal_swings().map(swing => swing.volts()) == [
    Volts { low: -3.0, high: 2.0 },
    Volts { low: -1.5, high: 1.0 },
    Volts { low: -8.0, high: 12.0 },
  ]
  for (low, high, clipped) in [
    (-8100, 12_100, -1),
    (-8100, 12_000, 2),
    (-8000, 12_100, 2),
    (-3000, 13_000, 0),
  ] {
    limited = Chain { ..chain, limits: millivolts(low, high) }
    expect (limited.first_clipped(chain.ideal_swings()) else -1) == clipped
  }

  passive = Chain { ..chain_of([divider(1, 2)]), limits: millivolts(-1000, 1000) }
  expect passive.first_clipped(passive.ideal_swings()) is none
}

// What a drawn build is made of. `varied` has pairs, and trimmers that only just reach, or don't.
// `tight` has few parts with a tolerance, which keeps the corners of a long chain few.
type Style = varied | tight

fn whole(value: F64) -> Int { value.to_int() else panic("it's a modest resistance") }

fn network_near(edit rng: random.Rng, style: Style, ideal: F64) -> Network {
  if style is :tight {
    return single(whole(ideal * (0.99 + 0.02 * rng.float())), rng.below(4) / 3)
  }

  value = whole(ideal)
  match rng.below(4) {
    0 => :series(ohms(value / 4, 2), ohms(value * 3 / 4))
    1 => :parallel(ohms(value * 3, 2), ohms(value * 3 / 2, 0))
    else => single(value)
  }
}

// It may or may not reach `ideal`, or keep its allowance, on every board.
fn arm_near(edit rng: random.Rng, style: Style, stage: Stage, ideal: F64) -> Arm {
  if stage.allowance is not none { return Arm { network: network_near(edit rng, style, ideal) } }

  match style {
    :varied => Arm {
      network: network_near(edit rng, style, F64(whole(ideal) * rng.between(92, 98) / 100)),
      trimmer: trimmer(whole(ideal) * rng.between(8, 22) / 100),
    }
    :tight => {
      track = whole(ideal * (0.1 + 0.3 * rng.float()))
      Arm {
        network: network_near(edit rng, style, ideal - F64(track) / 2.0),
        trimmer: trimmer(track, 0, turns: 3),
      }
    }
  }
}

// Draws each anchor, and then arms that are near what it needs under the next stage's load.
fn builds_near(edit rng: random.Rng, style: Style, chain: Chain) -> List<Build> {
  var builds = List<Build>(), load = F64(chain.load?.nominal else (1 << 55)) / 1e6
  for index, stage in reverse chain.stages {
    anchor = F64(rng.between(20_000, 90_000))
    leg = if stage.kind is :divider { 1.0 / (1.0 / anchor + 1.0 / load) } else { anchor }
    load = leg / stage.signed_gain().abs()
    var upper = load - if stage.kind is :divider { leg } else { 0.0 }
    if index == 0 { upper -= F64(chain.source.nominal) / 1e6 }
    var build = Build {
      anchor: network_near(edit rng, style, anchor),
      gain: arm_near(edit rng, style, stage, upper),
    }

    if stage.offset() is not none {
      build.offset = arm_near(edit rng, style, stage, anchor * 5.0 / stage.shift_volts().abs())
    }

    builds.insert(0, build)
  }

  builds
}

fn small_chains() -> List<List<Stage>> {
  [
    [divider(1, 3)],
    [amplifier(6, 5, 1500)],
    [amplifier(2, 1, -250)],
    [divider(1, 2), amplifier(4, 1)],
    [divider(1, 2), divider(1, 4)],
    [amplifier(1, 2), divider(1, 2)],
  ]
}

test "reach, clipping and pitch error agree with a bench that tries every corner" {
  var rng = random.new(1), passed = 0, refused = 0, clipped = 0
  for stages in small_chains() {
    for round in 0..12 {
      var chain = Chain { ..chain_of(stages), octave: 1_200_000 }
      chain.input.low = -2 * volt
      if round % 2 == 0 { chain.source = ohms(1000, 5) }
      if round % 3 == 0 { chain.load = ohms(100_000, 5) }
      builds = builds_near(edit rng, :varied, chain)
      measured = bench.measure_all(chain, builds)
      calibrations = chain.calibrate(builds)
      expect (calibrations is none) == (measured is none)
      (some(found), some(worst)) = (calibrations, measured) else {
        refused += 1
        continue
      }

      passed += 1
      if worst.clips { clipped += 1 }
      expect (chain.first_clipped(chain.swings(found)) is not none) == worst.clips
      cents = chain.worst_cents(found).to_float()
      expect cents * 0.999 <= worst.cents <= cents + 1e-9
    }
  }

  expect passed >= 15 and refused >= 15 and clipped >= 3
}

test "a trimmer has to reach where the fixed parts fall, and needn't cover their allowance" {
  chain = chain_of([amplifier(1, 1), fixed(amplifier(1, 1), 50)])
  expect chain.calibrate([inverter, fixed_inverter]) is none

  // The fixed gain is from 99/101 to 101/99, so the arm has to cover 97,040 to 103,040 ohms.
  wider = Build { ..inverter, gain: arm(95_300, 10_000) }
  calibrations = chain.calibrate([wider, fixed_inverter]) else panic("it's in reach")
  expect calibrations[0].input.low / ohm == 97_033 and calibrations[0].input.high / ohm == 103_046
}

test "a fixed divider before a trimmer has to keep its allowance when that slips" {
  pad = Build { anchor: single(10_000, 0), gain: plain(10_000, 0) }
  scale = Build { anchor: single(100_000, 0), gain: arm(90_000, 10_000) }

  // On target the load is 95k, which takes exactly 5% off the pad's gain.
  var chain = Chain { ..chain_of([fixed(divider(1, 2), 5), amplifier(1, 1)]), precision: 0 }
  chain.stages[0].allowance = 50_001
  expect chain.calibrate([pad, scale]) is not none
  chain.precision = 5
  expect chain.calibrate([pad, scale]) is none
}

test "the feedback of a fixed stage doesn't count in an offset that the gain trimmer scales" {
  chain = chain_of([fixed(amplifier(1, 1, 2000), 10), amplifier(1, 1)])
  scale = Build { anchor: single(100_000), gain: arm(82_000, 50_000) }
  errors = [0, 5].map(percent => {
    shift = Build {
      anchor: single(100_000, percent),
      gain: plain(100_000, 0),
      offset: plain(250_000, 0),
    }

    calibrations =
      Chain { ..chain, precision: 0 }.calibrate([shift, scale]) else panic("it's in reach")
    chain.worst_cents(calibrations).text_rounded_up()
  })

  // That leaves the reference's 0.5% of 2 V.
  expect errors == ["12.00", "12.00"]
}

// Any of the stages may be fixed. The builds leave no room for the source, so that more fall short.
fn mixed_chain(edit rng: random.Rng, shapes: [Stage]) -> (Chain, List<Build>) {
  var chain = chain_of(List.filled_by(rng.between(2, 4), _ => shapes[rng.below(shapes.size)]))
  chain.input.low = -2 * volt
  chain.limits = millivolts(-7000, 7000)
  if rng.chance(0.5) { chain.source = ohms(1000, 5 * rng.below(2)) }
  if rng.chance(0.5) { chain.load = ohms(100_000, 0) }
  for edit stage in chain.stages {
    if rng.chance(0.65) { stage.allowance = rng.between(2, 8) * 10_000 }
  }

  (chain, builds_near(edit rng, :tight, Chain { ..chain, source: Rated { nominal: 0 } }))
}

test "with fixed stages, every figure holds on the bench, and the pitch error isn't far over" {
  set_time_limit(120s)
  var rng = random.new(7), passed = 0, refused = 0, too_strict = 0, overstated = 0
  shapes = [
    divider(1, 2),
    divider(2, 3),
    amplifier(1, 1),
    amplifier(3, 2, 1500),
    amplifier(1, 2, -1000),
  ]
  for _ in 0..400 {
    (chain, builds) = mixed_chain(edit rng, shapes)
    if bench.corner_count(chain, builds) > 256 { continue }
    measured = bench.measure_all(chain, builds)
    calibrations = chain.calibrate(builds) else {
      refused += 1
      if measured is some(worst) and not worst.strays { too_strict += 1 }
      continue
    }

    passed += 1
    worst = measured else panic("a trimmer fell short")
    expect not worst.strays and (chain.clips(calibrations) or not worst.clips)
    for index, swing in chain.swings(calibrations) {
      (volts, ohms) = (worst.stages[index].volts, worst.stages[index].ohms)
      expect swing.volts().low - 1e-9 <= volts.low and volts.high <= swing.volts().high + 1e-9
      input = calibrations[index].input
      expect F64(input.low) - 0.1 <= ohms.low and ohms.high <= F64(input.high) + 0.1
    }

    for index, least in chain.least_swings() {
      volts = worst.stages[index].volts
      expect volts.low <= least.volts().low + 1e-9 and least.volts().high - 1e-9 <= volts.high
    }

    cents = chain.worst_cents(calibrations).to_float()
    expect worst.cents <= cents + 1e-6
    if worst.cents < cents * 0.98 { overstated += 1 }
  }

  // Taking each range's worst end costs something where one resistor is in two ranges.
  expect passed >= 100 and refused >= 40
  expect too_strict * 10 <= refused and overstated * 10 <= passed
}

fn with_references(take chain: Chain, negative: Rated, positive: Rated) -> Chain {
  for edit stage in chain.stages {
    offset = stage.offset() else continue
    reference = if offset.shift > 0 { negative } else { positive }
    stage.kind = :amplifier(Offset { ..offset, reference })
  }

  chain
}

// The pitch error, the swings and the offset trimmers' positions, each signed so that more is
// worse.
fn figures(chain: Chain, builds: [Build]) -> List<F64>? {
  calibrations = try chain.calibrate(builds)
  var found: List<F64> = [chain.worst_cents(calibrations).to_float()]
  for swing in chain.swings(calibrations) { found += [-swing.volts().low, swing.volts().high] }
  for calibration in calibrations {
    if calibration.trims?.offset is some(trim) { found += [-trim.lowest, trim.highest] }
  }

  found
}

test "every figure is the worst of those with each reference held at one end of its tolerance" {
  set_time_limit(120s)
  var rng = random.new(12), passed = 0, refused = 0
  shapes = [
    divider(1, 2),
    amplifier(1, 1),
    amplifier(1, 1, 2000),
    amplifier(3, 2, 1500),
    amplifier(1, 1, -2000),
    amplifier(1, 2, -1000),
  ]
  loose = Rated { nominal: 5_000_000, tolerance: 20_000 }
  ends = [Rated { nominal: 4_900_000 }, Rated { nominal: 5_100_000 }]
  for _ in 0..1000 {
    (chain, builds) = mixed_chain(edit rng, shapes)
    held = ends.flat_map(
      negative => ends.filter_map(
        positive => figures(with_references(chain, negative, positive), builds)
      )
    )
    worst = figures(with_references(chain, loose, loose), builds) else {
      refused += 1
      expect held.size < 4
      continue
    }

    passed += 1
    expect held.size == 4
    for at, figure in worst {
      expect held.all(board => board[at] <= figure + 1e-7)
      expect held.any(board => board[at] >= figure - 1e-7)
    }
  }

  expect passed >= 300 and refused >= 100
}

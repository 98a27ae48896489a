import ./samples { amplifier, arm, chain_of, divider, ohms, single }

const inverter = Build { anchor: single(100_000), gain: arm(97_600, 5000) }

test "a divider is loaded by the next stage, and the last stage by the chain's load" {
  unloaded = Build { anchor: single(10_000), gain: arm(9530, 1000) }
  loaded = Build { anchor: single(10_000), gain: arm(8660, 1000) }
  two = chain_of([divider(1, 2), amplifier(1, 1)])
  expect two.calibrate([unloaded, inverter]) is none
  expect two.calibrate([loaded, inverter]) is not none

  one = chain_of([divider(1, 2)])
  expect one.calibrate([unloaded]) is not none
  expect Chain { ..one, load: ohms(100_000) }.calibrate([unloaded]) is none
}

test "only the first stage is fed through the source" {
  chain = Chain { ..chain_of([amplifier(1, 1), amplifier(1, 1)]), source: ohms(10_000, 0) }
  first = Build { ..inverter, gain: arm(87_600, 5000) }
  expect chain.calibrate([first, inverter]) is not none
  expect chain.calibrate([inverter, inverter]) is none
  expect chain.calibrate([first, first]) is none
}

test "the pitch error of an inverter, worked by hand" {
  chain = chain_of([amplifier(1, 1)])
  calibrations = chain.calibrate([inverter]) else panic("it's in reach")

  // 5 degrees of 25 turns is 3.0556 ohms of 5,500. That's 30.865 ppm of 99k, over 6,000 cents.
  expect chain.worst_cents(calibrations).is_near(0.18519, 0.00001)
}

test "an amplifier clips if it touches a limit, and a divider never does" {
  chain = chain_of([amplifier(1, 1, 2000), divider(1, 2), amplifier(8, 1)])
  expect chain.ideal_swings() == [
    Volts { low: -3.0, high: 2.0 },
    Volts { low: -1.5, high: 1.0 },
    Volts { low: -8.0, high: 12.0 },
  ]
  for (low, high, clipped) in [
    (-8.1, 12.1, -1),
    (-8.1, 12.0, 2),
    (-8.0, 12.1, 2),
    (-3.0, 13.0, 0),
  ] {
    limited = Chain { ..chain, limits: Volts { low, high } }
    expect (limited.first_clipped(chain.ideal_swings()) else -1) == clipped
  }

  passive = Chain { ..chain_of([divider(1, 2)]), limits: Volts { low: -1.0, high: 1.0 } }
  expect passive.first_clipped(passive.ideal_swings()) is none
}

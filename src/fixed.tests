import ./samples { amplifier, arm, divider, fixed, fixed_inverter, ideal, ohm, plain, single }
import ./tolerance { exactly }

fn passes(stage: Stage, build: Build, around: Surroundings = ideal) -> Bool {
  checked_input(stage, build, around) is not none
}

test "two 1% resistors need a little over 2%" {
  expect checked_input(fixed(amplifier(1, 1), 3), fixed_inverter, ideal)
    == Range { low: 99_000 * ohm, high: 101_000 * ohm }
  expect passes(Stage { ..amplifier(1, 1), allowance: 20_203 }, fixed_inverter)
  expect not passes(Stage { ..amplifier(1, 1), allowance: 20_202 }, fixed_inverter)
}

test "a gain may be at either end of its allowance, and no further" {
  for (feedback, percent, fits) in [
    (100_000, 0, true),
    (100_001, 0, false),
    (103_000, 3, true),
    (103_001, 3, false),
    (97_000, 3, true),
    (96_999, 3, false),
  ] {
    build = Build { anchor: single(feedback, 0), gain: plain(100_000, 0) }
    expect passes(fixed(amplifier(1, 1), percent), build) == fits
  }
}

test "the source and the load count against the allowance" {
  half = fixed(divider(1, 2), 2)
  build = Build { anchor: single(10_000), gain: plain(10_000) }
  expect passes(half, build)
  expect not passes(half, build, Surroundings { ..ideal, source: exactly(1000 * ohm) })

  loaded = Surroundings { ..ideal, load: exactly(100_000 * ohm) }
  expect not passes(half, build, loaded)
  expect passes(half, Build { ..build, gain: plain(9100) }, loaded)
}

test "an offset has the same allowance, which its reference takes some of" {
  build = Build { anchor: single(100_000, 0), gain: plain(100_000, 0), offset: plain(250_000) }
  expect passes(fixed(amplifier(1, 1, -2000), 2), build)
  expect not passes(Stage { ..amplifier(1, 1, -2000), allowance: 15_000 }, build)
  expect not passes(fixed(amplifier(1, 1, -2000), 2), Build { ..build, offset: none })
  expect not passes(fixed(amplifier(1, 1), 2), build)

  shift = transfer(fixed(amplifier(1, 1, -2000), 2), ohms_of(build), ideal).shift.hull()
  expect shift.lowest().to_float().is_near(-2e6 * 1.005 / 0.99, 1e-6)
  expect shift.highest().to_float().is_near(-2e6 * 0.995 / 1.01, 1e-6)
}

test "a fixed stage has no trimmer, and keeps to its impedance range" {
  stage = fixed(amplifier(1, 1), 3)
  expect not passes(stage, Build { ..fixed_inverter, gain: arm(100_000, 10) })
  for (low, high, fits) in [
    (99_000, 101_000, true),
    (99_001, 101_000, false),
    (0, 100_999, false),
  ] {
    impedance = Range { low: low * ohm, high: high * ohm }
    expect passes(Stage { ..stage, impedance }, fixed_inverter) == fits
  }
}

// Chains in which every stage has its own trimmers.
import server/scenarios
import ../main { expect_no_design, expect_report, inverter, run_on }

test "one board more, or a lower supply, and no design passes" with scenarios {
  expect_no_design(
    inverter + "boards 5",
    "a board needs 1 trimmer, and the drawer can't supply that for 5 boards",
  )
  expect_no_design(
    inverter + "headroom 7V",
    "flip has to swing from -5V to 0V, but it clips at -5V and 5V",
  )
}

test "an impedance that can't be met is given as the reason" with scenarios {
  expect_no_design(
    inverter.replace("gain=-1", "gain=-1 impedance=1k..2k"),
    "no parts that are stocked for 1 board let flip reach its targets at every tolerance extreme, "
      + "with trimmers fine enough to set and each impedance in its range",
  )
}

// Worked in floats, this printed 71.76. The offset and the last gain can each slip by 3e-14 of
// 999 V, and an octave is a nanovolt at the output. That alone is 71.928 cents.
test "a small slip in a large offset isn't lost to rounding" with scenarios {
  project = """
    supply -1000V 1000V
    input 0V 1V
    octave 0.001mV
    precision 1
    reference -999V 0%
    divider d gain=0.001
    amplifier a gain=-1 offset=999V
    amplifier b gain=-1
    resistor 100M 0% x2
    resistor 99999999.5 0% x3
    resistor 100k 0% x1
    resistor 99800199.3 0% x1
    trimmer 1.08 0% x4 turns=1000
    """
  expect run_on(project).stdout.ends_with(": 71.93 cents\n")
}

// The amplifier's gain matters most at 5V, where the divider has no signal, and the divider's at
// 0V.
test "errors at opposite ends of the input aren't added up" with scenarios {
  project = """
    supply -15V 15V
    input 0V 5V
    reference -5V 0.1%
    amplifier flip gain=-0.5 offset=2.5V
    divider pad gain=0.5
    resistor 68k 1% x4
    resistor 91k 1% x4
    resistor 100k 1% x1
    trimmer 20k 10% x1 turns=25
    trimmer 10k 10% x2 turns=0.75
    """
  expect run_on(project, "--pair-cost 0").stdout.ends_with(": 16.69 cents\n")
}

// Chains in which every stage has its own trimmers.
import server/scenarios
import ../main { expect_no_design, expect_report, flip_project, run_on }

test "one board more, or a lower supply, and no design passes" with scenarios {
  expect_no_design(
    flip_project + "boards 5",
    "a board needs 1 trimmer, and the drawer can't supply that for 5 boards",
  )
  expect_no_design(
    flip_project + "headroom 7V",
    "flip has to swing from -5V to 0V, but it clips at -5V and 5V",
  )
}

test "an impedance that can't be met is given as the reason" with scenarios {
  expect_no_design(
    flip_project.replace("gain=-1", "gain=-1 impedance=1k..2k"),
    "no parts that are stocked for 1 board let flip reach its targets at every tolerance extreme, "
      + "with trimmers fine enough to set and each impedance in its range",
  )
}

// Worked in floats, this printed 71.76. The offset and the last gain can each slip by 3e-14 of
// 999 V, and an octave is a nanovolt at the output. That alone is 71.928 cents.
test "a small slip in a large offset isn't lost to rounding" with scenarios {
  project = """
    supply -1000V 1000V
    input 0V 1V
    octave 0.001mV
    precision 1
    reference -999V 0%
    divider d gain=0.001
    amplifier a gain=-1 offset=999V
    amplifier b gain=-1
    resistor 100M 0% x2
    resistor 99999999.5 0% x3
    resistor 100k 0% x1
    resistor 99800199.3 0% x1
    trimmer 1.08 0% x4 turns=1000
    """
  expect run_on(project).stdout.ends_with(": 71.93 cents\n")
}

// The amplifier's gain matters most at 5V, where the divider has no signal, and the divider's at
// 0V.
test "errors at opposite ends of the input aren't added up" with scenarios {
  project = """
    supply -15V 15V
    input 0V 5V
    reference -5V 0.1%
    amplifier flip gain=-0.5 offset=2.5V
    divider pad gain=0.5
    resistor 68k 1% x4
    resistor 91k 1% x4
    resistor 100k 1% x1
    trimmer 20k 10% x1 turns=25
    trimmer 10k 10% x2 turns=0.75
    """
  expect run_on(project, "--pair-cost 0").stdout.ends_with(": 16.69 cents\n")
}

test "a loaded divider, with a 270-degree trimmer and two bags of one value" with scenarios {
  project = """
    boards 3
    supply -12V 12V
    input -1.2V 6V
    octave 1200mV
    load 100k 1%
    divider pad gain=5/6
    resistor 4k7 1% x2
    resistor 4.7k 1% x1
    resistor 39k 1% x3
    trimmer 2k 20% x3 turns=0.75
    """
  expected = """
    Stage 1, pad (divider)
      top        4.7k 1% + 2k 20% 0.75-turn trimmer
      bottom     39k 1%
      impedance  33.29k to 34.05k
      output     -1.001V to 5.007V

    Parts for 3 boards
      part                      per board  for the run  in the drawer
      4.7k 1% resistor                  1            3              3
      39k 1% resistor                   1            3              3
      2k 20% 0.75-turn trimmer          1            3              3

    Trimmers, in the order to set them, measured from the end with no resistance
      stage  set for           start at            any board ends at
      pad    gain 0.833333333  45.6% (0.34 turns)  33.7% to 63.4%

    Worst pitch error after calibration: 8.02 cents

    """
  expect_report(project, expected)
}

test "an offset takes a trimmer of its own" with scenarios {
  project = """
    supply -12V 12V
    input 0.5V 5V
    reference 5V 0.1%
    amplifier flip gain=-1 offset=-5V
    resistor 91k 1% x4
    resistor 100k 1% x2
    trimmer 20k 10% x3 turns=25
    boards 2
    """
  expect_no_design(
    project,
    "a board needs 2 trimmers, and the drawer can't supply that for 2 boards",
  )
}

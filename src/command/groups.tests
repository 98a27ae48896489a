// Chains with fixed stages, and the trimmers that make up for them.
import server/scenarios
import ../main { expect_mistake, expect_no_design, expect_report }

const buffered = """
  boards 4
  supply -12V 12V
  input 0V 5V
  amplifier scale gain=-1
  amplifier flip gain=-1 fixed=3%
  resistor 100k 1% x12
  resistor 91k 1% x4
  trimmer 20k 10% x4 turns=25
  """

test "a trimmed stage makes up for a fixed one after it" with scenarios {
  expected = """
    Stage 1, scale (amplifier)
      input      91k 1% + 20k 10% 25-turn trimmer
      feedback   100k 1%
      impedance  97.03k to 103.05k
      output     -5.102V to 0V

    Stage 2, flip (amplifier, fixed)
      input      100k 1%
      feedback   100k 1%
      impedance  99k to 101k
      output     0V to 5.001V

    Parts for 4 boards
      part                     per board  for the run  in the drawer
      91k 1% resistor                  1            4              4
      100k 1% resistor                 3           12             12
      20k 10% 25-turn trimmer          1            4              4

    Trimmers, in the order to set them, measured from the end with no resistance
      stage  set for                 start at             any board ends at
      scale  gain 1 (scale to flip)  45.0% (11.25 turns)  23.3% to 71.9%

    Worst pitch error after calibration: 0.76 cents

    """
  expect_report(buffered, expected)
}

test "a trimmed stage makes up for a fixed one before it" with scenarios {
  project = """
    supply -12V 12V
    input 0V 5V
    reference 5V 0.1%
    amplifier stretch gain=-1.2 fixed=2.5%
    amplifier restore gain=-1 offset=-2V impedance=40k..60k
    resistor 39k 1% x1
    resistor 47k 1% x1
    resistor 110k 1% x1
    resistor 150k 1% x1
    resistor 180k 1% x1
    trimmer 20k 20% x2 turns=18
    """
  expected = """
    Stage 1, stretch (amplifier, fixed)
      input      150k 1%
      feedback   180k 1%
      impedance  148.5k to 151.5k
      output     -6.121V to 0V

    Stage 2, restore (amplifier)
      input      39k 1% + 20k 20% 18-turn trimmer
      feedback   47k 1%
      offset     110k 1% + 20k 20% 18-turn trimmer, from 5V
      impedance  45.59k to 48.45k
      output     -2V to 4.003V

    Parts for 1 board
      part                     per board  for the run  in the drawer
      39k 1% resistor                  1            1              1
      47k 1% resistor                  1            1              1
      110k 1% resistor                 1            1              1
      150k 1% resistor                 1            1              1
      180k 1% resistor                 1            1              1
      20k 20% 18-turn trimmer          2            2              2

    Trimmers, in the order to set them, measured from the end with no resistance
      stage    set for                          start at            any board ends at
      restore  gain 1.2 (stretch to restore)    40.0% (7.20 turns)  25.9% to 61.4%
      restore  offset -2V (stretch to restore)  37.5% (6.75 turns)  21.3% to 61.8%

    Worst pitch error after calibration: 2.76 cents

    """
  expect_report(project, expected)
}

test "a fixed divider is loaded by the trimmer that makes up for it" with scenarios {
  project = """
    supply -12V 12V
    input 0V 5V
    source 1k 0%
    divider pad gain=1/2 fixed=10%
    amplifier scale gain=-1.5
    resistor 15k 0% x1
    resistor 16k 0% x1
    resistor 82k 1% x1
    resistor 150k 1% x1
    trimmer 20k 10% x1 turns=15
    """
  expected = """
    Stage 1, pad (divider, fixed)
      top        15k 0%
      bottom     16k 0%
      impedance  28.61k to 28.65k
      output     0V to 2.302V

    Stage 2, scale (amplifier)
      input      82k 1% + 20k 10% 15-turn trimmer
      feedback   150k 1%
      impedance  90.98k to 93.02k
      output     -3.751V to 0V

    Parts for 1 board
      part                     per board  for the run  in the drawer
      15k 0% resistor                  1            1              1
      16k 0% resistor                  1            1              1
      82k 1% resistor                  1            1              1
      150k 1% resistor                 1            1              1
      20k 10% 15-turn trimmer          1            1              1

    Trimmers, in the order to set them, measured from the end with no resistance
      stage  set for                    start at            any board ends at
      scale  gain -0.75 (pad to scale)  50.0% (7.50 turns)  37.2% to 65.7%

    Worst pitch error after calibration: 1.24 cents

    """
  expect_report(project, expected)
}

test "an offset that has no trimmer stays in the pitch error" with scenarios {
  project = """
    supply -12V 12V
    input 0V 5V
    reference 5V 0.1%
    amplifier scale gain=-1 impedance=30k..36k
    amplifier shift gain=-1 offset=-2V fixed=2%
    amplifier out gain=-1 impedance=60k..75k
    resistor 30k 1% x1
    resistor 33k 1% x1
    resistor 62k 1% x1
    resistor 68k 1% x1
    resistor 100k 0% x2
    resistor 249k 0.1% x1
    trimmer 10k 10% x2 turns=15
    """
  expected = """
    Stage 1, scale (amplifier)
      input      30k 1% + 10k 10% 15-turn trimmer
      feedback   33k 1%
      impedance  32.66k to 33.34k
      output     -5.002V to 0V

    Stage 2, shift (amplifier, fixed)
      input      100k 0%
      feedback   100k 0%
      offset     249k 0.1%, from 5V
      impedance  100k to 100k
      output     -2.012V to 2.998V

    Stage 3, out (amplifier)
      input      62k 1% + 10k 10% 15-turn trimmer
      feedback   68k 1%
      impedance  67.31k to 68.69k
      output     -2.998V to 2.012V

    Parts for 1 board
      part                     per board  for the run  in the drawer
      30k 1% resistor                  1            1              1
      33k 1% resistor                  1            1              1
      62k 1% resistor                  1            1              1
      68k 1% resistor                  1            1              1
      100k 0% resistor                 2            2              2
      249k 0.1% resistor               1            1              1
      10k 10% 15-turn trimmer          2            2              2

    Trimmers, in the order to set them, measured from the end with no resistance
      stage  set for                  start at            any board ends at
      out    gain -1                  60.0% (9.00 turns)  42.7% to 81.1%
      scale  gain 1 (scale to shift)  30.0% (4.50 turns)  21.5% to 40.3%

    Worst pitch error after calibration: 16.88 cents

    """
  expect_report(project, expected)
}

test "an offset trimmer makes up for a fixed offset" with scenarios {
  project = """
    supply -12V 12V
    input 0V 5V
    reference 5V 0%
    reference -5V 0%
    amplifier shift gain=-1 offset=1V fixed=4%
    amplifier tune gain=-1 offset=-2V impedance=40k..60k
    resistor 43k 1% x1
    resistor 47k 0% x1
    resistor 100k 0% x2
    resistor 110k 1% x1
    resistor 510k 1% x1
    trimmer 20k 10% x2 turns=20
    """
  expected = """
    Stage 1, shift (amplifier, fixed)
      input      100k 0%
      feedback   100k 0%
      offset     510k 1%, from -5V
      impedance  100k to 100k
      output     -4.029V to 0.99V

    Stage 2, tune (amplifier)
      input      43k 1% + 20k 10% 20-turn trimmer
      feedback   47k 0%
      offset     110k 1% + 20k 10% 20-turn trimmer, from 5V
      impedance  46.98k to 47.02k
      output     -3V to 2.002V

    Parts for 1 board
      part                     per board  for the run  in the drawer
      43k 1% resistor                  1            1              1
      47k 0% resistor                  1            1              1
      100k 0% resistor                 2            2              2
      110k 1% resistor                 1            1              1
      510k 1% resistor                 1            1              1
      20k 10% 20-turn trimmer          2            2              2

    Trimmers, in the order to set them, measured from the end with no resistance
      stage  set for                     start at            any board ends at
      tune   gain 1 (shift to tune)      20.0% (4.00 turns)  16.2% to 24.6%
      tune   offset -3V (shift to tune)  31.8% (6.36 turns)  21.3% to 44.7%

    Worst pitch error after calibration: 2.28 cents

    """
  expect_report(project, expected)
}

test "a chain with no trimmers has no table of them" with scenarios {
  project = """
    supply -12V 12V
    input 0V 5V
    amplifier flip gain=-1 fixed=1%
    resistor 220R 0.01% x2
    resistor 100k 0.1% x2
    """
  expected = """
    Stage 1, flip (amplifier, fixed)
      input      100k 0.1%
      feedback   100k 0.1%
      impedance  99.9k to 100.1k
      output     -5.01V to 0V

    Parts for 1 board
      part                per board  for the run  in the drawer
      100k 0.1% resistor          2            2              2

    Worst pitch error after calibration: 12.02 cents

    """
  expect_report(project, expected)
}

test "an allowance that's too tight, or a trimmed stage that runs into the supply" with scenarios {
  expect_no_design(
    buffered.replace("3%", "2%"),
    "no parts that are stocked for 4 boards let flip stay within its allowance of 2% at every "
      + "tolerance extreme, with each impedance in its range",
  )
  expect_no_design(
    buffered.replace("0V 5V", "0V 10V\nheadroom 1.9V"),
    "every design that reaches its targets within its allowances and keeps each impedance in its "
      + "range could clip, with its trimmers left 5 degrees off",
  )
  expect_no_design(
    buffered.replace("20k", "2k"),
    "however the later stages are built, no parts that are left let scale reach its targets at "
      + "every tolerance extreme, with trimmers fine enough to set and each fixed stage (flip) "
      + "within its allowance and each impedance in its range",
  )
}

test "a group's gain that's out of range is a mistake on its trimmed stage's line" with scenarios {
  project = """
    supply -12V 12V
    input 0V 5V
    amplifier a gain=-100 fixed=1%
    amplifier b gain=-10
    amplifier c gain=-11 fixed=1%
    """
  expect_mistake(
    project,
    "line 4: the size of a group's gain (a to c) has to be from 0.0001 to 10000",
  )
}

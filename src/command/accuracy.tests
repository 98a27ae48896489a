// Projects that have an `accuracy` line.
import server/scenarios
import ../main { expect_mistake, expect_no_design, expect_out_of_tune, expect_report }

const scaler = """
  supply -12V 12V
  input 0V 5V
  accuracy 0.75
  amplifier scale gain=-1.2
  resistor 91k 1% x1
  resistor 120k 1% x1
  trimmer 20k 10% x1 turns=25
  """

test "an error that equals the accuracy passes" with scenarios {
  expected = """
    Stage 1, scale (amplifier)
      input      91k 1% + 20k 10% 25-turn trimmer
      feedback   120k 1%
      impedance  98.99k to 101.01k
      output     -6.001V to 0V

    Parts for 1 board
      part                     per board  for the run  in the drawer
      91k 1% resistor                  1            1              1
      120k 1% resistor                 1            1              1
      20k 10% 25-turn trimmer          1            1              1

    Trimmers, in the order to set them, measured from the end with no resistance
      stage  set for    start at             any board ends at
      scale  gain -1.2  45.0% (11.25 turns)  32.2% to 60.6%

    Worst pitch error after calibration: 0.75 cents

    """
  expect_report(scaler, expected)
}

test "an error that's a hundredth over the accuracy doesn't" with scenarios {
  expect_out_of_tune(scaler.replace("0.75", "0.74"), least: "0.75", accuracy: "0.74")
}

test "a group that's within the accuracy" with scenarios {
  project = """
    supply -12V 12V
    input 0V 5V
    amplifier scale gain=-1
    amplifier flip gain=-1 fixed=3%
    resistor 100k 1% x3
    resistor 91k 1% x1
    trimmer 20k 10% x1 turns=18
    accuracy 2  # cents
    """
  expected = """
    Stage 1, scale (amplifier)
      input      91k 1% + 20k 10% 18-turn trimmer
      feedback   100k 1%
      impedance  97.02k to 103.06k
      output     -5.102V to 0V

    Stage 2, flip (amplifier, fixed)
      input      100k 1%
      feedback   100k 1%
      impedance  99k to 101k
      output     0V to 5.001V

    Parts for 1 board
      part                     per board  for the run  in the drawer
      91k 1% resistor                  1            1              1
      100k 1% resistor                 3            3              3
      20k 10% 18-turn trimmer          1            1              1

    Trimmers, in the order to set them, measured from the end with no resistance
      stage  set for                 start at            any board ends at
      scale  gain 1 (scale to flip)  45.0% (8.10 turns)  23.3% to 71.9%

    Worst pitch error after calibration: 1.05 cents

    """
  expect_report(project, expected)
}

// The offset can be 5.005V × 101k / 246.51k, which is 60.78 cents out, and the slip adds 0.76.
test "an offset that has no trimmer misses the accuracy" with scenarios {
  project = """
    supply -12V 12V
    input 0V 5V
    accuracy 5
    reference 5V 0.1%
    amplifier scale gain=-1
    amplifier shift gain=-1 offset=-2V fixed=3%
    resistor 91k 1% x1
    resistor 100k 1% x3
    resistor 249k 1% x1
    trimmer 20k 10% x1 turns=25
    """
  expect_out_of_tune(project, least: "61.54", accuracy: "5.00")
}

test "perfect parts meet an accuracy of 0" with scenarios {
  project = """
    supply -12V 12V
    input 0V 5V
    accuracy 0
    amplifier flip gain=-1 fixed=0%
    resistor 100k 0% x2
    """
  expected = """
    Stage 1, flip (amplifier, fixed)
      input      100k 0%
      feedback   100k 0%
      impedance  100k to 100k
      output     -5V to 0V

    Parts for 1 board
      part              per board  for the run  in the drawer
      100k 0% resistor          2            2              2

    Worst pitch error after calibration: 0.00 cents

    """
  expect_report(project, expected)
}

test "a chain that has to clip is told that, whatever its accuracy" with scenarios {
  project = scaler.replace("0V 5V", "0V 11V").replace("0.75", each("10", "0"))
  expect_no_design(project, "scale has to swing from -13.2V to 0V, but it clips at -12V and 12V")
}

test "an accuracy that's too fine, or given twice, is a mistake" with scenarios {
  expect_mistake(
    scaler.replace("0.75", "0.745"),
    "line 3: expected an accuracy from 0 to 1200 cents, with no unit and at most two places, "
      + "but found '0.745'",
  )
  expect_mistake(
    scaler.replace("0.75", "1\naccuracy 1"),
    "line 4: this accuracy repeats an earlier one",
  )
}

test "a pair that's too dear is used once the accuracy takes it" with scenarios {
  project = """
    supply -12V 12V
    input 0V 5V
    amplifier flip gain=-1
    resistor 6k8 1% x1
    resistor 91k 1% x1
    resistor 100k 1% x1
    trimmer 5k 10% x1 turns=25
    trimmer 50k 10% x1 turns=25
    """
  single = """
    Stage 1, flip (amplifier)
      input      91k 1% + 50k 10% 25-turn trimmer
      feedback   100k 1%
      impedance  98.97k to 101.03k
      output     -5.002V to 0V

    Parts for 1 board
      part                     per board  for the run  in the drawer
      91k 1% resistor                  1            1              1
      100k 1% resistor                 1            1              1
      50k 10% 25-turn trimmer          1            1              1

    Trimmers, in the order to set them, measured from the end with no resistance
      stage  set for  start at            any board ends at
      flip   gain -1  18.0% (4.50 turns)  12.9% to 24.2%

    Worst pitch error after calibration: 1.86 cents

    """
  paired = """
    Stage 1, flip (amplifier)
      input      91k 1% + 6.8k 1% + 5k 10% 25-turn trimmer
      feedback   100k 1%
      impedance  99k to 101k
      output     -5V to 0V

    Parts for 1 board
      part                    per board  for the run  in the drawer
      6.8k 1% resistor                1            1              1
      91k 1% resistor                 1            1              1
      100k 1% resistor                1            1              1
      5k 10% 25-turn trimmer          1            1              1

    Trimmers, in the order to set them, measured from the end with no resistance
      stage  set for  start at             any board ends at
      flip   gain -1  44.0% (11.00 turns)  4.0% to 92.8%

    Worst pitch error after calibration: 0.19 cents

    """
  expect_report(project, single, "--pair-cost 100")
  expect_report(project + "\naccuracy 1", paired, "--pair-cost 100")
}

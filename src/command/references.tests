// Rule 9: stages that take their offsets from the same reference.
import server/scenarios
import ../main { expect_out_of_tune, expect_report, run_on }

const cancelling = """
  supply -12V 12V
  input 0V 5V
  reference -5V 1%
  amplifier a gain=-1 offset=5V fixed=2%
  amplifier b gain=-1 offset=5V fixed=2%
  resistor 100k 0% x6
  accuracy 20
  """

test "two fixed offsets from one reference cancel" with scenarios {
  expected = """
    Stage 1, a (amplifier, fixed)
      input      100k 0%
      feedback   100k 0%
      offset     100k 0%, from -5V
      impedance  100k to 100k
      output     -0.05V to 5.05V

    Stage 2, b (amplifier, fixed)
      input      100k 0%
      feedback   100k 0%
      offset     100k 0%, from -5V
      impedance  100k to 100k
      output     0V to 5V

    Parts for 1 board
      part              per board  for the run  in the drawer
      100k 0% resistor          6            6              6

    Worst pitch error after calibration: 0.00 cents

    """
  expect_report(cancelling, expected)

  // Only `a` goes past 5V.
  expect_report(cancelling.replace("-12V 12V", "-0.06V 5.06V"), expected)
}

test "they still cancel with resistors that have a tolerance" with scenarios {
  project = cancelling.replace("100k 0%", "100k 0.01%")
  expect run_on(project).exit_code == 0

  // The worst board has 2.43 cents.
  expect run_on(project.replace("accuracy 20", "accuracy 2.42")).exit_code == 1
}

test "they cancel from one group to another" with scenarios {
  project = """
    supply -12V 12V
    input 0V 5V
    reference -5V 1%
    precision 1
    amplifier a gain=-1 offset=5V fixed=2%
    amplifier s gain=-1
    amplifier t gain=-1
    amplifier b gain=-1 offset=5V fixed=2%
    resistor 98k 1% x2
    resistor 100k 0% x8
    trimmer 5k 10% x2 turns=1000
    accuracy 20
    """
  expected = """
    Stage 1, a (amplifier, fixed)
      input      100k 0%
      feedback   100k 0%
      offset     100k 0%, from -5V
      impedance  100k to 100k
      output     -0.05V to 5.05V

    Stage 2, s (amplifier)
      input      98k 1% + 5k 10% 1000-turn trimmer
      feedback   100k 0%
      impedance  100k to 100k
      output     -5.05V to 0.05V

    Stage 3, t (amplifier)
      input      98k 1% + 5k 10% 1000-turn trimmer
      feedback   100k 0%
      impedance  100k to 100k
      output     -0.05V to 5.05V

    Stage 4, b (amplifier, fixed)
      input      100k 0%
      feedback   100k 0%
      offset     100k 0%, from -5V
      impedance  100k to 100k
      output     0V to 5V

    Parts for 1 board
      part                      per board  for the run  in the drawer
      98k 1% resistor                   2            2              2
      100k 0% resistor                  8            8              8
      5k 10% 1000-turn trimmer          2            2              2

    Trimmers, in the order to set them, measured from the end with no resistance
      stage  set for          start at              any board ends at
      t      gain 1 (t to b)  40.0% (400.00 turns)  18.5% to 66.2%
      s      gain 1 (a to s)  40.0% (400.00 turns)  18.5% to 66.2%

    Worst pitch error after calibration: 0.01 cents

    """
  expect_report(project, expected)
}

test "offsets from the two references don't cancel" with scenarios {
  project = cancelling.replace("b gain=-1 offset=5V", "b gain=-1 offset=-5V") + "\nreference 5V 1%"
  expect_out_of_tune(project, least: "120.00", accuracy: "20.00")
}

test "a stage that's a group by itself shares a fixed stage's reference" with scenarios {
  project = """
    supply -12V 12V
    input 0V 5V
    reference -5V 1%
    amplifier a gain=-1 offset=4V fixed=2%
    amplifier b gain=-1 impedance=45k..49k
    amplifier tune gain=-1 offset=2V
    resistor 12k 0% x2
    resistor 15k 0% x1
    resistor 43k 0% x1
    resistor 47k 0% x1
    resistor 300k 0% x1
    resistor 330k 0% x1
    resistor 806k 0% x1
    trimmer 10k 10% x1 turns=2
    trimmer 50k 10% x2 turns=2
    """
  expected = """
    Stage 1, a (amplifier, fixed)
      input      12k 0%
      feedback   12k 0%
      offset     15k 0%, from -5V
      impedance  12k to 12k
      output     -1.04V to 4.04V

    Stage 2, b (amplifier)
      input      43k 0% + 10k 10% 2-turn trimmer
      feedback   47k 0%
      impedance  46.92k to 47.08k
      output     -4.047V to 1.042V

    Stage 3, tune (amplifier)
      input      300k 0% + 50k 10% 2-turn trimmer
      feedback   330k 0%
      offset     806k 0% + 50k 10% 2-turn trimmer, from -5V
      impedance  329.62k to 330.38k
      output     0.956V to 6.052V

    Parts for 1 board
      part                    per board  for the run  in the drawer
      12k 0% resistor                 2            2              2
      15k 0% resistor                 1            1              1
      43k 0% resistor                 1            1              1
      47k 0% resistor                 1            1              1
      300k 0% resistor                1            1              1
      330k 0% resistor                1            1              1
      806k 0% resistor                1            1              1
      10k 10% 2-turn trimmer          1            1              1
      50k 10% 2-turn trimmer          2            2              2

    Trimmers, in the order to set them, measured from the end with no resistance
      stage  set for          start at            any board ends at
      tune   gain -1          60.0% (1.20 turns)  54.5% to 66.7%
      tune   offset 2V        38.0% (0.76 turns)  19.5% to 60.6%
      b      gain 1 (a to b)  40.0% (0.80 turns)  36.4% to 44.4%

    Worst pitch error after calibration: 62.62 cents

    """
  expect_report(project, expected)
}

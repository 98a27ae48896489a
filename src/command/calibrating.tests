// What the report says about setting an offset whose group may never get 0V.
import server/scenarios
import ../main { expect_report, run_on }

test "an offset isn't set at 0V, where the next group clips" with scenarios {
  project = """
    supply -12V 12V
    headroom 1.5V
    input 2V 7V
    reference -5V 0.1%
    amplifier a gain=-1 offset=7V
    divider b gain=1/2 fixed=5%
    amplifier c gain=-4
    resistor 22k 1% x9
    resistor 47k 1% x9
    resistor 100k 1% x9
    trimmer 10k 10% x9 turns=25
    accuracy 2
    """
  expected = """
    Stage 1, a (amplifier)
      input      100k 1% + 10k 10% 25-turn trimmer
      feedback   100k 1%
      offset     47k 1% + 22k 1% + 10k 10% 25-turn trimmer, from -5V
      impedance  101.06k to 105.14k
      output     -0.001V to 4.898V

    Stage 2, b (divider, fixed)
      top        22k 1%
      bottom     22k 1% + 22k 1%
      impedance  44.95k to 45.86k
      output     -0.001V to 2.5V

    Stage 3, c (amplifier)
      input      47k 1% + 10k 10% 25-turn trimmer
      feedback   100k 1% + 100k 1%
      impedance  49.49k to 50.51k
      output     -10.003V to 0.002V

    Parts for 1 board
      part                     per board  for the run  in the drawer
      22k 1% resistor                  4            4              9
      47k 1% resistor                  2            2              9
      100k 1% resistor                 4            4              9
      10k 10% 25-turn trimmer          3            3              9

    Trimmers, in the order to set them, measured from the end with no resistance
      stage  set for               start at             any board ends at
      c      gain -4               30.0% (7.50 turns)   18.5% to 44.1%
      a      gain -0.5 (a to b)    30.9% (7.73 turns)   0.6% to 68.2%
      a      offset 3.5V (a to b)  46.4% (11.59 turns)  22.1% to 76.2%

    a: don't set the offset at 0V, but work it out from two inputs between 2V and 7V.

    Worst pitch error after calibration: 1.60 cents

    """
  expect_report(project, expected)
}

test "an offset isn't set at 0V, where its own amplifier clips" with scenarios {
  project = """
    supply -12V 12V
    headroom 1.5V
    input 1V 6V
    reference -5V 0.1%
    amplifier a gain=-2 offset=12V
    resistor 22k 1% x9
    resistor 100k 1% x9
    trimmer 5k 10% x9 turns=25
    """
  expected = """
    Stage 1, a (amplifier)
      input      22k 1% + 5k 10% 25-turn trimmer
      feedback   (100k 1% || 100k 1%)
      offset     (100k 1% || 22k 1%) + 5k 10% 25-turn trimmer, from -5V
      impedance  24.75k to 25.25k
      output     -0.003V to 10.002V

    Parts for 1 board
      part                    per board  for the run  in the drawer
      22k 1% resistor                 2            2              9
      100k 1% resistor                3            3              9
      5k 10% 25-turn trimmer          2            2              9

    Trimmers, in the order to set them, measured from the end with no resistance
      stage  set for     start at             any board ends at
      a      gain -2     60.0% (15.00 turns)  46.0% to 77.1%
      a      offset 12V  56.0% (14.00 turns)  43.5% to 71.3%

    a: don't set the offset at 0V, but work it out from two inputs between 1V and 6V.

    Worst pitch error after calibration: 1.96 cents

    """
  expect_report(project, expected)
}

test "a later group's inputs are on the output row before it" with scenarios {
  project = """
    supply -12V 12V
    headroom 1.5V
    input 0V 5V
    reference 5V 0.1%
    amplifier down gain=-1 offset=-5V
    amplifier back gain=-1 offset=-5V
    resistor 91k 1% x4
    resistor 100k 1% x2
    trimmer 20k 10% x4 turns=25
    """
  expected = """
    Stage 1, down (amplifier)
      input      91k 1% + 20k 10% 25-turn trimmer
      feedback   100k 1%
      offset     91k 1% + 20k 10% 25-turn trimmer, from 5V
      impedance  98.99k to 101.01k
      output     -10.001V to -4.999V

    Stage 2, back (amplifier)
      input      91k 1% + 20k 10% 25-turn trimmer
      feedback   100k 1%
      offset     91k 1% + 20k 10% 25-turn trimmer, from 5V
      impedance  98.99k to 101.01k
      output     -0.002V to 5.003V

    Parts for 1 board
      part                     per board  for the run  in the drawer
      91k 1% resistor                  4            4              4
      100k 1% resistor                 2            2              2
      20k 10% 25-turn trimmer          4            4              4

    Trimmers, in the order to set them, measured from the end with no resistance
      stage  set for     start at             any board ends at
      back   gain -1     45.0% (11.25 turns)  32.2% to 60.6%
      back   offset -5V  45.0% (11.25 turns)  31.8% to 61.2%
      down   gain -1     45.0% (11.25 turns)  32.2% to 60.6%
      down   offset -5V  45.0% (11.25 turns)  31.8% to 61.2%

    back: don't set the offset at 0V, but work it out from two inputs between -10.001V and -4.999V.

    Worst pitch error after calibration: 3.71 cents

    """
  expect_report(project, expected)
}

test "the offsets that can't be set at 0V are listed in the trimmers' order" with scenarios {
  project = """
    supply -12V 12V
    headroom 1.5V
    input 1V 4V
    reference 5V 0.1%
    amplifier down gain=-1 offset=-5V
    amplifier back gain=-1 offset=-5V
    resistor 91k 1% x4
    resistor 100k 1% x2
    trimmer 20k 10% x4 turns=25
    """
  expected = """
    Stage 1, down (amplifier)
      input      91k 1% + 20k 10% 25-turn trimmer
      feedback   100k 1%
      offset     91k 1% + 20k 10% 25-turn trimmer, from 5V
      impedance  98.99k to 101.01k
      output     -9.001V to -5.999V

    Stage 2, back (amplifier)
      input      91k 1% + 20k 10% 25-turn trimmer
      feedback   100k 1%
      offset     91k 1% + 20k 10% 25-turn trimmer, from 5V
      impedance  98.99k to 101.01k
      output     0.998V to 4.003V

    Parts for 1 board
      part                     per board  for the run  in the drawer
      91k 1% resistor                  4            4              4
      100k 1% resistor                 2            2              2
      20k 10% 25-turn trimmer          4            4              4

    Trimmers, in the order to set them, measured from the end with no resistance
      stage  set for     start at             any board ends at
      back   gain -1     45.0% (11.25 turns)  32.2% to 60.6%
      back   offset -5V  45.0% (11.25 turns)  31.8% to 61.2%
      down   gain -1     45.0% (11.25 turns)  32.2% to 60.6%
      down   offset -5V  45.0% (11.25 turns)  31.8% to 61.2%

    back: don't set the offset at 0V, but work it out from two inputs between -9.001V and -5.999V.
    down: don't set the offset at 0V, but work it out from two inputs between 1V and 4V.

    Worst pitch error after calibration: 3.41 cents

    """
  expect_report(project, expected)
}

test "a range that ends at 0V, as it's written or printed, has 0V in it" with scenarios {
  project = """
    supply -12V 12V
    reference 5V 0.1%
    amplifier down gain=-1 offset=-5V
    amplifier back gain=-1 offset=-5V
    amplifier flip gain=-1
    resistor 91k 1% x5
    resistor 100k 1% x3
    trimmer 20k 10% x5 turns=1000
    """
  (input, names) = each(
    ("-2V 0V", "back"),
    ("-2V -0.1mV", "back down"),
    ("-4.9997V 0V", ""),
    ("-4.999V 0V", "back"),
    ("-6V -5.0003V", "down"),
  )
  answer = run_on("{project}\ninput {input}")
  advice = answer.stdout.lines().filter(line => line.contains("don't set"))
  expect answer.exit_code == 0 and advice.map(line => line.cut(':').0).join(" ") == names
}

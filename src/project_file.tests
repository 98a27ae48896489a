import ./samples { amplifier, divider, ohm, ohms, trimmer }

const start = "supply -12V 12V\ninput 0V 5V\n"

const everything = """
  # Every kind of line.
  boards 4
  supply -12V +12V
  headroom 1.5V
  input -1 5V
  octave 1200mV
  source 1k 5%
  load 100k 1%
  precision 10
  accuracy 0.5
  divider half gain=1/2 impedance=50k..200k
  amplifier shift gain=-1.5 offset=2V  # before its reference
  reference 10V 1%
  reference -5V 0.5%
  resistor 4k7 1% x10
  resistor 4.7k 1% x5
  resistor 4k7 5% x0
  trimmer 500R 10% x8 turns=25
  """

fn mistake_in(text: Str) -> Text {
  _ = parse(text) catch e { return "{e.line else 0}: {e.message}" }
  "none"
}

test "every kind of line" {
  project = parse(everything)
  impedance = Range { low: 50_000 * ohm, high: 200_000 * ohm }
  expect project.boards == 4 and project.accuracy == 50
  expect project.chain == Chain {
    stages: [
      Stage { ..divider(1_000_000_000, 2_000_000_000), name: "half", impedance },
      Stage { ..amplifier(1_500_000_000, 1_000_000_000, 2000), name: "shift" },
    ],
    input: Microvolts { low: -1_000_000, high: 5_000_000 },
    limits: Microvolts { low: -10_500_000, high: 10_500_000 },
    octave: 1_200_000,
    source: ohms(1000, 5),
    load: ohms(100_000),
    precision: 10,
  }

  expect project.drawer.counts.size == 3
  expect project.drawer.held(:resistor(ohms(4700))) == 15
  expect project.drawer.held(:trimmer(trimmer(500))) == 8
  expect parse("\u{feff}" + everything.replace("\n", "\r\n")) == project
}

test "the defaults" {
  project = parse(start + "amplifier a gain=-1 offset=0V")
  expect project.boards == 1 and project.chain.stages[0].offset() is none
  expect project.chain.limits == Microvolts { low: -12_000_000, high: 12_000_000 }
  expect project.chain.octave == 1_000_000 and project.chain.precision == 5
  expect project.chain.source.nominal == 0 and project.chain.load is none
  expect project.accuracy is none
}

test "a fixed stage has an allowance, and an impedance range by default" {
  lines = "divider a gain=0.5 fixed=2.5%\namplifier b gain=-1 fixed=0% impedance=1k..2k\namplifier c gain=-1"
  stages = parse(start + lines).chain.stages
  expect stages.map(stage => stage.allowance else -1) == [25_000, 0, -1]
  expect stages[0].impedance == Range { low: 10_000 * ohm, high: 1_000_000 * ohm }
  expect stages[1].impedance == Range { low: 1000 * ohm, high: 2000 * ohm }
  expect stages[2].impedance is none
}

test "an accuracy is from 0 to 1200 cents, in hundredths" {
  stage = start + "amplifier a gain=-1\n"
  for (word, hundredths) in [("0", 0), ("0.01", 1), (".5", 50), ("7", 700), ("1200.00", 120_000)] {
    expect parse(stage + "accuracy {word}").accuracy == hundredths
  }

  wanted = "4: expected an accuracy from 0 to 1200 cents, with no unit and at most two places"
  for word in ["-1", "1200.01", "0.001", "0.5c", "1%", "1/2", "1e2", ".", "99999999999999999999"] {
    expect mistake_in(stage + "accuracy {word}") == "{wanted}, but found '{word}'"
  }

  expect mistake_in(stage + "accuracy") == wanted
  expect mistake_in(stage + "accuracy 1 cents")
    == "4: expected the end of the line, but found 'cents'"
  expect mistake_in(stage + "accuracy 0\naccuracy 0") == "5: this accuracy repeats an earlier one"
}

test "a group's gain has the limits of a stage's" {
  too = "the size of a group's gain (a to c) has to be from 0.0001 to 10000"
  for (a, b, c, expected) in [
    ("-100 fixed=1%", "-10", "-10 fixed=1%", "none"),
    ("-100 fixed=1%", "-10", "-10.000000001 fixed=1%", "4: {too}"),
    ("-0.01", "-0.1 fixed=1%", "-0.1 fixed=1%", "none"),
    ("-0.01", "-0.1 fixed=1%", "-0.099999999 fixed=1%", "3: {too}"),
    ("-10000 fixed=1%", "-10000 fixed=1%", "-0.0001", "none"),
    ("-10000", "-10000", "-1 fixed=1%", "none"),
    ("-10000 fixed=1%", "-10000 fixed=1%", "-10000 fixed=1%", "none"),
  ] {
    lines = "amplifier a gain={a}\namplifier b gain={b}\namplifier c gain={c}"
    expect mistake_in(start + lines) == expected
  }
}

test "a mistake is reported with its line" {
  for (lines, expected) in [
    ("boards 0", "3: expected a number of boards from 1, but found '0'"),
    ("input 0 1", "3: this input repeats an earlier one"),
    ("octave 0V", "3: expected a voltage above 0V, up to 1000V, but found '0V'"),
    ("reference 0V 1%", "3: a reference can't be 0V"),
    ("reference 5V 1%\nreference 2V 1%", "4: this reference repeats an earlier one"),
    ("resistor 0R5 1% x1", "3: expected a resistance from 1R to 100M, but found '0R5'"),
    ("resistor 1k x1", "3: expected a tolerance from 0% to 50%, but found 'x1'"),
    ("resistor 1k 1%", "3: expected a count such as x20"),
    ("resistor 1k 1% x1 x2", "3: expected the end of the line, but found 'x2'"),
    ("trimmer 1k 10% x1", "3: expected turns= with a number from 0.1 to 1000"),
    ("divider a gain=1", "3: a divider's gain is between 0 and 1"),
    ("divider a gain=0.5 offset=1V", "3: divider has no option offset="),
    ("divider a gain=0.5 fixed=3", "3: expected an allowance from 0% to 50%, but found '3'"),
    ("divider a gain=0.5 fixed=51%", "3: expected an allowance from 0% to 50%, but found '51%'"),
    ("divider a gain=0.5 gain=0.4", "3: gain= is given twice"),
    ("divider a gain=0.5\ndivider a gain=0.5", "4: there's already a stage named a"),
    ("amplifier a gain=2", "3: a summing amplifier inverts, so its gain is negative"),
    ("amplifier a gain=-1/0", "3: a gain's size has to be from 0.0001 to 10000"),
    ("amplifier a gain=-10000.000000001", "3: a gain's size has to be from 0.0001 to 10000"),
    (
      "amplifier a gain=-1 impedance=2k..1k",
      "3: expected a range such as 50k..200k, but found '2k..1k'",
    ),
    (
      "reference 5V 1%\namplifier a gain=-1 offset=1V",
      "4: the amplifier inverts, so this offset needs a negative reference",
    ),
    (
      "reference 5V 1%\namplifier a gain=-1 offset=-0.4mV",
      "4: an offset's size has to be from 0.0001 to 10000 times its reference",
    ),
    ("reference 1001V 1%", "3: expected a voltage from -1000V to 1000V, but found '1001V'"),
    ("resistor 1k 1% x72057594037927936\nresistor 1k 1% x1", "4: that's too many to count"),
    ("divider \u{1b} gain=0.5", "3: expected the stage's name, but found '\u{1b}'"),
    ("headroom 12V", "0: the headroom leaves nothing of the supply"),
    ("", "0: the file needs a line such as 'amplifier scale gain=-1'"),
  ] {
    expect mistake_in(start + lines) == expected
  }

  expect mistake_in("supply 12V -12V") == "1: the first voltage has to be below the second"
  expect mistake_in("supply -1V 1V") == "0: the file needs a line such as 'input 0V 5V'"
  expect mistake_in("") == "0: the file needs a line such as 'supply -12V 12V'"
  expect mistake_in("\ncapacitor 1u").starts_with("2: expected one of boards, supply, ")
  expect mistake_in("divider a gain=0.5\n".repeat(65)) == "65: a chain has at most 64 stages"
}

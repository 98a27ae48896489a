import big { Integer }
import ./samples { amplifier, arm, chain_of, inverter, ohms, single, trimmer }

// Two inverters, with just enough parts for three boards.
fn two_inverters() -> Project {
  parts: List<Part> = [:resistor(ohms(100_000)), :resistor(ohms(97_600)), :trimmer(trimmer(5000))]
  Project {
    chain: chain_of([amplifier(1, 1), amplifier(1, 1)]),
    drawer: Drawer { counts: Map.of(parts, part => (part, Size(6))) },
    boards: 3,
  }
}

test "stock is counted over all stages and all boards" {
  design = judge(two_inverters(), [inverter, inverter]) else panic("it passes")
  expect design.parts_list.map(line => (line.per_board, line.for_run)) == [(2, 6), (2, 6), (2, 6)]
  expect judge(Project { ..two_inverters(), boards: 4 }, [inverter, inverter]) is none
}

test "one stage that's out of reach fails the design" {
  swapped = Build { anchor: single(97_600), gain: arm(100_000, 5000) }
  expect judge(two_inverters(), [swapped, inverter]) is none
  expect judge(two_inverters(), [inverter, swapped]) is none
}

test "a design fails if a slipped trimmer would make it clip" {
  var project = two_inverters()
  project.chain.limits.high = 5_000_400
  expect judge(project, [inverter, inverter]) is not none
  project.chain.limits.high = 5_000_200
  expect judge(project, [inverter, inverter]) is none
}

test "a design fails if its printed pitch error is over the accuracy" {
  design = judge(two_inverters(), [inverter, inverter]) else panic("it passes")
  expect design.worst_cents.text_rounded_up() == "0.38"
  expect judge(Project { ..two_inverters(), accuracy: 38 }, [inverter, inverter]) is not none
  expect judge(Project { ..two_inverters(), accuracy: 37 }, [inverter, inverter]) is none
}

test "an error that's exactly the accuracy passes, and the least bit more doesn't" {
  project = Project { ..two_inverters(), accuracy: 7 }
  bottom = Integer.from_int(1_000_000_000_000_000_000)
  expect project.accepts(Fraction { top: Integer.from_int(70_000_000_000_000_000), bottom })
  expect not project.accepts(Fraction { top: Integer.from_int(70_000_000_000_000_001), bottom })
}

// What the builder reads: a design, or the reason that there's none.
import unicode
import ./band { Volts }
import ./chain { Chain }
import ./design { Design, Project }
import ./fraction { Fraction, two_places }
import ./nominal
import ./notation { cents_text, number_text, ohms_text, tolerance_text }
import ./parts { Arm, Network, Part, Trimmer }
import ./search { Obstacle }
import ./stage { Stage }
import ./tolerance { Rated }
import ./trim { Trim }

pub fn design_text(project: Project, design: Design) -> Text {
  // Rule 8.
  proved require if project.accuracy is some(accuracy) {
    design.worst_cents.hundredths_up() <= accuracy
  }

  claim result.bytes.ends_with(
    "Worst pitch error after calibration: ".bytes
      + two_places(design.worst_cents.hundredths_up())
      + " cents\n".bytes
  )

  var sections = List<Text>()
  for index in 0..design.builds.size { sections.push(stage_section(project.chain, design, index)) }
  sections.push(parts_section(project, design))
  if has_trimmers(project.chain.stages) { sections.push(trimmers_section(project.chain, design)) }
  advice = offsets_section(project.chain, design)
  if not advice.is_empty() { sections.push(advice) }
  sections.push(
    "Worst pitch error after calibration: {design.worst_cents.text_rounded_up()} cents\n"
  )
  sections.join("\n")
}

pub fn obstacle_text(project: Project, obstacle: Obstacle) -> Text {
  chain = project.chain
  run = project.boards.with_noun("board", "boards")
  match obstacle {
    :clips(
      index, swing,
    ) => "{chain.stages[index].name} has to swing from {volts_range_text(swing)}, "
      + "but it clips at {limit_text(chain.limits.low)} and {limit_text(chain.limits.high)}"
      + if chain.has_fixed() { ", and the allowances can't make up the difference" } else { "" }
    :too_few_trimmers(needed) => "a board needs {needed.with_noun("trimmer", "trimmers")}, "
      + "and the drawer can't supply that for {run}"
    :too_few_resistors(needed) =>
      "a board needs at least {needed} resistors, " + "and the drawer can't supply that for {run}"
    :out_of_reach(index) => "no parts that are stocked for {run} let {chain.stages[index].name} "
      + duty_text(chain, index, chain.stages[index..=index])
    :no_combination(index) => {
      // A lead is chosen between the stages that follow its trimmed stage and that stage itself.
      first = if chain.stages[index].is_trimmed() { chain.first_in_group(index) } else { index }
      others = if first < index { "other" } else { "later" }
      "however the {others} stages are built, no parts that are left let "
        + "{chain.stages[index].name} {duty_text(chain, index, chain.stages[first..])}"
    }
    :clips_when_slipped => {
      slipped = ", with its trimmers left {chain.precision.with_noun("degree", "degrees")} off"
      "every design that reaches its targets"
        + (if chain.has_fixed() { " within its allowances" } else { "" })
        + (if has_impedance(chain.stages) { " and keeps each impedance in its range" } else { "" })
        + " could clip"
        + if has_trimmers(chain.stages) { slipped } else { "" }
    }
    :out_of_tune(closest) => miss_text(project, closest)
  }
}

pub fn gave_up_text(project: Project, closest: Fraction?) -> Text {
  "the search gave up without a design, but a higher --effort may find one"
    + if closest is some(cents) { ": {miss_text(project, cents)}" } else { "" }
}

fn miss_text(project: Project, closest: Fraction) -> Text {
  accuracy = project.accuracy else panic("only an accuracy can be missed")
  "the least pitch error that was found is {closest.text_rounded_up()} cents, "
    + "which is over the accuracy of {cents_text(accuracy)} cents"
}

// What the stage at `index` couldn't do. The search doesn't say which condition `stages` couldn't
// meet, so this names them all.
fn duty_text(chain: Chain, index: Int, stages: [Stage]) -> Text {
  stage = chain.stages[index]
  duty = if stage.allowance is some(allowance) {
    "stay within its allowance of {tolerance_text(allowance)}"
  } else {
    "reach its targets"
  }

  var conditions = List<Text>()
  if has_trimmers(stages) { conditions.push("trimmers fine enough to set") }
  others = stages.filter(other => other.is_fixed() and other.name != stage.name)
  if not others.is_empty() {
    names = others.map(other => other.name).join(", ")
    conditions.push("each fixed stage ({names}) within its allowance")
  }

  if has_impedance(stages) { conditions.push("each impedance in its range") }
  "{duty} at every tolerance extreme"
    + if conditions.is_empty() { "" } else { ", with {conditions.join(" and ")}" }
}

fn has_trimmers(stages: [Stage]) -> Bool { stages.any(stage => stage.is_trimmed()) }

fn has_impedance(stages: [Stage]) -> Bool { stages.any(stage => stage.impedance is not none) }

fn stage_section(chain: Chain, design: Design, index: Int) -> Text {
  stage = chain.stages[index]
  build = design.builds[index]
  (kind, arm_name, anchor_name) = if stage.kind is :divider {
    ("divider", "top", "bottom")
  } else {
    ("amplifier", "input", "feedback")
  }

  var rows: List<List<Text>> = [
    [arm_name, arm_text(build.gain)],
    [anchor_name, network_text(build.anchor)],
  ]
  if (stage.offset(), build.offset) is (some(offset), some(arm)) {
    reference = -F64(offset.shift.sign() * offset.reference.nominal) / 1e6
    rows.push(["offset", "{arm_text(arm)}, from {number_text(reference, 6)}V"])
  }

  input = design.calibrations[index].input
  rows.push(["impedance", "{rough_ohms_text(input.low)} to {rough_ohms_text(input.high)}"])
  rows.push(["output", volts_range_text(design.swings[index].volts())])
  note = if stage.is_trimmed() { "" } else { ", fixed" }
  section("Stage {index + 1}, {stage.name} ({kind}{note})", rows, [])
}

fn parts_section(project: Project, design: Design) -> Text {
  var rows: List<List<Text>> = [["part", "per board", "for the run", "in the drawer"]]
  for line in design.parts_list.sorted_by(line => listing_order(line.part)) {
    rows.push([part_text(line.part), "{line.per_board}", "{line.for_run}", "{line.held}"])
  }

  section("Parts for {project.boards.with_noun("board", "boards")}", rows, [
    :left,
    :right,
    :right,
    :right,
  ])
}

fn listing_order(part: Part) -> (Bool, Int) {
  match part {
    :resistor(resistor) => (false, resistor.nominal)
    :trimmer(trimmer) => (true, trimmer.track.nominal)
  }
}

fn trimmers_section(chain: Chain, design: Design) -> Text {
  starts = nominal.calibrations(chain, design)
  var rows: List<List<Text>> = [["stage", "set for", "start at", "any board ends at"]]
  for index, stage in reverse chain.stages {
    build = design.builds[index]
    (some(first), some(real)) =
      (starts[index].trims, design.calibrations[index].trims) else continue
    (gain, offset) = targets_text(chain, index)
    rows.push(trimmer_row(stage, gain, build.gain, first.gain, real.gain))
    if (build.offset, first.offset, real.offset) is (some(arm), some(start), some(trim)) {
      rows.push(trimmer_row(stage, offset, arm, start, trim))
    }
  }

  section("Trimmers, in the order to set them, measured from the end with no resistance", rows, [])
}

// Nothing rules out clipping at an input that a group never gets, so no reading is taken there.
fn offsets_section(chain: Chain, design: Design) -> Text {
  var text = ""
  for index, stage in reverse chain.stages {
    if stage.is_fixed() or stage.offset() is none { continue }
    inputs = inputs_without_zero(chain, design, chain.first_in_group(index)) else continue
    text.add("{stage.name}: don't set the offset at 0V, but work it out from two inputs between ")
    text.add("{volts_text(inputs.low)} and {volts_text(inputs.high)}.\n")
  }

  text
}

// A stage's input range, or none if that has 0V in it. The builder reads it from his `input` line
// or from an `output` row, and a row is rounded.
fn inputs_without_zero(chain: Chain, design: Design, index: Int) -> Volts? {
  if index == 0 {
    if chain.input.low <= 0 <= chain.input.high { return none }
    return Volts { low: F64(chain.input.low) / 1e6, high: F64(chain.input.high) / 1e6 }
  }

  row = design.swings[index - 1].volts()
  nearest_zero = F64(0).clamp(row.low, row.high)
  if volts_text(nearest_zero) == "0V" { none } else { row }
}

// What a trimmed stage's gain and offset are set for.
fn targets_text(chain: Chain, index: Int) -> (Text, Text) {
  stage = chain.stages[index]
  (gain, volts, name) = if chain.is_alone(index) {
    (stage.signed_gain(), stage.shift_volts(), "")
  } else {
    goal = chain.group_goal(index)
    (
      goal.gain.lowest().to_float(),
      goal.shift.hull().lowest().to_float() / 1e6,
      " ({chain.group_name(index)})",
    )
  }

  ("gain {number_text(gain, 9)}{name}", "offset {number_text(volts, 6)}V{name}")
}

fn trimmer_row(stage: Stage, target: Str, arm: Arm, start: Trim, real: Trim) -> List<Text> {
  trimmer = arm.trimmer else panic("an arm that's trimmed has a trimmer")
  turns = (start.lowest * F64(trimmer.travel) / 360.0).to_fixed(2)
  [
    stage.name,
    target,
    "{percent_text(start.lowest)} ({turns} turns)",
    "{percent_text(real.lowest)} to {percent_text(real.highest)}",
  ]
}

fn section(title: Str, rows: [List<Text>], alignments: [unicode.Align]) -> Text {
  "{title}\n" + unicode.format_table(rows, alignments).lines().map(line => "  {line}\n").join("")
}

fn part_text(part: Part) -> Text {
  match part {
    :resistor(resistor) => "{rated_text(resistor)} resistor"
    :trimmer(trimmer) => trimmer_text(trimmer)
  }
}

fn arm_text(arm: Arm) -> Text {
  trimmer = arm.trimmer else return network_text(arm.network)
  "{network_text(arm.network)} + {trimmer_text(trimmer)}"
}

fn network_text(network: Network) -> Text {
  match network {
    :single(a) => rated_text(a)
    :series(a, b) => "{rated_text(a)} + {rated_text(b)}"
    :parallel(a, b) => "({rated_text(a)} || {rated_text(b)})"
  }
}

fn trimmer_text(trimmer: Trimmer) -> Text {
  "{rated_text(trimmer.track)} {number_text(F64(trimmer.travel) / 360.0, 2)}-turn trimmer"
}

fn rated_text(rated: Rated) -> Text {
  "{ohms_text(rated.nominal)} {tolerance_text(rated.tolerance)}"
}

fn rough_ohms_text(micro_ohms: Int) -> Text {
  ohms = F64(micro_ohms) / 1e6
  if ohms >= 1e6 { return "{number_text(ohms / 1e6, 2)}M" }
  if ohms >= 1e3 { "{number_text(ohms / 1e3, 2)}k" } else { "{number_text(ohms, 2)}R" }
}

fn percent_text(fraction: F64) -> Text { "{(fraction * 100.0).to_fixed(1)}%" }

fn volts_text(volts: F64) -> Text { "{number_text(volts, 3)}V" }

fn limit_text(microvolts: Int) -> Text { volts_text(F64(microvolts) / 1e6) }

fn volts_range_text(range: Volts) -> Text { "{volts_text(range.low)} to {volts_text(range.high)}" }

// Drawn projects with their values at the ends of the ranges. These call the parser, the search and
// the report, and not main, since its least effort above 0 would take too long for so many.
import random
import ./project_file
import ./report
import ./search { Tuning }

fn extreme_project(edit rng: random.Rng, has_fixed: Bool) -> Text {
  ohms = ["1R", "1.000001", "10k", "50M", "100M"]
  percents = ["0%", "0.0001%", "1%", "50%"]
  var lines: List<Text> = [
    "supply -1000V 1000V",
    "input {one_of(edit rng, ["0 0.001mV", "-1000 1000"])}",
    "octave {one_of(edit rng, ["0.001mV", "1000"])}",
    "precision {one_of(edit rng, ["1", "360"])}",
    "reference -{one_of(edit rng, ["1000", "1"])} {one_of(edit rng, percents)}",
  ]
  for word in ["source", "load"] {
    if rng.chance(0.3) {
      lines.push("{word} {one_of(edit rng, ohms)} {one_of(edit rng, percents)}")
    }
  }

  for index in 0..rng.between(1, 3) {
    lines.push(
      if rng.chance(0.5) {
        "divider s{index} gain={one_of(edit rng, ["0.0001", "0.5", "0.999999999"])}"
      } else {
        gain = one_of(edit rng, ["0.0001", "1", "10000"])
        "amplifier s{index} gain=-{gain} offset={one_of(edit rng, ["0", "0.1", "900"])}"
      }
    )
  }

  if has_fixed {
    for edit line in lines {
      is_stage = line.starts_with("divider") or line.starts_with("amplifier")
      if not is_stage or rng.chance(0.3) { continue }
      line.add(" fixed={one_of(edit rng, ["0%", "1%", "50%", "50%"])}")
      if rng.chance(0.8) { line.add(" impedance=0..72000M") }
    }
  }

  for value in ohms {
    part = "{value} {one_of(edit rng, percents)} x{one_of(edit rng, ["2", "72057594037927936"])}"
    lines.push("resistor {part}")
    lines.push("trimmer {part} turns={one_of(edit rng, ["0.1", "1000"])}")
  }

  lines.join("\n")
}

fn one_of(edit rng: random.Rng, words: [Str]) -> Text { words[rng.below(words.size)] }

test "the ends of every range get an answer, and nothing overflows" {
  has_fixed = each(false, true)
  accuracy = each("", "\naccuracy 0", "\naccuracy 1200")
  var rng = random.new(3), designs = 0
  for _ in 0..400 {
    project = project_file.parse(extreme_project(edit rng, has_fixed) + accuracy) catch mistake {
      expect has_fixed and mistake.message.contains("a group's gain")
      continue
    }

    match search.pick(project, Tuning { pair_cost: 0.05, max_steps: 10_000 }) {
      :found(design, _) => {
        designs += 1
        expect design.worst_cents.to_float().is_finite()
        expect report.design_text(project, design).contains("Worst pitch error")
      }
      :impossible(obstacle) => expect not report.obstacle_text(project, obstacle).is_empty()
      :gave_up(closest) => expect not report.gave_up_text(project, closest).is_empty()
    }
  }

  expect designs >= 40 or not accuracy.is_empty()
}

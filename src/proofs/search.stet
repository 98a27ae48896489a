// Why each obstacle rules out every design.
part of search

spec fn all_parts(builds: [Build]) -> [Part] {
  claim every part: Part {
    result.count(used => used == part) == board_uses(builds, part)
  }

  last = builds.last() else return []
  all_parts(builds[..builds.size - 1]) + last.parts()
}

// Each stage takes a trimmer for each arm, and a resistor for each arm and for its anchor.
proof fn stages_take_parts(stages: [Stage], builds: [Build]) {
  require stages.size == builds.size
  require every index, stage in stages {
    stage.offset() is none or builds[index].offset is not none
  }

  claim all_parts(builds).count(part => part.kind() == :trimmer)
    >= stages.size + stages.count(stage => stage.offset() is not none)
  claim all_parts(builds).count(part => part.kind() == :resistor)
    >= 2 * stages.size + stages.count(stage => stage.offset() is not none)
  decreases stages.size

  if stages.size > 0 {
    stages_take_parts(stages[..stages.size - 1], builds[..builds.size - 1])
  }
}

proof fn passing_takes_parts(
  project: Project,
  allowance: Allowance,
  builds: [Build],
  calibrations: [Calibration],
) {
  require project.passes(builds, calibrations),
    allowance.is_share_of(project.drawer, project.boards)
  claim allowance.total_of(:trimmer)
    >= builds.size + project.chain.stages.count(stage => stage.offset() is not none)
  claim allowance.total_of(:resistor)
    >= 2 * builds.size + project.chain.stages.count(stage => stage.offset() is not none)

  stages_take_parts(project.chain.stages, builds)
  covered_parts_are_counted(allowance, all_parts(builds), :trimmer)
  covered_parts_are_counted(allowance, all_parts(builds), :resistor)
}

// Why an obstacle, or a search that left nothing out, rules out every design.
part of search

spec fn all_parts(builds: [Build]) -> [Part] {
  claim every part: Part {
    result.count(used => used == part) == board_uses(builds, part)
  }

  last = builds.last() else return []
  all_parts(builds[..builds.size - 1]) + last.parts()
}

// The build has an arm for any offset, and a trimmer on each arm if the stage isn't fixed.
spec fn has_parts_for(build: Build, stage: Stage) -> Bool {
  build.parts().count(part => part.kind() == :trimmer) >= stage.trimmers()
    and build.parts().count(part => part.kind() == :resistor) >= stage.arms() + 1
}

proof fn arm_has_parts(arm: Arm) {
  claim arm.parts().count(part => part.kind() == :resistor) >= 1
  claim arm.trimmer is none or arm.parts().count(part => part.kind() == :trimmer) >= 1
}

proof fn build_has_parts(build: Build, stage: Stage) {
  require stage.offset() is none or build.offset is not none
  require if stage.allowance is none {
    build.gain.trimmer is not none and if build.offset is some(arm) { arm.trimmer is not none }
  }

  claim has_parts_for(build, stage)

  arm_has_parts(build.gain)
  if build.offset is some(arm) { arm_has_parts(arm) }
}

proof fn passing_build_has_parts(
  chain: Chain,
  builds: [Build],
  calibrations: [Calibration],
  index: Int,
) {
  require chain.is_calibrated(builds, calibrations), 0 <= index < builds.size
  claim has_parts_for(builds[index], chain.stages[index])

  spec stage = chain.stages[index]
  spec build = builds[index]
  prove chain.calibrates_to(index, builds, calibrations[index], calibrations.get(index + 1))
  build_has_parts(build, stage)
}

// Each stage takes a resistor for each arm and for its anchor, and any trimmers that it has.
proof fn stages_take_parts(stages: [Stage], builds: [Build]) {
  require stages.size == builds.size
  require every index, stage in stages { has_parts_for(builds[index], stage) }
  claim all_parts(builds).count(part => part.kind() == :trimmer)
    >= stages.sum(stage => stage.trimmers())
  claim all_parts(builds).count(part => part.kind() == :resistor)
    >= stages.sum(stage => stage.arms() + 1)
  decreases stages.size

  if stages.size > 0 {
    stages_take_parts(stages[..stages.size - 1], builds[..builds.size - 1])
  }
}

proof fn passing_takes_parts(
  project: Project,
  quota: Quota,
  builds: [Build],
  calibrations: [Calibration],
) {
  require project.passes(builds, calibrations), quota.is_share_of(project.drawer, project.boards)
  claim quota.total_of(:trimmer) >= project.chain.stages.sum(stage => stage.trimmers())
  claim quota.total_of(:resistor) >= project.chain.stages.sum(stage => stage.arms() + 1)

  prove every index, stage in project.chain.stages { has_parts_for(builds[index], stage) } by {
    passing_build_has_parts(project.chain, builds, calibrations, index)
  }

  stages_take_parts(project.chain.stages, builds)

  // The parts of each kind are in stock, so the stock has at least that many.
  covered_parts_are_counted(quota, all_parts(builds), :resistor)
  covered_parts_are_counted(quota, all_parts(builds), :trimmer)
}

// A whole design, and how it calibrates.
spec data Plan { builds: List<Build>, calibrations: List<Calibration>, lead_size: Int }

// The plan passes, and is spelled as the catalog spells it.
spec fn Search.can_follow(self, plan: Plan) -> Bool {
  @project.passes(plan.builds, plan.calibrations)
    and plan.lead_size == @project.chain.lead_size()
    and every build in plan.builds { @workshop.catalog.can_make(build) }
}

spec fn can_spare_all(quota: Quota, builds: [Build]) -> Bool {
  every part: Part { board_uses(builds, part) <= quota.spare(part) }
}

// The stages that are chosen are the plan's, and leave enough parts for its others.
spec fn Partial.leads_to(self, plan: Plan) -> Bool {
  0 <= @index <= plan.builds.size
    and plan.calibrations.size == plan.builds.size
    and (@index == 0 or @index > plan.lead_size)
    and identical(@calibrations[..], plan.calibrations[@index..])
    and @builds == plan.builds[@index..]
    and (@lead.is_empty()
      or (@index == plan.lead_size + 1
        and @lead.size <= plan.lead_size
        and @lead == plan.builds[plan.lead_size - @lead.size..plan.lead_size]))
    and every part: Part {
      board_uses(plan.builds[..@index], part) - board_uses(@lead, part) <= @quota.spare(part)
    }
}

spec fn Search.can_finish(self, partial: Partial) -> Bool {
  any plan: Plan { @can_follow(plan) and partial.leads_to(plan) }
}

// Whatever the search has been through has no design that passes.
spec fn Search.has_ruled_out_all(self) -> Bool { @best is none and not @has_left_out }

spec fn Search.has_same_task(self, before: Search) -> Bool {
  identical(@project, before.project) and identical(@workshop, before.workshop)
}

spec fn Search.asks_next(self, partial: Partial, request: Request) -> Bool {
  partial.index > 0
    and request.index == @next_stage(partial.unchosen())
    and identical(request.quota, partial.quota)
    and request.lead == partial.lead
    and @is_setting_of(request.index, partial, request.around)
}

spec fn Search.is_setting_of(self, index: Int, partial: Partial, around: Surroundings) -> Bool {
  chain = @project.chain
  if index < chain.lead_size() {
    return around.source == chain.surroundings(index, none).source
  }

  around == chain.setting_of(index, lead_ohms(partial.lead), partial.calibrations.first())
}

proof fn one_build_is_spared(quota: Quota, builds: [Build], index: Int) {
  require 0 <= index < builds.size, can_spare_all(quota, builds)
  claim quota.can_spare(builds[index])
}

proof fn next_build_is_spared(search: Search, partial: Partial, index: Int, plan: Plan) {
  require partial.index > 0, index == search.next_stage(partial.unchosen())
  require plan.lead_size == search.project.chain.lead_size(), partial.leads_to(plan)
  claim 0 <= index < partial.index and partial.quota.can_spare(plan.builds[index])

  spec builds = plan.builds
  if index < plan.lead_size {
    prove builds[..partial.index]
      == builds[..index] + [builds[index]] + partial.lead + [builds[plan.lead_size]]
  } else {
    prove builds[..partial.index]
      == builds[..index - partial.lead.size] + partial.lead + [builds[index]]
  }
}

// The plan's fixed stage passes under the next one's input.
proof fn fixed_build_passes(
  chain: Chain,
  builds: [Build],
  calibrations: [Calibration],
  index: Int,
) {
  require chain.is_calibrated(builds, calibrations), 0 <= index < builds.size
  require chain.stages[index].allowance is not none
  claim fixed.checked_input(
    chain.stages[index],
    builds[index],
    chain.surroundings(index, calibrations.get(index + 1)?.input),
  ) == calibrations[index].input

  prove chain.calibrates_to(index, builds, calibrations[index], calibrations.get(index + 1))
}

proof fn trimmed_input_is_wanted(
  chain: Chain,
  builds: [Build],
  calibrations: [Calibration],
  index: Int,
) {
  require chain.is_calibrated(builds, calibrations), 0 <= index < builds.size
  require chain.stages[index].allowance is none
  claim chain.may_load(index - 1, none, calibrations[index].input)

  spec stage = chain.stages[index]
  spec next = calibrations.get(index + 1)
  prove chain.calibrates_to(index, builds, calibrations[index], next)
  spec around = chain.setting_of(index, lead_ohms(builds[chain.first_in_group(index)..index]), next)
  prove calibrations[index].trims is some(found) and found.gain.input == calibrations[index].input
  if calibrations[index].trims is some(trims) {
    input_is_wanted(stage, builds[index], around, chain.precision, trims)
  }
}

proof fn lead_build_is_offered(search: Search, request: Request, plan: Plan) {
  require search.can_follow(plan), 0 <= request.index < plan.lead_size
  require request.lead == plan.builds[request.index + 1..plan.lead_size]
  require request.quota.can_spare(plan.builds[request.index])
  require request.around.source == search.project.chain.surroundings(request.index, none).source
  claim search.workshop.can_fix(
    request,
    plan.builds[request.index],
    plan.calibrations[request.index + 1].input,
  )

  spec chain = search.project.chain
  spec next = request.index + 1
  spec load = plan.calibrations[next].input
  fixed_build_passes(chain, plan.builds, plan.calibrations, request.index)
  if next < plan.lead_size {
    fixed_build_passes(chain, plan.builds, plan.calibrations, next)
    input_is_bounded(
      chain.stages[next],
      plan.builds[next],
      chain.surroundings(next, plan.calibrations[next + 1].input),
      load,
    )
  } else {
    trimmed_input_is_wanted(chain, plan.builds, plan.calibrations, next)
  }
}

proof fn lead_drives(search: Search, plan: Plan) {
  require search.can_follow(plan), plan.lead_size > 0
  claim search.workshop.lead_can_drive(
    plan.builds[..plan.lead_size],
    plan.calibrations[plan.lead_size].input,
  )

  spec chain = search.project.chain
  spec lead = plan.builds[..plan.lead_size]
  spec inputs = plan.calibrations[..=plan.lead_size].map(calibration => calibration.input)
  prove every index, build in lead {
    fixed.checked_input(chain.stages[index], build, chain.surroundings(index, inputs[index + 1]))
      == inputs[index]
  } by {
    fixed_build_passes(chain, plan.builds, plan.calibrations, index)
  }
}

// The request has the surroundings that the plan's stage was calibrated in.
proof fn request_is_for_plan(search: Search, partial: Partial, request: Request, plan: Plan) {
  require search.asks_next(partial, request), search.can_follow(plan), partial.leads_to(plan)
  require request.index >= plan.lead_size
  claim request.index == partial.index - 1
  claim search.project.chain.calibrate_stage(
    request.index,
    plan.builds[request.index],
    request.around,
    partial.calibrations.first(),
  ) is some(found) and identical(found, plan.calibrations[request.index])

  spec chain = search.project.chain
  spec index = request.index
  prove index == partial.index - 1
  prove partial.lead == plan.builds[chain.first_in_group(index)..index]
  prove identical(partial.calibrations.first(), plan.calibrations.get(index + 1))
  prove chain.calibrates_to(
    index,
    plan.builds,
    plan.calibrations[index],
    plan.calibrations.get(index + 1),
  )
}

proof fn next_build_is_offered(search: Search, partial: Partial, request: Request, plan: Plan) {
  require search.asks_next(partial, request), search.can_follow(plan), partial.leads_to(plan)
  claim search.workshop.can_offer(request, plan.builds[request.index])

  spec build = plan.builds[request.index]
  next_build_is_spared(search, partial, request.index, plan)
  if request.index < plan.lead_size {
    lead_build_is_offered(search, request, plan)
  } else {
    request_is_for_plan(search, partial, request, plan)
    if search.project.chain.stages[request.index].allowance is not none {
      prove search.workshop.can_fix(request, build, request.around.load)
    } else {
      if not request.lead.is_empty() { lead_drives(search, plan) }
    }
  }
}

proof fn amplifier_stands_alone(search: Search, request: Request, plan: Plan) {
  require 0 <= request.index < search.project.chain.stages.size, request.lead.is_empty()
  require search.project.chain.stages[request.index].kind is not :divider
  require search.project.chain.stages[request.index].allowance is not none
    or search.project.chain.is_alone(request.index)
  require request.around == search.project.chain.surroundings(request.index, none)
  require search.can_follow(plan), can_spare_all(request.quota, plan.builds)
  claim search.workshop.can_offer(request, plan.builds[request.index])

  spec chain = search.project.chain
  spec index = request.index
  spec next = plan.calibrations.get(index + 1)
  one_build_is_spared(request.quota, plan.builds, index)
  if chain.stages[index].allowance is not none {
    fixed_build_passes(chain, plan.builds, plan.calibrations, index)
  } else {
    prove chain.calibrates_to(index, plan.builds, plan.calibrations[index], next)
    prove search.workshop.can_trim(request, plan.builds[index])
  }
}

// The catalog has each pair only one way round, which makes no difference to a design.
spec fn listed_network(catalog: Catalog, network: Network) -> Network {
  if catalog.has(network) { network } else { network.swapped() }
}

spec fn listed_arm(catalog: Catalog, arm: Arm) -> Arm {
  Arm { ..arm, network: listed_network(catalog, arm.network) }
}

spec fn listed_build(catalog: Catalog, build: Build) -> Build {
  offset: Arm? = if build.offset is some(arm) { listed_arm(catalog, arm) } else { none }
  Build {
    anchor: listed_network(catalog, build.anchor),
    gain: listed_arm(catalog, build.gain),
    offset,
  }
}

proof fn listed_network_is_alike(catalog: Catalog, network: Network) {
  claim listed_network(catalog, network).range() == network.range()
}

proof fn listed_build_is_alike(catalog: Catalog, build: Build) {
  claim ohms_of(listed_build(catalog, build)) == ohms_of(build)

  listed_network_is_alike(catalog, build.anchor)
}

proof fn listed_build_trims(
  catalog: Catalog,
  stage: Stage,
  build: Build,
  around: Surroundings,
  precision: Precision,
  trims: Trims,
) {
  require stage.calibrate(build, around, precision) is some(found) and identical(found, trims)
  claim stage.calibrate(listed_build(catalog, build), around, precision) is some(same)
    and identical(same, trims)

  listed_build_is_alike(catalog, build)
}

proof fn listed_build_passes(
  catalog: Catalog,
  stage: Stage,
  build: Build,
  around: Surroundings,
  input: Range,
) {
  require fixed.checked_input(stage, build, around) == input
  claim fixed.checked_input(stage, listed_build(catalog, build), around) == input

  listed_build_is_alike(catalog, build)
}

proof fn listed_build_calibrates(
  catalog: Catalog,
  chain: Chain,
  index: Int,
  lead: [Ohms],
  build: Build,
  own: Calibration,
  next: Calibration?,
) {
  require 0 <= index < chain.stages.size
  require chain.calibrate_at(index, lead, build, next) is some(found) and identical(found, own)
  claim chain.calibrate_at(index, lead, listed_build(catalog, build), next) is some(same)
    and identical(same, own)

  spec stage = chain.stages[index]
  spec around = chain.setting_of(index, lead, next)
  listed_build_is_alike(catalog, build)
  if own.trims is some(trims) {
    listed_build_trims(catalog, stage, build, around, chain.precision, trims)
  } else {
    listed_build_passes(catalog, stage, build, around, own.input)
  }
}

proof fn listed_builds_use_the_same(catalog: Catalog, builds: [Build], part: Part) {
  claim board_uses(builds.map(build => listed_build(catalog, build)), part)
    == board_uses(builds, part)
}

proof fn spared_network_is_listed(catalog: Catalog, quota: Quota, network: Network) {
  require catalog.lists_all(quota), every part: Part { network.uses(part) <= quota.spare(part) }
  claim catalog.has(listed_network(catalog, network))
}

proof fn spared_build_is_listed(catalog: Catalog, quota: Quota, build: Build) {
  require catalog.lists_all(quota), quota.can_spare(build)
  claim catalog.can_make(listed_build(catalog, build))

  spared_network_is_listed(catalog, quota, build.anchor)
  spared_network_is_listed(catalog, quota, build.gain.network)
  if build.offset is some(arm) { spared_network_is_listed(catalog, quota, arm.network) }
}

// The quota is one board's, and the catalog was made from it.
spec fn Search.starts_with(self, quota: Quota) -> Bool {
  quota.is_share_of(@project.drawer, @project.boards) and @workshop.catalog.lists_all(quota)
}

spec fn Search.listed_plan(self, builds: [Build], calibrations: [Calibration]) -> Plan {
  Plan {
    builds: builds.map(build => listed_build(@workshop.catalog, build)),
    calibrations,
    lead_size: @project.chain.lead_size(),
  }
}

proof fn listed_design_passes(
  search: Search,
  quota: Quota,
  builds: [Build],
  calibrations: [Calibration],
) {
  require search.project.passes(builds, calibrations), search.starts_with(quota)
  claim search.can_follow(search.listed_plan(builds, calibrations))
  claim can_spare_all(quota, search.listed_plan(builds, calibrations).builds)
  claim search.workshop.can_build(
    quota,
    search.listed_plan(builds, calibrations).builds,
    calibrations,
  )

  spec catalog = search.workshop.catalog
  spec chain = search.project.chain
  spec plan = search.listed_plan(builds, calibrations)
  prove every part: Part { board_uses(plan.builds, part) == board_uses(builds, part) } by {
    listed_builds_use_the_same(catalog, builds, part)
  }

  prove can_spare_all(quota, builds)
  prove every index, build in plan.builds { catalog.can_make(build) } by {
    spared_build_is_listed(catalog, quota, builds[index])
  }

  prove every index in 0..builds.size {
    chain.calibrates_to(index, plan.builds, calibrations[index], calibrations.get(index + 1))
  } by {
    spec first = chain.first_in_group(index)
    spec lead = lead_ohms(builds[first..index])
    prove every at, build in builds { ohms_of(plan.builds[at]) == ohms_of(build) } by {
      listed_build_is_alike(catalog, build)
    }

    prove lead_ohms(plan.builds[first..index]) == lead
    prove chain.calibrates_to(index, builds, calibrations[index], calibrations.get(index + 1))
    listed_build_calibrates(
      catalog,
      chain,
      index,
      lead,
      builds[index],
      calibrations[index],
      calibrations.get(index + 1),
    )
  }

  prove every index, build in plan.builds { quota.can_spare(build) } by {
    one_build_is_spared(quota, plan.builds, index)
  }
}

proof fn passing_design_is_in_catalog(
  search: Search,
  start: Partial,
  builds: [Build],
  calibrations: [Calibration],
) {
  require search.project.passes(builds, calibrations)
  require start.index == builds.size,
    start.calibrations.is_empty(),
    start.builds.is_empty(),
    start.lead.is_empty()
  require search.starts_with(start.quota)
  claim search.can_finish(start)

  listed_design_passes(search, start.quota, builds, calibrations)
}

proof fn least_error_is_accepted(
  search: Search,
  quota: Quota,
  builds: [Build],
  calibrations: [Calibration],
) {
  require search.project.passes(builds, calibrations), search.starts_with(quota)
  require not search.project.chain.has_fixed(), search.workshop.least_cents(quota) returns _
  require search.project.accuracy is not none,
    search.project.chain.worst_cents(calibrations) returns _
  claim search.project.accuracy is some(accuracy)
    and search.workshop.least_cents(quota).hundredths_up() <= accuracy

  listed_design_passes(search, quota, builds, calibrations)
  rounding_keeps_order(
    search.workshop.least_cents(quota),
    search.project.chain.worst_cents(calibrations),
  )
}

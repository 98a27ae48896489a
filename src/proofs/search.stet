// Why an obstacle, or a search that left nothing out, rules out every design.
part of search

spec fn all_parts(builds: [Build]) -> [Part] {
  claim every part: Part {
    result.count(used => used == part) == board_uses(builds, part)
  }

  last = builds.last() else return []
  all_parts(builds[..builds.size - 1]) + last.parts()
}

// Each stage takes a trimmer for each arm, and a resistor for each arm and for its anchor.
proof fn stages_take_parts(stages: [Stage], builds: [Build]) {
  require stages.size == builds.size
  require every index, stage in stages {
    stage.offset() is none or builds[index].offset is not none
  }

  claim all_parts(builds).count(part => part.kind() == :trimmer)
    >= stages.size + stages.count(stage => stage.offset() is not none)
  claim all_parts(builds).count(part => part.kind() == :resistor)
    >= 2 * stages.size + stages.count(stage => stage.offset() is not none)
  decreases stages.size

  if stages.size > 0 {
    stages_take_parts(stages[..stages.size - 1], builds[..builds.size - 1])
  }
}

proof fn passing_takes_parts(
  project: Project,
  allowance: Allowance,
  builds: [Build],
  calibrations: [Calibration],
) {
  require project.passes(builds, calibrations),
    allowance.is_share_of(project.drawer, project.boards)
  claim allowance.total_of(:trimmer)
    >= builds.size + project.chain.stages.count(stage => stage.offset() is not none)
  claim allowance.total_of(:resistor)
    >= 2 * builds.size + project.chain.stages.count(stage => stage.offset() is not none)

  stages_take_parts(project.chain.stages, builds)

  // The parts of each kind are in stock, so the stock has at least that many.
  covered_parts_are_counted(allowance, all_parts(builds), :resistor)
  covered_parts_are_counted(allowance, all_parts(builds), :trimmer)
}

// A whole design, and how it calibrates.
spec data Plan { builds: List<Build>, calibrations: List<Calibration> }

// The plan passes, and is spelled as the catalog spells it.
spec fn Search.can_follow(self, plan: Plan) -> Bool {
  @project.passes(plan.builds, plan.calibrations)
    and every build in plan.builds { @workshop.catalog.can_make(build) }
}

spec fn can_spare_all(allowance: Allowance, builds: [Build]) -> Bool {
  every part: Part { board_uses(builds, part) <= allowance.spare(part) }
}

// The stages that are built calibrate as the plan's do, and leave enough parts for its others.
spec fn Partial.leads_to(self, plan: Plan) -> Bool {
  0 <= @index <= plan.builds.size
    and plan.calibrations.size == plan.builds.size
    and identical(@calibrations[..], plan.calibrations[@index..])
    and can_spare_all(@allowance, plan.builds[..@index])
}

spec fn Search.can_finish(self, partial: Partial) -> Bool {
  any plan: Plan { @can_follow(plan) and partial.leads_to(plan) }
}

// Whatever the search has been through has no design that passes.
spec fn Search.has_ruled_out_all(self) -> Bool { @best is none and not @has_left_out }

spec fn Search.has_same_task(self, before: Search) -> Bool {
  identical(@project, before.project) and identical(@workshop, before.workshop)
}

spec fn Search.asks_next(self, partial: Partial, request: Request) -> Bool {
  request.index == partial.index - 1
    and identical(request.allowance, partial.allowance)
    and request.around == @project.chain.setting_of(request.index, [], partial.calibrations.first())
}

proof fn one_build_is_spared(allowance: Allowance, builds: [Build], index: Int) {
  require 0 <= index < builds.size, can_spare_all(allowance, builds)
  claim allowance.can_spare(builds[index])
}

proof fn next_build_is_offered(search: Search, partial: Partial, request: Request, plan: Plan) {
  require search.asks_next(partial, request), partial.index > 0
  require search.can_follow(plan), partial.leads_to(plan)
  claim search.workshop.can_offer(request, plan.builds[request.index])

  one_build_is_spared(partial.allowance, plan.builds[..partial.index], request.index)
}

proof fn amplifier_stands_alone(search: Search, request: Request, plan: Plan) {
  require 0 <= request.index < search.project.chain.stages.size
  require search.project.chain.stages[request.index].kind is not :divider
  require request.around == search.project.chain.surroundings(request.index, none)
  require search.can_follow(plan), can_spare_all(request.allowance, plan.builds)
  claim search.workshop.can_offer(request, plan.builds[request.index])

  one_build_is_spared(request.allowance, plan.builds, request.index)
}

// The catalog has each pair only one way round, which makes no difference to a design.
spec fn listed_network(catalog: Catalog, network: Network) -> Network {
  if catalog.has(network) { network } else { network.swapped() }
}

spec fn listed_arm(catalog: Catalog, arm: Arm) -> Arm {
  Arm { ..arm, fixed: listed_network(catalog, arm.fixed) }
}

spec fn listed_build(catalog: Catalog, build: Build) -> Build {
  offset: Arm? = if build.offset is some(arm) { listed_arm(catalog, arm) } else { none }
  Build {
    anchor: listed_network(catalog, build.anchor),
    gain: listed_arm(catalog, build.gain),
    offset,
  }
}

proof fn listed_network_is_alike(catalog: Catalog, network: Network) {
  claim listed_network(catalog, network).range() == network.range()
}

proof fn listed_build_calibrates(
  catalog: Catalog,
  stage: Stage,
  build: Build,
  around: Surroundings,
  precision: Precision,
  calibration: Trims,
) {
  require stage.calibrate(build, around, precision) is some(found) and identical(found, calibration)
  claim stage.calibrate(listed_build(catalog, build), around, precision) is some(same)
    and identical(same, calibration)

  listed_network_is_alike(catalog, build.anchor)
  listed_network_is_alike(catalog, build.gain.fixed)
  if build.offset is some(arm) { listed_network_is_alike(catalog, arm.fixed) }
}

proof fn listed_builds_use_the_same(catalog: Catalog, builds: [Build], part: Part) {
  claim board_uses(builds.map(build => listed_build(catalog, build)), part)
    == board_uses(builds, part)
}

proof fn spared_network_is_listed(catalog: Catalog, allowance: Allowance, network: Network) {
  require catalog.lists_all(allowance),
    every part: Part { network.uses(part) <= allowance.spare(part) }
  claim catalog.has(listed_network(catalog, network))
}

proof fn spared_build_is_listed(catalog: Catalog, allowance: Allowance, build: Build) {
  require catalog.lists_all(allowance), allowance.can_spare(build)
  claim catalog.can_make(listed_build(catalog, build))

  spared_network_is_listed(catalog, allowance, build.anchor)
  spared_network_is_listed(catalog, allowance, build.gain.fixed)
  if build.offset is some(arm) { spared_network_is_listed(catalog, allowance, arm.fixed) }
}

proof fn passing_design_is_in_catalog(
  search: Search,
  start: Partial,
  builds: [Build],
  calibrations: [Calibration],
) {
  require search.project.passes(builds, calibrations)
  require start.index == builds.size, start.calibrations.is_empty()
  require start.allowance.is_share_of(search.project.drawer, search.project.boards)
  require search.workshop.catalog.lists_all(start.allowance)
  claim search.can_finish(start)

  spec catalog = search.workshop.catalog
  spec chain = search.project.chain
  spec plan = Plan { builds: builds.map(build => listed_build(catalog, build)), calibrations }
  prove every part: Part { board_uses(plan.builds, part) == board_uses(builds, part) } by {
    listed_builds_use_the_same(catalog, builds, part)
  }

  prove can_spare_all(start.allowance, builds)
  prove every index, build in plan.builds { catalog.can_make(build) } by {
    one_build_is_spared(start.allowance, builds, index)
    spared_build_is_listed(catalog, start.allowance, builds[index])
  }

  prove every index in 0..builds.size {
    chain.calibrates_to(index, plan.builds, calibrations[index], calibrations.get(index + 1))
  } by {
    if calibrations[index].trims is some(trims) {
      listed_build_calibrates(
        catalog,
        chain.stages[index],
        builds[index],
        chain.surroundings(index, calibrations.get(index + 1)?.input),
        chain.precision,
        trims,
      )
    }
  }

  prove search.can_follow(plan) and start.leads_to(plan)
}

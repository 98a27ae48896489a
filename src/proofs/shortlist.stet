// The terms in which each loop says that it has left no build out.
part of shortlist

spec fn Adjuster.is_for(self, trimmer: Trimmer, precision: Precision) -> Bool {
  @trimmer == trimmer and @track == trimmer.track.range() and @slip == slip(trimmer, precision)
}

spec fn Workshop.has_adjusters(self, quota: Quota, adjusters: [Adjuster]) -> Bool {
  every trimmer in @catalog.trimmers {
    if quota.spare(:trimmer(trimmer)) > 0 {
      any adjuster in adjusters { adjuster.is_for(trimmer, @chain.precision) }
    }
  }
}

spec fn Workshop.suits(self, need: Need, adjuster: Adjuster, network: Network) -> Bool {
  @catalog.has(network)
    and need.is_reached(network.range(), adjuster.track)
    and need.can_bear(adjuster.slip)
}

spec fn Workshop.reaches(self, need: Need, arm: Arm) -> Bool {
  @catalog.has(arm.network)
    and arm.trimmer is some(trimmer)
    and need.is_reached(arm.network.range(), trimmer.track.range())
}

// The build has the site's anchor, and arms that are in stock and reach its needs.
spec fn Workshop.completes(self, site: Site, quota: Quota, build: Build) -> Bool {
  build.anchor == site.anchor
    and quota.can_spare(build)
    and @reaches(site.gain, build.gain)
    and match (site.offset, build.offset) {
      (none, none) => true
      (some(need), some(arm)) => @reaches(need, arm)
      _ => false
    }
}

spec fn Workshop.has_gain_need(self, request: Request, anchor: Network, need: Need) -> Bool {
  @chain.stages.get(request.index) is some(stage)
    and stage.gain_need(anchor.range(), request.around) == need
}

// The stage passes with the build, and the site is what its anchor needs.
spec fn Workshop.can_use(self, request: Request, site: Site, build: Build) -> Bool {
  @can_trim(request, build)
    and @completes(site, request.quota, build)
    and @has_gain_need(request, site.anchor, site.gain)
}

spec fn Adjuster.is_in(self, arm: Arm, precision: Precision) -> Bool {
  arm.trimmer is some(trimmer) and @is_for(trimmer, precision)
}

spec fn Workshop.closes(self, open: OpenArm, arm: Arm) -> Bool {
  @reaches(open.need, arm) and open.adjuster.is_in(arm, @chain.precision)
}

// The build is in stock, and has the outline's anchor and trimmers, and networks that reach with
// them.
spec fn Workshop.fills(self, outline: Outline, quota: Quota, build: Build) -> Bool {
  build.anchor == outline.anchor
    and quota.can_spare(build)
    and @closes(outline.gain, build.gain)
    and match (outline.offset, build.offset) {
      (none, none) => true
      (some(open), some(arm)) => @closes(open, arm)
      _ => false
    }
}

spec fn extends(build: Build, partial: Build) -> Bool {
  build.anchor == partial.anchor and build.gain == partial.gain
}

spec fn Outline.uses(self, part: Part) -> Int {
  :trimmer(trimmer) = part else return @anchor.uses(part)
  Int(@gain.adjuster.trimmer == trimmer)
    + Int(@offset is some(arm) and arm.adjuster.trimmer == trimmer)
}

spec fn Choice.suits(self, adjusters: [Adjuster], arm: Arm, precision: Precision) -> Bool {
  0 <= @at < adjusters.size and adjusters[@at].is_in(arm, precision)
}

spec fn offers(choices: [Choice], adjusters: [Adjuster], arm: Arm, precision: Precision) -> Bool {
  any choice in choices { choice.suits(adjusters, arm, precision) }
}

spec fn Choices.include(self, adjusters: [Adjuster], build: Build, precision: Precision) -> Bool {
  offers(@gain, adjusters, build.gain, precision)
    and if build.offset is some(arm) { offers(@offset, adjusters, arm, precision) }
}

// The build has just these trimmers.
spec fn Workshop.are_chosen(
  self,
  adjusters: [Adjuster],
  gain: Choice,
  offset: Choice?,
  build: Build,
) -> Bool {
  gain.suits(adjusters, build.gain, @chain.precision)
    and if build.offset is some(arm) {
      offset is some(choice) and choice.suits(adjusters, arm, @chain.precision)
    }
}

// A ranking may leave a build out only once it has a ceiling.
spec fn Ranking.accounts_for(self, build: Build) -> Bool {
  @ceiling is not none or lists(@best, build)
}

// A ranking that starts with no ceiling gets one only when it's full.
spec fn Ranking.is_sound(self) -> Bool { @ceiling is none or @best.size >= @count }

spec fn Ranking.has_grown_from(self, before: Ranking) -> Bool {
  @count == before.count
    and (if before.is_sound() { @is_sound() })
    and (if before.ceiling is not none { @ceiling is not none })
    and every build: Build {
      if before.accounts_for(build) { @accounts_for(build) }
    }
}

spec fn account_for(rankings: [Ranking], build: Build) -> Bool {
  any ranking in rankings { ranking.accounts_for(build) }
}

spec fn are_sound(rankings: [Ranking], count: Int) -> Bool {
  every ranking in rankings { ranking.count == count and ranking.is_sound() }
}

spec fn have_grown(before: [Ranking], rankings: [Ranking]) -> Bool {
  rankings.size == before.size
    and every at, ranking in rankings { ranking.has_grown_from(before[at]) }
}

// Between them, the loads of a pass over the anchors include any that the stage may have.
spec fn Workshop.is_sure_under(self, request: Request, loads: Loads) -> Bool {
  (loads is :possible) == @has_unsure_load(request.index)
}

// The pass has to list the build, unless its ranking fills up.
spec fn Workshop.is_due(self, request: Request, loads: Loads, build: Build) -> Bool {
  request.ceiling is none
    and @is_sure_under(request, loads)
    and any load: Range? { @can_fix(request, build, load) }
}

spec fn has_option(options: [Option], arm: Arm) -> Bool {
  any option in options { option.arm == arm }
}

// The build is in stock, and has the anchor and one of the gain arms. No ceiling rules it out.
spec fn Request.wants(self, anchor: Network, gains: [Option], build: Build) -> Bool {
  @ceiling is none
    and @quota.can_spare(build)
    and build.anchor == anchor
    and has_option(gains, build.gain)
}

spec fn has_offset(offsets: [Option], build: Build) -> Bool {
  build.offset is some(arm) and has_option(offsets, arm)
}

proof fn due_build_is_allowed(
  workshop: Workshop,
  request: Request,
  loads: Loads,
  build: Build,
  load: Range?,
) {
  require workshop.is_sure_under(request, loads), workshop.can_fix(request, build, load)
  require workshop.leg_under(request, loads, build.anchor.range()) returns _
  claim is_allowed(
    workshop.chain.stages[request.index],
    build,
    request.around.source,
    workshop.leg_under(request, loads, build.anchor.range()),
  )

  spec stage = workshop.chain.stages[request.index]
  spec anchor = build.anchor.range()
  spec source = request.around.source
  spec leg = leg_in(stage, anchor, Surroundings { source, load })
  if loads is :possible and load is some(ohms) {
    spec bounds = workshop.chain.load_bounds(request.index, request.lead.first())
    leg_is_lenient(stage, anchor, bounds, source, ohms)
    lenient_leg_allows(stage, build, source, leg, lenient_leg(stage, anchor, bounds))
  }
}

// The builds are from the catalog and the quota, and calibrate.
pub spec fn Workshop.can_build(
  self,
  quota: Quota,
  builds: [Build],
  calibrations: [Calibration],
) -> Bool {
  @chain.is_calibrated(builds, calibrations)
    and every build in builds { @catalog.can_make(build) and quota.can_spare(build) }
}

spec fn Workshop.has_arm(self, adjusters: [Adjuster], arm: Arm) -> Bool {
  @catalog.has(arm.network)
    and (arm.trimmer is none or any adjuster in adjusters { adjuster.is_in(arm, @chain.precision) })
}

spec fn Workshop.has_arms(self, adjusters: [Adjuster], build: Build) -> Bool {
  @catalog.has(build.anchor)
    and @has_arm(adjusters, build.gain)
    and if build.offset is some(arm) { @has_arm(adjusters, arm) }
}

spec fn is_under(floor: Slip?, path: Int, off_by: Int) -> Bool {
  path > 0 and floor is some(known) and known.off_by * path <= off_by * known.path
}

// If the stage passes with the build, its slips are no finer than the floor.
spec fn Workshop.is_floor(
  self,
  floor: Slips?,
  stage: Stage,
  around: Surroundings,
  adjusters: [Adjuster],
  build: Build,
) -> Bool {
  if @has_arms(adjusters, build)
      and stage.calibrate(build, around, @chain.precision) is some(trims) {
    floor is some(known) and known.are_within(trims.slips())
  }
}

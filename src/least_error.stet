// A pitch error that no design is below. Scores are only estimates, so they can't show that an
// accuracy is out of reach, and most drawers have too many designs to try them all.
part of shortlist

// Gives every arm at once the finest slip that it could have with the whole drawer to itself.
pub fn Workshop.least_cents(self, quota: Quota) -> Fraction {
  require not @chain.has_fixed()
  claim every builds: List<Build>, calibrations: List<Calibration> {
    if @can_build(quota, builds, calibrations) and @chain.worst_cents(calibrations) returns worst {
      result.is_at_most(worst)
    }
  }

  adjusters = @adjusters(quota)
  var slips = List<Slips>()
  for index in 0..@chain.stages.size {
    invariant slips.size == index
    invariant every builds: List<Build>, calibrations: List<Calibration> {
      if @can_build(quota, builds, calibrations) { are_floors(slips, calibrations[..index]) }
    }

    finest = @finest_slips(index, adjusters)
    prove every builds: List<Build>, calibrations: List<Calibration> {
      if @can_build(quota, builds, calibrations) {
        calibrations[index].passage is :direct(own) and finest.are_within(own)
      }
    } by {
      if @can_build(quota, builds, calibrations) {
        stage_is_trimmed_alone(@chain, builds, calibrations, index)
        prove @has_arms(adjusters, builds[index])
      }
    }

    slips.push(finest)
  }

  cents = @chain.cents_with(slips)
  prove every builds: List<Build>, calibrations: List<Calibration> {
    if @can_build(quota, builds, calibrations) and @chain.worst_cents(calibrations) returns worst {
      cents.is_at_most(worst)
    }
  } by {
    if @can_build(quota, builds, calibrations) and @chain.worst_cents(calibrations) returns _ {
      floors_err_less(@chain, slips, calibrations, cents)
    }
  }

  cents
}

// A divider's slip depends on the stage that loads it, so only a last one's counts.
fn Workshop.finest_slips(self, index: Int, adjusters: [Adjuster]) -> Slips {
  claim every build: Build, next: Range? {
    if @has_arms(adjusters, build)
        and (next is none or index + 1 < @chain.stages.size)
        and @chain.stages[index].calibrate(
          build,
          @chain.surroundings(index, next),
          @chain.precision,
        ) is some(trims) {
      result.are_within(trims.slips())
    }
  }

  stage = @chain.stages[index]
  if stage.kind is :divider and index + 1 < @chain.stages.size { return Slips {} }

  around = @chain.surroundings(index, none)
  var finest: Slips? = none
  for done, shelf in @catalog.shelves {
    invariant every earlier in @catalog.shelves[..done], build: Build {
      if holds(earlier, build.anchor) { @is_floor(finest, stage, around, adjusters, build) }
    }

    spec before = finest
    for at, anchor in shelf {
      invariant every build: Build {
        if @is_floor(before, stage, around, adjusters, build) or holds(shelf[..at], build.anchor) {
          @is_floor(finest, stage, around, adjusters, build)
        }
      }

      slips = @finest_with(stage, anchor.range, around, adjusters) else continue
      finest = Slips {
        gain: finer(slips.gain, finest?.gain),
        offset: finer(slips.offset, finest?.offset),
      }
    }
  }

  finest else Slips {}
}

// Returns none if no build has this anchor.
fn Workshop.finest_with(
  self,
  stage: Stage,
  anchor: Range,
  around: Surroundings,
  adjusters: [Adjuster],
) -> Slips? {
  require around.aims is none
  claim every build: Build {
    if build.anchor.range() == anchor { @is_floor(result, stage, around, adjusters, build) }
  }

  gain = try @finest_for(try stage.gain_need(anchor, around), adjusters)
  offset = stage.offset() else return Slips { gain }
  Slips { gain, offset: try @finest_for(try offset.need(anchor, around), adjusters) }
}

// Returns none if no arm meets the need.
fn Workshop.finest_for(self, need: Need, adjusters: [Adjuster]) -> Slip? {
  claim every arm: Arm {
    if @has_arm(adjusters, arm) and need.trim(arm, @chain.precision) is some(set) {
      result is some(finest) and finest.is_within(set.slip)
    }
  }

  least_track = try @catalog.least_track(need)
  var finest: Slip? = none
  for at, adjuster in adjusters {
    invariant every earlier in 0..at, network: Network {
      if @suits(need, adjusters[earlier], network) {
        is_under(finest, need.path(), adjusters[earlier].slip)
      }
    }

    if adjuster.track.low < least_track or not need.can_bear(adjuster.slip) { continue }
    finest = finer(Slip { path: need.path(), off_by: adjuster.slip }, finest)
  }

  finest
}

fn finer(slipped: Slip, other: Slip?) -> Slip {
  claim result.is_within(slipped)
  claim every path: Int, off_by: Int {
    if is_under(slipped, path, off_by) or is_under(other, path, off_by) {
      is_under(result, path, off_by)
    }
  }

  if other is some(known) and known.is_within(slipped) { known } else { slipped }
}

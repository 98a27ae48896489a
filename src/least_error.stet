// A pitch error that no design is below. Scores are only estimates, so they can't show that an
// accuracy is out of reach, and most drawers have too many designs to try them all.
part of shortlist

// Gives every arm at once the finest slip that it could have with the whole drawer to itself.
pub fn Workshop.least_cents(self, allowance: Allowance) -> Fraction {
  require not @chain.has_fixed()

  adjusters = @adjusters(allowance)
  var slips = List<Slips>()
  for index in 0..@chain.stages.size { slips.push(@finest_slips(index, adjusters)) }
  @chain.cents_with(slips)
}

// A divider's slip depends on the stage that loads it, so only a last one's counts.
fn Workshop.finest_slips(self, index: Int, adjusters: [Adjuster]) -> Slips {
  stage = @chain.stages[index]
  if stage.kind is :divider and index + 1 < @chain.stages.size { return Slips {} }

  around = @chain.surroundings(index, none)
  var finest: Slips? = none
  for shelf in @catalog.shelves {
    for anchor in shelf {
      slips = @finest_with(stage, anchor.range, around, adjusters) else continue
      finest = Slips {
        gain: finer(slips.gain, finest?.gain),
        offset: finer(slips.offset, finest?.offset),
      }
    }
  }

  finest else Slips {}
}

// Returns none if no build has this anchor.
fn Workshop.finest_with(
  self,
  stage: Stage,
  anchor: Range,
  around: Surroundings,
  adjusters: [Adjuster],
) -> Slips? {
  gain = try @finest_for(try stage.gain_need(anchor, around), adjusters)
  offset = stage.offset() else return Slips { gain }
  Slips { gain, offset: try @finest_for(try offset.need(anchor, around), adjusters) }
}

// Returns none if no arm meets the need.
fn Workshop.finest_for(self, need: Need, adjusters: [Adjuster]) -> Slip? {
  least_track = try @catalog.least_track(need)
  var finest: Slip? = none
  for adjuster in adjusters {
    if adjuster.track.low < least_track or not need.can_bear(adjuster.slip) { continue }
    finest = finer(Slip { path: need.path(), off_by: adjuster.slip }, finest)
  }

  finest
}

fn finer(slipped: Slip, other: Slip?) -> Slip {
  if other is some(known) and known.is_within(slipped) { known } else { slipped }
}

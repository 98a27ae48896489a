// The terms in which each loop says that it has left no build out.
part of shortlist

spec fn Adjuster.is_for(self, trimmer: Trimmer, precision: Precision) -> Bool {
  @trimmer == trimmer and @track == trimmer.track.range() and @slip == slip(trimmer, precision)
}

spec fn Workshop.has_adjusters(self, allowance: Allowance, adjusters: [Adjuster]) -> Bool {
  every trimmer in @catalog.trimmers {
    if allowance.spare(:trimmer(trimmer)) > 0 {
      any adjuster in adjusters { adjuster.is_for(trimmer, @chain.precision) }
    }
  }
}

spec fn Workshop.suits(self, need: Need, adjuster: Adjuster, fixed: Network) -> Bool {
  @catalog.has(fixed)
    and need.is_reached(fixed.range(), adjuster.track)
    and need.can_bear(adjuster.slip)
}

spec fn Workshop.reaches(self, need: Need, arm: Arm) -> Bool {
  @catalog.has(arm.fixed)
    and arm.trimmer is some(trimmer)
    and need.is_reached(arm.fixed.range(), trimmer.track.range())
}

// The build has the site's anchor, and arms that are in stock and reach its needs.
spec fn Workshop.completes(self, site: Site, allowance: Allowance, build: Build) -> Bool {
  build.anchor == site.anchor
    and allowance.can_spare(build)
    and @reaches(site.gain, build.gain)
    and match (site.offset, build.offset) {
      (none, none) => true
      (some(need), some(arm)) => @reaches(need, arm)
      _ => false
    }
}

spec fn Adjuster.is_in(self, arm: Arm) -> Bool {
  arm.trimmer == @trimmer and @track == @trimmer.track.range()
}

// It also has the outline's trimmers.
spec fn Workshop.fills(self, outline: Outline, allowance: Allowance, build: Build) -> Bool {
  @completes(outline.site, allowance, build)
    and outline.gain.is_in(build.gain)
    and if build.offset is some(arm) { outline.offset.is_in(arm) }
}

spec fn extends(build: Build, partial: Build) -> Bool {
  build.anchor == partial.anchor and build.gain == partial.gain
}

spec fn Outline.uses(self, part: Part) -> Int {
  :trimmer(trimmer) = part else return @site.anchor.uses(part)
  Int(@gain.trimmer == trimmer) + Int(@site.offset is not none and @offset.trimmer == trimmer)
}

spec fn Choice.suits(self, adjusters: [Adjuster], arm: Arm) -> Bool {
  0 <= @at < adjusters.size and adjusters[@at].is_in(arm)
}

spec fn offers(choices: [Choice], adjusters: [Adjuster], arm: Arm) -> Bool {
  any choice in choices { choice.suits(adjusters, arm) }
}

spec fn offers_offset(choices: [Choice], adjusters: [Adjuster], build: Build) -> Bool {
  if build.offset is some(arm) { offers(choices, adjusters, arm) } else { choices.size > 0 }
}

spec fn Choices.include(self, adjusters: [Adjuster], build: Build) -> Bool {
  offers(@gain, adjusters, build.gain) and offers_offset(@offset, adjusters, build)
}

// A ranking may leave a build out only once it has a ceiling.
spec fn Ranking.accounts_for(self, build: Build) -> Bool {
  @ceiling is not none or lists(@best, build)
}

// A ranking that starts with no ceiling gets one only when it's full.
spec fn Ranking.is_sound(self) -> Bool { @ceiling is none or @best.size >= @count }

spec fn Ranking.has_grown_from(self, before: Ranking) -> Bool {
  @count == before.count
    and (if before.is_sound() { @is_sound() })
    and (if before.ceiling is not none { @ceiling is not none })
    and every build: Build {
      if before.accounts_for(build) { @accounts_for(build) }
    }
}

spec fn account_for(rankings: [Ranking], build: Build) -> Bool {
  any ranking in rankings { ranking.accounts_for(build) }
}

spec fn are_sound(rankings: [Ranking], count: Int) -> Bool {
  every ranking in rankings { ranking.count == count and ranking.is_sound() }
}

spec fn have_grown(before: [Ranking], rankings: [Ranking]) -> Bool {
  rankings.size == before.size
    and every at, ranking in rankings { ranking.has_grown_from(before[at]) }
}

// The most promising builds for one stage.
//
// A build's cost is in cents. It's the pitch error that each of its trimmers can cause alone, plus
// a charge for each pair of resistors, so that pairs are used only where they help. The error
// depends on the anchor and the trimmers, and not on the arms' networks. A build's score is
// how much it adds to the chain's cost at the worse end of the input, and lower is better.
//
// Each function that takes `steps` adds its work to them, by the figures in effort.stet.
part fixed_builds, least_error, proofs/shortlist

import ./catalog { Quota, Catalog, Entry, holds }
import ./chain {
  Calibration, Chain, are_floors, cents_per_octave, floors_err_less, stage_is_trimmed_alone,
}
import ./corners { Corners, same }
import ./effort { build_steps, lookup_steps, offset_steps, option_steps }
import ./ends { Ends, both }
import ./fixed {
  Leg, Window, Windows, checked_input, gain_window, is_allowed, is_plain, leg_in, leg_is_lenient,
  lenient_leg, lenient_leg_allows, offset_window, windows,
}
import ./fraction { Fraction }
import ./parts { Arm, Network, Part, Trimmer }
import ./stage { Build, Slips, Stage, Surroundings }
import ./tolerance { Range, exactly }
import ./trim { Need, Precision, Slip, no_slip, slip }

// In thirds of an allowance.
pub const full_lean = 3
pub type Lean = Int where 0 <= it <= full_lean

pub data Candidate { build: Build, score: F64 }

// It's cut if the steps ran out, or if it's a fixed stage's list and it's full.
pub data Shortlist { candidates: List<Candidate>, is_cut: Bool }

// What stays the same throughout a search.
pub type Workshop {
  pub readonly chain: Chain,
  pub readonly catalog: Catalog,
  pub readonly pair_cost: F64,
  weights: List<Weights>,
  stakes: List<Stakes>,
}

// The cents of pitch error if a stage's gain, or its offset, were off by its own size.
pub data Weights { gain: Ends, offset: Ends }

// How many cents flat and sharp a board may be, at each corner of the references. One group's drift
// may cancel another's.
pub data Drift { cents: Corners<(F64, F64)> = same((0.0, 0.0)) }

pub fn Drift.plus(self, other: Drift) -> Drift {
  Drift { cents: @cents.zip(other.cents, (a, b) => (a.0 + b.0, a.1 + b.1)) }
}

pub fn Drift.worst(self) -> F64 {
  var worst = 0.0
  for (flat, sharp) in @cents.values { worst = max(worst, max(flat, sharp)) }
  worst
}

pub data Request {
  index: Int,
  // The load on a stage of the lead is only a guess.
  around: Surroundings,
  // The builds of the lead's last stages, as far as they're chosen.
  lead: List<Build> = [],
  quota: Quota,
  weights: Weights,
  // How much of its allowance a fixed stage should use to keep the signal small.
  lean: Lean = 0,
  // What the other stages cost.
  others: Ends,
  // Only builds that score below this are wanted, and only `count` for each choice of trimmers.
  ceiling: F64?,
  count: Int,
  // If there's a ceiling, the part of a score that's error also has to be below this.
  error_ceiling: F64? = none,
  // The list is cut once the count of steps has passed this, even in the middle of an anchor.
  last_step: Int,
}

fn Request.is_missed_by(self, error: F64) -> Bool {
  misses(error, @ceiling) or (@ceiling is not none and misses(error, @error_ceiling))
}

data Adjuster { trimmer: Trimmer, track: Range, slip: Int }

// A trimmer that may suit an arm, by its position in the catalog, and what it adds to the score.
data Choice { at: Int, cents: F64 }

// `offset` is empty if the stage has none.
data Choices { gain: List<Choice> = [], offset: List<Choice> = [] }

// An anchor, and what it needs of the arms.
data Site { anchor: Network, gain: Need, offset: Need? }

// An arm that has its trimmer, and still needs a network.
data OpenArm { need: Need, adjuster: Adjuster }

// A build that lacks only its arms' networks.
data Outline { anchor: Network, gain: OpenArm, offset: OpenArm?, score: F64 }

// The best builds so far that use the same trimmers, best first.
data Ranking { best: List<Candidate> = [], ceiling: F64?, count: Int }

pub fn Workshop.new(chain: Chain, take catalog: Catalog, pair_cost: F64) -> Workshop {
  claim identical(result.chain, chain) and identical(result.catalog, old catalog)

  weights = weights_of(chain)
  stakes = stakes_of(chain, weights, catalog.trimmers)
  Workshop { chain, catalog, pair_cost, weights, stakes }
}

fn weights_of(chain: Chain) -> List<Weights> {
  var weights = List<Weights>(), is_inverted = false
  var signal = Ends { low: F64(chain.input.low).abs(), high: F64(chain.input.high).abs() }
  for index, swing in chain.ideal_swings() {
    stage = chain.stages[index]
    shift = both(F64(stage.offset()?.shift else 0).abs())
    weights.push(Weights {
      gain: signal.times(F64(cents_per_octave) / chain.octave_after(index).to_float()),
      offset: shift.times(F64(cents_per_octave) / chain.octave_after(index + 1).to_float()),
    })

    if stage.kind is :amplifier(_) { is_inverted = not is_inverted }
    (low, high) = if is_inverted { (swing.high, swing.low) } else { (swing.low, swing.high) }
    signal = Ends { low: low.to_float().abs(), high: high.to_float().abs() }
  }

  weights
}

// In a group, the offset trimmer's slip scales just its own share of the offset. It also takes up
// what the gain's slip does to the offsets before it.
pub fn Workshop.weights_in(self, index: Int, around: Surroundings) -> Weights {
  aims = around.aims else return @weights[index]
  if @chain.stages[index].offset() is none { return @weights[index] }

  octave = @chain.octave_after(@chain.last_in_group(index) + 1).to_float()
  Weights {
    gain: @weights[@chain.first_in_group(index)].gain,
    offset: both(aims.group.share(no_slip).hull().reach() * F64(cents_per_octave) / octave),
  }
}

// What a group's fixed offsets add to the pitch, if it has no offset trimmer to cancel that.
pub fn Workshop.drift_in(self, index: Int, around: Surroundings) -> Drift {
  aims = around.aims else return Drift {}
  if @chain.stages[index].offset() is not none { return Drift {} }

  count = @chain.last_in_group(index) + 1
  is_inverted = @chain.stages[..count].count(stage => stage.kind is not :divider) % 2 == 1
  share = aims.group.share(no_slip)
  error = if is_inverted { share } else { share.negated() }
  cents = F64(cents_per_octave) / @chain.octave_after(count).to_float()
  Drift {
    cents: error.spans.map(
      span => (-span.lowest().to_float() * cents, span.highest().to_float() * cents)
    ),
  }
}

// What a build's pairs of resistors cost.
pub fn Workshop.charges(self, build: Build) -> F64 {
  offset_charge = if build.offset is some(arm) { @charge(arm.network) } else { 0.0 }
  @charge(build.anchor) + @charge(build.gain.network) + offset_charge
}

pub fn Workshop.cost(self, weights: Weights, build: Build, calibration: Calibration) -> Ends {
  slips = calibration.trims?.slips() else Slips {}
  both(@charges(build))
    .plus(error_of(slips.gain, weights.gain))
    .plus(error_of(slips.offset, weights.offset))
}

// The least that a candidate can add to the chain's cost.
pub fn Workshop.least_rise(self, candidate: Candidate) -> F64 {
  if candidate.build.gain.trimmer is none { @charges(candidate.build) } else { candidate.score }
}

fn error_of(slipped: Slip, weight: Ends) -> Ends {
  weight.times(F64(slipped.off_by) / F64(slipped.shortest()))
}

pub fn Workshop.shortlist(self, request: Request, edit steps: Int) -> Shortlist {
  // With no ceiling, a list that's shorter than `count` leaves nothing out, unless it's cut.
  claim every build: Build {
    if request.ceiling is none and @can_offer(request, build) {
      result.is_cut or result.candidates.size >= request.count or lists(result.candidates, build)
    }
  }

  if @chain.stages[request.index].is_fixed() { return @list_fixed(request, edit steps) }
  @list_trimmed(request, edit steps)
}

// Lists the best build for each choice of trimmers, then each one's second best, and so on. That
// puts real alternatives early, for when another stage needs a trimmer more.
fn Workshop.list_trimmed(self, request: Request, edit steps: Int) -> Shortlist {
  claim every build: Build {
    if request.ceiling is none and @can_trim(request, build) {
      result.is_cut or result.candidates.size >= request.count or lists(result.candidates, build)
    }
  }

  adjusters = @adjusters(request.quota)
  empty = Ranking { ceiling: request.ceiling, count: request.count }

  // There's a row for each gain trimmer, and a column for each offset trimmer. A stage with no
  // offset uses just the first column.
  var rankings = List.filled(adjusters.size * adjusters.size, empty), choices = Choices {}

  // Larger anchors are more accurate, so they fill the rankings soonest.
  for done, shelf in @catalog.shelves {
    invariant if request.ceiling is none { are_sound(rankings, request.count) }
    invariant every earlier in @catalog.shelves[..done], build: Build {
      if request.ceiling is none and @can_trim(request, build) and holds(earlier, build.anchor) {
        account_for(rankings, build)
      }
    }

    spec before = rankings
    for at, anchor in reverse shelf {
      invariant every build: Build {
        if account_for(before, build) { account_for(rankings, build) }
      }

      invariant every build: Build {
        if request.ceiling is none
            and @can_trim(request, build)
            and holds(shelf[at..], build.anchor) {
          account_for(rankings, build)
        }
      }

      @try_anchor(request, anchor, adjusters, edit choices, edit rankings, edit steps)
      steps += 1 + adjusters.size
      if steps > request.last_step {
        return Shortlist { candidates: ranked(rankings), is_cut: true }
      }
    }
  }

  Shortlist { candidates: ranked(rankings), is_cut: false }
}

// The catalog has the build's parts, they're in the quota, and the stage passes with them.
pub spec fn Workshop.can_offer(self, request: Request, build: Build) -> Bool {
  @can_trim(request, build) or any load: Range? { @can_fix(request, build, load) }
}

pub spec fn Workshop.can_trim(self, request: Request, build: Build) -> Bool {
  @catalog.can_make(build)
    and request.quota.can_spare(build)
    and @chain.stages.get(request.index) is some(stage)
    and stage.allowance is none
    and stage.calibrate(build, request.around, @chain.precision) is some(trims)
    and (request.lead.is_empty() or @lead_can_drive(request.lead, trims.gain.input))
}

pub spec fn Workshop.lead_can_drive(self, lead: [Build], input: Range) -> Bool {
  any inputs: List<Range> {
    @chain.has_lead_inputs(lead, inputs) and inputs[lead.size] == input
  }
}

// A fixed stage passes under `load`, which is the request's unless that's only a guess.
pub spec fn Workshop.can_fix(self, request: Request, build: Build, load: Range?) -> Bool {
  @catalog.can_make(build)
    and request.quota.can_spare(build)
    and @chain.stages.get(request.index) is some(stage)
    and stage.allowance is not none
    and checked_input(stage, build, Surroundings { source: request.around.source, load })
      is not none
    and if @has_unsure_load(request.index) {
      load is some(ohms) and @chain.may_load(request.index, request.lead.first(), ohms)
    } else {
      stage.kind is not :divider or load == request.around.load
    }
}

pub spec fn lists(candidates: [Candidate], build: Build) -> Bool {
  any candidate in candidates { candidate.build == build }
}

fn Workshop.adjusters(self, quota: Quota) -> List<Adjuster> {
  claim @has_adjusters(quota, result)

  var adjusters = List<Adjuster>()
  for trimmer in @catalog.trimmers {
    if not quota.covers([:trimmer(trimmer)]) { continue }
    adjusters.push(Adjuster {
      trimmer,
      track: trimmer.track.range(),
      slip: slip(trimmer, @chain.precision),
    })
  }

  adjusters
}

// Adds the builds with this anchor that are good enough for their rankings. It may stop early once
// it's past the request's last step.
fn Workshop.try_anchor(
  self,
  request: Request,
  anchor: Entry,
  adjusters: [Adjuster],
  edit choices: Choices,
  edit rankings: [Ranking],
  edit steps: Int,
) {
  proved require @has_adjusters(request.quota, adjusters)
  claim have_grown(old rankings, rankings)
  claim every build: Build {
    if steps <= request.last_step
        and request.ceiling is none
        and @can_trim(request, build)
        and build.anchor == anchor.network {
      account_for(rankings, build)
    }
  }

  stage = @chain.stages[request.index]
  weights = request.weights
  gain_need = stage.gain_need(anchor.range, request.around) else return
  if not gain_need.can_bear(0) { return }
  @choose(adjusters, gain_need, weights.gain, request, edit choices.gain)
  prove every build: Build {
    if request.ceiling is none and @can_trim(request, build) and build.anchor == anchor.network {
      offers(choices.gain, adjusters, build.gain, @chain.precision)
    }
  }

  if choices.gain.is_empty() { return }

  var offset_need: Need? = none
  if stage.offset() is some(offset) {
    need = offset.need(anchor.range, request.around) else return
    offset_need = need
    @choose(adjusters, need, weights.offset, request, edit choices.offset)
  }

  site = Site { anchor: anchor.network, gain: gain_need, offset: offset_need }
  prove every build: Build {
    if request.ceiling is none and @can_trim(request, build) and build.anchor == anchor.network {
      @can_use(request, site, build) and choices.include(adjusters, build, @chain.precision)
    }
  }

  @try_trimmers(request, site, adjusters, choices, edit rankings, edit steps)
}

fn Workshop.try_trimmers(
  self,
  request: Request,
  site: Site,
  adjusters: [Adjuster],
  choices: Choices,
  edit rankings: [Ranking],
  edit steps: Int,
) {
  claim have_grown(old rankings, rankings)
  claim every build: Build {
    if steps <= request.last_step
        and request.ceiling is none
        and @can_use(request, site, build)
        and choices.include(adjusters, build, @chain.precision) {
      account_for(rankings, build)
    }
  }

  for gain in choices.gain {
    if site.offset is none {
      if not @try_choice(request, site, adjusters, gain, none, edit rankings, edit steps) { return }
      continue
    }

    for offset in choices.offset {
      if not @try_choice(request, site, adjusters, gain, offset, edit rankings, edit steps) {
        return
      }
    }
  }
}

// Adds the builds with these trimmers. Returns false if no others are worth trying at this site.
// It's inline since most choices miss at once.
inline fn Workshop.try_choice(
  self,
  request: Request,
  site: Site,
  adjusters: [Adjuster],
  gain: Choice,
  offset: Choice?,
  edit rankings: [Ranking],
  edit steps: Int,
) -> Bool {
  claim have_grown(old rankings, rankings)
  claim every build: Build {
    if request.ceiling is none and @can_use(request, site, build) {
      if not result {
        steps > request.last_step
      } else if @are_chosen(adjusters, gain, offset, build) {
        account_for(rankings, build)
      }
    }
  }

  if steps > request.last_step { return false }
  steps += 1
  offset_cents = offset?.cents else 0.0
  score = @charge(site.anchor) + gain.cents + offset_cents
  edit ranking = rankings[gain.at * adjusters.size + (offset?.at else 0)]
  if misses(score, ranking.ceiling) or request.is_missed_by(gain.cents + offset_cents) {
    return true
  }

  var outline = site.outline(adjusters, gain, offset, score)
  if not request.lead.is_empty() {
    // Most anchors are the wrong load for a divider, whichever trimmers go with them.
    steps += request.lead.size * lookup_steps
    if not @lead_may_bear(request, site) { return false }
    if offset is not none and request.around.aims is some(aims) {
      steps += offset_steps(aims.group)
    }

    outline = @behind_lead(request, outline) else return true
  }

  @fill_in(outline, request.quota, edit ranking, edit steps)
  true
}

fn Site.outline(self, adjusters: [Adjuster], gain: Choice, offset: Choice?, score: F64) -> Outline {
  offset_arm: OpenArm? = if (@offset, offset) is (some(need), some(choice)) {
    OpenArm { need, adjuster: adjusters[choice.at] }
  } else {
    none
  }

  Outline {
    anchor: @anchor,
    gain: OpenArm { need: @gain, adjuster: adjusters[gain.at] },
    offset: offset_arm,
    score,
  }
}

// Whether the lead bears the site with its gain trimmer exactly on target.
fn Workshop.lead_may_bear(self, request: Request, site: Site) -> Bool {
  require not request.lead.is_empty()
  claim every build: Build {
    if @can_use(request, site, build) { result }
  }

  @chain.lead_bears(request.lead, site.gain.input(0))
}

// The gain trimmer's slip changes the load on the lead, and what the lead's offsets leave to the
// offset trimmer. Returns none if that's too much for either.
fn Workshop.behind_lead(self, request: Request, outline: Outline) -> Outline? {
  require not request.lead.is_empty()
  claim every build: Build {
    if @can_trim(request, build)
        and @has_gain_need(request, outline.anchor, outline.gain.need)
        and @fills(outline, request.quota, build) {
      result is some(settled) and @fills(settled, request.quota, build)
    }
  }

  gain = outline.gain
  if not @chain.lead_bears(request.lead, gain.need.input(gain.adjuster.slip)) { return none }
  (some(offset), some(arm)) =
    (@chain.stages[request.index].offset(), outline.offset) else return outline
  gain_slip = Slip { path: gain.need.path(), off_by: gain.adjuster.slip }
  need = try offset.need_after(gain_slip, outline.anchor.range(), request.around)
  if not need.can_bear(arm.adjuster.slip) { return none }
  Outline { ..outline, offset: OpenArm { ..arm, need } }
}

fn ranked(rankings: [Ranking]) -> List<Candidate> {
  claim every ranking in rankings { result.size >= ranking.best.size }
  claim every ranking in rankings, build: Build {
    if lists(ranking.best, build) { lists(result, build) }
  }

  var ranks = List<(Int, Candidate)>()
  for at, ranking in rankings {
    invariant every earlier in rankings[..at] { ranks.size >= earlier.best.size }
    invariant every earlier in rankings[..at], build: Build {
      if lists(earlier.best, build) {
        any pair in ranks { pair.1.build == build }
      }
    }

    for rank, candidate in ranking.best { ranks.push((rank, candidate)) }
  }

  ranks.sort_by(((rank, candidate)) => (rank, candidate.score))
  ranks.map(((_, candidate)) => candidate)
}

// With no ceiling, any score will do.
pub fn misses(score: F64, ceiling: F64?) -> Bool { ceiling is some(limit) and score >= limit }

// Refills `choices`, which saves making a list for each anchor.
fn Workshop.choose(
  self,
  adjusters: [Adjuster],
  need: Need,
  weight: Ends,
  request: Request,
  edit choices: List<Choice>,
) {
  claim every at in 0..adjusters.size, network: Network {
    if request.ceiling is none and @suits(need, adjusters[at], network) {
      any choice in choices { choice.at == at }
    }
  }

  choices.clear()
  least_track = @catalog.least_track(need) else return
  for at, adjuster in adjusters {
    invariant every earlier in 0..at, network: Network {
      if request.ceiling is none and @suits(need, adjusters[earlier], network) {
        any choice in choices { choice.at == earlier }
      }
    }

    if adjuster.track.low < least_track or not need.can_bear(adjuster.slip) { continue }
    cents = request.others.rise(error_of(Slip { path: need.path(), off_by: adjuster.slip }, weight))
    if not request.is_missed_by(cents) { choices.push(Choice { at, cents }) }
  }
}

fn Workshop.charge(self, network: Network) -> F64 {
  if network is :single(_) { 0.0 } else { @pair_cost }
}

fn Outline.parts(self) -> List<Part> {
  claim every part: Part { result.count(used => used == part) == @uses(part) }

  var parts = @anchor.parts() + [:trimmer(@gain.adjuster.trimmer)]
  if @offset is some(arm) { parts.push(:trimmer(arm.adjuster.trimmer)) }
  parts
}

// Adds the builds with this outline that are good enough for the ranking. Networks
// are offered cheapest first, so each loop can end at the first that costs too much.
fn Workshop.fill_in(self, outline: Outline, quota: Quota, edit ranking: Ranking, edit steps: Int) {
  claim ranking.has_grown_from(old ranking)
  claim every build: Build {
    if @fills(outline, quota, build) { ranking.accounts_for(build) }
  }

  steps += build_steps
  if not quota.covers(outline.parts()) { return }

  var fits = @catalog.fits(outline.gain.need, outline.gain.adjuster.track)
  while fits.next() is some(network) {
    invariant every build: Build {
      if @fills(outline, quota, build) {
        ranking.accounts_for(build) or fits.has(build.gain.network)
      }
    }

    score = outline.score + @charge(network)
    if misses(score, ranking.ceiling) { break }
    build = Build {
      anchor: outline.anchor,
      gain: Arm { network, trimmer: outline.gain.adjuster.trimmer },
    }

    steps += build_steps
    if not quota.covers(build.parts()) { continue }
    candidate = Candidate { build, score }
    if outline.offset is none {
      ranking.add(candidate, edit steps)
    } else if not @add_offsets(candidate, outline, quota, edit ranking, edit steps) {
      break
    }
  }

  steps += fits.looked_at + lookup_steps
}

// Completes a build with each offset arm that's good enough. Returns false if no later gain arm can
// do any better, because each offset arm costs too much or is out of stock even without this one.
// Otherwise a scarce drawer would have every gain arm tried with every offset arm.
fn Workshop.add_offsets(
  self,
  partial: Candidate,
  outline: Outline,
  quota: Quota,
  edit ranking: Ranking,
  edit steps: Int,
) -> Bool {
  claim ranking.has_grown_from(old ranking)
  claim every build: Build {
    if @fills(outline, quota, build) and (extends(build, partial.build) or not result) {
      ranking.accounts_for(build)
    }
  }

  offset = outline.offset else panic("the stage has an offset")
  var is_promising = false, fits = @catalog.fits(offset.need, offset.adjuster.track)
  while fits.next() is some(network) {
    invariant every build: Build {
      if @fills(outline, quota, build) and (extends(build, partial.build) or not is_promising) {
        ranking.accounts_for(build) or (build.offset is some(arm) and fits.has(arm.network))
      }
    }

    score = partial.score + @charge(network)
    if misses(score, ranking.ceiling) { break }
    steps += build_steps
    if not quota.covers(outline.parts() + network.parts()) { continue }
    is_promising = true
    build = Build { ..partial.build, offset: Arm { network, trimmer: offset.adjuster.trimmer } }

    if quota.covers(build.parts()) { ranking.add(Candidate { build, score }, edit steps) }
  }

  steps += fits.looked_at + lookup_steps
  is_promising
}

// In a long ranking, the work is mostly moving the worse builds along.
fn Ranking.add(edit self, take candidate: Candidate, edit steps: Int) {
  claim @has_grown_from(old self) and @accounts_for((old candidate).build)

  at = @best.partition_point(other => other.score <= candidate.score)
  steps += @best.size - at
  @best.insert(at, candidate)
  if @best.size >= @count {
    @best.truncate(@count)
    @ceiling = @best[@count - 1].score
  }
}

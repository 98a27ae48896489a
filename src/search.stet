// One search, which finds the design with the lowest cost at the worse end of the input. The
// program starts from `pick` in strategy.stet, which may run several.
//
// It chooses the last stage first, since that loads the one before. The first trimmed stage waits
// until its lead is chosen, since it has to make up for that.
//
// Stages compete for parts, so each one's best build may not be best for the chain. The search
// makes passes that allow more and more detours, where taking a stage's second candidate is one
// detour and its third is two. It ends when a pass has left out nothing that could win, or when it
// has used up its steps.
part strategy, proofs/search

import ./band { Volts }
import ./catalog { Quota, Catalog, covered_parts_are_counted }
import ./chain { Calibration, Chain, cents_per_octave, lead_ohms, slips_only_widen }
import ./design { Design, Project, board_uses, judge }
import ./effort { chain_steps, pitch_error_steps }
import ./ends { Ends, both }
import ./fixed { Ohms, input_is_bounded, ohms_of }
import ./fraction { Fraction, rounding_keeps_order }
import ./parts { Arm, Network, Part }
import ./shortlist {
  Candidate, Drift, Lean, Request, Shortlist, Workshop, full_lean, lists, misses,
}
import ./stage { Build, Stage, Surroundings, Trims, input_is_wanted }
import ./tolerance { Range, exactly }
import ./trim { Precision }

// A design only replaces another if it's better by this many cents.
const least_improvement = 0.001

// Until there's a better guess, a lead is chosen for this load, which is 1M.
const light_load = 1_000_000_000_000

// A shortlist may take this many steps even if the search has none left, so that the whole chain is
// always tried once.
const shortlist_steps = 50_000_000

pub type Outcome =
  | found(design: Design, is_best: Bool)
  | impossible(Obstacle)
  | gave_up(closest: Fraction?)  // The least error of any design that missed only the accuracy.

// Why no design exists. A stage is given by its index.
pub type Obstacle =
  | clips(stage: Int, swing: Volts)
  | too_few_trimmers(needed: Int)
  | too_few_resistors(needed: Int)
  | out_of_reach(stage: Int)
  | no_combination(stage: Int)
  | clips_when_slipped
  | out_of_tune(closest: Fraction)

// The stages from `index` on are built, and those before it are still to be chosen, apart from the
// last stages of the lead, which are in `lead`.
data Partial {
  index: Int,
  lead: List<Build> = [],
  builds: List<Build>,
  calibrations: List<Calibration>,
  quota: Quota,
  cost: Ends,
  drift: Drift = Drift {},
}

type Search {
  project: read Project,
  workshop: read Workshop,
  max_steps: Int,
  // For each stage, a cost at each end that none of its builds is below.
  floors: List<Ends> = [],
  best: Design? = none,
  ceiling: F64? = none,
  steps: Int = 0,
  has_left_out: Bool = false,
  // The fewest stages that any Partial so far had left to choose.
  furthest: Int,
  // The input that the first trimmed stage would like, which its lead is first chosen to suit.
  liked_input: Range? = none,
  // This rises after each pass whose designs all clipped.
  lean: Lean = 0,
}
  claim identical(@workshop.chain, @project.chain)
  claim (@ceiling is none) == (@best is none)
  claim if @best is some(design) { @project.accepts(design.worst_cents) }

fn Search.new(project: Project, workshop: Workshop, max_steps: Int) -> Search {
  proved require identical(workshop.chain, project.chain)

  Search { project, workshop, max_steps, furthest: project.chain.stages.size }
}

fn Search.run(edit self, quota: Quota) -> Outcome {
  proved require @starts_with(quota)
  claim @has_same_task(old self)
  claim if result is :found(design, _) { @project.accepts(design.worst_cents) }
  claim every builds: List<Build>, calibrations: List<Calibration> {
    if @project.passes(builds, calibrations) { result is not :impossible(_) }
  }

  size = @project.chain.stages.size
  start = Partial { index: size, builds: [], calibrations: [], quota, cost: Ends {} }
  prove every builds: List<Build>, calibrations: List<Calibration> {
    if @project.passes(builds, calibrations) { @can_finish(start) }
  } by {
    passing_design_is_in_catalog(self, start, builds, calibrations)
  }

  for index in @floors.size..size {
    floor = @floor_of(index, quota) else return :impossible(:out_of_reach(index))
    @floors.push(floor)
  }

  var detours = 0
  loop {
    @has_left_out = false
    @extend(start, detours)
    if not @has_left_out or @steps >= @max_steps { return @outcome() }
    detours += 1 + detours / 2
    have_all_clipped = @best is none and @furthest == 0 and @project.accuracy is none
    if have_all_clipped and @lean < full_lean { @lean += 1 }
  }
}

// An amplifier doesn't feel its load, so it can be tried alone, with the whole drawer, unless it
// has fixed stages to make up for. Returns none if even that fails.
fn Search.floor_of(edit self, index: Int, quota: Quota) -> Ends? {
  Ends {
    low: try @least_score(index, quota, Ends { high: -F64.infinity() }),
    high: try @least_score(index, quota, Ends { low: -F64.infinity() }),
  }
}

// With one of the ends of `others` infinitely good, a score is just the cost at the other.
fn Search.least_score(edit self, index: Int, quota: Quota, others: Ends) -> F64? {
  claim @has_same_task(old self)
  claim every plan: Plan {
    if (old self).can_follow(plan) and can_spare_all(quota, plan.builds) { result is not none }
  }

  stage = @project.chain.stages[index]
  if stage.kind is :divider or (stage.is_trimmed() and not @project.chain.is_alone(index)) {
    return 0.0
  }

  around = @project.chain.surroundings(index, none)
  weights = @workshop.weights_in(index, around)
  last_step = @last_step(@max_steps / 2)  // The rest is kept for building the chain.
  request = Request { index, around, quota, weights, others, ceiling: none, count: 1, last_step }

  prove every plan: Plan {
    if @can_follow(plan) and can_spare_all(quota, plan.builds) {
      @workshop.can_offer(request, plan.builds[index])
    }
  } by {
    amplifier_stands_alone(self, request, plan)
  }

  shortlist = @workshop.shortlist(request, edit @steps)
  if shortlist.is_cut { 0.0 } else { shortlist.candidates.first()?.score }
}

fn Search.last_step(self, limit: Int) -> Int { max(limit, @steps + shortlist_steps) }

fn Search.extend(edit self, partial: Partial, detours: Int) {
  require detours >= 0
  claim @has_same_task(old self)
  claim if @has_ruled_out_all() {
    (old self).has_ruled_out_all() and not (old self).can_finish(partial)
  }

  @furthest = min(@furthest, partial.unchosen())
  if partial.index == 0 { return @consider(partial) }

  index = @next_stage(partial.unchosen())
  around = @setting_of(index, partial)
  others = @others(partial).plus(both(@least_drift(partial, index, around)))
  if around.aims is not none { @steps += chain_steps(@project.chain) }
  request = Request {
    index,
    around,
    lead: partial.lead,
    quota: partial.quota,
    weights: @workshop.weights_in(index, around),
    lean: @lean,
    others,
    ceiling: @room(others),
    // It tries the first and one for each detour. One more shows whether any were left out.
    count: detours + 2,
    error_ceiling: @error_room(partial, others),
    last_step: @last_step(@max_steps),
  }

  var tried = 0
  Shortlist { candidates, is_cut } = @workshop.shortlist(request, edit @steps)
  if @liked_input is none or (@best is none and candidates.is_empty()) {
    if @find_liked_input(request) is some(input) { @liked_input = input }
  }

  prove every plan: Plan {
    if @can_follow(plan) and partial.leads_to(plan) {
      @workshop.can_offer(request, plan.builds[index])
    }
  } by {
    if @can_follow(plan) and partial.leads_to(plan) {
      next_build_is_offered(self, partial, request, plan)
    }
  }

  for at, candidate in candidates {
    invariant if @has_ruled_out_all() {
      (old self).has_ruled_out_all() and tried == at and tried <= detours + 1
    }

    invariant every plan: Plan {
      if @has_ruled_out_all() and (old self).can_follow(plan) and partial.leads_to(plan) {
        not lists(candidates[..at], plan.builds[index])
      }
    }

    if misses(@workshop.least_rise(candidate), @room(others)) { continue }
    if tried > detours or (tried > 0 and @steps >= @max_steps) {
      @has_left_out = true
      return
    }

    @extend(@after(partial, request, candidate), detours - tried)
    tried += 1
  }

  if is_cut { @has_left_out = true }
}

fn Partial.unchosen(self) -> Int { @index - @lead.size }

fn Search.next_stage(self, unchosen: Int) -> Int {
  lead_size = @project.chain.lead_size()
  if unchosen > lead_size + 1 { return unchosen - 1 }
  if unchosen > 1 { unchosen - 2 } else { lead_size }
}

fn Search.setting_of(self, index: Int, partial: Partial) -> Surroundings {
  claim @is_setting_of(index, partial, result)

  chain = @project.chain
  lead_size = chain.lead_size()
  if index >= lead_size {
    return chain.setting_of(index, lead_ohms(partial.lead), partial.calibrations.first())
  }

  var load = @liked_input else exactly(light_load)
  for at, build in reverse partial.lead {
    load = fixed.input_of(chain.stages[index + 1 + at], build, load)
  }

  chain.surroundings(index, load)
}

// The input of the first trimmed stage's best build, whatever that does to the divider before it.
// If that guess has failed, it's the largest that any choice of trimmers gives, which is easiest to
// drive. Returns none if the request is for any other stage.
fn Search.find_liked_input(edit self, request: Request) -> Range? {
  claim @has_same_task(old self) and @has_ruled_out_all() == (old self).has_ruled_out_all()

  chain = @project.chain
  if request.lead.is_empty() or request.index != chain.lead_size() { return none }
  if chain.stages[request.index - 1].kind is not :divider { return none }

  free = Request { ..request, lead: [], ceiling: none, count: 1 }
  inputs = @workshop.shortlist(free, edit @steps).candidates.filter_map(candidate => {
    need = chain.stages[request.index].gain_need(candidate.build.anchor.range(), request.around)
    need?.input(0)
  })

  liked = if @liked_input is none { inputs.first() } else { inputs.max_by(input => input.low) }

  // No build works behind this divider, so it's no guide to the next.
  liked else exactly(light_load)
}

// The least that all but the next stage will cost.
fn Search.others(self, partial: Partial) -> Ends {
  var cost = partial.cost
  for floor in @floors[..partial.index - 1] { cost = cost.plus(floor) }
  cost
}

// The drift counts once there's no fixed offset left that could cancel it.
fn Search.least_drift(self, partial: Partial, index: Int, around: Surroundings) -> F64 {
  chain = @project.chain
  if chain.stages[index].is_fixed() { return 0.0 }
  earlier = chain.stages[..chain.first_in_group(index)]
  if earlier.any(stage => stage.is_fixed() and stage.offset() is not none) { return 0.0 }

  partial.drift.plus(@workshop.drift_in(index, around)).worst()
}

// What the next stage has to score below, for the whole design to beat the best so far.
fn Search.room(self, others: Ends) -> F64? { (try @ceiling) - others.worst() }

// The error that the next stage has to add less than, for the whole design to meet the accuracy.
fn Search.error_room(self, partial: Partial, others: Ends) -> F64? {
  cents = F64(try @project.accuracy) / 100.0
  charges = (partial.lead + partial.builds).sum(build => @workshop.charges(build))

  // The estimate adds up the larger side of each slip, though they may pull opposite ways. On a
  // signal of an octave or more, this covers the difference.
  margin = least_improvement + cents * cents / F64(cents_per_octave)
  cents + margin - (others.worst() - charges)
}

fn Search.after(self, partial: Partial, request: Request, candidate: Candidate) -> Partial {
  proved require @asks_next(partial, request)
  claim every plan: Plan {
    if @can_follow(plan)
        and partial.leads_to(plan)
        and plan.builds[request.index] == candidate.build {
      result.leads_to(plan)
    }
  }

  chain = @project.chain
  quota = partial.quota.without(candidate.build.parts())
  if request.index < chain.lead_size() {
    cost = partial.cost.plus(both(@workshop.charges(candidate.build)))
    return Partial { ..partial, lead: [candidate.build] + partial.lead, quota, cost }
  }

  calibration = chain.calibrate_stage(
    request.index,
    candidate.build,
    request.around,
    partial.calibrations.first(),
  ) else panic("a shortlisted build calibrates")
  builds = partial.lead + [candidate.build] + partial.builds
  prove every plan: Plan {
    if @can_follow(plan)
        and partial.leads_to(plan)
        and plan.builds[request.index] == candidate.build {
      identical(calibration, plan.calibrations[request.index])
        and builds == plan.builds[request.index - partial.lead.size..]
        and (partial.lead.is_empty() or chain.is_calibrated(builds, plan.calibrations))
    }
  } by {
    if @can_follow(plan) and partial.leads_to(plan) {
      request_is_for_plan(self, partial, request, plan)
    }
  }

  calibrations = if partial.lead.is_empty() {
    [calibration] + partial.calibrations
  } else {
    chain.calibrate(builds) else panic("the lead bears a shortlisted build")
  }

  Partial {
    index: request.index - partial.lead.size,
    builds,
    calibrations,
    quota,
    cost: partial.cost.plus(@workshop.cost(request.weights, candidate.build, calibration)),
    drift: partial.drift.plus(@workshop.drift_in(request.index, request.around)),
  }
}

// The search has allowed for stock and reach, but a design may still clip when its trimmers slip.
// Millions may, so that's looked at before the rest is checked again.
fn Search.consider(edit self, whole: Partial) {
  require whole.index == 0
  claim @has_same_task(old self)
  claim if @has_ruled_out_all() {
    (old self).has_ruled_out_all() and not (old self).can_finish(whole)
  }

  // This is for the clipping and the cost, even if the first rules the design out.
  has_fixed = @project.chain.has_fixed()
  @steps += chain_steps(@project.chain)
  if has_fixed { @steps += pitch_error_steps(@project.chain) }
  if @project.chain.clips(whole.calibrations) { return }
  cost = @cost_of(whole)
  if has_fixed and misses(cost, @ceiling) { return }
  if @project.accuracy is not none {
    @steps += pitch_error_steps(@project.chain)
    if not @project.accepts(@project.chain.worst_cents(whole.calibrations)) { return }
  }

  @best = judge(@project, whole.builds)
    else panic("it's in stock, in reach, clear of the supply and in tune")
  @ceiling = cost - least_improvement
}

// The running cost leaves out the fixed stages' errors, so a design with those is measured in full.
fn Search.cost_of(self, whole: Partial) -> F64 {
  if not @project.chain.has_fixed() { return whole.cost.worst() }
  @printed_cost(whole.builds, whole.calibrations)
}

fn Search.printed_cost(self, builds: [Build], calibrations: [Calibration]) -> F64 {
  @project.chain.worst_cents(calibrations).to_float()
    + builds.sum(build => @workshop.charges(build))
}

fn Search.outcome(self) -> Outcome {
  if @best is some(design) { return :found(design, not @has_left_out) }
  if @has_left_out { return :gave_up(none) }
  if @furthest == 0 { return :impossible(:clips_when_slipped) }

  index = @next_stage(@furthest)
  had_whole_quota = @furthest == @project.chain.stages.size
  :impossible(if had_whole_quota { :out_of_reach(index) } else { :no_combination(index) })
}

// The most promising builds for one stage.
//
// A build's score is in cents, and lower is better. It's the pitch error that each of its trimmers
// can cause alone, plus a charge for each pair of resistors, so that pairs are used only where they
// help. The error depends on the anchor and the trimmers, and not on the arms' fixed networks.
import ./catalog { Allowance, Catalog }
import ./chain { Chain, cents_per_octave }
import ./parts { Arm, Network, Part, Trimmer }
import ./stage { Build, Surroundings }
import ./tolerance { Range }
import ./trim { Need, slip }

// Work is counted in steps, and not timed, so that the same file always gives the same design.
// These are rough costs, where weighing one trimmer for one anchor is a step.
const lookup_steps = 20
const build_steps = 40

pub data Candidate { build: Build, score: F64 }

// What stays the same throughout a search.
pub type Workshop { chain: Chain, catalog: Catalog, pair_cost: F64, weights: List<Weights> }

// The cents of pitch error if a stage's gain, or its offset, were off by its own size.
data Weights { gain: F64, offset: F64 }

pub data Request {
  index: Int,
  around: Surroundings,
  allowance: Allowance,
  // Only builds that score below this are wanted, and only `count` for each choice of trimmers.
  ceiling: F64,
  count: Int,
}

data Adjuster { trimmer: Trimmer, track: Range, slip: Int }

// A trimmer that may suit an arm, by its position in the catalog, and the error that it causes.
data Choice { at: Int, cents: F64 }

// An anchor and the trimmers to go with it, which still need their arms' networks.
data Outline { anchor: Network, gain: (Need, Adjuster), offset: (Need, Adjuster)?, score: F64 }

// The best builds so far that use the same trimmers, best first.
data Group { best: List<Candidate> = [], ceiling: F64, count: Int }

pub fn Workshop.new(chain: Chain, take catalog: Catalog, pair_cost: F64) -> Workshop {
  Workshop { chain, catalog, pair_cost, weights: weights_of(chain) }
}

fn weights_of(chain: Chain) -> List<Weights> {
  var weights = List<Weights>(), peak = F64(max(chain.input.low.abs(), chain.input.high.abs()))
  for index, swing in chain.ideal_swings() {
    shift = F64(chain.stages[index].offset()?.shift else 0).abs()
    weights.push(Weights {
      gain: peak / chain.octave_after(index).to_float() * F64(cents_per_octave),
      offset: shift / chain.octave_after(index + 1).to_float() * F64(cents_per_octave),
    })

    peak = max(swing.low.to_float().abs(), swing.high.to_float().abs())
  }

  weights
}

// Lists the best build for each choice of trimmers, then each one's second best, and so on. That
// puts real alternatives early, for when another stage needs a trimmer more. Adds its work to
// `steps`.
pub fn Workshop.shortlist(self, request: Request, edit steps: Int) -> List<Candidate> {
  stage = @chain.stages[request.index]
  weights = @weights[request.index]
  adjusters = @catalog.trimmers
    .filter(trimmer => request.allowance.covers([:trimmer(trimmer)]))
    .map(trimmer => Adjuster {
      trimmer,
      track: trimmer.track.range(),
      slip: slip(trimmer, @chain.precision),
    })

  empty = Group { ceiling: request.ceiling, count: request.count }
  var groups = List.filled(adjusters.size, List.filled(adjusters.size, empty))
  var for_gain = List<Choice>(), for_offset = List<Choice>()

  // Larger anchors are more accurate, so they fill the groups soonest.
  for shelf in @catalog.shelves {
    for _, anchor in reverse shelf {
      steps += 1 + adjusters.size
      gain_need = stage.gain_need(anchor.range, request.around)
      if not gain_need.can_bear(0) { continue }
      @choose(adjusters, gain_need, weights.gain, request.ceiling, edit for_gain)
      if for_gain.is_empty() { continue }

      offset_need = stage.offset().map(offset => offset.need(anchor.range))
      if offset_need is some(need) {
        @choose(adjusters, need, weights.offset, request.ceiling, edit for_offset)
      } else {
        for_offset.clear()
        for_offset.push(Choice { at: 0, cents: 0.0 })
      }

      for gain in for_gain {
        for offset in for_offset {
          steps += 1
          score = @charge(anchor.network) + gain.cents + offset.cents
          edit group = groups[gain.at][offset.at]

          if score >= group.ceiling { continue }
          outline = Outline {
            anchor: anchor.network,
            gain: (gain_need, adjusters[gain.at]),
            offset: offset_need.map(need => (need, adjusters[offset.at])),
            score,
          }

          steps += @fill_in(outline, request.allowance, edit group)
        }
      }
    }
  }

  var ranked = List<(Int, Candidate)>()
  for row in groups {
    for group in row {
      for rank, candidate in group.best { ranked.push((rank, candidate)) }
    }
  }

  ranked.sort_by(((rank, candidate)) => (rank, candidate.score))
  ranked.map(((_, candidate)) => candidate)
}

// Refills `choices`, which saves making a list for each anchor.
fn Workshop.choose(
  self,
  adjusters: [Adjuster],
  need: Need,
  weight: F64,
  ceiling: F64,
  edit choices: List<Choice>,
) {
  choices.clear()
  for at, adjuster in adjusters {
    if not need.can_bear(adjuster.slip) { continue }
    cents = weight * F64(adjuster.slip) / F64(need.path() - adjuster.slip)
    if cents < ceiling and @catalog.may_fit(need, adjuster.track) {
      choices.push(Choice { at, cents })
    }
  }
}

fn Workshop.charge(self, network: Network) -> F64 {
  if network is :single(_) { 0.0 } else { @pair_cost }
}

fn Outline.parts(self) -> List<Part> {
  var parts = @anchor.parts() + [:trimmer(@gain.1.trimmer)]
  if @offset is some((_, adjuster)) { parts.push(:trimmer(adjuster.trimmer)) }
  parts
}

// Adds the builds with this outline that are good enough for the group. Returns the work it took.
// Networks are offered cheapest first, so each loop can end at the first that costs too much.
fn Workshop.fill_in(self, outline: Outline, allowance: Allowance, edit group: Group) -> Int {
  if not allowance.covers(outline.parts()) { return build_steps }

  (need, adjuster) = outline.gain
  var steps = build_steps, fits = @catalog.fits(need, adjuster.track)
  while fits.next() is some(fixed) {
    score = outline.score + @charge(fixed)
    if score >= group.ceiling { break }
    build = Build { anchor: outline.anchor, gain: Arm { fixed, trimmer: adjuster.trimmer } }
    steps += build_steps
    if not allowance.covers(build.parts()) { continue }
    candidate = Candidate { build, score }
    if outline.offset is none {
      group.add(candidate)
    } else if not @add_offsets(candidate, outline, allowance, edit group, edit steps) {
      break
    }
  }

  steps + fits.looked_at + lookup_steps
}

// Completes a build with each offset arm that's good enough. Returns false if no later gain arm can
// do any better, because each offset arm costs too much or is out of stock even without this one.
// Otherwise a scarce drawer would have every gain arm tried with every offset arm.
fn Workshop.add_offsets(
  self,
  partial: Candidate,
  outline: Outline,
  allowance: Allowance,
  edit group: Group,
  edit steps: Int,
) -> Bool {
  (need, adjuster) = outline.offset else panic("the stage has an offset")
  var is_promising = false, fits = @catalog.fits(need, adjuster.track)
  while fits.next() is some(fixed) {
    score = partial.score + @charge(fixed)
    if score >= group.ceiling { break }
    steps += build_steps
    if not allowance.covers(outline.parts() + fixed.parts()) { continue }
    is_promising = true
    build = Build { ..partial.build, offset: Arm { fixed, trimmer: adjuster.trimmer } }
    if allowance.covers(build.parts()) { group.add(Candidate { build, score }) }
  }

  steps += fits.looked_at + lookup_steps
  is_promising
}

fn Group.add(edit self, take candidate: Candidate) {
  @best.insert(@best.partition_point(other => other.score <= candidate.score), candidate)
  @best.truncate(@count)
  if @best.size == @count { @ceiling = @best[@count - 1].score }
}

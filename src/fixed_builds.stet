// The most promising builds for a fixed stage.
//
// What such a build costs depends on the other stages, whose errors may cancel its own. So its
// score only sets the order, and all that it's sure to cost is its pairs.
part of shortlist

// Once a list is full, it's given this many steps for each of its places to improve.
const polish_steps = 100_000

// The cents at stake in a gain that leans, which makes a pair worth using to get within 0.1%.
const lean_stake = 50.0

// A trimmer cancels an arm that's off center for nothing, where a spread takes a longer trimmer. So
// being off center counts this many times less, which leaves it to break ties.
const off_center_discount = 20.0

// What a fixed stage's gain or offset costs in cents, if it's off by its own size. `kept` stays in
// the pitch. `covered` is the slip of the longer trimmer that it takes to cancel a spread.
data Stake { kept: F64 = 0.0, covered: F64 = 0.0 }

data Stakes { gain: Stake = Stake {}, offset: Stake = Stake {} }

// An arm is on target if it's in `ideal`, and has `others` ohms in its path besides itself.
data Target { ideal: Window, others: F64 = 0.0, stake: Stake }

data Option { arm: Arm, score: F64 }

fn stakes_of(chain: Chain, weights: [Weights], trimmers: [Trimmer]) -> List<Stakes> {
  var stakes = weights.map(weight => Stakes {
    gain: Stake { kept: weight.gain.worst() },
    offset: Stake { kept: weight.offset.worst() },
  })

  travel = trimmers.map(trimmer => trimmer.travel).max() else return stakes

  // A trimmer has to cover a spread on both sides of the target.
  slip_share = 2.0 * F64(chain.precision) / F64(travel)
  for index, stage in chain.stages {
    if stage.is_fixed() { continue }
    for member in chain.first_in_group(index)..=chain.last_in_group(index) {
      // A gain scales the offsets that are between it and the trimmer.
      between = if member < index { weights[member..index] } else { weights[index..member] }
      offsets = between.sum(weight => weight.offset.worst())
      own = weights[member].offset.worst()
      covered = weights[index].gain.worst() * slip_share
      stakes[member] = if stage.offset() is none {
        Stakes { gain: Stake { kept: offsets, covered }, offset: Stake { kept: own } }
      } else {
        Stakes { gain: Stake { covered }, offset: Stake { covered: own * slip_share } }
      }
    }
  }

  stakes
}

fn Target.score(self, arm: Range) -> F64 {
  above = F64(@ideal.low - arm.low) / (F64(arm.low) + @others)
  below = F64(arm.high - @ideal.high) / (F64(arm.high) + @others)
  (worst, spread) = (max(above, below), (above + below) / 2.0)
  @stake.kept * worst + @stake.covered * (spread + (worst - spread) / off_center_discount)
}

// The loads that a build is tried under: the request's, or any that the stage might turn out to
// have.
type Loads = given | possible

pub fn Workshop.has_unsure_load(self, index: Int) -> Bool {
  0 <= index < @chain.lead_size() and @chain.stages[index].kind is :divider
}

fn Workshop.leg_under(self, request: Request, loads: Loads, anchor: Range) -> Leg {
  stage = @chain.stages[request.index]
  match loads {
    :given => leg_in(stage, anchor, request.around)
    :possible => lenient_leg(stage, anchor, @chain.load_bounds(request.index, request.lead.first()))
  }
}

fn Workshop.windows_under(self, request: Request, loads: Loads, anchor: Range) -> Windows {
  claim every build: Build {
    if @is_due(request, loads, build) and build.anchor.range() == anchor {
      result.admit(build) and is_plain(@chain.stages[request.index], build)
    }
  }

  stage = @chain.stages[request.index]
  leg = @leg_under(request, loads, anchor)
  prove every build: Build, load: Range? {
    if @is_sure_under(request, loads)
        and @can_fix(request, build, load)
        and build.anchor.range() == anchor {
      is_allowed(stage, build, request.around.source, leg)
    }
  } by {
    if @is_sure_under(request, loads)
        and @can_fix(request, build, load)
        and build.anchor.range() == anchor {
      due_build_is_allowed(self, request, loads, build, load)
    }
  }

  windows(stage, anchor, request.around.source, leg)
}

// A divider is scored under loads from 4/5 to 5/4 of a guess, which favors one that feels it less.
fn Workshop.gain_target(self, request: Request, anchor: Range, fitting: Window) -> Target {
  stage = @chain.stages[request.index]
  var around = Surroundings { source: request.around.source, load: request.around.load }
  if @has_unsure_load(request.index) and edit around.load is some(load) {
    load = Range { low: load.low - load.low / 5, high: load.high + load.high / 4 }
  }

  leg = leg_in(stage, anchor, around)
  var target = Target {
    ideal: gain_window(stage, 0, anchor, around.source, leg),
    others: F64(around.source.low + leg.least),
    stake: @stakes[request.index].gain,
  }

  if request.lean == 0 { return target }

  // More gain after a trimmer means less signal before it. Anywhere else, it takes less gain.
  is_after = @chain.stages[..request.index].any(earlier => earlier.is_trimmed())
  room = if is_after { fitting.low - target.ideal.low } else { fitting.high - target.ideal.high }
  shift = room / full_lean * request.lean
  target.ideal = Window { low: target.ideal.low + shift, high: target.ideal.high + shift }
  target.stake.kept += lean_stake
  target
}

// A full list counts as cut, since a build that it left out might be the one that suits the others.
fn Workshop.list_fixed(self, request: Request, edit steps: Int) -> Shortlist {
  claim every build: Build, load: Range? {
    if request.ceiling is none and @can_fix(request, build, load) {
      result.is_cut or lists(result.candidates, build)
    }
  }

  var ranking = Ranking { ceiling: none, count: request.count }
  var is_done = @try_anchors(request, :given, edit ranking, edit steps)
  if is_done and ranking.ceiling is none and @has_unsure_load(request.index) {
    is_done = @try_anchors(request, :possible, edit ranking, edit steps)
  }

  Shortlist { is_cut: not is_done or ranking.ceiling is not none, candidates: ranking.best }
}

// Returns false if it stopped early. Larger anchors come first, since they load the stage before
// less.
fn Workshop.try_anchors(
  self,
  request: Request,
  loads: Loads,
  edit ranking: Ranking,
  edit steps: Int,
) -> Bool {
  claim every build: Build {
    if result and @is_due(request, loads, build) { ranking.accounts_for(build) }
  }

  polished = steps + request.count * polish_steps
  for done, shelf in @catalog.shelves {
    invariant every earlier in @catalog.shelves[..done], build: Build {
      if @is_due(request, loads, build) and holds(earlier, build.anchor) {
        ranking.accounts_for(build)
      }
    }

    spec before = ranking
    for at, anchor in reverse shelf {
      invariant ranking.has_grown_from(before)
      invariant every build: Build {
        if @is_due(request, loads, build) and holds(shelf[at..], build.anchor) {
          ranking.accounts_for(build)
        }
      }

      if ranking.ceiling is not none and steps > polished { return false }

      steps += 1
      charge = @charge(anchor.network)
      if misses(charge, request.ceiling) or misses(charge, ranking.ceiling) { break }
      @try_arms(request, loads, anchor, edit ranking, edit steps)
      if steps > request.last_step { return false }
    }
  }

  true
}

// Adds the builds with this anchor that are good enough for the ranking. It may stop early once
// it's past the request's last step.
fn Workshop.try_arms(
  self,
  request: Request,
  loads: Loads,
  anchor: Entry,
  edit ranking: Ranking,
  edit steps: Int,
) {
  claim ranking.has_grown_from(old ranking)
  claim every build: Build {
    if steps <= request.last_step
        and @is_due(request, loads, build)
        and build.anchor == anchor.network {
      ranking.accounts_for(build)
    }
  }

  stage = @chain.stages[request.index]
  fitting = @windows_under(request, loads, anchor.range)
  steps += lookup_steps
  if fitting.gain.low > fitting.gain.high { return }
  if not request.quota.covers(anchor.network.parts()) { return }

  gains = @options(fitting.gain, @gain_target(request, anchor.range, fitting.gain), edit steps)
  if gains.is_empty() { return }

  if (stage.offset(), fitting.offset) is (some(offset), some(window)) {
    target = Target {
      ideal: offset_window(offset, 0, anchor.range),
      stake: @stakes[request.index].offset,
    }

    offsets = @options(window, target, edit steps)
    @offer_with_offsets(request, anchor.network, gains, offsets, edit ranking, edit steps)
  } else {
    @offer_gains(request, anchor.network, gains, edit ranking, edit steps)
  }
}

fn Workshop.offer_gains(
  self,
  request: Request,
  anchor: Network,
  gains: [Option],
  edit ranking: Ranking,
  edit steps: Int,
) {
  claim ranking.has_grown_from(old ranking)
  claim every build: Build {
    if request.wants(anchor, gains, build) and build.offset is none { ranking.accounts_for(build) }
  }

  for gain in gains {
    @offer(request, Build { anchor, gain: gain.arm }, gain.score, edit ranking, edit steps)
  }
}

// There may be millions of ways to pair the arms, so it skips any gain arm that can't be of use.
fn Workshop.offer_with_offsets(
  self,
  request: Request,
  anchor: Network,
  gains: [Option],
  offsets: [Option],
  edit ranking: Ranking,
  edit steps: Int,
) {
  claim ranking.has_grown_from(old ranking)
  claim every build: Build {
    if steps <= request.last_step
        and request.wants(anchor, gains, build)
        and has_offset(offsets, build) {
      ranking.accounts_for(build)
    }
  }

  least = offsets.min_by(option => option.score) else return
  if not offsets.any(option => request.has_parts(anchor, option.arm)) {
    steps += offsets.size * build_steps
    return
  }

  for gain in gains {
    if misses(@charge(anchor) + gain.score + least.score, ranking.ceiling) { continue }
    if steps > request.last_step { return }
    if not request.has_parts(anchor, gain.arm) {
      steps += build_steps
      continue
    }

    spec before = ranking
    for done, option in offsets {
      invariant ranking.has_grown_from(before)
      invariant every build: Build {
        if request.wants(anchor, gains, build)
            and build.gain == gain.arm
            and has_offset(offsets[..done], build) {
          ranking.accounts_for(build)
        }
      }

      build = Build { anchor, gain: gain.arm, offset: option.arm }
      @offer(request, build, gain.score + option.score, edit ranking, edit steps)
    }
  }
}

fn Request.has_parts(self, anchor: Network, arm: Arm) -> Bool {
  claim every build: Build {
    if @quota.can_spare(build)
        and build.anchor == anchor
        and (build.gain == arm or build.offset == arm) {
      result
    }
  }

  @quota.covers(anchor.parts() + arm.parts())
}

// Every arm that's in the window.
fn Workshop.options(self, window: Window, target: Target, edit steps: Int) -> List<Option> {
  claim every arm: Arm {
    if @catalog.has(arm.network) and window.admits(arm) { has_option(result, arm) }
  }

  var options = List<Option>()
  if window.high < max(window.low, 0) { return options }

  // An arm is in the window if a track as wide as that would take it to the top.
  var fits = @catalog.fits(Need { feed: exactly(window.high) }, exactly(window.high - window.low))
  while fits.next() is some(network) {
    invariant every arm: Arm {
      if @catalog.has(arm.network) and window.admits(arm) {
        has_option(options, arm) or fits.has(arm.network)
      }
    }

    options.push(Option {
      arm: Arm { network },
      score: @charge(network) + target.score(network.range()),
    })
  }

  steps += option_steps * fits.looked_at + lookup_steps
  options
}

// Most builds miss at once. It's inline so that those aren't copied, which would double the time.
inline fn Workshop.offer(
  self,
  request: Request,
  build: Build,
  arms_score: F64,
  edit ranking: Ranking,
  edit steps: Int,
) {
  claim ranking.has_grown_from(old ranking)
  claim if request.ceiling is none and request.quota.can_spare(build) {
    ranking.accounts_for(build)
  }

  score = @charge(build.anchor) + arms_score
  if misses(score, ranking.ceiling) or misses(@charges(build), request.ceiling) {
    steps += 1
    return
  }

  @enlist(request, Candidate { build, score }, edit ranking, edit steps)
}

// It's apart from `offer`, since looking through a long ranking is slower where this is inline.
fn Workshop.enlist(
  self,
  request: Request,
  candidate: Candidate,
  edit ranking: Ranking,
  edit steps: Int,
) {
  claim ranking.has_grown_from(old ranking)
  claim if request.quota.can_spare(candidate.build) { ranking.accounts_for(candidate.build) }

  build = candidate.build
  steps += build_steps
  if not request.quota.covers(build.parts()) { return }

  // It may have been listed under the given load.
  if @has_unsure_load(request.index) and ranking.best.any(other => other.build == build) {
    steps += ranking.best.size
    return
  }

  ranking.add(candidate, edit steps)
}

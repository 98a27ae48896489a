// Which searches are run, and what their outcomes mean together. `pick` looks for a reason that
// needs no search, and then searches without the accuracy. Most projects end there. A search that
// gives up goes on to samples of the drawer, and a design that misses the accuracy takes two more
// searches.
part of search

// How many values are in each sample of the drawer. Between them, the samples get half the effort.
const sample_sizes = [12, 24, 48]

pub data Tuning { pair_cost: F64, max_steps: Int }

pub fn pick(project: Project, tuning: Tuning) -> Outcome {
  // Rule 5.
  claim every builds: List<Build>, calibrations: List<Calibration> {
    if project.passes(builds, calibrations) { result is not :impossible(_) }
  }

  // Rule 8.
  claim if result is :found(design, _) { project.accepts(design.worst_cents) }

  quota = Quota(project.drawer, project.boards)
  if plain_obstacle(project, quota) is some(obstacle) { return :impossible(obstacle) }

  // A design that misses the accuracy still shows what to skip, so this search ignores that.
  lenient = Project { ..project, accuracy: none }
  workshop = Workshop(project.chain, Catalog(quota), tuning.pair_cost)
  var search = Search(lenient, workshop, tuning.max_steps)
  prove every builds: List<Build>, calibrations: List<Calibration> {
    if project.passes(builds, calibrations) { lenient.passes(builds, calibrations) }
  }

  outcome = search.run_or_sample(quota)
  :found(design, _) = outcome else return outcome
  if project.accepts(design.worst_cents) { return outcome }
  pick_within_accuracy(project, workshop, quota, tuning.max_steps, design)
}

// `design` missed the accuracy. One search looks for the least error, with pairs free. That gives
// another a design to start from, and it looks for the lowest cost within the accuracy.
fn pick_within_accuracy(
  project: Project,
  workshop: Workshop,
  quota: Quota,
  max_steps: Int,
  design: Design,
) -> Outcome {
  proved require identical(workshop.chain, project.chain)
  proved require quota.is_share_of(project.drawer, project.boards)
    and workshop.catalog.lists_all(quota)
  claim if result is :found(accurate, _) { project.accepts(accurate.worst_cents) }
  claim every builds: List<Build>, calibrations: List<Calibration> {
    if project.passes(builds, calibrations) { result is not :impossible(_) }
  }

  lenient = Project { ..project, accuracy: none }
  free_pairs = Workshop(project.chain, workshop.catalog, 0.0)
  var finest = Search(lenient, free_pairs, max_steps)
  closest = match finest.run_or_sample(quota) {
    :found(finer, _) if finer.worst_cents.to_float() < design.worst_cents.to_float() => finer
    else => design
  }

  var strict = Search(project, workshop, max_steps)
  strict.start_from(finest, closest.builds)
  if strict.is_bound_to_miss(quota) { return :impossible(:out_of_tune(closest.worst_cents)) }
  match strict.run(quota) {
    :found(accurate, is_best) => :found(accurate, is_best)
    :impossible(_) => :impossible(:out_of_tune(closest.worst_cents))
    :gave_up(_) => :gave_up(closest.worst_cents)
  }
}

// Looks for a reason that needs no search.
fn plain_obstacle(project: Project, quota: Quota) -> Obstacle? {
  proved require quota.is_share_of(project.drawer, project.boards)
  claim every builds: List<Build>, calibrations: List<Calibration> {
    if project.passes(builds, calibrations) { result is none }
  } by {
    if project.passes(builds, calibrations) {
      if not project.chain.has_fixed() { slips_only_widen(project.chain, builds, calibrations) }
      passing_takes_parts(project, quota, builds, calibrations)
    }
  }

  stages = project.chain.stages
  if project.chain.bound_to_clip() is some(index) {
    return :clips(index, project.chain.ideal_swings()[index].volts())
  }

  trimmers = stages.sum(stage => stage.trimmers())
  if quota.total(:trimmer) < trimmers { return :too_few_trimmers(trimmers) }
  networks = stages.sum(stage => stage.arms() + 1)
  if quota.total(:resistor) < networks { return :too_few_resistors(networks) }

  none
}

// A large drawer's best builds are much alike, and each list of them takes many steps, so a search
// can give up having tried only one kind. A sample gets through many kinds. Its design is then the
// one to beat, and shows what load to choose the lead for.
fn Search.run_or_sample(edit self, quota: Quota) -> Outcome {
  proved require @starts_with(quota)
  claim @has_same_task(old self)
  claim every builds: List<Build>, calibrations: List<Calibration> {
    if @project.passes(builds, calibrations) { result is not :impossible(_) }
  }

  outcome = @run(quota)
  if outcome is not :gave_up(_) { return outcome }

  design = @sampled_design() else return outcome
  @liked_input = design.calibrations[@project.chain.lead_size()].input
  @aim_to_beat(design.builds)
  @run(quota)
}

fn Search.sampled_design(self) -> Design? {
  whole = @project.drawer.sample(Int.max_value(), @project.boards)
  for size in sample_sizes {
    drawer = @project.drawer.sample(size, @project.boards)
    if drawer == whole { break }

    project = Project { ..@project, drawer }
    quota = Quota(drawer, project.boards)
    workshop = Workshop(project.chain, Catalog(quota), @workshop.pair_cost)
    var search = Search(project, workshop, @max_steps / (2 * sample_sizes.size))
    if search.run(quota) is :found(design, _) { return design }
  }

  none
}

// Takes over from a search with free pairs, whose floors are errors alone. The builds are the
// design to beat, if they pass.
fn Search.start_from(edit self, finest: Search, builds: [Build]) {
  claim @has_same_task(old self)

  @floors = finest.floors
  @liked_input = finest.liked_input
  @lean = finest.lean
  @aim_to_beat(builds)
}

fn Search.aim_to_beat(edit self, builds: [Build]) {
  claim @has_same_task(old self)

  design = judge(@project, builds) else return
  @ceiling = @printed_cost(builds, design.calibrations) - least_improvement
  @best = design
}

// Whether the drawer's finest slips are already too much for the accuracy.
fn Search.is_bound_to_miss(self, quota: Quota) -> Bool {
  proved require @starts_with(quota)
  claim every builds: List<Build>, calibrations: List<Calibration> {
    if @project.passes(builds, calibrations) { not result }
  } by {
    if @project.passes(builds, calibrations)
        and @best is none
        and not @project.chain.has_fixed()
        and @project.accuracy is not none {
      least_error_is_accepted(self, quota, builds, calibrations)
    }
  }

  @best is none
    and not @project.chain.has_fixed()
    and not @project.accepts(@workshop.least_cents(quota))
}

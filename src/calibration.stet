// Sets each trimmer for its group and checks each fixed stage, under the load of the next stage.
part of chain

// How a stage ends up on calibrated boards. `input` is its input resistance.
pub data Calibration { input: Range, trims: Trims?, passage: Passage }

// What's known of how the signal gets through a stage.
//
// `grouped` would do for any trimmed stage, and its `error` is what the offset trimmer's slip adds
// to the group's output. `direct` is a stage that gives its own targets, but for its slips. It
// stays because it's quicker, and because the proofs in proofs/slips.stet, which rule 5 needs, are
// about its simpler bounds.
pub type Passage =
  | direct(Slips)
  | grouped(Slips, Frozen<Group>, error: Frozen<Shift>)
  | fixed(Frozen<Spread>)

// What a fixed stage does, and what the fixed stages straight after it do.
pub data Spread { own: Transfer, rest: Transfer }

fn rest_from(next: Passage?) -> Transfer {
  if next is some(:fixed(spread)) { spread.own.then(spread.rest) } else { unchanged() }
}

fn passages_of(calibrations: [Calibration]) -> List<Passage> {
  calibrations.map(calibration => calibration.passage)
}

// Calibrates the last stage first, since its setting changes the load on the one before.
pub fn Chain.calibrate(self, builds: [Build]) -> List<Calibration>? {
  require builds.size == @stages.size
  claim if result is some(calibrations) { @is_calibrated(builds, calibrations) }
  claim every known: List<Calibration> {
    if @is_calibrated(builds, known) { result is some(found) and identical(found, known) }
  }

  var calibrations = List<Calibration>()
  for index in reverse 0..@stages.size {
    invariant every done in 0..calibrations.size {
      @calibrates_to(index + done, builds, calibrations[done], calibrations.get(done + 1))
    }

    invariant every known: List<Calibration> {
      if @is_calibrated(builds, known) { identical(calibrations[..], known[index..]) }
    }

    lead = lead_ohms(builds[@first_in_group(index)..index])
    calibration = try @calibrate_at(index, lead, builds[index], calibrations.first())
    calibrations.insert(0, calibration)
  }

  calibrations
}

// Every stage calibrates under the load of the one after it.
pub spec fn Chain.is_calibrated(self, builds: [Build], calibrations: [Calibration]) -> Bool {
  builds.size == @stages.size
    and calibrations.size == @stages.size
    and every index in 0..@stages.size {
      @calibrates_to(index, builds, calibrations[index], calibrations.get(index + 1))
    }
}

pub spec fn Chain.calibrates_to(
  self,
  index: Int,
  builds: [Build],
  own: Calibration,
  next: Calibration?,
) -> Bool {
  0 <= index < @stages.size == builds.size
    and @calibrate_at(index, lead_ohms(builds[@first_in_group(index)..index]), builds[index], next)
      is some(found)
    and identical(found, own)
}

pub fn Chain.calibrate_at(
  self,
  index: Int,
  lead: [Ohms],
  build: Build,
  next: Calibration?,
) -> Calibration? {
  @calibrate_stage(index, build, @setting_of(index, lead, next), next)
}

// A stage's surroundings, with what a trimmed one has to make up for. `lead` has the stages before
// it in its group. A stage that's alone needs no aims, which would round its exact targets.
pub fn Chain.setting_of(self, index: Int, lead: [Ohms], next: Calibration?) -> Surroundings {
  stage = @stages[index]
  around = @surroundings(index, next?.input)
  if stage.is_fixed() or @is_alone(index) { return around }

  group = @built_group(index, lead, around.source, next)
  Surroundings { source: group.lead.ohms, load: around.load, aims: stage.aims_in(group) }
}

fn Chain.built_group(self, index: Int, lead: [Ohms], source: Range, next: Calibration?) -> Group {
  drive = if index == @lead_size() { @drive(lead) } else { Drive(source) }
  @group_with(index, drive, rest_from(next?.passage))
}

// Returns none unless a trimmed stage reaches its aims, or a fixed one is within its allowance.
pub fn Chain.calibrate_stage(
  self,
  index: Int,
  build: Build,
  around: Surroundings,
  next: Calibration?,
) -> Calibration? {
  stage = @stages[index]
  if stage.is_fixed() {
    input = try fixed.checked_input(stage, build, around)
    spread = Spread {
      own: fixed.transfer(stage, ohms_of(build), around),
      rest: rest_from(next?.passage),
    }

    return Calibration { input, trims: none, passage: :fixed(Frozen.of(spread)) }
  }

  trims = try stage.calibrate(build, around, @precision)
  passage = @trimmed_passage(index, build.anchor.range(), trims.slips(), around, next)
  Calibration { input: trims.gain.input, trims, passage }
}

fn Chain.trimmed_passage(
  self,
  index: Int,
  anchor: Range,
  slips: Slips,
  around: Surroundings,
  next: Calibration?,
) -> Passage {
  claim if not @has_fixed() { result == :direct(slips) }
  claim (result is :direct(_)) == @is_direct(index)
  claim match result {
    :direct(own) => own == slips
    :grouped(own, group, error) => own == slips
      and group.offset_error(@stages[index], anchor, slips) returns _
      and error.value == group.offset_error(@stages[index], anchor, slips)
      and if around.aims is some(aims) {
        group == aims.group
      } else {
        @built_group(index, [], around.source, next) returns _
          and group.value == @built_group(index, [], around.source, next)
      }
    :fixed(_) => false
  }

  if @is_direct(index) { return :direct(slips) }

  // A stage with aims already has its group.
  group = around.aims?.group else Frozen.of(@built_group(index, [], around.source, next))
  :grouped(slips, group, Frozen.of(group.offset_error(@stages[index], anchor, slips)))
}

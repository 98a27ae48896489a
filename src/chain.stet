// The stages in order, each loaded by the next, and the voltages that pass through them.
part proofs/chain

import big { Integer }
import ./band {
  Band, ExactBand, Place, Swing, has_equal, has_is_holds, product_holds, reach_holds,
  rescaled_holds, between_holds, sloped, straight, sum_holds, swing_holds, outer_reaches_further,
  product_encloses, sum_encloses,
}
import ./circuit {
  Note, RealBoard, RealDrive, RealStage, RealTransfer, Socket, Voltage, group_start, is_fixed,
  is_led, is_parallel, polarity,
}
import ./corners { Corner, Four, mix_on }
import ./fixed {
  Ohms, fixed_stage_works, is_load_in, is_plain, narrower_load_passes, ohms_of, transfer_holds,
}
import ./fraction { Fraction }
import ./group {
  Drive, Group, Outflow, admits, drive_goes_through, group_of, outflow_goes_past, outflow_holds,
  output_is_before,
}
import ./parts { Resistor }
import ./shift { Shift, Transfer, equal_shift_holds, no_shift, then_holds, unchanged }
import ./signal { Signal, signal_follows, signal_has_equal }
import ./span { Exact, equal_holds, frac }
import ./stage {
  Build, Gain, Slips, Stage, Surroundings, Trims, group_follows, has_input, has_slips, is_driven,
  is_on_its_own, moves_of, network_is_in_range, offset_slip_holds, part_is_in_range, stage_follows,
  stage_works,
}
import ./tolerance { Range, Rated, exactly }
import ./trim { Precision, Slip }

pub data Microvolts { low: Int, high: Int } where low < high

// The size of an octave, in microvolts.
pub type Octave = Int where it > 0

pub data Chain {
  stages: List<Stage>,
  input: Microvolts,
  limits: Microvolts,  // The outputs at which an amplifier clips.
  octave: Octave = 1_000_000,
  source: Rated = Rated { nominal: 0 },
  load: Resistor? = none,
  precision: Precision = 5,
}

pub const cents_per_octave = 1200

// `next_input` is the input resistance of the next stage, which the last one doesn't have. Only the
// first stage has a source, since a later one's gain is measured from its own input.
pub fn Chain.surroundings(self, index: Int, next_input: Range?) -> Surroundings {
  Surroundings {
    source: if index == 0 { @source.range() } else { exactly(0) },
    load: next_input else @load.map(load => load.range()),
  }
}

// How many fixed stages come before the first trimmed one. They're in its group, and are called its
// lead. A chain with no trimmed stage has none.
pub fn Chain.lead_size(self) -> Size {
  claim result == 0 or result < @stages.size
  claim every index in 0..result { @stages[index].allowance is not none }
  claim every index in 1..@stages.size {
    (index == result) == (is_led(self, index) and @stages[index].allowance is none)
  }

  @stages.find_where(stage => stage.is_trimmed()) else 0
}

pub fn Chain.has_fixed(self) -> Bool { @stages.any(stage => stage.is_fixed()) }

// Whether a fixed stage uses the same reference as this one.
fn Chain.shares_reference(self, index: Int) -> Bool {
  own = @stages[index].offset() else return false
  @stages.any(stage => stage.is_fixed() and stage.offset()?.shift.sign() == own.shift.sign())
}

// Whether there's a stage at `index` that's in the same group as the one before it.
fn Chain.joins(self, index: Int) -> Bool {
  claim result == (index > 0 and (is_fixed(self, index) or is_led(self, index)))

  stage = @stages.get(index) else return false
  index > 0 and (stage.is_fixed() or index == @lead_size())
}

// The first and the last stage of a trimmed stage's group.
pub fn Chain.first_with(self, index: Int) -> Int {
  if index == @lead_size() { 0 } else { index }
}

pub fn Chain.last_with(self, index: Int) -> Int {
  var last = index
  while @joins(last + 1) { last += 1 }
  last
}

// Whether a trimmed stage is a group by itself.
pub fn Chain.is_alone(self, index: Int) -> Bool { not @joins(index) and not @joins(index + 1) }

// What the targets give together, from a stage's input to its group's output.
pub fn Chain.goal_from(self, index: Int) -> Transfer {
  require 0 <= index < @stages.size
  claim every board: RealBoard {
    if has_goals(self, board) {
      result.holds(board.stages[index].goal, board.scale, mix_on(board))
    }
  }

  target = @stages[index].target()
  later = if @joins(index + 1) { @goal_from(index + 1) } else { unchanged() }
  goal = target.then(later)
  prove every board: RealBoard {
    if has_goals(self, board) {
      goal.holds(board.stages[index].goal, board.scale, mix_on(board))
    }
  } by {
    if has_goals(self, board) { goal_holds(self, board, index, target, later, goal) }
  }

  goal
}

// How a stage ends up on calibrated boards. `input` is its input resistance.
pub data Calibration { input: Range, trims: Trims?, passage: Passage }

// What's known of how the signal gets through a stage. `error` is what an offset trimmer's slip
// adds to its group's output.
pub type Passage =
  | alone(Slips)
  | grouped(Slips, Frozen<Group>, error: Frozen<Shift>)
  | fixed(Frozen<Spread>)

// What a fixed stage does, and what the fixed stages straight after it do.
pub data Spread { own: Transfer, rest: Transfer }

fn rest_from(next: Passage?) -> Transfer {
  if next is some(:fixed(spread)) { spread.own.then(spread.rest) } else { unchanged() }
}

pub fn lead_ohms(lead: [Build]) -> List<Ohms> {
  claim result.size == lead.size and every index, build in lead { result[index] == ohms_of(build) }

  lead.map(build => ohms_of(build))
}

// What the lead makes of the source.
fn Chain.drive(self, lead: [Ohms]) -> Drive {
  claim every board: RealBoard, builds: List<Build> {
    if has_lead(self, builds, lead, board) {
      result.holds(board.stages[lead.size].drive, board.scale, mix_on(board))
    }
  }

  var drive = Drive(@source.range())
  prove every board: RealBoard, builds: List<Build> {
    if has_lead(self, builds, lead, board) {
      @source.range().holds_scaled(board.source, board.scale) and board.has_drive(self, 0)
    }
  }

  for index, ohms in lead {
    invariant every board: RealBoard, builds: List<Build> {
      if has_lead(self, builds, lead, board) {
        drive.holds(board.stages[index].drive, board.scale, mix_on(board))
      }
    }

    next = drive.through(@stages[index], ohms)
    prove every board: RealBoard, builds: List<Build> {
      if has_lead(self, builds, lead, board) {
        next.holds(board.stages[index + 1].drive, board.scale, mix_on(board))
      }
    } by {
      if has_lead(self, builds, lead, board) {
        prove is_led(self, index + 1)
          and board.has_drive(self, index + 1)
          and board.has_own(self, index)
        drive_goes_through(
          drive,
          @stages[index],
          builds[index],
          next,
          board.stages[index],
          board.socket(self, index),
          board.stages[index + 1].drive,
        )
      }
    }

    drive = next
  }

  drive
}

// A stage's surroundings, with what a trimmed one has to make up for. `lead` has the stages before
// it in its group.
pub fn Chain.setting_of(self, index: Int, lead: [Ohms], next: Calibration?) -> Surroundings {
  stage = @stages[index]
  around = @surroundings(index, next?.input)
  if stage.is_fixed() or @is_alone(index) { return around }

  group = @group_at(index, lead, around.source, next)
  Surroundings { source: group.lead.ohms, load: around.load, aims: stage.aims_in(group) }
}

fn Chain.group_at(self, index: Int, lead: [Ohms], source: Range, next: Calibration?) -> Group {
  Group {
    goal: @goal_from(@first_with(index)),
    lead: if index == @lead_size() { @drive(lead) } else { Drive(source) },
    rest: rest_from(next?.passage),
    shares_reference: @shares_reference(index),
  }
}

// Returns none unless a trimmed stage reaches its aims, or a fixed one is within its allowance.
pub fn Chain.calibrate_stage(
  self,
  index: Int,
  build: Build,
  around: Surroundings,
  next: Calibration?,
) -> Calibration? {
  stage = @stages[index]
  if stage.is_fixed() {
    input = try fixed.checked_input(stage, build, around)
    spread = Spread {
      own: fixed.transfer(stage, ohms_of(build), around),
      rest: rest_from(next?.passage),
    }

    return Calibration { input, trims: none, passage: :fixed(Frozen.of(spread)) }
  }

  trims = try stage.calibrate(build, around, @precision)
  passage = @trimmed_passage(index, build.anchor.range(), trims.slips(), around, next)
  Calibration { input: trims.gain.input, trims, passage }
}

// A lone stage that shares a reference counts as a group, whose slip is known at each corner.
fn Chain.trimmed_passage(
  self,
  index: Int,
  anchor: Range,
  slips: Slips,
  around: Surroundings,
  next: Calibration?,
) -> Passage {
  claim if around.aims is none and not @has_fixed() { result == :alone(slips) }
  claim match result {
    :alone(own) => own == slips and around.aims is none
    :grouped(own, group, error) => own == slips
      and group.offset_error(@stages[index], anchor, slips) returns _
      and error.value == group.offset_error(@stages[index], anchor, slips)
      and if around.aims is some(aims) {
        group == aims.group
      } else {
        @group_at(index, [], around.source, next) returns _
          and group.value == @group_at(index, [], around.source, next)
      }
    :fixed(_) => false
  }

  if around.aims is none and not @shares_reference(index) { return :alone(slips) }

  group = around.aims?.group else Frozen.of(@group_at(index, [], around.source, next))
  :grouped(slips, group, Frozen.of(group.offset_error(@stages[index], anchor, slips)))
}

pub fn Chain.calibrate_at(
  self,
  index: Int,
  lead: [Ohms],
  build: Build,
  next: Calibration?,
) -> Calibration? {
  @calibrate_stage(index, build, @setting_of(index, lead, next), next)
}

// Whether the lead is within its allowances and impedances, if the trimmed stage has this input.
pub fn Chain.lead_bears(self, lead: [Build], input: Range) -> Bool {
  claim every inputs: List<Range> {
    if @has_lead_inputs(lead, inputs) and is_load_in(input, inputs[lead.size]) { result }
  }

  var load = input
  for index, build in reverse lead {
    invariant every inputs: List<Range> {
      if @has_lead_inputs(lead, inputs) and is_load_in(input, inputs[lead.size]) {
        is_load_in(load, inputs[index])
      }
    }

    around = @surroundings(index, load)
    checked = fixed.checked_input(@stages[index], build, around)
    prove every inputs: List<Range> {
      if @has_lead_inputs(lead, inputs) and is_load_in(load, inputs[index + 1]) {
        checked is some(own) and is_load_in(own, inputs[index])
      }
    } by {
      narrower_load_passes(
        @stages[index],
        build,
        around.source,
        inputs[index + 1],
        load,
        inputs[index],
      )
    }

    load = checked else return false
  }

  true
}

// Each stage of the lead passes under the input of the next. The last input is the trimmed stage's.
pub spec fn Chain.has_lead_inputs(self, lead: [Build], inputs: [Range]) -> Bool {
  lead.size < @stages.size and inputs.size == lead.size + 1 and every index, build in lead {
    fixed.checked_input(@stages[index], build, @surroundings(index, inputs[index + 1]))
      == inputs[index]
  }
}

// Whether the stage after a lead stage might have this input. `next` is as for `load_bounds`.
pub spec fn Chain.may_load(self, index: Int, next: Build?, load: Range) -> Bool {
  stage = @stages.get(index + 1) else return false
  load.low > 0
    and if next is some(build) {
      build.gain.network.range().low <= load.low
        and load.high
          <= build.gain.network.range().high
            + if stage.kind is :divider { build.anchor.range().high } else { 0 }
    } else if stage.impedance is some(wanted) {
      wanted.low <= load.low and load.high <= wanted.high
    } else {
      true
    }
}

// What the input of the stage after a lead stage is sure to be within, before the trimmed stage is
// built. `next` is that stage's build, unless it's the trimmed one.
pub fn Chain.load_bounds(self, index: Int, next: Build?) -> Range? {
  claim every load: Range {
    if result is some(bounds) and @may_load(index, next, load) {
      0 < bounds.low <= load.low and load.high <= bounds.high
    }
  }

  stage = @stages[index + 1]
  build = next else return stage.impedance.map(wanted => Range {
    low: max(wanted.low, 1),
    high: max(wanted.high, 1),
  })

  Range { low: build.gain.network.range().low, high: fixed.input_of(stage, build, none).high }
}

// Calibrates the last stage first, since its setting changes the load on the one before.
pub fn Chain.calibrate(self, builds: [Build]) -> List<Calibration>? {
  require builds.size == @stages.size
  claim if result is some(calibrations) { @is_calibrated(builds, calibrations) }
  claim every known: List<Calibration> {
    if @is_calibrated(builds, known) { result is some(found) and identical(found, known) }
  }

  var calibrations = List<Calibration>()
  for index in reverse 0..@stages.size {
    invariant every done in 0..calibrations.size {
      @calibrates_to(index + done, builds, calibrations[done], calibrations.get(done + 1))
    }

    invariant every known: List<Calibration> {
      if @is_calibrated(builds, known) { identical(calibrations[..], known[index..]) }
    }

    lead = lead_ohms(builds[@first_with(index)..index])
    calibration = try @calibrate_at(index, lead, builds[index], calibrations.first())
    calibrations.insert(0, calibration)
  }

  calibrations
}

// Every stage calibrates under the load of the one after it.
pub spec fn Chain.is_calibrated(self, builds: [Build], calibrations: [Calibration]) -> Bool {
  builds.size == @stages.size
    and calibrations.size == @stages.size
    and every index in 0..@stages.size {
      @calibrates_to(index, builds, calibrations[index], calibrations.get(index + 1))
    }
}

pub spec fn Chain.calibrates_to(
  self,
  index: Int,
  builds: [Build],
  own: Calibration,
  next: Calibration?,
) -> Bool {
  0 <= index < @stages.size == builds.size
    and @calibrate_at(index, lead_ohms(builds[@first_with(index)..index]), builds[index], next)
      is some(found)
    and identical(found, own)
}

const unity = Gain { top: 1, bottom: 1 }

fn output_of(stage: Stage, input: Band, slips: Slips) -> Band {
  claim result.exact() == exact_output(stage, input.exact(), slips)
  claim is_output_of(result, stage, input, slips) by {
    prove every x: Exact, gain: Exact, offset: Exact, place: Place {
      if input.has(x, place) and admits(slips.gain, gain) and admits(slips.offset, offset) {
        result.has(x.times(slipped_gain(stage, gain)).plus(slipped_shift(stage, offset)), place)
      }
    } by {
      spec size = x.times(frac(stage.gain.top, stage.gain.bottom).times(gain))
      spec made = x.times(slipped_gain(stage, gain))
      prove made == if stage.kind is :divider { size } else { size.negated() }
      if stage.offset() is some(own) {
        band.level_has(Band(own.shift, own.shift), own.shift, place)
      }
    }
  }

  signal = input.times(stage.gain, slips.gain)
  match stage.kind {
    :divider => signal
    :amplifier(none) => signal.negated()
    :amplifier(some(offset)) =>
      signal.negated().plus(Band(offset.shift, offset.shift).times(unity, slips.offset))
  }
}

fn outputs_of(stage: Stage, input: Signal, slips: Slips) -> Signal {
  claim if input.bands.values is [band] {
    result.bands.values is [output] and output.exact() == exact_output(stage, band.exact(), slips)
  }

  claim every corner: Corner {
    is_output_of(result.bands.at(corner), stage, input.bands.at(corner), slips)
  }

  Signal { bands: input.bands.map(band => output_of(stage, band, slips)) }
}

// A stage's output, and its group's if it has a trimmed stage and fixed ones.
data Flow { output: Signal, group: Outflow? = none }

fn flow_before(take outflow: Outflow, rest: Transfer) -> Flow {
  Flow { output: outflow.before(rest), group: outflow }
}

// `flows` has the chain's input, and then the stages before this one.
fn Chain.flow_through(self, index: Int, passage: Passage, flows: [Flow]) -> Flow {
  claim if passage is :alone(slips) and flows[index].output.bands.values is [input] {
    result.output.bands.values is [band]
      and band.exact() == exact_output(@stages[index], input.exact(), slips)
  }

  stage = @stages[index]
  match passage {
    :alone(slips) => Flow { output: outputs_of(stage, flows[index].output, slips) }
    :grouped(slips, group, error) => {
      flow_before(
        group.outflow(stage, flows[@first_with(index)].output, slips.gain, error),
        group.rest,
      )
    }
    :fixed(spread) => {
      earlier = flows[index].group else return Flow {
        output: flows[index].output.scaled(spread.own.gain).shifted(spread.own.shift),
      }

      flow_before(earlier.past(spread.own, spread.rest), spread.rest)
    }
  }
}

// The chain's input, and then each stage's output.
fn Chain.voltages(self, passages: [Passage]) -> List<Flow> {
  require passages.size == @stages.size
  claim result.size == @stages.size + 1
  claim if are_alone(passages) {
    every count, flow in result {
      flow.output.bands.values is [band] and band.exact() == @band_after(slips_of(passages), count)
    }
  }

  claim every board: RealBoard, note: Note {
    if @passes_through(passages, board, note) { @flows_hold(result, board, note) }
  }

  var flows: List<Flow> = [Flow { output: Signal(Band(@input.low, @input.high)) }]
  prove every board: RealBoard, note: Note {
    if @passes_through(passages, board, note) { @flows_hold(flows, board, note) }
  } by {
    if @passes_through(passages, board, note) {
      has_is_holds(
        Band(@input.low, @input.high),
        note.real[0].total(),
        @place_of(note.real[0].total(), board.scale),
      )
    }
  }

  for index, passage in passages {
    // Each flow so far holds the real voltage.
    invariant every board: RealBoard, note: Note {
      if @passes_through(passages, board, note) { @flows_hold(flows, board, note) }
    }

    flow = @flow_through(index, passage, flows)
    prove every board: RealBoard, note: Note {
      if @passes_through(passages, board, note) { @flow_holds(flow, index + 1, board, note) }
    } by {
      if @passes_through(passages, board, note) {
        next_flow_holds(self, index, passage, flows, flow, board, note)
      }
    }

    flows.push(flow)
  }

  flows
}

fn passages_of(calibrations: [Calibration]) -> List<Passage> {
  calibrations.map(calibration => calibration.passage)
}

fn Chain.on_target(self) -> List<Passage> {
  claim result.size == @stages.size and are_alone(result) and slips_of(result) == @no_slips()

  List.filled(@stages.size, Passage.alone(Slips {}))
}

fn Chain.swings_with(self, passages: [Passage]) -> List<Swing> {
  require passages.size == @stages.size
  claim result.size == @stages.size
  claim if are_alone(passages) { @has_swings(slips_of(passages), result) }
  claim every board: RealBoard, note: Note {
    if @passes_through(passages, board, note) { swings_hold(result, board, note) }
  }

  flows = @voltages(passages)
  var swings = List<Swing>()
  for index in 0..@stages.size {
    invariant swings.size == index
    invariant if are_alone(passages) {
      every at, swing in swings { @band_after(slips_of(passages), at + 1).has_swing(swing) }
    }

    band = flows[index + 1].output.hull()
    swing = band.swing()
    prove every board: RealBoard, note: Note {
      if @passes_through(passages, board, note) {
        swing.holds(note.real[index + 1].total(), board.scale)
      }
    } by {
      spec place = @place_of(note.real[0].total(), board.scale)
      prove @flow_holds(flows[index + 1], index + 1, board, note)
      has_is_holds(band, note.real[index + 1].total(), place)
      swing_holds(band.exact(), swing, note.real[index + 1].total(), place)
    }

    swings.push(swing)
  }

  swings
}

// How far each stage's output goes, over all calibrated boards.
pub fn Chain.swings(self, calibrations: [Calibration]) -> List<Swing> {
  @swings_with(passages_of(calibrations))
}

// The same, if every gain and offset is exactly on target.
pub fn Chain.ideal_swings(self) -> List<Swing> {
  claim @has_swings(@no_slips(), result)

  @swings_with(@on_target())
}

// What the allowances alone say of each stage, with every trimmer exactly on target.
fn Chain.allowed_passages(self) -> List<Passage> {
  var lead = unchanged(), passages = List<Passage>()
  for stage in @stages[..@lead_size()] { lead = lead.then(fixed.allowed_transfer(stage)) }
  for index, stage in reverse @stages {
    rest = rest_from(passages.first())
    if stage.is_fixed() {
      passages.insert(0, :fixed(Frozen.of(Spread { own: fixed.allowed_transfer(stage), rest })))
      continue
    }

    var drive = Drive(exactly(0))
    if index == @lead_size() { drive.shift = lead.shift.times(lead.gain.inverse()) }
    group = Group {
      goal: @goal_from(@first_with(index)),
      lead: drive,
      rest,
      shares_reference: @shares_reference(index),
    }

    passages.insert(0, :grouped(Slips {}, Frozen.of(group), Frozen.of(no_shift())))
  }

  passages
}

// How far each stage's output has to go, whatever it's built from. Fixed stages may use their
// allowances to keep an output short of its target.
pub fn Chain.least_swings(self) -> List<Swing> {
  if not @has_fixed() { return @ideal_swings() }
  @voltages(@allowed_passages())[1..].map(flow => flow.output.hull().least_swing())
}

// Returns the first amplifier that reaches a supply limit.
pub fn Chain.first_clipped(self, swings: [Swing]) -> Int? {
  require swings.size == @stages.size
  claim (result is none) == @surrounds(swings)

  for index, stage in @stages {
    swing = swings[index]
    is_clear = swing.low.compare(@limits.low) > 0 and swing.high.compare(@limits.high) < 0
    if stage.kind is :amplifier(_) and not is_clear { return index }
  }

  none
}

// No amplifier's bounds touch a limit, with the trimmers slipped.
pub spec fn Chain.is_clear(self, calibrations: [Calibration]) -> Bool {
  @clear_swings(calibrations) is not none
}

// Returns none if an amplifier may clip.
pub fn Chain.clear_swings(self, calibrations: [Calibration]) -> List<Swing>? {
  swings = @swings(calibrations)
  if @first_clipped(swings) is none { swings } else { none }
}

// Returns the first amplifier that clips whatever the chain is built from.
pub fn Chain.bound_to_clip(self) -> Int? { @first_clipped(@least_swings()) }

pub spec fn Chain.surrounds(self, swings: [Swing]) -> Bool {
  swings.size == @stages.size
    and every index, stage in @stages { stage.kind is :divider or @limits.surround(swings[index]) }
}

pub fn Chain.clips(self, calibrations: [Calibration]) -> Bool {
  claim result == not @is_clear(calibrations)

  @clear_swings(calibrations) is none
}

pub spec fn Microvolts.surround(self, swing: Swing) -> Bool {
  @low * swing.low.bottom.value() < swing.low.top.value()
    and swing.high.top.value() < @high * swing.high.bottom.value()
}

// The size of an octave after the first `count` stages, in microvolts.
pub fn Chain.octave_after(self, count: Int) -> Fraction {
  claim result.top.value() == @octave_top(count) and result.bottom.value() == @octave_bottom(count)

  var top = Integer.from_int(@octave), bottom = Integer.from_int(1)
  for stage in @stages[..count] {
    top = top.mul_int(stage.gain.top)
    bottom = bottom.mul_int(stage.gain.bottom)
  }

  Fraction { top, bottom }
}

// The furthest that the output is from its target, for any input on any calibrated board.
pub fn Chain.worst_cents(self, calibrations: [Calibration]) -> Fraction {
  claim every builds: List<Build>, board: RealBoard, note: Note {
    if @is_calibrated(builds, calibrations) and board.plays(self, builds, note) {
      note.is_in_tune(result)
    }
  }

  claim if are_alone(passages_of(calibrations)) {
    @errs_by(slips_of(passages_of(calibrations)), result)
  }

  flows = @voltages(passages_of(calibrations))
  last = @stages.size
  output = flows[last].output.hull()
  cents = @cents_off(output)
  prove every builds: List<Build>, board: RealBoard, note: Note {
    if @is_calibrated(builds, calibrations) and board.plays(self, builds, note) {
      note.is_in_tune(cents)
    }
  } by {
    if @is_calibrated(builds, calibrations) and board.plays(self, builds, note) {
      board_follows(self, builds, calibrations, board, note)
      prove @flow_holds(flows[last], last, board, note)
      has_is_holds(output, note.real[last].total(), @place_of(note.real[0].total(), board.scale))
      note_is_in_tune(self, builds, output.exact(), cents, board, note)
    }
  }

  cents
}

// The same for a chain with no fixed stage, if its trimmers had these slips.
pub fn Chain.cents_with(self, slips: [Slips]) -> Fraction {
  claim @errs_by(slips, result)

  passages = slips.map(own => Passage.alone(own))
  prove are_alone(passages) and slips_of(passages) == slips
  @cents_off(@voltages(passages)[@stages.size].output.hull())
}

fn Chain.cents_off(self, output: Band) -> Fraction {
  claim @has_error(output.exact(), result)

  last = @stages.size
  target = @voltages(@on_target())[last].output.hull()
  error = output.plus(target.negated()).reach()
  octave = @octave_after(last)
  Fraction {
    top: error.top.mul(octave.bottom).mul_int(cents_per_octave),
    bottom: error.bottom.mul(octave.top),
  }
}

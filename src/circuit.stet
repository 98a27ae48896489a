// A real board, as the claims see it. This is Ohm's law with the divisions multiplied out. It uses
// the program's types but none of its functions, and none of it is ever run.
//
// A real value needn't be a whole micro-ohm or microvolt. So each board has a `scale`, and counts
// in units of 1/scale of one. Any fractions have a common denominator, and the claims hold for
// every scale, so they cover a board with any fractional values.
import ./chain { Chain }
import ./fraction { Fraction }
import ./parts { Arm, Network }
import ./stage { Build, Offset, Stage }
import ./tolerance { Rated }

// One or two resistors, and the resistance that they make together.
pub spec data RealNetwork { a: Int, b: Int, ohms: Int }

// `aim` is how much of the track would be exactly on target, and `wiper` is how much the builder
// left in the circuit.
pub spec data RealArm { network: RealNetwork, track: Int, aim: Int, wiper: Int }

// What some stages do to a voltage: they multiply it by `gain`, which is also in units of 1/scale,
// and add `shift`.
pub spec data RealTransfer { gain: Int, shift: Int }

pub spec fn RealTransfer.is_made_of(
  self,
  first: RealTransfer,
  second: RealTransfer,
  scale: Int,
) -> Bool {
  @gain * scale == first.gain * second.gain
    and (@shift - second.shift) * scale == first.shift * second.gain
}

// A stage's driver, by Thevenin's theorem. With the stage unplugged, it gives `gain` times the sum
// of the group's input and `shift`, and it has `ohms` in series.
pub spec data RealDrive { gain: Int, shift: Int, ohms: Int }

// `leg` is the resistance from the end of the gain arm to ground. `offset` and `reference` mean
// nothing in a stage that has no offset. The fields after those follow from the board's parts.
pub spec data RealStage {
  anchor: RealNetwork,
  gain: RealArm,
  leg: Int,
  offset: RealArm,
  reference: Int,
  drive: RealDrive,
  // What the stage does if it's fixed, and has to do for its group if it's trimmed.
  own: RealTransfer,
  // What a trimmed stage makes of the offset that comes in with its signal.
  passed: Int,
  // What the fixed stages straight after it do.
  rest: RealTransfer,
  // What the targets give together, from its input to its group's output.
  goal: RealTransfer,
}

// The size of a reference, as it's marked and as it is.
pub spec data RealReference { rated: Rated, volts: Int }

// A board has one reference of each sign, which all of its stages share.
pub spec data RealReferences { negative: RealReference, positive: RealReference }

// Whether the offset is made from one of these, whose size is `volts`.
pub spec fn RealReferences.feed(self, offset: Offset, volts: Int, scale: Int) -> Bool {
  own = if offset.shift > 0 { @negative } else { @positive }
  own.rated == offset.reference and own.volts == volts and is_in_tolerance(volts, own.rated, scale)
}

pub spec data RealBoard {
  scale: Int,
  source: Int,
  references: RealReferences,
  stages: List<RealStage>,
  load: Int,
}

// What the rest of the board is to one stage.
pub spec data Socket { scale: Int, source: Int, load: Int?, references: RealReferences }

pub spec fn is_in_tolerance(value: Int, rated: Rated, scale: Int) -> Bool {
  rated.nominal * (1_000_000 - rated.tolerance) * scale
    <= value * 1_000_000
    <= rated.nominal * (1_000_000 + rated.tolerance) * scale
}

pub spec fn is_parallel(together: Int, a: Int, b: Int) -> Bool { together * (a + b) == a * b }

pub spec fn RealNetwork.is_soldered(self, network: Network, scale: Int) -> Bool {
  match network {
    :single(a) => is_in_tolerance(@a, a, scale) and @ohms == @a
    :series(a, b) =>
      is_in_tolerance(@a, a, scale) and is_in_tolerance(@b, b, scale) and @ohms == @a + @b
    :parallel(a, b) =>
      is_in_tolerance(@a, a, scale) and is_in_tolerance(@b, b, scale) and is_parallel(@ohms, @a, @b)
  }
}

pub spec fn RealArm.is_soldered(self, arm: Arm, scale: Int) -> Bool {
  @network.is_soldered(arm.network, scale)
    and if arm.trimmer is some(trimmer) {
      is_in_tolerance(@track, trimmer.track, scale)
    } else {
      @wiper == 0
    }
}

pub spec fn RealArm.ohms(self) -> Int { @network.ohms + @wiper }

// The screw is no more than `precision` degrees from its aim.
pub spec fn RealArm.is_near_aim(self, arm: Arm, precision: Int) -> Bool {
  arm.trimmer is some(trimmer) and (@wiper - @aim).abs() * trimmer.travel <= @track * precision
}

// An amplifier holds its inverting input at ground. A divider's anchor has the load across it.
pub spec fn RealStage.has_leg(self, stage: Stage, socket: Socket) -> Bool {
  if stage.kind is not :divider { return @leg == 0 }
  if socket.load is some(load) {
    is_parallel(@leg, @anchor.ohms, load)
  } else {
    @leg == @anchor.ohms
  }
}

pub spec fn RealStage.is_soldered(self, stage: Stage, build: Build, socket: Socket) -> Bool {
  @anchor.is_soldered(build.anchor, socket.scale)
    and @gain.is_soldered(build.gain, socket.scale)
    and @has_leg(stage, socket)
    and if (stage.kind, build.offset) is (:amplifier(some(offset)), some(arm)) {
      @offset.is_soldered(arm, socket.scale)
        and socket.references.feed(offset, @reference, socket.scale)
    }
}

pub spec fn RealStage.input_ohms(self) -> Int { @gain.ohms() + @leg }

// The size of the gain is `across_output` over `path`, which are the resistances that the input's
// current makes the output across, and flows through.
pub spec fn RealStage.across_output(self, stage: Stage) -> Int {
  if stage.kind is :divider { @leg } else { @anchor.ohms }
}

pub spec fn RealStage.path(self, socket: Socket, wiper: Int) -> Int {
  socket.source + @gain.network.ohms + wiper + @leg
}

// The same from the drive, whose voltage doesn't move with the trimmer.
pub spec fn RealStage.driven_path(self, wiper: Int) -> Int {
  @drive.ohms + @gain.network.ohms + wiper + @leg
}

// Has the sign of the gain's size less what it has to be, with the trimmer set to `wiper`.
pub spec fn RealStage.gain_surplus(self, stage: Stage, socket: Socket, wiper: Int) -> Int {
  @across_output(stage) * socket.scale - @driven_path(wiper) * (polarity(stage) * @own.gain)
}

// Likewise for the offset, which is the reference times the anchor over the arm.
pub spec fn RealStage.offset_surplus(self, offset: Offset, wiper: Int) -> Int {
  @anchor.ohms * @reference - (@offset.network.ohms + wiper) * (offset.shift.sign() * @own.shift)
}

// Each trimmer gives at least its target at one end of its track, and at most that at the other. If
// an offset comes in with the signal, the gain has to be set first.
pub spec fn RealStage.can_be_set(
  self,
  stage: Stage,
  build: Build,
  socket: Socket,
  precision: Int,
) -> Bool {
  @gain_surplus(stage, socket, 0) >= 0
    and @gain_surplus(stage, socket, @gain.track) <= 0
    and if stage.kind is :amplifier(some(offset)) {
      build.offset is not none
        and if @drive.shift == 0 or @has_gain_set(stage, build, socket, precision) {
          @offset_surplus(offset, 0) >= 0 and @offset_surplus(offset, @offset.track) <= 0
        }
    }
}

pub spec fn RealStage.has_gain_set(
  self,
  stage: Stage,
  build: Build,
  socket: Socket,
  precision: Int,
) -> Bool {
  @gain_surplus(stage, socket, @gain.aim) == 0 and @gain.is_near_aim(build.gain, precision)
}

// Each trimmer was aimed at its target, and left near there.
pub spec fn RealStage.is_set(
  self,
  stage: Stage,
  build: Build,
  socket: Socket,
  precision: Int,
) -> Bool {
  @has_gain_set(stage, build, socket, precision)
    and if (stage.kind, build.offset) is (:amplifier(some(offset)), some(arm)) {
      @offset_surplus(offset, @offset.aim) == 0 and @offset.is_near_aim(arm, precision)
    }
}

// A fixed stage does what its resistors make it, under its load.
pub spec fn RealStage.does_its_own(self, stage: Stage, socket: Socket) -> Bool {
  @turns(stage, socket, socket.scale, Voltage { signal: @own.gain, shift: @own.shift })
}

// A trimmed stage has to bring its group to `goal`. For the offset, that's with the gain wherever
// it was left.
pub spec fn RealStage.makes_up(self, stage: Stage, goal: RealTransfer, scale: Int) -> Bool {
  @drive.gain * @own.gain * @rest.gain == goal.gain * scale * scale
    and (@passed + @own.shift) * @rest.gain == (goal.shift - @rest.shift) * scale
    and if @drive.shift == 0 {
      @passed == 0
    } else {
      @passed * @driven_path(@gain.wiper) * scale
        == @drive.gain * @drive.shift * polarity(stage) * @across_output(stage)
    }
}

// What a fixed stage hands on of its drive.
pub spec fn RealStage.drives(self, stage: Stage, next: RealDrive, scale: Int) -> Bool {
  feed = @drive.ohms + @gain.ohms()
  next.gain * (next.shift - @drive.shift) == @own.shift * scale
    and if stage.kind is :divider {
      next.gain * (feed + @anchor.ohms) == @drive.gain * @anchor.ohms
        and is_parallel(next.ohms, feed, @anchor.ohms)
    } else {
      next.gain * feed == -@drive.gain * @anchor.ohms and next.ohms == 0
    }
}

pub spec fn RealTransfer.is_target_then(self, stage: Stage, later: RealTransfer) -> Bool {
  shift = if stage.kind is :amplifier(some(offset)) { offset.shift } else { 0 }
  @gain * stage.gain.bottom == polarity(stage) * stage.gain.top * later.gain
    and @shift == shift * later.gain + later.shift
}

// Every stage before this one is fixed, so they're all in its group.
pub spec fn is_led(chain: Chain, index: Int) -> Bool {
  0 < index < chain.stages.size
    and every earlier in 0..index { chain.stages[earlier].allowance is not none }
}

pub spec fn is_fixed(chain: Chain, index: Int) -> Bool {
  0 <= index < chain.stages.size and chain.stages[index].allowance is not none
}

// Where a trimmed stage's group begins.
pub spec fn group_start(chain: Chain, index: Int) -> Int {
  if is_led(chain, index) { 0 } else { index }
}

pub spec fn RealBoard.has_drive(self, chain: Chain, index: Int) -> Bool {
  0 <= index < @stages.size == chain.stages.size
    and if is_led(chain, index) {
      @stages[index - 1].drives(chain.stages[index - 1], @stages[index].drive, @scale)
    } else {
      @stages[index].drive
        == RealDrive { gain: @scale, shift: 0, ohms: @socket(chain, index).source }
    }
}

pub spec fn RealBoard.has_rest(self, chain: Chain, index: Int) -> Bool {
  0 <= index < @stages.size == chain.stages.size
    and if is_fixed(chain, index + 1) {
      @stages[index].rest.is_made_of(@stages[index + 1].own, @stages[index + 1].rest, @scale)
    } else {
      @stages[index].rest == RealTransfer { gain: @scale, shift: 0 }
    }
}

pub spec fn RealBoard.has_goal(self, chain: Chain, index: Int) -> Bool {
  if not (0 <= index < @stages.size == chain.stages.size) { return false }
  goes_on = is_fixed(chain, index + 1) or is_led(chain, index + 1)
  later = if goes_on { @stages[index + 1].goal } else { RealTransfer { gain: @scale, shift: 0 } }
  @stages[index].goal.is_target_then(chain.stages[index], later)
}

pub spec fn RealBoard.has_own(self, chain: Chain, index: Int) -> Bool {
  0 <= index < @stages.size == chain.stages.size
    and if is_fixed(chain, index) {
      @stages[index].does_its_own(chain.stages[index], @socket(chain, index))
    } else {
      @stages[index].makes_up(chain.stages[index], @stages[group_start(chain, index)].goal, @scale)
    }
}

// Each stage drives the next one's input, and the last drives the chain's load. Only the first has
// a source, since a later one's gain is measured from its own input.
pub spec fn RealBoard.socket(self, chain: Chain, index: Int) -> Socket {
  load: Int? = if @stages.get(index + 1) is some(next) {
    next.input_ohms()
  } else if chain.load is not none {
    @load
  } else {
    none
  }

  Socket {
    scale: @scale,
    source: if index == 0 { @source } else { 0 },
    load,
    references: @references,
  }
}

// The board has these builds, with each part anywhere in its tolerance.
pub spec fn RealBoard.is_soldered(self, chain: Chain, builds: [Build]) -> Bool {
  @scale > 0
    and @stages.size == chain.stages.size
    and builds.size == chain.stages.size
    and is_in_tolerance(@source, chain.source, @scale)
    and (if chain.load is some(load) { is_in_tolerance(@load, load, @scale) })
    and every index, real in @stages {
      real.is_soldered(chain.stages[index], builds[index], @socket(chain, index))
        and @has_drive(chain, index)
        and @has_rest(chain, index)
        and @has_goal(chain, index)
        and @has_own(chain, index)
    }
}

// The builder works backward, and has set the stages from `first` on.
pub spec fn RealBoard.is_set_from(self, chain: Chain, builds: [Build], first: Int) -> Bool {
  @is_soldered(chain, builds) and every index, real in @stages {
    if index >= first and not is_fixed(chain, index) {
      real.is_set(chain.stages[index], builds[index], @socket(chain, index), chain.precision)
    }
  }
}

// Rule 2: once the stages after it have been set, each trimmed stage can be.
pub spec fn RealBoard.can_be_calibrated(self, chain: Chain, builds: [Build]) -> Bool {
  every index, real in @stages {
    if @is_set_from(chain, builds, index + 1) and not is_fixed(chain, index) {
      real.can_be_set(chain.stages[index], builds[index], @socket(chain, index), chain.precision)
    }
  }
}

// A stage's output, as the part that's due to its input and the part that's due to its reference.
pub spec data Voltage { signal: Int, shift: Int }

pub spec fn Voltage.total(self) -> Int { @signal + @shift }

// One input that's played on a board. Each list has the chain's input and then each stage's output:
// what it is, what it should be, and how large an octave is there.
pub spec data Note { real: List<Voltage>, target: List<Voltage>, octave: List<Int> }

pub spec fn polarity(stage: Stage) -> Int {
  if stage.kind is :divider { 1 } else { -1 }
}

pub spec fn RealStage.turns(
  self,
  stage: Stage,
  socket: Socket,
  input: Int,
  output: Voltage,
) -> Bool {
  output.signal * @path(socket, @gain.wiper) == polarity(stage) * input * @across_output(stage)
    and if stage.kind is :amplifier(some(offset)) {
      output.shift * @offset.ohms() == offset.shift.sign() * @reference * @anchor.ohms
    } else {
      output.shift == 0
    }
}

pub spec fn should_turn(stage: Stage, scale: Int, input: Int, output: Voltage) -> Bool {
  output.signal * stage.gain.bottom == polarity(stage) * input * stage.gain.top
    and output.shift
      == if stage.kind is :amplifier(some(offset)) { offset.shift * scale } else { 0 }
}

// The board is calibrated, and the note is what it does with some input in the chain's range.
pub spec fn RealBoard.plays(self, chain: Chain, builds: [Build], note: Note) -> Bool {
  @is_set_from(chain, builds, 0)
    and note.real.size == @stages.size + 1
    and note.target.size == @stages.size + 1
    and note.octave.size == @stages.size + 1
    and chain.input.low * @scale <= note.real[0].total() <= chain.input.high * @scale
    and note.target[0] == note.real[0]
    and note.octave[0] == chain.octave * @scale
    and every index, stage in chain.stages {
      @stages[index].turns(
        stage,
        @socket(chain, index),
        note.real[index].total(),
        note.real[index + 1],
      )
        and should_turn(stage, @scale, note.target[index].total(), note.target[index + 1])
        and note.octave[index + 1] * stage.gain.bottom == note.octave[index] * stage.gain.top
    }
}

// Rule 3: no amplifier touches a limit.
pub spec fn Note.is_unclipped(self, chain: Chain, scale: Int) -> Bool {
  @real.size == chain.stages.size + 1 and every index, stage in chain.stages {
    stage.kind is :divider
      or chain.limits.low * scale < @real[index + 1].total() < chain.limits.high * scale
  }
}

// Rule 4: the last output is within `cents` of its target, and an octave is 1,200 cents.
pub spec fn Note.is_in_tune(self, cents: Fraction) -> Bool {
  (some(real), some(target), some(octave)) =
    (@real.last(), @target.last(), @octave.last()) else return false
  octave > 0
    and (real.total() - target.total()).abs() * 1200 * cents.bottom.value()
      <= cents.top.value() * octave
}

// The same, for an accuracy in hundredths of a cent.
pub spec fn Note.is_within(self, hundredths: Int) -> Bool {
  (some(real), some(target), some(octave)) =
    (@real.last(), @target.last(), @octave.last()) else return false
  octave > 0 and (real.total() - target.total()).abs() * 120_000 <= hundredths * octave
}

// Rule 6: each stage's input resistance is in the range that was asked for.
pub spec fn RealBoard.keeps_impedances(self, chain: Chain) -> Bool {
  @stages.size == chain.stages.size and every index, stage in chain.stages {
    if stage.impedance is some(wanted) {
      wanted.low * @scale <= @stages[index].input_ohms() <= wanted.high * @scale
    }
  }
}

// `top / bottom` is within `allowance` parts per million of `target`.
pub spec fn is_near(top: Int, bottom: Int, target: Int, allowance: Int) -> Bool {
  bottom > 0
    and target * (1_000_000 - allowance) * bottom
      <= top * 1_000_000
      <= target * (1_000_000 + allowance) * bottom
}

// A fixed stage has no trimmer, and its gain and any offset are near their targets.
pub spec fn RealStage.keeps_allowance(self, stage: Stage, socket: Socket) -> Bool {
  allowance = stage.allowance else return true
  gain = stage.gain
  @gain.wiper == 0
    and is_near(@across_output(stage) * gain.bottom, @path(socket, 0), gain.top, allowance)
    and if stage.kind is :amplifier(some(offset)) {
      @offset.wiper == 0
        and is_near(
          @anchor.ohms * @reference,
          @offset.ohms() * socket.scale,
          offset.shift.abs(),
          allowance,
        )
    }
}

// Rule 7: each fixed stage is within its allowance, under its real load.
pub spec fn RealBoard.keeps_allowances(self, chain: Chain) -> Bool {
  @stages.size == chain.stages.size and every index, real in @stages {
    real.keeps_allowance(chain.stages[index], @socket(chain, index))
  }
}

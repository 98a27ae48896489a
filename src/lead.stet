// The lead is the fixed stages before the first trimmed one. That stage makes up for them and also
// loads them, so neither can be checked without the other.
part of chain

pub fn lead_ohms(lead: [Build]) -> List<Ohms> {
  claim result.size == lead.size and every index, build in lead { result[index] == ohms_of(build) }

  lead.map(build => ohms_of(build))
}

// What the lead makes of the source.
fn Chain.drive(self, lead: [Ohms]) -> Drive {
  claim every board: RealBoard, builds: List<Build> {
    if has_lead(self, builds, lead, board) {
      result.holds(board.stages[lead.size].drive, board.scale, mix_on(board))
    }
  }

  var drive = Drive(@source.range())
  prove every board: RealBoard, builds: List<Build> {
    if has_lead(self, builds, lead, board) {
      @source.range().holds_scaled(board.source, board.scale) and board.has_drive(self, 0)
    }
  }

  for index, ohms in lead {
    invariant every board: RealBoard, builds: List<Build> {
      if has_lead(self, builds, lead, board) {
        drive.holds(board.stages[index].drive, board.scale, mix_on(board))
      }
    }

    next = drive.through(@stages[index], ohms)
    prove every board: RealBoard, builds: List<Build> {
      if has_lead(self, builds, lead, board) {
        next.holds(board.stages[index + 1].drive, board.scale, mix_on(board))
      }
    } by {
      if has_lead(self, builds, lead, board) {
        prove is_led(self, index + 1)
          and board.has_drive(self, index + 1)
          and board.has_own(self, index)
        drive_goes_through(
          drive,
          @stages[index],
          builds[index],
          next,
          board.stages[index],
          board.socket(self, index),
          board.stages[index + 1].drive,
        )
      }
    }

    drive = next
  }

  drive
}

// Whether the lead is within its allowances and impedances, if the trimmed stage has this input.
pub fn Chain.lead_bears(self, lead: [Build], input: Range) -> Bool {
  claim every inputs: List<Range> {
    if @has_lead_inputs(lead, inputs) and is_load_in(input, inputs[lead.size]) { result }
  }

  var load = input
  for index, build in reverse lead {
    invariant every inputs: List<Range> {
      if @has_lead_inputs(lead, inputs) and is_load_in(input, inputs[lead.size]) {
        is_load_in(load, inputs[index])
      }
    }

    around = @surroundings(index, load)
    checked = fixed.checked_input(@stages[index], build, around)
    prove every inputs: List<Range> {
      if @has_lead_inputs(lead, inputs) and is_load_in(load, inputs[index + 1]) {
        checked is some(own) and is_load_in(own, inputs[index])
      }
    } by {
      narrower_load_passes(
        @stages[index],
        build,
        around.source,
        inputs[index + 1],
        load,
        inputs[index],
      )
    }

    load = checked else return false
  }

  true
}

// Each stage of the lead passes under the input of the next. The last input is the trimmed stage's.
pub spec fn Chain.has_lead_inputs(self, lead: [Build], inputs: [Range]) -> Bool {
  lead.size < @stages.size and inputs.size == lead.size + 1 and every index, build in lead {
    fixed.checked_input(@stages[index], build, @surroundings(index, inputs[index + 1]))
      == inputs[index]
  }
}

// Whether the stage after a lead stage might have this input. `next` is as for `load_bounds`.
pub spec fn Chain.may_load(self, index: Int, next: Build?, load: Range) -> Bool {
  stage = @stages.get(index + 1) else return false
  load.low > 0
    and if next is some(build) {
      build.gain.network.range().low <= load.low
        and load.high
          <= build.gain.network.range().high
            + if stage.kind is :divider { build.anchor.range().high } else { 0 }
    } else if stage.impedance is some(wanted) {
      wanted.low <= load.low and load.high <= wanted.high
    } else {
      true
    }
}

// What the input of the stage after a lead stage is sure to be within, before the trimmed stage is
// built. `next` is that stage's build, unless it's the trimmed one.
pub fn Chain.load_bounds(self, index: Int, next: Build?) -> Range? {
  claim every load: Range {
    if result is some(bounds) and @may_load(index, next, load) {
      0 < bounds.low <= load.low and load.high <= bounds.high
    }
  }

  stage = @stages[index + 1]
  build = next else return stage.impedance.map(wanted => Range {
    low: max(wanted.low, 1),
    high: max(wanted.high, 1),
  })

  Range { low: build.gain.network.range().low, high: fixed.input_of(stage, build, none).high }
}

// Recovers values from the subframes of a run, in the order of their sampling times.
import ./amounts { Amount }
import ./measurements { Measurement, Sample, assemble, joined }
import ./rhythm { Rhythm }
import ./runs { Run }
import ./window { Window }

// A sample of the measurement with this index in its Plan.
data Slot { measurement: Size, sample: Sample, first_bit: Size }

// What one reader wants from the frames.
pub type Plan {
  pub readonly rhythm: Rhythm,
  measurements: List<Measurement>,
  slots_by_phase: List<List<Slot>>,  // each in the order of their times
  pub readonly reach: Size,          // how many later subframes a sample may have pieces in
}
  // The slots are just the measurements' samples, each under its own phase.
  claim @slots_by_phase.size == @rhythm.markers.size
  claim every phase, slots in @slots_by_phase {
    every slot in slots { is_slot_of(@measurements, phase, slot) }
  }

  claim every index, measurement in @measurements {
    every sample in measurement.samples { has_slot(@slots_by_phase, index, sample) }
  }

  claim every slots in @slots_by_phase { is_in_time_order(slots) }

spec fn is_slot_of(measurements: [Measurement], phase: Int, slot: Slot) -> Bool {
  slot.measurement < measurements.size
    and (any sample in measurements[slot.measurement].samples { identical(sample, slot.sample) })
    and slot.sample.phase == phase
    and slot.sample.begins_at(slot.first_bit)
}

spec fn has_slot(slots_by_phase: [List<Slot>], measurement: Int, sample: Sample) -> Bool {
  sample.phase < slots_by_phase.size and any slot in slots_by_phase[sample.phase] {
    slot.measurement == measurement and identical(slot.sample, sample)
  }
}

spec fn is_in_time_order(slots: [Slot]) -> Bool {
  every later in 0..slots.size {
    every earlier in 0..later { slots[earlier].first_bit <= slots[later].first_bit }
  }
}

pub data Value { tick: Size, measurement: Size, amount: Amount }

pub fn Plan.new(rhythm: Rhythm, take measurements: List<Measurement>) -> Plan {
  claim identical(result.rhythm, rhythm) and identical(result.measurements, old measurements)

  var slots_by_phase = List.filled(rhythm.markers.size, List<Slot>()), reach = 0
  for index, measurement in measurements {
    for sample in measurement.samples {
      slots_by_phase[sample.phase].push(Slot {
        measurement: index,
        sample,
        first_bit: sample.first_bit(),
      })

      for piece in sample.pieces { reach = max(reach, piece.start / rhythm.subframe_bits()) }
    }
  }

  for edit slots in slots_by_phase { slots.sort_by(slot => slot.first_bit) }
  Plan { rhythm, measurements, slots_by_phase, reach }
}

pub fn Plan.most_values_per_subframe(self) -> Size {
  @slots_by_phase.map(slots => slots.size).max() else panic("a frame has subframes")
}

// Whether the frame with this number has the sample.
fn is_due(frame: Int, sample: Sample) -> Bool { frame % sample.period == sample.frame }

// Whether all of a sample lies in the run, if it begins in the subframe at the position `at`.
fn is_whole(rhythm: Rhythm, run: Run, at: Size, sample: Sample) -> Bool {
  sample.pieces.all(piece => at + piece.start + piece.width <= run.end(rhythm))
}

// The layout takes this sample in the run's subframe at `index`, and its pieces are all in the run.
spec fn is_taken(rhythm: Rhythm, run: Run, index: Int, sample: Sample) -> Bool {
  opaque
  spec room = (run.subframes - index) * rhythm.subframe_bits()
  sample.phase == (run.phase + index) % rhythm.markers.size
    and sample.frame == (run.frame + (run.phase + index) / rhythm.markers.size) % sample.period
    and every piece in sample.pieces { piece.start + piece.width <= room }
}

// The value has the bits of that sample, in its measurement's unit, and the time of their first.
spec fn Plan.is_value_of(
  self,
  value: Value,
  run: Run,
  window: Window,
  index: Int,
  sample: Sample,
) -> Bool {
  opaque
  spec into_run = index * @rhythm.subframe_bits()
  value.measurement < @measurements.size
    and value.amount == @measurements[value.measurement].amount_for(
      joined(window, run.start + into_run, sample.pieces)
    )
    and sample.begins_at(value.tick - run.tick - into_run)
}

// It's the value of one of its measurement's samples, in a subframe from `first` up to `end`.
spec fn Plan.is_value_from(
  self,
  value: Value,
  run: Run,
  window: Window,
  first: Int,
  end: Int,
) -> Bool {
  value.measurement < @measurements.size and any index in first..end {
    any sample in @measurements[value.measurement].samples {
      is_taken(@rhythm, run, index, sample) and @is_value_of(value, run, window, index, sample)
    }
  }
}

spec fn Plan.has_value_of(
  self,
  values: [Value],
  run: Run,
  window: Window,
  index: Int,
  measurement: Int,
  sample: Sample,
) -> Bool {
  not is_taken(@rhythm, run, index, sample) or any value in values {
    value.measurement == measurement and @is_value_of(value, run, window, index, sample)
  }
}

// There's a value for every sample that's taken in the run's subframe at `index`.
spec fn Plan.has_values_of(self, values: [Value], run: Run, window: Window, index: Int) -> Bool {
  every number, measurement in @measurements {
    every sample in measurement.samples {
      @has_value_of(values, run, window, index, number, sample)
    }
  }
}

spec fn Plan.begins_in_own_subframes(self) -> Bool {
  every measurement in @measurements {
    every sample in measurement.samples {
      any piece in sample.pieces { piece.start < @rhythm.subframe_bits() }
    }
  }
}

// Returns the values that begin in the run's subframes from `first` up to `end`. The window has to
// hold those, and as many of the run's next ones as the plan reaches.
pub fn Plan.values(self, run: Run, window: Window, first: Size, end: Size) -> List<Value> {
  // **No value spans a slip.** Every bit that's read lies in this one run.
  claim before Window.get(_, at, width) { run.start <= at and at + width <= run.exact_end(@rhythm) }

  // **Each value is made of the right bits, and has its own time.**
  claim every value in result { @is_value_from(value, run, window, first, end) }

  // None is left out.
  claim every index in first..end { @has_values_of(result, run, window, index) }

  // They're in time order, given that each sample begins in its own subframe.
  claim if @begins_in_own_subframes() {
    every i in 1..result.size { result[i - 1].tick <= result[i].tick }
  }

  var values = List<Value>()
  for index in first..end {
    invariant if @begins_in_own_subframes() and values.last() is some(last) {
      last.tick <= run.tick + index * @rhythm.subframe_bits()
    }

    into_run = index * @rhythm.subframe_bits()
    frame = run.frame_at(@rhythm, index)
    slots = @slots_by_phase[run.phase_at(@rhythm, index)]
    for done, slot in slots {
      invariant every value in values { @is_value_from(value, run, window, first, end) }
      invariant every earlier in first..index { @has_values_of(values, run, window, earlier) }
      invariant every each in slots[..done] {
        @has_value_of(values, run, window, index, each.measurement, each.sample)
      }

      invariant if @begins_in_own_subframes() and values.last() is some(last) {
        last.tick <= run.tick + into_run + if done == 0 { 0 } else { slots[done - 1].first_bit }
      }

      if not is_due(frame, slot.sample) { continue }
      if not is_whole(@rhythm, run, run.start + into_run, slot.sample) { continue }
      values.push(Value {
        tick: run.tick + into_run + slot.first_bit,
        measurement: slot.measurement,
        amount: @measurements[slot.measurement].value_of(
          assemble(window, run.start + into_run, slot.sample.pieces)
        ),
      })
    }
  }

  values
}

// Returns the tick of the first value that's still waiting for a piece, in a run that may grow.
// Later values are held back with it, so that a reader who polls never gets one out of order.
pub fn Plan.first_unfinished_tick(self, run: Run) -> Int? {
  for index in max(run.subframes - @reach, 0)..run.subframes {
    into_run = index * @rhythm.subframe_bits()
    frame = run.frame_at(@rhythm, index)
    for slot in @slots_by_phase[run.phase_at(@rhythm, index)] {
      if not is_due(frame, slot.sample) { continue }
      if not is_whole(@rhythm, run, run.start + into_run, slot.sample) {
        return run.tick + into_run + slot.first_bit
      }
    }
  }

  none
}

pub fn Plan.line(self, value: Value) -> Text {
  measurement = @measurements[value.measurement]
  time = amounts.format(amounts.seconds_at(value.tick, @rhythm.bits_per_second))
  "{time} {measurement.name} {amounts.format(value.amount)} {measurement.unit}\n"
}

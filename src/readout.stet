// Recovers values from the subframes of a run, in the order of their sampling times.
import ./amounts { Amount }
import ./measurements { Measurement, Sample }
import ./rhythm { Rhythm }
import ./runs { Run }
import ./window { Window }

// A sample of the measurement with this index in its Plan.
data Slot { measurement: Size, sample: Sample, first_bit: Size }

// What one reader wants from each frame.
pub type Plan {
  pub readonly rhythm: Rhythm,
  measurements: List<Measurement>,
  slots_by_phase: List<List<Slot>>,  // each in the order of their times
  pub readonly reach: Size,          // how many later subframes a sample may have pieces in
}

pub data Value { tick: Size, measurement: Size, amount: Amount }

pub fn Plan.new(rhythm: Rhythm, take measurements: List<Measurement>) -> Plan {
  var slots_by_phase = List.filled(rhythm.markers.size, List<Slot>()), reach = 0
  for index, measurement in measurements {
    for sample in measurement.samples {
      slots_by_phase[sample.phase].push(Slot {
        measurement: index,
        sample,
        first_bit: sample.first_bit(),
      })

      for piece in sample.pieces { reach = max(reach, piece.start / rhythm.subframe_bits()) }
    }
  }

  for edit slots in slots_by_phase { slots.sort_by(slot => slot.first_bit) }
  Plan { rhythm, measurements, slots_by_phase, reach }
}

pub fn Plan.most_values_per_subframe(self) -> Size {
  @slots_by_phase.map(slots => slots.size).max() else panic("a frame has subframes")
}

// Whether all of a sample lies in the run, if it begins in the subframe at the position `at`.
fn is_whole(rhythm: Rhythm, run: Run, at: Size, sample: Sample) -> Bool {
  sample.pieces.all(piece => at + piece.start + piece.width <= run.end(rhythm))
}

// Returns the values that begin in the run's subframes from `first` up to `end`. The window has to
// hold those, and as many of the run's next ones as the plan reaches.
pub fn Plan.values(self, run: Run, window: Window, first: Size, end: Size) -> List<Value> {
  // **No value spans a slip.** Every bit that's read lies in this one run.
  claim before Window.get(_, at, width) {
    run.start <= at and at + width <= run.start + run.subframes * @rhythm.subframe_bits()
  }

  var values = List<Value>()
  for index in first..end {
    into_run = index * @rhythm.subframe_bits()
    for slot in @slots_by_phase[run.phase_at(@rhythm, index)] {
      if not is_whole(@rhythm, run, run.start + into_run, slot.sample) { continue }
      values.push(Value {
        tick: run.tick + into_run + slot.first_bit,
        measurement: slot.measurement,
        amount: @measurements[slot.measurement].value_of(
          assemble(window, run.start + into_run, slot.sample)
        ),
      })
    }
  }

  values
}

fn assemble(window: Window, at: Size, sample: Sample) -> Int {
  var raw = 0
  for piece in sample.pieces {
    bits = window.get(at + piece.start, piece.width) else panic("the window holds the sample")
    raw = (raw << piece.width) | bits
  }

  raw
}

// Returns the tick of the first value that's still waiting for a piece, in a run that may grow.
// Later values are held back with it, so that a reader who polls never gets one out of order.
pub fn Plan.first_unfinished_tick(self, run: Run) -> Int? {
  for index in max(run.subframes - @reach, 0)..run.subframes {
    into_run = index * @rhythm.subframe_bits()
    for slot in @slots_by_phase[run.phase_at(@rhythm, index)] {
      if not is_whole(@rhythm, run, run.start + into_run, slot.sample) {
        return run.tick + into_run + slot.first_bit
      }
    }
  }

  none
}

pub fn Plan.line(self, value: Value) -> Text {
  measurement = @measurements[value.measurement]
  time = amounts.format(amounts.seconds_at(value.tick, @rhythm.bits_per_second))
  "{time} {measurement.name} {amounts.format(value.amount)} {measurement.unit}\n"
}

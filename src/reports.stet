// The replies that can be as long as a recording. Each is sent in batches, and describes the
// recording as it was when the request arrived. Saved bits and runs only grow, so that takes no
// snapshot of the store, which a slow reader would keep alive.
import tasks
import server/listener { Connection, EndReason }
import server/saved_state
import server/store
import ./amounts { Amount }
import ./gaps { Survey }
import ./layout { Layout, Name }
import ./measurements { Measurement }
import ./progress { Progress }
import ./readout { Plan }
import ./rejection { Rejection }
import ./runs { Run }
import ./state { database }

const runs_per_batch = 256
const bits_per_batch = 2 << 20
const values_per_batch = 4_096

pub fn send_gaps(edit connection: Connection, name: Name) {
  progress = database.state().recording(name).progress()
  var survey = Survey(progress.rhythm), count = 0
  loop {
    batch = read_runs(name, progress, survey.next_tick())
    if batch.is_empty() { break }

    var lines = ""
    for run in batch { lines.add(survey.add(run).line(progress.rhythm)) }
    send_batch(edit connection, lines)
    count += batch.size
  }

  last_gaps = survey.finish(progress)
  for gap in last_gaps { connection.send(gap.line(progress.rhythm)) }
  connection.send("OK {count + last_gaps.size}\n")
}

// Sends the values that were sampled from `from` up to `to`. `selection` is * or a list of names,
// from the named layout or else from the recording's own.
pub fn send_values(
  edit connection: Connection,
  name: Name,
  layout_name: Name?,
  selection: Str,
  from: Amount,
  to: Amount?,
) {
  // **Reading changes nothing.**
  claim saved_state.Database.change never called

  recording = database.state().recording(name)
  progress = recording.progress()
  layout =
    store.read_state(database.state(), state => state.layout(layout_name else recording.layout))
  if not recording.can_be_read_with(layout) { fail Rejection.mismatch }
  plan = Plan(layout.rhythm, select(layout, selection))

  rate = plan.rhythm.bits_per_second
  from_tick = amounts.first_tick_from(from, rate)
  var to_tick = to.map(time => amounts.first_tick_from(time, rate)) else amounts.max_tick
  if progress.can_grow
      and progress.last_run is some(run)
      and plan.first_unfinished_tick(run) is some(tick) {
    to_tick = min(to_tick, tick)
  }

  var next_tick = store.read_state(database.state(), state => state.run_tick_at(name, from_tick))
  var count = 0
  while next_tick < to_tick {
    batch = read_runs(name, progress, next_tick)
    last = batch.last() else break
    for run in batch {
      count += send_run(edit connection, name, plan, run, from_tick, to_tick)
    }

    next_tick = last.end_tick(plan.rhythm)
  }

  connection.send("OK {count}\n")
}

// Values with the same time are sent in the layout's order.
fn select(layout: Layout, selection: Str) -> List<Measurement> fails Rejection {
  // What has been checked of the layout's measurements holds of these.
  claim if succeeds {
    every each in result {
      any _, measurement in layout.measurements { identical(each, measurement) }
    }
  }

  var chosen = layout.measurements.values()
  if selection == "*" { return chosen }

  names = Set.of(selection.split(',').map(name => copy name))
  if not names.all(name => layout.measurements.has(name)) { fail Rejection.missing("measurement") }
  chosen.retain(measurement => names.has(measurement.name))
  chosen
}

// Returns how many values it sent.
fn send_run(
  edit connection: Connection,
  name: Name,
  plan: Plan,
  run: Run,
  from_tick: Int,
  to_tick: Int,
) -> Int {
  size = plan.rhythm.subframe_bits()
  step =
    max(min(bits_per_batch / size, values_per_batch / max(plan.most_values_per_subframe(), 1)), 1)
  var first = max((from_tick - run.tick) / size, 0), count = 0
  last_end = min((to_tick - run.tick).ceil_div(size), run.subframes)
  while first < last_end {
    end = min(first + step, last_end)
    first_byte = (run.start + first * size) / 8
    end_byte = (run.start + min(end + plan.reach, run.subframes) * size).ceil_div(8)
    window = store.read_state(database.state(), state => state.window(name, first_byte, end_byte))

    var lines = ""
    for value in plan.values(run, window, first, end) {
      if not from_tick <= value.tick < to_tick { continue }
      lines.add(plan.line(value))
      count += 1
    }

    send_batch(edit connection, lines)
    first = end
  }

  count
}

fn read_runs(name: Name, progress: Progress, from_tick: Int) -> List<Run> {
  store.read_state(
    database.state(),
    state => state.runs_from(name, progress, from_tick, runs_per_batch),
  )
}

fn send_batch(edit connection: Connection, lines: Str) {
  connection.send(lines)
  if not tasks.yield_now() { fail EndReason.aborted }
}

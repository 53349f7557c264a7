// The replies that can be as long as a recording. Each is sent in batches, and describes the
// recording as it was when the request arrived. Saved bits and runs only grow, so that takes no
// snapshot of the store, which a slow reader would keep alive.
import tasks
import server/listener { Connection, EndReason }
import server/store
import ./gaps
import ./layout { Name }
import ./runs { Run }
import ./state { database }
import ./tracker { Tracker }

const runs_per_batch = 256

pub fn send_gaps(edit connection: Connection, name: Name) {
  tracker = database.state().recording(name).tracker
  var previous: Run? = none, count = 0
  loop {
    batch = read_runs(name, tracker, previous?.end_tick(tracker.rhythm) else 0)
    if batch.is_empty() { break }

    var lines = ""
    for run in batch {
      lines.add(gaps.before_run(tracker.rhythm, previous, run).line(tracker.rhythm))
      previous = run
    }

    send_batch(edit connection, lines)
    count += batch.size
  }

  last_gaps = gaps.after_last_run(tracker)
  for gap in last_gaps { connection.send(gap.line(tracker.rhythm)) }
  connection.send("OK {count + last_gaps.size}\n")
}

fn read_runs(name: Name, tracker: Tracker, from_tick: Int) -> List<Run> {
  store.read_state(
    database.state(),
    state => state.runs_from(name, tracker, from_tick, runs_per_batch),
  )
}

fn send_batch(edit connection: Connection, lines: Str) {
  connection.send(lines)
  if not tasks.yield_now() { fail EndReason.aborted }
}

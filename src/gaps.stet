// The map of the stretches that couldn't be trusted, which is everything outside the runs.
import ./amounts
import ./rhythm { Rhythm }
import ./runs { Run }
import ./tracker { Tracker }

pub type Cause =
  | start      // No lock had been found yet.
  | slip(Int)  // It lies between two runs, and gained this many bits, or lost them if negative.
  | end        // No run has followed it.
  | pending    // It may still be framed.

pub data Gap {
  start: Int,
  bits: Int,
  tick: Int,
  ticks: Int,
  cause: Cause,
  is_ambiguous: Bool,  // A lock was refused in it, because two rhythms fitted.
}

pub fn before_run(rhythm: Rhythm, previous: Run?, run: Run) -> Gap {
  (start, tick) = end_of(rhythm, previous)
  (bits, ticks) = (run.start - start, run.tick - tick)
  cause: Cause = if previous is none { :start } else { :slip(bits - ticks) }
  Gap { start, bits, tick, ticks, cause, is_ambiguous: run.follows_ambiguity }
}

// There's no later marker to measure a slip by, so these gaps' times take each bit as a tick.
pub fn after_last_run(tracker: Tracker) -> List<Gap> {
  (start, tick) = end_of(tracker.rhythm, tracker.last_run)
  bits = tracker.settled() - start
  cause: Cause = if tracker.last_run is none { :start } else { :end }
  skipped = Gap { start, bits, tick, ticks: bits, cause, is_ambiguous: tracker.has_seen_ambiguity }
  pending = Gap {
    start: start + bits,
    bits: tracker.pending,
    tick: tick + bits,
    ticks: tracker.pending,
    cause: :pending,
    is_ambiguous: false,
  }

  [skipped, pending].filter(gap => gap.bits > 0)
}

// The position and the tick at which a gap after this run begins.
fn end_of(rhythm: Rhythm, previous: Run?) -> (Int, Int) {
  if previous is some(run) { (run.end(rhythm), run.end_tick(rhythm)) } else { (0, 0) }
}

pub fn Gap.line(self, rhythm: Rhythm) -> Text {
  from = amounts.format(amounts.seconds_at(@tick, rhythm.bits_per_second))
  to = amounts.format(amounts.seconds_at(@tick + @ticks, rhythm.bits_per_second))
  cause: Text = match @cause {
    :start => "start"
    :slip(bits) => "slip={bits}"
    :end => "end"
    :pending => "pending"
  }

  "{from} {to} {@start} {@start + @bits} {cause}{if @is_ambiguous { " ambiguous" } else { "" }}\n"
}

// The map of the stretches that couldn't be trusted, which is everything outside the runs.
import ./amounts
import ./progress { Progress }
import ./rhythm { Rhythm }
import ./runs { Run }

pub type Cause =
  | start      // No lock had been found yet.
  | slip(Int)  // It lies between two runs, and gained this many bits, or lost them if negative.
  | end        // No run has followed it.
  | pending    // It may still be framed.

pub data Gap {
  start: Int,
  bits: Int,
  tick: Int,
  ticks: Int,
  cause: Cause,
  is_ambiguous: Bool,   // A lock was refused in it, because two rhythms fitted.
  is_miscounted: Bool,  // A counter in it isn't one up on the last in its run of markers.
}

spec fn gaps_with(gaps: [Gap], bit: Int) -> Int {
  gaps.count(gap => gap.start <= bit < gap.start + gap.bits)
}

spec fn runs_with(rhythm: Rhythm, runs: [Run], bit: Int) -> Int {
  runs.count(run => run.start <= bit < run.exact_end(rhythm))
}

// Makes the map from a recording's runs, which it's given in order.
pub type Survey {
  rhythm: Rhythm,
  last_run: Run? = none,
  framed: Size = 0,
  end: Size = 0,  // of the last run
  runs: ProofOnly<List<Run>> = proof_only([]),
  gaps: ProofOnly<List<Gap>> = proof_only([]),
}
  claim @end == if @last_run is some(run) { run.exact_end(@rhythm) } else { 0 }
  claim @gaps.sum(gap => gap.bits) == @end - @framed
  claim every gap in @gaps { gap.cause is not :pending }
  claim every bit: Int {
    gaps_with(@gaps, bit) + runs_with(@rhythm, @runs, bit) == if 0 <= bit < @end { 1 } else { 0 }
  }

pub fn Survey.new(rhythm: Rhythm) -> Survey {
  claim result.runs == [] and result.gaps == []

  Survey { rhythm }
}

// The next run doesn't begin before this tick.
pub fn Survey.next_tick(self) -> Int { start_of_gap(@rhythm, @last_run).1 }

// Returns the gap before the next run.
pub fn Survey.add(edit self, run: Run) -> Gap {
  require run.start > @end
  claim @runs == old @runs + [run] and @gaps == old @gaps + [result]

  gap = before_run(@rhythm, @last_run, run)
  @last_run = run
  @framed += run.bits(@rhythm)
  @end = run.end(@rhythm)
  @runs = proof_only(@runs + [run])
  @gaps = proof_only(@gaps + [gap])
  gap
}

// Returns the gaps after the last run. The runs have to be those that were counted as framed.
pub fn Survey.finish(self, progress: Progress) -> List<Gap> {
  require @rhythm == progress.rhythm, @last_run == progress.last_run, @framed == progress.framed
  spec map = @gaps + result

  // **The map is exactly the bits that aren't framed.** Each bit is in one gap or one run.
  claim every bit: Int {
    gaps_with(map, bit) + runs_with(@rhythm, @runs, bit)
      == if 0 <= bit < 8 * progress.received_bytes { 1 } else { 0 }
  }

  // It agrees with the counts.
  claim map.sum(gap => if gap.cause is :pending { gap.bits } else { 0 }) == progress.pending
  claim map.sum(gap => if gap.cause is :pending { 0 } else { gap.bits }) == progress.skipped

  after_last_run(progress)
}

fn before_run(rhythm: Rhythm, previous: Run?, run: Run) -> Gap {
  (start, tick) = start_of_gap(rhythm, previous)
  (bits, ticks) = (run.start - start, run.tick - tick)
  cause: Cause = if previous is none { :start } else { :slip(bits - ticks) }
  Gap {
    start,
    bits,
    tick,
    ticks,
    cause,
    is_ambiguous: run.follows_ambiguity,
    is_miscounted: run.follows_miscount,
  }
}

// There's no later marker to measure a slip by, so these gaps' times take each bit as a tick.
fn after_last_run(progress: Progress) -> List<Gap> {
  (start, tick) = start_of_gap(progress.rhythm, progress.last_run)
  bits = progress.framed + progress.skipped - start
  cause: Cause = if progress.last_run is none { :start } else { :end }
  skipped = Gap {
    start,
    bits,
    tick,
    ticks: bits,
    cause,
    is_ambiguous: progress.has_seen_ambiguity,
    is_miscounted: progress.has_seen_miscount,
  }

  pending = Gap {
    start: start + bits,
    bits: progress.pending,
    tick: tick + bits,
    ticks: progress.pending,
    cause: :pending,
    is_ambiguous: false,
    is_miscounted: false,
  }

  [skipped, pending].filter(gap => gap.bits > 0)
}

// The position and the tick at which a gap after this run begins.
fn start_of_gap(rhythm: Rhythm, previous: Run?) -> (Int, Int) {
  if previous is some(run) { (run.end(rhythm), run.end_tick(rhythm)) } else { (0, 0) }
}

pub fn Gap.line(self, rhythm: Rhythm) -> Text {
  from = amounts.format(amounts.seconds_at(@tick, rhythm.bits_per_second))
  to = amounts.format(amounts.seconds_at(@tick + @ticks, rhythm.bits_per_second))
  cause: Text = match @cause {
    :start => "start"
    :slip(bits) => "slip={bits}"
    :end => "end"
    :pending => "pending"
  }

  ambiguous = if @is_ambiguous { " ambiguous" } else { "" }
  miscounted = if @is_miscounted { " miscounted" } else { "" }
  "{from} {to} {@start} {@start + @bits} {cause}{ambiguous}{miscounted}\n"
}

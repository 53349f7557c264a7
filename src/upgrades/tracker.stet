part of tracker

import ../runs { Run }

// Its last run has a tick. That's the run's time if the recording had no auditor or timekeeper.
pub type TrackerV1 {
  pub readonly rhythm: Rhythm,
  mode: Mode = :searching,
  received_bytes: ByteCount = 0,
  pub readonly framed: Size = 0,
  pub readonly skipped: Size = 0,
  pending: Size = 0,
  pub readonly last_run: Run? = none,
  has_seen_ambiguity: Bool = false,
  doubt_end: Size = 0,
  awaited: Int? = none,
}
  claim @framed + @skipped + @pending == 8 * @received_bytes
  claim if @last_run is some(run) { run.exact_end(@rhythm) <= @framed + @skipped }
  claim if @mode is :locked {
    @last_run is some(run) and run.exact_end(@rhythm) == @framed + @skipped
  }

pub TrackerV1 is Bytes

pub fn TrackerV1.upgraded(self) -> Tracker {
  Tracker {
    rhythm: @rhythm,
    mode: @mode,
    received_bytes: @received_bytes,
    framed: @framed,
    skipped: @skipped,
    pending: @pending,
    last_run: @last_run.map(run => MarkedRun {
      start: run.start,
      phase: run.phase,
      subframes: run.subframes,
      follows_ambiguity: run.follows_ambiguity,
    }),
    has_seen_ambiguity: @has_seen_ambiguity,
    doubt_end: @doubt_end,
    awaited: @awaited,
  }
}

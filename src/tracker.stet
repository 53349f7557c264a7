// Follows one stream: it searches for the rhythm, confirms it, and regains it after a slip. Bits
// are settled in order, each as framed or skipped, and that is never taken back.
//
// It goes by the markers alone. The framer that follows it decides which of its runs' subframes are
// read, and gives them their times.
import bytes { Bytes }
import ./rhythm { Rhythm }
import ./runs { MarkedRun }
import ./search { Phase, in_rhythm }
import ./window { ByteCount, Window }

part upgrades/tracker

pub type Mode = searching | locked | closed

pub type Tracker {
  pub readonly rhythm: Rhythm,
  pub readonly mode: Mode = :searching,
  pub readonly received_bytes: ByteCount = 0,
  pub readonly framed: Size = 0,
  pub readonly skipped: Size = 0,
  pub readonly pending: Size = 0,
  pub readonly last_run: MarkedRun? = none,
  pub readonly has_seen_ambiguity: Bool = false,  // since the last run
  pub readonly doubt_end: Size = 0,  // No lock is taken before this position.
  awaited: Int? = none,  // where a second rhythm may be beginning, while the tracker waits for it
}
  // **Every bit is counted.**
  claim @framed + @skipped + @pending == 8 * @received_bytes
  claim if @last_run is some(run) { run.exact_end(@rhythm) <= @framed + @skipped }
  claim if @mode is :locked {
    @last_run is some(run) and run.exact_end(@rhythm) == @framed + @skipped
  }

pub Tracker is Bytes

pub fn Tracker.new(rhythm: Rhythm) -> Tracker {
  claim result.mode is :searching and result.received_bytes == 0 and result.doubt_end == 0
  claim every window: Window { result.was_right_to_wait(window) }

  Tracker { rhythm }
}

// The position of the first pending bit.
pub fn Tracker.settled(self) -> Size { @framed + @skipped }

// The first byte that the next window has to hold. A lock's rival may begin that far back.
pub fn Tracker.first_needed_byte(self) -> ByteCount {
  claim search.looks_back_enough(@rhythm, 8 * result, @settled())

  max(@settled() - (@rhythm.markers_to_rival() - 1) * @rhythm.subframe_bits(), 0) / 8
}

// A slip in a subframe moves the marker after it. Data might pass for that one, and so might data
// for the subframe's own, when looking back from the far side of the slip. So it takes four markers
// to trust a subframe: the one before its own, its own, and the next two.
const markers_to_trust = 4

// When one of two rhythms stops, it may be the real one, with its markers damaged for a while. So
// the other has to run alone for this long before it gets the lock.
pub const subframes_of_doubt = 16

fn doubt_bits(rhythm: Rhythm) -> Int { subframes_of_doubt * rhythm.subframe_bits() }

// Whether a search that goes on from here may take a lock at `at`.
spec fn Tracker.may_lock(self, window: Window, at: Int) -> Bool {
  search.is_lock(@rhythm, window, at) and at >= @doubt_end and every earlier in @settled()..at {
    if search.is_ambiguous(@rhythm, window, earlier) { at >= earlier + doubt_bits(@rhythm) }
  }
}

// Any new doubt comes from two rhythms in the bits that were settled since.
spec fn Tracker.only_doubts_since(self, before: Tracker, window: Window) -> Bool {
  spec cause = @doubt_end - doubt_bits(@rhythm)
  @doubt_end == before.doubt_end
    or (before.settled() <= cause < @settled() and search.is_ambiguous(@rhythm, window, cause))
}

// Two rhythms in the bits from `from` on will stop a lock in later windows too.
spec fn Tracker.remembers_doubt(self, window: Window, from: Int) -> Bool {
  every at in from..@settled() {
    if search.is_ambiguous(@rhythm, window, at) { @doubt_end >= at + doubt_bits(@rhythm) }
  }
}

spec fn has_its_markers(rhythm: Rhythm, window: Window, at: Int, phase: Int) -> Bool {
  in_rhythm(rhythm, window, at - rhythm.subframe_bits(), phase - 1, 4)
}

// Data might pass for all the later markers too. But the real ones then resume beside them.
spec fn is_trusted(rhythm: Rhythm, window: Window, at: Int, phase: Int) -> Bool {
  has_its_markers(rhythm, window, at, phase)
    and not search.is_challenged(rhythm, window, at + rhythm.subframe_bits())
}

// Each of the run's subframes is trusted, apart from any that begin before `from`.
spec fn is_trusted_from(rhythm: Rhythm, window: Window, run: MarkedRun, from: Int) -> Bool {
  every index in 0..run.subframes {
    spec at = run.start + index * rhythm.subframe_bits()
    at < from or is_trusted(rhythm, window, at, run.phase + index)
  }
}

// The subframe after the run is trusted.
spec fn is_next_trusted(rhythm: Rhythm, window: Window, run: MarkedRun) -> Bool {
  opaque
  is_trusted(rhythm, window, run.exact_end(rhythm), run.phase + run.subframes)
}

// The last of its markers hasn't all arrived, or a challenger's may not have.
spec fn is_waiting(rhythm: Rhythm, window: Window, run: MarkedRun) -> Bool {
  spec at = run.exact_end(rhythm)
  at + 2 * rhythm.subframe_bits() + rhythm.word_bits > window.end()
    or (at + (rhythm.markers_to_lock() + 1) * rhythm.subframe_bits() + rhythm.word_bits
        > window.end()
      and has_its_markers(rhythm, window, at, run.phase + run.subframes)
      and search.is_challenged(rhythm, window, at + rhythm.subframe_bits()))
}

// Bits don't stay pending for longer than it takes to confirm a lock, and to rule out its rivals.
spec fn Tracker.waits_briefly(self, window: Window) -> Bool {
  @pending < @rhythm.bits_to_lock()
    or (@pending < @rhythm.bits_to_decide()
      and (@mode is :locked or search.may_wait(@rhythm, window, @settled())))
}

// A search leaves a lock's bits pending, or awaits a rival, only while the verdict is undecided.
spec fn Tracker.is_up_to_date(self, window: Window) -> Bool {
  if @mode is :searching and (@pending >= @rhythm.bits_to_lock() or @awaited is not none) {
    search.judge(@rhythm, window, @settled()) is :undecided(_)
  }
}

// What a call takes as given: if the last one left a lock waiting, no rival was complete by then.
spec fn Tracker.was_right_to_wait(self, window: Window) -> Bool {
  if @mode is :searching and @awaited is not none {
    search.has_no_rival_by(@rhythm, window, @settled(), 8 * @received_bytes)
  }
}

// Each call leaves what the next takes as given, if their windows are parts of one recording.
pub proof fn leaves_what_the_next_call_needs(
  tracker: Tracker,
  last: Window,
  next: Window,
  whole: Window,
) {
  require last.is_part_of(whole), next.is_part_of(whole)
  require last.first_byte <= tracker.first_needed_byte(), last.end() == 8 * tracker.received_bytes
  require tracker.is_up_to_date(last)

  claim tracker.was_right_to_wait(next)

  if tracker.mode is :searching and tracker.awaited is not none {
    search.undecided_has_no_rival_yet(tracker.rhythm, last, next, whole, tracker.settled())
  }
}

// Takes in the bits at the end of `window`, and returns the runs that began or grew.
pub fn Tracker.receive(edit self, window: Window) -> List<MarkedRun> {
  require @mode is not :closed
  require window.first_byte <= @first_needed_byte(), window.end() >= 8 * @received_bytes
  claim 8 * @received_bytes == window.end()
  claim @framed >= old @framed and @skipped >= old @skipped

  claim every run in result { is_trusted_from(@rhythm, window, run, old @settled()) }

  // **No slip is framed, and no lock is kept on data,** whatever the data is, where the real
  // markers then run on for longer than a lock takes or to the window's end.
  claim every run in result {
    every index in 0..run.subframes {
      spec at = run.start + index * @rhythm.subframe_bits()
      at < old @settled() or search.is_in_step_with_bench(@rhythm, window, at)
    }
  }

  claim @waits_briefly(window) and window.first_byte <= @first_needed_byte()
  claim if (old self).was_right_to_wait(window) { @is_up_to_date(window) }

  // The runs are in order, and their new bits are those that are counted as framed.
  claim @last_run == if result.is_empty() { old @last_run } else { result.last() }
  claim every i in 1..result.size { result[i - 1].exact_end(@rhythm) < result[i].start }
  claim result.sum(run => run.bits_from(@rhythm, old @settled())) == @framed - old @framed

  claim @doubt_end >= old @doubt_end
  claim @remembers_doubt(
    window,
    if result.last() is some(run) { run.exact_end(@rhythm) } else { old @settled() },
  )

  // **A lock is taken when there is one,** unless one is held there already.
  claim every at in old @settled()..@settled() {
    if (old self).may_lock(window, at) {
      any run in result {
        run.start - @rhythm.subframe_bits() <= at < run.exact_end(@rhythm)
      }
    }
  }

  // **A lock is kept while its subframes are trusted,** and while that's still to be seen.
  claim every run in result { not is_next_trusted(@rhythm, window, run) }
  claim if old @mode is :locked
      and old @last_run is some(run)
      and is_next_trusted(@rhythm, window, run) {
    not result.is_empty() and result[0].start == run.start
  }

  claim if (old @mode is :locked or not result.is_empty()) and @last_run is some(run) {
    (@mode is :locked) == is_waiting(@rhythm, window, run)
  }

  old_end = 8 * @received_bytes
  @pending += window.end() - old_end
  @received_bytes = window.first_byte + window.bytes.size
  if @is_still_waiting(window, old_end) { return [] }

  @awaited = none
  var changed = List<MarkedRun>()
  while @frame_next(window) is some(run) {
    invariant if changed.last() is some(last) {
      @last_run == last and @mode is :locked
    } else {
      @last_run == old @last_run and @mode == old @mode and @settled() == old @settled()
    }

    invariant if old @mode is :locked
        and old @last_run is some(held)
        and is_next_trusted(@rhythm, window, held) {
      changed.is_empty() or changed[0].start == held.start
    }

    // The first half makes the proof of the second much quicker.
    invariant @settled() >= old @settled() and @only_doubts_since(old self, window)

    // This step makes the proof much quicker.
    prove run.bits_from(@rhythm, old @settled())
      == @rhythm.subframe_bits()
        + if changed.last() is some(last) and last.start == run.start {
          last.bits_from(@rhythm, old @settled())
        } else {
          0
        }

    if changed.last()?.start == run.start { _ = changed.pop() }
    changed.push(run)
  }

  prove every run in changed {
    every index in 0..run.subframes {
      spec at = run.start + index * @rhythm.subframe_bits()
      at < old @settled() or search.is_in_step_with_bench(@rhythm, window, at)
    }
  } by {
    proof search.unchallenged_is_in_step(
      @rhythm,
      window,
      run.start + index * @rhythm.subframe_bits(),
    )
  }

  changed
}

// Bytes may come one at a time, and a subframe is too long to search again for each of them.
fn Tracker.is_still_waiting(self, window: Window, old_end: Int) -> Bool {
  awaited = @awaited else return false
  if @mode is :searching {
    return search.is_still_undecided(@rhythm, window, @settled(), awaited, old_end)
  }

  next = @settled() + @rhythm.subframe_bits()
  @pending < @rhythm.bits_to_trust()
    and @next_has_its_markers(window)
    and next < awaited < next + @rhythm.subframe_bits()
    and search.is_challenger(@rhythm, window, awaited)
}

// Frames one more subframe if it can, and returns the run that now ends with it.
fn Tracker.frame_next(edit self, window: Window) -> MarkedRun? {
  require @mode is not :closed, window.end() == 8 * @received_bytes
  proved require @awaited is none
  spec size = (old @rhythm).subframe_bits()

  claim @framed == old @framed + if result is none { 0 } else { size }
  claim @skipped >= old @skipped and @mode is not :closed
  claim if result is none { @waits_briefly(window) and @is_up_to_date(window) }
  claim if result is not none { @awaited is none }

  // **Only trusted subframes are framed.**
  claim if result is some(run) {
    run.subframes >= 1
      and run.end(@rhythm) == @settled()
      and @last_run == run
      and is_trusted(@rhythm, window, @settled() - size, run.phase + run.subframes - 1)
  }

  // Each begins a run just after a lock, or else extends the last run, with no bit between them.
  claim if result is some(run) {
    (run.subframes == 1
        and run.start > old @settled()
        and (old self).may_lock(window, run.start - size))
      or (old @last_run == MarkedRun { ..run, subframes: run.subframes - 1 }
        and @skipped == old @skipped)
  }

  // A held lock frames the next subframe whenever it's trusted, and is only dropped if it isn't.
  claim if old @mode is :locked and old @last_run is some(held) {
    is_next_trusted(@rhythm, window, held) == (result is some(run) and run.start == held.start)
      and (result is none and @mode is :locked) == is_waiting(@rhythm, window, held)
  }

  claim if result is none { @last_run == old @last_run } else { @mode is :locked }
  claim @doubt_end >= old @doubt_end
  claim if result is none { @remembers_doubt(window, old @settled()) }

  // No lock is passed over.
  claim @only_doubts_since(old self, window)
  claim every at in old @settled()..@settled() {
    if (old self).may_lock(window, at) { result is some(run) and run.start - size <= at }
  }

  if @mode is :locked {
    if @pending < 2 * @rhythm.subframe_bits() + @rhythm.word_bits { return none }
    if @next_has_its_markers(window) {
      next = @settled() + @rhythm.subframe_bits()
      challenger = search.find_challenger(@rhythm, window, next) else return @extend_run()
      if @pending < @rhythm.bits_to_trust() {
        @awaited = challenger
        return none
      }
    }

    @mode = :searching
  }

  phase = try @find_lock(window)
  proof search.lock_is_unchallenged(@rhythm, window, @settled())
  @begin_run(phase)
}

// Skips bits up to the next lock, and returns its phase.
fn Tracker.find_lock(edit self, window: Window) -> Phase? {
  require @mode is :searching, window.end() == 8 * @received_bytes
  proved require @awaited is none
  claim @skipped >= old @skipped
  claim if result is some(phase) {
    (old self).may_lock(window, @settled())
      and @pending >= @rhythm.bits_to_lock()
      and in_rhythm(@rhythm, window, @settled(), phase, @rhythm.markers_to_lock())
      and @awaited is none
  } else {
    @waits_briefly(window) and @is_up_to_date(window)
  }

  claim every at in old @settled()..@settled() { not (old self).may_lock(window, at) }
  claim @only_doubts_since(old self, window)
  claim @doubt_end >= old @doubt_end and @remembers_doubt(window, old @settled())

  while @pending >= @rhythm.bits_to_lock() {
    match search.judge(@rhythm, window, @settled()) {
      :lock(phase) => if @settled() >= @doubt_end { return phase }
      :ambiguous => {
        @has_seen_ambiguity = true
        @doubt_end = max(@doubt_end, @settled() + doubt_bits(@rhythm))
      }
      :undecided(other) => {
        @awaited = other
        return none
      }
      :nothing => {}
    }

    @skip(1)
  }

  none
}

// Whether the subframe after the last run has its four markers.
fn Tracker.next_has_its_markers(self, window: Window) -> Bool {
  run = @last_run else panic("a lock has a run")
  before = @settled() - @rhythm.subframe_bits()
  search.is_in_rhythm(@rhythm, window, before, run.phase + run.subframes - 1, markers_to_trust)
}

fn Tracker.extend_run(edit self) -> MarkedRun {
  require @mode is :locked, @pending >= @rhythm.subframe_bits()

  run = @last_run else panic("a lock has a run")
  @frame(MarkedRun { ..run, subframes: run.subframes + 1 })
}

// The subframe at the lock's first marker has no marker before it, so the run begins with the next.
fn Tracker.begin_run(edit self, lock_phase: Phase) -> MarkedRun {
  require @mode is :searching, @pending >= 2 * @rhythm.subframe_bits()

  @skip(@rhythm.subframe_bits())
  phase = (lock_phase + 1) % @rhythm.markers.size
  follows_ambiguity = replace(edit @has_seen_ambiguity, false)
  @frame(MarkedRun { start: @settled(), phase, subframes: 1, follows_ambiguity })
}

// Frames the next subframe, which is the last of `run`.
fn Tracker.frame(edit self, run: MarkedRun) -> MarkedRun {
  require @pending >= @rhythm.subframe_bits()
  require run.end(@rhythm) == @settled() + @rhythm.subframe_bits()

  @pending -= @rhythm.subframe_bits()
  @framed += @rhythm.subframe_bits()
  @last_run = run
  @mode = :locked
  run
}

fn Tracker.skip(edit self, bits: Size) {
  require @mode is not :locked, bits <= @pending

  @pending -= bits
  @skipped += bits
}

// No marker will come to vouch for the pending bits now, so they're skipped.
pub fn Tracker.close(edit self) {
  claim @mode is :closed and @pending == 0
  claim @framed == old @framed and @received_bytes == old @received_bytes

  @mode = :closed
  @skip(@pending)
}

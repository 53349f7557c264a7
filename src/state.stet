// The stored data, and the rules that every change to it has to follow.
import server/saved_state
import server/store
import ./framer { Framer }
import ./layout { Layout, Name }
import ./progress { Progress }
import ./rejection { Rejection }
import ./runs { Run }
import ./tracker { Tracker }
import ./window { ByteCount, Window }

part upgrades/recording

const max_layouts = 10_000
const max_recordings = 100_000
const page_size = 4_096

data LayoutText { text: Text }

pub data Recording { layout: Name, tracker: Tracker, framer: Framer }

// A recording's bytes are kept as they arrived. Each page but its last is full.
data Page { bytes: List<u8> }

pub type State {
  layouts: store.Table<Text, LayoutText, store.OnDisk> = store.Table(max_rows: max_layouts),
  recordings: store.Table<Text, Recording> = store.Table(max_rows: max_recordings),
  pages: store.Table<(Text, Int), Page, store.OnDisk> = store.Table(),  // by their number
  runs: store.Table<(Text, Int), Run, store.OnDisk> = store.Table(),    // by their tick
}

pub State is store.Tables

pub const database = saved_state.Database<State>.new()

pub State is saved_state.Stored {
  // This runs after every change, and nothing is saved if a rule is broken.
  fn rules(before: State, after: State, edit tx: saved_state.Tx) {
    tx.guard_rule("a layout never changes", after.layouts.all_old_rows(before.layouts, _ => false))

    pages_only_grow = after.pages.all_changes(before.pages, (_, was, now) => {
      now is some(page)
        and (was is none or (was is some(earlier) and page.bytes.starts_with(earlier.bytes)))
    })

    tx.guard_rule("a saved bit never changes", pages_only_grow)

    runs_only_grow = after.runs.all_changes(before.runs, (_, was, now) => match (was, now) {
      (_, none) => false
      (none, some(_)) => true
      (some(earlier), some(run)) => run.subframes >= earlier.subframes
        and earlier == Run { ..run, subframes: earlier.subframes }
    })

    tx.guard_rule("a framed subframe stays framed", runs_only_grow)

    // A change edits one recording, so totals over all of them will do.
    saved_bytes = after.pages.total_change(before.pages, page => page.bytes.size)
    counted_bytes =
      after.recordings.total_change(before.recordings, each => each.tracker.received_bytes)
    tx.guard_rule(
      "the bits that are counted are those that are saved",
      saved_bytes == counted_bytes,
    )

    saved_subframes = after.runs.total_change(before.runs, run => run.subframes)
    counted_subframes = after.recordings.total_change(
      before.recordings,
      each => each.progress().framed / each.tracker.rhythm.subframe_bits(),
    )
    tx.guard_rule("the framed bits are those in the runs", saved_subframes == counted_subframes)
  }
}

// ## Layouts

pub fn State.has_layout(self, name: Name) -> Bool { @layouts.has(name) }

// The text has to have been checked. Adding the same layout again does nothing, so a client may
// retry.
pub fn State.add_layout(edit self, name: Name, text: Str) fails Rejection {
  match @layouts.get(name) {
    none => @layouts.insert(name, LayoutText { text })
    some(saved) => if saved.text != text { fail Rejection.exists }
  }
}

pub fn State.layout(self, name: Name) -> Layout fails Rejection {
  saved = @layouts.get(name) else fail Rejection.missing("layout")
  layout.parse_saved(saved.text) catch _ { panic("a layout is checked before it's saved") }
}

// ## Recordings

pub fn State.recording(self, name: Name) -> Recording fails Rejection {
  @recordings.get(name) else fail Rejection.missing("recording")
}

pub fn Recording.progress(self) -> Progress { @framer.progress(@tracker) }

// Whether a layout's measurements can be taken from the recording's runs. Those were timed,
// numbered and vouched for by the recording's own counter, so the layout's mustn't tell any more
// than that.
pub fn Recording.can_be_read_with(self, layout: Layout) -> Bool {
  claim if result { layout.rhythm == @tracker.rhythm }

  // **The layout's counter can't show a dropout that the recording missed, or pick other frames.**
  // Whatever is sent, the two leave the same remainder by its cycle, and by any shorter period.
  claim if result and layout.counter is some(theirs) {
    @framer is :by_counter(own)
      and theirs.width <= own.counter.width
      and every bits in 0..=theirs.width { own.counter.picks_the_same_frames(theirs, 1 << bits) }
  }

  // **No slow value comes from the wrong frame** because the layout has another counter.
  claim if result {
    every _, measurement in layout.measurements {
      every sample in measurement.samples {
        if sample.period != 1 {
          @framer is :by_counter(own)
            and layout.counter is some(theirs)
            and own.counter.picks_the_same_frames(theirs, sample.period)
        }
      }
    }
  }

  // A layout of the same stream will do if it has the same counter, or none.
  claim if layout.rhythm == @tracker.rhythm {
    if layout.counter is none or (@framer is :by_counter(own) and layout.counter == own.counter) {
      result
    }
  }

  if layout.rhythm != @tracker.rhythm { return false }
  theirs = layout.counter else return true
  @framer.counter() is some(own) and own.ends_with(theirs)
}

// Opening a recording again with the same layout does nothing, so a client may retry.
pub fn State.open(edit self, name: Name, layout_name: Name) fails Rejection {
  match @recordings.get(name) {
    none => {
      layout = @layout(layout_name)
      (tracker, framer) = (Tracker(layout.rhythm), Framer(layout.rhythm, layout.counter))
      @recordings.insert(name, Recording { layout: layout_name, tracker, framer })
    }
    some(recording) => if recording.layout != layout_name { fail Rejection.exists }
  }
}

pub fn State.close(edit self, name: Name) fails Rejection {
  var recording = @recording(name)
  recording.tracker.close()
  recording.framer.catch_up(recording.tracker)
  @recordings.put(name, recording)
}

// Bytes are only ever added at the offset that their sender expects. So none is recorded twice, and
// if two benches feed one recording, the one that falls behind is refused from then on.
pub fn Recording.check_can_append(self, offset: Int) fails Rejection {
  claim succeeds == (@tracker.mode is not :closed and offset == @tracker.received_bytes)

  if @tracker.mode is :closed { fail Rejection.closed }
  if offset != @tracker.received_bytes { fail Rejection.offset(@tracker.received_bytes) }
}

pub fn State.append(edit self, name: Name, offset: Int, bytes: [u8]) fails Rejection {
  var recording = @recording(name)
  recording.check_can_append(offset)
  if bytes.size > window.max_recording_bytes - offset { fail Rejection.full }

  var latest = @window(name, recording.tracker.first_needed_byte(), offset)
  latest.bytes.extend(bytes)
  for run in recording.receive(latest) { @runs.put((name, run.tick), run) }

  @add_to_pages(name, offset, bytes)
  @recordings.put(name, recording)
}

// Returns the runs that began or grew.
fn Recording.receive(edit self, window: Window) -> List<Run> {
  marked = @tracker.receive(window)
  @framer.receive(@tracker, marked, window)
}

fn State.add_to_pages(edit self, name: Name, offset: ByteCount, bytes: [u8]) {
  var done = 0
  while done < bytes.size {
    number = (offset + done) / page_size
    var page = if (offset + done) % page_size == 0 {
      Page { bytes: [] }
    } else {
      @page(name, number)
    }

    part = bytes[done..].first_items(page_size - page.bytes.size)
    page.bytes.extend(part)
    @pages.put((name, number), page)
    done += part.size
  }
}

fn State.page(self, name: Name, number: Int) -> Page {
  @pages.get((name, number)) else panic("every byte that's counted is saved")
}

// Returns a recording's bytes from `first_byte` up to `end_byte`.
pub fn State.window(self, name: Name, first_byte: ByteCount, end_byte: ByteCount) -> Window {
  var bytes = List<u8>()
  while first_byte + bytes.size < end_byte {
    at = first_byte + bytes.size
    page = @page(name, at / page_size)
    bytes.extend(page.bytes[at % page_size..min(page_size, at % page_size + end_byte - at)])
  }

  Window { first_byte, bytes }
}

// Returns up to `limit` of the runs that begin at or after a tick, as they were when the recording
// had got this far.
pub fn State.runs_from(self, name: Name, progress: Progress, tick: Int, limit: Int) -> List<Run> {
  last = progress.last_run else return []
  var found = @runs.all().from((name, tick)).before((name, last.tick)).limit(limit).values()
  if found.size < limit and last.tick >= tick { found.push(last) }
  found
}

// Returns the tick of the last run that begins at or before this one, or 0 if there's none.
pub fn State.run_tick_at(self, name: Name, tick: Int) -> Int {
  var earlier = @runs.all().under(name).through((name, tick)).reversed()
  latest = earlier.next() else return 0
  latest.value().tick
}

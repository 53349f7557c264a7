import server/rules
import server/saved_state_disk
import server/scenarios { write_bytes }
import ./bench { header, pack, rig, stream }
import ./main
import ./rhythm { Rhythm }

fn with_recording(bytes: [u8]) -> State {
  var state = State {}
  state.add_layout("rig", header(rig))
  state.open("flight", "rig")
  state.append("flight", 0, bytes)
  state
}

test "bytes read back as they were appended, across the ends of pages" {
  bytes = List.filled_by(3 * page_size, i => u8(i % 251))
  split = each(1, page_size - 1, page_size, page_size + 1)
  var state = with_recording(bytes[..split])
  state.append("flight", split, bytes[split..])
  (first, end) = (each(0, page_size - 1, page_size), each(page_size, 2 * page_size + 1, bytes.size))
  expect state.window("flight", first, end).bytes == bytes[first..end]
}

test "a recording's runs are found by their ticks, apart from any other recording's" {
  // The stray byte makes the runs begin at ticks 96 and 864.
  stretch = pack(stream(rig, 8, (_, _) => 0))
  var state = with_recording(stretch + [0] + stretch)
  for other in ["early", "late"] {
    state.open(other, "rig")
    state.append(other, 0, List.filled(50, u8(0)) + stretch)
  }

  progress = state.recording("flight").progress()
  expect state.runs_from("flight", progress, 0, 9).map(run => run.tick) == [96, 864]
  expect [95, 96, 863, 864].map(tick => state.run_tick_at("flight", tick)) == [0, 96, 96, 864]
}

test "a listing gets the runs as they were when it began, though the recording has grown" {
  stretch = pack(stream(rig, 8, (_, _) => 0))
  var state = with_recording(stretch)
  earlier = state.recording("flight").progress()
  state.append("flight", stretch.size, stretch + [0] + stretch)
  expect state.runs_from("flight", earlier, 0, 9)
    == [Run { start: 96, tick: 96, phase: 1, subframes: 5 }]
}

// Returns whether the rules allow this edit to a recording that has one run.
fn is_allowed(make_edit: fn(edit State) fails Rejection) -> Bool {
  before = with_recording(pack(stream(rig, 10, (_, _) => 0)))
  var after = copy before, tx = saved_state.fake_tx("", Moment.epoch())
  make_edit(edit after)
  saved_state.run_rules(before, after, edit tx)
  tx.broken_rule is none
}

test "the store refuses a change that rewrites a recording, or that miscounts it" {
  expect is_allowed(state => state.append("flight", 120, [1, 2, 3]))
  expect not is_allowed(state => state.layouts.remove("rig"))
  expect not is_allowed(state => state.add_to_pages("flight", 120, [1]))
  expect not is_allowed(state => state.runs.remove(("flight", 96)))
  expect not is_allowed(state => {
    _ = state.pages.update(("flight", 0), page => { page.bytes[5] = 1 })
  })

  expect not is_allowed(state => {
    _ = state.runs.update(("flight", 96), run => { run.start += 1 })
  })

  expect not is_allowed(state => {
    _ = state.runs.update(("flight", 96), run => { run.subframes += 1 })
  })
}

data OldLayout { name: Text, text: List<u8>, refusal: Text }

const odd_unit = "the unit has an odd space, a hidden character or bytes that aren't UTF-8"

// Earlier builds accepted these, and saved their texts as they came, apart from bad UTF-8.
const old_layouts: List<OldLayout> = [
  OldLayout {
    name: "old",
    text: concat(["{header(rig)}measure pitch signed scale 0.5\nsample 1 from 2\n"]),
    refusal: "ERR layout line 5: expected a name and a unit",
  },
  OldLayout {
    name: "onehot",
    text: concat([header(Rhythm { ..rig, word_bits: 16, markers: [1, 2, 4, 8, 16] })]),
    refusal: "ERR layout line 4: these markers can be read out of step, so steady data could stop a lock",
  },
  OldLayout {
    name: "pasted",
    text: concat(["{header(rig)}measure pitch deg\u{a0}signed scale 0.5\nsample 1 from 2\n"]),
    refusal: "ERR layout line 5: {odd_unit}",
  },
  OldLayout {
    name: "windows",
    text: concat(["{header(rig)}measure lag ", [0xb5], "s\nsample 1 from 2\n"]),
    refusal: "ERR layout line 5: {odd_unit}",
  },
]

// Saves those layouts unchecked, with recordings of two.
fn save_old_data() {
  bytes = pack(stream(rig, 12, (_, word) => if word == 2 { 0xffd } else { 0 }))
  with saved_state.Store = saved_state_disk.open_in(database, "data") {
    database.upkeep().run(() => database.change(rules.no_caller(), (state, _) => {
      for each in old_layouts {
        state.layouts.put(each.name, LayoutText { text: each.text.utf8_lossy() })
      }

      state.open("flight", "old")
      state.append("flight", 0, bytes)
      state.open("second", "pasted")
      state.append("second", 0, bytes)
    }))
  }
}

fn main_on_old_data() -> u8 {
  save_old_data() catch _ { panic("the old data wasn't saved") }
  main.main()
}

fn send(connection: Str, request: [u8]) -> Text {
  write_bytes(connection, request, 1s).bytes().utf8_lossy().trim_end()
}

test "a saved layout keeps its meaning, though a new one like it is refused" with scenarios {
  scenarios.run(main_on_old_data, settings: ["--listen", "127.0.0.1:8090"], () => {
    expect send("ann", "READ flight *\n")
      == "4.125 pitch 2046.5 signed\n8.125 pitch 2046.5 signed\nOK 2"
    expect send("ann", "READ second *\n")
      == "4.125 pitch 2046.5 deg\u{a0}signed\n8.125 pitch 2046.5 deg\u{a0}signed\nOK 2"
    expect send("ann", "REREAD flight old *\n") == send("ann", "READ flight *\n")
    expect send("ann", "REREAD flight onehot *\n") == "ERR mismatch"
    for OldLayout { name, text, refusal } in old_layouts {
      expect send("ann", concat(["LAYOUT {name}\n", text, "END\n"])) == "OK"
      expect send("ann", concat(["LAYOUT {name}\n", text, "# changed\nEND\n"])) == "ERR exists"
      expect send("ann", concat(["LAYOUT {name}-again\n", text, "END\n"])) == refusal
      expect send("ann", "OPEN {name}-flight {name}\n") == "OK"
      expect send("{name}-bench", "FEED {name}-flight 0\nbits") == ""
      expect send("ann", "STATUS {name}-flight\n")
        == "OK searching layout={name} bytes=4 framed=0 skipped=0 pending=32"
    }
  })
}

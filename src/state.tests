import ./bench { pack, rig, stream }

const layout_text = "word_bits 12\nsubframe_words 8\nbits_per_second 96\nmarkers 583 1464 2631 3512"

fn with_recording(bytes: [u8]) -> State {
  var state = State {}
  state.add_layout("rig", layout_text)
  state.open("flight", "rig")
  state.append("flight", 0, bytes)
  state
}

test "bytes read back as they were appended, across the ends of pages" {
  bytes = List.filled_by(3 * page_size, i => u8(i % 251))
  split = each(1, page_size - 1, page_size, page_size + 1)
  var state = with_recording(bytes[..split])
  state.append("flight", split, bytes[split..])
  (first, end) = (each(0, page_size - 1, page_size), each(page_size, 2 * page_size + 1, bytes.size))
  expect state.window("flight", first, end).bytes == bytes[first..end]
}

// Returns whether the rules allow this edit to a recording that has one run.
fn is_allowed(make_edit: fn(edit State) fails Rejection) -> Bool {
  before = with_recording(pack(stream(rig, 10, (_, _) => 0)))
  var after = copy before, tx = saved_state.fake_tx("", Moment.epoch())
  make_edit(edit after)
  saved_state.run_rules(before, after, edit tx)
  tx.broken_rule is none
}

test "the store refuses a change that rewrites a recording, or that miscounts it" {
  expect is_allowed(state => state.append("flight", 120, [1, 2, 3]))
  expect not is_allowed(state => state.layouts.remove("rig"))
  expect not is_allowed(state => state.add_to_pages("flight", 120, [1]))
  expect not is_allowed(state => state.runs.remove(("flight", 96)))
  expect not is_allowed(state => {
    _ = state.pages.update(("flight", 0), page => { page.bytes[5] = 1 })
  })

  expect not is_allowed(state => {
    _ = state.runs.update(("flight", 96), run => { run.start += 1 })
  })

  expect not is_allowed(state => {
    _ = state.runs.update(("flight", 96), run => { run.subframes += 1 })
  })
}

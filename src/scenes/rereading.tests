// Reading a recording with another layout.
import server/scenarios { power_loss, start }
import ../bench { header, pack, rig, stream }
import ./client { feed, save_layout, send, with_closed_recording, with_recording }
import ./samples {
  Series, counted_layout, counted_stream, every_fourth, expect_read, fixed_layout, fuel, losing,
  paired, scaled,
}

with scenarios

const plain_layout = header(rig) + """
  measure second s
    sample * from 2
  """

fn fixed_with(counter: Str) -> Text { fixed_layout.replace("1 from 7[3:0]", counter) }

fn expect_reread(layout: Str, series: Series, seconds: [Int]) {
  expect send("reader", "REREAD flight {layout} {series.name}") == series.listing(seconds)
}

const clock_in_ms = Series { name: "clock", unit: "ms", value_at: scaled(_, 1_000) }
const pair = Series { name: "pair", unit: "n", value_at: paired(_, 1) }

test "a recording is read again with a corrected layout, and keeps its own" {
  markers = each("0x247 0x5b8 0xa47 0xdb8", "583 1464 2631 3512")
  with_closed_recording(counted_layout, counted_stream(), () => {
    save_layout("fixed", fixed_layout.replace("0x247 0x5b8 0xa47 0xdb8", markers))
    save_layout("plain", plain_layout)
    expect_reread("fixed", clock_in_ms, every_fourth(6, 74))
    expect_reread("fixed", fuel, [9, 25, 41, 57, 73])
    expect_reread("fixed", pair, every_fourth(7, 71))
    expect send("reader", "REREAD flight fixed * 7.125 11.125")
      == "7.125 pair 28680 n\n9.125 fuel 9 kg\n10.125 clock 10000 ms\nOK 3"
    expect_reread("plain", Series { name: "second", unit: "s" }, List.filled_by(71, i => 5 + i))

    expect_read(fuel, [5, 21, 37, 53, 69])
    expect send("reader", "STATUS flight")
      == "OK closed layout=own bytes=960 framed=6816 skipped=864 pending=0"
    expect send("reader", "REREAD flight own *") == send("reader", "READ flight *")
  })
}

test "no value of another layout spans a dropout" {
  with_closed_recording(counted_layout, losing(counted_stream(), 69, 74), () => {
    save_layout("fixed", fixed_layout)
    expect_reread("fixed", pair, every_fourth(7, 27) + every_fourth(43, 71))
  })
}

test "no value of another layout spans a slip in a recording with no counter" {
  var bits = counted_stream()
  bits.remove_range(69 * 48, 69 * 48 + 8)
  with_closed_recording(plain_layout, bits, () => {
    save_layout("pairs", "{header(rig)}measure pair n\nsample 4 from 2 +1:2")
    expect_reread("pairs", pair, every_fourth(3, 31) + every_fourth(39, 75))
  })
}

test "an open recording's values are held back by the named layout, across a restart" {
  bytes = pack(counted_stream())
  with_recording(counted_layout, () => {
    save_layout("fixed", fixed_layout)
    expect feed("bench", 0, bytes[..360]) == ""
    first = send("reader", "REREAD flight fixed *")
    expect first.ends_with("\n22.125 clock 22000 ms\nOK 10")

    power_loss()
    start([])
    expect feed("again", 360, bytes[360..372]) == ""
    added = "23.125 pair 94232 n\n25.125 fuel 25 kg\n26.125 clock 26000 ms\n"
    expect send("later-reader", "REREAD flight fixed *") == first.replace("OK 10", "{added}OK 13")
  })
}

test "a REREAD is told the first of its mistakes, and the connection carries on" {
  with_closed_recording(counted_layout, counted_stream(), () => {
    save_layout("fixed", fixed_layout)
    for (request, reason) in [
      ("flight fixed", "args"),
      ("no no * -1", "args"),
      ("no no * 1 2 3", "args"),
      ("no a/b *", "args"),
      ("no no *", "missing recording"),
      ("flight no no", "missing layout"),
      ("flight fixed weight", "missing measurement"),
    ] {
      expect send("reader", "REREAD {request}\nREAD flight * 0 0") == "ERR {reason}\nOK 0"
    }
  })
}

test "a layout of another stream is a mismatch, whatever is asked for" {
  (right, wrong) = each(
    ("word_bits 12", "word_bits 16"),
    ("subframe_words 8", "subframe_words 9"),
    ("bits_per_second 96", "bits_per_second 192"),
    ("0x247 0x5b8 0xa47 0xdb8", "0x5b8 0xa47 0xdb8 0x247"),
    ("0xdb8", "0xdb8 0x123"),
  )

  with_closed_recording(counted_layout, counted_stream(), () => {
    save_layout("other", fixed_layout.replace(right, wrong))
    for selection in ["*", "clock", "weight"] {
      expect send("reader", "REREAD flight other {selection}") == "ERR mismatch"
    }
  })
}

test "a layout may have the recording's counter, its lowest bits or no counter" {
  with_closed_recording(fixed_layout, counted_stream(), () => {
    values = send("reader", "READ flight *")
    expect values.ends_with("\nOK 40")
    for index, counter in ["1 from 7[3:2] 7[1:0]", "1 from 7[1:0]"] {
      save_layout("same-{index}", fixed_with(counter))
      expect send("reader", "REREAD flight same-{index} *") == values
    }

    save_layout("plain", plain_layout)
    expect send("reader", "REREAD flight plain *").ends_with("\nOK 71")
  })
}

// Word 7 has the frame's number from 1, and word 6 counts too, but from 0.
fn twice_counted_stream() -> List<Bool> {
  stream(rig, 80, (second, word) => match word {
    2 => second
    6 => second / 4
    7 => second / 4 + 1
    else => 0
  })
}

test "a counter that isn't the recording's or its lowest bits is a mismatch, whatever is asked for" {
  // The recording's own counter covers the period of `fuel`, but not that of `rare`.
  wider = "{fixed_with("1 from 7")}\nmeasure rare n\nsample 1 from 3\nsample 2 in 17 of 32 from 2"
  (own, bits, other) = each(
    (plain_layout, twice_counted_stream(), fixed_layout),
    (plain_layout, losing(counted_stream(), 72, 88), fixed_layout),
    (counted_layout.replace("7[3:0]", "6[3:0]"), twice_counted_stream(), fixed_layout),
    (fixed_with("1 from 6[3:0]"), counted_stream(), fixed_layout),
    (fixed_with("1 from 7[1:0]"), counted_stream(), fixed_layout),
    (counted_layout, counted_stream(), wider),
    (fixed_layout, counted_stream(), fixed_with("1 from 7[7:0]")),
    (fixed_layout, counted_stream(), fixed_with("1 from 7[3:1]")),
    (fixed_layout, counted_stream(), fixed_with("2 from 7[3:0]")),
    (fixed_layout, counted_stream(), fixed_with("1 from 7[1:0] 7[3:2]")),
  )

  names = ["*", "clock", "fuel", "pair", "rare", "pair,fuel", "no", "no,fuel", "no,pair"]
  with_closed_recording(own, bits, () => {
    save_layout("other", other)
    for query in names[..] + ["clock 0 0", "fuel 0 0"] {
      expect send("reader", "REREAD flight other {query}\nREAD flight * 0 0")
        == "ERR mismatch\nOK 0"
    }
  })
}

// Layouts with a counter.
import server/scenarios { power_loss, start }
import ../bench { flip, header, pack, rig, stream }
import ../rhythm { Rhythm }
import ./client { feed, pour, send, with_closed_recording, with_recording }
import ./samples {
  clock, clocked, counted_layout, counted_stream, every_fourth, expect_read, fixed_layout, fuel,
  losing, weight,
}

with scenarios

test "with a counter, only what lies between the first counter and the last is framed" {
  with_closed_recording(counted_layout, counted_stream(), () => {
    expect send("engineer", "CLOSE flight")
      == "OK closed layout=own bytes=960 framed=6816 skipped=864 pending=0"
    expect send("reader", "GAPS flight") == "0 5 0 480 start\n76 80 7296 7680 end\nOK 2"
    expect_read(clock, every_fourth(6, 74))
    expect_read(fuel, [5, 21, 37, 53, 69])
    expect send("reader", "READ flight weight") == """
      19.125 weight 77848 kg
      35.125 weight 143400 kg
      51.125 weight 208952 kg
      67.125 weight 274504 kg
      OK 4
      """
  })
}

test "a counter in a later subframe numbers its whole frame" {
  with_closed_recording(
    counted_layout.replace("counter 1", "counter 3"),
    counted_stream(80, 3),
    () => {
      expect send("reader", "GAPS flight") == "0 3 0 288 start\n74 80 7104 7680 end\nOK 2"
      expect_read(fuel, [5, 21, 37, 53, 69])
      expect send("reader", "READ flight weight").starts_with("3.125 weight 12296 kg\n")
    },
  )
}

test "subframes stay pending until a counter vouches for them, across restarts" {
  bytes = pack(counted_stream())
  with_recording(counted_layout, () => {
    for (from, to, counts) in [
      (0, 168, "framed=0 skipped=480 pending=864"),
      (168, 180, "framed=672 skipped=480 pending=288"),
      (180, 360, "framed=1824 skipped=480 pending=576"),
    ] {
      expect feed("bench-{from}", from, bytes[from..to]) == ""
      power_loss()
      start([])
      expect send("reader-{to}", "STATUS flight") == "OK locked layout=own bytes={to} {counts}"
    }

    expect send("reader", "GAPS flight") == "0 5 0 480 start\n24 30 2304 2880 pending\nOK 2"

    // The fuel at 21 seconds is framed, but the weight before it still waits for a piece.
    first =
      "5.125 fuel 5 kg\n6.125 clock 6 s\n10.125 clock 10 s\n14.125 clock 14 s\n18.125 clock 18 s\n"
    expect send("reader", "READ flight *") == "{first}OK 5"
    expect feed("last", 360, bytes[360..372]) == ""
    expect send("reader", "READ flight *")
      == "{first}19.125 weight 77848 kg\n21.125 fuel 21 kg\n22.125 clock 22 s\n26.125 clock 26 s\nOK 9"
  })
}

// These are all that's read if nothing is framed from 32 seconds to 41.
fn expect_values_around_frame_9() {
  expect_read(clock, every_fourth(6, 30) + every_fourth(42, 74))
  expect_read(fuel, [5, 21, 53, 69])
  expect_read(weight, [19, 51, 67])
}

test "with a counter, a dropout of more than half a frame doesn't shift the times after it" {
  with_closed_recording(counted_layout, losing(counted_stream(), 69, 74), () => {
    expect send("reader", "GAPS flight").lines()[1] == "32 41 3072 3696 slip=-240"
    expect_values_around_frame_9()
  })
}

test "with a counter, a dropout of ten frames doesn't shift the times after it" {
  with_closed_recording(counted_layout, losing(counted_stream(120), 69, 154), () => {
    expect send("reader", "GAPS flight").lines()[1] == "32 81 3072 3696 slip=-4080"
    expect_read(clock, every_fourth(6, 30) + every_fourth(82, 114))
    expect_read(fuel, [5, 21, 85, 101])
  })
}

test "the loss of exactly one frame is mapped as a miscount, and is only seen with a counter" {
  bits = losing(counted_stream(), 69, 77)
  if each(true, false) {
    with_closed_recording(counted_layout, bits, () => {
      expect send("reader", "GAPS flight")
        == "0 5 0 480 start\n32 41 3072 3552 slip=-384 miscounted\n76 80 6912 7296 end\nOK 3"
      expect_values_around_frame_9()
    })
  } else {
    plain = counted_layout.replace("counter 1 from 7[3:0]", "").cut_text("measure fuel").0
    with_closed_recording(plain, bits, () => {
      expect send("reader", "GAPS flight") == "0 1 0 96 start\n74 76 7104 7296 end\nOK 2"
      expect send("reader", "READ flight clock 38 39") == "38.125 clock 42 s\nOK 1"
    })
  }
}

test "a frame that's sent twice is mapped as a gain" {
  sent = counted_stream()
  with_closed_recording(counted_layout, sent[..40 * 96] + sent[36 * 96..], () => {
    expect send("reader", "GAPS flight").lines()[1] == "36 37 3456 3936 slip=384 miscounted"
    expect_read(clock, every_fourth(6, 74))
    expect_read(fuel, [5, 21, 37, 53, 69])
    expect_read(weight, [19, 51, 67])
  })
}

test "two frames that are sent twice look like a dropout, since a counter never goes back" {
  sent = counted_stream()
  with_closed_recording(fixed_layout, sent[..40 * 96] + sent[32 * 96..], () => {
    expect send("reader", "GAPS flight").lines()[1] == "36 97 3456 3936 slip=-5376 miscounted"
  })
}

// Flips the top bit of these frames' counters.
fn with_damaged_counters(frames: [Int]) -> List<Bool> {
  var bits = counted_stream()
  for frame in frames { flip(edit bits, frame * 384 + 80) }
  bits
}

test "a damaged counter is mapped as a miscount, and shifts no time" {
  with_closed_recording(counted_layout, with_damaged_counters([9]), () => {
    expect send("reader", "GAPS flight").lines()[1] == "32 41 3072 3936 slip=0 miscounted"
    expect_values_around_frame_9()
  })
}

test "a miscount frees the values that were held back, though the lock is kept" {
  bytes = pack(with_damaged_counters([7]))
  with_recording(counted_layout, () => {
    expect feed("bench", 0, bytes[..360]) == ""
    expect send("reader", "READ flight * 18") == "18.125 clock 18 s\nOK 1"
    expect pour("bench", bytes[360..372]) == ""
    expect send("reader", "STATUS flight").starts_with("OK locked")
    expect send("reader", "READ flight * 18")
      == "18.125 clock 18 s\n21.125 fuel 21 kg\n22.125 clock 22 s\nOK 3"
  })
}

test "two damaged counters vouch for nothing, though one is one up on the other" {
  with_closed_recording(counted_layout, with_damaged_counters([9, 10]), () => {
    expect send("reader", "GAPS flight").lines()[1] == "32 45 3072 4320 slip=0 miscounted"
    expect_read(clock, every_fourth(6, 30) + every_fourth(46, 74))
    expect_read(fuel, [5, 21, 53, 69])
    expect_read(weight, [19, 51, 67])
  })
}

test "nothing is read if the counter doesn't count, and a miscount is mapped after an ambiguity" {
  (imitated, notes) = each((0, "miscounted"), (10, "ambiguous miscounted"))
  bits = stream(rig, 80, (second, word) => match word {
    2 => second
    4 if second < imitated => rig.markers[second % 4]
    else => 0
  })

  with_closed_recording(counted_layout, bits, () => {
    expect send("reader", "READ flight *") == "OK 0"
    expect send("reader", "GAPS flight") == "0 80 0 7680 start {notes}\nOK 1"
  })
}

test "a gap is ambiguous even if a run of markers with too few counters came after the imitation" {
  var bits = stream(rig, 60, (second, word) => match word {
    4 if second < 10 => rig.markers[second % 4]
    7 => second / 4
    else => 0
  })

  flip(edit bits, 36 * 96 + 3)
  (seconds, map) = each(
    (34, "0 34 0 3264 start ambiguous\nOK 1"),
    (60, "0 41 0 3936 start ambiguous\n56 60 5376 5760 end\nOK 2"),
  )

  with_closed_recording(counted_layout, bits[..96 * seconds], () => {
    expect send("reader", "GAPS flight") == map
  })
}

test "an accepted counter can still cost most of a flawless recording" {
  rhythm = Rhythm { ..clocked(2), markers: [1, 2] }
  bits = stream(rhythm, 640, (subframe, word) => match (subframe % 2, word) {
    (0, 3) => subframe / 2 % 32
    (1, 3) => 8
    else => 0
  })

  with_closed_recording("{header(rhythm)}counter 1 from 3[4:0]", bits, () => {
    expect send("reader", "STATUS flight")
      == "OK closed layout=own bytes=5120 framed=1728 skipped=39232 pending=0"
  })
}

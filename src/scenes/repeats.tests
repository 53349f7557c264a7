// Subframes that are sent again, in a layout with no counter.
import random
import server/scenarios { close, power_loss, start }
import ../bench { header, pack }
import ../rhythm { Rhythm }
import ./client { feed, pour, send, with_recording }
import ./samples { Series, clock_stream, clocked, going_on_from, long_layout }

with scenarios

fn clock_layout(rhythm: Rhythm) -> Text { "{header(rhythm)}measure clock s\nsample * from 2\n" }

const quarter_clock = Series { name: "clock", unit: "s", fraction: ".25" }

fn expect_each_second_once() {
  expect send("reader", "READ flight *") == quarter_clock.listing(List.filled_by(77, i => i + 1))
}

test "four subframes that are sent again are mapped as a gain, however the bytes arrive" {
  set_time_limit(120s)
  bytes = going_on_from(36 * 64)
  (chunk_size, restarts) = each((bytes.size, false), (1, false), (1, true))
  with_recording(clock_layout(clocked(16)), () => {
    for offset in 0..bytes.size by chunk_size {
      expect feed("bench", offset, bytes[offset..offset + chunk_size]) == ""
      close("bench")
      if restarts {
        power_loss()
        start([])
      }
    }

    expect send("closer", "CLOSE flight").ends_with(" bytes=672 framed=4928 skipped=448 pending=0")
    expect send("reader", "GAPS flight")
      == "0 1 0 64 start\n38 38 2432 2688 slip=256\n78 80 5248 5376 end\nOK 3"
    expect_each_second_once()
  })
}

test "any repeat of less than half a frame is mapped as a gain, and a tie is taken for a loss" {
  (bit, gap) = each(
    (33 * 64, "38 38 2432 2880 slip=448"),
    (40 * 64 - 296, "38 38 2432 2728 slip=296"),
    (37 * 64, "38 38 2432 2624 slip=192"),
    (48 * 64, "38 49 2432 2624 slip=-512"),
  )

  with_recording(clock_layout(clocked(16)), () => {
    expect feed("bench", 0, going_on_from(bit)) == ""
    expect send("engineer", "CLOSE flight").starts_with("OK closed")
    expect send("reader", "GAPS flight").lines()[1] == gap
    if bit < 40 * 64 { expect_each_second_once() }
  })
}

test "a lock is held through a repeat, so the first new subframe needs no more markers than usual" {
  bytes = going_on_from(33 * 64)
  with_recording(clock_layout(clocked(16)), () => {
    expect feed("bench", 0, bytes[..8 * 47]) == ""
    expect send("reader", "STATUS flight")
      == "OK locked layout=own bytes=376 framed=2368 skipped=512 pending=128"
    expect pour("bench", bytes[8 * 47..8 * 48]) == ""
    expect send("reader", "READ flight * 37") == quarter_clock.listing([37, 38])
  })
}

test "while a repeat is skipped, no value is held back, and the gap is mapped as the end" {
  bytes = going_on_from(33 * 64)
  with_recording(long_layout, () => {
    // The pair at 35 seconds waits for a piece.
    expect feed("bench", 0, bytes[..320]) == ""
    expect send("reader", "READ flight * 34") == quarter_clock.listing([34])

    expect pour("bench", bytes[320..376]) == ""
    expect send("reader", "STATUS flight")
      == "OK locked layout=own bytes=376 framed=2368 skipped=512 pending=128"
    expect send("reader", "READ flight * 34") == quarter_clock.listing([34, 35, 36, 37])
    expect send("reader", "GAPS flight")
      == "0 1 0 64 start\n38 45 2432 2880 end\n45 47 2880 3008 pending\nOK 3"

    expect send("engineer", "CLOSE flight")
      == "OK closed layout=own bytes=376 framed=2368 skipped=640 pending=0"
    expect send("reader", "GAPS flight") == "0 1 0 64 start\n38 47 2432 3008 end\nOK 2"
  })
}

test "wherever a bench jumps by less than half a frame, each sample is listed once at its true time" (
  seed: u32,
) {
  var rng = random.new(seed)
  rhythm = Rhythm { ..clocked(2), markers: bench.recommended_markers(rng.between(2, 64)) }
  sent = clock_stream(rhythm, 400)

  // It goes back or forward four times. Each may take two jumps, the second soon after the first.
  var bits = List<Bool>(), from = 0, whole_seconds = List<Int>()
  for turn in 1..=4 {
    var to = 80 * 64 * turn + rng.below(64)
    whole_seconds.extend([80 * turn - 3, 80 * turn + 45])
    jumps = rng.between(1, 2)
    most = (rhythm.frame_bits() / 2 - 1) / jumps
    for _ in 0..jumps {
      bits.extend(sent[from..to])
      from = to + [rng.between(-most, most), 64 * rng.between(-most / 64, 0), -most][rng.below(3)]
      to = from + rng.between(3 * 64, 10 * 64)
    }
  }

  with_recording(clock_layout(rhythm), () => {
    expect feed("bench", 0, []) == ""
    for chunk in pack(bits + sent[from..]).chunks(rng.between(30, 300)) {
      expect pour("bench", chunk) == ""
    }

    listing = send("reader", "READ flight *")
    seconds = List.filled_by(400, i => i).filter(i => listing.contains(" clock {i} s"))
    expect seconds.size > 200 and whole_seconds.all(second => seconds.has(second))
    expect listing == quarter_clock.listing(seconds)
  })
}

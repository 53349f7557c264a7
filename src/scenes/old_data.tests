// Starts the server on what earlier builds saved. Each file in old_data/ is the journal that one of
// them left as data/state.1, with these recordings:
// - `b`, `late` and `done` have the layout `long`, and were fed the first 376, the first 480 and
//   all 696 of `repeating_bytes`. Only `done` was closed. `unfed` has that layout and no bytes.
// - `c` has `counted_layout`'s counter and clock, and the first 660 of `counted_bytes`.
import server/scenarios { power_loss, start }
import ../bench { pack }
import ../main
import ./client { pour, send }
import ./samples {
  clock, clock_stream, clocked, counted_stream, every_fourth, going_on_from, losing,
}

with scenarios

// This build's tracker timed its own runs, and took a repeat for a loss.
const before_timekeepers: [u8] = embed "old_data/before_timekeepers.journal"

// This one gave a recording with no counter a timekeeper, when it was first fed.
const with_timekeepers: [u8] = embed "old_data/with_timekeepers.journal"

fn with_old_data(journal: [u8], scenario: fn()) {
  settings = ["--listen", "127.0.0.1:8090"]
  scenarios.run(main.main, settings: settings, files: [("data/state.1", journal)], scenario)
}

// Subframes 0 to 39, and then 33 to 79.
fn repeating_bytes() -> List<u8> { going_on_from(33 * 64) }

// Frame 9 is lost.
fn counted_bytes() -> List<u8> { pack(losing(counted_stream(), 72, 80)) }

// Feeds the bytes from `offset` on. The power then fails, so the recording has to be read anew.
fn feed_on(recording: Str, offset: Int, bytes: [u8]) {
  expect pour("bench", concat(["FEED {recording} {offset}\n", bytes[offset..]])) == ""
  power_loss()
  start([])
}

test "a recording that was saved while a repeat was being skipped goes on skipping it" {
  with_old_data(with_timekeepers, () => {
    expect send("first-reader", "STATUS b")
      == "OK locked layout=long bytes=376 framed=2368 skipped=512 pending=128"
    feed_on("b", 376, repeating_bytes())
    expect send("engineer", "CLOSE b")
      == "OK closed layout=long bytes=696 framed=4928 skipped=640 pending=0"

    for name in ["b", "done"] {
      expect send("reader", "GAPS {name}")
        == "0 1 0 64 start\n38 38 2432 2880 slip=448\n78 80 5440 5568 end\nOK 3"
      expect send("reader", "READ {name} pair") == """
        3.25 pair 196616 n
        19.25 pair 1245208 n
        51.25 pair 3342392 n
        67.25 pair 4390984 n
        OK 4
        """
    }
  })
}

test "a repeat that an earlier build took for a loss keeps its times" {
  with_old_data(before_timekeepers, () => {
    expect send("first-reader", "STATUS b")
      == "OK locked layout=long bytes=376 framed=2624 skipped=256 pending=128"
    feed_on("b", 376, repeating_bytes())
    for name in ["b", "done"] {
      expect send("engineer", "CLOSE {name}")
        == "OK closed layout=long bytes=696 framed=5184 skipped=384 pending=0"
      expect send("reader", "GAPS {name}")
        == "0 1 0 64 start\n38 50 2432 2624 slip=-576\n94 96 5440 5568 end\nOK 3"
      expect send("reader", "READ {name} pair 50 70")
        == "51.25 pair 2293800 n\n67.25 pair 3342392 n\nOK 2"
    }
  })
}

test "later runs go on from the times that an earlier build gave" {
  (journal, gaps) = each(
    (before_timekeepers, "38 50 2432 2624 slip=-576\n94 100 5440 5632 slip=-192\n114 116"),
    (with_timekeepers, "38 38 2432 2880 slip=448\n78 84 5440 5632 slip=-192\n98 100"),
  )

  with_old_data(journal, () => {
    feed_on("late", 480, repeating_bytes() + pack(clock_stream(clocked(16), 100)[83 * 64..]))
    expect send("reader", "GAPS late") == "0 1 0 64 start\n{gaps} 6528 6656 pending\nOK 4"
  })
}

test "a recording that an earlier build only opened is fed as a new one is" {
  with_old_data(each(before_timekeepers, with_timekeepers), () => {
    feed_on("unfed", 0, repeating_bytes())
    expect send("reader", "GAPS unfed")
      == "0 1 0 64 start\n38 38 2432 2880 slip=448\n78 80 5440 5568 pending\nOK 3"
  })
}

test "a recording with a counter that an earlier build saved goes on from its last counters" {
  with_old_data(each(before_timekeepers, with_timekeepers), () => {
    expect send("first-reader", "STATUS c")
      == "OK locked layout=counted bytes=660 framed=4032 skipped=960 pending=288"
    feed_on("c", 660, counted_bytes())
    expect send("reader", "GAPS c")
      == "0 5 0 480 start\n32 41 3072 3552 slip=-384 miscounted\n76 80 6912 7296 pending\nOK 3"
    expect send("reader", "READ c clock")
      == clock.listing(every_fourth(6, 30) + every_fourth(42, 74))
  })
}

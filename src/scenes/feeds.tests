// Opening, feeding and closing a recording, and what a connection may be sent.
import tasks
import server/scenarios { close, power_loss, send_sigterm, set_disk_fault, start, write_bytes }
import ../bench { pack, rig, stream }
import ./client { feed, pour, send, with_recording, with_server }
import ./samples { clean_bytes, counted_layout, flight_layout, long_layout }

with scenarios

const ten_subframes = "OK locked layout=own bytes=120 framed=672 skipped=96 pending=192"

test "a recording searches, locks and closes, and its counts add up" {
  with_recording(flight_layout, () => {
    bytes = clean_bytes(10)
    expect feed("bench", 0, bytes[..61]) == ""
    expect send("reader", "STATUS flight")
      == "OK searching layout=own bytes=61 framed=0 skipped=0 pending=488"
    expect pour("bench", bytes[61..]) == ""
    expect send("reader", "STATUS flight") == ten_subframes
    expect send("engineer", "CLOSE flight")
      == "OK closed layout=own bytes=120 framed=672 skipped=288 pending=0"
    expect pour("bench", [0]) == "ERR closed"
  })
}

test "a recording that's closed with no feed has nothing in it, and takes no bits" {
  with_recording(each(long_layout, counted_layout), () => {
    expect send("engineer", "CLOSE flight")
      == "OK closed layout=own bytes=0 framed=0 skipped=0 pending=0"
    expect send("reader", "GAPS flight") == "OK 0"
    expect send("reader", "READ flight *") == "OK 0"
    expect feed("bench", 0, []) == "ERR closed"
  })
}

test "a request about a recording is told what's wrong with it" {
  with_recording(flight_layout, () => {
    for (request, reply) in [
      ("OPEN flight own", "OK"),
      ("OPEN flight other", "ERR exists"),
      ("OPEN second other", "ERR missing layout"),
      ("OPEN second", "ERR args"),
      ("STATUS second", "ERR missing recording"),
      ("CLOSE second", "ERR missing recording"),
    ] {
      expect send("engineer", request) == reply
    }
  })
}

test "a line that isn't a command closes the connection, and the lines after it aren't run" {
  with_server(() => {
    reply = write_bytes("stranger", "HELLO\nLAYOUT rig\n{flight_layout}\nEND\n", 1s)
    expect reply.bytes() == "ERR unknown\n"
    expect reply.is_closed()
    expect send("rambler", "x".repeat(5_000)) == "ERR long"
  })
}

test "the bits after a refused FEED aren't run as commands" {
  with_recording(flight_layout, () => {
    for (request, reply) in [
      ("FEED flight", "ERR args"),
      ("FEED flight -1", "ERR args"),
      ("FEED flight 1", "ERR offset 0"),
      ("FEED second 0", "ERR missing recording"),
    ] {
      expect send(request, "{request}\nCLOSE flight") == reply
    }

    expect send("reader", "STATUS flight").starts_with("OK searching")
  })
}

test "a bench carries on where it left off, after a lost connection, a shutdown or a power failure" {
  with_recording(flight_layout, () => {
    bytes = clean_bytes(10)
    expect feed("first", 0, bytes[..30]) == ""
    close("first")
    expect feed("second", 30, bytes[30..70]) == ""
    send_sigterm()
    start([])
    expect feed("third", 70, bytes[70..101]) == ""
    power_loss()
    start([])
    expect feed("repeat", 70, bytes[70..]) == "ERR offset 101"
    expect feed("fourth", 101, bytes[101..]) == ""
    expect send("reader", "STATUS flight") == ten_subframes
  })
}

test "of several benches that feed one recording at once, only one is recorded" {
  with_recording(flight_layout, () => {
    replies =
      simulate(only: [], () => tasks.map_index(3, i => feed("bench-{i}", 0, clean_bytes(10))))
    expect replies.sorted() == ["", "ERR offset 120", "ERR offset 120"]
    expect send("reader", "STATUS flight") == ten_subframes
  })
}

test "bits that can't be saved aren't counted, and the bench is told" {
  with_recording(flight_layout, () => {
    set_disk_fault(:full)
    expect feed("bench", 0, clean_bytes(10)) == "ERR full"
    expect send("reader", "STATUS flight").contains(" bytes=0 ")
    set_disk_fault(:ok)
    expect feed("again", 0, clean_bytes(10)) == ""
    expect send("reader", "STATUS flight") == ten_subframes
  })
}

// This runs many times, each with a different fault inside `simulate`.
test "whatever fails during a feed, a bench that resumes loses no bit and repeats none" {
  with_recording(flight_layout, () => {
    var bits = stream(rig, 18, (subframe, _) => subframe % 16)
    bits.remove_range(9 * 96 + 40, 9 * 96 + 48)
    bytes = pack(bits)
    expect feed("before", 0, bytes[..90]) == ""
    expect saved_bytes() == 90
    simulate(() => { _ = feed("during", 90, bytes[90..190]) })

    offset = saved_bytes()
    expect 90 <= offset <= 190  // The bytes may have arrived in several parts.
    resume(offset, bytes)
    power_loss()
    start([])
    expect send("reader", "GAPS flight")
      == "0 1 0 96 start\n8 11 768 1048 slip=-8\n16 18 1528 1720 pending\nOK 3"
    expect send("reader", "READ flight height 5 12")
      == "5.958333333 height 33 ft\n11.958333333 height 84 ft\nOK 2"
  })
}

// A lost connection's last bytes may be saved after the bench has asked where to resume. The server
// then refuses the repeat, and gives the new offset.
fn resume(first_offset: Int, bytes: [u8]) {
  var offset = first_offset
  loop {
    reply = feed("from-{offset}", offset, bytes[offset..])
    if reply == "" { return }
    expect reply.starts_with("ERR offset ")
    later = reply.trim_prefix("ERR offset ").to_int() else panic("no offset in {reply}")
    expect later > offset
    offset = later
  }
}

fn saved_bytes() -> Int {
  status = send("asker", "STATUS flight")
  close("asker")
  status.words().get(3)?.trim_prefix("bytes=").to_int() else panic("no count in {status}")
}

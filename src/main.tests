// These tests run the real main on a simulated network, disk and clock.
import random
import tasks
import server/scenarios { close, power_loss, send_sigterm, set_disk_fault, start, write_bytes }
import ./bench { flip, header, pack, rig, stream }
import ./model
import ./rhythm { Rhythm }

with scenarios

const flight_layout = header(rig) + """
  measure height ft scale 0.5 offset -10
    sample 2,4 from 8[3:0] +1:2[3:0]
  measure pitch deg signed
    sample * from 3[3:0]
  measure gear flag
    sample 3 from 5[0]
  """

fn with_server(scenario: fn()) {
  scenarios.run(main, settings: ["--listen", "127.0.0.1:8090"], scenario)
}

// Sends a request on the named connection, which stays open. Returns the reply, which is empty if
// there wasn't one.
fn send(connection: Str, request: Str) -> Text {
  write_bytes(connection, "{request}\n", 10s).bytes().utf8_lossy().trim_end()
}

test "a layout is kept under its name, and never replaced" {
  with_server(() => {
    expect send("ann", "LAYOUT rig\n{flight_layout}\nEND") == "OK"
    power_loss()
    start([])
    expect send("bo", "LAYOUT rig\n{flight_layout.replace("96", "97")}\nEND") == "ERR exists"
    expect send("bo", "LAYOUT rig\n{flight_layout}\nEND") == "OK"
  })
}

test "of different texts that are checked under one name at once, only one is saved" {
  texts = List.filled_by(3, i => "LAYOUT rig\n{counted_layout}\n# text {i}\nEND")
  with_server(() => {
    replies = simulate(only: [], () => tasks.map_index(3, i => send("engineer-{i}", texts[i])))
    expect replies.sorted() == ["ERR exists", "ERR exists", "OK"]
    expect texts.map(text => send("later", text)) == replies
  })
}

test "a rejected layout gets one reply, and the connection carries on" {
  with_server(() => {
    expect send("ann", "LAYOUT a/b\n{flight_layout}\nEND") == "ERR args"
    expect send("ann", "LAYOUT rig\n{flight_layout.replace("12", "40")}\nEND")
      == "ERR layout line 1: a word has 8 to 32 bits"
    expect send("ann", "LAYOUT rig\n{flight_layout}\nEND") == "OK"
  })
}

fn climb_with(measure: Str) -> Text { "{header(rig)}measure {measure}\nsample 1 from 2\n" }

test "a measurement whose unit was forgotten is refused, and its layout isn't saved" {
  with_server(() => {
    for measure in ["pitch signed scale 0.5", "pitch signed", "pitch scale 0.5", "pitch offset"] {
      expect send("ann", "LAYOUT climb\n{climb_with(measure)}END")
        == "ERR layout line 5: expected a name and a unit"
      expect send("ann", "OPEN flight climb") == "ERR missing layout"
    }
  })
}

// Sends a layout that needn't be UTF-8, with this after the word `measure`.
fn send_pasted(name: Str, measure: [u8]) -> Text {
  start = "LAYOUT {name}\n{header(rig)}measure "
  pour("ann", concat([start, measure, "\nsample 1 from 2\nEND\n"]))
}

test "a unit that pasting has spoiled is refused, and its layout isn't saved" {
  with_server(() => {
    for measure in [
      concat(["pitch deg\u{a0}signed scale 0.5"]),
      concat(["pitch deg\u{202f}signed scale 0.5"]),
      concat(["pitch deg\u{3000}signed scale 0.5"]),
      concat(["pitch signed\u{200b} scale 0.5"]),
      concat(["lag ", [0xb5], "s"]),
    ] {
      expect send_pasted("climb", measure)
        == "ERR layout line 5: the unit has an odd space, a hidden character or bytes that aren't UTF-8"
      expect send("ann", "OPEN flight climb") == "ERR missing layout"
    }
  })
}

test "a unit in UTF-8 is read back as it was sent, and a comment may hold anything" {
  unit = each("µs", "°C", "m/s²")
  with_server(() => {
    expect send_pasted("climb", concat(["a {unit} # \u{a0} ", [0xb5]])) == "OK"
    expect send("ann", "OPEN flight climb") == "OK"
    expect feed("bench", 0, pitch_bytes()) == ""
    expect send("reader", "READ flight * 8") == "8.125 a 4093 {unit}\nOK 1"
  })
}

test "markers that steady data could make a second rhythm of are refused" {
  with_server(() => {
    for (word_bits, markers) in [
      (16, [1, 2, 4, 8, 16]),
      (16, [1, 4, 16, 2, 8]),
      (16, [0xfffe, 0xfffd, 0xfffb, 0xfff7, 0xffef]),
      (32, [0x1234_5678, 0x2345_678a, 0x3456_78aa, 0x4567_8aaa, 0x5678_aaaa]),
    ] {
      expect send("ann", "LAYOUT rig\n{header(Rhythm { ..rig, word_bits, markers })}END")
        == "ERR layout line 4: these markers can be read out of step, so steady data could stop a lock"
    }
  })
}

test "a line that isn't a command closes the connection, and the lines after it aren't run" {
  with_server(() => {
    reply = write_bytes("stranger", "HELLO\nLAYOUT rig\n{flight_layout}\nEND\n", 1s)
    expect reply.bytes() == "ERR unknown\n"
    expect reply.is_closed()
    expect send("rambler", "x".repeat(5_000)) == "ERR long"
  })
}

// Starts the server with the recording "flight" open. Its layout is saved as "own".
fn with_recording(layout: Str, scenario: fn()) {
  with_server(() => {
    expect send("engineer", "LAYOUT own\n{layout}\nEND\nOPEN flight own") == "OK\nOK"
    scenario()
  })
}

// Returns what the server says within a second, which is nothing if all is well.
fn pour(connection: Str, bytes: [u8]) -> Text {
  write_bytes(connection, bytes, 1s).bytes().utf8_lossy().trim_end()
}

fn feed(connection: Str, offset: Int, bytes: [u8]) -> Text {
  pour(connection, concat(["FEED flight {offset}\n", bytes]))
}

// Each subframe takes 12 bytes.
fn clean_bytes(subframes: Int) -> List<u8> {
  pack(stream(rig, subframes, (subframe, _) => subframe))
}

const ten_subframes = "OK locked layout=own bytes=120 framed=672 skipped=96 pending=192"

test "a recording searches, locks and closes, and its counts add up" {
  with_recording(flight_layout, () => {
    bytes = clean_bytes(10)
    expect feed("bench", 0, bytes[..61]) == ""
    expect send("reader", "STATUS flight")
      == "OK searching layout=own bytes=61 framed=0 skipped=0 pending=488"
    expect pour("bench", bytes[61..]) == ""
    expect send("reader", "STATUS flight") == ten_subframes
    expect send("engineer", "CLOSE flight")
      == "OK closed layout=own bytes=120 framed=672 skipped=288 pending=0"
    expect pour("bench", [0]) == "ERR closed"
  })
}

test "a request about a recording is told what's wrong with it" {
  with_recording(flight_layout, () => {
    for (request, reply) in [
      ("OPEN flight own", "OK"),
      ("OPEN flight other", "ERR exists"),
      ("OPEN second other", "ERR missing layout"),
      ("OPEN second", "ERR args"),
      ("STATUS second", "ERR missing recording"),
      ("CLOSE second", "ERR missing recording"),
    ] {
      expect send("engineer", request) == reply
    }
  })
}

test "the bits after a refused FEED aren't run as commands" {
  with_recording(flight_layout, () => {
    for (request, reply) in [
      ("FEED flight", "ERR args"),
      ("FEED flight -1", "ERR args"),
      ("FEED flight 1", "ERR offset 0"),
      ("FEED second 0", "ERR missing recording"),
    ] {
      expect send(request, "{request}\nCLOSE flight") == reply
    }

    expect send("reader", "STATUS flight").starts_with("OK searching")
  })
}

test "a bench carries on where it left off, after a lost connection, a shutdown or a power failure" {
  with_recording(flight_layout, () => {
    bytes = clean_bytes(10)
    expect feed("first", 0, bytes[..30]) == ""
    close("first")
    expect feed("second", 30, bytes[30..70]) == ""
    send_sigterm()
    start([])
    expect feed("third", 70, bytes[70..101]) == ""
    power_loss()
    start([])
    expect feed("repeat", 70, bytes[70..]) == "ERR offset 101"
    expect feed("fourth", 101, bytes[101..]) == ""
    expect send("reader", "STATUS flight") == ten_subframes
  })
}

test "of several benches that feed one recording at once, only one is recorded" {
  with_recording(flight_layout, () => {
    replies =
      simulate(only: [], () => tasks.map_index(3, i => feed("bench-{i}", 0, clean_bytes(10))))
    expect replies.sorted() == ["", "ERR offset 120", "ERR offset 120"]
    expect send("reader", "STATUS flight") == ten_subframes
  })
}

test "bits that can't be saved aren't counted, and the bench is told" {
  with_recording(flight_layout, () => {
    set_disk_fault(:full)
    expect feed("bench", 0, clean_bytes(10)) == "ERR full"
    expect send("reader", "STATUS flight").contains(" bytes=0 ")
    set_disk_fault(:ok)
    expect feed("again", 0, clean_bytes(10)) == ""
    expect send("reader", "STATUS flight") == ten_subframes
  })
}

test "the map has the start, each slip with its size, and what's left at the end" {
  with_recording(flight_layout, () => {
    expect send("reader", "GAPS flight") == "OK 0"

    var bits = stream(rig, 30, (_, _) => 0)
    bits.insert(19 * 96 + 50, true)
    bits.remove_range(9 * 96 + 40, 9 * 96 + 49)
    expect feed("bench", 0, pack(bits)) == ""
    settled = "0 1 0 96 start\n8 11 768 1047 slip=-9\n18 21 1719 2008 slip=1\n"
    expect send("reader", "GAPS flight") == "{settled}28 30 2680 2872 pending\nOK 4"

    expect pour("bench", List.filled(72, u8(0))) == ""
    expect send("reader", "GAPS flight")
      == "{settled}28 30.885416666 2680 2957 end\n30.885416666 36 2957 3448 pending\nOK 5"

    _ = send("engineer", "CLOSE flight")
    expect send("reader", "GAPS flight") == "{settled}28 36 2680 3448 end\nOK 4"
  })
}

test "a damaged marker is mapped as a slip of no bits, and nothing is read around it" {
  with_recording(flight_layout, () => {
    var bits = stream(rig, 20, (subframe, _) => subframe % 8)
    flip(edit bits, 963)
    expect feed("bench", 0, pack(bits)) == ""
    expect send("reader", "GAPS flight")
      == "0 1 0 96 start\n8 12 768 1152 slip=0\n18 20 1728 1920 pending\nOK 3"
    expect send("reader", "READ flight pitch 7 13")
      == "7.333333333 pitch 7 deg\n12.333333333 pitch 4 deg\nOK 2"
  })
}

test "the map says when data that imitates the markers is what prevents a lock" {
  with_recording(flight_layout, () => {
    bytes = pack(stream(rig, 35, (subframe, word) => {
      if word == 4 and subframe < 10 { rig.markers[subframe % 4] } else { 0 }
    }))

    expect feed("bench", 0, bytes[..120]) == ""
    expect send("reader", "GAPS flight").starts_with("0 4.885416666 0 469 start ambiguous\n")
    expect pour("bench", bytes[120..240]) == ""

    // The doubt that the imitation left is saved too.
    power_loss()
    start([])
    expect feed("again", 240, bytes[240..]) == ""
    expect send("later-reader", "GAPS flight")
      == "0 26 0 2496 start ambiguous\n33 35 3168 3360 pending\nOK 2"
  })
}

test "a lock stops waiting with the byte that completes one second rhythm, though another may come" {
  bytes = pack(stream(rig, 10, (subframe, word) => match (subframe, word) {
    (3..=6, 2) | (4..=7, 4) => rig.markers[subframe % 4]
    else => 0
  }))

  with_recording(flight_layout, () => {
    expect feed("bench", 0, []) == ""
    for byte in bytes[..74] { expect pour("bench", [byte]) == "" }
    expect send("reader", "STATUS flight").ends_with(" framed=0 skipped=0 pending=592")
    expect pour("bench", [bytes[74]]) == ""
    expect send("reader", "STATUS flight").ends_with(" framed=0 skipped=109 pending=491")
  })
}

test "a damaged marker or a slip doesn't hand the lock to data that imitates the markers" {
  var bits = stream(rig, 40, (subframe, word) => match word {
    2 => subframe
    4 => rig.markers[subframe % 4]
    5 => 999
    else => 0
  })

  if each(true, false) {
    flip(edit bits, 963)
  } else {
    bits = bits[..1055] + List.filled(36, false) + bits[1055..]
  }

  with_recording(flight_layout, () => {
    expect feed("bench", 0, pack(bits)) == ""
    expect send("engineer", "CLOSE flight").contains(" framed=0 ")
    expect send("reader", "READ flight *") == "OK 0"
    expect send("reader", "GAPS flight").ends_with(" start ambiguous\nOK 1")
  })
}

test "a map that takes several batches has every gap once" {
  with_recording(flight_layout, () => {
    // Each stretch of eight subframes is followed by a byte too many.
    stretch = clean_bytes(8) + [0]
    expect feed("bench", 0, List.filled(600, stretch).flat_map(bytes => bytes)) == ""
    map = send("reader", "GAPS flight")
    expect map.count(" slip=8\n") == 599 and map.ends_with("pending\nOK 601")
  })
}

test "a listing that takes several batches has every value once" {
  // The first has 300 runs of five subframes, and the second has one run of 2,397.
  (stretches, length) = each((300, 8), (1, 2_400))
  with_recording(flight_layout, () => {
    stretch = pack(stream(rig, length, (subframe, _) => subframe % 8)) + [0]
    expect feed("bench", 0, List.filled(stretches, stretch).flat_map(bytes => bytes)) == ""

    var lines = List<Text>()
    for second in 2..stretches * length {
      if 1 <= second % length < length - 2 {
        lines.push("{second}.333333333 pitch {second % 8} deg")
      }
    }

    listed =
      send("reader", "READ flight pitch,gear 2").lines().filter(line => line.ends_with("deg"))
    expect listed.join("\n") == lines.join("\n")
  })
}

test "a reader chooses measurements and times" {
  with_recording(flight_layout, () => {
    expect send("reader", "READ flight *") == "OK 0"
    expect feed("bench", 0, clean_bytes(12)) == ""
    expect send("reader", "READ flight * 6 8.4") == """
      6.333333333 pitch 6 deg
      6.614583333 gear 0 flag
      7.333333333 pitch 7 deg
      7.958333333 height 50 ft
      8.333333333 pitch -8 deg
      OK 5
      """
    expect send("reader", "READ flight gear,height,gear 5.958333333 7.958333333")
      == "5.958333333 height 33 ft\n6.614583333 gear 0 flag\nOK 2"

    for (request, reply) in [
      ("flight * 8 6", "OK 0"),
      ("flight * 999999999999999999", "OK 0"),
      ("flight * -1", "ERR args"),
      ("flight * 1 2 3", "ERR args"),
      ("flight gear,yaw", "ERR missing measurement"),
      ("second *", "ERR missing recording"),
    ] {
      expect send("reader", "READ {request}") == reply
    }
  })
}

fn pitch_bytes() -> List<u8> {
  pack(stream(rig, 12, (_, word) => if word == 2 { 0xffd } else { 0 }))
}

test "a signed measurement that has its unit reads as negative" {
  with_recording(climb_with("pitch deg signed scale 0.5"), () => {
    expect feed("bench", 0, pitch_bytes()) == ""
    expect send("reader", "READ flight *") == "4.125 pitch -1.5 deg\n8.125 pitch -1.5 deg\nOK 2"
    expect send("engineer", "LAYOUT gauge\n{climb_with("offset mm signed")}END") == "OK"
  })
}

test "shifted markers that are too few for a second rhythm are accepted, and lock" {
  rhythm = each(
    Rhythm { ..rig, word_bits: 16, markers: [1, 2, 4, 8] },
    Rhythm { ..rig, word_bits: 16, markers: [1, 2, 4, 16, 8] },
    Rhythm { ..rig, word_bits: 16, markers: List.filled_by(64, i => i + 1) },
    Rhythm { ..rig, word_bits: 8, markers: [1, 2, 4, 8, 16] },
  )

  with_recording(header(rhythm), () => {
    expect feed("bench", 0, pack(stream(rhythm, 100, (_, _) => 0))) == ""
    status = send("reader", "STATUS flight")
    expect status.starts_with("OK locked") and status.contains(" skipped={8 * rhythm.word_bits} ")
  })
}

test "the recommended markers frame a flawless hour of data that counts" {
  markers = bench.recommended_markers(each(2, 4, 16, 64))
  rhythm = Rhythm { ..rig, word_bits: 16, bits_per_second: 128, markers }
  bits = stream(rhythm, 3_600, (subframe, word) => match word {
    2 => subframe % 60
    3 => subframe % markers.size + 1
    4 => subframe
    else => 0
  })

  with_recording(header(rhythm), () => {
    expect feed("bench", 0, pack(bits)) == ""
    expect send("engineer", "CLOSE flight")
      == "OK closed layout=own bytes=57600 framed=460416 skipped=384 pending=0"
  })
}

test "a value whose pieces lie on both sides of a slip is left out" {
  with_recording(flight_layout, () => {
    var bits = stream(rig, 18, (subframe, _) => subframe % 16)
    bits.remove_range(9 * 96 + 40, 9 * 96 + 43)
    expect feed("bench", 0, pack(bits)) == ""
    expect send("reader", "READ flight height 5 14")
      == "5.958333333 height 33 ft\n11.958333333 height 84 ft\n13.958333333 height 101 ft\nOK 3"
  })
}

test "a value that spans a slip is left out, though data then passes for the next two markers" {
  // Five bits late, each of these markers reads as itself if the right five bits follow it.
  rhythm = Rhythm { ..rig, word_bits: 8, bits_per_second: 64, markers: [0xa5, 0x5a] }
  var bits = stream(rhythm, 24, (subframe, word) => match (subframe, word) {
    (16, 2) => 0x28
    (17, 2) => 0xd0
    (_, 3 | 6) => 1
    else => 0
  })

  bits.remove_range(15 * 64 + 24, 15 * 64 + 29)
  with_recording("{header(rhythm)}measure depth m\nsample * from 3 6", () => {
    expect feed("bench", 0, pack(bits)) == ""
    expect send("reader", "READ flight depth 13") == "13.25 depth 257 m\nOK 1"
  })
}

test "the server agrees with a plain model, and a reader who polls sees values only added" (
  seed: u32,
) {
  var rng = random.new(seed)
  expect_to_agree_as_it_is_fed(model.random_design(edit rng), edit rng)
}

test "the server agrees with the model on layouts with a counter and slow measurements" (
  seed: u32,
) {
  var rng = random.new(seed)
  expect_to_agree_as_it_is_fed(model.random_counted_design(edit rng), edit rng)
}

test "the server agrees with the model on long frames, and subframes that are sent again" (
  seed: u32,
) {
  var rng = random.new(seed)
  expect_to_agree_as_it_is_fed(model.random_long_design(edit rng), edit rng)
}

fn expect_to_agree_as_it_is_fed(design: model.Design, edit rng: random.Rng) {
  bits = design.random_stream(edit rng)
  whole = design.analyze(bits).closed()
  correction = design.random_correction(edit rng)
  with_recording(design.text(), () => {
    save_layout("other", correction.text())
    expect feed("bench", 0, []) == ""
    var fed = 0
    for chunk in pack(bits).chunks(bits.size / 50 + rng.below(20)) {
      expect pour("bench", chunk) == ""
      fed += 8 * chunk.size
      so_far = design.analyze(bits[..fed])
      expect_agreement(so_far, edit rng)
      expect whole.values().starts_with(so_far.values().cut_text("OK").0)
      expect_rereads_to_agree(so_far, correction, edit rng)
    }

    expect send("engineer", "CLOSE flight") == whole.status("own")
    expect_rereads_to_agree(whole, correction, edit rng)
    expect_agreement(whole, edit rng)
  })
}

fn expect_agreement(analysis: model.Analysis, edit rng: random.Rng) {
  expect send("reader", "STATUS flight") == analysis.status("own")
  expect send("reader", "GAPS flight") == analysis.map()
  expect send("reader", "READ flight *") == analysis.values()
  for _ in 0..3 {
    query = analysis.random_query(edit rng)
    expect send("reader", "READ flight {query.text()}") == analysis.values(query)
  }
}

fn expect_rereads_to_agree(analysis: model.Analysis, other: model.Design, edit rng: random.Rng) {
  own_query = analysis.random_query(edit rng)
  expect send("reader", "REREAD flight own {own_query.text()}") == analysis.values(own_query)
  expect send("reader", "REREAD flight other *") == analysis.reread(other)
  query = analysis.seen_by(other).random_query(edit rng)
  expect send("reader", "REREAD flight other {query.text()}") == analysis.reread(other, query)
}

test "readers during a feed each get the start of what's read in the end" {
  request = each("READ flight *", "REREAD flight own *")
  with_recording(flight_layout, () => {
    bytes = clean_bytes(16)
    expect feed("bench", 0, bytes[..100]) == ""
    replies = simulate(only: [], () => tasks.map_index(3, i => {
      if i == 0 { pour("bench", bytes[100..]) } else { send("reader-{i}", request) }
    }))

    everything = send("reader", "READ flight *")
    for reply in replies[1..] {
      expect reply.ends_with("OK 11") or reply == everything
      expect everything.starts_with(reply.cut_text("OK").0)
    }
  })
}

// This runs many times, each with a different fault inside `simulate`.
test "whatever fails during a feed, a bench that resumes loses no bit and repeats none" {
  with_recording(flight_layout, () => {
    var bits = stream(rig, 18, (subframe, _) => subframe % 16)
    bits.remove_range(9 * 96 + 40, 9 * 96 + 48)
    bytes = pack(bits)
    expect feed("before", 0, bytes[..90]) == ""
    expect saved_bytes() == 90
    simulate(() => { _ = feed("during", 90, bytes[90..190]) })

    offset = saved_bytes()
    expect 90 <= offset <= 190  // The bytes may have arrived in several parts.
    resume(offset, bytes)
    power_loss()
    start([])
    expect send("reader", "GAPS flight")
      == "0 1 0 96 start\n8 11 768 1048 slip=-8\n16 18 1528 1720 pending\nOK 3"
    expect send("reader", "READ flight height 5 12")
      == "5.958333333 height 33 ft\n11.958333333 height 84 ft\nOK 2"
  })
}

// A lost connection's last bytes may be saved after the bench has asked where to resume. The server
// then refuses the repeat, and gives the new offset.
fn resume(first_offset: Int, bytes: [u8]) {
  var offset = first_offset
  loop {
    reply = feed("from-{offset}", offset, bytes[offset..])
    if reply == "" { return }
    expect reply.starts_with("ERR offset ")
    later = reply.trim_prefix("ERR offset ").to_int() else panic("no offset in {reply}")
    expect later > offset
    offset = later
  }
}

fn saved_bytes() -> Int {
  status = send("asker", "STATUS flight")
  close("asker")
  status.words().get(3)?.trim_prefix("bytes=").to_int() else panic("no count in {status}")
}

// ## Repeats, with no counter

// A subframe has 64 bits and lasts a second.
fn clocked(markers: Int) -> Rhythm {
  Rhythm {
    word_bits: 16,
    subframe_words: 4,
    bits_per_second: 64,
    markers: List.filled_by(markers, i => 0x8001 + i),
  }
}

fn clock_stream(rhythm: Rhythm, seconds: Int) -> List<Bool> {
  stream(rhythm, seconds, (second, word) => if word == 2 { second } else { 0 })
}

fn clock_layout(rhythm: Rhythm) -> Text { "{header(rhythm)}measure clock s\nsample * from 2\n" }

// The bench sends 40 subframes, and then goes on from this bit to the end of the 80th.
fn going_on_from(bit: Int) -> List<u8> {
  sent = clock_stream(clocked(16), 80)
  pack(sent[..40 * 64] + sent[bit..])
}

const quarter_clock = Series { name: "clock", unit: "s", fraction: ".25" }

fn expect_each_second_once() {
  expect send("reader", "READ flight *") == quarter_clock.listing(List.filled_by(77, i => i + 1))
}

test "four subframes that are sent again are mapped as a gain, however the bytes arrive" {
  set_time_limit(120s)
  bytes = going_on_from(36 * 64)
  (chunk_size, restarts) = each((bytes.size, false), (1, false), (1, true))
  with_recording(clock_layout(clocked(16)), () => {
    for offset in 0..bytes.size by chunk_size {
      expect feed("bench", offset, bytes[offset..offset + chunk_size]) == ""
      close("bench")
      if restarts {
        power_loss()
        start([])
      }
    }

    expect send("closer", "CLOSE flight").ends_with(" bytes=672 framed=4928 skipped=448 pending=0")
    expect send("reader", "GAPS flight")
      == "0 1 0 64 start\n38 38 2432 2688 slip=256\n78 80 5248 5376 end\nOK 3"
    expect_each_second_once()
  })
}

test "any repeat of less than half a frame is mapped as a gain, and a tie is taken for a loss" {
  (bit, gap) = each(
    (33 * 64, "38 38 2432 2880 slip=448"),
    (40 * 64 - 296, "38 38 2432 2728 slip=296"),
    (37 * 64, "38 38 2432 2624 slip=192"),
    (48 * 64, "38 49 2432 2624 slip=-512"),
  )

  with_recording(clock_layout(clocked(16)), () => {
    expect feed("bench", 0, going_on_from(bit)) == ""
    expect send("engineer", "CLOSE flight").starts_with("OK closed")
    expect send("reader", "GAPS flight").lines()[1] == gap
    if bit < 40 * 64 { expect_each_second_once() }
  })
}

test "a lock is held through a repeat, so the first new subframe needs no more markers than usual" {
  bytes = going_on_from(33 * 64)
  with_recording(clock_layout(clocked(16)), () => {
    expect feed("bench", 0, bytes[..8 * 47]) == ""
    expect send("reader", "STATUS flight")
      == "OK locked layout=own bytes=376 framed=2368 skipped=512 pending=128"
    expect pour("bench", bytes[8 * 47..8 * 48]) == ""
    expect send("reader", "READ flight * 37") == quarter_clock.listing([37, 38])
  })
}

test "wherever a bench jumps by less than half a frame, each sample is listed once at its true time" (
  seed: u32,
) {
  var rng = random.new(seed)
  rhythm = Rhythm { ..clocked(2), markers: bench.recommended_markers(rng.between(2, 64)) }
  sent = clock_stream(rhythm, 400)

  // It goes back or forward four times. Each may take two jumps, the second soon after the first.
  var bits = List<Bool>(), from = 0, whole_seconds = List<Int>()
  for turn in 1..=4 {
    var to = 80 * 64 * turn + rng.below(64)
    whole_seconds.extend([80 * turn - 3, 80 * turn + 45])
    jumps = rng.between(1, 2)
    most = (rhythm.frame_bits() / 2 - 1) / jumps
    for _ in 0..jumps {
      bits.extend(sent[from..to])
      from = to + [rng.between(-most, most), 64 * rng.between(-most / 64, 0), -most][rng.below(3)]
      to = from + rng.between(3 * 64, 10 * 64)
    }
  }

  with_recording(clock_layout(rhythm), () => {
    expect feed("bench", 0, []) == ""
    for chunk in pack(bits + sent[from..]).chunks(rng.between(30, 300)) {
      expect pour("bench", chunk) == ""
    }

    listing = send("reader", "READ flight *")
    seconds = List.filled_by(400, i => i).filter(i => listing.contains(" clock {i} s"))
    expect seconds.size > 200 and whole_seconds.all(second => seconds.has(second))
    expect listing == quarter_clock.listing(seconds)
  })
}

// ## Layouts with a counter

const counted_layout = header(rig) + """
  counter 1 from 7[3:0]
  measure clock s
    sample 3 from 2
  measure fuel kg
    sample 2 in 1 of 4 from 2
  measure weight kg
    sample 4 in 0,4 of 8 from 2 +5:2
  """

// Word 2 holds the second at which its subframe begins, and the counter is in this subframe.
fn counted_stream(seconds: Int = 80, counter_subframe: Int = 1) -> List<Bool> {
  stream(rig, seconds, (second, word) => match word {
    2 => second
    7 if second % 4 + 1 == counter_subframe => second / 4 % 16
    else => 0
  })
}

// Loses the bits from `from` up to `to`, which count half seconds.
fn losing(bits: [Bool], from: Int, to: Int) -> List<Bool> { bits[..48 * from] + bits[48 * to..] }

// Starts the server with the recording "flight" fed and closed.
fn with_closed_recording(layout: Str, bits: [Bool], scenario: fn()) {
  with_recording(layout, () => {
    expect feed("bench", 0, pack(bits)) == ""
    expect send("engineer", "CLOSE flight").starts_with("OK closed")
    scenario()
  })
}

// A measurement of a stream in which word 2 holds the second at which its subframe begins.
data Series {
  name: Text,
  unit: Text,
  fraction: Text = ".125",  // how far into that second it's sampled
  value_at: fn(Int) -> Int = scaled(_, 1),
}

fn scaled(second: Int, scale: Int) -> Int { scale * second }

// The 12-bit word 2 of this second, and then of a later one.
fn paired(second: Int, later: Int) -> Int { 4_096 * second + second + later }

// The reply that has just one value in each of these seconds.
fn Series.listing(self, seconds: [Int]) -> Text {
  lines = seconds.map(second => "{second}{@fraction} {@name} {@value_at(second)} {@unit}\n")
  "{lines.join("")}OK {seconds.size}"
}

fn expect_read(series: Series, seconds: [Int]) {
  expect send("reader", "READ flight {series.name}") == series.listing(seconds)
}

const clock = Series { name: "clock", unit: "s" }
const fuel = Series { name: "fuel", unit: "kg" }
const weight = Series { name: "weight", unit: "kg", value_at: paired(_, 5) }

fn every_fourth(first: Int, last: Int) -> List<Int> {
  List.filled_by((last - first) / 4 + 1, i => first + 4 * i)
}

test "with a counter, only what lies between the first counter and the last is framed" {
  with_closed_recording(counted_layout, counted_stream(), () => {
    expect send("engineer", "CLOSE flight")
      == "OK closed layout=own bytes=960 framed=6816 skipped=864 pending=0"
    expect send("reader", "GAPS flight") == "0 5 0 480 start\n76 80 7296 7680 end\nOK 2"
    expect_read(clock, every_fourth(6, 74))
    expect_read(fuel, [5, 21, 37, 53, 69])
    expect send("reader", "READ flight weight") == """
      19.125 weight 77848 kg
      35.125 weight 143400 kg
      51.125 weight 208952 kg
      67.125 weight 274504 kg
      OK 4
      """
  })
}

test "subframes stay pending until a counter vouches for them, across restarts" {
  bytes = pack(counted_stream())
  with_recording(counted_layout, () => {
    for (from, to, counts) in [
      (0, 168, "framed=0 skipped=480 pending=864"),
      (168, 180, "framed=672 skipped=480 pending=288"),
      (180, 360, "framed=1824 skipped=480 pending=576"),
    ] {
      expect feed("bench-{from}", from, bytes[from..to]) == ""
      power_loss()
      start([])
      expect send("reader-{to}", "STATUS flight") == "OK locked layout=own bytes={to} {counts}"
    }

    expect send("reader", "GAPS flight") == "0 5 0 480 start\n24 30 2304 2880 pending\nOK 2"

    // The fuel at 21 seconds is framed, but the weight before it still waits for a piece.
    first =
      "5.125 fuel 5 kg\n6.125 clock 6 s\n10.125 clock 10 s\n14.125 clock 14 s\n18.125 clock 18 s\n"
    expect send("reader", "READ flight *") == "{first}OK 5"
    expect feed("last", 360, bytes[360..372]) == ""
    expect send("reader", "READ flight *")
      == "{first}19.125 weight 77848 kg\n21.125 fuel 21 kg\n22.125 clock 22 s\n26.125 clock 26 s\nOK 9"
  })
}

// These are all that's read if nothing is framed from 32 seconds to 41.
fn expect_values_around_frame_9() {
  expect_read(clock, every_fourth(6, 30) + every_fourth(42, 74))
  expect_read(fuel, [5, 21, 53, 69])
  expect_read(weight, [19, 51, 67])
}

test "with a counter, a dropout of more than half a frame doesn't shift the times after it" {
  with_closed_recording(counted_layout, losing(counted_stream(), 69, 74), () => {
    expect send("reader", "GAPS flight").lines()[1] == "32 41 3072 3696 slip=-240"
    expect_values_around_frame_9()
  })
}

test "with a counter, a dropout of ten frames doesn't shift the times after it" {
  with_closed_recording(counted_layout, losing(counted_stream(120), 69, 154), () => {
    expect send("reader", "GAPS flight").lines()[1] == "32 81 3072 3696 slip=-4080"
    expect_read(clock, every_fourth(6, 30) + every_fourth(82, 114))
    expect_read(fuel, [5, 21, 85, 101])
  })
}

test "the loss of exactly one frame is mapped as a miscount, and is only seen with a counter" {
  bits = losing(counted_stream(), 69, 77)
  if each(true, false) {
    with_closed_recording(counted_layout, bits, () => {
      expect send("reader", "GAPS flight")
        == "0 5 0 480 start\n32 41 3072 3552 slip=-384 miscounted\n76 80 6912 7296 end\nOK 3"
      expect_values_around_frame_9()
    })
  } else {
    plain = counted_layout.replace("counter 1 from 7[3:0]", "").cut_text("measure fuel").0
    with_closed_recording(plain, bits, () => {
      expect send("reader", "GAPS flight") == "0 1 0 96 start\n74 76 7104 7296 end\nOK 2"
      expect send("reader", "READ flight clock 38 39") == "38.125 clock 42 s\nOK 1"
    })
  }
}

// Flips the top bit of these frames' counters.
fn with_damaged_counters(frames: [Int]) -> List<Bool> {
  var bits = counted_stream()
  for frame in frames { flip(edit bits, frame * 384 + 80) }
  bits
}

test "a damaged counter is mapped as a miscount, and shifts no time" {
  with_closed_recording(counted_layout, with_damaged_counters([9]), () => {
    expect send("reader", "GAPS flight").lines()[1] == "32 41 3072 3936 slip=0 miscounted"
    expect_values_around_frame_9()
  })
}

test "a miscount frees the values that were held back, though the lock is kept" {
  bytes = pack(with_damaged_counters([7]))
  with_recording(counted_layout, () => {
    expect feed("bench", 0, bytes[..360]) == ""
    expect send("reader", "READ flight * 18") == "18.125 clock 18 s\nOK 1"
    expect pour("bench", bytes[360..372]) == ""
    expect send("reader", "STATUS flight").starts_with("OK locked")
    expect send("reader", "READ flight * 18")
      == "18.125 clock 18 s\n21.125 fuel 21 kg\n22.125 clock 22 s\nOK 3"
  })
}

test "two damaged counters vouch for nothing, though one is one up on the other" {
  with_closed_recording(counted_layout, with_damaged_counters([9, 10]), () => {
    expect send("reader", "GAPS flight").lines()[1] == "32 45 3072 4320 slip=0 miscounted"
    expect_read(clock, every_fourth(6, 30) + every_fourth(46, 74))
    expect_read(fuel, [5, 21, 53, 69])
    expect_read(weight, [19, 51, 67])
  })
}

test "nothing is read if the counter doesn't count, and a miscount is mapped after an ambiguity" {
  (imitated, notes) = each((0, "miscounted"), (10, "ambiguous miscounted"))
  bits = stream(rig, 80, (second, word) => match word {
    2 => second
    4 if second < imitated => rig.markers[second % 4]
    else => 0
  })

  with_closed_recording(counted_layout, bits, () => {
    expect send("reader", "READ flight *") == "OK 0"
    expect send("reader", "GAPS flight") == "0 80 0 7680 start {notes}\nOK 1"
  })
}

test "a frame that's sent twice is mapped as a gain" {
  sent = counted_stream()
  with_closed_recording(counted_layout, sent[..40 * 96] + sent[36 * 96..], () => {
    expect send("reader", "GAPS flight").lines()[1] == "36 37 3456 3936 slip=384 miscounted"
    expect_read(clock, every_fourth(6, 74))
    expect_read(fuel, [5, 21, 37, 53, 69])
    expect_read(weight, [19, 51, 67])
  })
}

test "two frames that are sent twice look like a dropout, since a counter never goes back" {
  sent = counted_stream()
  with_closed_recording(fixed_layout, sent[..40 * 96] + sent[32 * 96..], () => {
    expect send("reader", "GAPS flight").lines()[1] == "36 97 3456 3936 slip=-5376 miscounted"
  })
}

test "a counter in a later subframe numbers its whole frame" {
  with_closed_recording(
    counted_layout.replace("counter 1", "counter 3"),
    counted_stream(80, 3),
    () => {
      expect send("reader", "GAPS flight") == "0 3 0 288 start\n74 80 7104 7680 end\nOK 2"
      expect_read(fuel, [5, 21, 37, 53, 69])
      expect send("reader", "READ flight weight").starts_with("3.125 weight 12296 kg\n")
    },
  )
}

test "a gap is ambiguous even if a run of markers with too few counters came after the imitation" {
  var bits = stream(rig, 60, (second, word) => match word {
    4 if second < 10 => rig.markers[second % 4]
    7 => second / 4
    else => 0
  })

  flip(edit bits, 36 * 96 + 3)
  (seconds, map) = each(
    (34, "0 34 0 3264 start ambiguous\nOK 1"),
    (60, "0 41 0 3936 start ambiguous\n56 60 5376 5760 end\nOK 2"),
  )

  with_closed_recording(counted_layout, bits[..96 * seconds], () => {
    expect send("reader", "GAPS flight") == map
  })
}

// ## Reading with another layout

const fixed_layout = header(rig) + """
  counter 1 from 7[3:0]
  measure clock ms scale 1000
    sample 3 from 2
  measure fuel kg
    sample 2 in 2 of 4 from 2
  measure pair n
    sample 4 from 2 +1:2
  """

const plain_layout = header(rig) + """
  measure second s
    sample * from 2
  """

fn save_layout(name: Str, text: Str) {
  expect send("engineer", "LAYOUT {name}\n{text}\nEND") == "OK"
}

fn expect_reread(layout: Str, series: Series, seconds: [Int]) {
  expect send("reader", "REREAD flight {layout} {series.name}") == series.listing(seconds)
}

const clock_in_ms = Series { name: "clock", unit: "ms", value_at: scaled(_, 1_000) }
const pair = Series { name: "pair", unit: "n", value_at: paired(_, 1) }

test "a recording is read again with a corrected layout, and keeps its own" {
  markers = each("0x247 0x5b8 0xa47 0xdb8", "583 1464 2631 3512")
  with_closed_recording(counted_layout, counted_stream(), () => {
    save_layout("fixed", fixed_layout.replace("0x247 0x5b8 0xa47 0xdb8", markers))
    save_layout("plain", plain_layout)
    expect_reread("fixed", clock_in_ms, every_fourth(6, 74))
    expect_reread("fixed", fuel, [9, 25, 41, 57, 73])
    expect_reread("fixed", pair, every_fourth(7, 71))
    expect send("reader", "REREAD flight fixed * 7.125 11.125")
      == "7.125 pair 28680 n\n9.125 fuel 9 kg\n10.125 clock 10000 ms\nOK 3"
    expect_reread("plain", Series { name: "second", unit: "s" }, List.filled_by(71, i => 5 + i))

    expect_read(fuel, [5, 21, 37, 53, 69])
    expect send("reader", "STATUS flight")
      == "OK closed layout=own bytes=960 framed=6816 skipped=864 pending=0"
    expect send("reader", "REREAD flight own *") == send("reader", "READ flight *")
  })
}

test "no value of another layout spans a dropout" {
  with_closed_recording(counted_layout, losing(counted_stream(), 69, 74), () => {
    save_layout("fixed", fixed_layout)
    expect_reread("fixed", pair, every_fourth(7, 27) + every_fourth(43, 71))
  })
}

test "no value of another layout spans a slip in a recording with no counter" {
  var bits = counted_stream()
  bits.remove_range(69 * 48, 69 * 48 + 8)
  with_closed_recording(plain_layout, bits, () => {
    save_layout("pairs", "{header(rig)}measure pair n\nsample 4 from 2 +1:2")
    expect_reread("pairs", pair, every_fourth(3, 31) + every_fourth(39, 75))
  })
}

test "an open recording's values are held back by the named layout, across a restart" {
  bytes = pack(counted_stream())
  with_recording(counted_layout, () => {
    save_layout("fixed", fixed_layout)
    expect feed("bench", 0, bytes[..360]) == ""
    first = send("reader", "REREAD flight fixed *")
    expect first.ends_with("\n22.125 clock 22000 ms\nOK 10")

    power_loss()
    start([])
    expect feed("again", 360, bytes[360..372]) == ""
    added = "23.125 pair 94232 n\n25.125 fuel 25 kg\n26.125 clock 26000 ms\n"
    expect send("later-reader", "REREAD flight fixed *") == first.replace("OK 10", "{added}OK 13")
  })
}

test "a layout of another stream is a mismatch, whatever is asked for" {
  (right, wrong) = each(
    ("word_bits 12", "word_bits 16"),
    ("subframe_words 8", "subframe_words 9"),
    ("bits_per_second 96", "bits_per_second 192"),
    ("0x247 0x5b8 0xa47 0xdb8", "0x5b8 0xa47 0xdb8 0x247"),
    ("0xdb8", "0xdb8 0x123"),
  )

  with_closed_recording(counted_layout, counted_stream(), () => {
    save_layout("other", fixed_layout.replace(right, wrong))
    for selection in ["*", "clock", "weight"] {
      expect send("reader", "REREAD flight other {selection}") == "ERR mismatch"
    }
  })
}

test "a REREAD is told the first of its mistakes, and the connection carries on" {
  with_closed_recording(counted_layout, counted_stream(), () => {
    save_layout("fixed", fixed_layout)
    for (request, reason) in [
      ("flight fixed", "args"),
      ("no no * -1", "args"),
      ("no no * 1 2 3", "args"),
      ("no a/b *", "args"),
      ("no no *", "missing recording"),
      ("flight no no", "missing layout"),
      ("flight fixed weight", "missing measurement"),
    ] {
      expect send("reader", "REREAD {request}\nREAD flight * 0 0") == "ERR {reason}\nOK 0"
    }
  })
}

fn fixed_with(counter: Str) -> Text { fixed_layout.replace("1 from 7[3:0]", counter) }

test "a layout may have the recording's counter, its lowest bits or no counter" {
  with_closed_recording(fixed_layout, counted_stream(), () => {
    values = send("reader", "READ flight *")
    expect values.ends_with("\nOK 40")
    for index, counter in ["1 from 7[3:2] 7[1:0]", "1 from 7[1:0]"] {
      save_layout("same-{index}", fixed_with(counter))
      expect send("reader", "REREAD flight same-{index} *") == values
    }

    save_layout("plain", plain_layout)
    expect send("reader", "REREAD flight plain *").ends_with("\nOK 71")
  })
}

// Word 7 has the frame's number from 1, and word 6 counts too, but from 0.
fn twice_counted_stream() -> List<Bool> {
  stream(rig, 80, (second, word) => match word {
    2 => second
    6 => second / 4
    7 => second / 4 + 1
    else => 0
  })
}

test "a counter that isn't the recording's or its lowest bits is a mismatch, whatever is asked for" {
  // The recording's own counter covers the period of `fuel`, but not that of `rare`.
  wider = "{fixed_with("1 from 7")}\nmeasure rare n\nsample 1 from 3\nsample 2 in 17 of 32 from 2"
  (own, bits, other) = each(
    (plain_layout, twice_counted_stream(), fixed_layout),
    (plain_layout, losing(counted_stream(), 72, 88), fixed_layout),
    (counted_layout.replace("7[3:0]", "6[3:0]"), twice_counted_stream(), fixed_layout),
    (fixed_with("1 from 6[3:0]"), counted_stream(), fixed_layout),
    (fixed_with("1 from 7[1:0]"), counted_stream(), fixed_layout),
    (counted_layout, counted_stream(), wider),
    (fixed_layout, counted_stream(), fixed_with("1 from 7[7:0]")),
    (fixed_layout, counted_stream(), fixed_with("1 from 7[3:1]")),
    (fixed_layout, counted_stream(), fixed_with("2 from 7[3:0]")),
    (fixed_layout, counted_stream(), fixed_with("1 from 7[1:0] 7[3:2]")),
  )

  names = ["*", "clock", "fuel", "pair", "rare", "pair,fuel", "no", "no,fuel", "no,pair"]
  with_closed_recording(own, bits, () => {
    save_layout("other", other)
    for query in names[..] + ["clock 0 0", "fuel 0 0"] {
      expect send("reader", "REREAD flight other {query}\nREAD flight * 0 0")
        == "ERR mismatch\nOK 0"
    }
  })
}

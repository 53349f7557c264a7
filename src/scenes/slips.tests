// Slips, damaged markers and imitated ones, as the map and a reader show them.
import server/scenarios { power_loss, start }
import ../bench { flip, header, pack, rig, stream }
import ../rhythm { Rhythm }
import ./client { feed, pour, send, with_recording }
import ./samples { clean_bytes, flight_layout }

with scenarios

test "the map has the start, each slip with its size, and what's left at the end" {
  with_recording(flight_layout, () => {
    expect send("reader", "GAPS flight") == "OK 0"

    var bits = stream(rig, 30, (_, _) => 0)
    bits.insert(19 * 96 + 50, true)
    bits.remove_range(9 * 96 + 40, 9 * 96 + 49)
    expect feed("bench", 0, pack(bits)) == ""
    settled = "0 1 0 96 start\n8 11 768 1047 slip=-9\n18 21 1719 2008 slip=1\n"
    expect send("reader", "GAPS flight") == "{settled}28 30 2680 2872 pending\nOK 4"

    expect pour("bench", List.filled(72, u8(0))) == ""
    expect send("reader", "GAPS flight")
      == "{settled}28 30.885416666 2680 2957 end\n30.885416666 36 2957 3448 pending\nOK 5"

    _ = send("engineer", "CLOSE flight")
    expect send("reader", "GAPS flight") == "{settled}28 36 2680 3448 end\nOK 4"
  })
}

test "a map that takes several batches has every gap once" {
  with_recording(flight_layout, () => {
    // Each stretch of eight subframes is followed by a byte too many.
    stretch = clean_bytes(8) + [0]
    expect feed("bench", 0, List.filled(600, stretch).flat_map(bytes => bytes)) == ""
    map = send("reader", "GAPS flight")
    expect map.count(" slip=8\n") == 599 and map.ends_with("pending\nOK 601")
  })
}

test "a value whose pieces lie on both sides of a slip is left out" {
  with_recording(flight_layout, () => {
    var bits = stream(rig, 18, (subframe, _) => subframe % 16)
    bits.remove_range(9 * 96 + 40, 9 * 96 + 43)
    expect feed("bench", 0, pack(bits)) == ""
    expect send("reader", "READ flight height 5 14")
      == "5.958333333 height 33 ft\n11.958333333 height 84 ft\n13.958333333 height 101 ft\nOK 3"
  })
}

test "a value that spans a slip is left out, though data then passes for the next two markers" {
  // Five bits late, each of these markers reads as itself if the right five bits follow it.
  rhythm = Rhythm { ..rig, word_bits: 8, bits_per_second: 64, markers: [0xa5, 0x5a] }
  var bits = stream(rhythm, 24, (subframe, word) => match (subframe, word) {
    (16, 2) => 0x28
    (17, 2) => 0xd0
    (_, 3 | 6) => 1
    else => 0
  })

  bits.remove_range(15 * 64 + 24, 15 * 64 + 29)
  with_recording("{header(rhythm)}measure depth m\nsample * from 3 6", () => {
    expect feed("bench", 0, pack(bits)) == ""
    expect send("reader", "READ flight depth 13") == "13.25 depth 257 m\nOK 1"
  })
}

test "a damaged marker is mapped as a slip of no bits, and nothing is read around it" {
  with_recording(flight_layout, () => {
    var bits = stream(rig, 20, (subframe, _) => subframe % 8)
    flip(edit bits, 963)
    expect feed("bench", 0, pack(bits)) == ""
    expect send("reader", "GAPS flight")
      == "0 1 0 96 start\n8 12 768 1152 slip=0\n18 20 1728 1920 pending\nOK 3"
    expect send("reader", "READ flight pitch 7 13")
      == "7.333333333 pitch 7 deg\n12.333333333 pitch 4 deg\nOK 2"
  })
}

test "the map says when data that imitates the markers is what prevents a lock" {
  with_recording(flight_layout, () => {
    bytes = pack(stream(rig, 35, (subframe, word) => {
      if word == 4 and subframe < 10 { rig.markers[subframe % 4] } else { 0 }
    }))

    expect feed("bench", 0, bytes[..120]) == ""
    expect send("reader", "GAPS flight").starts_with("0 4.885416666 0 469 start ambiguous\n")
    expect pour("bench", bytes[120..240]) == ""

    // The doubt that the imitation left is saved too.
    power_loss()
    start([])
    expect feed("again", 240, bytes[240..]) == ""
    expect send("later-reader", "GAPS flight")
      == "0 26 0 2496 start ambiguous\n33 35 3168 3360 pending\nOK 2"
  })
}

test "a lock stops waiting with the byte that completes one second rhythm, though another may come" {
  bytes = pack(stream(rig, 10, (subframe, word) => match (subframe, word) {
    (3..=6, 2) | (4..=7, 4) => rig.markers[subframe % 4]
    else => 0
  }))

  with_recording(flight_layout, () => {
    expect feed("bench", 0, []) == ""
    for byte in bytes[..74] { expect pour("bench", [byte]) == "" }
    expect send("reader", "STATUS flight").ends_with(" framed=0 skipped=0 pending=592")
    expect pour("bench", [bytes[74]]) == ""
    expect send("reader", "STATUS flight").ends_with(" framed=0 skipped=109 pending=491")
  })
}

test "a damaged marker or a slip doesn't hand the lock to data that imitates the markers" {
  var bits = stream(rig, 40, (subframe, word) => match word {
    2 => subframe
    4 => rig.markers[subframe % 4]
    5 => 999
    else => 0
  })

  if each(true, false) {
    flip(edit bits, 963)
  } else {
    bits = bits[..1055] + List.filled(36, false) + bits[1055..]
  }

  with_recording(flight_layout, () => {
    expect feed("bench", 0, pack(bits)) == ""
    expect send("engineer", "CLOSE flight").contains(" framed=0 ")
    expect send("reader", "READ flight *") == "OK 0"
    expect send("reader", "GAPS flight").ends_with(" start ambiguous\nOK 1")
  })
}

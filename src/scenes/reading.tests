// Which values a READ lists.
import tasks
import server/scenarios
import ../bench { pack, rig, stream }
import ./client { feed, pour, send, with_recording }
import ./samples { clean_bytes, flight_layout }

with scenarios

test "a reader chooses measurements and times" {
  with_recording(flight_layout, () => {
    expect send("reader", "READ flight *") == "OK 0"
    expect feed("bench", 0, clean_bytes(12)) == ""
    expect send("reader", "READ flight * 6 8.4") == """
      6.333333333 pitch 6 deg
      6.614583333 gear 0 flag
      7.333333333 pitch 7 deg
      7.958333333 height 50 ft
      8.333333333 pitch -8 deg
      OK 5
      """
    expect send("reader", "READ flight gear,height,gear 5.958333333 7.958333333")
      == "5.958333333 height 33 ft\n6.614583333 gear 0 flag\nOK 2"

    for (request, reply) in [
      ("flight * 8 6", "OK 0"),
      ("flight * 999999999999999999", "OK 0"),
      ("flight * -1", "ERR args"),
      ("flight * 1 2 3", "ERR args"),
      ("flight gear,yaw", "ERR missing measurement"),
      ("second *", "ERR missing recording"),
    ] {
      expect send("reader", "READ {request}") == reply
    }
  })
}

test "a listing that takes several batches has every value once" {
  // The first has 300 runs of five subframes, and the second has one run of 2,397.
  (stretches, length) = each((300, 8), (1, 2_400))
  with_recording(flight_layout, () => {
    stretch = pack(stream(rig, length, (subframe, _) => subframe % 8)) + [0]
    expect feed("bench", 0, List.filled(stretches, stretch).flat_map(bytes => bytes)) == ""

    var lines = List<Text>()
    for second in 2..stretches * length {
      if 1 <= second % length < length - 2 {
        lines.push("{second}.333333333 pitch {second % 8} deg")
      }
    }

    listed =
      send("reader", "READ flight pitch,gear 2").lines().filter(line => line.ends_with("deg"))
    expect listed.join("\n") == lines.join("\n")
  })
}

test "readers during a feed each get the start of what's read in the end" {
  request = each("READ flight *", "REREAD flight own *")
  with_recording(flight_layout, () => {
    bytes = clean_bytes(16)
    expect feed("bench", 0, bytes[..100]) == ""
    replies = simulate(only: [], () => tasks.map_index(3, i => {
      if i == 0 { pour("bench", bytes[100..]) } else { send("reader-{i}", request) }
    }))

    everything = send("reader", "READ flight *")
    for reply in replies[1..] {
      expect reply.ends_with("OK 11") or reply == everything
      expect everything.starts_with(reply.cut_text("OK").0)
    }
  })
}

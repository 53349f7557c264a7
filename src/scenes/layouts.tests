// Saving layouts, and which are refused.
import tasks
import server/scenarios { close, power_loss, start }
import ../bench { header, pack, rig, stream }
import ../rhythm { Rhythm }
import ./client { feed, pour, save_layout, send, with_recording, with_server }
import ./samples { clocked, counted_layout, flight_layout, long_layout }

with scenarios

test "a layout is kept under its name, and never replaced" {
  with_server(() => {
    expect send("ann", "LAYOUT rig\n{flight_layout}\nEND") == "OK"
    power_loss()
    start([])
    expect send("bo", "LAYOUT rig\n{flight_layout.replace("96", "97")}\nEND") == "ERR exists"
    expect send("bo", "LAYOUT rig\n{flight_layout}\nEND") == "OK"
  })
}

test "of different texts that are checked under one name at once, only one is saved" {
  texts = List.filled_by(3, i => "LAYOUT rig\n{counted_layout}\n# text {i}\nEND")
  with_server(() => {
    replies = simulate(only: [], () => tasks.map_index(3, i => send("engineer-{i}", texts[i])))
    expect replies.sorted() == ["ERR exists", "ERR exists", "OK"]
    expect texts.map(text => send("later", text)) == replies
  })
}

test "a rejected layout gets one reply, and the connection carries on" {
  with_server(() => {
    expect send("ann", "LAYOUT a/b\n{flight_layout}\nEND") == "ERR args"
    expect send("ann", "LAYOUT rig\n{flight_layout.replace("12", "40")}\nEND")
      == "ERR layout line 1: a word has 8 to 32 bits"
    expect send("ann", "LAYOUT rig\n{flight_layout}\nEND") == "OK"
  })
}

test "a layout ends at a line with just END on it, and only once that has its newline" {
  with_server(() => {
    expect send("ann", "LAYOUT spaced\n{long_layout}\n  END \r") == "OK"
    expect send("ann", "LAYOUT commented\n{long_layout}\nEND # done\nEND")
      == "ERR layout line 9: expected measure"

    expect pour("bo", "LAYOUT unfinished\n{long_layout}\nEND") == ""
    close("bo")
    expect send("ann", "OPEN flight unfinished") == "ERR missing layout"
  })
}

test "a new layout is told its first mistake, and a taken name is spared the checks for new ones" {
  text = header(Rhythm { ..clocked(2), markers: [1, 2] })
    + "counter 1 from 3[3:0]\nmeasure pitch signed\nsample 1 from 2\nEND"
  with_server(() => {
    expect send("ann", "LAYOUT new\n{text}")
      == "ERR layout line 5: this counter can imitate the markers, so steady data could stop every lock"
    expect send("ann", "LAYOUT new\n{text.replace("3[3:0]", "3[4:0]")}")
      == "ERR layout line 6: expected a name and a unit"

    save_layout("long", long_layout)
    expect send("ann", "LAYOUT long\n{text}") == "ERR exists"
    expect send("ann", "LAYOUT long\n{text.replace("word_bits 16", "word_bits 40")}")
      == "ERR layout line 1: a word has 8 to 32 bits"
  })
}

fn climb_with(measure: Str) -> Text { "{header(rig)}measure {measure}\nsample 1 from 2\n" }

fn pitch_bytes() -> List<u8> {
  pack(stream(rig, 12, (_, word) => if word == 2 { 0xffd } else { 0 }))
}

test "a measurement whose unit was forgotten is refused, and its layout isn't saved" {
  with_server(() => {
    for measure in ["pitch signed scale 0.5", "pitch signed", "pitch scale 0.5", "pitch offset"] {
      expect send("ann", "LAYOUT climb\n{climb_with(measure)}END")
        == "ERR layout line 5: expected a name and a unit"
      expect send("ann", "OPEN flight climb") == "ERR missing layout"
    }
  })
}

test "a signed measurement that has its unit reads as negative" {
  with_recording(climb_with("pitch deg signed scale 0.5"), () => {
    expect feed("bench", 0, pitch_bytes()) == ""
    expect send("reader", "READ flight *") == "4.125 pitch -1.5 deg\n8.125 pitch -1.5 deg\nOK 2"
    expect send("engineer", "LAYOUT gauge\n{climb_with("offset mm signed")}END") == "OK"
  })
}

// Sends a layout that needn't be UTF-8, with this after the word `measure`.
fn send_pasted(name: Str, measure: [u8]) -> Text {
  start = "LAYOUT {name}\n{header(rig)}measure "
  pour("ann", concat([start, measure, "\nsample 1 from 2\nEND\n"]))
}

test "a unit that pasting has spoiled is refused, and its layout isn't saved" {
  with_server(() => {
    for measure in [
      concat(["pitch deg\u{a0}signed scale 0.5"]),
      concat(["pitch deg\u{202f}signed scale 0.5"]),
      concat(["pitch deg\u{3000}signed scale 0.5"]),
      concat(["pitch signed\u{200b} scale 0.5"]),
      concat(["lag ", [0xb5], "s"]),
    ] {
      expect send_pasted("climb", measure)
        == "ERR layout line 5: the unit has an odd space, a hidden character or bytes that aren't UTF-8"
      expect send("ann", "OPEN flight climb") == "ERR missing layout"
    }
  })
}

test "a unit in UTF-8 is read back as it was sent, and a comment may hold anything" {
  unit = each("µs", "°C", "m/s²")
  with_server(() => {
    expect send_pasted("climb", concat(["a {unit} # \u{a0} ", [0xb5]])) == "OK"
    expect send("ann", "OPEN flight climb") == "OK"
    expect feed("bench", 0, pitch_bytes()) == ""
    expect send("reader", "READ flight * 8") == "8.125 a 4093 {unit}\nOK 1"
  })
}

test "markers that steady data could make a second rhythm of are refused" {
  with_server(() => {
    for (word_bits, markers) in [
      (16, [1, 2, 4, 8, 16]),
      (16, [1, 4, 16, 2, 8]),
      (16, [0xfffe, 0xfffd, 0xfffb, 0xfff7, 0xffef]),
      (32, [0x1234_5678, 0x2345_678a, 0x3456_78aa, 0x4567_8aaa, 0x5678_aaaa]),
    ] {
      expect send("ann", "LAYOUT rig\n{header(Rhythm { ..rig, word_bits, markers })}END")
        == "ERR layout line 4: these markers can be read out of step, so steady data could stop a lock"
    }
  })
}

test "shifted markers that are too few for a second rhythm are accepted, and lock" {
  rhythm = each(
    Rhythm { ..rig, word_bits: 16, markers: [1, 2, 4, 8] },
    Rhythm { ..rig, word_bits: 16, markers: [1, 2, 4, 16, 8] },
    Rhythm { ..rig, word_bits: 16, markers: List.filled_by(64, i => i + 1) },
    Rhythm { ..rig, word_bits: 8, markers: [1, 2, 4, 8, 16] },
  )

  with_recording(header(rhythm), () => {
    expect feed("bench", 0, pack(stream(rhythm, 100, (_, _) => 0))) == ""
    status = send("reader", "STATUS flight")
    expect status.starts_with("OK locked") and status.contains(" skipped={8 * rhythm.word_bits} ")
  })
}

test "the recommended markers frame a flawless hour of data that counts" {
  markers = bench.recommended_markers(each(2, 4, 16, 64))
  rhythm = Rhythm { ..rig, word_bits: 16, bits_per_second: 128, markers }
  bits = stream(rhythm, 3_600, (subframe, word) => match word {
    2 => subframe % 60
    3 => subframe % markers.size + 1
    4 => subframe
    else => 0
  })

  with_recording(header(rhythm), () => {
    expect feed("bench", 0, pack(bits)) == ""
    expect send("engineer", "CLOSE flight")
      == "OK closed layout=own bytes=57600 framed=460416 skipped=384 pending=0"
  })
}

// These tests run the real main on a simulated network, disk and clock.
import server/scenarios { power_loss, start, write_bytes }

with scenarios

const layout_text = """
  word_bits 12
  subframe_words 8
  bits_per_second 96
  markers 0x247 0x5b8 0xa47 0xdb8
  """

fn with_server(scenario: fn()) {
  scenarios.run(main, settings: ["--listen", "127.0.0.1:8090"], scenario)
}

// Sends a request on the named connection, which stays open. Returns the reply, which is empty if
// there wasn't one.
fn send(connection: Str, request: Str) -> Text {
  write_bytes(connection, "{request}\n", 10s).bytes().utf8_lossy().trim_end()
}

test "a layout is kept under its name, and never replaced" {
  with_server(() => {
    expect send("ann", "LAYOUT rig\n{layout_text}\nEND") == "OK"
    power_loss()
    start([])
    expect send("bo", "LAYOUT rig\n{layout_text.replace("96", "97")}\nEND") == "ERR exists"
    expect send("bo", "LAYOUT rig\n{layout_text}\nEND") == "OK"
  })
}

test "a rejected layout gets one reply, and the connection carries on" {
  with_server(() => {
    expect send("ann", "LAYOUT a/b\n{layout_text}\nEND") == "ERR args"
    expect send("ann", "LAYOUT rig\n{layout_text.replace("12", "40")}\nEND")
      == "ERR layout line 1: a word has 8 to 32 bits"
    expect send("ann", "LAYOUT rig\n{layout_text}\nEND") == "OK"
  })
}

test "a line that isn't a command closes the connection, and the lines after it aren't run" {
  with_server(() => {
    reply = write_bytes("stranger", "HELLO\nLAYOUT rig\n{layout_text}\nEND\n", 1s)
    expect reply.bytes() == "ERR unknown\n"
    expect reply.is_closed()
    expect send("rambler", "x".repeat(5_000)) == "ERR long"
  })
}

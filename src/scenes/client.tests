// What the scenes share. Each runs the real main on a simulated network, disk and clock.
import server/scenarios { write_bytes }
import ../bench { pack }
import ../main

pub fn with_server(scenario: fn()) {
  scenarios.run(main.main, settings: ["--listen", "127.0.0.1:8090"], scenario)
}

// Starts the server with the recording "flight" open. Its layout is saved as "own".
pub fn with_recording(layout: Str, scenario: fn()) {
  with_server(() => {
    expect send("engineer", "LAYOUT own\n{layout}\nEND\nOPEN flight own") == "OK\nOK"
    scenario()
  })
}

// Starts the server with the recording "flight" fed and closed.
pub fn with_closed_recording(layout: Str, bits: [Bool], scenario: fn()) {
  with_recording(layout, () => {
    expect feed("bench", 0, pack(bits)) == ""
    expect send("engineer", "CLOSE flight").starts_with("OK closed")
    scenario()
  })
}

// Sends a request on the named connection, which stays open. Returns the reply, which is empty if
// there wasn't one.
pub fn send(connection: Str, request: Str) -> Text {
  write_bytes(connection, "{request}\n", 10s).bytes().utf8_lossy().trim_end()
}

// Returns what the server says within a second, which is nothing if all is well.
pub fn pour(connection: Str, bytes: [u8]) -> Text {
  write_bytes(connection, bytes, 1s).bytes().utf8_lossy().trim_end()
}

pub fn feed(connection: Str, offset: Int, bytes: [u8]) -> Text {
  pour(connection, concat(["FEED flight {offset}\n", bytes]))
}

pub fn save_layout(name: Str, text: Str) {
  expect send("engineer", "LAYOUT {name}\n{text}\nEND") == "OK"
}

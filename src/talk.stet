// Handles one connection. A write gets its reply only once it's on disk.
import error
import net
import tasks
import server/listener { Connection, EndReason }
import server/rules
import server/store
import ./amounts { Amount }
import ./layout { Name }
import ./rejection { Rejection }
import ./reports
import ./state { database, Recording }

const max_line_size = 4_096
const max_chunk_size = 64 << 10  // Other writers wait while a chunk is searched.

pub const options: listener.Options = listener.Options {
  idle_timeout: 5m,
  shutdown_timeout: 4s,
  files_per_connection: 0,
  memory_per_connection: 2 << 20,
}

pub fn handle_connection(edit connection: Connection) {
  loop {
    connection.mark_idle()  // A shutdown doesn't wait for a connection that is between requests.
    line = connection.read_line(max_line_size).utf8_lossy()
    words = line.words().list()
    respond(edit connection, words) catch e {
      match e {
        EndReason(reason) => fail reason
        // The client may be speaking another protocol, so its later lines mustn't run as commands.
        Rejection(:unknown) => return connection.send("ERR unknown\n")
        Rejection(reason) => connection.send("ERR {reason.describe()}\n")
        error.Error(failure) => {
          Log.line("the store failed: {failure}")
          return connection.send(if failure.status == 507 { "ERR full\n" } else { "ERR down\n" })
        }
      }
    }

    // What follows a FEED is raw bits, even if it was refused.
    if words[..] is ["FEED", ..] { return }
  }
}

fn respond(edit connection: Connection, words: [Str]) {
  match words {
    ["LAYOUT", ..] => add_layout(edit connection, words[1..])
    ["OPEN", name, layout_name] => open(edit connection, parse_name(name), parse_name(layout_name))
    ["FEED", name, offset] => feed(edit connection, parse_name(name), parse_offset(offset))
    ["CLOSE", name] => close(edit connection, parse_name(name))
    ["STATUS", name] => send_status(edit connection, parse_name(name))
    ["GAPS", name] => reports.send_gaps(edit connection, parse_name(name))
    ["READ", name, selection, ..] if words.size <= 5 =>
      read_values(edit connection, parse_name(name), none, selection, words[3..])
    ["REREAD", name, layout_name, selection, ..] if words.size <= 6 =>
      read_values(edit connection, parse_name(name), parse_name(layout_name), selection, words[4..])
    ["OPEN" | "FEED" | "CLOSE" | "STATUS" | "GAPS" | "READ" | "REREAD", ..] => fail Rejection.args
    else => fail Rejection.unknown
  }
}

fn parse_name(word: Str) -> Name { Name.of(word) else fail Rejection.args }

fn parse_offset(word: Str) -> Int { word.parse_digits(10) else fail Rejection.args }

fn parse_time(word: Str) -> Amount {
  time = amounts.parse(word) else fail Rejection.args
  if time < 0 { fail Rejection.args }
  time
}

fn add_layout(edit connection: Connection, args: [Str]) {
  // The text is read before the arguments are checked, so that its lines can't run as commands.
  var text = ""
  loop {
    line = connection.read_line(max_line_size).utf8_lossy()
    if line.trim() == "END" { break }
    text.add("{line}\n")
    if text.size > layout.max_layout_size { fail EndReason.too_long }
  }

  [word] = args else fail Rejection.args
  name = parse_name(word)
  check_layout(name, text)
  database.change(rules.no_caller(), (state, _) => state.add_layout(name, text))
  connection.send("OK\n")
}

// Every write waits for a change, so this comes before it. A name that's taken stays taken, and the
// change finds out if another connection has taken this one meanwhile.
fn check_layout(name: Name, text: Str) {
  is_taken = store.read_state(database.state(), state => state.has_layout(name))
  _ = (if is_taken { layout.parse_saved(text) } else { layout.parse(text) }) catch e {
    match e {
      layout.Mistake(mistake) => fail Rejection.layout(mistake)
      tasks.CancelReason(_) => fail EndReason.aborted
    }
  }
}

fn open(edit connection: Connection, name: Name, layout_name: Name) {
  database.change(rules.no_caller(), (state, _) => state.open(name, layout_name))
  connection.send("OK\n")
}

fn close(edit connection: Connection, name: Name) {
  database.change(rules.no_caller(), (state, _) => state.close(name))
  send_status(edit connection, name)
}

// Records the rest of the connection. Nothing is sent until the bench has finished, since one that
// never reads would reset the connection as it closed, and lose its last bytes.
fn feed(edit connection: Connection, name: Name, first_offset: Int) {
  database.state().recording(name).check_can_append(first_offset)

  var offset = first_offset
  loop {
    connection.mark_idle()
    chunk = connection.read_some(max_chunk_size) catch :closed { break }
    database.change(rules.no_caller(), (state, _) => state.append(name, offset, chunk))
    offset += chunk.size
  }

  connection.send("OK {offset}\n")
}

fn read_values(
  edit connection: Connection,
  name: Name,
  layout_name: Name?,
  selection: Str,
  range: [Str],
) {
  times = range.map(word => parse_time(word))
  (from, to) = (times.get(0) else 0, times.get(1))
  reports.send_values(edit connection, name, layout_name, selection, from, to)
}

fn send_status(edit connection: Connection, name: Name) {
  connection.send("OK {status(database.state().recording(name))}\n")
}

fn status(recording: Recording) -> Text {
  progress = recording.progress()
  "{recording.tracker.mode.name} layout={recording.layout} bytes={progress.received_bytes} "
    + "framed={progress.framed} skipped={progress.skipped} pending={progress.pending}"
}

// The listener calls this whenever a connection ends, unless handle_connection returned normally.
pub fn send_goodbye(socket: net.Conn, reason: EndReason) {
  match reason {
    :full => _ = Net.write(socket, "ERR busy\n")
    :too_long => _ = Net.write(socket, "ERR long\n")
    :draining | :idle | :stopped(_) | :closed | :aborted => {}
  }
}

// Handles one connection. A write gets its reply only once it's on disk.
import error
import net
import server/listener { Connection, EndReason }
import server/rules
import ./layout { Name }
import ./rejection { Rejection }
import ./state { database }

const max_line_size = 4_096

pub const options: listener.Options = listener.Options {
  idle_timeout: 5m,
  shutdown_timeout: 4s,
  files_per_connection: 0,
  memory_per_connection: 2 << 20,
}

pub fn handle_connection(edit connection: Connection) {
  loop {
    connection.mark_idle()  // A shutdown doesn't wait for a connection that is between requests.
    line = connection.read_line(max_line_size).utf8_lossy()
    respond(edit connection, line.words().list()) catch e {
      match e {
        EndReason(reason) => fail reason
        // The client may be speaking another protocol, so its later lines mustn't run as commands.
        Rejection(:unknown) => return connection.send("ERR unknown\n")
        Rejection(reason) => connection.send("ERR {reason.describe()}\n")
        error.Error(failure) => {
          Log.line("the store failed: {failure}")
          return connection.send(if failure.status == 507 { "ERR full\n" } else { "ERR down\n" })
        }
      }
    }
  }
}

fn respond(edit connection: Connection, words: [Str]) {
  match words {
    ["LAYOUT", ..] => add_layout(edit connection, words[1..])
    else => fail Rejection.unknown
  }
}

fn parse_name(word: Str) -> Name { Name.of(word) else fail Rejection.args }

fn add_layout(edit connection: Connection, args: [Str]) {
  // The text is read before the arguments are checked, so that its lines can't run as commands.
  var text = ""
  loop {
    line = connection.read_line(max_line_size).utf8_lossy()
    if line.trim() == "END" { break }
    text.add("{line}\n")
    if text.size > layout.max_layout_size { fail EndReason.too_long }
  }

  [word] = args else fail Rejection.args
  name = parse_name(word)
  database.change(rules.no_caller(), (state, _) => state.add_layout(name, text))
  connection.send("OK\n")
}

// The listener calls this whenever a connection ends, unless handle_connection returned normally.
pub fn send_goodbye(socket: net.Conn, reason: EndReason) {
  match reason {
    :full => _ = Net.write(socket, "ERR busy\n")
    :too_long => _ = Net.write(socket, "ERR long\n")
    :draining | :idle | :stopped(_) | :closed | :aborted => {}
  }
}

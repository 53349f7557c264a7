// Starts the built server, gives it a layout over a real socket, and stops it.
import exec
import net
import settings

const request = """
  LAYOUT rig
  word_bits 12
  subframe_words 8
  bits_per_second 96
  markers 0x247 0x5b8
  END

  """

fn main() {
  program = Env.get("PROGRAM") else panic("PROGRAM isn't set")
  port = settings.port("PORT") else panic("PORT isn't set")
  command = exec.any_program(program, ["--listen", "127.0.0.1:{port}"])
  :started(server) = exec.start(command, exec.Start { output: :pipe, error: :inherit })
    else panic("the server didn't start")
  if Exec.stream(server, :output)?.next() is none { panic("the server didn't start") }

  client = net.connect("127.0.0.1", port)
  client.add(request.bytes)
  if (client.next() else []) != "OK\n" { panic("the layout wasn't accepted") }

  if exec.stop(server, :term, 10s) is not :exited(0) { panic("the server didn't stop cleanly") }
}

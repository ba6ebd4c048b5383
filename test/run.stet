// Runs the built broker, for what a simulation can't show: real sockets, speed and memory.
// The program's path is in PROGRAM, and a free port in PORT.
import exec
import net
import settings
import streams

type Client { socket: net.Conn, lines: streams.LineReader }

fn join(port: net.Port, name: Str) -> Client {
  var client = Client {
    socket: net.connect("127.0.0.1", port),
    lines: streams.LineReader.new(8192),
  }

  client.send("hello {name}")
  client.expect_line("welcome {name}")
  client
}

fn Client.send(self, line: Str) { @socket.add("{line}\n") }

fn Client.next_line(edit self) -> Text {
  if not @socket.next_line(edit @lines) { panic("the broker closed the connection") }
  @lines.line().utf8_lossy()
}

fn Client.expect_line(edit self, expected: Str) {
  line = @next_line()
  if line != expected { panic("expected `{expected}`, but got `{line}`") }
}

fn main() {
  program = Env.get("PROGRAM") else panic("PROGRAM isn't set")
  port = settings.port("PORT") else panic("PORT isn't set")
  command = exec.any_program(program, ["--listen", "127.0.0.1:{port}"])
  :started(broker) = exec.start(command, exec.Start { output: :pipe, error: :inherit })
    else panic("the broker didn't start")
  if Exec.stream(broker, :output)?.next() is none { panic("the broker didn't start") }

  var client = join(port, "last")
  if exec.stop(broker, :term, 10s) is not :exited(0) { panic("the broker didn't stop cleanly") }
  client.expect_line("bye shutting-down")
}

// Plays the broker's clients, for the scenes beside this file.
import net
import tasks
import server/scenarios { write_bytes }

// Connects each client under its own name.
pub fn join(names: [Str]) {
  for name in names { expect send(name, "hello {name}") == ["welcome {name}"] }
}

pub fn send(connection: Str, line: Str) -> List<Text> { exchange(connection, "{line}\n") }

pub fn receive(connection: Str) -> List<Text> { exchange(connection, "") }

// The same, with each sample's `at` left out.
pub fn exchange(connection: Str, text: [u8]) -> List<Text> {
  exchange_verbatim(connection, text).map(without_stamp)
}

// Sends text on the named connection, and returns the lines that arrive. It takes about 100 ms.
pub fn exchange_verbatim(connection: Str, text: [u8]) -> List<Text> {
  write_bytes(connection, text, 100ms).bytes().utf8_lossy().lines().map(line => copy line)
}

// Waits for a line, which has to come by itself, and returns when it arrived.
pub fn await_line(connection: Str, line: Str) -> MonotonicTime {
  expect write_bytes(connection, "", 2m).bytes() == "{line}\n"
  Clock.monotonic() - 100ms  // A read returns that long after the last byte.
}

// Unlike `send`, writing to this socket doesn't read from it.
pub fn join_by_socket(name: Str) -> net.Conn {
  socket = net.connect("127.0.0.1", 8090) catch e { panic("{e}") }
  tell(socket, "hello {name}")
  socket
}

pub fn tell(socket: net.Conn, line: Str) {
  expect tasks.limit_waits(1s, () => Net.write(socket, "{line}\n")) is :sent
}

// Reads until the connection ends, or has been quiet for a second.
pub fn read_dry(socket: net.Conn) -> List<u8> {
  var input = List<u8>()
  while tasks.limit_waits(1s, () => Net.read(socket, edit input, 64 << 10)) is :ok(_) {}

  input
}

// Lines that publish samples of 4,000 bytes. The network holds about 16 of those for a subscriber.
pub fn flood(count: Int) -> Text { "publish trace {"x".repeat(4000)}\n".repeat(count) }

pub fn only(first_word: Str, lines: [Text]) -> List<Text> {
  lines.filter(line => line.cut(' ').0 == first_word)
}

pub fn sample_numbers(lines: [Text]) -> List<Int> {
  only("sample", lines).map(line => line.words().get(3)?.to_int() else panic("no number"))
}

pub fn stamps_in(lines: [Text]) -> List<Int> {
  lines.filter_map(line => line.cut_text(" at=").1?.cut(' ').0.to_int())
}

pub fn without_stamp(line: Str) -> Text {
  (before, some(rest)) = line.cut_text(" at=") else return line
  "{before} {rest.cut(' ').1 else ""}"
}

// Starts the built broker and plays its clients, for the scripts beside this file.
// The program's path is in PROGRAM, and a free port in PORT.
import error
import exec
import net
import settings
import streams
import tasks

pub const largest_payload = "x".repeat(4096)

pub type Client {
  pub socket: net.Conn,
  pub lines: streams.LineReader,
  pub readonly skipped_count: Int = 0,  // the notices that were passed over on the way to a reply
}

pub fn say_hello(port: net.Port, name: Str) -> Client {
  client = Client { socket: net.connect("127.0.0.1", port), lines: streams.LineReader.new(8192) }

  client.send("hello {name}")
  client
}

pub fn join(port: net.Port, name: Str) -> Client {
  var client = say_hello(port, name)
  client.expect_line("welcome {name}")
  client
}

// Joins a broker whose every place was taken, once it has let go of a client that has disconnected.
pub fn join_when_not_full(port: net.Port, name: Str) -> Client {
  give_up = Clock.monotonic() + 30s
  loop {
    var client = say_hello(port, name)
    reply = client.next_line()
    if reply == "welcome {name}" { return client }
    if reply != "bye broker-full" or Clock.monotonic() > give_up {
      panic("`hello {name}` got `{reply}`")
    }

    _ = tasks.sleep(20ms)
  }
}

pub fn Client.send(self, line: Str) { @socket.add("{line}\n") }

pub fn Client.next_line(edit self) -> Text {
  if not @socket.next_line(edit @lines) { panic("the broker closed the connection") }
  @lines.line().utf8_lossy()
}

pub fn Client.next_line_before(edit self, last: Str) -> Text? {
  line = @next_line()
  if line == last { none } else { line }
}

pub fn Client.expect_line(edit self, expected: Str) {
  line = @next_line()
  if line != expected { panic("expected `{expected}`, but got `{line}`") }
}

pub fn Client.expect_start(edit self, expected: Str) -> Text {
  line = @next_line()
  if not line.starts_with(expected) { panic("expected `{expected}…`, but got `{line}`") }
  line
}

// Sends a command some number of times, and skips the notices among the replies.
pub fn Client.run(edit self, command: Str, times: Int = 1) {
  @socket.add("{command}\n".repeat(times))
  var left = times
  while left > 0 {
    line = @next_line()
    if line.starts_with("error") { panic("`{command.first_bytes(80)}` got `{line}`") }
    if line == "ok" { left -= 1 }
  }
}

// Sends some lines at once. Each has to get `ok`, with no notice among them.
pub fn Client.run_quietly(edit self, lines: [Text]) {
  @send(lines.join("\n"))
  for _ in lines { @expect_line("ok") }
}

// Sends a command, and skips the notices before its reply.
pub fn Client.reply_to(edit self, command: Str) -> Text {
  @send(command)
  @next_reply()
}

pub fn Client.next_reply(edit self) -> Text {
  loop {
    line = @next_line()
    if line == "ok" or line.starts_with("error") { return line }
    @skipped_count += 1
  }
}

// Sends some lines at once, and returns how many got `ok`. The others have to get `error
// out-of-memory`.
pub fn Client.count_accepted(edit self, lines: [Text]) -> Int {
  @send(lines.join("\n"))
  var accepted = 0
  for line in lines {
    reply = @next_reply()
    if reply == "ok" {
      accepted += 1
    } else if reply != "error out-of-memory" {
      panic("`{line.first_bytes(80)}` got `{reply}`")
    }
  }

  accepted
}

// Repeats a command until it gets the expected reply.
pub fn Client.await_reply(edit self, command: Str, expected: Str) {
  give_up = Clock.monotonic() + 60s
  while @reply_to(command) != expected {
    if Clock.monotonic() > give_up { panic("`{command}` never got `{expected}`") }
    _ = tasks.sleep(20ms)
  }
}

// Returns the lines that were waiting for the client, which has to be connected still.
pub fn Client.unread(edit self) -> List<Text> {
  @send("withdraw nothing")
  var lines = List<Text>()
  while @next_line_before("error not-offered") is some(line) { lines.push(line) }

  lines
}

// The commands that were accepted before memory was full.
pub data Filled { offers: Int = 0, samples: Int = 0 }

pub type FillStep = offer | publish

// Keeps history on the topics h0, h1 and so on, until a command is refused for lack of memory.
pub fn Client.fill_memory(
  edit self,
  terms: Str = "history=1000",
  after_each: fn(FillStep) fails error.Error = do_nothing,
) -> Filled {
  var filled = Filled {}
  for topic in 0..30 {
    if @count_accepted(["offer h{topic} {terms}"]) == 0 { return filled }
    filled.offers += 1
    after_each(:offer)
    for _ in 0..1000 {
      if @count_accepted(["publish h{topic} {largest_payload}"]) == 0 { return filled }
      filled.samples += 1
      after_each(:publish)
    }
  }

  panic("memory never ran short")
}

pub fn do_nothing(_step: FillStep) {}

pub fn broker_command(port: net.Port) -> exec.Command {
  program = Env.get("PROGRAM") else panic("PROGRAM isn't set")
  exec.any_program(program, ["--listen", "127.0.0.1:{port}"])
}

pub fn with_broker(memory: Setting, checks: fn(net.Port) fails error.Error) {
  port = settings.port("PORT") else panic("PORT isn't set")
  limit = exec.EnvVar { name: "STET_MEMORY", value: memory }
  :started(broker) = exec.start(broker_command(port), exec.Start {
    output: :pipe,
    error: :inherit,
    settings: [limit],
  }) else panic("the broker didn't start")

  if Exec.stream(broker, :output)?.next() is none { panic("the broker didn't start") }

  checks(port)

  var client = join_when_not_full(port, "last")
  if exec.stop(broker, :term, 10s) is not :exited(0) { panic("the broker didn't stop cleanly") }
  client.expect_line("bye shutting-down")
}

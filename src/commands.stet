// Reads the lines that clients send.
import ./names { Name, Topic }
import ./sample { Age, Payload, max_payload_size }
import ./terms { Depth, Grace, Span, Terms, default_offer, default_request, no_grace }

pub const max_line_size = max_payload_size + 256

pub type Command =
  | offer(topic: Topic, offered: Terms)
  | request(topic: Topic, requested: Terms)
  | publish(topic: Topic, payload: Payload, age: Age)  // `backdate` too
  | withdraw(topic: Topic)
  | unsubscribe(topic: Topic)

pub type BadLine =
  | unknown_command
  | bad_topic
  | bad_age
  | bad_payload
  | bad_deadline
  | bad_lifespan
  | bad_history
  | bad_grace
  | unknown_term
  | repeated_term
  | extra_words

// Returns the name that a client introduces itself by.
pub fn parse_hello(line: [u8]) -> Name? {
  ["hello", name] = (try line.utf8()).words().list() else return none
  Name.of(name)
}

pub fn parse(line: [u8]) -> Command fails BadLine {
  (verb, after_verb) = line.cut(' ')
  (topic, after_topic) = (after_verb else []).cut(' ')
  rest = after_topic else []
  match verb.utf8_lossy()[..] {
    "offer" => :offer(parse_topic(topic), parse_terms(rest, default_offer))
    "request" => :request(parse_topic(topic), parse_terms(rest, default_request))
    "publish" => :publish(parse_topic(topic), parse_payload(rest), 0s)
    "backdate" => parse_backdate(parse_topic(topic), rest)
    "withdraw" | "unsubscribe" if not rest.trim().is_empty() => fail :extra_words
    "withdraw" => :withdraw(parse_topic(topic))
    "unsubscribe" => :unsubscribe(parse_topic(topic))
    else => fail :unknown_command
  }
}

fn parse_topic(word: [u8]) -> Topic fails BadLine {
  Topic.of(word.utf8_lossy()) else fail :bad_topic
}

fn parse_backdate(topic: Topic, rest: [u8]) -> Command fails BadLine {
  (word, payload) = rest.cut(' ')
  age = parse_age(word.utf8_lossy()) else fail :bad_age
  :publish(topic, parse_payload(payload else []), age)
}

fn parse_payload(bytes: [u8]) -> Payload fails BadLine {
  Payload.of(bytes.utf8() else fail :bad_payload) else fail :bad_payload
}

// Reads words such as `deadline=100ms`, in any order.
fn parse_terms(words: [u8], defaults: Terms) -> Terms fails BadLine {
  var stated = defaults, seen = Set<Text>()
  for word in words.utf8_lossy().words() {
    (key, some(value)) = word.cut('=') else fail :unknown_term
    if not seen.add(key) { fail :repeated_term }
    match key {
      "deadline" => stated.deadline = parse_span(value) else fail :bad_deadline
      "lifespan" => stated.lifespan = parse_span(value) else fail :bad_lifespan
      "history" => stated.history = parse_depth(value) else fail :bad_history
      "grace" => stated.grace = parse_grace(value) else fail :bad_grace
      else => fail :unknown_term
    }
  }

  stated
}

fn parse_duration(word: Str) -> Duration? {
  if word == "forever" { return forever }
  if word.strip_suffix("ms") is some(digits) {
    return Duration.from_ms(try digits.parse_digits(10))
  }

  Duration.from_seconds(try (try word.strip_suffix("s")).parse_digits(10))
}

fn parse_span(word: Str) -> Span? { Span.of(try parse_duration(word)) }

fn parse_age(word: Str) -> Age? { Age.of(try parse_duration(word)) }

fn parse_depth(word: Str) -> Depth? { Depth.of(try word.parse_digits(10)) }

fn parse_grace(word: Str) -> Grace? {
  if word == "none" { no_grace } else { Grace.of(try parse_span(word)) }
}

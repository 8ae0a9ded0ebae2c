// Reads the file that --script names.
import time
import ./messages { Subscriber }
import ./scenario { Period }
import ./subscription { Change }

// Unless --duration is given, the drawn faults go on for this long after a script's end.
const aftermath = 2m

const separators = ascii_set(" \t")

pub type Action = change(Subscriber, Change)

// `number` counts every line of the file, from 1.
pub data Line { number: Int, at: Period, action: Action }

// The lines that do something, in the file's order.
pub data Script { lines: List<Line> }

pub data BadLine { number: Int, problem: Problem }

pub table Problem | message: LogLine {
  bad_time        | "expected a length of time, such as 250ms, 30s or 1h30m"
  bad_subscriber  | "expected a subscriber's number, from 1"
  bad_change      | "expected start, suspend or move"
  extra_words     | "it has too many words"
}

pub fn parse(text: Str) -> Script {
  var lines = List<Line>()
  for index, content in text.lines() {
    if content.is_blank() or content.trim().starts_with("#") { continue }
    number = index + 1
    line = parse_line(number, content) catch Problem(problem) { fail BadLine { number, problem } }
    lines.push(line)
  }

  Script { lines }
}

// The time of the latest line.
pub fn Script.end(self) -> Duration { @lines.map(line => line.at).max() else 0s }

pub fn Script.default_duration(self) -> Duration { @end() + aftermath }

fn parse_line(number: Int, content: Str) -> Line {
  var words = Words { rest: content.trim() }
  at = parse_period(words.next())
  action = Action.change(parse_subscriber(words.next()), parse_change(edit words))
  if not words.rest.is_empty() { fail Problem.extra_words }
  Line { number, at, action }
}

fn parse_period(word: Str) -> Period {
  length = time.parse_duration(word) else fail Problem.bad_time
  Period.of(length) else fail Problem.bad_time
}

fn parse_subscriber(word: Str) -> Subscriber {
  Subscriber(parse_positive(word) else fail Problem.bad_subscriber)
}

fn parse_positive(word: Str) -> Int? {
  number = try word.parse_digits(10)
  if number >= 1 { number } else { none }
}

// A blank address is for the house to reject.
fn parse_change(edit words: Words) -> Change {
  match words.next() {
    "start" => :start(words.take_rest())
    "suspend" => :suspend
    "move" => :move(words.take_rest())
    else => fail Problem.bad_change
  }
}

// What's left of a line, trimmed.
type Words { rest: Str }

// Returns "" at the end of the line.
fn Words.next(edit self) -> Text {
  end = @rest.find_in(separators) else @rest.size
  word: Text = @rest[..end]
  @rest = @rest[end..].trim()
  word
}

fn Words.take_rest(edit self) -> Text { replace(edit @rest, "") }

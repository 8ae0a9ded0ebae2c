// Reads the file that --script names.
import cli
import ./events { Node }
import ./messages { Subscriber }
import ./outbox { Resolution }
import ./scenario { Period }
import ./subscription { Change }

// Unless --duration is given, the drawn faults go on for this long after a script's end.
const aftermath = 2m

const separators = ascii_set(" \t")
const byte_order_mark = "\u{feff}"

pub type Action =
  | change(Subscriber, Change)
  | decision(Subscriber, change_number: Int, Resolution)
  | cancel(Subscriber, change_number: Int)
  | outage(Node, length: Period)

// `number` counts every line of the file, from 1.
pub data Line { number: Int, at: Period, action: Action }

// The lines that do something, in the file's order.
pub data Script { lines: List<Line> }

pub data BadLine { number: Int, problem: Problem }

pub BadLine is Shown {
  fn text(self) -> LogLine { "line {@number}: {@problem.message()}" }
}

pub type Problem =
  | not_utf8
  | control_character(Char)
  | bad_time
  | bad_subscriber
  | bad_call
  | bad_change
  | bad_number
  | bad_decision
  | bad_node
  | extra_words
  | no_such_change
  | cancel_too_early
  | no_such_publisher

fn Problem.message(self) -> LogLine {
  match self {
    :not_utf8 => "it isn't UTF-8 text"
    // The character goes by its number, since a terminal would hide it or obey it.
    :control_character(character) => {
      "it has a control character, U+{Int(character).hex(4).upper_ascii()}"
    }
    :bad_time => "expected a length of time, such as 250ms, 30s or 1h30m"
    :bad_subscriber => "expected a subscriber's number, from 1"
    :bad_call => "expected start, suspend, move or cancel"
    :bad_change => "expected start, suspend or move"
    :bad_number => "expected a change's number, such as #1"
    :bad_decision => "expected correct or withdraw"
    :bad_node => "expected house, or publisher and its number"
    :extra_words => "it has too many words"
    :no_such_change => "the file has no such change for that subscriber"
    :cancel_too_early => "the file makes that change only after this cancel"
    :no_such_publisher => "that publisher's number is above --publishers"
  }
}

pub fn parse(file: [u8], publishers: Int) -> Script {
  var lines = List<Line>(), number = 0
  for bytes in (file.strip_prefix(byte_order_mark) else file).split('\n') {
    number += 1
    content = undamaged_text(number, bytes.strip_suffix("\r") else bytes)
    if content.is_blank() or content.trim().starts_with("#") { continue }
    line = parse_line(number, content, publishers) catch Problem(problem) {
      fail BadLine { number, problem }
    }

    lines.push(line)
  }

  script = Script { lines }
  script.check_change_numbers()
  script
}

fn undamaged_text(number: Int, bytes: [u8]) -> Str {
  text = bytes.utf8() else fail BadLine { number, problem: :not_utf8 }
  for character in text.chars {
    if character is '\u{0}'..='\u{1f}' | '\u{7f}'..='\u{9f}' and character != '\t' {
      fail BadLine { number, problem: :control_character(character) }
    }
  }

  text
}

// A decision may come before its change, so this needs the whole file.
fn Script.check_change_numbers(self) {
  changes = @change_places()
  for line in @lines {
    :decision(subscriber, change_number, _) | :cancel(subscriber, change_number) =
      line.action else continue
    made = changes.get(subscriber)?.get(change_number - 1)
      else fail BadLine { number: line.number, problem: :no_such_change }

    if line.action is :cancel(_, _) and line.place() < made {
      fail BadLine { number: line.number, problem: :cancel_too_early }
    }
  }
}

// The places of each subscriber's changes, from their #1 on. To save memory, it leaves out those
// who have no decision or cancel.
fn Script.change_places(self) -> Map<Subscriber, List<Place>> {
  var places = Map<Subscriber, List<Place>>()
  for line in @lines {
    if line.action is :decision(subscriber, _, _) | :cancel(subscriber, _) {
      places[subscriber] = []
    }
  }

  for line in @lines {
    :change(subscriber, _) = line.action else continue
    if edit places.get(subscriber) is some(theirs) { theirs.push(line.place()) }
  }

  for _, edit theirs in places { theirs.sort() }
  places
}

// Lines are taken in order of time, and ties in the file's order.
type Place { at: Duration, line_number: Int }

Place is Ordered

fn Line.place(self) -> Place { Place { at: @at, line_number: @number } }

pub fn Script.has_cancel(self) -> Bool { @lines.any(line => line.action is :cancel(_, _)) }

// The latest time of a line, or of an outage's end.
pub fn Script.end(self) -> Duration { @lines.map(line => line.end()).max() else 0s }

pub fn Script.default_duration(self) -> Duration { @end() + aftermath }

fn Line.end(self) -> Duration {
  if @action is :outage(_, length) { @at + length } else { @at }
}

fn parse_line(number: Int, content: Str, publishers: Int) -> Line {
  var words = Words { rest: content.trim() }
  at = parse_period(words.next())
  who = words.next()
  action = match who {
    "clerk" => parse_decision(edit words)
    "down" => Action.outage(parse_node(edit words, publishers), parse_period(words.next()))
    else => parse_call(parse_subscriber(who), edit words)
  }

  if not words.rest.is_empty() { fail Problem.extra_words }
  Line { number, at, action }
}

data PeriodOption { duration: Period }

PeriodOption is cli.Cli

// This goes through cli, so that it accepts just what --duration does. `time.parse_duration` would
// round away what's finer than the clock.
fn parse_period(word: Str) -> Period {
  option = cli.parse<PeriodOption>("outbox", ["--duration={word}"]) catch _ {
    fail Problem.bad_time
  }

  option.duration
}

fn parse_subscriber(word: Str) -> Subscriber {
  Subscriber(parse_positive(word) else fail Problem.bad_subscriber)
}

fn parse_positive(word: Str) -> Int? {
  number = try word.parse_digits(10)
  if number >= 1 { number } else { none }
}

fn parse_change_number(word: Str) -> Int {
  digits = word.strip_prefix("#") else fail Problem.bad_number
  parse_positive(digits) else fail Problem.bad_number
}

fn parse_call(subscriber: Subscriber, edit words: Words) -> Action {
  verb = words.next()
  if verb == "cancel" {
    return :cancel(subscriber, parse_change_number(words.next()))
  }

  :change(subscriber, parse_change(verb, edit words) else fail Problem.bad_call)
}

// A blank address is for the house to reject.
fn parse_change(verb: Str, edit words: Words) -> Change? {
  match verb {
    "start" => :start(words.take_rest())
    "suspend" => :suspend
    "move" => :move(words.take_rest())
    else => none
  }
}

fn parse_decision(edit words: Words) -> Action {
  subscriber = parse_subscriber(words.next())
  change_number = parse_change_number(words.next())
  match words.next() {
    "correct" => {
      change = parse_change(words.next(), edit words) else fail Problem.bad_change
      :decision(subscriber, change_number, :correct(change))
    }
    "withdraw" => :decision(subscriber, change_number, :withdraw)
    else => fail Problem.bad_decision
  }
}

fn parse_node(edit words: Words, publishers: Int) -> Node {
  kind = words.next()
  if kind == "house" { return :house }
  if kind != "publisher" { fail Problem.bad_node }
  number = parse_positive(words.next()) else fail Problem.bad_node
  if number > publishers { fail Problem.no_such_publisher }
  :publisher(number)
}

// What's left of a line, trimmed.
type Words { rest: Str }

// Returns "" at the end of the line.
fn Words.next(edit self) -> Text {
  end = @rest.find_in(separators) else @rest.size
  word: Text = @rest[..end]
  @rest = @rest[end..].trim()
  word
}

fn Words.take_rest(edit self) -> Text { replace(edit @rest, "") }

fn action_of(text: Str) -> Action { parse(text, 3).lines[0].action }

test "a line has a time, a subscriber and a change, and its number counts every line" {
  expect parse("# Monday\r\n\r\n1m30s 10 suspend\r\n \t\n  # later\n\t0 9 move 3 Elm St", 3).lines
    == [
      Line { number: 3, at: 90s, action: :change(Subscriber(10), :suspend) },
      Line { number: 6, at: 0s, action: :change(Subscriber(9), :move("3 Elm St")) },
    ]
}

test "an address is the rest of the line, trimmed, and may be blank" {
  (rest, address) =
    each(("", ""), (" \t ", ""), ("\t Apt #4,  1 Pine St \t", "Apt #4,  1 Pine St"), (" é", "é"))
  expect action_of("5s\t9\tstart{rest}") == :change(Subscriber(9), :start(address))
  expect action_of("5s 9  move{rest}") == :change(Subscriber(9), :move(address))
}

test "a malformed line is named, with its problem" {
  (line, problem) = each(
    ("5 1 suspend", Problem.bad_time),
    ("-1s 1 suspend", Problem.bad_time),
    ("1500ns 1 suspend", Problem.bad_time),
    ("5s", Problem.bad_subscriber),
    ("5s 0 suspend", Problem.bad_subscriber),
    ("5s -1 suspend", Problem.bad_subscriber),
    ("5s 9223372036854775808 suspend", Problem.bad_subscriber),
    ("5s 1", Problem.bad_call),
    ("5s 1 Suspend", Problem.bad_call),
    ("5s 1 started", Problem.bad_call),
    ("5s 1 suspend until May", Problem.extra_words),
    ("5s 1 cancel", Problem.bad_number),
    ("5s 1 cancel 1", Problem.bad_number),
    ("5s 1 cancel #0", Problem.bad_number),
    ("5s 1 cancel #1 now", Problem.extra_words),
    ("5s clerk 1 #1 correct cancel #1", Problem.bad_change),
    ("5s clerk #1 withdraw", Problem.bad_subscriber),
    ("5s clerk 1 1 withdraw", Problem.bad_number),
    ("5s clerk 1 #0 withdraw", Problem.bad_number),
    ("5s clerk 1 # 1 withdraw", Problem.bad_number),
    ("5s clerk 1 #1", Problem.bad_decision),
    ("5s clerk 1 #1 correct", Problem.bad_change),
    ("5s clerk 1 #1 correct suspend now", Problem.extra_words),
    ("5s clerk 1 #1 withdraw it", Problem.extra_words),
    ("5s down", Problem.bad_node),
    ("5s down clerk 1m", Problem.bad_node),
    ("5s down publisher 1m", Problem.bad_node),
    ("5s down publisher 0 1m", Problem.bad_node),
    ("5s down publisher 4 1m", Problem.no_such_publisher),
    ("5s down house", Problem.bad_time),
    ("5s down house -1m", Problem.bad_time),
    ("5s down house 1m 30s", Problem.extra_words),
  )
  _ = parse("# a slip\n\n0s 1 suspend\n{line}\nworse", 3) catch BadLine(bad) {
    expect bad == BadLine { number: 4, problem }
    return
  }

  panic("the line was accepted")
}

// Returns "" if the line is accepted.
fn refusal_of(line: Str) -> Text {
  _ = parse("0s 1 suspend\n{line}", 3) catch BadLine(bad) { return "{bad}" }
  ""
}

test "a wrong or missing word is told just the words that would do in its place" {
  lead = each("5s 1", "5s clerk 1 #1", "5s clerk 1 #1 correct", "5s down")
  rest = each(
    "start A",
    "suspend",
    "move A",
    "cancel #1",
    "correct suspend",
    "withdraw",
    "house 1s",
    "publisher 1 1s",
  )
  is_offered = refusal_of("{lead} {each("", "oops")}").contains(rest.cut(' ').0)
  expect is_offered == refusal_of("{lead} {rest}").is_empty()
}

test "a decision names one of its subscriber's changes, wherever that is in the file" {
  changes = "\n9s 4 suspend\n9s 5 suspend\n8s 4 suspend"
  expect action_of("0s clerk 4 #2 withdraw{changes}") == :decision(Subscriber(4), 2, :withdraw)
  expect action_of("0s\tclerk 5\t#1  correct move #2 Oak St {changes}")
    == :decision(Subscriber(5), 1, :correct(:move("#2 Oak St")))

  expect parse("0s clerk {each("4 #3", "5 #2", "6 #1")} withdraw{changes}", 3) fails BadLine {
    number: 1,
    problem: :no_such_change,
  }
}

test "a cancel names a change that's made before it, by time and then by line" {
  cancel = Action.cancel(Subscriber(4), 2)
  expect action_of("9s\t4  cancel\t#2 \n8s 4 suspend\n0s 4 suspend") == cancel
  expect parse("9s 4 suspend\n9s 4 suspend\n9s 4 cancel #2", 3).lines[2].action == cancel

  (rest, problem) = each(
    ("9s 4 suspend", Problem.cancel_too_early),
    ("10s 4 suspend\n0s 5 suspend", Problem.cancel_too_early),
    ("10s 4 suspend\n0s clerk 4 #3 withdraw\n0s 4 cancel #2", Problem.cancel_too_early),
    ("0s 5 suspend", Problem.no_such_change),
    ("0s 4 cancel #1", Problem.no_such_change),
  )
  _ = parse("0s 4 suspend\n9s 4 cancel #2\n{rest}", 3) catch BadLine(bad) {
    expect bad == BadLine { number: 2, problem }
    return
  }

  panic("the cancel was accepted")
}

test "an outage names a node and a length" {
  expect action_of("9m down house 1d") == :outage(:house, 24h)
  expect action_of("0s\tdown  publisher 3\t0s ") == :outage(:publisher(3), 0s)
}

test "by default, the faults last until 2 minutes after the script's end" {
  expect parse("", 3).default_duration() == 2m
  expect parse("1h 1 suspend\n5s 2 suspend", 3).default_duration() == 62m
  expect parse("1m down house 2h\n1h 1 suspend", 3).default_duration() == 123m
  expect parse("1h clerk 1 #1 withdraw\n0s 1 suspend", 3).default_duration() == 62m
  expect parse("1h 1 cancel #1\n0s 1 suspend", 3).default_duration() == 62m
}

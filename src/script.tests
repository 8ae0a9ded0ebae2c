fn action_of(text: Str) -> Action { parse(text).lines[0].action }

test "a line has a time, a subscriber and a change, and its number counts every line" {
  expect parse("# Monday\r\n\r\n1m30s 10 suspend\r\n \t\n  # later\n\t0 9 move 3 Elm St").lines == [
    Line { number: 3, at: 90s, action: :change(Subscriber(10), :suspend) },
    Line { number: 6, at: 0s, action: :change(Subscriber(9), :move("3 Elm St")) },
  ]
}

test "an address is the rest of the line, trimmed, and may be blank" {
  (rest, address) =
    each(("", ""), (" \t ", ""), ("\t Apt #4,  1 Pine St \t", "Apt #4,  1 Pine St"), (" é", "é"))
  expect action_of("5s\t9\tstart{rest}") == :change(Subscriber(9), :start(address))
  expect action_of("5s 9  move{rest}") == :change(Subscriber(9), :move(address))
}

test "a malformed line is named, with its problem" {
  (line, problem) = each(
    ("5 1 suspend", Problem.bad_time),
    ("-1s 1 suspend", Problem.bad_time),
    ("5s", Problem.bad_subscriber),
    ("5s 0 suspend", Problem.bad_subscriber),
    ("5s -1 suspend", Problem.bad_subscriber),
    ("5s 9223372036854775808 suspend", Problem.bad_subscriber),
    ("5s 1", Problem.bad_change),
    ("5s 1 Suspend", Problem.bad_change),
    ("5s 1 started", Problem.bad_change),
    ("5s 1 suspend until May", Problem.extra_words),
  )
  _ = parse("# a slip\n\n0s 1 suspend\n{line}\nworse") catch BadLine(bad) {
    expect bad == BadLine { number: 4, problem }
    return
  }

  panic("the line was accepted")
}

test "by default, the faults last until 2 minutes after the script's end" {
  expect parse("").default_duration() == 2m
  expect parse("1h 1 suspend\n5s 2 suspend").default_duration() == 62m
}

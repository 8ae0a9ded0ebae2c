// A script's cancels.
import server/scenarios { CommandResult }
import ../main { Counts, no_faults, passing_report, rough, run_script, with_tool }

const day_of_cancels = """
  0s 2 suspend
  1m 2 start 5 Ash St
  2m 2 move 6 Ash St
  1h 2 cancel #2
  2h clerk 2 #1 withdraw
  0s 3 start 8 Fir St
  1m 3 suspend
  1h 3 cancel #2

  """

test "a cancelled suspension doesn't stop the magazine when the clerk fixes the address"
    with scenarios {
  day = """
    0s 1 start 1 Oak St
    1m 1 move
    2m 1 suspend
    1h 1 cancel #3
    2h clerk 1 #2 correct move 2 Elm St

    """
  stdout = "subscriber 1: active at \"2 Elm St\"\n"
  with_tool(() => {
    expect run_script(day, "--records {each("", rough)}") == CommandResult { stdout }
    expect run_script(day, "--trace --crashes 0").stdout
        .lines()
        .filter(line => line.contains(" cancels "))
      == ["3600.000  subscriber 1    publisher 1  cancels change #3"]
  })
}

test "a cancel of a held, applied or cancelled change is unused, as is a decision for the last"
    with scenarios {
  day = """
    0s 4 start 9 Elm St
    1s 4 start 1 Oak St
    2s 4 suspend
    3s 4 move 2 Ash St
    1h 4 cancel #3
    2h 4 move 3 Fir St
    3h 4 cancel #3
    3h clerk 4 #3 withdraw
    4h 4 cancel #2
    5h 4 cancel #1

    """
  stdout = """
    subscriber 4: active at "9 Elm St"
      held #2 (start at "1 Oak St"): the subscription is already active
      waiting #4 (move to "2 Ash St")
      waiting #5 (move to "3 Fir St")
      unused cancel on line 7
      unused decision on line 8
      unused cancel on line 9
      unused cancel on line 10

    """
  with_tool(() => {
    expect run_script(day, "--records {each("", rough)}") == CommandResult { stdout }
  })
}

test "a change is judged without the cancelled one before it, and one that got through stands"
    with scenarios {
  stdout = """
    subscriber 2: not started
      held #3 (move to "6 Ash St"): the subscription never started
    subscriber 3: suspended at "8 Fir St"
      unused cancel on line 8

    """
  with_tool(() => {
    expect run_script(day_of_cancels, "--records {each("", rough)}") == CommandResult { stdout }
  })
}

test "the earlier of a cancel and a decision wins, though an outage keeps both waiting"
    with scenarios {
  day = """
    0s 1 start 1 Oak St
    0s 2 start 5 Ash St
    50s down house 1d
    1m 1 move
    2m 1 suspend
    1h clerk 1 #2 correct move 2 Elm St
    2h 1 cancel #3
    1m 2 move
    2m 2 suspend
    1h 2 cancel #3
    2h clerk 2 #2 correct move 6 Fir St

    """
  stdout = """
    subscriber 1: suspended at "2 Elm St"
      unused cancel on line 7
    subscriber 2: active at "6 Fir St"

    """
  with_tool(() => {
    expect run_script(day, "--records") == CommandResult { stdout }
  })
}

test "--no-clerk doesn't stop cancels" with scenarios {
  stdout = """
    subscriber 2: not started
      held #1 (suspend): the subscription never started
      waiting #3 (move to "6 Ash St")
      unused decision on line 5
    subscriber 3: suspended at "8 Fir St"
      unused cancel on line 8

    """
  with_tool(() => {
    expect run_script(day_of_cancels, "--records --no-clerk {each("", rough)}")
      == CommandResult { stdout }
  })
}

test "with --no-clerk, a cancel doesn't wait for an earlier decision" with scenarios {
  day = "0s clerk 1 #1 withdraw\n0s 1 suspend\n0s 1 suspend\n0s 1 cancel #2"
  stdout = """
    subscriber 1: not started
      held #1 (suspend): the subscription never started
      unused decision on line 1

    """
  with_tool(() => {
    expect run_script(day, "--records --no-clerk") == CommandResult { stdout }
  })
}

test "with --no-clerk, a cancel that follows a decision takes out just its own change"
    with scenarios {
  day = """
    0s clerk 1 #1 withdraw
    1s 1 suspend
    2s 1 start 1 Oak St
    3s 1 move 2 Oak St
    4s 1 cancel #2

    """
  stdout = """
    subscriber 1: not started
      held #1 (suspend): the subscription never started
      waiting #3 (move to "2 Oak St")
      unused decision on line 1

    """
  with_tool(() => {
    expect run_script(day, "--records --no-clerk") == CommandResult { stdout }
  })
}

test "the report counts a cancelled change, though the subscriber had to call again"
    with scenarios {
  day = """
    0s 1 start 1 Oak St
    1m 1 start 2 Oak St
    2m 1 suspend
    3m 1 move 3 Oak St
    50m down publisher 1 20m
    1h 1 cancel #3
    3h clerk 1 #2 withdraw

    """
  counts = Counts {
    changes: "4 made, 2 applied, 1 withdrawn, 1 cancelled, 0 waiting",
    rejections: "1 in all, 0 corrected, 1 withdrawn",
    sent: 6,
    crashes: "1 at publishers, 0 at the house (0 between saving and replying)",
  }

  with_tool(() => {
    expect run_script(day, no_faults) == passing_report(counts)
    expect run_script(day, "--runs 50 {rough}").stdout.lines()[1]
      == "changes     200 made, 100 applied, 50 withdrawn, 50 cancelled, 0 waiting"
  })
}

test "the report has that count just if the script has a cancel, even an unused one"
    with scenarios {
  (rest, count) = each(("1h 1 cancel #1", "0 cancelled, "), ("# 1h 1 cancel #1", ""))
  with_tool(() => {
    expect run_script("0s 1 suspend\n{rest}").stdout.lines()[1]
      == "changes     1 made, 0 applied, 0 withdrawn, {count}1 waiting"
  })
}

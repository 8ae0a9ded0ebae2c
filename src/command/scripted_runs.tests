// A script's changes, decisions and outages.
import server/scenarios { CommandResult }
import ../main { Counts, every_rule_held, no_faults, passing_report, rough, run_script, with_tool }

const day_of_decisions = """
  0s 1 move 5 Ash St
  1s 1 suspend
  0s clerk 1 #1 correct start
  2h clerk 1 #1 correct start 5 Ash St
  3h clerk 1 #1 withdraw
  10s 2 start 8 Fir St
  11s 2 start 9 Fir St
  12s 2 move 10 Fir St
  5s clerk 2 #2 withdraw
  6s clerk 2 #1 withdraw
  20s 3 suspend
  30s clerk 3 #1 correct move 7 Elm St

  """

test "a script's changes are made in order of time, and ties in the file's order" with scenarios {
  day = """
    # Monday's calls
    30s 10 suspend
    0s 10 start 12 Oak St

    5s\t9\tstart   Apt #4, 1 Pine St{"  "}
    40s 10 move 3 Elm St
    1m 700123 start 6 Cedar St
    1m 700123 suspend
    1m 700123 start 7 Cedar St

    """
  stdout = """
    subscriber 9: active at "Apt #4, 1 Pine St"
    subscriber 10: suspended at "3 Elm St"
    subscriber 700123: active at "7 Cedar St"

    """
  with_tool(() => {
    expect run_script(day, "--records {each("", rough, "--duration 0s")}")
      == CommandResult { stdout }

    report = run_script(day, "--runs 50 {rough}").stdout
    expect report.starts_with("seeds       1 to 50\nchanges     350 made, 350 applied,")
    expect report.ends_with(every_rule_held)
  })
}

test "a line may be indented, and an address keeps its tabs and any #" with scenarios {
  day = "\u{feff}  # Tuesday\r\n\t0s 1 start 1 Rue de l'Église\r\n"
    + "1s 2 start Flat 2\t9 Elm St # rear\r\n2s 2 suspend\r"
  stdout = """
    subscriber 1: active at "1 Rue de l'Église"
    subscriber 2: suspended at "Flat 2\t9 Elm St # rear"

    """
  with_tool(() => {
    expect run_script(day, "--records") == CommandResult { stdout }
  })
}

test "a change's decisions are used in turn, until one isn't rejected" with scenarios {
  stdout = """
    subscriber 1: suspended at "5 Ash St"
      unused decision on line 5
    subscriber 2: active at "10 Fir St"
      unused decision on line 10
    subscriber 3: not started
      held #1 (move to "7 Elm St"): the subscription never started

    """
  with_tool(() => {
    expect run_script(day_of_decisions, "--records --seed 5 {rough}") == CommandResult { stdout }
  })
}

test "--no-clerk leaves every decision unused" with scenarios {
  stdout = """
    subscriber 1: not started
      held #1 (move to "5 Ash St"): the subscription never started
      waiting #2 (suspend)
      unused decision on line 3
      unused decision on line 4
      unused decision on line 5
    subscriber 2: active at "8 Fir St"
      held #2 (start at "9 Fir St"): the subscription is already active
      waiting #3 (move to "10 Fir St")
      unused decision on line 9
      unused decision on line 10
    subscriber 3: not started
      held #1 (suspend): the subscription never started
      unused decision on line 12

    """
  with_tool(() => {
    expect run_script(day_of_decisions, "--records --no-clerk") == CommandResult { stdout }
  })
}

test "everything catches up after outages, however long after --duration they end" with scenarios {
  day = """
    0s down publisher 1 10m
    5m down publisher 1 1m
    1s 3 start 1 Oak St
    2s 3 move 2 Oak St
    3s 3 suspend
    4s 3 move 3 Oak St
    5s 3 suspend
    6s 3 start 4 Oak St
    7s clerk 3 #5 withdraw
    9m down house 1d
    20m 2 start 8 Birch St
    21m 2 suspend

    """
  stdout = """
    subscriber 2: suspended at "8 Birch St"
    subscriber 3: active at "4 Oak St"

    """
  with_tool(() => {
    expect run_script(day, "--records --publishers 2 --duration 10s") == CommandResult { stdout }
  })
}

test "outages that overlap count as one crash" with scenarios {
  day = """
    0s 1 suspend
    1m down publisher 2 10m
    5m down publisher 2 20m
    6m 2 start 8 Birch St
    7m 2 move 9 Birch St
    1h clerk 1 #1 correct start 1 Oak St

    """
  counts = Counts {
    changes: "3 made, 3 applied, 0 withdrawn, 0 waiting",
    rejections: "1 in all, 1 corrected, 0 withdrawn",
    flow: 2,
    sent: 8,
    crashes: "1 at publishers, 0 at the house (0 between saving and replying)",
  }

  with_tool(() => { expect run_script(day, no_faults) == passing_report(counts) })
}

test "--follow takes any of a script's subscribers" with scenarios {
  with_tool(() => {
    lines = run_script("0s 1 suspend\n7s 99 suspend", "--follow 99 --crashes 0").stdout.lines()
    expect lines[0] == "   7.000  subscriber 99   publisher 3  saves change #1 (suspend)"
  })
}

test "faults last until 2 minutes after a script's end, unless --duration is given" with scenarios {
  (option, second) =
    each(("", 720), ("--duration 2m", 600), ("--duration=2m", 600), ("--duration 1h", 3600))
  with_tool(() => {
    trace = run_script("10m 1 start 1 Oak St", "--loss 100 --crashes 0 --trace {option}").stdout
    arrival = trace.lines().first_where(line => line.contains(" gets ")) else panic("one arrives")
    expect arrival.cut('.').0.trim().to_int() is some(at) and second <= at <= second + 8
  })
}

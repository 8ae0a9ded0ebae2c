// These tests run the real main on a simulated machine.
import server/scenarios { CommandResult, run_command, write_file }

fn with_tool(scene: fn()) { scenarios.run(main, autostart: false, scene) }

const every_rule_held = """
  ok  no change is lost
  ok  no change takes effect twice
  ok  each subscriber's changes take effect in order
  ok  the house accepts just the valid changes, and its records are right
  ok  a rejected change holds up its subscriber until a clerk acts
  ok  everyone else's changes keep flowing

  """

// The counts at the top of a report. The defaults are those of a run in which nothing goes wrong.
data Counts {
  seed: Int = 1,
  last_seed: Int? = none,  // If there were several runs.
  changes: Text,
  rejections: Text = "0 in all, 0 corrected, 0 withdrawn",
  flow: Int = 0,
  sent: Int,
  mishaps: Text = "0 lost, 0 repeated, 0 delayed, 0 found their node down",
  crashes: Text = "0 at publishers, 0 at the house (0 between saving and replying)",
}

fn Counts.written(self) -> Text {
  seeds = if @last_seed is some(last) {
    "seeds       {@seed} to {last}"
  } else {
    "seed        {@seed}"
  }

  """
    {seeds}
    changes     {@changes}
    rejections  {@rejections}
    flow        {@flow} applied while another subscriber was held
    messages    {@sent} sent, {@mishaps}
    crashes     {@crashes}

    """
}

fn passing_report(counts: Counts) -> CommandResult {
  CommandResult { stdout: "{counts.written()}\n{every_rule_held}" }
}

// The rule is broken for subscriber 1.
fn broken_report(counts: Counts, rule: Rule, detail: Str) -> CommandResult {
  stdout = """
    {counts.written()}
    BROKEN  {rule.statement}
            seed {counts.seed}, subscriber 1: {detail}

    """
  CommandResult { exit_code: 1, stdout }
}

test "a run with no mistakes applies every change" with scenarios {
  with_tool(() => {
    result = run_command("--changes 50 --mistakes 0")
    expect result.exit_code == 0 and result.stdout.ends_with(every_rule_held)
    expect result.stdout.contains("changes     50 made, 50 applied, 0 withdrawn, 0 waiting\n")
  })
}

test "a number that's out of range is refused" with scenarios {
  (option, value, problem) = each(
    ("--publishers", "0", "has to be at least 1"),
    ("--subscribers", "0", "has to be at least 1"),
    ("--runs", "0", "has to be at least 1"),
    ("--changes", "-1", "can't be negative"),
    ("--mistakes", "101", "has to be from 0 to 100"),
    ("--duration", "-1s", "has to be a length of time"),
  )
  with_tool(() => {
    result = run_command("{option}={value}")
    expect result.exit_code == 2 and result.stdout == ""
    expect result.stderr.contains(option) and result.stderr.contains(problem)
  })
}

test "a run that's too long for the clock is refused" with scenarios {
  with_tool(() => {
    stderr = "outbox: the run would outlast the simulated clock's 30,000 years\n"
    expect run_command("--duration 300000000h") == CommandResult { exit_code: 2, stderr }
  })
}

test "--follow prints one subscriber's part of the trace, and neither alters the run"
    with scenarios {
  with_tool(() => {
    report = run_command("").stdout
    whole = run_command("--trace").stdout
    part = run_command("--follow 2").stdout
    expect whole.ends_with("\n\n{report}")

    wanted = whole.lines().filter(line => {
      // A crash or a restart names no subscriber.
      line.contains(" subscriber 2 ")
        or line.contains("       house ") and not line.contains(" subscriber ")
        or line.contains("       publisher 2 ")
    })

    expect wanted.size > 0 and part == wanted.join("\n") + "\n\n{report}"
    expect run_command("--follow 21").exit_code == 2
  })
}

test "the trace shows no delay that's longer than --max-delay" with scenarios {
  with_tool(() => {
    delays =
      run_command("--max-delay 0s --trace").stdout.lines().filter(line => line.contains(" delays "))
    expect delays.size > 0
    for line in delays { expect line.ends_with(" by {0s}") }
  })
}

test "a broken rule is named, and the exit code is 1" with scenarios {
  with_tool(() => {
    result = run_command("--dropped-saves 100")
    expect result.exit_code == 1 and not result.stdout.contains("\nok ")
    expect result.stdout.contains("\nBROKEN  no change is lost\n        seed 1, subscriber ")
  })
}

test "a loss that shows only at the end is caught, whichever events are printed" with scenarios {
  with_tool(() => {
    options = "--subscribers 50 --changes 1 --dropped-saves 100"
    result = run_command("{options} {each("", "--trace", "--follow 1", "--follow 2")}")
    expect result.exit_code == 1 and result.stdout.ends_with(": change #1 never took effect\n")
  })
}

test "a withdrawal that the disk drops is reported as a hold that stays, since nothing is lost"
    with scenarios {
  with_tool(() => {
    result = run_command(
      "--seed 405 --subscribers 1 --changes 1 --crashes 0 --mistakes 50 --dropped-saves 30"
    )
    expect result.exit_code == 1
      and result.stdout.lines().last_items(2) == [
        "BROKEN  a rejected change holds up its subscriber until a clerk acts",
        "        seed 405, subscriber 1: change #1 is still in the outbox after withdrawal",
      ]
  })
}

test "a run passes if late copies make up for a rejection that the house forgot" with scenarios {
  options = "--seed 267 --subscribers 1 --changes 2 --duration 1s --mistakes 50 --clerk-time 0s "
    + "--crashes 0 --loss 0 --repeats 50 --delays 30 --max-delay 5m --dropped-saves 20"
  counts = Counts {
    seed: 267,
    changes: "2 made, 2 applied, 0 withdrawn, 0 waiting",
    rejections: "1 in all, 1 corrected, 0 withdrawn",
    sent: 18,
    mishaps: "0 lost, 3 repeated, 4 delayed, 0 found their node down",
  }

  with_tool(() => { expect run_command(options) == passing_report(counts) })
}

test "a change that's applied twice doesn't leave minus one waiting" with scenarios {
  with_tool(() => {
    result = run_command(
      "--seed 428 --subscribers 1 --changes 2 --crashes 0 --mistakes 50 --dropped-saves 30"
    )
    expect result.stdout.contains("\nBROKEN  no change takes effect twice\n")
    expect result.stdout.lines()[1] == "changes     1 made, 1 applied, 0 withdrawn, 0 waiting"
  })
}

test "however a run ends, its counts agree with its trace, and count no change twice"
    with scenarios {
  with_tool(() => {
    for seed in 0..100 {
      lines = run_command(
        "--seed {seed} --subscribers 2 --changes 6 --mistakes 30 --dropped-saves 10 --trace"
      ).stdout.lines()

      // After its time, such a line names the subscriber and the change.
      applications = Set.of(lines.filter(line => line.contains(" applies ")).map(line => line[8..]))
      counts =
        lines.first_where(line => line.starts_with("changes ")) else panic("there's a report")
      [made, applied, withdrawn, waiting] =
        counts.words().filter_map(word => word.to_int()) else panic("it has four counts")
      expect applied == applications.size
      expect waiting >= 0 and made == applied + withdrawn + waiting
    }
  })
}

test "--runs adds up several seeds" with scenarios {
  with_tool(() => {
    result = run_command("--seed 5 --runs 3 --changes 10 --mistakes 0")
    expect result.stdout.starts_with("seeds       5 to 7\nchanges     30 made, 30 applied,")
    expect result.exit_code == 0 and result.stdout.ends_with(every_rule_held)

    expect run_command("--seed {Int.max_value() - 1} --runs 2").exit_code == 0
    expect run_command("--seed {Int.max_value()} --runs 2").exit_code == 2
    expect run_command("--runs 2 --trace").exit_code == 2
  })
}

test "with no faults and no mistakes, each change takes one request and one reply" with scenarios {
  counts = Counts {
    seed: 5,
    last_seed: 7,
    changes: "30 made, 30 applied, 0 withdrawn, 0 waiting",
    sent: 60,
  }

  with_tool(() => {
    expect run_command("--seed 5 --runs 3 --changes 10 --mistakes 0 {no_faults}")
      == passing_report(counts)
  })
}

test "--runs stops at a broken run, whose seed alone breaks it in the same way" with scenarios {
  with_tool(() => {
    options = "--changes 5 --dropped-saves 1"
    search = run_command("{options} --runs 1000")
    seed =
      search.stdout.lines()[0].strip_prefix("seeds       1 to ") else panic("one run was enough")
    repeat = run_command("{options} --seed {seed}")
    expect search.exit_code == 1 and repeat.exit_code == 1
    expect search.stdout.lines().last_items(2) == repeat.stdout.lines().last_items(2)
  })
}

test "--records lists the changes that the report counts as waiting, and everyone who made one"
    with scenarios {
  with_tool(() => {
    options = "--no-clerk --subscribers 100 --seed {each(1..5)}"
    result = run_command("{options} --records")
    listed = result.stdout.lines()
    waiting = listed.count(line => line.starts_with("  "))
    expect result.exit_code == 0 and waiting > 0
    expect run_command(options).stdout.contains(" {waiting} waiting\n")

    trace = run_command("{options} --records --trace").stdout
    expect trace.ends_with("\n\n{result.stdout}")
    callers = trace.lines()
      .filter(line => line.contains(" saves change #1 "))
      .filter_map(line => line.words().get(2)?.to_int())
    expect listed.filter_map(line => line.strip_prefix("subscriber ")?.cut(':').0.to_int())
      == callers.sorted()
  })
}

test "--records gives way to the usual report if a rule broke" with scenarios {
  with_tool(() => {
    result = run_command("--dropped-saves 100 --records")
    expect result.exit_code == 1 and result == run_command("--dropped-saves 100")
  })
}

test "--records is for a single run" with scenarios {
  with_tool(() => {
    stderr = "outbox: --records is for a single run (see --help)\n"
    expect run_command("--records --runs 2") == CommandResult { exit_code: 2, stderr }
    expect run_command("--records --runs 1").exit_code == 0
  })
}

fn run_script(text: [u8], options: Str = "") -> CommandResult {
  write_file("day.txt", text)
  run_command("--script day.txt {options}")
}

const rough = "--loss 60 --repeats 50 --delays 50 --crashes 200"
const no_faults = "--loss 0 --repeats 0 --delays 0 --crashes 0"

test "a script's changes are made in order of time, and ties in the file's order" with scenarios {
  day = """
    # Monday's calls
    30s 10 suspend
    0s 10 start 12 Oak St

    5s\t9\tstart   Apt #4, 1 Pine St{"  "}
    40s 10 move 3 Elm St
    1m 700123 start 6 Cedar St
    1m 700123 suspend
    1m 700123 start 7 Cedar St

    """
  stdout = """
    subscriber 9: active at "Apt #4, 1 Pine St"
    subscriber 10: suspended at "3 Elm St"
    subscriber 700123: active at "7 Cedar St"

    """
  with_tool(() => {
    expect run_script(day, "--records {each("", rough, "--duration 0s")}")
      == CommandResult { stdout }

    report = run_script(day, "--runs 50 {rough}").stdout
    expect report.starts_with("seeds       1 to 50\nchanges     350 made, 350 applied,")
    expect report.ends_with(every_rule_held)
  })
}

// This is README.md's example too.
test "a change with no decision stays held, and breaks no rule" with scenarios {
  day = """
    0s 4 start 9 Elm St
    1s 4 start 1 Oak St
    2s 4 suspend
    3s 1 start 2 Ash St
    4s 1 move
    5s 7 start 3 Fir St
    6s clerk 4 #3 withdraw
    10m 7 move 4 Fir St

    """
  stdout = """
    subscriber 1: active at "2 Ash St"
      held #2 (move to ""): the address is blank
    subscriber 4: active at "9 Elm St"
      held #2 (start at "1 Oak St"): the subscription is already active
      waiting #3 (suspend)
      unused decision on line 7
    subscriber 7: active at "4 Fir St"

    """
  with_tool(() => {
    expect run_script(day, "--records") == CommandResult { stdout }
    expect run_script(day).stdout.ends_with(every_rule_held)
  })
}

const day_of_decisions = """
  0s 1 move 5 Ash St
  1s 1 suspend
  0s clerk 1 #1 correct start
  2h clerk 1 #1 correct start 5 Ash St
  3h clerk 1 #1 withdraw
  10s 2 start 8 Fir St
  11s 2 start 9 Fir St
  12s 2 move 10 Fir St
  5s clerk 2 #2 withdraw
  6s clerk 2 #1 withdraw
  20s 3 suspend
  30s clerk 3 #1 correct move 7 Elm St

  """

test "a change's decisions are used in turn, until one isn't rejected" with scenarios {
  stdout = """
    subscriber 1: suspended at "5 Ash St"
      unused decision on line 5
    subscriber 2: active at "10 Fir St"
      unused decision on line 10
    subscriber 3: not started
      held #1 (move to "7 Elm St"): the subscription never started

    """
  with_tool(() => {
    expect run_script(day_of_decisions, "--records --seed 5 {rough}") == CommandResult { stdout }
  })
}

test "--no-clerk leaves every decision unused" with scenarios {
  stdout = """
    subscriber 1: not started
      held #1 (move to "5 Ash St"): the subscription never started
      waiting #2 (suspend)
      unused decision on line 3
      unused decision on line 4
      unused decision on line 5
    subscriber 2: active at "8 Fir St"
      held #2 (start at "9 Fir St"): the subscription is already active
      waiting #3 (move to "10 Fir St")
      unused decision on line 9
      unused decision on line 10
    subscriber 3: not started
      held #1 (suspend): the subscription never started
      unused decision on line 12

    """
  with_tool(() => {
    expect run_script(day_of_decisions, "--records --no-clerk") == CommandResult { stdout }
  })
}

test "a decision for a change that the file lacks is refused" with scenarios {
  stderr = "outbox: line 2: the file has no such change for that subscriber\n"
  with_tool(() => {
    expect run_script("0s 1 suspend\n5s clerk 1 #2 withdraw\n6s 2 start 1 Oak St\n")
      == CommandResult { exit_code: 2, stderr }
  })
}

test "everything catches up after outages, however long after --duration they end" with scenarios {
  day = """
    0s down publisher 1 10m
    5m down publisher 1 1m
    1s 3 start 1 Oak St
    2s 3 move 2 Oak St
    3s 3 suspend
    4s 3 move 3 Oak St
    5s 3 suspend
    6s 3 start 4 Oak St
    7s clerk 3 #5 withdraw
    9m down house 1d
    20m 2 start 8 Birch St
    21m 2 suspend

    """
  stdout = """
    subscriber 2: suspended at "8 Birch St"
    subscriber 3: active at "4 Oak St"

    """
  with_tool(() => {
    expect run_script(day, "--records --publishers 2 --duration 10s") == CommandResult { stdout }
  })
}

test "outages that overlap count as one crash" with scenarios {
  day = """
    0s 1 suspend
    1m down publisher 2 10m
    5m down publisher 2 20m
    6m 2 start 8 Birch St
    7m 2 move 9 Birch St
    1h clerk 1 #1 correct start 1 Oak St

    """
  counts = Counts {
    changes: "3 made, 3 applied, 0 withdrawn, 0 waiting",
    rejections: "1 in all, 1 corrected, 0 withdrawn",
    flow: 2,
    sent: 8,
    crashes: "1 at publishers, 0 at the house (0 between saving and replying)",
  }

  with_tool(() => { expect run_script(day, no_faults) == passing_report(counts) })
}

test "an outage of a publisher that doesn't exist is refused" with scenarios {
  stderr = "outbox: line 1: that publisher's number is above --publishers\n"
  with_tool(() => {
    day = "0s down publisher 3 1m"
    expect run_script(day, "--publishers 2") == CommandResult { exit_code: 2, stderr }
    expect run_script(day, "--crashes 0").stdout.contains("crashes     1 at publishers, 0 at the")
  })
}

test "a script that's too long for the clock is refused before it runs" with scenarios {
  stderr = "outbox: the run would outlast the simulated clock's 30,000 years\n"
  last = each("31000y 1 suspend", "0s down house 31000y", "30000y down house 30000y")
  with_tool(() => {
    expect run_script("0s 1 start 1 Oak St\n{last}", "--trace")
      == CommandResult { exit_code: 2, stderr }
  })
}

test "--follow takes any of a script's subscribers" with scenarios {
  with_tool(() => {
    lines = run_script("0s 1 suspend\n7s 99 suspend", "--follow 99 --crashes 0").stdout.lines()
    expect lines[0] == "   7.000  subscriber 99   publisher 3  saves change #1 (suspend)"
  })
}

test "faults last until 2 minutes after a script's end, unless --duration is given" with scenarios {
  (option, second) =
    each(("", 720), ("--duration 2m", 600), ("--duration=2m", 600), ("--duration 1h", 3600))
  with_tool(() => {
    trace = run_script("10m 1 start 1 Oak St", "--loss 100 --crashes 0 --trace {option}").stdout
    arrival = trace.lines().first_where(line => line.contains(" gets ")) else panic("one arrives")
    expect arrival.cut('.').0.trim().to_int() is some(at) and second <= at <= second + 8
  })
}

test "a script that can't be read, or has a malformed line, is refused" with scenarios {
  with_tool(() => {
    missing = run_command("--script nowhere.txt")
    expect missing.exit_code == 2
      and missing.stdout == ""
      and missing.stderr.contains("nowhere.txt")

    expect run_script(
      "# a slip\n0s 1 start 1 Oak St\n5s 1 suspend until May\n",
      "--records --trace",
    ) == CommandResult { exit_code: 2, stderr: "outbox: line 3: it has too many words\n" }
  })
}

test "lone CRs, NULs and escape codes are refused, and aren't printed" with scenarios {
  (day, line, code) = each(
    ("# Monday\r0s 1 start 1 Oak St\r1s 1 suspend\r", 1, "000D"),
    ("0s 1 start 1 Oak St\r1s 1 suspend\r", 1, "000D"),
    ("0s\t1\tstart 1 Oak St\r\n\r\n1s 2 start 2 Elm St\u{0}\u{0}\u{0}", 3, "0000"),
    ("0s 1 start 1 Oak St\n1s 1 move \u{1b}[2J\u{7}\n", 2, "001B"),
  )
  stderr = "outbox: line {line}: it has a control character, U+{code}\n"
  with_tool(() => {
    expect run_script(day, "--records") == CommandResult { exit_code: 2, stderr }
  })
}

// It's all ASCII, and has each kind of line. Each ends with a CR, so that any other CR is damage.
const sound_day = "# Monday\r\n\r\n0s\t1 start A\r\n1s 1 move\r\n2s 1 suspend\r\n3s 1 cancel #3\r\n"
  + "4s clerk 1 #2 correct move B\r\n \t\r\n5s down house 1s\r\n # done\r"

type Control = Int where 0 <= it <= 0x9f, it <= 0x1f or it >= 0x7f, it != 0x09, it != 0x0a
type HighByte = u8 where it >= 0x80
type Damage = control(Control) | stray(HighByte)

test "wherever a script is damaged, and however, that line is refused and nothing is run" (
  damage: Damage,
) with scenarios {
  (bytes, problem) = match damage {
    :control(code) =>
      ("{Char(u8(code))}".into_bytes(), "it has a control character, U+{code.hex(4).upper_ascii()}")
    :stray(byte) => (List.filled(1, u8(byte)), "it isn't UTF-8 text")
  }

  with_tool(() => {
    for at in 0..=sound_day.size {
      // Between a CR and its LF, the first thing that's wrong would be the CR.
      if sound_day[..at].ends_with("\r") { continue }
      stderr = "outbox: line {sound_day[..at].count("\n") + 1}: {problem}\n"
      expect run_script(concat([sound_day[..at], bytes, sound_day[at..]]), "--trace")
        == CommandResult { exit_code: 2, stderr }
    }
  })
}

test "any other character may be in a comment or an address" (character: Char) with scenarios {
  if character is '\n' or Control.of(Int(character)) is not none { return }
  (mark, ending) = (each("", "\u{feff}"), each("", "\r", "\n", "\r\n"))
  with_tool(() => {
    expect run_script("{mark}# {character}\n0s 1 start A{character}B{ending}", "--records")
      == CommandResult { stdout: "subscriber 1: active at \"A{character}B\"\n" }
  })
}

test "a line may be indented, and an address keeps its tabs and any #" with scenarios {
  day = "\u{feff}  # Tuesday\r\n\t0s 1 start 1 Rue de l'Église\r\n"
    + "1s 2 start Flat 2\t9 Elm St # rear\r\n2s 2 suspend\r"
  stdout = """
    subscriber 1: active at "1 Rue de l'Église"
    subscriber 2: suspended at "Flat 2\t9 Elm St # rear"

    """
  with_tool(() => {
    expect run_script(day, "--records") == CommandResult { stdout }
  })
}

test "the first line that's malformed is named, whether it's damaged or misspelt" with scenarios {
  flaws = [
    (concat(["5s 1 suspend now"]), "it has too many words"),
    (concat(["# twice\r\r"]), "it has a control character, U+000D"),
    (concat(["\u{c}"]), "it has a control character, U+000C"),
    (concat(["5s 1 move ", "é".bytes[..1]]), "it isn't UTF-8 text"),
  ]
  (first, second) = (flaws[each(0..4)], flaws[each(0..4)])
  with_tool(() => {
    expect run_script(concat(["0s 1 cancel #9\n", first.0, "\n", second.0]))
      == CommandResult { exit_code: 2, stderr: "outbox: line 2: {first.1}\n" }
  })
}

test "the options for drawing changes are refused with a script, even at their defaults"
    with scenarios {
  (option, value) = each(
    ("--changes", "200"),
    ("--subscribers", "20"),
    ("--mistakes", "10"),
    ("--clerk-time", "20s"),
  )
  stderr = "outbox: {option} can't be used with --script (see --help)\n"
  with_tool(() => {
    expect run_script("0s 1 start 1 Oak St\n", "{option}{each(" ", "=")}{value}")
      == CommandResult { exit_code: 2, stderr }
  })
}

test "a cancelled suspension doesn't stop the magazine when the clerk fixes the address"
    with scenarios {
  day = """
    0s 1 start 1 Oak St
    1m 1 move
    2m 1 suspend
    1h 1 cancel #3
    2h clerk 1 #2 correct move 2 Elm St

    """
  stdout = "subscriber 1: active at \"2 Elm St\"\n"
  with_tool(() => {
    expect run_script(day, "--records {each("", rough)}") == CommandResult { stdout }
    expect run_script(day, "--trace --crashes 0").stdout
        .lines()
        .filter(line => line.contains(" cancels "))
      == ["3600.000  subscriber 1    publisher 1  cancels change #3"]
  })
}

test "a cancel of a held, applied or cancelled change is unused, as is a decision for the last"
    with scenarios {
  day = """
    0s 4 start 9 Elm St
    1s 4 start 1 Oak St
    2s 4 suspend
    3s 4 move 2 Ash St
    1h 4 cancel #3
    2h 4 move 3 Fir St
    3h 4 cancel #3
    3h clerk 4 #3 withdraw
    4h 4 cancel #2
    5h 4 cancel #1

    """
  stdout = """
    subscriber 4: active at "9 Elm St"
      held #2 (start at "1 Oak St"): the subscription is already active
      waiting #4 (move to "2 Ash St")
      waiting #5 (move to "3 Fir St")
      unused cancel on line 7
      unused decision on line 8
      unused cancel on line 9
      unused cancel on line 10

    """
  with_tool(() => {
    expect run_script(day, "--records {each("", rough)}") == CommandResult { stdout }
  })
}

const day_of_cancels = """
  0s 2 suspend
  1m 2 start 5 Ash St
  2m 2 move 6 Ash St
  1h 2 cancel #2
  2h clerk 2 #1 withdraw
  0s 3 start 8 Fir St
  1m 3 suspend
  1h 3 cancel #2

  """

test "a change is judged without the cancelled one before it, and one that got through stands"
    with scenarios {
  stdout = """
    subscriber 2: not started
      held #3 (move to "6 Ash St"): the subscription never started
    subscriber 3: suspended at "8 Fir St"
      unused cancel on line 8

    """
  with_tool(() => {
    expect run_script(day_of_cancels, "--records {each("", rough)}") == CommandResult { stdout }
  })
}

test "the earlier of a cancel and a decision wins, though an outage keeps both waiting"
    with scenarios {
  day = """
    0s 1 start 1 Oak St
    0s 2 start 5 Ash St
    50s down house 1d
    1m 1 move
    2m 1 suspend
    1h clerk 1 #2 correct move 2 Elm St
    2h 1 cancel #3
    1m 2 move
    2m 2 suspend
    1h 2 cancel #3
    2h clerk 2 #2 correct move 6 Fir St

    """
  stdout = """
    subscriber 1: suspended at "2 Elm St"
      unused cancel on line 7
    subscriber 2: active at "6 Fir St"

    """
  with_tool(() => {
    expect run_script(day, "--records") == CommandResult { stdout }
  })
}

test "--no-clerk doesn't stop cancels" with scenarios {
  stdout = """
    subscriber 2: not started
      held #1 (suspend): the subscription never started
      waiting #3 (move to "6 Ash St")
      unused decision on line 5
    subscriber 3: suspended at "8 Fir St"
      unused cancel on line 8

    """
  with_tool(() => {
    expect run_script(day_of_cancels, "--records --no-clerk {each("", rough)}")
      == CommandResult { stdout }
  })
}

test "with --no-clerk, a cancel doesn't wait for an earlier decision" with scenarios {
  day = "0s clerk 1 #1 withdraw\n0s 1 suspend\n0s 1 suspend\n0s 1 cancel #2"
  stdout = """
    subscriber 1: not started
      held #1 (suspend): the subscription never started
      unused decision on line 1

    """
  with_tool(() => {
    expect run_script(day, "--records --no-clerk") == CommandResult { stdout }
  })
}

test "with --no-clerk, a cancel that follows a decision takes out just its own change"
    with scenarios {
  day = """
    0s clerk 1 #1 withdraw
    1s 1 suspend
    2s 1 start 1 Oak St
    3s 1 move 2 Oak St
    4s 1 cancel #2

    """
  stdout = """
    subscriber 1: not started
      held #1 (suspend): the subscription never started
      waiting #3 (move to "2 Oak St")
      unused decision on line 1

    """
  with_tool(() => {
    expect run_script(day, "--records --no-clerk") == CommandResult { stdout }
  })
}

test "a cancel that's malformed, or comes before its change, is refused" with scenarios {
  (day, problem) = each(
    (
      "0s 1 suspend\n1h 1 cancel #2\n2h 1 start 1 Oak St\n",
      "line 2: the file makes that change only after this cancel",
    ),
    (
      "0s 1 suspend\n1s 1 start 1 Oak St\n\n1h 1 cancel 2\n",
      "line 4: expected a change's number, such as #1",
    ),
    (
      "0s 1 move\n1s 1 suspend\n2s 1 cancle #2\n",
      "line 3: expected start, suspend, move or cancel",
    ),
  )
  with_tool(() => {
    expect run_script(day, "--records")
      == CommandResult { exit_code: 2, stderr: "outbox: {problem}\n" }
  })
}

test "of several lines with a wrong change number, the first in the file is named" with scenarios {
  day = "0s 1 suspend\n9s 1 cancel #2\n10s 1 suspend\n1s clerk 1 #3 withdraw\n2s 1 cancel #2\n"
  stderr = "outbox: line 2: the file makes that change only after this cancel\n"
  with_tool(() => {
    expect run_script(day, "--records") == CommandResult { exit_code: 2, stderr }
  })
}

test "the report counts a cancelled change, though the subscriber had to call again"
    with scenarios {
  day = """
    0s 1 start 1 Oak St
    1m 1 start 2 Oak St
    2m 1 suspend
    3m 1 move 3 Oak St
    50m down publisher 1 20m
    1h 1 cancel #3
    3h clerk 1 #2 withdraw

    """
  counts = Counts {
    changes: "4 made, 2 applied, 1 withdrawn, 1 cancelled, 0 waiting",
    rejections: "1 in all, 0 corrected, 1 withdrawn",
    sent: 6,
    crashes: "1 at publishers, 0 at the house (0 between saving and replying)",
  }

  with_tool(() => {
    expect run_script(day, no_faults) == passing_report(counts)
    expect run_script(day, "--runs 50 {rough}").stdout.lines()[1]
      == "changes     200 made, 100 applied, 50 withdrawn, 50 cancelled, 0 waiting"
  })
}

test "the report has that count just if the script has a cancel, even an unused one"
    with scenarios {
  (rest, count) = each(("1h 1 cancel #1", "0 cancelled, "), ("# 1h 1 cancel #1", ""))
  with_tool(() => {
    expect run_script("0s 1 suspend\n{rest}").stdout.lines()[1]
      == "changes     1 made, 0 applied, 0 withdrawn, {count}1 waiting"
  })
}

test "a cancel that the disk drops is reported when its change comes back" with scenarios {
  day = "0s 1 suspend\n1s 1 start 1 Oak St\n1m 1 cancel #2\n2m clerk 1 #1 withdraw"
  with_tool(() => {
    reports = List.filled_by(30, seed => run_script(day, "--seed {seed} --dropped-saves 20").stdout)
    expect reports.any(report => report.ends_with(": change #2 came back after cancellation\n"))
  })
}

const only_disks_fail = "{no_faults} --dropped-saves 20"

test "a dropped cancel is reported, and not the cancel that repeats it" with scenarios {
  day = "0s 1 move\n1s 1 suspend\n2s 1 cancel #2\n3s 1 cancel #2\n"
  counts = Counts {
    seed: 8,
    changes: "2 made, 0 applied, 0 withdrawn, 1 cancelled, 1 waiting",
    rejections: "1 in all, 0 corrected, 0 withdrawn",
    sent: 2,
  }

  with_tool(() => {
    expect run_script(day, "--seed 8 {only_disks_fail}")
      == broken_report(counts, :right_record, "change #2 is still in the outbox after cancellation")
  })
}

test "a dropped correction is reported, and not the next cancel or decision" with scenarios {
  (day, seed, changes) = each(
    (
      "0s 1 move\n1s 1 suspend\n2s clerk 1 #1 correct move\n3s 1 cancel #2\n",
      8,
      "2 made, 0 applied, 0 withdrawn, 0 cancelled, 2 waiting",
    ),
    (
      "0s 1 move\n2s clerk 1 #1 correct move\n3s clerk 1 #1 correct start 1 Oak St\n",
      10,
      "1 made, 0 applied, 0 withdrawn, 1 waiting",
    ),
  )
  counts = Counts { seed, changes, rejections: "1 in all, 1 corrected, 0 withdrawn", sent: 2 }

  with_tool(() => {
    expect run_script(day, "--seed {seed} {only_disks_fail}")
      == broken_report(counts, :none_lost, "change #1 never took effect")
  })
}

test "a dropped withdrawal is reported, and not the next cancel or decision" with scenarios {
  (day, seed, changes) = each(
    (
      "0s 1 move\n1s 1 suspend\n2s clerk 1 #1 withdraw\n3s 1 cancel #2\n",
      8,
      "2 made, 0 applied, 1 withdrawn, 0 cancelled, 1 waiting",
    ),
    (
      "0s 1 move\n2s clerk 1 #1 withdraw\n3s clerk 1 #1 withdraw\n",
      10,
      "1 made, 0 applied, 1 withdrawn, 0 waiting",
    ),
  )
  counts = Counts { seed, changes, rejections: "1 in all, 0 corrected, 1 withdrawn", sent: 2 }

  with_tool(() => {
    expect run_script(day, "--seed {seed} {only_disks_fail}")
      == broken_report(counts, :held_up, "change #1 is still in the outbox after withdrawal")
  })
}

test "a change that the house's disk lost is named, and not the one that's stuck" with scenarios {
  counts = Counts { seed: 1, changes: "2 made, 1 applied, 0 withdrawn, 1 waiting", sent: 29 }

  with_tool(() => {
    expect run_script("0s 1 start 1 Oak St\n1s 1 move\n", "--seed 1 {only_disks_fail}")
      == broken_report(counts, :none_lost, "change #1 never took effect")
  })
}

test "a change that the publisher's disk lost is named, and not its cancel" with scenarios {
  day = "0s 1 move\n1s 1 suspend\n2s 1 cancel #2\n3s clerk 1 #1 correct start 1 Oak St\n"
  counts = Counts {
    seed: 10,
    changes: "2 made, 0 applied, 0 withdrawn, 0 cancelled, 2 waiting",
    rejections: "1 in all, 0 corrected, 0 withdrawn",
    sent: 2,
  }

  with_tool(() => {
    expect run_script(day, "--seed 10 {only_disks_fail}")
      == broken_report(counts, :none_lost, "change #2 never took effect")
  })
}

test "a lost change is named whatever follows it, and of several losses the earliest"
    with scenarios {
  withdrawals = "3s clerk 1 #1 withdraw\n4s clerk 1 #1 withdraw"
  (day, seed, detail) = each(
    // The house loses the last change, or the publisher loses one that's ahead of or behind
    // another.
    ("0s 1 start 1 Oak St", 1, "#1 never took effect"),
    ("0s 1 move\n1s 1 suspend", 2, "#1 never took effect"),
    ("0s 1 move\n1s 1 suspend", 10, "#2 never took effect"),
    // The house loses #1 and the publisher #2, in that order and then in the other.
    ("0s 1 start 1 Oak St\n1s 1 suspend", 24, "#1 never took effect"),
    ("0s 1 start 1 Oak St\n0s 1 suspend", 22, "#2 never took effect"),
    // The publisher loses #2 or its cancel, and then the first withdrawal.
    ("0s 1 move\n1s 1 suspend\n{withdrawals}", 99, "#2 never took effect"),
    (
      "0s 1 move\n1s 1 suspend\n2s 1 cancel #2\n{withdrawals}",
      121,
      "#2 is still in the outbox after cancellation",
    ),
  )
  with_tool(() => {
    result = run_script(day, "--seed {seed} {only_disks_fail}")
    expect result.exit_code == 1 and result.stdout.ends_with(": change {detail}\n")
  })
}

// The publisher loses #2 before the house loses #1.
test "the earliest loss is the first to happen, whatever its number" with scenarios {
  day = "0s 1 start 1 Oak St\n0s 1 suspend\n"
  counts = Counts { seed: 22, changes: "2 made, 1 applied, 0 withdrawn, 1 waiting", sent: 2 }
  with_tool(() => {
    expect run_script(day, "--records --seed 22 {only_disks_fail}")
      == broken_report(counts, :none_lost, "change #2 never took effect")
  })
}

// If a change to the simulator alters these runs, update README.md too.
test "README.md's examples" with scenarios {
  counts = Counts {
    changes: "200 made, 192 applied, 8 withdrawn, 0 waiting",
    rejections: "26 in all, 18 corrected, 8 withdrawn",
    flow: 143,
    sent: 741,
    mishaps: "143 lost, 59 repeated, 64 delayed, 37 found their node down",
    crashes: "14 at publishers, 6 at the house (1 between saving and replying)",
  }

  with_tool(() => {
    expect run_command("") == passing_report(counts)

    story = run_command(
      "--seed 3810 --subscribers 1 --changes 2 --duration 3s --crashes 1 --mistakes 40 --trace"
    ).stdout.lines()
    expect story[8].ends_with(`clerk        corrects the held change to (start at "606 Ash St")`)
    expect story[12]
      == "   3.239                  house        CRASHES after saving, before it can reply"
    expect story.count(line => line.contains("applies change #1")) == 1
  })
}

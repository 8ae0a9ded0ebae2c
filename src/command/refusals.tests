// The options and scripts that the command can't use.
import server/scenarios { CommandResult, run_command }
import ../main { run_script, with_tool }

// It's all ASCII, and has each kind of line. Each ends with a CR, so that any other CR is damage.
const sound_day = "# Monday\r\n\r\n0s\t1 start A\r\n1s 1 move\r\n2s 1 suspend\r\n3s 1 cancel #3\r\n"
  + "4s clerk 1 #2 correct move B\r\n \t\r\n5s down house 1s\r\n # done\r"

type Control = Int where 0 <= it <= 0x9f, it <= 0x1f or it >= 0x7f, it != 0x09, it != 0x0a
type HighByte = u8 where it >= 0x80
type Damage = control(Control) | stray(HighByte)

test "a number that's out of range is refused" with scenarios {
  (option, value, problem) = each(
    ("--publishers", "0", "has to be at least 1"),
    ("--subscribers", "0", "has to be at least 1"),
    ("--runs", "0", "has to be at least 1"),
    ("--changes", "-1", "can't be negative"),
    ("--mistakes", "101", "has to be from 0 to 100"),
    ("--duration", "-1s", "has to be a length of time"),
  )
  with_tool(() => {
    result = run_command("{option}={value}")
    expect result.exit_code == 2 and result.stdout == ""
    expect result.stderr.contains(option) and result.stderr.contains(problem)
  })
}

test "--records is for a single run" with scenarios {
  with_tool(() => {
    stderr = "outbox: --records is for a single run (see --help)\n"
    expect run_command("--records --runs 2") == CommandResult { exit_code: 2, stderr }
    expect run_command("--records --runs 1").exit_code == 0
  })
}

test "the options for drawing changes are refused with a script, even at their defaults"
    with scenarios {
  (option, value) = each(
    ("--changes", "200"),
    ("--subscribers", "20"),
    ("--mistakes", "10"),
    ("--clerk-time", "20s"),
  )
  stderr = "outbox: {option} can't be used with --script (see --help)\n"
  with_tool(() => {
    expect run_script("0s 1 start 1 Oak St\n", "{option}{each(" ", "=")}{value}")
      == CommandResult { exit_code: 2, stderr }
  })
}

test "a run that's too long for the clock is refused" with scenarios {
  with_tool(() => {
    stderr = "outbox: the run would outlast the simulated clock's 30,000 years\n"
    expect run_command("--duration 300000000h") == CommandResult { exit_code: 2, stderr }
  })
}

test "a script that's too long for the clock is refused before it runs" with scenarios {
  stderr = "outbox: the run would outlast the simulated clock's 30,000 years\n"
  last = each("31000y 1 suspend", "0s down house 31000y", "30000y down house 30000y")
  with_tool(() => {
    expect run_script("0s 1 start 1 Oak St\n{last}", "--trace")
      == CommandResult { exit_code: 2, stderr }
  })
}

test "a script that can't be read, or has a malformed line, is refused" with scenarios {
  with_tool(() => {
    missing = run_command("--script nowhere.txt")
    expect missing.exit_code == 2
      and missing.stdout == ""
      and missing.stderr.contains("nowhere.txt")

    expect run_script(
      "# a slip\n0s 1 start 1 Oak St\n5s 1 suspend until May\n",
      "--records --trace",
    ) == CommandResult { exit_code: 2, stderr: "outbox: line 3: it has too many words\n" }
  })
}

test "an outage of a publisher that doesn't exist is refused" with scenarios {
  stderr = "outbox: line 1: that publisher's number is above --publishers\n"
  with_tool(() => {
    day = "0s down publisher 3 1m"
    expect run_script(day, "--publishers 2") == CommandResult { exit_code: 2, stderr }
    expect run_script(day, "--crashes 0").stdout.contains("crashes     1 at publishers, 0 at the")
  })
}

test "a decision for a change that the file lacks is refused" with scenarios {
  stderr = "outbox: line 2: the file has no such change for that subscriber\n"
  with_tool(() => {
    expect run_script("0s 1 suspend\n5s clerk 1 #2 withdraw\n6s 2 start 1 Oak St\n")
      == CommandResult { exit_code: 2, stderr }
  })
}

test "a cancel that's malformed, or comes before its change, is refused" with scenarios {
  (day, problem) = each(
    (
      "0s 1 suspend\n1h 1 cancel #2\n2h 1 start 1 Oak St\n",
      "line 2: the file makes that change only after this cancel",
    ),
    (
      "0s 1 suspend\n1s 1 start 1 Oak St\n\n1h 1 cancel 2\n",
      "line 4: expected a change's number, such as #1",
    ),
    (
      "0s 1 move\n1s 1 suspend\n2s 1 cancle #2\n",
      "line 3: expected start, suspend, move or cancel",
    ),
  )
  with_tool(() => {
    expect run_script(day, "--records")
      == CommandResult { exit_code: 2, stderr: "outbox: {problem}\n" }
  })
}

test "of several lines with a wrong change number, the first in the file is named" with scenarios {
  day = "0s 1 suspend\n9s 1 cancel #2\n10s 1 suspend\n1s clerk 1 #3 withdraw\n2s 1 cancel #2\n"
  stderr = "outbox: line 2: the file makes that change only after this cancel\n"
  with_tool(() => {
    expect run_script(day, "--records") == CommandResult { exit_code: 2, stderr }
  })
}

test "lone CRs, NULs and escape codes are refused, and aren't printed" with scenarios {
  (day, line, code) = each(
    ("# Monday\r0s 1 start 1 Oak St\r1s 1 suspend\r", 1, "000D"),
    ("0s 1 start 1 Oak St\r1s 1 suspend\r", 1, "000D"),
    ("0s\t1\tstart 1 Oak St\r\n\r\n1s 2 start 2 Elm St\u{0}\u{0}\u{0}", 3, "0000"),
    ("0s 1 start 1 Oak St\n1s 1 move \u{1b}[2J\u{7}\n", 2, "001B"),
  )
  stderr = "outbox: line {line}: it has a control character, U+{code}\n"
  with_tool(() => {
    expect run_script(day, "--records") == CommandResult { exit_code: 2, stderr }
  })
}

test "wherever a script is damaged, and however, that line is refused and nothing is run" (
  damage: Damage,
) with scenarios {
  (bytes, problem) = match damage {
    :control(code) =>
      ("{Char(u8(code))}".into_bytes(), "it has a control character, U+{code.hex(4).upper_ascii()}")
    :stray(byte) => (List.filled(1, u8(byte)), "it isn't UTF-8 text")
  }

  with_tool(() => {
    for at in 0..=sound_day.size {
      // Between a CR and its LF, the first thing that's wrong would be the CR.
      if sound_day[..at].ends_with("\r") { continue }
      stderr = "outbox: line {sound_day[..at].count("\n") + 1}: {problem}\n"
      expect run_script(concat([sound_day[..at], bytes, sound_day[at..]]), "--trace")
        == CommandResult { exit_code: 2, stderr }
    }
  })
}

test "any other character may be in a comment or an address" (character: Char) with scenarios {
  if character is '\n' or Control.of(Int(character)) is not none { return }
  (mark, ending) = (each("", "\u{feff}"), each("", "\r", "\n", "\r\n"))
  with_tool(() => {
    expect run_script("{mark}# {character}\n0s 1 start A{character}B{ending}", "--records")
      == CommandResult { stdout: "subscriber 1: active at \"A{character}B\"\n" }
  })
}

test "the first line that's malformed is named, whether it's damaged or misspelt" with scenarios {
  flaws = [
    (concat(["5s 1 suspend now"]), "it has too many words"),
    (concat(["# twice\r\r"]), "it has a control character, U+000D"),
    (concat(["\u{c}"]), "it has a control character, U+000C"),
    (concat(["5s 1 move ", "é".bytes[..1]]), "it isn't UTF-8 text"),
  ]
  (first, second) = (flaws[each(0..4)], flaws[each(0..4)])
  with_tool(() => {
    expect run_script(concat(["0s 1 cancel #9\n", first.0, "\n", second.0]))
      == CommandResult { exit_code: 2, stderr: "outbox: line 2: {first.1}\n" }
  })
}

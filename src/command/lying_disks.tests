// What the command prints with --dropped-saves.
import server/scenarios { run_command }
import ../main { Counts, broken_report, no_faults, passing_report, run_script, with_tool }

const only_disks_fail = "{no_faults} --dropped-saves 20"

test "a broken rule is named, and the exit code is 1" with scenarios {
  with_tool(() => {
    result = run_command("--dropped-saves 100")
    expect result.exit_code == 1 and not result.stdout.contains("\nok ")
    expect result.stdout.contains("\nBROKEN  no change is lost\n        seed 1, subscriber ")
  })
}

test "a loss that shows only at the end is caught, whichever events are printed" with scenarios {
  with_tool(() => {
    options = "--subscribers 50 --changes 1 --dropped-saves 100"
    result = run_command("{options} {each("", "--trace", "--follow 1", "--follow 2")}")
    expect result.exit_code == 1 and result.stdout.ends_with(": change #1 never took effect\n")
  })
}

test "--records gives way to the usual report if a rule broke" with scenarios {
  with_tool(() => {
    result = run_command("--dropped-saves 100 --records")
    expect result.exit_code == 1 and result == run_command("--dropped-saves 100")
  })
}

test "--runs stops at a broken run, whose seed alone breaks it in the same way" with scenarios {
  with_tool(() => {
    options = "--changes 5 --dropped-saves 1"
    search = run_command("{options} --runs 1000")
    seed =
      search.stdout.lines()[0].strip_prefix("seeds       1 to ") else panic("one run was enough")
    repeat = run_command("{options} --seed {seed}")
    expect search.exit_code == 1 and repeat.exit_code == 1
    expect search.stdout.lines().last_items(2) == repeat.stdout.lines().last_items(2)
  })
}

test "a change that's applied twice doesn't leave minus one waiting" with scenarios {
  with_tool(() => {
    result = run_command(
      "--seed 428 --subscribers 1 --changes 2 --crashes 0 --mistakes 50 --dropped-saves 30"
    )
    expect result.stdout.contains("\nBROKEN  no change takes effect twice\n")
    expect result.stdout.lines()[1] == "changes     1 made, 1 applied, 0 withdrawn, 0 waiting"
  })
}

test "however a run ends, its counts agree with its trace, and count no change twice"
    with scenarios {
  with_tool(() => {
    for seed in 0..100 {
      lines = run_command(
        "--seed {seed} --subscribers 2 --changes 6 --mistakes 30 --dropped-saves 10 --trace"
      ).stdout.lines()

      // After its time, such a line names the subscriber and the change.
      applications = Set.of(lines.filter(line => line.contains(" applies ")).map(line => line[8..]))
      counts =
        lines.first_where(line => line.starts_with("changes ")) else panic("there's a report")
      [made, applied, withdrawn, waiting] =
        counts.words().filter_map(word => word.to_int()) else panic("it has four counts")
      expect applied == applications.size
      expect waiting >= 0 and made == applied + withdrawn + waiting
    }
  })
}

test "a run passes if late copies make up for a rejection that the house forgot" with scenarios {
  options = "--seed 267 --subscribers 1 --changes 2 --duration 1s --mistakes 50 --clerk-time 0s "
    + "--crashes 0 --loss 0 --repeats 50 --delays 30 --max-delay 5m --dropped-saves 20"
  counts = Counts {
    seed: 267,
    changes: "2 made, 2 applied, 0 withdrawn, 0 waiting",
    rejections: "1 in all, 1 corrected, 0 withdrawn",
    sent: 18,
    mishaps: "0 lost, 3 repeated, 4 delayed, 0 found their node down",
  }

  with_tool(() => { expect run_command(options) == passing_report(counts) })
}

test "a withdrawal that the disk drops is reported as a hold that stays, since nothing is lost"
    with scenarios {
  with_tool(() => {
    result = run_command(
      "--seed 405 --subscribers 1 --changes 1 --crashes 0 --mistakes 50 --dropped-saves 30"
    )
    expect result.exit_code == 1
      and result.stdout.lines().last_items(2) == [
        "BROKEN  a rejected change holds up its subscriber until a clerk acts",
        "        seed 405, subscriber 1: change #1 is still in the outbox after withdrawal",
      ]
  })
}

test "a cancel that the disk drops is reported when its change comes back" with scenarios {
  day = "0s 1 suspend\n1s 1 start 1 Oak St\n1m 1 cancel #2\n2m clerk 1 #1 withdraw"
  with_tool(() => {
    reports = List.filled_by(30, seed => run_script(day, "--seed {seed} --dropped-saves 20").stdout)
    expect reports.any(report => report.ends_with(": change #2 came back after cancellation\n"))
  })
}

test "a dropped cancel is reported, and not the cancel that repeats it" with scenarios {
  day = "0s 1 move\n1s 1 suspend\n2s 1 cancel #2\n3s 1 cancel #2\n"
  counts = Counts {
    seed: 8,
    changes: "2 made, 0 applied, 0 withdrawn, 1 cancelled, 1 waiting",
    rejections: "1 in all, 0 corrected, 0 withdrawn",
    sent: 2,
  }

  with_tool(() => {
    expect run_script(day, "--seed 8 {only_disks_fail}")
      == broken_report(counts, :right_record, "change #2 is still in the outbox after cancellation")
  })
}

test "a dropped correction is reported, and not the next cancel or decision" with scenarios {
  (day, seed, changes) = each(
    (
      "0s 1 move\n1s 1 suspend\n2s clerk 1 #1 correct move\n3s 1 cancel #2\n",
      8,
      "2 made, 0 applied, 0 withdrawn, 0 cancelled, 2 waiting",
    ),
    (
      "0s 1 move\n2s clerk 1 #1 correct move\n3s clerk 1 #1 correct start 1 Oak St\n",
      10,
      "1 made, 0 applied, 0 withdrawn, 1 waiting",
    ),
  )
  counts = Counts { seed, changes, rejections: "1 in all, 1 corrected, 0 withdrawn", sent: 2 }

  with_tool(() => {
    expect run_script(day, "--seed {seed} {only_disks_fail}")
      == broken_report(counts, :none_lost, "change #1 never took effect")
  })
}

test "a dropped withdrawal is reported, and not the next cancel or decision" with scenarios {
  (day, seed, changes) = each(
    (
      "0s 1 move\n1s 1 suspend\n2s clerk 1 #1 withdraw\n3s 1 cancel #2\n",
      8,
      "2 made, 0 applied, 1 withdrawn, 0 cancelled, 1 waiting",
    ),
    (
      "0s 1 move\n2s clerk 1 #1 withdraw\n3s clerk 1 #1 withdraw\n",
      10,
      "1 made, 0 applied, 1 withdrawn, 0 waiting",
    ),
  )
  counts = Counts { seed, changes, rejections: "1 in all, 0 corrected, 1 withdrawn", sent: 2 }

  with_tool(() => {
    expect run_script(day, "--seed {seed} {only_disks_fail}")
      == broken_report(counts, :held_up, "change #1 is still in the outbox after withdrawal")
  })
}

test "a change that the house's disk lost is named, and not the one that's stuck" with scenarios {
  counts = Counts { seed: 1, changes: "2 made, 1 applied, 0 withdrawn, 1 waiting", sent: 29 }

  with_tool(() => {
    expect run_script("0s 1 start 1 Oak St\n1s 1 move\n", "--seed 1 {only_disks_fail}")
      == broken_report(counts, :none_lost, "change #1 never took effect")
  })
}

test "a change that the publisher's disk lost is named, and not its cancel" with scenarios {
  day = "0s 1 move\n1s 1 suspend\n2s 1 cancel #2\n3s clerk 1 #1 correct start 1 Oak St\n"
  counts = Counts {
    seed: 10,
    changes: "2 made, 0 applied, 0 withdrawn, 0 cancelled, 2 waiting",
    rejections: "1 in all, 0 corrected, 0 withdrawn",
    sent: 2,
  }

  with_tool(() => {
    expect run_script(day, "--seed 10 {only_disks_fail}")
      == broken_report(counts, :none_lost, "change #2 never took effect")
  })
}

test "a lost change is named whatever follows it, and of several losses the earliest"
    with scenarios {
  withdrawals = "3s clerk 1 #1 withdraw\n4s clerk 1 #1 withdraw"
  (day, seed, detail) = each(
    // The house loses the last change, or the publisher loses one that's ahead of or behind
    // another.
    ("0s 1 start 1 Oak St", 1, "#1 never took effect"),
    ("0s 1 move\n1s 1 suspend", 2, "#1 never took effect"),
    ("0s 1 move\n1s 1 suspend", 10, "#2 never took effect"),
    // The house loses #1 and the publisher #2, in that order and then in the other.
    ("0s 1 start 1 Oak St\n1s 1 suspend", 24, "#1 never took effect"),
    ("0s 1 start 1 Oak St\n0s 1 suspend", 22, "#2 never took effect"),
    // The publisher loses #2 or its cancel, and then the first withdrawal.
    ("0s 1 move\n1s 1 suspend\n{withdrawals}", 99, "#2 never took effect"),
    (
      "0s 1 move\n1s 1 suspend\n2s 1 cancel #2\n{withdrawals}",
      121,
      "#2 is still in the outbox after cancellation",
    ),
  )
  with_tool(() => {
    result = run_script(day, "--seed {seed} {only_disks_fail}")
    expect result.exit_code == 1 and result.stdout.ends_with(": change {detail}\n")
  })
}

// The publisher loses #2 before the house loses #1.
test "the earliest loss is the first to happen, whatever its number" with scenarios {
  day = "0s 1 start 1 Oak St\n0s 1 suspend\n"
  counts = Counts { seed: 22, changes: "2 made, 1 applied, 0 withdrawn, 1 waiting", sent: 2 }
  with_tool(() => {
    expect run_script(day, "--records --seed 22 {only_disks_fail}")
      == broken_report(counts, :none_lost, "change #2 never took effect")
  })
}

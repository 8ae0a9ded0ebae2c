// The report, the trace and the records of runs that are drawn at random.
import server/scenarios { run_command }
import ../main { Counts, every_rule_held, no_faults, passing_report, with_tool }

test "a run with no mistakes applies every change" with scenarios {
  with_tool(() => {
    result = run_command("--changes 50 --mistakes 0")
    expect result.exit_code == 0 and result.stdout.ends_with(every_rule_held)
    expect result.stdout.contains("changes     50 made, 50 applied, 0 withdrawn, 0 waiting\n")
  })
}

test "--runs adds up several seeds" with scenarios {
  with_tool(() => {
    result = run_command("--seed 5 --runs 3 --changes 10 --mistakes 0")
    expect result.stdout.starts_with("seeds       5 to 7\nchanges     30 made, 30 applied,")
    expect result.exit_code == 0 and result.stdout.ends_with(every_rule_held)

    expect run_command("--seed {Int.max_value() - 1} --runs 2").exit_code == 0
    expect run_command("--seed {Int.max_value()} --runs 2").exit_code == 2
    expect run_command("--runs 2 --trace").exit_code == 2
  })
}

test "with no faults and no mistakes, each change takes one request and one reply" with scenarios {
  counts = Counts {
    seed: 5,
    last_seed: 7,
    changes: "30 made, 30 applied, 0 withdrawn, 0 waiting",
    sent: 60,
  }

  with_tool(() => {
    expect run_command("--seed 5 --runs 3 --changes 10 --mistakes 0 {no_faults}")
      == passing_report(counts)
  })
}

test "--follow prints one subscriber's part of the trace, and neither alters the run"
    with scenarios {
  with_tool(() => {
    report = run_command("").stdout
    whole = run_command("--trace").stdout
    part = run_command("--follow 2").stdout
    expect whole.ends_with("\n\n{report}")

    wanted = whole.lines().filter(line => {
      // A crash or a restart names no subscriber.
      line.contains(" subscriber 2 ")
        or line.contains("       house ") and not line.contains(" subscriber ")
        or line.contains("       publisher 2 ")
    })

    expect wanted.size > 0 and part == wanted.join("\n") + "\n\n{report}"
    expect run_command("--follow 21").exit_code == 2
  })
}

test "the trace shows no delay that's longer than --max-delay" with scenarios {
  with_tool(() => {
    delays =
      run_command("--max-delay 0s --trace").stdout.lines().filter(line => line.contains(" delays "))
    expect delays.size > 0
    for line in delays { expect line.ends_with(" by {0s}") }
  })
}

test "--records lists the changes that the report counts as waiting, and everyone who made one"
    with scenarios {
  with_tool(() => {
    options = "--no-clerk --subscribers 100 --seed {each(1..5)}"
    result = run_command("{options} --records")
    listed = result.stdout.lines()
    waiting = listed.count(line => line.starts_with("  "))
    expect result.exit_code == 0 and waiting > 0
    expect run_command(options).stdout.contains(" {waiting} waiting\n")

    trace = run_command("{options} --records --trace").stdout
    expect trace.ends_with("\n\n{result.stdout}")
    callers = trace.lines()
      .filter(line => line.contains(" saves change #1 "))
      .filter_map(line => line.words().get(2)?.to_int())
    expect listed.filter_map(line => line.strip_prefix("subscriber ")?.cut(':').0.to_int())
      == callers.sorted()
  })
}

// README.md's examples. If a change to the simulator alters these runs, update README.md too.
import server/scenarios { CommandResult, run_command }
import ../main { Counts, every_rule_held, passing_report, run_script, with_tool }

test "README.md's examples" with scenarios {
  counts = Counts {
    changes: "200 made, 192 applied, 8 withdrawn, 0 waiting",
    rejections: "26 in all, 18 corrected, 8 withdrawn",
    flow: 143,
    sent: 741,
    mishaps: "143 lost, 59 repeated, 64 delayed, 37 found their node down",
    crashes: "14 at publishers, 6 at the house (1 between saving and replying)",
  }

  with_tool(() => {
    expect run_command("") == passing_report(counts)

    story = run_command(
      "--seed 3810 --subscribers 1 --changes 2 --duration 3s --crashes 1 --mistakes 40 --trace"
    ).stdout.lines()
    expect story[8].ends_with(`clerk        corrects the held change to (start at "606 Ash St")`)
    expect story[12]
      == "   3.239                  house        CRASHES after saving, before it can reply"
    expect story.count(line => line.contains("applies change #1")) == 1
  })
}

test "a change with no decision stays held, and breaks no rule" with scenarios {
  day = """
    0s 4 start 9 Elm St
    1s 4 start 1 Oak St
    2s 4 suspend
    3s 1 start 2 Ash St
    4s 1 move
    5s 7 start 3 Fir St
    6s clerk 4 #3 withdraw
    10m 7 move 4 Fir St

    """
  stdout = """
    subscriber 1: active at "2 Ash St"
      held #2 (move to ""): the address is blank
    subscriber 4: active at "9 Elm St"
      held #2 (start at "1 Oak St"): the subscription is already active
      waiting #3 (suspend)
      unused decision on line 7
    subscriber 7: active at "4 Fir St"

    """
  with_tool(() => {
    expect run_script(day, "--records") == CommandResult { stdout }
    expect run_script(day).stdout.ends_with(every_rule_held)
  })
}

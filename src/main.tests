// The helpers for the tests in command/, which run the real main on a simulated machine.
import server/scenarios { CommandResult, run_command, write_file }

pub const rough = "--loss 60 --repeats 50 --delays 50 --crashes 200"
pub const no_faults = "--loss 0 --repeats 0 --delays 0 --crashes 0"

pub fn with_tool(scene: fn()) { scenarios.run(main, autostart: false, scene) }

pub fn run_script(text: [u8], options: Str = "") -> CommandResult {
  write_file("day.txt", text)
  run_command("--script day.txt {options}")
}

pub const every_rule_held = """
  ok  no change is lost
  ok  no change takes effect twice
  ok  each subscriber's changes take effect in order
  ok  the house accepts just the valid changes, and its records are right
  ok  a rejected change holds up its subscriber until a clerk acts
  ok  everyone else's changes keep flowing

  """

// The counts at the top of a report. The defaults are those of a run in which nothing goes wrong.
pub data Counts {
  seed: Int = 1,
  last_seed: Int? = none,  // If there were several runs.
  changes: Text,
  rejections: Text = "0 in all, 0 corrected, 0 withdrawn",
  flow: Int = 0,
  sent: Int,
  mishaps: Text = "0 lost, 0 repeated, 0 delayed, 0 found their node down",
  crashes: Text = "0 at publishers, 0 at the house (0 between saving and replying)",
}

fn Counts.written(self) -> Text {
  seeds = if @last_seed is some(last) {
    "seeds       {@seed} to {last}"
  } else {
    "seed        {@seed}"
  }

  """
    {seeds}
    changes     {@changes}
    rejections  {@rejections}
    flow        {@flow} applied while another subscriber was held
    messages    {@sent} sent, {@mishaps}
    crashes     {@crashes}

    """
}

pub fn passing_report(counts: Counts) -> CommandResult {
  CommandResult { stdout: "{counts.written()}\n{every_rule_held}" }
}

// The rule is broken for subscriber 1.
pub fn broken_report(counts: Counts, rule: Rule, detail: Str) -> CommandResult {
  stdout = """
    {counts.written()}
    BROKEN  {rule.statement}
            seed {counts.seed}, subscriber 1: {detail}

    """
  CommandResult { exit_code: 1, stdout }
}

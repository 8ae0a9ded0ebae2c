// The command. It runs the simulator under the audit, and prints what they found.
import cli
import io
import system
import ./agenda { OutOfTime }
import ./audit { Audit, Rule, Violation }
import ./events { Event }
import ./messages { Subscriber }
import ./records
import ./scenario { Count, Positive, Scenario }
import ./script { BadLine, Script }
import ./simulator { Ending }
import ./tally { Tally }
import ./timeline

// Simulates publishers that relay subscription changes to a fulfillment house, and audits the run.
data Options {
  seed: Count = 1,     // the same seed and options give the same run
  runs: Positive = 1,  // how many runs to make, with one seed after another
  trace: Bool,         // print every event
  follow: Positive?,   // print the events that concern this one subscriber
  script: cli.File?,   // take the changes, cancels, decisions and outages from this file
  records: Bool,       // print where each subscriber ends up, in place of the report
  scenario: Scenario,
}
  where script is not none or (follow else 1) <= scenario.subscribers,
    "--follow is above --subscribers",
    runs == 1 or (not trace and follow is none), "--trace and --follow are for a single run",
    runs == 1 or not records, "--records is for a single run",
    runs - 1 <= Int.max_value() - seed, "--runs goes past the last seed"

Options is cli.Cli

// These say how to draw what a script gives.
const drawing_options: List<Text> = ["--changes", "--subscribers", "--mistakes", "--clerk-time"]

type Outcome = passed(Ending) | broken(Violation)

fn Options.shows(self, event: Event) -> Bool {
  subscriber = @follow else return @trace
  event.concerns(@scenario, Subscriber(subscriber))
}

// Stops at the first run that breaks a rule. Prints the report or the records, and returns whether
// every rule held.
fn simulate_and_report(options: Options, script: Script?) -> Bool {
  var tally = Tally(), seed: Int = options.seed
  var outcome = audited_run(options, script, seed, edit tally)
  while outcome is :passed(_) and seed - options.seed < options.runs - 1 {
    seed += 1
    outcome = audited_run(options, script, seed, edit tally)
  }

  if options.trace or options.follow is not none { Console.print("") }
  if options.records and outcome is :passed(ending) {
    for line in records.lines(options.scenario, ending) { Console.print(line) }
    return true
  }

  Console.print(
    if seed == options.seed { "seed        {seed}" } else { "seeds       {options.seed} to {seed}" }
  )
  for line in tally.lines(shows_cancelled: script?.has_cancel() else false) { Console.print(line) }
  Console.print("")
  if outcome is :broken(Violation { rule, subscriber, detail }) {
    Console.print("BROKEN  {rule.statement}")
    Console.print("        seed {seed}, subscriber {Int(subscriber)}: {detail}")
    return false
  }

  for rule in Rule.all { Console.print("ok  {rule.statement}") }
  true
}

// Stops at the first violation.
fn audited_run(options: Options, script: Script?, seed: Int, edit tally: Tally) -> Outcome {
  scenario = options.scenario
  var audit = Audit(scenario, script)
  tally.begin_run()
  {
    ending = simulator.run(scenario, seed, (now, event) => {
      if options.shows(event) { Console.print(timeline.line(scenario, now, event)) }
      audit.watch(now, event)
      tally.count(event)  // The counts only add up for events that the audit accepts.
    }, script)

    audit.finish(ending.disks)
    Outcome.passed(ending)
  } catch Violation(violation) {
    :broken(violation)
  }
}

// Options can't tell a default from the same value given by hand. An argument that looks like an
// option is one, since cli refuses it as a value.
fn is_given(option: Str) -> Bool { Env.args().any(argument => argument.cut('=').0 == option) }

// Reads the script, if there is one, and fits the default duration to it.
fn load_script(edit options: Options) -> Script? {
  path = try options.script?.path()
  if drawing_options.first_where(option => is_given(option)) is some(option) {
    fail cli.invalid("outbox", "{system.unquoted_line(option)} can't be used with --script")
  }

  loaded = script.parse(io.read(path), options.scenario.publishers)
  if not is_given("--duration") { options.scenario.duration = loaded.default_duration() }
  loaded
}

fn main() -> u8 {
  var options = cli.read<Options>("outbox") catch e { return cli.report(e) }
  script = load_script(edit options) catch e {
    return match e {
      cli.Error(error) => cli.report(error)
      io.Error(error) => io.report(2, "outbox: {error}")
      BadLine(bad) => io.report(2, "outbox: {bad}")
    }
  }

  rules_held = simulate_and_report(options, script) catch OutOfTime {} {
    return io.report(2, "outbox: the run would outlast the simulated clock's 30,000 years")
  }

  if rules_held { 0 } else { 1 }
}

// The command. It runs the simulator under the audit, and prints what they found.
import cli
import io
import ./agenda { OutOfTime }
import ./audit { Audit, Rule, Violation }
import ./disks { Disks }
import ./events { Event }
import ./messages { Subscriber }
import ./records
import ./scenario { Count, Positive, Scenario }
import ./simulator
import ./tally { Tally }
import ./timeline

// Simulates publishers that relay subscription changes to a fulfillment house, and audits the run.
data Options {
  seed: Count = 1,     // the same seed and options give the same run
  runs: Positive = 1,  // how many runs to make, with one seed after another
  trace: Bool,         // print every event
  follow: Positive?,   // print the events that concern this one subscriber
  records: Bool,       // print where each subscriber ends up, in place of the report
  scenario: Scenario,
}
  where (follow else 1) <= scenario.subscribers, "--follow is above --subscribers",
    runs == 1 or (not trace and follow is none), "--trace and --follow are for a single run",
    runs == 1 or not records, "--records is for a single run",
    runs - 1 <= Int.max_value() - seed, "--runs goes past the last seed"

Options is cli.Cli

type Outcome = passed(Disks) | broken(Violation)

fn Options.shows(self, event: Event) -> Bool {
  subscriber = @follow else return @trace
  event.concerns(@scenario, Subscriber(subscriber))
}

// Stops at the first run that breaks a rule. Prints the report or the records, and returns whether
// every rule held.
fn simulate_and_report(options: Options) -> Bool {
  var tally = Tally(), seed: Int = options.seed
  var outcome = audited_run(options, seed, edit tally)
  while outcome is :passed(_) and seed - options.seed < options.runs - 1 {
    seed += 1
    outcome = audited_run(options, seed, edit tally)
  }

  if options.trace or options.follow is not none { Console.print("") }
  if options.records and outcome is :passed(disks) {
    for line in records.lines(options.scenario, disks) { Console.print(line) }
    return true
  }

  Console.print(
    if seed == options.seed { "seed        {seed}" } else { "seeds       {options.seed} to {seed}" }
  )
  for line in tally.lines() { Console.print(line) }
  Console.print("")
  if outcome is :broken(Violation { rule, subscriber, detail }) {
    Console.print("BROKEN  {rule.statement}")
    Console.print("        seed {seed}, subscriber {Int(subscriber)}: {detail}")
    return false
  }

  for rule in Rule.all { Console.print("ok  {rule.statement}") }
  true
}

// Stops at the first violation.
fn audited_run(options: Options, seed: Int, edit tally: Tally) -> Outcome {
  scenario = options.scenario
  var audit = Audit(scenario)
  tally.begin_run()
  {
    disks = simulator.run(scenario, seed, (now, event) => {
      if options.shows(event) { Console.print(timeline.line(scenario, now, event)) }
      audit.watch(now, event)
      tally.count(event)  // The counts only add up for events that the audit accepts.
    })

    audit.finish(disks)
    Outcome.passed(disks)
  } catch Violation(violation) {
    :broken(violation)
  }
}

fn main() -> u8 {
  options = cli.read<Options>("outbox") catch e { return cli.report(e) }
  rules_held = simulate_and_report(options) catch OutOfTime {} {
    return io.report(2, "outbox: the run would outlast the simulated clock's 30,000 years")
  }

  if rules_held { 0 } else { 1 }
}

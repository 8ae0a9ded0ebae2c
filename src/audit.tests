// The helpers that the tests in audit/ share, and the tests that sound runs pass. An audit that
// passes everything would show nothing, so most of the others give it a run that's wrong.
import ./events { Message }
import ./messages { Reply }
import ./scenario { Percent }
import ./simulator { Ending }

const ann = Subscriber(1)
const bob = Subscriber(2)
const start = Change.start("1 Elm St")
const move = Change.move("2 Oak St")
const started = Subscription.active("1 Elm St")
const moved = Subscription.active("2 Oak St")
const withdrawn = Event.publisher_saved(ann, :resolve(:withdraw))

type Few = Int where 1 <= it <= 6

fn request(number: Int, change: Change) -> Request {
  Request { subscriber: ann, serial: 1, entry: Entry { number, change } }
}

fn made(number: Int, change: Change) -> Event {
  :publisher_saved(ann, :add(Entry { number, change }))
}

fn corrected(change: Change) -> Event { :publisher_saved(ann, :resolve(:correct(change))) }

fn cancelled(number: Int) -> Event { :publisher_saved(ann, :cancel(number)) }

fn applied(number: Int, change: Change, record: Subscription) -> Event {
  :house_saved(request(number, change), Account { record })
}

fn rejected(number: Int, change: Change) -> Event {
  :house_saved(request(number, change), Account { verdict: :rejected(:never_started) })
}

fn reply(subscriber: Subscriber, serial: Serial) -> Message {
  :reply(Reply { subscriber, serial, verdict: :applied })
}

// All that happens to Ann's first change when nothing goes wrong.
const smooth: List<Event> = [
  made(1, start),
  :sent(:request(request(1, start))),
  :received(:request(request(1, start))),
  applied(1, start, started),
  :sent(reply(ann, 1)),
  :received(reply(ann, 1)),
  :publisher_saved(ann, :acknowledge),
]

// Ann's first change is held, with two more behind it.
const stuck: List<Event> = [made(1, move), made(2, start), made(3, start), rejected(1, move)]

// Ann's outbox as `stuck` leaves it, but for these cancels.
fn stuck_disks(cancels: [Int]) -> Disks {
  var disks = Disks()
  for event in stuck {
    if event is :publisher_saved(_, update) { disks.save_outbox(1, ann, update) }
  }

  disks.save_outbox(1, ann, :hold(:never_started))
  for number in cancels { disks.save_outbox(1, ann, :cancel(number)) }
  disks
}

fn audited(events: [Event], scenario: Scenario = Scenario {}) -> Audit {
  var audit = Audit(scenario)
  for event in events { audit.watch(0s, event) }
  audit
}

// Audits events that all happen a minute into a scripted run.
fn audited_against(text: Str, events: [Event], scenario: Scenario = Scenario {}) -> Audit {
  var audit = Audit(scenario, script.parse(text, scenario.publishers))
  for event in events { audit.watch(1m, event) }
  audit
}

// What came of running the simulator under the audit.
pub data AuditedRun {
  audit: Audit,
  events: List<Event> = [],  // These include the one that the audit stopped at, if it did.
  ending: Ending? = none,    // There's none if the audit stopped the run.
  violation: Violation? = none,
}

pub fn run_under_audit(scenario: Scenario, seed: Int, script: Script? = none) -> AuditedRun {
  var run = AuditedRun { audit: Audit(scenario, script) }
  {
    ending = simulator.run(scenario, seed, (now, event) => {
      run.events.push(event)
      run.audit.watch(now, event)
    }, script)

    run.ending = ending
    run.audit.finish(ending.disks)
  } catch Violation(violation) {
    run.violation = violation
  }

  run
}

test "simulated runs pass" {
  scenario = Scenario {
    mistakes: each(0, 10, 100),
    no_clerk: each(false, true),
    loss: each(0, 50, 100),
    repeats: 50,
    delays: 50,
    crashes: each(0, 200),
  }

  expect run_under_audit(scenario, each(0..5)).violation == none
}

test "any scenario with honest disks passes, and saves every change that it was asked for" (
  seed: Int,
  nodes: (Few, Few),
  counts: (u8, u8),
  seconds: (u8, u8, u8),
  rates: (Percent, Percent, Percent, Percent),
  no_clerk: Bool,
) {
  (publishers, subscribers) = nodes
  (changes, crashes) = counts
  (mistakes, loss, repeats, delays) = rates
  scenario = Scenario {
    publishers,
    subscribers,
    changes,
    crashes,
    mistakes,
    loss,
    repeats,
    delays,
    no_clerk,
    duration: Int(seconds.0) * 1s,
    clerk_time: Int(seconds.1) * 1s,
    max_delay: Int(seconds.2) * 1s,
  }

  run = run_under_audit(scenario, seed)
  expect run.violation == none
  expect run.audit.ledgers.values().sum(ledger => ledger.made) == changes
}

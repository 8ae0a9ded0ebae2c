// An audit that passes everything would show nothing, so most of these give it a run that's wrong.
import random { Rng }
import ./events { Message }
import ./messages { Reply }
import ./scenario { Percent }
import ./script
import ./simulator { Ending }

const ann = Subscriber(1)
const start = Change.start("1 Elm St")
const move = Change.move("2 Oak St")
const started = Subscription.active("1 Elm St")
const moved = Subscription.active("2 Oak St")
const withdrawn = Event.publisher_saved(ann, :resolve(:withdraw))

fn request(number: Int, change: Change) -> Request {
  Request { subscriber: ann, serial: 1, entry: Entry { number, change } }
}

fn made(number: Int, change: Change) -> Event {
  :publisher_saved(ann, :add(Entry { number, change }))
}

fn corrected(change: Change) -> Event { :publisher_saved(ann, :resolve(:correct(change))) }

fn applied(number: Int, change: Change, record: Subscription) -> Event {
  :house_saved(request(number, change), Account { record })
}

fn rejected(number: Int, change: Change) -> Event {
  :house_saved(request(number, change), Account { verdict: :rejected(:never_started) })
}

fn audited(events: [Event], scenario: Scenario = Scenario {}) -> Audit {
  var audit = Audit(scenario)
  for event in events { audit.watch(0s, event) }
  audit
}

// What came of running the simulator under the audit.
pub data AuditedRun {
  audit: Audit,
  events: List<Event> = [],  // These include the one that the audit stopped at, if it did.
  ending: Ending? = none,    // There's none if the audit stopped the run.
  violation: Violation? = none,
}

pub fn run_under_audit(scenario: Scenario, seed: Int, script: Script? = none) -> AuditedRun {
  var run = AuditedRun { audit: Audit(scenario, script) }
  {
    ending = simulator.run(scenario, seed, (now, event) => {
      run.events.push(event)
      run.audit.watch(now, event)
    }, script)

    run.ending = ending
    run.audit.finish(ending.disks)
  } catch Violation(violation) {
    run.violation = violation
  }

  run
}

test "simulated runs pass" {
  scenario = Scenario {
    mistakes: each(0, 10, 100),
    no_clerk: each(false, true),
    loss: each(0, 50, 100),
    repeats: 50,
    delays: 50,
    crashes: each(0, 200),
  }

  expect run_under_audit(scenario, each(0..5)).violation == none
}

test "it catches a change that's lost" {
  expect audited([made(1, start)]).finish(Disks()) fails Violation { rule: :none_lost, .. }
  expect audited([made(1, start), made(1, move)]) fails Violation { rule: :none_lost, .. }
}

test "a change may end up held only if there's no clerk, and only in its outbox" {
  events = [made(1, move), rejected(1, move)]
  var disks = Disks()
  disks.save_outbox(1, ann, :add(Entry { number: 1, change: move }))

  unstaffed = audited(events, Scenario { no_clerk: true })
  unstaffed.finish(disks)
  expect unstaffed.finish(Disks()) fails Violation { rule: :none_lost, .. }
  expect audited(events).finish(disks) fails Violation { rule: :none_lost, .. }
}

test "whatever an outbox ends with, the audit names a rule that it breaks, if there is one" {
  // The first change takes effect, the second is withdrawn, and the third is still held.
  events = [
    made(1, start),
    applied(1, start, started),
    made(2, start),
    :house_saved(request(2, start), Account {
      record: started,
      verdict: :rejected(:already_active),
    }),
    withdrawn,
    made(3, start),
    :house_saved(request(3, start), Account {
      record: started,
      verdict: :rejected(:already_active),
    }),
  ]
  audit = audited(events, Scenario { no_clerk: true })

  var disks = Disks(), broken = List<Rule>()
  disks.save_account(ann, Account { record: started })
  for (number, is_owed, rule) in [
    (1, false, Rule.others_flow),
    (2, false, Rule.held_up),
    (3, true, Rule.none_lost),
  ] {
    is_left = each(false, true)
    if is_left {
      disks.save_outbox(1, ann, :add(Entry { number, change: start }))
    }

    if is_left != is_owed { broken.push(rule) }
  }

  audit.finish(disks) catch Violation(violation) {
    expect broken.has(violation.rule)
    return
  }

  expect broken.is_empty()
}

test "it catches a change that's applied twice, though the record comes out the same" {
  once = [made(1, start), made(2, move), applied(1, start, started), applied(2, move, moved)]
  _ = audited(once)
  expect audited(once + [applied(2, move, moved)]) fails Violation { rule: :only_once, .. }
}

test "it catches a change that jumps the queue" {
  expect audited([made(1, start), made(2, start), applied(2, start, started)]) fails Violation {
    rule: :in_order,
    ..,
  }
}

test "it catches a wrong verdict, a wrong record and a change that nobody made" {
  events: List<Event> = each(
    [made(1, start), rejected(1, start)],
    [made(1, move), applied(1, move, moved)],
    [made(1, :start(" ")), applied(1, :start(" "), :active(" "))],
    [made(1, start), applied(1, start, moved)],
    [applied(1, start, started)],
  )
  expect audited(events) fails Violation { rule: :right_record, .. }
}

test "it catches a record that didn't stay on the house's disk" {
  expect audited([made(1, start), applied(1, start, started)]).finish(Disks()) fails Violation {
    rule: :right_record,
    ..,
  }
}

test "it catches a hold that's broken, and a clerk's decision that's ignored" {
  rest: List<Event> = each(
    [applied(2, start, started)],
    [withdrawn, rejected(1, move)],
    [corrected(start), rejected(1, move)],
    [withdrawn, withdrawn],
  )
  held = [made(1, move), made(2, start), rejected(1, move)]
  _ = audited(held)
  expect audited(held + rest) fails Violation { rule: :held_up, .. }
}

fn cancelled(number: Int) -> Event { :publisher_saved(ann, :cancel(number)) }

// Ann's first change is held, with two more behind it.
const stuck: List<Event> = [made(1, move), made(2, start), made(3, start), rejected(1, move)]

test "a cancelled change isn't lost, and the next one takes its turn" {
  var disks = Disks()
  disks.save_account(ann, Account { record: started })
  audited(stuck + [cancelled(2), withdrawn, applied(3, start, started)]).finish(disks)
  audited(stuck + [cancelled(3), cancelled(2), corrected(start), applied(1, start, started)])
    .finish(disks)
  expect audited(stuck + [cancelled(2), withdrawn]).finish(Disks()) fails Violation {
    rule: :none_lost,
    ..,
  }
}

test "it catches a cancelled change that takes effect, whoever crashes" {
  node: Node = each(:house, :publisher(1))
  meanwhile: List<Event> = each([], [:crashed(node, :after_acting), :restarted(node)])
  var audit = audited(stuck + [cancelled(2)] + meanwhile + [withdrawn])
  expect audit.watch(0s, applied(2, start, started)) fails Violation { rule: :right_record, .. }
}

test "it catches a cancel of a change that isn't waiting behind a held one" {
  events = each(
    stuck[..3] + [cancelled(2)],
    stuck + [cancelled(1)],
    stuck + [cancelled(4)],
    stuck + [cancelled(2), cancelled(2)],
    stuck + [withdrawn, cancelled(3)],
    stuck + [withdrawn, applied(2, start, started), cancelled(2)],
  )
  expect audited(events) fails Violation { rule: :held_up, .. }
}

// Ann's outbox as `stuck` leaves it, but for these cancels.
fn stuck_disks(cancels: [Int]) -> Disks {
  var disks = Disks()
  for event in stuck {
    if event is :publisher_saved(_, update) { disks.save_outbox(1, ann, update) }
  }

  disks.save_outbox(1, ann, :hold(:never_started))
  for number in cancels { disks.save_outbox(1, ann, :cancel(number)) }
  disks
}

test "it catches a cancel that leaves its change in the outbox, or takes out another" {
  audit = audited(stuck + [cancelled(2)], Scenario { no_clerk: true })
  audit.finish(stuck_disks([2]))
  expect audit.finish(stuck_disks([])) fails Violation { rule: :right_record, .. }
  expect audit.finish(stuck_disks([3])) fails Violation { rule: :right_record, .. }
  expect audit.finish(stuck_disks([2, 3])) fails Violation { rule: :none_lost, .. }
}

test "it catches a change that's kept waiting when it isn't held" {
  sending = Event.sent(:request(request(1, start)))
  var audit = audited([made(1, start), sending])
  audit.watch(8s, sending)
  expect audit.watch(16001ms, sending) fails Violation { rule: :others_flow, .. }
}

test "a publisher's silence counts from its restart" {
  sending = Event.sent(:request(request(1, start)))
  var audit = audited([made(1, start)])
  audit.watch(10s, :restarted(:publisher(1)))
  audit.watch(10s, sending)
  audit.watch(18s, sending)
  audit.watch(30s, :restarted(each(:publisher(2), :house)))
  expect audit.watch(30s, sending) fails Violation { rule: :others_flow, .. }
}

const bob = Subscriber(2)

fn reply(subscriber: Subscriber, serial: Serial) -> Message {
  :reply(Reply { subscriber, serial, verdict: :applied })
}

// All that happens to Ann's first change when nothing goes wrong.
const smooth: List<Event> = [
  made(1, start),
  :sent(:request(request(1, start))),
  :received(:request(request(1, start))),
  applied(1, start, started),
  :sent(reply(ann, 1)),
  :received(reply(ann, 1)),
  :publisher_saved(ann, :acknowledge),
]

test "it catches a node that doesn't judge, reply or save the verdict, or that does so late" {
  _ = audited(smooth)
  step = each(3, 4, 6)
  bobs_change = Event.publisher_saved(bob, :add(Entry { number: 1, change: start }))
  expect audited(smooth[..step] + [bobs_change]) fails Violation { rule: :others_flow, .. }

  var audit = audited(smooth[..step])
  expect audit.finish(Disks()) fails Violation { rule: :others_flow, .. }
  expect audit.watch(1ms, smooth[step]) fails Violation { rule: :others_flow, .. }
}

test "it catches a node that acts for the wrong subscriber or request" {
  bobs = Request { ..request(1, start), subscriber: bob }
  (step, wrong) = each(
    (3, Event.house_saved(bobs, Account { record: started })),
    (4, Event.sent(reply(bob, 1))),
    (4, Event.sent(reply(ann, 2))),
    (6, Event.publisher_saved(bob, :acknowledge)),
  )
  events = [Event.publisher_saved(bob, :add(bobs.entry))] + smooth[..step] + [wrong]
  expect audited(events) fails Violation { rule: :others_flow, .. }
}

test "a crash excuses the node that crashed, and no other" {
  step = each(3, 4, 6)
  node: Node = each(:house, :publisher(1), :publisher(2))
  events = smooth[..step] + [Event.crashed(node, :before_acting)]
  if node == if step == 6 { Node.publisher(1) } else { Node.house } {
    _ = audited(events)
  } else {
    expect audited(events) fails Violation { rule: :others_flow, .. }
  }
}

test "the house has to answer a repeat, until the publisher has saved the verdict" {
  (resent, repeat) = (smooth[1], smooth[2])
  expect audited(smooth[..5] + [resent, repeat, resent]) fails Violation { rule: :others_flow, .. }
  _ = audited(smooth[..5] + [resent, repeat, smooth[4]])
}

test "late copies may be ignored, even if the correction is just like the rejected change" {
  first = Message.request(request(1, move))
  second = Message.request(Request { ..request(1, move), serial: 2 })
  rejection =
    Message.reply(Reply { subscriber: ann, serial: 1, verdict: :rejected(:never_started) })
  _ = audited([
    made(1, move),
    :sent(first),
    :sent(first),
    :received(first),
    rejected(1, move),
    :sent(rejection),
    :repeated(rejection),
    :received(rejection),
    :publisher_saved(ann, :hold(:never_started)),
    corrected(move),
    :sent(second),
    :received(first),
    :received(rejection),
    :sent(second),
  ])
}

test "a change has to be sent as soon as its turn comes, or its publisher restarts" {
  sending = Event.sent(:request(Request { ..request(1, start), serial: 2 }))
  events: List<Event> = each(
    [made(1, start)],
    [made(1, move), rejected(1, move), corrected(start)],
    smooth[..5] + [made(2, move)] + smooth[5..],
    [made(1, start), sending, :crashed(:publisher(1), :after_acting), :restarted(:publisher(1))],
  )
  var audit = Audit(Scenario {})
  for at, event in events {
    is_last_step = at == events.size - 1 or event is :received(:reply(_))
    audit.watch(if is_last_step { 1s } else { 0s }, event)
  }

  if each(true, false) {
    audit.watch(1s, sending)
  } else {
    expect audit.watch(1001ms, sending) fails Violation { rule: :others_flow, .. }
  }
}

test "a subscriber who had nothing to send at one crash is still watched at the next" {
  crash = Event.crashed(:publisher(1), :after_acting)
  (idle, waking) =
    each((smooth[..], made(2, move)), ([made(1, move), rejected(1, move)][..], corrected(start)))
  var audit = audited(idle + [crash, :restarted(:publisher(1)), waking])
  expect audit.watch(1ms, crash) fails Violation { rule: :others_flow, .. }
}

test "a crash or a late reply doesn't hide the silence before it" {
  ending: List<Event> = each([:crashed(:publisher(1), :before_acting)], smooth[5..])
  waiting = smooth[..5] + [made(2, move)]
  var prompt = audited(waiting), late = audited(waiting)
  for event in ending { prompt.watch(8s, event) }
  for event in ending[..ending.size - 1] { late.watch(8001ms, event) }
  expect late.watch(8001ms, ending[ending.size - 1]) fails Violation { rule: :others_flow, .. }
}

test "sending some other request doesn't count as resending" {
  var audit = audited(smooth[..2])
  audit.watch(8s, :sent(:request(Request { ..request(1, start), serial: 2 })))
  expect audit.watch(9s, smooth[1]) fails Violation { rule: :others_flow, .. }
}

test "it catches a message that vanishes" {
  message = each(Message.request(request(1, start)), reply(ann, 1))
  audited([:sent(message), :lost(message)]).finish(Disks())

  events: List<Event> =
    each([:sent(message)], [:sent(message), :repeated(message), :received(message)])
  expect audited(events).finish(Disks()) fails Violation { rule: :others_flow, .. }
}

test "only a node that's down may miss a message" {
  (sent, missed) = (Event.sent(reply(ann, 1)), Event.missed(reply(ann, 1)))
  crash = Event.crashed(:publisher(1), :after_acting)
  audited([sent, crash, missed]).finish(Disks())

  events: List<Event> = each(
    [sent, missed],
    [sent, crash, :restarted(:publisher(1)), missed],
    [sent, :crashed(:house, :after_acting), :crashed(:publisher(2), :after_acting), missed],
  )
  expect audited(events) fails Violation { rule: :others_flow, .. }
}

test "a change that a disk dropped is reported as lost, and not as held up" {
  var audit = audited([made(1, start), :save_dropped(:publisher(1), ann)])
  audit.watch(1m, :crashed(:publisher(1), :after_acting))
  audit.watch(1m, :restarted(:publisher(1)))
  expect audit.finish(Disks()) fails Violation { rule: :none_lost, .. }
}

test "the house's disk does no harm by dropping a last move to the same address" {
  stay = Change.move("1 Elm St")
  var disks = Disks()
  disks.save_account(ann, Account { record: started })
  audited(smooth + [made(2, stay), applied(2, stay, started), :save_dropped(:house, ann)])
    .finish(disks)
}

test "after a disk has lied, a change's silence counts from its turn" {
  sending = Event.sent(:request(Request { ..request(2, move), serial: 2 }))
  var audit = audited([
    made(1, move),
    made(2, move),
    rejected(1, move),
    :save_dropped(:house, ann),
    corrected(start),
  ])
  for event in [
    rejected(1, move),
    applied(1, start, started),
    :publisher_saved(ann, :acknowledge),
  ] {
    audit.watch(1h, event)
  }

  audit.watch(1h, sending)
  expect audit.watch(1h + 8001ms, sending) fails Violation { rule: :others_flow, .. }
}

test "a house that forgot a rejection breaks no rule by rejecting that change again" {
  forgotten = [made(1, move), rejected(1, move), Event.save_dropped(:house, ann)]
  meanwhile: List<Event> = each([], [withdrawn], [corrected(start)])
  _ = audited(forgotten + meanwhile + [rejected(1, move)])
  expect audited(forgotten + meanwhile + [applied(1, move, moved)]) fails Violation {
    rule: :held_up,
    ..,
  }
}

test "a correction that's just like the rejected change is held again, though a disk has lied" {
  again = Event.house_saved(
    Request { ..request(1, move), serial: 2 },
    Account { verdict: :rejected(:never_started) },
  )
  first = [made(1, move), rejected(1, move), Event.save_dropped(:house, ann)]
  _ = audited(first + [corrected(move), again, withdrawn])
}

test "a run with lying disks ends, and the audit catches its lost and repeated changes" {
  scenario = Scenario { dropped_saves: 2 }
  var broken = Set<Rule>()
  for seed in 0..50 {
    if run_under_audit(scenario, seed).violation is some(violation) { broken.add(violation.rule) }
  }

  expect broken.has(:none_lost) and broken.has(:only_once)
}

type Few = Int where 1 <= it <= 6

test "any scenario with honest disks passes, and saves every change that it was asked for" (
  seed: Int,
  nodes: (Few, Few),
  counts: (u8, u8),
  seconds: (u8, u8, u8),
  rates: (Percent, Percent, Percent, Percent),
  no_clerk: Bool,
) {
  (publishers, subscribers) = nodes
  (changes, crashes) = counts
  (mistakes, loss, repeats, delays) = rates
  scenario = Scenario {
    publishers,
    subscribers,
    changes,
    crashes,
    mistakes,
    loss,
    repeats,
    delays,
    no_clerk,
    duration: Int(seconds.0) * 1s,
    clerk_time: Int(seconds.1) * 1s,
    max_delay: Int(seconds.2) * 1s,
  }

  run = run_under_audit(scenario, seed)
  expect run.violation == none
  expect run.audit.ledgers.values().sum(ledger => ledger.made) == changes
}

// Whether anybody is the worse for a run. It goes by how the whole run turns out, and shares
// nothing with the audit's books.
fn does_harm(scenario: Scenario, seed: Int) -> Bool {
  var events = List<Event>()
  disks = simulator.run(scenario, seed, (_, event) => events.push(event)).disks
  List.filled_by(scenario.subscribers, at => Subscriber(at + 1)).any(subscriber => {
    theirs = events.filter(event => event.subscriber() == subscriber)
    var wanted = List<Entry>(), done = List<Entry>(), record = Subscription.not_started
    for at, event in theirs {
      match event {
        :publisher_saved(_, :add(_) | :resolve(_))
          if theirs.get(at + 1) is some(:save_dropped(_, _)) => return true
        :publisher_saved(_, :add(entry)) => wanted.push(entry)
        :publisher_saved(_, :resolve(:correct(change))) => wanted[done.size].change = change
        :publisher_saved(_, :resolve(:withdraw)) => _ = wanted.remove(done.size)
        :house_saved(request, account) if account.verdict is :applied => {
          if wanted.get(done.size) != request.entry { return true }
          done.push(request.entry)
          record = account.record
        }
        else => {}
      }
    }

    outbox = disks.outbox(scenario.publisher_of(subscriber), subscriber)
    left = outbox.queue.into_list()
    wanted != done + left
      or disks.account(subscriber).record != record
      or not (left.is_empty() or (scenario.no_clerk and outbox.hold is not none))
  })
}

fn is_broken(scenario: Scenario, seed: Int) -> Bool {
  run_under_audit(scenario, seed).violation is not none
}

test "with lying disks, the audit fails just the runs that did harm" (
  first_seed: u32,
  changes: Few,
  rates: (Percent, Percent, Percent),
  no_clerk: Bool,
) {
  (mistakes, loss, repeats) = rates
  scenario = Scenario {
    subscribers: 2,
    changes,
    mistakes,
    loss,
    repeats,
    no_clerk,
    duration: 20s,
    crashes: 3,
    delays: 30,
    dropped_saves: 15,
  }

  for seed in Int(first_seed)..Int(first_seed) + 20 {
    expect is_broken(scenario, seed) == does_harm(scenario, seed)
  }
}

// With many rejections and many late copies, a run often stalls, and recovers long after its
// publisher has stopped resending.
test "however long the delays, the audit fails just the runs that did harm" (
  first_seed: u32,
  counts: (Few, Few),
  minutes: u16,
) {
  scenario = Scenario {
    subscribers: 1,
    changes: counts.0 + 1,
    crashes: counts.1 - 1,
    max_delay: (Int(minutes) + 5) * 1m,
    duration: 3s,
    clerk_time: 0s,
    mistakes: 80,
    loss: 0,
    repeats: 100,
    delays: 50,
    dropped_saves: 15,
  }

  for seed in Int(first_seed)..Int(first_seed) + 50 {
    expect is_broken(scenario, seed) == does_harm(scenario, seed)
  }
}

// Audits events that all happen a minute into a scripted run.
fn audited_against(text: Str, events: [Event], scenario: Scenario = Scenario {}) -> Audit {
  var audit = Audit(scenario, script.parse(text, scenario.publishers))
  for event in events { audit.watch(1m, event) }
  audit
}

test "it catches a change that isn't the script's next, or that comes early" {
  text = "1m 1 move 2 Oak St\n0s 1 start 1 Elm St\n61s 1 suspend"
  _ = audited_against(text, [made(1, start), made(2, move)])

  events: List<Event> = each(
    [made(1, move)],
    [made(1, start), made(2, start)],
    [made(1, start), made(2, move), made(3, :suspend)],
    [:publisher_saved(bob, :add(Entry { number: 1, change: start }))],
  )
  expect audited_against(text, events) fails Violation { rule: :in_order, .. }
}

test "it catches a script's change that's never made" {
  var disks = Disks()
  disks.save_account(ann, Account { record: started })
  audited_against("0s 1 start 1 Elm St", smooth).finish(disks)

  audit = audited_against("0s 1 start 1 Elm St\n0s {each(1, 2)} suspend", smooth)
  expect audit.finish(disks) fails Violation { rule: :none_lost, .. }
}

// Ann's first change is rejected. Its decisions are a correction, and then a withdrawal.
const two_decisions = """
  0s 1 move 2 Oak St
  0s 1 move 2 Oak St
  9s clerk 1 #1 withdraw
  5s clerk 1 #1 correct move 2 Oak St
  """

test "it catches a decision that's out of turn, is used twice, or is for another change" {
  held: List<Event> = [made(1, move), made(2, move), rejected(1, move)]
  held_again = held + [corrected(move), rejected(1, move)]
  _ = audited_against(two_decisions, held_again + [withdrawn])

  events = each(
    held + [withdrawn],
    held + [corrected(start)],
    held_again + [corrected(move)],
    held_again + [withdrawn, rejected(2, move), withdrawn],
  )
  expect audited_against(two_decisions, events) fails Violation { rule: :held_up, .. }
}

test "it catches a decision that's used early, or with no clerk" {
  events = [made(1, move), rejected(1, move), withdrawn]
  _ = audited_against("0s 1 move 2 Oak St\n60s clerk 1 #1 withdraw", events)

  (at, no_clerk) = each(("60001ms", false), ("60s", true))
  text = "0s 1 move 2 Oak St\n{at} clerk 1 #1 withdraw"
  expect audited_against(text, events, Scenario { no_clerk }) fails Violation { rule: :held_up, .. }
}

test "a script's change may end up held only if it has no decision left, or there's no clerk" {
  var disks = Disks()
  for number in 1..=2 {
    disks.save_outbox(1, ann, :add(Entry { number, change: move }))
  }

  (number, no_clerk) = (each(1, 2), each(false, true))
  text = "0s 1 move 2 Oak St\n0s 1 move 2 Oak St\n1h clerk 1 #{number} withdraw"
  events = [made(1, move), made(2, move), rejected(1, move)]
  audit = audited_against(text, events, Scenario { no_clerk })
  if number == 2 or no_clerk {
    audit.finish(disks)
  } else {
    expect audit.finish(disks) fails Violation { rule: :none_lost, .. }
  }
}

// The lines that lead to `stuck`.
const stuck_lines = "0s 1 move 2 Oak St\n0s 1 start 1 Elm St\n0s 1 start 1 Elm St"

test "it catches a cancel that comes early, or is for another change or subscriber" {
  events = stuck + [cancelled(2)]
  _ = audited_against("{stuck_lines}\n60s 1 cancel #2", events)

  rest = each(
    "",
    "60001ms 1 cancel #2",
    "60s 1 cancel #3",
    "0s 2 suspend\n0s 2 suspend\n60s 2 cancel #2",
  )
  expect audited_against("{stuck_lines}\n{rest}", events) fails Violation { rule: :none_lost, .. }
}

test "it catches a cancel and a decision that aren't taken in the script's order" {
  cancel_first =
    each("9s clerk 1 #1 withdraw\n5s 1 cancel #2", "5s 1 cancel #2\n5s clerk 1 #1 withdraw")
  _ = audited_against("{stuck_lines}\n{cancel_first}", stuck + [cancelled(2), withdrawn])
  expect audited_against("{stuck_lines}\n{cancel_first}", stuck + [withdrawn]) fails Violation {
    rule: :right_record,
    ..,
  }

  text = "{stuck_lines}\n5s clerk 1 #1 withdraw\n{each("5s", "9s")} 1 cancel #2"
  _ = audited_against(text, stuck + [withdrawn])
  _ = audited_against(text, stuck + [cancelled(2)], Scenario { no_clerk: true })
  expect audited_against(text, stuck + [cancelled(2)]) fails Violation { rule: :held_up, .. }
}

test "a script's change may not end up behind a hold if it has a cancel" {
  text = "{stuck_lines}\n1s 1 cancel #1\n2s 1 cancel #3\n3s 1 cancel #3"
  scenario = Scenario { no_clerk: each(false, true) }
  audited_against(text, stuck + [cancelled(3)], scenario).finish(stuck_disks([3]))
  expect audited_against(text, stuck, scenario).finish(stuck_disks([])) fails Violation {
    rule: :right_record,
    ..,
  }
}

// A script in which two subscribers are often held, and have many cancels and decisions.
fn busy_day(edit rng: Rng) -> Text {
  changes: List<Text> = ["start 1 Elm St", "move 2 Oak St", "move", "suspend"]
  var day = ""
  for who in 1..=2 {
    var at = 0s, count = 0
    for _ in 0..rng.between(1, 12) {
      at += rng.below(2) * 1s
      change = changes[rng.below(changes.size)]
      if count == 0 or rng.chance(0.3) {
        count += 1
        day.add("{at} {who} {change}\n")
        continue
      }

      number = rng.between(1, count)
      day.add(match rng.below(3) {
        0 => "{at} {who} cancel #{number}\n"
        1 => "{at} clerk {who} #{number} withdraw\n"
        else => "{at} clerk {who} #{number} correct {change}\n"
      })
    }
  }

  day
}

// The right report of the first change, cancel or decision that a disk dropped, among one
// subscriber's events. It shares nothing with the audit's books.
fn first_dropped(events: [Event]) -> (Rule, Text)? {
  var front = 0  // The change that was last sent.
  for at, event in events {
    if event is :sent(:request(sent)) { front = sent.entry.number }
    if events.get(at + 1) is not some(:save_dropped(_, _)) { continue }
    match event {
      :publisher_saved(_, :cancel(number)) => {
        return (:right_record, "change #{number} is still in the outbox after cancellation")
      }
      :publisher_saved(_, :resolve(:withdraw)) => {
        return (:held_up, "change #{front} is still in the outbox after withdrawal")
      }
      :publisher_saved(_, :resolve(:correct(_)))
          | :house_saved(_, Account { verdict: :applied, .. }) => {
        return (:none_lost, "change #{front} never took effect")
      }
      :publisher_saved(_, :add(entry)) => {
        return (:none_lost, "change #{entry.number} never took effect")
      }
      else => {}
    }
  }

  none
}

// What there is to report of a subscriber, given their events up to where the audit stopped.
fn true_report(events: [Event], is_over: Bool) -> (Rule, Text)? {
  if not is_over and events.last() is some(:house_saved(judged, account)) {
    number = judged.entry.number
    if events.has(:publisher_saved(judged.subscriber, :cancel(number))) {
      return (:right_record, "change #{number} came back after cancellation")
    }

    if account.verdict is :applied
        and events[..events.size - 1].has(:house_saved(judged, account)) {
      return (:only_once, "change #{number} was judged after it took effect")
    }

    return none
  }

  if first_dropped(events) is some(report) { return report }

  // A house that forgot a rejection ignores the next request.
  some(:sent(:request(ignored))) =
    events.last_where(event => event is :sent(:request(_))) else return none
  if not is_over or events.any(event => event is :house_saved(judged, _) and judged == ignored) {
    return none
  }

  (:none_lost, "change #{ignored.entry.number} never took effect")
}

test "with lying disks, a report names what was dropped, and blames no cancel or decision" (
  first_seed: u32,
  rates: (Percent, Percent, Percent),
  crashes: Few,
  no_clerk: Bool,
) {
  (loss, repeats, delays) = rates
  scenario = Scenario {
    loss: loss / 2,
    repeats,
    delays,
    crashes,
    no_clerk,
    duration: 20s,
    dropped_saves: 15,
  }

  for seed in Int(first_seed)..Int(first_seed) + 50 {
    var rng = random.new(seed)
    day = script.parse(busy_day(edit rng), scenario.publishers)
    run = run_under_audit(scenario, seed, day)
    violation = run.violation else continue
    theirs = run.events.filter(event => event.subscriber() == violation.subscriber)
    expect true_report(theirs, is_over: run.ending is not none)
      == (violation.rule, violation.detail)
  }
}

// The audit of runs with lying disks. `does_harm` and `true_report` are models of it, so keep them
// apart from the code that they check.
import random { Rng }
import ../scenario { Percent }
import ../simulator

fn is_broken(scenario: Scenario, seed: Int) -> Bool {
  run_under_audit(scenario, seed).violation is not none
}

// Whether anybody is the worse for a run. It goes by how the whole run turns out, and shares
// nothing with the audit's books.
fn does_harm(scenario: Scenario, seed: Int) -> Bool {
  var events = List<Event>()
  disks = simulator.run(scenario, seed, (_, event) => events.push(event)).disks
  List.filled_by(scenario.subscribers, at => Subscriber(at + 1)).any(subscriber => {
    theirs = events.filter(event => event.subscriber() == subscriber)
    var wanted = List<Entry>(), done = List<Entry>(), record = Subscription.not_started
    for at, event in theirs {
      match event {
        :publisher_saved(_, :add(_) | :resolve(_))
          if theirs.get(at + 1) is some(:save_dropped(_, _)) => return true
        :publisher_saved(_, :add(entry)) => wanted.push(entry)
        :publisher_saved(_, :resolve(:correct(change))) => wanted[done.size].change = change
        :publisher_saved(_, :resolve(:withdraw)) => _ = wanted.remove(done.size)
        :house_saved(request, account) if account.verdict is :applied => {
          if wanted.get(done.size) != request.entry { return true }
          done.push(request.entry)
          record = account.record
        }
        else => {}
      }
    }

    outbox = disks.outbox(scenario.publisher_of(subscriber), subscriber)
    left = outbox.queue.into_list()
    wanted != done + left
      or disks.account(subscriber).record != record
      or not (left.is_empty() or (scenario.no_clerk and outbox.hold is not none))
  })
}

// The right report of the first change, cancel or decision that a disk dropped, among one
// subscriber's events. It shares nothing with the audit's books.
fn first_dropped(events: [Event]) -> (Rule, Text)? {
  var front = 0  // The change that was last sent.
  for at, event in events {
    if event is :sent(:request(sent)) { front = sent.entry.number }
    if events.get(at + 1) is not some(:save_dropped(_, _)) { continue }
    match event {
      :publisher_saved(_, :cancel(number)) => {
        return (:right_record, "change #{number} is still in the outbox after cancellation")
      }
      :publisher_saved(_, :resolve(:withdraw)) => {
        return (:held_up, "change #{front} is still in the outbox after withdrawal")
      }
      :publisher_saved(_, :resolve(:correct(_)))
          | :house_saved(_, Account { verdict: :applied, .. }) => {
        return (:none_lost, "change #{front} never took effect")
      }
      :publisher_saved(_, :add(entry)) => {
        return (:none_lost, "change #{entry.number} never took effect")
      }
      else => {}
    }
  }

  none
}

// What there is to report of a subscriber, given their events up to where the audit stopped.
fn true_report(events: [Event], is_over: Bool) -> (Rule, Text)? {
  if not is_over and events.last() is some(:house_saved(judged, account)) {
    number = judged.entry.number
    if events.has(:publisher_saved(judged.subscriber, :cancel(number))) {
      return (:right_record, "change #{number} came back after cancellation")
    }

    if account.verdict is :applied
        and events[..events.size - 1].has(:house_saved(judged, account)) {
      return (:only_once, "change #{number} was judged after it took effect")
    }

    return none
  }

  if first_dropped(events) is some(report) { return report }

  // A house that forgot a rejection ignores the next request.
  some(:sent(:request(ignored))) =
    events.last_where(event => event is :sent(:request(_))) else return none
  if not is_over or events.any(event => event is :house_saved(judged, _) and judged == ignored) {
    return none
  }

  (:none_lost, "change #{ignored.entry.number} never took effect")
}

// A script in which two subscribers are often held, and have many cancels and decisions.
fn busy_day(edit rng: Rng) -> Text {
  changes: List<Text> = ["start 1 Elm St", "move 2 Oak St", "move", "suspend"]
  var day = ""
  for who in 1..=2 {
    var at = 0s, count = 0
    for _ in 0..rng.between(1, 12) {
      at += rng.below(2) * 1s
      change = changes[rng.below(changes.size)]
      if count == 0 or rng.chance(0.3) {
        count += 1
        day.add("{at} {who} {change}\n")
        continue
      }

      number = rng.between(1, count)
      day.add(match rng.below(3) {
        0 => "{at} {who} cancel #{number}\n"
        1 => "{at} clerk {who} #{number} withdraw\n"
        else => "{at} clerk {who} #{number} correct {change}\n"
      })
    }
  }

  day
}

test "a change that a disk dropped is reported as lost, and not as held up" {
  var audit = audited([made(1, start), :save_dropped(:publisher(1), ann)])
  audit.watch(1m, :crashed(:publisher(1), :after_acting))
  audit.watch(1m, :restarted(:publisher(1)))
  expect audit.finish(Disks()) fails Violation { rule: :none_lost, .. }
}

test "a loss is named in place of a publisher's next save, but not of the findings that stand" {
  text = "0s 1 start 1 Elm St\n0s 1 move 2 Oak St"
  lost = [made(1, start), Event.save_dropped(:publisher(1), ann)]
  (next, detail) = each(
    (made(1, move), "change #1 never took effect"),
    (applied(1, start, moved), "change #1 left the wrong record"),
    (made(1, :suspend), "change #2 isn't the script's, or came early"),
    (Event.missed(reply(ann, 1)), "a node that's up missed a message"),
    (Event.sent(reply(ann, 1)), "a message that wasn't lost never arrived"),
  )
  audited_against(text, lost + [next]).finish(Disks()) catch Violation(violation) {
    expect violation.detail == detail
    return
  }

  panic("the run passed")
}

test "the house's disk does no harm by dropping a last move to the same address" {
  stay = Change.move("1 Elm St")
  var disks = Disks()
  disks.save_account(ann, Account { record: started })
  audited(smooth + [made(2, stay), applied(2, stay, started), :save_dropped(:house, ann)])
    .finish(disks)
}

test "after a disk has lied, a change's silence counts from its turn" {
  sending = Event.sent(:request(Request { ..request(2, move), serial: 2 }))
  var audit = audited([
    made(1, move),
    made(2, move),
    rejected(1, move),
    :save_dropped(:house, ann),
    corrected(start),
  ])
  for event in [
    rejected(1, move),
    applied(1, start, started),
    :publisher_saved(ann, :acknowledge),
  ] {
    audit.watch(1h, event)
  }

  audit.watch(1h, sending)
  expect audit.watch(1h + 8001ms, sending) fails Violation { rule: :others_flow, .. }
}

test "a house that forgot a rejection breaks no rule by rejecting that change again" {
  forgotten = [made(1, move), rejected(1, move), Event.save_dropped(:house, ann)]
  meanwhile: List<Event> = each([], [withdrawn], [corrected(start)])
  _ = audited(forgotten + meanwhile + [rejected(1, move)])
  expect audited(forgotten + meanwhile + [applied(1, move, moved)]) fails Violation {
    rule: :held_up,
    ..,
  }
}

test "a correction that's just like the rejected change is held again, though a disk has lied" {
  again = Event.house_saved(
    Request { ..request(1, move), serial: 2 },
    Account { verdict: :rejected(:never_started) },
  )
  first = [made(1, move), rejected(1, move), Event.save_dropped(:house, ann)]
  _ = audited(first + [corrected(move), again, withdrawn])
}

test "a run with lying disks ends, and the audit catches its lost and repeated changes" {
  scenario = Scenario { dropped_saves: 2 }
  var broken = Set<Rule>()
  for seed in 0..50 {
    if run_under_audit(scenario, seed).violation is some(violation) { broken.add(violation.rule) }
  }

  expect broken.has(:none_lost) and broken.has(:only_once)
}

test "with lying disks, the audit fails just the runs that did harm" (
  first_seed: u32,
  changes: Few,
  rates: (Percent, Percent, Percent),
  no_clerk: Bool,
) {
  (mistakes, loss, repeats) = rates
  scenario = Scenario {
    subscribers: 2,
    changes,
    mistakes,
    loss,
    repeats,
    no_clerk,
    duration: 20s,
    crashes: 3,
    delays: 30,
    dropped_saves: 15,
  }

  for seed in Int(first_seed)..Int(first_seed) + 20 {
    expect is_broken(scenario, seed) == does_harm(scenario, seed)
  }
}

// With many rejections and many late copies, a run often stalls, and recovers long after its
// publisher has stopped resending.
test "however long the delays, the audit fails just the runs that did harm" (
  first_seed: u32,
  counts: (Few, Few),
  minutes: u16,
) {
  scenario = Scenario {
    subscribers: 1,
    changes: counts.0 + 1,
    crashes: counts.1 - 1,
    max_delay: (Int(minutes) + 5) * 1m,
    duration: 3s,
    clerk_time: 0s,
    mistakes: 80,
    loss: 0,
    repeats: 100,
    delays: 50,
    dropped_saves: 15,
  }

  for seed in Int(first_seed)..Int(first_seed) + 50 {
    expect is_broken(scenario, seed) == does_harm(scenario, seed)
  }
}

test "with lying disks, a report names what was dropped, and blames no cancel or decision" (
  first_seed: u32,
  rates: (Percent, Percent, Percent),
  crashes: Few,
  no_clerk: Bool,
) {
  (loss, repeats, delays) = rates
  scenario = Scenario {
    loss: loss / 2,
    repeats,
    delays,
    crashes,
    no_clerk,
    duration: 20s,
    dropped_saves: 15,
  }

  for seed in Int(first_seed)..Int(first_seed) + 50 {
    var rng = random.new(seed)
    day = script.parse(busy_day(edit rng), scenario.publishers)
    run = run_under_audit(scenario, seed, day)
    violation = run.violation else continue
    theirs = run.events.filter(event => event.subscriber() == violation.subscriber)
    expect true_report(theirs, is_over: run.ending is not none)
      == (violation.rule, violation.detail)
  }
}

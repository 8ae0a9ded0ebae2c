// The audit of a scripted run against its script. It doesn't use the simulator's backlog, so that
// one slip can't be in both.
part of audit

// A line's place in the order that the script is taken in.
type Turn { at: Duration, line: Int }

Turn is Ordered

// What the script asks for one subscriber, in the order that it's to be done.
type Wishes {
  changes: List<(Duration, Change)> = [],
  decisions: Map<Int, Deque<(Turn, Resolution)>> = Map(),  // The unused ones, by change.
  cancels: Deque<(Turn, Int)> = Deque(),                   // With their changes' numbers.
}

fn wishes_in(script: Script) -> Map<Subscriber, Wishes> {
  var wishes = Map<Subscriber, Wishes>()
  for line in script.lines.sorted_by(line => (line.at, line.number)) {
    turn = Turn { at: line.at, line: line.number }
    match line.action {
      :change(subscriber, change) => {
        wishes.get_or_insert(subscriber, Wishes {}).changes.push((line.at, change))
      }
      :decision(subscriber, number, resolution) => {
        edit theirs = wishes.get_or_insert(subscriber, Wishes {})
        theirs.decisions.get_or_insert(number, Deque()).push_back((turn, resolution))
      }
      :cancel(subscriber, number) => {
        wishes.get_or_insert(subscriber, Wishes {}).cancels.push_back((turn, number))
      }
      :outage(_, _) => {}
    }
  }

  wishes
}

// Each change, decision and cancel that a publisher saves has to be the one that the script has
// next.
fn Audit.watch_script(edit self, now: Duration, event: Event) {
  edit all_wishes = @wishes else return
  :publisher_saved(subscriber, update) = event else return
  edit wishes = all_wishes.get_or_insert(subscriber, Wishes {})
  ledger = @ledgers.get_or_insert(subscriber, Ledger { subscriber })
  match update {
    :add(entry) => wishes.check_change(ledger, now, entry.change)
    :resolve(_) if @scenario.no_clerk => fail ledger.violation(:held_up, "there's no clerk to act")
    // If the change isn't held, or isn't behind a hold, the ledger will object.
    :resolve(resolution) => if ledger.is_held { wishes.use_decision(ledger, now, resolution) }
    :cancel(number) => if ledger.is_behind_hold(number) {
      wishes.check_cancel(ledger, now, number, @scenario.no_clerk)
    }
    :acknowledge | :hold(_) => {}
  }
}

fn Wishes.check_change(self, ledger: Ledger, now: Duration, change: Change) {
  if @changes.get(ledger.made) is some((at, wanted)) and at <= now and wanted == change { return }
  fail ledger.violation(:in_order, "change #{ledger.made + 1} isn't the script's, or came early")
}

fn Wishes.use_decision(edit self, ledger: Ledger, now: Duration, resolution: Resolution) {
  next = @decisions.get_or_insert(ledger.due(), Deque()).pop_front()
  if next is some((turn, wanted)) and turn.at <= now and wanted == resolution {
    if @next_cancel(ledger) is some((other, number)) and other < turn {
      fail ledger.passed_over(number)
    }

    return
  }

  fail ledger.violation(:held_up, "a decision on #{ledger.due()} isn't the script's, or came early")
}

fn Wishes.check_cancel(edit self, ledger: Ledger, now: Duration, number: Int, no_clerk: Bool) {
  if @next_cancel(ledger) is some((turn, wanted)) and turn.at <= now and wanted == number {
    if not no_clerk and @decisions.get(ledger.due())?.first() is some((other, _)) and other < turn {
      fail ledger.violation(:held_up, "change #{number} was cancelled ahead of an earlier decision")
    }

    return
  }

  fail ledger.violation(:none_lost, "a cancel of #{number} isn't the script's, or came early")
}

// Forgets the cancels whose changes have come to the front or are gone.
fn Wishes.next_cancel(edit self, ledger: Ledger) -> (Turn, Int)? {
  while @cancels.first() is some((_, number))
      and (number <= ledger.due() or ledger.removed.has(number)) {
    @cancels.pop_front()
  }

  @cancels.first()
}

fn Ledger.passed_over(self, number: Int) -> Violation {
  @violation(:right_record, "the cancel of change #{number} was passed over")
}

fn Audit.finish_script(self) {
  all_wishes = @wishes else return
  for subscriber, wishes in all_wishes {
    made = @ledgers.get(subscriber)?.made else 0
    if made < wishes.changes.size {
      fail Violation { rule: :none_lost, subscriber, detail: "change #{made + 1} was never made" }
    }

    for (_, number) in wishes.cancels {
      ledger = @ledgers[subscriber]
      if ledger.is_behind_hold(number) { fail ledger.passed_over(number) }
    }
  }
}

// Whether a clerk should have dealt with a change that's held at the end.
fn Audit.expects_clerk(self, subscriber: Subscriber, number: Int) -> Bool {
  if @scenario.no_clerk { return false }
  all_wishes = @wishes else return true
  all_wishes.get(subscriber)?.decisions.get(number)?.first() is not none
}

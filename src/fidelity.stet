// The audit of a scripted run against its script. It doesn't use the simulator's backlog, so that
// one slip can't be in both.
part of audit

// What the script asks for one subscriber, in the order that it's to be done.
type Wishes { changes: List<(Duration, Change)> = [] }

fn wishes_in(script: Script) -> Map<Subscriber, Wishes> {
  var wishes = Map<Subscriber, Wishes>()
  for line in script.lines.sorted_by(line => (line.at, line.number)) {
    match line.action {
      :change(subscriber, change) => {
        wishes.get_or_insert(subscriber, Wishes {}).changes.push((line.at, change))
      }
    }
  }

  wishes
}

// This comes before the ledger takes the save into account.
fn Audit.watch_script(edit self, now: Duration, event: Event) {
  :publisher_saved(subscriber, update) = event else return
  edit all_wishes = @wishes else return
  edit wishes = all_wishes.get_or_insert(subscriber, Wishes {})
  ledger = @ledgers.get_or_insert(subscriber, Ledger { subscriber })
  match update {
    :add(entry) => wishes.check_change(ledger, now, entry.change)
    :resolve(_) => fail ledger.violation(:held_up, "a clerk made a decision that the script lacks")
    :acknowledge | :hold(_) => {}
  }
}

fn Wishes.check_change(self, ledger: Ledger, now: Duration, change: Change) {
  if @changes.get(ledger.made) is some((at, wanted)) and at <= now and wanted == change { return }
  fail ledger.violation(:in_order, "change #{ledger.made + 1} isn't the script's, or came early")
}

fn Audit.finish_script(self) {
  all_wishes = @wishes else return
  for subscriber, wishes in all_wishes {
    made = @ledgers.get(subscriber)?.made else 0
    if made < wishes.changes.size {
      fail Violation { rule: :none_lost, subscriber, detail: "change #{made + 1} was never made" }
    }
  }
}

// Whether a clerk should have dealt with a change that's held at the end.
fn Audit.expects_clerk(self) -> Bool { not @scenario.no_clerk and @wishes is none }

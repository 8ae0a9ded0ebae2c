// A script's lines whose time has come, and that haven't been carried out yet.
import ./messages { Subscriber }
import ./outbox { Resolution }
import ./subscription { Change }

// A clerk's decision, with its time and the line of the file that gives it.
pub data ScriptedDecision { at: Duration, line_number: Int, resolution: Resolution }

// A subscriber's cancel, with its time and the line of the file that gives it.
pub data ScriptedCancel { at: Duration, line_number: Int, change_number: Int }

pub type LineKind = decision | cancel

// A line that was never carried out.
pub data UnusedLine { number: Int, kind: LineKind }

pub type Backlog {
  changes: Map<Subscriber, Deque<Change>> = Map(),  // Oldest first.
  // By subscriber and change number, oldest first.
  decisions: Map<(Subscriber, Int), Deque<ScriptedDecision>> = Map(),
  cancels: Map<Subscriber, Deque<ScriptedCancel>> = Map(),  // Oldest first.
  // The cancels whose turn came too late, and the decisions that have no clerk.
  left_unused: List<(Subscriber, UnusedLine)> = [],
}

pub fn Backlog.new() -> Backlog { Backlog {} }

pub fn Backlog.add_change(edit self, subscriber: Subscriber, take change: Change) {
  claim @changes_of(subscriber) == (old self).changes_of(subscriber) + [change]

  @changes.get_or_insert(subscriber, Deque()).push_back(change)
}

pub fn Backlog.next_change(self, subscriber: Subscriber) -> read Change? {
  claim result == @changes_of(subscriber).first()

  @changes.get(subscriber)?.first()
}

// The publisher has saved the subscriber's next change.
pub fn Backlog.remove_change(edit self, subscriber: Subscriber) {
  proved require @changes_of(subscriber).size > 0

  claim @changes_of(subscriber) == (old self).changes_of(subscriber)[1..]

  edit changes = @changes[subscriber]
  changes.pop_front()
  if changes.is_empty() { @changes.swap_remove(subscriber) }
}

pub fn Backlog.add_decision(
  edit self,
  subscriber: Subscriber,
  change_number: Int,
  take decision: ScriptedDecision,
) {
  claim @decisions_on(subscriber, change_number)
    == (old self).decisions_on(subscriber, change_number) + [decision]
  claim keeps_other_decisions(old self, self, subscriber, change_number)

  @decisions.get_or_insert((subscriber, change_number), Deque()).push_back(decision)
}

pub fn Backlog.next_decision(
  self,
  subscriber: Subscriber,
  change_number: Int,
) -> read ScriptedDecision? {
  claim result == @decisions_on(subscriber, change_number).first()

  @decisions.get((subscriber, change_number))?.first()
}

// The publisher has saved the next decision about this change.
pub fn Backlog.remove_decision(edit self, subscriber: Subscriber, change_number: Int) {
  proved require @decisions_on(subscriber, change_number).size > 0

  claim @decisions_on(subscriber, change_number)
    == (old self).decisions_on(subscriber, change_number)[1..]
  claim keeps_other_decisions(old self, self, subscriber, change_number)

  @decisions[(subscriber, change_number)].pop_front()
}

pub fn Backlog.add_cancel(edit self, subscriber: Subscriber, cancel: ScriptedCancel) {
  claim @cancels_of(subscriber) == (old self).cancels_of(subscriber) + [cancel]

  @cancels.get_or_insert(subscriber, Deque()).push_back(cancel)
}

pub fn Backlog.next_cancel(self, subscriber: Subscriber) -> ScriptedCancel? {
  claim result == @cancels_of(subscriber).first()

  @cancels.get(subscriber)?.first()
}

// The subscriber's next cancel, unless a decision about their held change comes before it. Taking
// the two in the script's order, however late the hold came, keeps the faults out of the records.
pub fn Backlog.cancel_in_turn(self, subscriber: Subscriber, held_number: Int) -> ScriptedCancel? {
  cancel = try @next_cancel(subscriber)
  decision = @next_decision(subscriber, held_number) else return cancel
  if (cancel.at, cancel.line_number) < (decision.at, decision.line_number) { cancel } else { none }
}

// The publisher has saved the subscriber's next cancel, or else has found that it's of no use.
pub fn Backlog.remove_cancel(edit self, subscriber: Subscriber) {
  proved require @cancels_of(subscriber).size > 0

  claim @cancels_of(subscriber) == (old self).cancels_of(subscriber)[1..]

  @cancels[subscriber].pop_front()
}

pub fn Backlog.leave_unused(edit self, subscriber: Subscriber, kind: LineKind, line_number: Int) {
  @left_unused.push((subscriber, UnusedLine { number: line_number, kind }))
}

// Each subscriber's decisions and cancels that were left unused or are still waiting, by rising
// line.
pub fn Backlog.unused(self) -> Map<Subscriber, List<UnusedLine>> {
  var lines = Map<Subscriber, List<UnusedLine>>()
  for (subscriber, line) in @left_unused { lines.get_or_insert(subscriber, []).push(line) }
  for (subscriber, _), decisions in @decisions {
    for decision in decisions {
      line = UnusedLine { number: decision.line_number, kind: :decision }
      lines.get_or_insert(subscriber, []).push(line)
    }
  }

  for subscriber, cancels in @cancels {
    for cancel in cancels {
      line = UnusedLine { number: cancel.line_number, kind: :cancel }
      lines.get_or_insert(subscriber, []).push(line)
    }
  }

  for _, edit theirs in lines { theirs.sort_by(line => line.number) }
  lines
}

pub spec fn Backlog.changes_of(self, subscriber: Subscriber) -> [Change] {
  if @changes.get(subscriber) is some(changes) { changes.items() } else { [] }
}

pub spec fn Backlog.decisions_on(
  self,
  subscriber: Subscriber,
  change_number: Int,
) -> [ScriptedDecision] {
  if @decisions.get((subscriber, change_number)) is some(decisions) {
    decisions.items()
  } else {
    []
  }
}

pub spec fn Backlog.has_no_decisions(self) -> Bool { @decisions.is_empty() }

pub spec fn Backlog.cancels_of(self, subscriber: Subscriber) -> [ScriptedCancel] {
  if @cancels.get(subscriber) is some(cancels) { cancels.items() } else { [] }
}

// The decisions about every other change, of this subscriber or any other, are as they were.
pub spec fn keeps_other_decisions(
  before: Backlog,
  after: Backlog,
  subscriber: Subscriber,
  change_number: Int,
) -> Bool {
  every whose: Subscriber, which: Int {
    (whose == subscriber and which == change_number)
      or after.decisions_on(whose, which) == before.decisions_on(whose, which)
  }
}

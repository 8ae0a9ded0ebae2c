// A script's lines whose time has come, and that haven't been carried out yet.
import ./messages { Subscriber }
import ./outbox { Resolution }
import ./subscription { Change }

// A clerk's decision, with its time and the line of the file that gives it.
pub data Instruction { at: Duration, line: Int, resolution: Resolution }

// A subscriber's cancel of the change with this number, with its time and its line.
pub data Cancel { at: Duration, line: Int, number: Int }

pub type Kind = decision | cancel

// A line that was never carried out.
pub data Unused { line: Int, kind: Kind }

pub type Backlog {
  changes: Map<Subscriber, Deque<Change>> = Map(),  // Oldest first.
  // By subscriber and change number, oldest first.
  decisions: Map<(Subscriber, Int), Deque<Instruction>> = Map(),
  cancels: Map<Subscriber, Deque<Cancel>> = Map(),  // Oldest first.
  missed_cancels: List<(Subscriber, Cancel)> = [],  // Those whose turn came too late.
}

pub fn Backlog.new() -> Backlog { Backlog {} }

pub fn Backlog.add_change(edit self, subscriber: Subscriber, take change: Change) {
  claim @changes_of(subscriber) == (old self).changes_of(subscriber) + [change]

  @changes.get_or_insert(subscriber, Deque()).push_back(change)
}

pub fn Backlog.next_change(self, subscriber: Subscriber) -> read Change? {
  claim result == @changes_of(subscriber).first()

  @changes.get(subscriber)?.first()
}

// The publisher has saved the subscriber's next change.
pub fn Backlog.remove_change(edit self, subscriber: Subscriber) {
  proved require @changes_of(subscriber).size > 0

  claim @changes_of(subscriber) == (old self).changes_of(subscriber)[1..]

  edit changes = @changes[subscriber]
  changes.pop_front()
  if changes.is_empty() { @changes.swap_remove(subscriber) }
}

pub fn Backlog.add_decision(
  edit self,
  subscriber: Subscriber,
  number: Int,
  take decision: Instruction,
) {
  claim @decisions_on(subscriber, number)
    == (old self).decisions_on(subscriber, number) + [decision]
  claim keeps_other_decisions(old self, self, subscriber, number)

  @decisions.get_or_insert((subscriber, number), Deque()).push_back(decision)
}

pub fn Backlog.next_decision(self, subscriber: Subscriber, number: Int) -> read Instruction? {
  claim result == @decisions_on(subscriber, number).first()

  @decisions.get((subscriber, number))?.first()
}

// The publisher has saved the next decision about this change.
pub fn Backlog.remove_decision(edit self, subscriber: Subscriber, number: Int) {
  proved require @decisions_on(subscriber, number).size > 0

  claim @decisions_on(subscriber, number) == (old self).decisions_on(subscriber, number)[1..]
  claim keeps_other_decisions(old self, self, subscriber, number)

  @decisions[(subscriber, number)].pop_front()
}

pub fn Backlog.add_cancel(edit self, subscriber: Subscriber, cancel: Cancel) {
  claim @cancels_of(subscriber) == (old self).cancels_of(subscriber) + [cancel]

  @cancels.get_or_insert(subscriber, Deque()).push_back(cancel)
}

pub fn Backlog.next_cancel(self, subscriber: Subscriber) -> Cancel? {
  claim result == @cancels_of(subscriber).first()

  @cancels.get(subscriber)?.first()
}

// The subscriber's next cancel, unless a decision about their held change comes before it. Taking
// the two in the script's order, however late the hold came, keeps the faults out of the records.
pub fn Backlog.cancel_in_turn(self, subscriber: Subscriber, held_number: Int) -> Cancel? {
  cancel = try @next_cancel(subscriber)
  decision = @next_decision(subscriber, held_number) else return cancel
  if (cancel.at, cancel.line) < (decision.at, decision.line) { cancel } else { none }
}

// The publisher has saved the subscriber's next cancel, or else has found that it's of no use.
pub fn Backlog.remove_cancel(edit self, subscriber: Subscriber, is_used: Bool) {
  proved require @cancels_of(subscriber).size > 0

  claim @cancels_of(subscriber) == (old self).cancels_of(subscriber)[1..]

  cancel = @cancels[subscriber].pop_front() else panic("a cancel is due")
  if not is_used { @missed_cancels.push((subscriber, cancel)) }
}

// Each subscriber's decisions and cancels that haven't been carried out, by rising line.
pub fn Backlog.unused(self) -> Map<Subscriber, List<Unused>> {
  var lines = Map<Subscriber, List<Unused>>()
  for (subscriber, _), decisions in @decisions {
    for decision in decisions {
      lines.get_or_insert(subscriber, []).push(Unused { line: decision.line, kind: :decision })
    }
  }

  var cancels = copy @missed_cancels
  for subscriber, waiting in @cancels {
    for cancel in waiting { cancels.push((subscriber, cancel)) }
  }

  for (subscriber, cancel) in cancels {
    lines.get_or_insert(subscriber, []).push(Unused { line: cancel.line, kind: :cancel })
  }

  for _, edit theirs in lines { theirs.sort_by(unused => unused.line) }
  lines
}

pub spec fn Backlog.changes_of(self, subscriber: Subscriber) -> [Change] {
  if @changes.get(subscriber) is some(changes) { changes.items() } else { [] }
}

pub spec fn Backlog.decisions_on(self, subscriber: Subscriber, number: Int) -> [Instruction] {
  if @decisions.get((subscriber, number)) is some(decisions) { decisions.items() } else { [] }
}

pub spec fn Backlog.cancels_of(self, subscriber: Subscriber) -> [Cancel] {
  if @cancels.get(subscriber) is some(cancels) { cancels.items() } else { [] }
}

// The decisions about every other change, of this subscriber or any other, are as they were.
pub spec fn keeps_other_decisions(
  before: Backlog,
  after: Backlog,
  subscriber: Subscriber,
  number: Int,
) -> Bool {
  every whose: Subscriber, which: Int {
    (whose == subscriber and which == number)
      or after.decisions_on(whose, which) == before.decisions_on(whose, which)
  }
}

// A script's lines whose time has come, and that haven't been carried out yet.
import ./messages { Subscriber }
import ./outbox { Resolution }
import ./subscription { Change }

// A clerk's decision, and the line of the file that gives it.
pub data Instruction { line: Int, resolution: Resolution }

pub type Backlog {
  changes: Map<Subscriber, Deque<Change>> = Map(),  // Oldest first.
  // By subscriber and change number, oldest first.
  decisions: Map<(Subscriber, Int), Deque<Instruction>> = Map(),
}

pub fn Backlog.new() -> Backlog { Backlog {} }

pub fn Backlog.add_change(edit self, subscriber: Subscriber, take change: Change) {
  claim @changes_of(subscriber) == (old self).changes_of(subscriber) + [change]

  @changes.get_or_insert(subscriber, Deque()).push_back(change)
}

pub fn Backlog.next_change(self, subscriber: Subscriber) -> read Change? {
  claim result == @changes_of(subscriber).first()

  @changes.get(subscriber)?.first()
}

// The publisher has saved the subscriber's next change.
pub fn Backlog.remove_change(edit self, subscriber: Subscriber) {
  proved require @changes_of(subscriber).size > 0

  claim @changes_of(subscriber) == (old self).changes_of(subscriber)[1..]

  edit changes = @changes[subscriber]
  changes.pop_front()
  if changes.is_empty() { @changes.swap_remove(subscriber) }
}

pub fn Backlog.add_decision(
  edit self,
  subscriber: Subscriber,
  number: Int,
  take decision: Instruction,
) {
  claim @decisions_on(subscriber, number)
    == (old self).decisions_on(subscriber, number) + [decision]
  claim keeps_other_decisions(old self, self, subscriber, number)

  @decisions.get_or_insert((subscriber, number), Deque()).push_back(decision)
}

pub fn Backlog.next_decision(self, subscriber: Subscriber, number: Int) -> read Instruction? {
  claim result == @decisions_on(subscriber, number).first()

  @decisions.get((subscriber, number))?.first()
}

// The publisher has saved the next decision about this change.
pub fn Backlog.remove_decision(edit self, subscriber: Subscriber, number: Int) {
  proved require @decisions_on(subscriber, number).size > 0

  claim @decisions_on(subscriber, number) == (old self).decisions_on(subscriber, number)[1..]
  claim keeps_other_decisions(old self, self, subscriber, number)

  @decisions[(subscriber, number)].pop_front()
}

// The lines of each subscriber's decisions that are still here, in rising order.
pub fn Backlog.decision_lines(self) -> Map<Subscriber, List<Int>> {
  var lines = Map<Subscriber, List<Int>>()
  for (subscriber, _), decisions in @decisions {
    for decision in decisions { lines.get_or_insert(subscriber, []).push(decision.line) }
  }

  for _, edit theirs in lines { theirs.sort() }
  lines
}

pub spec fn Backlog.changes_of(self, subscriber: Subscriber) -> [Change] {
  if @changes.get(subscriber) is some(changes) { changes.items() } else { [] }
}

pub spec fn Backlog.decisions_on(self, subscriber: Subscriber, number: Int) -> [Instruction] {
  if @decisions.get((subscriber, number)) is some(decisions) { decisions.items() } else { [] }
}

// The decisions about every other change, of this subscriber or any other, are as they were.
pub spec fn keeps_other_decisions(
  before: Backlog,
  after: Backlog,
  subscriber: Subscriber,
  number: Int,
) -> Bool {
  every whose: Subscriber, which: Int {
    (whose == subscriber and which == number)
      or after.decisions_on(whose, which) == before.decisions_on(whose, which)
  }
}

// A script's lines whose time has come, and that haven't been carried out yet.
import ./messages { Subscriber }
import ./outbox { Resolution }
import ./subscription { Change }

// A clerk's decision, and the line of the file that gives it.
pub data Instruction { line: Int, resolution: Resolution }

pub type Backlog {
  changes: Map<Subscriber, Deque<Change>> = Map(),  // Oldest first.
  // By subscriber and change number, oldest first.
  decisions: Map<(Subscriber, Int), Deque<Instruction>> = Map(),
}

pub fn Backlog.new() -> Backlog { Backlog {} }

pub fn Backlog.add_change(edit self, subscriber: Subscriber, take change: Change) {
  @changes.get_or_insert(subscriber, Deque()).push_back(change)
}

pub fn Backlog.next_change(self, subscriber: Subscriber) -> read Change? {
  @changes.get(subscriber)?.first()
}

// The publisher has saved the subscriber's next change.
pub fn Backlog.remove_change(edit self, subscriber: Subscriber) {
  edit changes = @changes[subscriber]
  changes.pop_front()
  if changes.is_empty() { @changes.swap_remove(subscriber) }
}

pub fn Backlog.add_decision(
  edit self,
  subscriber: Subscriber,
  number: Int,
  take decision: Instruction,
) {
  @decisions.get_or_insert((subscriber, number), Deque()).push_back(decision)
}

pub fn Backlog.next_decision(self, subscriber: Subscriber, number: Int) -> read Instruction? {
  @decisions.get((subscriber, number))?.first()
}

// The publisher has saved the next decision about this change.
pub fn Backlog.remove_decision(edit self, subscriber: Subscriber, number: Int) {
  @decisions[(subscriber, number)].pop_front()
}

// The lines of each subscriber's decisions that are still here, in rising order.
pub fn Backlog.decision_lines(self) -> Map<Subscriber, List<Int>> {
  var lines = Map<Subscriber, List<Int>>()
  for (subscriber, _), decisions in @decisions {
    for decision in decisions { lines.get_or_insert(subscriber, []).push(decision.line) }
  }

  for _, edit theirs in lines { theirs.sort() }
  lines
}

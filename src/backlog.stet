// A script's lines whose time has come, and that haven't been carried out yet.
import ./messages { Subscriber }
import ./subscription { Change }

pub type Backlog {
  changes: Map<Subscriber, Deque<Change>> = Map(),  // Oldest first.
}

pub fn Backlog.new() -> Backlog { Backlog {} }

pub fn Backlog.add_change(edit self, subscriber: Subscriber, take change: Change) {
  @changes.get_or_insert(subscriber, Deque()).push_back(change)
}

pub fn Backlog.next_change(self, subscriber: Subscriber) -> read Change? {
  @changes.get(subscriber)?.first()
}

// The publisher has saved the subscriber's next change.
pub fn Backlog.remove_change(edit self, subscriber: Subscriber) {
  edit changes = @changes[subscriber]
  changes.pop_front()
  if changes.is_empty() { @changes.swap_remove(subscriber) }
}

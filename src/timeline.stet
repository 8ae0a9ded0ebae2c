// Puts a run's events into words, for --trace.
import ./events { Event, Message, Node }
import ./messages { Entry, Verdict }
import ./outbox { Update }
import ./scenario { Scenario }
import ./subscription { Change, Subscription }

pub fn line(scenario: Scenario, now: Duration, event: Event) -> Text {
  time = "{now.ms() / 1000}.{(now.ms() % 1000).zero_pad(3)}"
  about = if event.subscriber() is some(subscriber) { "subscriber {Int(subscriber)}" } else { "" }
  "{time.pad_start(8)}  {about.pad_end(14)}  {actor(scenario, event).pad_end(11)}  {action(event)}"
}

fn actor(scenario: Scenario, event: Event) -> Text {
  match event {
    :publisher_saved(_, :resolve(_)) => "clerk"
    :publisher_saved(subscriber, _) => node_text(:publisher(scenario.publisher_of(subscriber)))
    :house_saved(_, _) => node_text(:house)
    :sent(message) => node_text(message.sender(scenario))
    :lost(_) | :repeated(_) | :delayed(_, _) => "network"
    :received(message) | :missed(message) => node_text(message.receiver(scenario))
    :save_dropped(node, _) | :crashed(node, _) | :restarted(node) => node_text(node)
  }
}

fn action(event: Event) -> Text {
  match event {
    :publisher_saved(_, update) => update_text(update)
    :house_saved(request, account) => match account.verdict {
      :applied => "applies change {entry_text(request.entry)}: now {record_text(account.record)}"
      :rejected(reason) => "rejects change {entry_text(request.entry)}: {reason.description}"
    }
    :save_dropped(_, _) => "has that save DROPPED by its disk"
    :sent(message) => "sends {message_text(message)}"
    :lost(message) => "loses {message_text(message)}"
    :repeated(message) => "repeats {message_text(message)}"
    :delayed(message, delay) => "delays {message_text(message)} by {delay}"
    :received(message) => "gets {message_text(message)}"
    :missed(message) => "is down, and misses {message_text(message)}"
    :crashed(_, :before_acting) => "CRASHES before it can act"
    :crashed(:house, :after_saving) => "CRASHES after saving, before it can reply"
    :crashed(:publisher(_), :after_saving) => "CRASHES after saving, before it can send"
    :crashed(_, :after_sending) => "CRASHES after sending, before it can set a timer"
    :crashed(_, :after_acting) => "CRASHES"
    :restarted(_) => "restarts with what it saved"
  }
}

fn node_text(node: Node) -> Text {
  match node {
    :house => "house"
    :publisher(number) => "publisher {number}"
  }
}

fn update_text(update: Update) -> Text {
  match update {
    :add(entry) => "saves change {entry_text(entry)}"
    :acknowledge => "takes the applied change out of the outbox"
    :hold(_) => "holds the rejected change for a clerk"
    :resolve(:correct(change)) => "corrects the held change to ({change_text(change)})"
    :resolve(:withdraw) => "withdraws the held change"
    :cancel(number) => "cancels change #{number}"
  }
}

fn message_text(message: Message) -> Text {
  match message {
    :request(request) => "request {request.serial} (change #{request.entry.number})"
    :reply(reply) => "reply {reply.serial} ({verdict_text(reply.verdict)})"
  }
}

fn verdict_text(verdict: Verdict) -> Str {
  if verdict is :applied { "applied" } else { "rejected" }
}

pub fn entry_text(entry: Entry) -> Text { "#{entry.number} ({change_text(entry.change)})" }

pub fn change_text(change: Change) -> Text {
  match change {
    :start(address) => "start at \"{address}\""
    :suspend => "suspend"
    :move(address) => "move to \"{address}\""
  }
}

pub fn record_text(record: Subscription) -> Text {
  match record {
    :not_started => "not started"
    :active(address) => "active at \"{address}\""
    :suspended(address) => "suspended at \"{address}\""
  }
}

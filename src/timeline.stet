// Puts a run's events into words, for --trace.
import ./events { Event, Message }
import ./messages { Entry, Subscriber, Verdict }
import ./outbox { Update }
import ./scenario { Scenario }
import ./subscription { Change, Subscription }

pub fn line(scenario: Scenario, now: Duration, event: Event) -> Text {
  (actor, action) = match event {
    :publisher_saved(subscriber, update) => {
      actor = if update is :resolve(_) { "clerk" } else { publisher_name(scenario, subscriber) }
      (actor, update_text(update))
    }
    :house_saved(request, account) => (
      "house",
      match account.verdict {
        :applied => "applies {entry_text(request.entry)}: now {record_text(account.record)}"
        :rejected(reason) => "rejects {entry_text(request.entry)}: {reason.description}"
      },
    )
    :sent(message) => (sender_name(scenario, message), "sends {message_text(message)}")
    :lost(message) => ("network", "loses {message_text(message)}")
    :repeated(message) => ("network", "repeats {message_text(message)}")
    :delayed(message, takes) => ("network", "delays {message_text(message)} by {takes}")
    :received(message) => (receiver_name(scenario, message), "gets {message_text(message)}")
  }

  time = "{now.ms() / 1000}.{(now.ms() % 1000).zero_pad(3)}"
  about = "subscriber {Int(event.subscriber())}"
  "{time.pad_start(8)}  {about.pad_end(14)}  {actor.pad_end(11)}  {action}"
}

fn publisher_name(scenario: Scenario, subscriber: Subscriber) -> Text {
  "publisher {scenario.publisher_of(subscriber)}"
}

fn sender_name(scenario: Scenario, message: Message) -> Text {
  match message {
    :request(request) => publisher_name(scenario, request.subscriber)
    :reply(_) => "house"
  }
}

fn receiver_name(scenario: Scenario, message: Message) -> Text {
  match message {
    :request(_) => "house"
    :reply(reply) => publisher_name(scenario, reply.subscriber)
  }
}

fn update_text(update: Update) -> Text {
  match update {
    :add(entry) => "saves {entry_text(entry)}"
    :acknowledge => "takes the applied change out of the outbox"
    :hold(_) => "holds the rejected change for a clerk"
    :resolve(:correct(change)) => "corrects the held change to ({change_text(change)})"
    :resolve(:withdraw) => "withdraws the held change"
  }
}

fn message_text(message: Message) -> Text {
  match message {
    :request(request) => "request {request.serial} (change #{request.entry.number})"
    :reply(reply) => "reply {reply.serial} ({verdict_text(reply.verdict)})"
  }
}

fn verdict_text(verdict: Verdict) -> Str {
  if verdict is :applied { "applied" } else { "rejected" }
}

fn entry_text(entry: Entry) -> Text { "change #{entry.number} ({change_text(entry.change)})" }

fn change_text(change: Change) -> Text {
  match change {
    :start(address) => "start at \"{address}\""
    :suspend => "suspend"
    :move(address) => "move to \"{address}\""
  }
}

fn record_text(record: Subscription) -> Text {
  match record {
    :not_started => "not started"
    :active(address) => "active at \"{address}\""
    :suspended(address) => "suspended at \"{address}\""
  }
}

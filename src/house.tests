import ./messages { Entry, Serial, Subscriber }
import ./subscription { Change }

const ann = Subscriber(1)

fn request(serial: Serial, change: Change) -> Request {
  Request { subscriber: ann, serial, entry: Entry { number: 1, change } }
}

fn reply(serial: Serial, verdict: Verdict) -> Effect {
  :send(Reply { subscriber: ann, serial, verdict })
}

test "a valid change is saved, and only then acknowledged" {
  started = Account { record: :active("1 Elm St"), judged: 1 }
  expect receive(Account {}, request(1, :start("1 Elm St"))) == [:save(started), reply(1, :applied)]
}

test "a house that crashed before acknowledging a change acknowledges the repeat" {
  started = Account { record: :active("1 Elm St"), judged: 1 }
  expect receive(started, request(1, :start("1 Elm St"))) == [reply(1, :applied)]
}

test "a rejection is saved, and a repeat gets it again" {
  verdict = Verdict.rejected(:never_started)
  rejected = Account { judged: 1, verdict }
  expect receive(Account {}, request(1, :suspend)) == [:save(rejected), reply(1, verdict)]
  expect receive(rejected, request(1, :suspend)) == [reply(1, verdict)]
}

test "a request that's stale or ahead of its turn is ignored" {
  account = Account { record: :active("1 Elm St"), judged: 3 }
  expect receive(account, request(each(1, 2, 5, Int.max_value()), :suspend)).is_empty()
}

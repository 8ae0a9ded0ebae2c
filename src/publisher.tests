import ./messages { Verdict }

const ann = Subscriber(1)
const suspension = Entry { number: 1, change: :suspend }

// An outbox that was given a suspension, and then these updates.
fn outbox_after(updates: [Update]) -> Outbox {
  var outbox = Outbox()
  outbox.apply(:add(suspension))
  for update in updates { outbox.apply(update) }
  outbox
}

fn reply(serial: Serial, verdict: Verdict) -> Reply { Reply { subscriber: ann, serial, verdict } }

test "a change is saved before it's sent, and waits behind an earlier one" {
  expect on_change(ann, Outbox(), :suspend) == [:save(:add(suspension)), send_now(ann, 1)]
  expect on_change(ann, outbox_after([]), :suspend)
    == [:save(:add(Entry { number: 2, change: :suspend }))]
}

test "a request is resent at doubling intervals, up to 8 seconds" {
  var timer = Timer { subscriber: ann, serial: 1, wait: 0s }
  for wait in [250ms, 500ms, 1s, 2s, 4s, 8s, 8s] {
    effects = on_timer(outbox_after([]), timer)
    timer.wait = wait
    expect effects
      == [:send(Request { subscriber: ann, serial: 1, entry: suspension }), :set_timer(timer)]
  }
}

test "resending stops at either verdict" {
  outbox = outbox_after([each(Update.acknowledge, Update.hold(:never_started))])
  expect on_timer(outbox, Timer { subscriber: ann, serial: 1, wait: 1s }).is_empty()
  expect on_restart(ann, outbox).is_empty()
}

test "a verdict is saved" {
  expect on_reply(outbox_after([]), reply(1, :applied)) == [:save(:acknowledge)]
  expect on_reply(outbox_after([]), reply(1, :rejected(:never_started)))
    == [:save(:hold(:never_started))]
}

test "the next change, or a correction, is sent at once" {
  next = Update.add(Entry { number: 2, change: :suspend })
  expect on_reply(outbox_after([next]), reply(1, :applied))
    == [:save(:acknowledge), send_now(ann, 2)]

  hold = Update.hold(:never_started)
  (outbox, resolution) = each(
    (outbox_after([hold, next]), Resolution.withdraw),
    (outbox_after([hold]), Resolution.correct(:start("1 Elm St"))),
  )
  expect on_decision(ann, outbox, Decision { serial: 1, resolution })
    == [:save(:resolve(resolution)), send_now(ann, 2)]
}

test "a repeated acknowledgment doesn't settle the next change" {
  outbox = outbox_after([:add(Entry { number: 2, change: :suspend }), :acknowledge])
  expect on_reply(outbox, reply(1, :applied)).is_empty()
}

test "a late rejection doesn't hold up the correction" {
  outbox = outbox_after([:hold(:never_started), :resolve(:correct(:start("1 Elm St")))])
  expect on_reply(outbox, reply(1, :rejected(:never_started))).is_empty()
}

test "a clerk's decision counts only for the rejected request that it names" {
  withdrawal = Decision { serial: 1, resolution: :withdraw }
  held = outbox_after([:hold(:never_started)])
  expect on_decision(ann, held, withdrawal) == [:save(:resolve(:withdraw))]
  expect on_decision(ann, outbox_after([]), withdrawal).is_empty()

  held_again =
    outbox_after([:hold(:never_started), :resolve(:correct(:move(""))), :hold(:blank_address)])
  expect on_decision(ann, held_again, withdrawal).is_empty()
}

test "a restart resends what has no verdict" {
  expect on_restart(ann, outbox_after([])) == [send_now(ann, 1)]
}

test "a cancel counts only for a change that's waiting behind a held one" {
  (next, hold) = (Update.add(Entry { number: 2, change: :suspend }), Update.hold(:never_started))
  expect on_cancel(outbox_after([next, hold]), 2) == [:save(:cancel(2))]
  expect on_cancel(outbox_after([next, hold]), each(1, 3)).is_empty()
  expect on_cancel(outbox_after([next]), each(1, 2)).is_empty()
  expect on_cancel(outbox_after([next, hold, :cancel(2)]), 2).is_empty()
}

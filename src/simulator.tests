fn events_of(scenario: Scenario, seed: Int) -> List<(Duration, Event)> {
  var events = List<(Duration, Event)>()
  _ = run(scenario, seed, (at, event) => events.push((at, event)))
  events
}

fn outboxes_after(scenario: Scenario, seed: Int) -> List<Outbox> {
  run(scenario, seed, (_, _) => {}).outboxes.values().flat_map(outboxes => outboxes.values())
}

test "the same seed gives the same run, and another seed gives another" {
  expect events_of(Scenario {}, 1) == events_of(Scenario {}, 1)
  expect events_of(Scenario {}, 1) != events_of(Scenario {}, 2)
}

test "with no mistakes, the house applies as many changes as were made" {
  verdicts = events_of(Scenario { mistakes: 0 }, each(0..10))
    .filter_map(((_, event)) => if event is :house_saved(_, account) {
      account.verdict
    } else {
      none
    })

  expect verdicts.size == 200 and verdicts.all(verdict => verdict is :applied)
}

test "with clerks, every outbox empties" {
  expect outboxes_after(Scenario { mistakes: 50 }, each(0..10))
    .all(outbox => outbox.queue.is_empty())
}

test "with no clerk, the held outboxes fill up, and all the others empty" {
  outboxes = outboxes_after(Scenario { no_clerk: true }, each(0..10))
  expect outboxes.any(outbox => outbox.queue.size > 1)
  expect outboxes.any(outbox => outbox.queue.is_empty())
  expect outboxes.all(outbox => outbox.queue.is_empty() == (outbox.hold is none))
}

test "a subscriber's outbox is on one publisher's disk" {
  disks = run(Scenario { publishers: 2, subscribers: 5 }, 1, (_, _) => {})
  expect disks.outboxes[1].keys().map(subscriber => Int(subscriber)).sorted() == [1, 3, 5]
  expect disks.outboxes[2].keys().map(subscriber => Int(subscriber)).sorted() == [2, 4]
}

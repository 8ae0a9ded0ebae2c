fn events_of(scenario: Scenario, seed: Int, script: Script? = none) -> List<(Duration, Event)> {
  var events = List<(Duration, Event)>()
  _ = run(scenario, seed, (at, event) => events.push((at, event)), script)
  events
}

fn outboxes_after(scenario: Scenario, seed: Int) -> List<Outbox> {
  run(scenario, seed, (_, _) => {}).disks.outboxes.values().flat_map(outboxes => outboxes.values())
}

fn Simulator.run_to_end(edit self) -> List<(Duration, Event)> {
  var events = List<(Duration, Event)>()
  while @agenda.next() is some(happening) {
    @handle(happening)
    for event in @events { events.push((@agenda.now, event)) }
    @events.clear()
  }

  events
}

test "the same seed gives the same run, and another seed gives another" {
  expect events_of(Scenario {}, 1) == events_of(Scenario {}, 1)
  expect events_of(Scenario {}, 1) != events_of(Scenario {}, 2)
}

test "with no mistakes, the house applies as many changes as were made" {
  verdicts = events_of(Scenario { mistakes: 0 }, each(0..10))
    .filter_map(((_, event)) => if event is :house_saved(_, account) {
      account.verdict
    } else {
      none
    })

  expect verdicts.size == 200 and verdicts.all(verdict => verdict is :applied)
}

test "with clerks, every outbox empties" {
  expect outboxes_after(Scenario { mistakes: 50 }, each(0..10))
    .all(outbox => outbox.queue.is_empty())
}

test "with no clerk, the held outboxes fill up, and all the others empty" {
  outboxes = outboxes_after(Scenario { no_clerk: true }, each(0..10))
  expect outboxes.any(outbox => outbox.queue.size > 1)
  expect outboxes.any(outbox => outbox.queue.is_empty())
  expect outboxes.all(outbox => outbox.queue.is_empty() == (outbox.hold is none))
}

test "a subscriber's outbox is on one publisher's disk" {
  disks = run(Scenario { publishers: 2, subscribers: 5 }, 1, (_, _) => {}).disks
  expect disks.outboxes[1].keys().map(subscriber => Int(subscriber)).sorted() == [1, 3, 5]
  expect disks.outboxes[2].keys().map(subscriber => Int(subscriber)).sorted() == [2, 4]
}

// This needs no notion of how long is too long. Any wait at all would change the run.
test "other people's holds leave a run the same, event for event" (seed: Int) {
  scenario = Scenario {
    changes: 40,
    subscribers: 5,
    duration: 30s,
    mistakes: each(0, 30),
    loss: each(0, 40),
  }

  // Each publisher gets a stranger whose first change is held, with many more behind it.
  var simulator = Simulator {
    scenario: Scenario { duration: 0s, no_clerk: true },
    rng: random.new(1),
  }

  strangers = [Subscriber(6), Subscriber(7), Subscriber(8)]
  for stranger in strangers {
    for _ in 0..50 {
      effects = publisher.on_change(stranger, simulator.outbox(stranger), :suspend)
      simulator.run_publisher(stranger, effects)
    }
  }

  _ = simulator.run_to_end()
  for stranger in strangers { expect simulator.outbox(stranger).hold == :never_started }

  // Only the clock and the dice start again, so the nodes keep whatever they know of the holds.
  simulator.scenario = scenario
  simulator.rng = random.new(seed)
  simulator.agenda = Agenda()
  simulator.plan()
  expect simulator.run_to_end() == events_of(scenario, seed)
}

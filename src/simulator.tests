fn events_of(scenario: Scenario, seed: Int) -> List<(Duration, Event)> {
  var events = List<(Duration, Event)>()
  _ = run(scenario, seed, (at, event) => events.push((at, event)))
  events
}

fn outboxes_after(scenario: Scenario, seed: Int) -> List<Outbox> {
  run(scenario, seed, (_, _) => {}).disks.outboxes.values().flat_map(outboxes => outboxes.values())
}

test "the same seed gives the same run, and another seed gives another" {
  expect events_of(Scenario {}, 1) == events_of(Scenario {}, 1)
  expect events_of(Scenario {}, 1) != events_of(Scenario {}, 2)
}

test "with no mistakes, the house applies as many changes as were made" {
  verdicts = events_of(Scenario { mistakes: 0 }, each(0..10))
    .filter_map(((_, event)) => if event is :house_saved(_, account) {
      account.verdict
    } else {
      none
    })

  expect verdicts.size == 200 and verdicts.all(verdict => verdict is :applied)
}

test "with clerks, every outbox empties" {
  expect outboxes_after(Scenario { mistakes: 50 }, each(0..10))
    .all(outbox => outbox.queue.is_empty())
}

test "with no clerk, the held outboxes fill up, and all the others empty" {
  outboxes = outboxes_after(Scenario { no_clerk: true }, each(0..10))
  expect outboxes.any(outbox => outbox.queue.size > 1)
  expect outboxes.any(outbox => outbox.queue.is_empty())
  expect outboxes.all(outbox => outbox.queue.is_empty() == (outbox.hold is none))
}

test "a subscriber's outbox is on one publisher's disk" {
  disks = run(Scenario { publishers: 2, subscribers: 5 }, 1, (_, _) => {}).disks
  expect disks.outboxes[1].keys().map(subscriber => Int(subscriber)).sorted() == [1, 3, 5]
  expect disks.outboxes[2].keys().map(subscriber => Int(subscriber)).sorted() == [2, 4]
}

test "copies of a rejected request, and of its rejection, arrive after the clerk has acted" {
  var serials = Map<Subscriber, Int>()  // Of each subscriber's latest rejected request.
  var resolved = Set<(Subscriber, Int)>(), late_requests = 0, late_replies = 0
  for (_, event) in events_of(Scenario { mistakes: 30, repeats: 50, delays: 50 }, 1) {
    match event {
      :house_saved(request, account) if account.verdict is :rejected(_) => {
        serials[request.subscriber] = request.serial
      }
      :publisher_saved(subscriber, :resolve(_)) => resolved.add((subscriber, serials[subscriber]))
      :received(:request(late)) if resolved.has((late.subscriber, late.serial)) =>
        late_requests += 1
      :received(:reply(late)) if resolved.has((late.subscriber, late.serial)) => late_replies += 1
      else => {}
    }
  }

  expect late_requests > 0 and late_replies > 0
}

test "each copy of a message arrives 5 to 50 ms after it's sent, plus the delay that was reported" (
  seed: Int,
  max_delay_ms: u16,
) {
  scenario = Scenario { changes: 30, repeats: 50, delays: 50, max_delay: Int(max_delay_ms) * 1ms }

  // For each copy, when it was sent plus its delay, and when it arrived.
  var departures = Map<Message, List<Duration>>(), arrivals = Map<Message, List<Duration>>()
  for (now, event) in events_of(scenario, seed) {
    match event {
      :sent(message) | :repeated(message) => departures.get_or_insert(message, []).push(now)
      :lost(message) => _ = departures[message].pop()
      :delayed(message, delay) => {
        expect 0s <= delay <= scenario.max_delay
        at = departures[message].find(now) else panic("a copy was just sent")
        departures[message][at] += delay
      }
      :received(message) | :missed(message) => arrivals.get_or_insert(message, []).push(now)
      else => {}
    }
  }

  for message, times in departures {
    arrived = arrivals.get_or_insert(message, [])
    expect arrived.size == times.size
    for at, departed in times.sorted() { expect 5ms <= arrived[at] - departed <= 50ms }
  }
}

test "nodes crash at every point of a step" {
  events = events_of(Scenario { crashes: 200 }, 1).map(((_, event)) => event)
  for point in CrashPoint.all {
    expect events.has(:crashed(:publisher(1), point))

    // The house does nothing after it sends, so for it that point is `after_acting`.
    expect events.has(:crashed(:house, point)) == (point is not :after_sending)
  }
}

test "a node does nothing between its crash and its restart" {
  scenario = Scenario { crashes: 200 }
  var down = Set<Node>()
  for (_, event) in events_of(scenario, each(0..5)) {
    match event {
      :crashed(node, _) => {
        expect not down.has(node)
        down.add(node)
      }
      :restarted(node) => down.swap_remove(node)
      :publisher_saved(subscriber, _) =>
        expect not down.has(:publisher(scenario.publisher_of(subscriber)))
      :house_saved(_, _) => expect not down.has(:house)
      :sent(message) => expect not down.has(message.sender(scenario))
      :received(message) => expect not down.has(message.receiver(scenario))
      :missed(message) => expect down.has(message.receiver(scenario))
      :save_dropped(_, _) | :lost(_) | :repeated(_) | :delayed(_, _) => {}
    }
  }

  expect down.is_empty()
}

test "a timer from before a crash doesn't fire after the restart" {
  ann = Subscriber(1)
  var simulator = Simulator { scenario: Scenario { loss: 100 }, rng: random.new(1) }
  simulator.handle(:call(ann))
  timer = simulator.agenda.next() else panic("the call set a timer")
  simulator.crash(:publisher(1), :after_acting)
  simulator.restart(:publisher(1))
  simulator.events.clear()
  simulator.handle(timer)
  expect timer is :timer(_, _) and simulator.events.is_empty()
}

test "a change that's made just as a clerk empties the outbox is sent once" {
  ann = Subscriber(1)
  scenario = Scenario { duration: 0s, mistakes: 0, no_clerk: true }
  var simulator = Simulator { scenario, rng: random.new(1) }
  simulator.run_publisher(ann, publisher.on_change(ann, simulator.outbox(ann), :suspend))
  _ = simulator.run_to_end()

  simulator.handle(:clerk_visit(ann))
  expect simulator.outbox(ann).queue.is_empty()
  simulator.handle(:call(ann))
  expect simulator.run_to_end().count(((_, event)) => event is :sent(:request(_))) == 1
}

test "a run ends even if a publisher would resend for ever" {
  // The house forgets a request that it acknowledged, and so ignores the next one.
  outboxes = outboxes_after(Scenario { dropped_saves: 20, loss: 0 }, 1)
  expect outboxes.any(outbox => outbox.awaits(outbox.serial))
}

test "however many crashes are planned, a node has at most one after the duration" {
  scenario = Scenario { crashes: 10_000 }
  late = events_of(scenario, 1)
    .filter(((at, event)) => at > scenario.duration and event is :crashed(_, _))
  expect late.size <= scenario.publishers + 1
}

fn Simulator.run_to_end(edit self) -> List<(Duration, Event)> {
  var events = List<(Duration, Event)>()
  while @agenda.next() is some(happening) {
    @handle(happening)
    for event in @events { events.push((@agenda.now, event)) }
    @events.clear()
  }

  events
}

// This needs no notion of how long is too long. Any wait at all would change the run.
test "other people's holds leave a run the same, event for event" (seed: Int) {
  scenario = Scenario {
    changes: 40,
    subscribers: 5,
    duration: 30s,
    mistakes: each(0, 30),
    loss: each(0, 40),
  }

  // Each publisher gets a stranger whose first change is held, with many more behind it.
  var simulator = Simulator {
    scenario: Scenario { duration: 0s, no_clerk: true },
    rng: random.new(1),
  }

  strangers = [Subscriber(6), Subscriber(7), Subscriber(8)]
  for stranger in strangers {
    for _ in 0..50 {
      effects = publisher.on_change(stranger, simulator.outbox(stranger), :suspend)
      simulator.run_publisher(stranger, effects)
    }
  }

  _ = simulator.run_to_end()
  for stranger in strangers { expect simulator.outbox(stranger).hold == :never_started }

  // Only the clock and the dice start again, so the nodes keep whatever they know of the holds.
  simulator.scenario = scenario
  simulator.rng = random.new(seed)
  simulator.agenda = Agenda()
  simulator.plan()
  expect simulator.run_to_end() == events_of(scenario, seed)
}

// With no drawn faults.
fn scripted_events(text: Str, seed: Int) -> List<(Duration, Event)> {
  scenario = Scenario { duration: 0s, crashes: 0 }
  var events = List<(Duration, Event)>()
  _ = run(scenario, seed, (at, event) => events.push((at, event)), script.parse(text, 3))
  events
}

test "outages that overlap or touch keep a node down until the last one ends" {
  text = "1m down house 10m\n2m down house 1m\n5m down house 15m\n20m down house 1m"
  expect scripted_events(text, each(0..5))
    == [(1m, :crashed(:house, :after_acting)), (21m, :restarted(:house))]
}

test "a decision is carried out as soon as it's due, its change is held and the publisher is up" {
  (rest, expected) = each(
    ("0s clerk 1 #1 withdraw", none),
    ("1h clerk 1 #1 withdraw", some(1h)),
    ("1h clerk 1 #1 withdraw\n1h down publisher 1 1h", some(1h)),
    ("1h down publisher 1 1h\n1h clerk 1 #1 withdraw", some(2h)),
  )
  saves = scripted_events("0s 1 suspend\n{rest}", each(0..5))
    .filter(((_, event)) => event is :publisher_saved(_, _))
  [_, (held_at, :publisher_saved(_, :hold(_))), (at, withdrawal)] = saves else panic("three saves")
  expect withdrawal is :publisher_saved(_, :resolve(:withdraw)) and at == (expected else held_at)
}

test "those who find the publisher down call again when it restarts, in the same order" {
  text = "0s down publisher 1 3d\n2s 1 suspend\n1s 4 suspend\n3d 7 suspend\n5s 2 suspend"
  calls = scripted_events(text, each(0..5)).filter_map(((at, event)) => {
    if event is :publisher_saved(subscriber, :add(_)) { (at, Int(subscriber)) } else { none }
  })

  expect calls == [(5s, 2), (72h, 4), (72h, 1), (72h, 7)]
}

test "a cancel is carried out as soon as it's due, its change is behind a hold and the publisher is up" {
  (rest, expected) = each(
    ("0s 1 cancel #2", none),
    ("0s down house 2h\n1h 1 cancel #2", none),
    ("1h 1 cancel #2", some(1h)),
    ("1h 1 cancel #2\n1h down publisher 1 1h", some(1h)),
    ("1h down publisher 1 1h\n1h 1 cancel #2", some(2h)),
  )
  saves = scripted_events("0s 1 suspend\n0s 1 suspend\n{rest}", each(0..5))
    .filter(((_, event)) => event is :publisher_saved(_, _))
  [_, _, (held_at, :publisher_saved(_, :hold(_))), (at, cancel)] = saves else panic("four saves")
  expect cancel is :publisher_saved(_, :cancel(2)) and at == (expected else held_at)
}

test "whichever node is down meanwhile, a cancel is used just if it comes before the clerk's decision" {
  (cancel, decision) = ("1 cancel #2", "clerk 1 #1 withdraw")
  (rest, is_used) = each(
    ("1h {cancel}\n2h {decision}", true),
    ("1h {cancel}\n1h {decision}", true),
    ("1h {decision}\n1h {cancel}", false),
    ("2h {cancel}\n1h {decision}", false),
    ("2h {cancel}\n0s {decision}", false),
  )
  outage = each("", "0s down house 3h", "0s down publisher 1 3h", "1m down publisher 1 3h")

  // In the last outage, the first change is held before the second can be made.
  text = "{outage}\n0s 1 suspend\n3m 1 start 1 Oak St\n{rest}"
  events = scripted_events(text, each(0..3)).map(((_, event)) => event)
  expect events.has(:publisher_saved(Subscriber(1), :cancel(2))) == is_used
  expect events.has(:publisher_saved(Subscriber(1), :resolve(:withdraw)))
  expect events.any(event => event is :house_saved(_, Account { verdict: :applied, .. })) != is_used
}

test "each copy of a message arrives 5 to 50 ms after it's sent, plus the delay that was reported" (
  seed: Int,
  max_delay_ms: u16,
) {
  scenario = Scenario { changes: 30, repeats: 50, delays: 50, max_delay: Int(max_delay_ms) * 1ms }

  // For each copy, when it was sent plus its delay, and when it arrived.
  var departures = Map<Message, List<Duration>>(), arrivals = Map<Message, List<Duration>>()
  for (now, event) in events_of(scenario, seed) {
    match event {
      :sent(message) | :repeated(message) => departures.get_or_insert(message, []).push(now)
      :lost(message) => _ = departures[message].pop()
      :delayed(message, delay) => {
        expect 0s <= delay <= scenario.max_delay
        at = departures[message].find(now) else panic("a copy was just sent")
        departures[message][at] += delay
      }
      :received(message) | :missed(message) => arrivals.get_or_insert(message, []).push(now)
      else => {}
    }
  }

  for message, times in departures {
    arrived = arrivals.get_or_insert(message, [])
    expect arrived.size == times.size
    for at, departed in times.sorted() { expect 5ms <= arrived[at] - departed <= 50ms }
  }
}

test "copies of a rejected request, and of its rejection, arrive after the clerk has acted" {
  var serials = Map<Subscriber, Int>()  // Of each subscriber's latest rejected request.
  var resolved = Set<(Subscriber, Int)>(), late_requests = 0, late_replies = 0
  for (_, event) in events_of(Scenario { mistakes: 30, repeats: 50, delays: 50 }, 1) {
    match event {
      :house_saved(request, account) if account.verdict is :rejected(_) => {
        serials[request.subscriber] = request.serial
      }
      :publisher_saved(subscriber, :resolve(_)) => resolved.add((subscriber, serials[subscriber]))
      :received(:request(late)) if resolved.has((late.subscriber, late.serial)) =>
        late_requests += 1
      :received(:reply(late)) if resolved.has((late.subscriber, late.serial)) => late_replies += 1
      else => {}
    }
  }

  expect late_requests > 0 and late_replies > 0
}

test "a change that's made just as a clerk empties the outbox is sent once" {
  ann = Subscriber(1)
  scenario = Scenario { duration: 0s, mistakes: 0, no_clerk: true }
  var simulator = Simulator { scenario, rng: random.new(1) }
  simulator.run_publisher(ann, publisher.on_change(ann, simulator.outbox(ann), :suspend))
  _ = simulator.run_to_end()

  simulator.handle(:clerk_visit(ann))
  expect simulator.outbox(ann).queue.is_empty()
  simulator.handle(:call(ann))
  expect simulator.run_to_end().count(((_, event)) => event is :sent(:request(_))) == 1
}

test "a run ends even if a publisher would resend for ever" {
  // The house forgets a request that it acknowledged, and so ignores the next one.
  outboxes = outboxes_after(Scenario { dropped_saves: 20, loss: 0 }, 1)
  expect outboxes.any(outbox => outbox.awaits(outbox.serial))
}

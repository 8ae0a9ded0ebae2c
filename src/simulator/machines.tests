test "nodes crash at every point of a step" {
  events = events_of(Scenario { crashes: 200 }, 1).map(((_, event)) => event)
  for point in CrashPoint.all {
    expect events.has(:crashed(:publisher(1), point))

    // The house does nothing after it sends, so for it that point is `after_acting`.
    expect events.has(:crashed(:house, point)) == (point is not :after_sending)
  }
}

test "a node does nothing between its crash and its restart" {
  scenario = Scenario { crashes: 200 }
  var down = Set<Node>()
  for (_, event) in events_of(scenario, each(0..5)) {
    match event {
      :crashed(node, _) => {
        expect not down.has(node)
        down.add(node)
      }
      :restarted(node) => down.swap_remove(node)
      :publisher_saved(subscriber, _) =>
        expect not down.has(:publisher(scenario.publisher_of(subscriber)))
      :house_saved(_, _) => expect not down.has(:house)
      :sent(message) => expect not down.has(message.sender(scenario))
      :received(message) => expect not down.has(message.receiver(scenario))
      :missed(message) => expect down.has(message.receiver(scenario))
      :save_dropped(_, _) | :lost(_) | :repeated(_) | :delayed(_, _) => {}
    }
  }

  expect down.is_empty()
}

test "a timer from before a crash doesn't fire after the restart" {
  ann = Subscriber(1)
  var simulator = Simulator { scenario: Scenario { loss: 100 }, rng: random.new(1) }
  simulator.handle(:call(ann))
  timer = simulator.agenda.next() else panic("the call set a timer")
  simulator.crash(:publisher(1), :after_acting)
  simulator.restart(:publisher(1))
  simulator.events.clear()
  simulator.handle(timer)
  expect timer is :timer(_, _) and simulator.events.is_empty()
}

test "however many crashes are planned, a node has at most one after the duration" {
  scenario = Scenario { crashes: 10_000 }
  late = events_of(scenario, 1)
    .filter(((at, event)) => at > scenario.duration and event is :crashed(_, _))
  expect late.size <= scenario.publishers + 1
}

// What people do in a run that's drawn at random.
part of simulator

// The longest that a subscriber or a clerk waits to try again, after a publisher has let them down.
const longest_retry = 5s

fn Simulator.plan_drawn_calls(edit self) {
  for _ in 0..@scenario.changes {
    subscriber = Subscriber(@rng.below(@scenario.subscribers) + 1)
    @add_within(@scenario.duration, :call(subscriber))
  }
}

fn Simulator.make_drawn_change(edit self, subscriber: Subscriber) {
  believed = @beliefs.get(subscriber) else Subscription.not_started
  change = if @rng.below(100) < @scenario.mistakes {
    people.mistaken_change(believed, edit @rng)
  } else {
    people.sensible_change(believed, edit @rng)
  }

  if not @run_publisher(subscriber, publisher.on_change(subscriber, @outbox(subscriber), change)) {
    @add_within(longest_retry, :call(subscriber))
  } else if judge(believed, change) is :valid(record) {
    @beliefs[subscriber] = record
  }
}

fn Simulator.make_drawn_decision(edit self, subscriber: Subscriber, held: Change, reason: Reason) {
  if not @resolve(subscriber, people.clerks_resolution(held, reason, edit @rng)) {
    @add_within(longest_retry, :clerk_visit(subscriber))
  }
}

// What people do in a run that's drawn at random.
part of simulator

// The longest that a subscriber or a clerk waits to try again, after a publisher has let them down.
const longest_retry = 5s

fn Simulator.make_drawn_change(edit self, subscriber: Subscriber) {
  believed = @beliefs.get(subscriber) else Subscription.not_started
  change = if @rng.below(100) < @scenario.mistakes {
    people.mistaken_change(believed, edit @rng)
  } else {
    people.sensible_change(believed, edit @rng)
  }

  if not @run_publisher(subscriber, publisher.on_change(subscriber, @outbox(subscriber), change)) {
    @add_within(longest_retry, :call(subscriber))
  } else if judge(believed, change) is :valid(record) {
    @beliefs[subscriber] = record
  }
}

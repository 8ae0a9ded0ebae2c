// Subscribers' calls and clerks' visits. Only this part asks whether the people are drawn or
// scripted, and whether there's a clerk.
//
// A clerk comes when a change is held, when a script's decision comes due, and when a cancel is out
// of the way. One who's turned away by a publisher that's down comes again.
part of simulator

// A subscriber calls their publisher to make a change.
fn Simulator.take_call(edit self, subscriber: Subscriber) {
  claim takes_call(old self, self, subscriber)
  claim keeps_scripts_order(old self, self, subscriber)
  claim spares_others(old @disks, @disks, subscriber)

  @disks.enroll(@scenario.publisher_of(subscriber), subscriber)
  if @is_scripted { @make_scripted_change(subscriber) } else { @make_drawn_change(subscriber) }
}

// Both the clerk and any cancel that's due have been waiting for a hold.
fn Simulator.announce_hold(edit self, subscriber: Subscriber) {
  @call_to_cancel(subscriber)
  @send_for_clerk(subscriber)
}

// A drawn clerk takes a while. A script's comes at once, since its lines have times of their own.
fn Simulator.send_for_clerk(edit self, subscriber: Subscriber) {
  if @scenario.no_clerk { return }
  if @is_scripted {
    @agenda.add(0s, :clerk_visit(subscriber))
  } else {
    @add_within(@scenario.clerk_time, :clerk_visit(subscriber))
  }
}

// The visit is made on the spot, so that it comes before the script's next line, even one with the
// same time. With no clerk the decision never waits, so no cancel has to wait behind it.
fn Simulator.hand_to_clerk(
  edit self,
  subscriber: Subscriber,
  change_number: Int,
  take decision: ScriptedDecision,
) {
  if @scenario.no_clerk {
    @backlog.leave_unused(subscriber, :decision, decision.line_number)
    return
  }

  @backlog.add_decision(subscriber, change_number, decision)
  @visit(subscriber)
}

// A clerk comes to the publisher to look at a held change.
fn Simulator.visit(edit self, subscriber: Subscriber) {
  claim releases_hold(old self, self, subscriber)
  claim uses_one_decision(old self, self, subscriber)
  claim spares_others(old @disks, @disks, subscriber)

  outbox = @outbox(subscriber)
  reason = outbox.hold else return
  held = copy outbox.queue[0]
  if @is_scripted {
    @use_scripted_decision(subscriber, held.number)
  } else {
    @make_drawn_decision(subscriber, held.change, reason)
  }
}

// Returns whether the publisher saved the clerk's decision.
fn Simulator.resolve(edit self, subscriber: Subscriber, take resolution: Resolution) -> Bool {
  decision = Decision { serial: @outbox(subscriber).serial, resolution }
  @run_publisher(subscriber, publisher.on_decision(subscriber, @outbox(subscriber), decision))
}

// What the simulator's claims mean by a node doing its part. Nothing here looks at any other
// subscriber, so nobody else's hold can be an excuse.
part of simulator

// The node is up, isn't about to crash, and has an honest disk.
spec fn Simulator.is_working(self, node: Node) -> Bool {
  machine = @machines.get(node) else Machine {}
  machine.is_up and not machine.is_crash_due and @scenario.dropped_saves == 0
}

spec fn takes_call(before: Simulator, after: Simulator, subscriber: Subscriber) -> Bool {
  if not before.is_working(before.node_of(subscriber)) { return true }
  after.outbox(subscriber).queue.size == before.outbox(subscriber).queue.size + 1
}

spec fn releases_hold(before: Simulator, after: Simulator, subscriber: Subscriber) -> Bool {
  if not before.is_working(before.node_of(subscriber)) { return true }
  after.outbox(subscriber).hold is none
}

// A timer sends the change that it was set for, unless a crash or the end of the run has voided it.
spec fn resends(before: Simulator, after: Simulator, timer: Timer, crashes_so_far: Int) -> Bool {
  node = before.node_of(timer.subscriber)
  outbox = before.outbox(timer.subscriber)
  has_given_up = before.agenda.now > max(before.scenario.duration, before.last_progress) + patience
    and before.agenda.now > (before.machines.get(:house)?.outage_end else 0s) + patience
  is_void = has_given_up or crashes_so_far != (before.machines.get(node)?.crashes_so_far else 0)
  if not before.is_working(node) or is_void or not outbox.awaits(timer.serial) { return true }
  any event in after.events {
    event is :sent(:request(request))
      and request.subscriber == timer.subscriber
      and publisher.carries(request, outbox)
  }
}

// The next request is judged against its own subscriber's record. It gets a reply, as does a
// repeat.
spec fn answers_request(before: Simulator, after: Simulator, request: Request) -> Bool {
  had = before.disks.account(request.subscriber)
  account = after.disks.account(request.subscriber)
  is_next = request.serial == had.judged + 1
  if not before.is_working(:house) or not (is_next or request.serial == had.judged) { return true }
  account.judged == request.serial
    and (if is_next { house.follows(had.record, request, account) } else { account == had })
    and any event in after.events {
      event is :sent(:reply(reply)) and house.answers(reply, request, account.verdict)
    }
}

spec fn takes_verdict(before: Simulator, after: Simulator, reply: Reply) -> Bool {
  had = before.outbox(reply.subscriber)
  if not before.is_working(before.node_of(reply.subscriber)) { return true }
  if not had.awaits(reply.serial) { return true }
  match reply.verdict {
    :applied => is_updated(had, :acknowledge, after.outbox(reply.subscriber))
    :rejected(reason) => is_updated(had, :hold(reason), after.outbox(reply.subscriber))
  }
}

// The first `done` of a publisher's effects have been carried out. Timers are left out, since no
// claim follows them through the agenda.
spec fn has_carried_out(
  before: Simulator,
  after: Simulator,
  subscriber: Subscriber,
  effects: [publisher.Effect],
  done: Int,
) -> Bool {
  if not before.is_working(before.node_of(subscriber)) { return true }
  if done == 0 { return identical(after.disks, before.disks) }
  match effects {
    [:save(update)] | [:save(update), :set_timer(_)] => {
      is_updated(before.outbox(subscriber), update, after.outbox(subscriber))
    }
    [:send(request), :set_timer(_)] => after.events.has(:sent(:request(request)))
    else => true
  }
}

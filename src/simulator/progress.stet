// What the simulator's claims mean by a node doing its part. Nothing here looks at any other
// subscriber, so nobody else's hold can be an excuse.
part of simulator

// The node is up, isn't about to crash, and has an honest disk.
spec fn Simulator.is_working(self, node: Node) -> Bool {
  machine = @machines.get(node) else Machine {}
  machine.is_up and not machine.is_crash_due and @scenario.dropped_saves == 0
}

spec fn takes_call(before: Simulator, after: Simulator, subscriber: Subscriber) -> Bool {
  if not before.is_working(before.node_of(subscriber)) { return true }
  after.outbox(subscriber).queue.size == before.outbox(subscriber).queue.size + 1
}

// A change is held, and a cancel is due that comes before any decision that's due for that change.
spec fn Simulator.has_cancel_first(self, subscriber: Subscriber) -> Bool {
  outbox = @outbox(subscriber)
  cancels = @backlog.cancels_of(subscriber)
  if outbox.hold is none or cancels.size == 0 { return false }
  decisions = @backlog.decisions_on(subscriber, outbox.queue[0].number)
  decisions.size == 0
    or cancels[0].at < decisions[0].at
    or (cancels[0].at == decisions[0].at and cancels[0].line_number < decisions[0].line_number)
}

// The oldest cancel that's due is carried out if its change is behind a hold, unless a clerk has an
// earlier decision to carry out first.
spec fn carries_out_cancel(before: Simulator, after: Simulator, subscriber: Subscriber) -> Bool {
  had = before.outbox(subscriber)
  due = before.backlog.cancels_of(subscriber)
  if not before.is_working(before.node_of(subscriber)) or due.size == 0 { return true }
  if not (before.scenario.no_clerk or before.has_cancel_first(subscriber)) { return true }
  had.place_behind_hold(due[0].change_number) is none
    or is_updated(had, :cancel(due[0].change_number), after.outbox(subscriber))
}

// With an honest disk, a cancel's call takes out just the change that the oldest due cancel names,
// and uses up that cancel. Or it takes out nothing, and keeps a cancel whose change is behind a
// hold.
spec fn uses_one_cancel(before: Simulator, after: Simulator, subscriber: Subscriber) -> Bool {
  if before.scenario.dropped_saves > 0 { return true }
  (had, has) = (before.outbox(subscriber), after.outbox(subscriber))
  (due, left) = (before.backlog.cancels_of(subscriber), after.backlog.cancels_of(subscriber))
  if identical(has, had) and left == due { return true }
  due.size > 0
    and left == due[1..]
    and (before.scenario.no_clerk or before.has_cancel_first(subscriber))
    and if had.place_behind_hold(due[0].change_number) is none {
      identical(has, had) and had.hold is not none and due[0].change_number <= had.made
    } else {
      is_updated(had, :cancel(due[0].change_number), has)
    }
}

spec fn releases_hold(before: Simulator, after: Simulator, subscriber: Subscriber) -> Bool {
  if not before.is_working(before.node_of(subscriber)) { return true }
  had = before.outbox(subscriber)
  is_undecided = before.is_scripted
    and had.hold is not none
    and before.backlog.decisions_on(subscriber, had.queue[0].number).size == 0
  if before.is_scripted and before.has_cancel_first(subscriber) { return true }
  is_undecided or after.outbox(subscriber).hold is none
}

// With an honest disk, a script's call does nothing, or moves the oldest change that's due from the
// backlog to the outbox. A crash can't leave it in both, or in neither.
spec fn keeps_scripts_order(before: Simulator, after: Simulator, subscriber: Subscriber) -> Bool {
  if not before.is_scripted or before.scenario.dropped_saves > 0 { return true }
  (had, has) = (before.outbox(subscriber), after.outbox(subscriber))
  (due, left) = (before.backlog.changes_of(subscriber), after.backlog.changes_of(subscriber))
  (identical(has, had) and left == due)
    or (due.size > 0
      and left == due[1..]
      and has.queue.size > 0
      and has.queue[has.queue.size - 1].change == due[0]
      and is_updated(had, :add(has.queue[has.queue.size - 1]), has))
}

// With an honest disk, a script's visit does nothing, or carries out the first decision that's due
// for the held change and uses up just that one. A crash can't do one without the other, and an
// earlier cancel is never overtaken.
spec fn uses_one_decision(before: Simulator, after: Simulator, subscriber: Subscriber) -> Bool {
  if not before.is_scripted or before.scenario.dropped_saves > 0 { return true }
  (had, has) = (before.outbox(subscriber), after.outbox(subscriber))
  if identical(has, had) and identical(after.backlog, before.backlog) { return true }
  if had.hold is none or before.has_cancel_first(subscriber) { return false }
  number = had.queue[0].number
  due = before.backlog.decisions_on(subscriber, number)
  due.size > 0
    and is_updated(had, :resolve(due[0].resolution), has)
    and after.backlog.decisions_on(subscriber, number) == due[1..]
    and backlog.keeps_other_decisions(before.backlog, after.backlog, subscriber, number)
}

// A timer sends the change that it was set for, unless a crash or the end of the run has voided it.
spec fn resends(before: Simulator, after: Simulator, timer: Timer, crashes_so_far: Int) -> Bool {
  node = before.node_of(timer.subscriber)
  outbox = before.outbox(timer.subscriber)
  has_given_up = before.agenda.now > max(before.scenario.duration, before.last_progress) + patience
    and before.agenda.now > (before.machines.get(:house)?.outage_end else 0s) + patience
  is_void = has_given_up or crashes_so_far != (before.machines.get(node)?.crashes_so_far else 0)
  if not before.is_working(node) or is_void or not outbox.awaits(timer.serial) { return true }
  any event in after.events {
    event is :sent(:request(request))
      and request.subscriber == timer.subscriber
      and publisher.carries(request, outbox)
  }
}

// The next request is judged against its own subscriber's record. It gets a reply, as does a
// repeat.
spec fn answers_request(before: Simulator, after: Simulator, request: Request) -> Bool {
  had = before.disks.account(request.subscriber)
  account = after.disks.account(request.subscriber)
  is_next = request.serial == had.judged + 1
  if not before.is_working(:house) or not (is_next or request.serial == had.judged) { return true }
  account.judged == request.serial
    and (if is_next { house.follows(had.record, request, account) } else { account == had })
    and any event in after.events {
      event is :sent(:reply(reply)) and house.answers(reply, request, account.verdict)
    }
}

spec fn takes_verdict(before: Simulator, after: Simulator, reply: Reply) -> Bool {
  had = before.outbox(reply.subscriber)
  if not before.is_working(before.node_of(reply.subscriber)) { return true }
  if not had.awaits(reply.serial) { return true }
  match reply.verdict {
    :applied => is_updated(had, :acknowledge, after.outbox(reply.subscriber))
    :rejected(reason) => is_updated(had, :hold(reason), after.outbox(reply.subscriber))
  }
}

// The first `done` of a publisher's effects have been carried out. Timers are left out, since no
// claim follows them through the agenda.
spec fn has_carried_out(
  before: Simulator,
  after: Simulator,
  subscriber: Subscriber,
  effects: [publisher.Effect],
  done: Int,
) -> Bool {
  if not before.is_working(before.node_of(subscriber)) { return true }
  if done == 0 { return identical(after.disks, before.disks) }
  match effects {
    [:save(update)] | [:save(update), :set_timer(_)] => {
      is_updated(before.outbox(subscriber), update, after.outbox(subscriber))
    }
    [:send(request), :set_timer(_)] => after.events.has(:sent(:request(request)))
    else => true
  }
}

// With an honest disk, `has_saved` says whether the step's save was made, whatever crash followed.
spec fn tells_of_save(
  before: Simulator,
  after: Simulator,
  subscriber: Subscriber,
  effects: [publisher.Effect],
  has_saved: Bool,
) -> Bool {
  if not has_saved { return identical(after.disks, before.disks) }
  effects is [:save(update), ..]
    and (before.scenario.dropped_saves > 0
      or is_updated(before.outbox(subscriber), update, after.outbox(subscriber)))
}

// The audit of "somebody else's rejected change never holds up mine". It follows each change from
// node to node, and accepts no excuse for a wait but a fault of the network or a crash. So it
// needn't know who else is held.
part of audit

// How far a subscriber's oldest unsettled change has got. The audit uses a serial only to tell the
// copies of this request, and of its reply, from late copies of earlier ones.
type Stage =
  | unsent
  | sent(Serial)
  | judged(Serial)  // The publisher has yet to save the verdict.
  | held
  | unknown  // A disk lied, so the nodes may not know of it. The other rules catch the harm.

table Task     | if_neglected: Str {
  judge        | "the house ignored the request"
  reply        | "the house kept its verdict to itself"
  save_verdict | "the publisher ignored the verdict"
}

// What a node has to do next, with no time passing, unless it crashes.
type Duty { task: Task, subscriber: Subscriber, serial: Serial, due: Duration }

fn Audit.watch_flow(edit self, now: Duration, event: Event) {
  if @duty.take() is some(duty) and not (now == duty.due and duty.is_ended_by(@scenario, event)) {
    fail duty.violation()
  }

  match event {
    :crashed(node, _) => @down.add(node)
    :restarted(node) => @down.swap_remove(node)
    :missed(message) if not @down.has(message.receiver(@scenario)) => {
      fail @ledger(message.subscriber())
        .violation(:others_flow, "a node that's up missed a message")
    }
    else => {}
  }

  subscriber = event.subscriber() else return
  edit ledger = @ledger(subscriber)
  if event is :sent(_) | :repeated(_) { ledger.in_transit += 1 }
  if event is :lost(_) | :received(_) | :missed(_) { ledger.in_transit -= 1 }
  if ledger.advance(event) is some((task, serial)) {
    @duty = Duty { task, subscriber, serial, due: now }
  }
}

fn Audit.finish_flow(self) {
  if @duty is some(duty) { fail duty.violation() }
  for _, ledger in @ledgers {
    if ledger.in_transit > 0 {
      fail ledger.violation(:others_flow, "a message that wasn't lost never arrived")
    }
  }
}

// Moves on to the next stage. Returns any task that the event gives a node, and for which request.
fn Ledger.advance(edit self, event: Event) -> (Task, Serial)? {
  match (@stage, event) {
    (:unknown, _) | (_, :save_dropped(_, _)) => @stage = :unknown
    (:unsent, :sent(:request(request))) => @stage = :sent(request.serial)
    (:sent(serial), :received(:request(request))) if request.serial == serial => {
      return (:judge, serial)
    }
    (:sent(serial), :house_saved(_, _)) => {
      @stage = :judged(serial)
      return (:reply, serial)
    }
    (:judged(serial), :received(:request(request))) if request.serial == serial => {
      return (:reply, serial)
    }
    (:judged(serial), :received(:reply(reply))) if reply.serial == serial => {
      return (:save_verdict, serial)
    }
    (_, :publisher_saved(_, :hold(_))) => @stage = :held
    (_, :publisher_saved(_, :acknowledge | :resolve(_))) => @stage = :unsent
    else => {}
  }

  none
}

fn Duty.is_ended_by(self, scenario: Scenario, event: Event) -> Bool {
  match (@task, event) {
    (:judge, :house_saved(request, _)) => request.subscriber == @subscriber
    (:reply, :sent(:reply(reply))) => reply.subscriber == @subscriber and reply.serial == @serial
    (:reply, :save_dropped(:house, subscriber)) => subscriber == @subscriber
    (:save_verdict, :publisher_saved(subscriber, :acknowledge | :hold(_))) => {
      subscriber == @subscriber
    }
    (:judge | :reply, :crashed(:house, _)) => true
    (:save_verdict, :crashed(:publisher(number), _)) => number == scenario.publisher_of(@subscriber)
    else => false
  }
}

fn Duty.violation(self) -> Violation {
  detail = "{@task.if_neglected} (request {@serial}, at {@due})"
  Violation { rule: :others_flow, subscriber: @subscriber, detail }
}

// The audit of "somebody else's rejected change never holds up mine". It follows each change from
// node to node, and accepts no excuse for a wait but a fault of the network or a crash. So it
// needn't know who else is held.
part of audit

// A publisher that's up has to send a subscriber's next change at least this often.
const longest_silence = 8s

// How far a subscriber's oldest unsettled change has got. The audit uses a serial only to tell the
// copies of this request, and of its reply, from late copies of earlier ones.
type Stage =
  | unsent
  | sent(Serial)
  | judged(Serial)  // The publisher has yet to save the verdict.
  | held
  | unknown  // A disk lied, so the nodes may not know of it. The other rules catch the harm.

table Task     | if_neglected: Str {
  judge        | "the house ignored the request"
  reply        | "the house kept its verdict to itself"
  save_verdict | "the publisher ignored the verdict"
}

// What a node has to do next, with no time passing, unless it crashes.
type Duty { task: Task, subscriber: Subscriber, serial: Serial, due: Duration }

fn Audit.watch_flow(edit self, now: Duration, event: Event) {
  if @duty.take() is some(duty) and not (now == duty.due and duty.is_ended_by(@scenario, event)) {
    fail duty.violation()
  }

  @watch_sending(now, event)
  match event {
    :crashed(node, _) => @down.add(node)
    :restarted(node) => @down.swap_remove(node)
    :missed(message) if not @down.has(message.receiver(@scenario)) => {
      fail @ledger(message.subscriber())
        .violation(:others_flow, "a node that's up missed a message")
    }
    else => {}
  }

  subscriber = event.subscriber() else return
  edit ledger = @ledger(subscriber)
  if event is :sent(_) | :repeated(_) { ledger.in_transit += 1 }
  if event is :lost(_) | :received(_) | :missed(_) { ledger.in_transit -= 1 }
  if ledger.advance(event) is some((task, serial)) {
    @duty = Duty { task, subscriber, serial, due: now }
  }
}

fn Audit.finish_flow(self) {
  if @duty is some(duty) { fail duty.violation() }
  for _, ledger in @ledgers {
    if ledger.in_transit > 0 {
      fail ledger.violation(:others_flow, "a message that wasn't lost never arrived")
    }
  }
}

// A publisher's silence is measured when it ends, be that by a request, a late reply or a crash.
fn Audit.watch_sending(edit self, now: Duration, event: Event) {
  match event {
    :sent(:request(request)) => {
      up_since = @up_since(@scenario.publisher_of(request.subscriber))
      edit ledger = @ledger(request.subscriber)
      is_stale = ledger.stage is :sent(serial) | :judged(serial) and request.serial != serial
      if not is_stale { ledger.end_silence(now, up_since) }
    }
    :publisher_saved(subscriber, :acknowledge) => {
      up_since = @up_since(@scenario.publisher_of(subscriber))
      edit ledger = @ledger(subscriber)
      if ledger.stage is not :unknown { ledger.end_silence(now, up_since) }
    }
    :crashed(:publisher(number), _) => {
      up_since = @up_since(number)
      for subscriber in @served.get_or_insert(number, []) {
        edit ledger = @ledgers[subscriber]
        if ledger.stage is not :unknown { ledger.end_silence(now, up_since) }
      }
    }
    :restarted(:publisher(number)) => @restarts[number] = now
    :publisher_saved(subscriber, :add(Entry { number: 1, .. })) => {
      @served.get_or_insert(@scenario.publisher_of(subscriber), []).push(subscriber)
    }
    else => {}
  }
}

fn Audit.up_since(self, publisher: Int) -> Duration { @restarts.get(publisher) else 0s }

// A change is sent as soon as its turn comes, and again as soon as its publisher restarts.
fn Ledger.end_silence(edit self, now: Duration, up_since: Duration) {
  is_due_at_once = @stage is :unsent or (up_since > @silent_since and @stage is not :unknown)
  allowed = if is_due_at_once { 0s } else { longest_silence }
  silence = now - max(@silent_since, up_since)
  if silence > allowed and not @is_held and @owed.first() is some(entry) {
    fail @violation(:others_flow, "change #{entry.number} went unsent for {silence}")
  }

  @silent_since = now
}

// Moves on to the next stage. Returns any task that the event gives a node, and for which request.
fn Ledger.advance(edit self, event: Event) -> (Task, Serial)? {
  match (@stage, event) {
    (:unknown, _) | (_, :save_dropped(_, _)) => @stage = :unknown
    (:unsent, :sent(:request(request))) => @stage = :sent(request.serial)
    (:sent(serial), :received(:request(request))) if request.serial == serial => {
      return (:judge, serial)
    }
    (:sent(serial), :house_saved(_, _)) => {
      @stage = :judged(serial)
      return (:reply, serial)
    }
    (:judged(serial), :received(:request(request))) if request.serial == serial => {
      return (:reply, serial)
    }
    (:judged(serial), :received(:reply(reply))) if reply.serial == serial => {
      return (:save_verdict, serial)
    }
    (_, :publisher_saved(_, :hold(_))) => @stage = :held
    (_, :publisher_saved(_, :acknowledge | :resolve(_))) => @stage = :unsent
    else => {}
  }

  none
}

fn Duty.is_ended_by(self, scenario: Scenario, event: Event) -> Bool {
  match (@task, event) {
    (:judge, :house_saved(request, _)) => request.subscriber == @subscriber
    (:reply, :sent(:reply(reply))) => reply.subscriber == @subscriber and reply.serial == @serial
    (:reply, :save_dropped(:house, subscriber)) => subscriber == @subscriber
    (:save_verdict, :publisher_saved(subscriber, :acknowledge | :hold(_))) => {
      subscriber == @subscriber
    }
    (:judge | :reply, :crashed(:house, _)) => true
    (:save_verdict, :crashed(:publisher(number), _)) => number == scenario.publisher_of(@subscriber)
    else => false
  }
}

fn Duty.violation(self) -> Violation {
  detail = "{@task.if_neglected} (request {@serial}, at {@due})"
  Violation { rule: :others_flow, subscriber: @subscriber, detail }
}

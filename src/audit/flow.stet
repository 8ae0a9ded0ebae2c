// The audit of "somebody else's rejected change never holds up mine". It follows each change from
// node to node, and accepts no excuse for a wait but a fault of the network or a crash. So it
// needn't know who else is held.
part of audit

// A publisher that's up has to send a subscriber's next change at least this often.
const longest_silence = 8s

// How far a subscriber's oldest unsettled change has got. The audit uses a serial only to tell the
// copies of this request, and of its reply, from late copies of earlier ones.
type Stage =
  | unsent
  | sent(Serial)
  | judged(Serial)  // The publisher has yet to save the verdict.
  | held

table Task     | if_neglected: Str {
  judge        | "the house ignored the request"
  reply        | "the house kept its verdict to itself"
  save_verdict | "the publisher ignored the verdict"
}

// What a node has to do next, with no time passing, unless it crashes.
type Duty { task: Task, subscriber: Subscriber, serial: Serial, due: Duration }

fn Audit.check_duty(edit self, now: Duration, event: Event) {
  duty = @duty.take() else return
  if now != duty.due or not duty.is_ended_by(@scenario, event) { fail duty.violation() }
}

// Keeps track of which nodes are down, and of the subscribers who wait for them.
fn Audit.watch_nodes(edit self, now: Duration, event: Event) {
  match event {
    :publisher_saved(subscriber, :add(_) | :resolve(_)) => {
      @served.get_or_insert(:publisher(@scenario.publisher_of(subscriber)), Set()).add(subscriber)
    }
    :crashed(node, _) => {
      @down.add(node)
      edit served = @served.get_or_insert(node, Set())
      served.retain(subscriber => @ledgers[subscriber].needs_publisher())
      for subscriber in served {
        edit ledger = @ledgers[subscriber]
        if not ledger.has_disk_lied { ledger.end_silence(now, ledger.allowed_silence()) }
      }
    }
    :restarted(node) => {
      @down.swap_remove(node)
      for subscriber in @served.get_or_insert(node, Set()) {
        edit ledger = @ledgers[subscriber]
        ledger.silent_since = now
        ledger.has_restarted = true
      }
    }
    :missed(message) if not @down.has(message.receiver(@scenario)) => {
      detail = "a node that's up missed a message"
      fail Violation { rule: :others_flow, subscriber: message.subscriber(), detail }
    }
    else => {}
  }
}

fn Audit.finish_flow(self) {
  if @duty is some(duty) { fail duty.violation() }
  for _, ledger in @ledgers {
    if ledger.in_transit > 0 {
      fail ledger.violation(:others_flow, "a message that wasn't lost never arrived")
    }
  }
}

// Once this is false, only a new change or a clerk's decision gives the publisher more to do.
fn Ledger.needs_publisher(self) -> Bool {
  awaits_verdict = @stage is :judged(_) and not @has_disk_lied
  awaits_verdict or not (@is_held or @owed.is_empty())
}

// Returns any duty that the event gives a node.
fn Ledger.follow(edit self, now: Duration, event: Event) -> Duty? {
  if event is :sent(_) | :repeated(_) { @in_transit += 1 }
  if event is :lost(_) | :received(_) | :missed(_) { @in_transit -= 1 }

  if @has_disk_lied {
    @time_any_request(now, event)
    return none
  }

  @time_current_request(now, event)
  @advance(now, event)
}

// Once a disk has lied, the nodes may disagree about how far a change has got, so its stage is no
// longer followed. The publisher only has to keep sending, and the other rules catch any harm.
fn Ledger.time_any_request(edit self, now: Duration, event: Event) {
  match event {
    :sent(:request(_)) => @end_silence(now, longest_silence)
    // Late copies may settle a change long after the resending has ended. The next one's turn has
    // only now come.
    :publisher_saved(_, :acknowledge) => @silent_since = now
    else => {}
  }
}

fn Ledger.time_current_request(edit self, now: Duration, event: Event) {
  match (@stage, event) {
    (:sent(serial) | :judged(serial), :sent(:request(other))) if other.serial != serial => {}
    (_, :sent(:request(_))) | (:judged(_), :publisher_saved(_, :acknowledge)) => {
      @end_silence(now, @allowed_silence())
    }
    else => {}
  }
}

// A change is to be sent as soon as its turn comes, and again as soon as its publisher restarts.
fn Ledger.allowed_silence(self) -> Duration {
  if @stage is :unsent or @has_restarted { 0s } else { longest_silence }
}

// A publisher's silence is measured when it ends, be that by a request, a late reply or a crash.
fn Ledger.end_silence(edit self, now: Duration, allowed: Duration) {
  silence = now - @silent_since
  if silence > allowed and not @is_held and @owed.first() is some(entry) {
    fail @violation(:others_flow, "change #{entry.number} went unsent for {silence}")
  }

  @silent_since = now
  @has_restarted = false
}

// Moves on to the next stage, and returns any duty that the event gives a node.
fn Ledger.advance(edit self, now: Duration, event: Event) -> Duty? {
  match (@stage, event) {
    (:unsent, :sent(:request(request))) => @stage = :sent(request.serial)
    (:sent(serial), :received(:request(request))) if request.serial == serial => {
      return @duty(:judge, serial, now)
    }
    (:sent(serial), :house_saved(_, _)) => {
      @stage = :judged(serial)
      return @duty(:reply, serial, now)
    }
    (:judged(serial), :received(:request(request))) if request.serial == serial => {
      return @duty(:reply, serial, now)
    }
    (:judged(serial), :received(:reply(reply))) if reply.serial == serial => {
      return @duty(:save_verdict, serial, now)
    }
    (_, :publisher_saved(_, :hold(_))) => @stage = :held
    (_, :publisher_saved(_, :acknowledge | :resolve(_))) => @stage = :unsent
    else => {}
  }

  none
}

fn Ledger.duty(self, task: Task, serial: Serial, due: Duration) -> Duty {
  Duty { task, subscriber: @subscriber, serial, due }
}

fn Duty.is_ended_by(self, scenario: Scenario, event: Event) -> Bool {
  match (@task, event) {
    (:judge, :house_saved(request, _)) => request.subscriber == @subscriber
    (:reply, :sent(:reply(reply))) => reply.subscriber == @subscriber and reply.serial == @serial
    (:reply, :save_dropped(:house, subscriber)) => subscriber == @subscriber
    (:save_verdict, :publisher_saved(subscriber, :acknowledge | :hold(_))) => {
      subscriber == @subscriber
    }
    (:judge | :reply, :crashed(:house, _)) => true
    (:save_verdict, :crashed(:publisher(number), _)) => number == scenario.publisher_of(@subscriber)
    else => false
  }
}

fn Duty.violation(self) -> Violation {
  detail = "{@task.if_neglected} (request {@serial}, at {@due})"
  Violation { rule: :others_flow, subscriber: @subscriber, detail }
}

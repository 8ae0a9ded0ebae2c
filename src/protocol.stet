// The proof of the protocol. It joins the real rules of a publisher and of the house, for one
// subscriber, and lets an adversary choose every step. The command doesn't use this module.
//
// The network here keeps every message that was ever sent, and may deliver any of them at any time,
// as often as it likes, or never. That covers loss, delay, reordering and repeats.
must only panic explicitly

import ./house { Account }
import ./messages { Reply, Request, Subscriber }
import ./outbox { Outbox }
import ./publisher { Decision, Timer }
import ./subscription { Change, Subscription, changed, is_valid }

// A step that names a timer or a message does so by its position, and does nothing if there's none.
pub type Step =
  | make(Change)
  | decide(Decision)
  | fire_timer(Size)
  | deliver_request(Size)
  | deliver_reply(Size)

// Whether the node that takes a step crashes, and when. No rule has more than two effects.
pub type Crash = no_crash | before_effects | between_effects | after_effects

type State {
  subscriber: Subscriber,
  outbox: Outbox,
  account: Account = Account {},
  timers: List<Timer> = [],
  requests: List<Request> = [],
  replies: List<Reply> = [],
  // The nodes never see these two histories.
  made: List<Change> = [],     // The subscriber's changes, in order, as the clerk has left them.
  applied: List<Change> = [],  // The changes that took effect at the house, in order.
}

pub type Protocol { state: State }
  // Each change takes effect at most once, in order, and none is skipped.
  claim @state.applied.is_prefix_of(@state.made)
  // No change leaves the outbox without taking effect, unless a clerk withdraws it.
  claim if @state.outbox.queue.is_empty() { @state.applied == @state.made }
  // Each change that took effect was valid, and the record is exactly what they lead to.
  claim replay(@state.applied) == @state.account.record
  // A change is held for a clerk only if it's next in line, and is invalid.
  claim if @state.outbox.hold is not none { next_is_invalid(@state) }
  // Any other change at the front of the outbox is going to be sent again.
  claim will_resend(@state)
  claim nodes_agree(@state), messages_agree(@state)

pub fn Protocol.new(subscriber: Subscriber) -> Protocol {
  Protocol { state: State { subscriber, outbox: Outbox() } }
}

pub fn Protocol.take_step(edit self, step: Step, crash: Crash) {
  // What has taken effect is never undone, so a clerk can't replace or withdraw it.
  claim (old @state.applied).is_prefix_of(@state.applied)

  // `made` is just what the subscriber and the clerk asked for. The nodes can't alter it.
  claim @state.made
    == if crash is :before_effects { old @state.made } else { made_after(old @state, step) }

  edit state = @state
  match step {
    :make(change) => {
      state.run_publisher(publisher.on_change(state.subscriber, state.outbox, change), crash)
    }
    :decide(decision) => {
      state.run_publisher(publisher.on_decision(state.subscriber, state.outbox, decision), crash)
    }
    :fire_timer(at) => if at < state.timers.size {
      timer = state.timers.remove(at)
      state.run_publisher(publisher.on_timer(state.outbox, timer), crash)
    }
    :deliver_request(at) => if at < state.requests.size {
      state.run_house(state.requests[at], crash)
    }
    :deliver_reply(at) => if at < state.replies.size {
      state.run_publisher(publisher.on_reply(state.outbox, state.replies[at]), crash)
    }
  }
}

// Whatever has gone before, one request and one reply that get through are enough to settle the
// oldest change, or to hold it for a clerk.
pub fn Protocol.round_trip(edit self) {
  require @state.outbox.awaits(@state.outbox.serial)

  claim @state.made == old @state.made
  claim @state.outbox.hold is not none
    or @state.outbox.queue.size == old @state.outbox.queue.size - 1

  timer = @state.timers.find_where(timer => timer.serial == @state.outbox.serial)
  prove timer is not none  // So the panic below can't happen.
  @take_step(:fire_timer(timer else panic("`will_resend` says that there's a timer")), :no_crash)
  @take_step(:deliver_request(@state.requests.size - 1), :no_crash)
  @take_step(:deliver_reply(@state.replies.size - 1), :no_crash)
}

fn State.run_publisher(edit self, effects: [publisher.Effect], crash: Crash) {
  proved require effects is [] | [_] | [_, :send(_) | :set_timer(_)]
  proved require effects.size == 0 or is_possible(self, effects[0])

  if effects.size > 0 and crash is not :before_effects { @publisher_does(effects[0]) }
  if effects.size > 1 and crash is :no_crash | :after_effects { @publisher_does(effects[1]) }
  if crash is :no_crash { return }

  // A restart that itself crashes is the same as one restart, since it only sets timers.
  @timers.clear()
  restart = publisher.on_restart(@subscriber, @outbox)
  prove restart is [] | [:set_timer(_)]  // So the next line leaves out no effect.
  if restart is [:set_timer(timer)] { @timers.push(timer) }
}

fn State.publisher_does(edit self, effect: publisher.Effect) {
  proved require is_possible(self, effect)

  match effect {
    :send(request) => @requests.push(request)
    :set_timer(timer) => @timers.push(timer)
    :save(update) => {
      @outbox.apply(update)
      match update {
        :add(entry) => @made.push(entry.change)
        :resolve(:correct(change)) => @made[@applied.size] = change
        :resolve(:withdraw) => _ = @made.remove(@applied.size)
        :acknowledge | :hold(_) => {}
      }
    }
  }
}

fn State.run_house(edit self, request: Request, crash: Crash) {
  effects = house.receive(@account, request)
  prove effects.size <= 2  // So the next lines leave out no effect.
  if effects.size > 0 and crash is not :before_effects { @house_does(request, effects[0]) }
  if effects.size > 1 and crash is :no_crash | :after_effects { @house_does(request, effects[1]) }
}

fn State.house_does(edit self, request: Request, effect: house.Effect) {
  match effect {
    :send(reply) => @replies.push(reply)
    :save(account) => {
      @account = account
      if account.verdict is :applied { @applied.push(request.entry.change) }
    }
  }
}

// A new change goes last. A clerk's decision about the held change replaces or removes it.
spec fn made_after(state: State, step: Step) -> [Change] {
  match step {
    :make(change) => state.made + [change]
    :decide(decision)
        if state.outbox.hold is not none and decision.serial == state.outbox.serial => {
      match decision.resolution {
        :correct(change) => state.made.with_item_at(state.applied.size, change)
        :withdraw => state.made.without(state.applied.size)
      }
    }
    else => state.made
  }
}

spec fn is_possible(state: State, effect: publisher.Effect) -> Bool {
  match effect {
    :save(:add(_)) | :send(_) | :set_timer(_) => true
    :save(:acknowledge | :hold(_)) => not state.outbox.queue.is_empty()
    :save(:resolve(_)) => not state.outbox.queue.is_empty() and state.applied.size < state.made.size
  }
}

// The record that these changes lead to, or none if one of them is invalid in its turn.
spec fn replay(changes: [Change]) -> Subscription? {
  change = changes.last() else return :not_started
  record = try replay(changes[..changes.size - 1])
  if is_valid(record, change) { changed(record, change) } else { none }
}

spec fn next_is_invalid(state: State) -> Bool {
  state.applied.size < state.made.size
    and not is_valid(state.account.record, state.made[state.applied.size])
}

spec fn will_resend(state: State) -> Bool {
  state.outbox.queue.is_empty()
    or state.outbox.hold is not none
    or any timer in state.timers { timer.serial == state.outbox.serial }
}

// The house is one request behind the outbox, or has judged the change at its front. The outbox
// holds the changes that haven't taken effect, and perhaps one that isn't acknowledged yet.
spec fn nodes_agree(state: State) -> Bool {
  queue = state.outbox.queue.items()
  is_judged = state.account.judged == state.outbox.serial
  is_rejected = is_judged and state.account.verdict is :rejected(_)
  settled = state.applied.size - if is_judged and not is_rejected { 1 } else { 0 }

  (if is_judged { queue.size > 0 } else { state.account.judged == state.outbox.serial - 1 })
    and (state.outbox.hold is none or is_rejected)
    and (not is_rejected or next_is_invalid(state))
    and settled >= 0
    and state.made.size == settled + queue.size
    and every at in 0..queue.size { queue[at].change == state.made[settled + at] }
}

// Every message is either out of date, or says just what its sender has saved.
spec fn messages_agree(state: State) -> Bool {
  queue = state.outbox.queue.items()
  (every request in state.requests {
    request.serial < state.outbox.serial
      or (request.serial == state.outbox.serial and queue.size > 0 and request.entry == queue[0])
  })
    and every reply in state.replies {
      reply.serial < state.account.judged
        or (reply.serial == state.account.judged and reply.verdict == state.account.verdict)
    }
}

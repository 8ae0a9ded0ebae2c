// The proof of the protocol. It joins the real rules and disks of the house and of any number of
// publishers and subscribers, and lets an adversary choose every step. The command doesn't use this
// module.
//
// The claims are about one watched subscriber. That can be anyone, and the nodes aren't told who it
// is, so the claims hold for everyone.
//
// The network here keeps every message that was ever sent, and may deliver any of them at any time,
// as often as it likes, or never. That covers loss, delay, reordering and repeats. A message or a
// timer finds its outbox or account only by the subscriber that it names.
must only panic explicitly

import ./disks { Disks }
import ./house { Account }
import ./messages { Reply, Request, Subscriber }
import ./outbox { Outbox, Update, can_update }
import ./publisher { Decision, Timer }
import ./scenario { Scenario }
import ./subscription { Change, Subscription, changed, is_valid }

// A step that names a timer or a message does so by its position, and does nothing if there's none.
pub type Step =
  | make(Subscriber, Change)
  | decide(Subscriber, Decision)
  | cancel(Subscriber, number: Int)
  | fire_timer(Size)
  | deliver_request(Size)
  | deliver_reply(Size)

// Whether the node that takes a step crashes, and when. No rule has more than two effects.
pub type Crash = no_crash | before_effects | between_effects | after_effects

type State {
  scenario: Scenario,  // This only says which publisher each subscriber belongs to.
  disks: Disks = Disks(),
  timers: List<Timer> = [],
  requests: List<Request> = [],
  replies: List<Reply> = [],
  // The nodes never see who's watched, or that subscriber's histories.
  watched: Subscriber,
  made: List<Change> = [],     // Their changes, in order, as the clerk and their cancels left them.
  applied: List<Change> = [],  // Their changes that took effect at the house, in order.
  applied_numbers: Set<Int> = Set(),
  cancelled_numbers: Set<Int> = Set(),
}

fn State.outbox_of(self, subscriber: Subscriber) -> read Outbox {
  @disks.outbox(@scenario.publisher_of(subscriber), subscriber)
}

fn State.outbox(self) -> read Outbox { @outbox_of(@watched) }

fn State.account(self) -> read Account { @disks.account(@watched) }

pub type Protocol { state: State }
  // Each change takes effect at most once, in order, and none is skipped.
  claim @state.applied.is_prefix_of(@state.made)
  // No change leaves the outbox without taking effect, unless it's withdrawn or cancelled.
  claim if @state.outbox().queue.is_empty() { @state.applied == @state.made }
  // Each change that took effect was valid, and the record is exactly what they lead to.
  claim replay(@state.applied) == @state.account().record
  // A change is held for a clerk only if it's next in line, and is invalid.
  claim if @state.outbox().hold is not none { next_is_invalid(@state) }
  // Any other change at the front of the outbox is going to be sent again.
  claim will_resend(@state)
  // No change is both cancelled and applied, in either order.
  claim every number: Int {
    not (@state.cancelled_numbers.has(number) and @state.applied_numbers.has(number))
  }
  claim nodes_agree(@state), messages_agree(@state), numbers_agree(@state)

pub fn Protocol.new(scenario: Scenario, watched: Subscriber) -> Protocol {
  Protocol { state: State { scenario, watched } }
}

pub fn Protocol.take_step(edit self, step: Step, crash: Crash) {
  // What has taken effect is never undone, so a clerk can't replace or withdraw it.
  claim (old @state.applied).is_prefix_of(@state.applied)

  // `made` is just what the subscriber and the clerk asked for. The nodes can't alter it.
  claim @state.made
    == if crash is :before_effects { old @state.made } else { made_after(old @state, step) }

  edit state = @state
  match step {
    :make(subscriber, change) => {
      effects = publisher.on_change(subscriber, state.outbox_of(subscriber), change)
      state.run_publisher(subscriber, effects, crash)
    }
    :decide(subscriber, decision) => {
      effects = publisher.on_decision(subscriber, state.outbox_of(subscriber), decision)
      state.run_publisher(subscriber, effects, crash)
    }
    :cancel(subscriber, number) => {
      effects = publisher.on_cancel(state.outbox_of(subscriber), number)
      state.run_publisher(subscriber, effects, crash)
    }
    :fire_timer(at) => if at < state.timers.size {
      timer = state.timers.remove(at)
      effects = publisher.on_timer(state.outbox_of(timer.subscriber), timer)
      state.run_publisher(timer.subscriber, effects, crash)
    }
    :deliver_request(at) => if at < state.requests.size {
      state.run_house(state.requests[at], crash)
    }
    :deliver_reply(at) => if at < state.replies.size {
      reply = state.replies[at]
      effects = publisher.on_reply(state.outbox_of(reply.subscriber), reply)
      state.run_publisher(reply.subscriber, effects, crash)
    }
  }
}

// Whatever has gone before, and whoever else is held, one request and one reply that get through
// are enough to settle the oldest change, or to hold it for a clerk.
pub fn Protocol.round_trip(edit self) {
  require @state.outbox().awaits(@state.outbox().serial)

  claim @state.made == old @state.made
  claim @state.outbox().hold is not none
    or @state.outbox().queue.size == (old @state).outbox().queue.size - 1

  timer = @state.timers.find_where(timer => @state.is_resent_by(timer))
  prove timer is not none  // So the panic below can't happen.
  @take_step(:fire_timer(timer else panic("`will_resend` says that there's a timer")), :no_crash)
  @take_step(:deliver_request(@state.requests.size - 1), :no_crash)
  @take_step(:deliver_reply(@state.replies.size - 1), :no_crash)
}

fn State.is_resent_by(self, timer: Timer) -> Bool {
  timer.subscriber == @watched and timer.serial == @outbox().serial
}

fn State.run_publisher(
  edit self,
  subscriber: Subscriber,
  effects: [publisher.Effect],
  crash: Crash,
) {
  proved require effects is [] | [_] | [_, :send(_) | :set_timer(_)]
  proved require effects.size == 0 or is_possible(self, subscriber, effects[0])

  claim if numbers_agree(old self) { numbers_agree(self) }
  claim if effects is [:save(:cancel(_))] and nodes_agree(old self) { nodes_agree(self) }

  if effects.size > 0 and crash is not :before_effects { @publisher_does(subscriber, effects[0]) }
  if effects.size > 1 and crash is :no_crash | :after_effects {
    @publisher_does(subscriber, effects[1])
  }

  if crash is not :no_crash { @restart(@scenario.publisher_of(subscriber)) }
}

// A crash in one subscriber's step costs the publisher all of its subscribers' timers. A restart
// that itself crashes is the same as one restart, since it only sets timers.
fn State.restart(edit self, number: Int) {
  claim identical(self, State { ..old self, timers: @timers })
  claim if number == @scenario.publisher_of(@watched) or will_resend(old self) { will_resend(self) }

  @timers.retain(timer => @scenario.publisher_of(timer.subscriber) != number)
  senders = @disks.senders_at(number)
  for at, subscriber in senders {
    invariant if number == @scenario.publisher_of(@watched) {
      if senders[..at].has(@watched) { will_resend(self) }
    } else {
      if will_resend(old self) { will_resend(self) }
    }

    effects = publisher.on_restart(subscriber, @outbox_of(subscriber))
    prove effects is [] | [:set_timer(_)]  // So the next line leaves out no effect.
    if effects is [:set_timer(timer)] { @timers.push(timer) }
  }
}

fn State.publisher_does(edit self, subscriber: Subscriber, effect: publisher.Effect) {
  proved require is_possible(self, subscriber, effect)

  match effect {
    :send(request) => @requests.push(request)
    :set_timer(timer) => @timers.push(timer)
    :save(update) => @save(subscriber, update)
  }
}

fn State.save(edit self, subscriber: Subscriber, update: Update) {
  proved require is_possible(self, subscriber, :save(update))

  claim if numbers_agree(old self) { numbers_agree(self) }
  claim if update is :cancel(_) and nodes_agree(old self) { nodes_agree(self) }

  if subscriber == @watched {
    match update {
      :add(entry) => @made.push(entry.change)
      :resolve(:correct(change)) => @made[@applied.size] = change
      :resolve(:withdraw) => _ = @made.remove(@applied.size)
      :cancel(number) => {
        place = @outbox().place_behind_hold(number) else panic("the update is possible")
        _ = @made.remove(@applied.size + place)
        @cancelled_numbers.add(number)
      }
      :acknowledge | :hold(_) => {}
    }
  }

  @disks.save_outbox(@scenario.publisher_of(subscriber), subscriber, update)
}

fn State.run_house(edit self, request: Request, crash: Crash) {
  proved require nodes_agree(self), messages_agree(self), @requests.has(request)

  claim if numbers_agree(old self) { numbers_agree(self) }

  effects = house.receive(@disks.account(request.subscriber), request)
  prove effects.size <= 2  // So the next lines leave out no effect.
  if effects.size > 0 and crash is not :before_effects { @house_does(request, effects[0]) }
  if effects.size > 1 and crash is :no_crash | :after_effects { @house_does(request, effects[1]) }
}

fn State.house_does(edit self, request: Request, effect: house.Effect) {
  match effect {
    :send(reply) => @replies.push(reply)
    :save(account) => {
      @disks.save_account(request.subscriber, account)
      if request.subscriber == @watched and account.verdict is :applied {
        @applied.push(request.entry.change)
        @applied_numbers.add(request.entry.number)
      }
    }
  }
}

// A new change goes last. A clerk's decision about the held change replaces or removes it, and a
// cancel removes the change that it names, if that's behind the held one.
spec fn made_after(state: State, step: Step) -> [Change] {
  match step {
    :make(subscriber, change) if subscriber == state.watched => state.made + [change]
    :decide(subscriber, decision)
        if subscriber == state.watched
          and state.outbox().hold is not none
          and decision.serial == state.outbox().serial => {
      match decision.resolution {
        :correct(change) => state.made.with_item_at(state.applied.size, change)
        :withdraw => state.made.without(state.applied.size)
      }
    }
    :cancel(subscriber, number)
        if subscriber == state.watched
          and state.outbox().place_behind_hold(number) is some(place) => {
      state.made.without(state.applied.size + place)
    }
    else => state.made
  }
}

spec fn is_possible(state: State, subscriber: Subscriber, effect: publisher.Effect) -> Bool {
  :save(update) = effect else return true
  can_update(state.outbox_of(subscriber), update)
    and (subscriber != state.watched
      or update is not :resolve(_)
      or state.applied.size < state.made.size)
    and (subscriber != state.watched
      or update is not :cancel(_)
      or state.applied.size + state.outbox().queue.size == state.made.size)
}

// The record that these changes lead to, or none if one of them is invalid in its turn.
spec fn replay(changes: [Change]) -> Subscription? {
  change = changes.last() else return :not_started
  record = try replay(changes[..changes.size - 1])
  if is_valid(record, change) { changed(record, change) } else { none }
}

spec fn next_is_invalid(state: State) -> Bool {
  state.applied.size < state.made.size
    and not is_valid(state.account().record, state.made[state.applied.size])
}

spec fn will_resend(state: State) -> Bool {
  state.outbox().queue.is_empty()
    or state.outbox().hold is not none
    or any timer in state.timers { state.is_resent_by(timer) }
}

// The house is one request behind the outbox, or has judged the change at its front. The outbox
// holds the changes that haven't taken effect, and perhaps one that isn't acknowledged yet.
spec fn nodes_agree(state: State) -> Bool {
  queue = state.outbox().queue.items()
  is_judged = state.account().judged == state.outbox().serial
  is_rejected = is_judged and state.account().verdict is :rejected(_)
  settled = state.applied.size - if is_judged and not is_rejected { 1 } else { 0 }

  (if is_judged { queue.size > 0 } else { state.account().judged == state.outbox().serial - 1 })
    and (state.outbox().hold is none or is_rejected)
    and (not is_rejected or next_is_invalid(state))
    and settled >= 0
    and state.made.size == settled + queue.size
    and every at in 0..queue.size { queue[at].change == state.made[settled + at] }
}

// A cancelled change has left the outbox, and an applied one can only be at its front. Neither's
// number is given out again.
spec fn numbers_agree(state: State) -> Bool {
  opaque
  (made, queue) = (state.outbox().made, state.outbox().queue.items())
  every number: Int {
    (not state.cancelled_numbers.has(number)
        or (number <= made and every at in 0..queue.size { queue[at].number != number }))
      and (not state.applied_numbers.has(number)
        or (number <= made and (queue.size == 0 or number <= queue[0].number)))
  }
}

// Every message that names the watched subscriber is either out of date, or says just what its
// sender has saved.
spec fn messages_agree(state: State) -> Bool {
  queue = state.outbox().queue.items()
  (every request in state.requests {
    request.subscriber != state.watched
      or request.serial < state.outbox().serial
      or (request.serial == state.outbox().serial and queue.size > 0 and request.entry == queue[0])
  })
    and every reply in state.replies {
      reply.subscriber != state.watched
        or reply.serial < state.account().judged
        or (reply.serial == state.account().judged and reply.verdict == state.account().verdict)
    }
}

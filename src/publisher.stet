// The rules of a publisher. They look only at one subscriber's saved outbox, and return the effects
// to carry out, in order. The publisher may crash between any two effects, and loses its timers.
//
// Only `on_timer` sends, and it sends what the outbox holds. So nothing is sent before it's saved.
import ./messages { Entry, Reply, Request, Serial, Subscriber }
import ./outbox { Outbox, Resolution, Update, can_update }
import ./subscription { Change }

pub const first_wait = 250ms
pub const longest_wait = 8s

// After `wait`, sends the request with this serial, if the outbox still awaits its verdict.
pub data Timer { subscriber: Subscriber, serial: Serial, wait: Duration }

pub type Effect = save(Update) | send(Request) | set_timer(Timer)

// A clerk's decision. It names the rejected request, so that it can't be taken for a later one.
pub data Decision { serial: Serial, resolution: Resolution }

// The subscriber makes a change. It waits for its turn if others are ahead of it.
pub fn on_change(subscriber: Subscriber, outbox: Outbox, change: Change) -> List<Effect> {
  claim are_about(result, subscriber, outbox)

  save = Effect.save(:add(Entry { number: outbox.made + 1, change }))
  if outbox.queue.is_empty() { [save, send_now(subscriber, outbox.serial)] } else { [save] }
}

// Sends the oldest change, and waits twice as long as before for its verdict, up to a limit.
pub fn on_timer(outbox: Outbox, timer: Timer) -> List<Effect> {
  claim are_about(result, timer.subscriber, outbox)

  // It never gives up, and waits 250 ms to 8 seconds before it sends again.
  claim if outbox.awaits(timer.serial) {
    result is [:send(_), :set_timer(next)]
      and next.serial == timer.serial
      and 250ms <= next.wait <= 8s
  }

  if not outbox.awaits(timer.serial) { return [] }
  request = Request { subscriber: timer.subscriber, serial: timer.serial, entry: outbox.queue[0] }
  wait = min(max(timer.wait * 2, first_wait), longest_wait)
  [:send(request), :set_timer(Timer { ..timer, wait })]
}

// A reply that's repeated, or is about an earlier request, is ignored.
pub fn on_reply(outbox: Outbox, reply: Reply) -> List<Effect> {
  claim are_about(result, reply.subscriber, outbox)

  if not outbox.awaits(reply.serial) { return [] }
  match reply.verdict {
    :applied => move_on(reply.subscriber, outbox, :acknowledge)
    :rejected(reason) => [:save(:hold(reason))]
  }
}

// A clerk can only touch a change that the house has rejected. Any other may have taken effect.
pub fn on_decision(subscriber: Subscriber, outbox: Outbox, decision: Decision) -> List<Effect> {
  claim are_about(result, subscriber, outbox)

  if outbox.hold is none or decision.serial != outbox.serial { return [] }
  move_on(subscriber, outbox, :resolve(decision.resolution))
}

// Only a change behind a held one can be cancelled. It was never sent, so the house needn't be
// told.
pub fn on_cancel(outbox: Outbox, number: Int) -> List<Effect> {
  if outbox.place_behind_hold(number) is none { [] } else { [:save(:cancel(number))] }
}

// After a crash, this is called for each saved outbox that has a request to send.
pub fn on_restart(subscriber: Subscriber, outbox: Outbox) -> List<Effect> {
  claim are_about(result, subscriber, outbox)

  if outbox.is_sending() { [send_now(subscriber, outbox.serial)] } else { [] }
}

// Saves an update that ends the current request, and sends the next. If that empties the outbox,
// `on_change` will set the next request's timer, and one from here would double it.
fn move_on(subscriber: Subscriber, outbox: Outbox, update: Update) -> List<Effect> {
  has_next = outbox.queue.size > 1 or update is :resolve(:correct(_))
  if has_next { [:save(update), send_now(subscriber, outbox.serial + 1)] } else { [:save(update)] }
}

fn send_now(subscriber: Subscriber, serial: Serial) -> Effect {
  :set_timer(Timer { subscriber, serial, wait: 0s })
}

// Each timer and request names this subscriber, and a request carries their oldest change. A step
// that saves or sends does so first, so the outbox is still as it was.
pub spec fn are_about(effects: [Effect], subscriber: Subscriber, outbox: Outbox) -> Bool {
  every at, effect in effects {
    match effect {
      :save(update) => at == 0 and can_update(outbox, update)
      :set_timer(timer) => timer.subscriber == subscriber
      :send(request) => at == 0 and request.subscriber == subscriber and carries(request, outbox)
    }
  }
}

// The request is for the change at the front of this outbox, which isn't held.
pub spec fn carries(request: Request, outbox: Outbox) -> Bool {
  outbox.hold is none
    and request.serial == outbox.serial
    and not outbox.queue.is_empty()
    and request.entry == outbox.queue[0]
}

// The rules of the fulfillment house. They look only at what the house has saved, and return the
// effects to carry out, in order. The house may crash between any two effects.
import ./messages { Reply, Request, Verdict }
import ./subscription { Subscription, changed, is_true_of, is_valid, judge }

// All that the house saves for one subscriber. The record and the serial that led to it are saved
// as one row, so that no crash can keep one without the other.
pub data Account {
  record: Subscription = :not_started,
  judged: Int = 0,              // The serial of the last request that was judged, or 0.
  verdict: Verdict = :applied,  // The verdict on that request.
}

pub type Effect = save(Account) | send(Reply)

// Handles a request, given its subscriber's account.
pub fn receive(account: Account, request: Request) -> List<Effect> {
  // The next request is judged, and the verdict is saved before it's sent.
  claim if request.serial == account.judged + 1 {
    result is [:save(next), :send(reply)]
      and next.judged == request.serial
      and follows(account.record, request, next)
      and answers(reply, request, next.verdict)
  }

  // A repeat gets the same verdict as before, and changes nothing.
  claim if request.serial == account.judged {
    result is [:send(reply)] and answers(reply, request, account.verdict)
  }

  claim if not (account.judged <= request.serial <= account.judged + 1) { result.is_empty() }

  if request.serial == account.judged { return [:send(reply_to(request, account.verdict))] }

  // An older request is a stray copy, since its publisher has heard the verdict and moved on.
  if request.serial - 1 != account.judged { return [] }

  next = match judge(account.record, request.entry.change) {
    :valid(record) => Account { record, judged: request.serial, verdict: :applied }
    :invalid(reason) => Account { ..account, judged: request.serial, verdict: :rejected(reason) }
  }

  [:save(next), :send(reply_to(request, next.verdict))]
}

fn reply_to(request: Request, verdict: Verdict) -> Reply {
  Reply { subscriber: request.subscriber, serial: request.serial, verdict }
}

// A valid change is applied, and any other is rejected, for a true reason, and leaves the record as
// it was.
pub spec fn follows(record: Subscription, request: Request, next: Account) -> Bool {
  if is_valid(record, request.entry.change) {
    next.verdict is :applied and next.record == changed(record, request.entry.change)
  } else {
    next.verdict is :rejected(reason)
      and is_true_of(reason, record, request.entry.change)
      and next.record == record
  }
}

pub spec fn answers(reply: Reply, request: Request, verdict: Verdict) -> Bool {
  reply.subscriber == request.subscriber
    and reply.serial == request.serial
    and reply.verdict == verdict
}

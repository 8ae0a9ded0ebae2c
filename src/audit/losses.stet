// What lying disks have lost. After a loss, the books and the disks no longer agree, so the audit
// finds fault with steps that are proper. A report names the loss instead.
part of audit

type Loss =
  | change(number: Int)            // The change, as made or corrected, didn't take effect.
  | removal(number: Int, Removal)  // The change didn't leave the outbox.

type Losses {
  at_stake: Loss? = none,  // What's lost if the latest save is dropped.
  earliest: Map<Subscriber, Loss> = Map(),
}

fn Losses.drop_latest_save(edit self, subscriber: Subscriber) {
  if @at_stake is some(loss) { _ = @earliest.get_or_insert(subscriber, loss) }
}

// Puts the subscriber's earliest loss, if they have one, in place of what a check found.
//
// This is for the checks that a loss misleads. A publisher's next save follows from its disk and
// not from the books, and so do the outboxes and records at the end. The other findings stand:
// - A verdict of the house is harm that's seen as it happens, such as a change applied twice.
// - A save that the script doesn't call for is no disk's doing, since no disk holds the script.
// - flow.stet already asks no more than a node can do with a disk that has lied.
fn Losses.explain(self, take found: Violation) -> Violation {
  loss = @earliest.get(found.subscriber) else return found
  match loss {
    :change(number) => never_took_effect(found.subscriber, number)
    :removal(number, removal) => still_in_outbox(found.subscriber, number, removal)
  }
}

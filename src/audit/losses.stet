// What lying disks have lost. The books take each save at its word, so after a loss they find fault
// with steps that are proper. A report names the loss instead.
part of audit

// A change, as made or corrected, that didn't take effect. With a removal, it's one that didn't
// leave the outbox.
type Loss { number: Int, removal: Removal? = none }

// This comes before the ledger takes the save into account.
fn Audit.watch_disks(edit self, event: Event) {
  match event {
    :publisher_saved(subscriber, update) => @at_stake = match update {
      :add(entry) => Loss { number: entry.number }
      :resolve(:correct(_)) => Loss { number: @ledger(subscriber).due() }
      :resolve(:withdraw) => Loss { number: @ledger(subscriber).due(), removal: :withdrawal }
      :cancel(number) => Loss { number, removal: :cancellation }
      :acknowledge | :hold(_) => none  // The publisher resends, and hears the verdict again.
    }
    :house_saved(request, account) => {
      @at_stake = if account.verdict is :applied {
        Loss { number: request.entry.number }
      } else {
        none
      }
    }
    :save_dropped(_, subscriber) => if @at_stake is some(loss) {
      _ = @first_losses.get_or_insert(subscriber, loss)
    }
    else => {}
  }
}

// Puts the subscriber's first loss, if they have one, in place of what the books found.
fn Audit.traced(self, take found: Violation) -> Violation {
  @first_losses.get(found.subscriber)?.violation(found.subscriber) else found
}

fn Loss.violation(self, subscriber: Subscriber) -> Violation {
  if @removal is some(removal) {
    detail = "change #{@number} is still in the outbox after {removal.name}"
    return Violation { rule: removal.rule, subscriber, detail }
  }

  Violation { rule: :none_lost, subscriber, detail: "change #{@number} never took effect" }
}

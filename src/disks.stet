// What the nodes have saved. Their rules can see nothing else.
must only panic explicitly

import ./house { Account }
import ./messages { Subscriber }
import ./outbox { Outbox, Update, can_update, is_updated }

pub type Disks {
  pub readonly outboxes: Map<Int, Map<Subscriber, Outbox>> = Map(),  // By publisher.
  pub readonly accounts: Map<Subscriber, Account> = Map(),
  // Whose outboxes have a request to send, so that a restart needn't search them all.
  senders: Map<Int, Set<Subscriber>> = Map(),
}
  claim every publisher: Int, subscriber: Subscriber {
    (@senders.get(publisher)?.has(subscriber) else false)
      == (@outboxes.get(publisher)?.get(subscriber)?.is_sending() else false)
  }

const empty_outbox = Outbox()
const empty_account = Account {}

pub fn Disks.new() -> Disks { Disks {} }

pub fn Disks.outbox(self, publisher: Int, subscriber: Subscriber) -> read Outbox {
  @outboxes.get(publisher)?.get(subscriber) else empty_outbox
}

pub fn Disks.account(self, subscriber: Subscriber) -> read Account {
  @accounts.get(subscriber) else empty_account
}

// Those whom the publisher resends for when it restarts, in the order that they enrolled.
pub fn Disks.senders_at(self, publisher: Int) -> List<Subscriber> {
  // Nobody is overlooked, and a restart costs no more than its requests do.
  claim every subscriber: Subscriber {
    result.has(subscriber) == @outbox(publisher, subscriber).is_sending()
  }

  senders = @senders.get(publisher) else return []
  senders.keys().sorted_by(subscriber => {
    @outboxes.get(publisher)?.position(subscriber) else panic("a sender has an outbox")
  })
}

// Lists the subscriber at the publisher, if they're new to it.
pub fn Disks.enroll(edit self, publisher: Int, subscriber: Subscriber) {
  claim spares_all(old self, self)

  _ = @outboxes.get_or_insert(publisher, Map()).get_or_insert(subscriber, Outbox())
}

pub fn Disks.save_outbox(edit self, publisher: Int, subscriber: Subscriber, update: Update) {
  proved require can_update(@outbox(publisher, subscriber), update)

  claim is_updated((old self).outbox(publisher, subscriber), update, @outbox(publisher, subscriber))
  claim spares_others(old self, self, subscriber)

  edit outbox = @outboxes.get_or_insert(publisher, Map()).get_or_insert(subscriber, Outbox())
  outbox.apply(update)
  edit senders = @senders.get_or_insert(publisher, Set())
  if outbox.is_sending() { senders.add(subscriber) } else { senders.swap_remove(subscriber) }
}

pub fn Disks.save_account(edit self, subscriber: Subscriber, take account: Account) {
  claim @account(subscriber) == account
  claim spares_others(old self, self, subscriber)

  @accounts[subscriber] = account
}

// The subscriber's account is as it was, and so is their outbox, on any publisher's disk.
pub spec fn spares(before: Disks, after: Disks, subscriber: Subscriber) -> Bool {
  identical(after.account(subscriber), before.account(subscriber)) and every publisher: Int {
    identical(after.outbox(publisher, subscriber), before.outbox(publisher, subscriber))
  }
}

pub spec fn spares_others(before: Disks, after: Disks, subscriber: Subscriber) -> Bool {
  every other: Subscriber { other == subscriber or spares(before, after, other) }
}

pub spec fn spares_all(before: Disks, after: Disks) -> Bool {
  every subscriber: Subscriber { spares(before, after, subscriber) }
}

// What a subscriber can ask for, and how the house judges it against its record.

pub type Change = start(address: Text) | suspend | move(address: Text)

// The house's record of one subscriber.
pub type Subscription = not_started | active(address: Text) | suspended(address: Text)

// Why a change is rejected.
pub table Reason    | description: Str {
  never_started     | "the subscription never started"
  already_active    | "the subscription is already active"
  already_suspended | "the subscription is already suspended"
  blank_address     | "the address is blank"
}

pub type Judgment = valid(Subscription) | invalid(Reason)

// Returns the record as the change would leave it, or the reason to reject the change.
pub fn judge(record: Subscription, change: Change) -> Judgment {
  claim (result is :valid(_)) == is_valid(record, change)
  claim if result is :valid(next) { next == changed(record, change) }
  claim if result is :invalid(reason) { is_true_of(reason, record, change) }

  // Issues are never sent to a blank address.
  claim if result is :valid(:active(address)) { not address.is_blank() }

  // Only a start gets the issues going, so moving house doesn't end a suspension.
  claim if result is :valid(:active(_)) { record is :active(_) or change is :start(_) }

  if change is :start(address) | :move(address) and address.is_blank() {
    return :invalid(:blank_address)
  }

  match (record, change) {
    (:not_started | :suspended(_), :start(address)) => :valid(:active(address))
    (:not_started, :suspend | :move(_)) => :invalid(:never_started)
    (:active(_), :start(_)) => :invalid(:already_active)
    (:active(address), :suspend) => :valid(:suspended(address))
    (:active(_), :move(address)) => :valid(:active(address))
    (:suspended(_), :suspend) => :invalid(:already_suspended)
    (:suspended(_), :move(address)) => :valid(:suspended(address))
  }
}

pub spec fn is_valid(record: Subscription, change: Change) -> Bool {
  match change {
    :start(address) => record is not :active(_) and not address.is_blank()
    :suspend => record is :active(_)
    :move(address) => record is not :not_started and not address.is_blank()
  }
}

// What a valid change does to the record.
pub spec fn changed(record: Subscription, change: Change) -> Subscription {
  match change {
    :start(address) => :active(address)
    :suspend => if record is :active(address) { :suspended(address) } else { record }
    :move(address) => if record is :active(_) { :active(address) } else { :suspended(address) }
  }
}

// A clerk acts on the reason, so it mustn't mislead.
pub spec fn is_true_of(reason: Reason, record: Subscription, change: Change) -> Bool {
  match reason {
    :never_started => record is :not_started and change is not :start(_)
    :already_active => record is :active(_) and change is :start(_)
    :already_suspended => record is :suspended(_) and change is :suspend
    :blank_address => change is :start(address) | :move(address) and address.is_blank()
  }
}

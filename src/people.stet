// The simulated people: subscribers, who sometimes make mistakes, and clerks, who mend them.
import random { Rng }
import ./outbox { Resolution }
import ./subscription { Change, Reason, Subscription }

const streets: List<Text> = ["Ash", "Birch", "Cedar", "Elm", "Fir", "Maple", "Oak", "Pine"]

// How often a clerk withdraws a change that could be corrected, and how often a correction is bad.
const withdrawal_chance = 0.25
const slip_chance = 0.1

// A change that's valid if the subscription is as its subscriber believes.
pub fn sensible_change(believed: Subscription, edit rng: Rng) -> Change {
  address = any_address(edit rng)
  match believed {
    :not_started => :start(address)
    :active(_) => if rng.chance(0.5) { :move(address) } else { :suspend }
    :suspended(_) => if rng.chance(0.25) { :move(address) } else { :start(address) }
  }
}

// A change that's invalid if the subscription is as its subscriber believes.
pub fn mistaken_change(believed: Subscription, edit rng: Rng) -> Change {
  if rng.chance(0.25) {
    return if believed is :active(_) { :move("") } else { :start("") }
  }

  match believed {
    :not_started => if rng.chance(0.5) { :suspend } else { :move(any_address(edit rng)) }
    :active(_) => :start(any_address(edit rng))
    :suspended(_) => :suspend
  }
}

// A clerk sees only the rejected change and the house's reason, and guesses what was meant.
pub fn clerks_resolution(rejected: Change, reason: Reason, edit rng: Rng) -> Resolution {
  if rng.chance(withdrawal_chance) { return :withdraw }
  if rng.chance(slip_chance) { return :correct(:start("")) }
  match (rejected, reason) {
    (:start(_), :blank_address) => :correct(:start(any_address(edit rng)))
    (:move(_), :blank_address) => :correct(:move(any_address(edit rng)))
    (:start(address), _) => :correct(:move(address))
    (:move(address), _) => :correct(:start(address))
    (:suspend, _) => :withdraw
  }
}

fn any_address(edit rng: Rng) -> Text {
  "{rng.between(1, 999)} {streets[rng.below(streets.size)]} St"
}

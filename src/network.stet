// Decides what becomes of each message.
import random { Rng }
import ./scenario { Scenario }

// What a message takes when nothing goes wrong. It varies, so messages overtake each other.
const shortest_trip = 5ms
const longest_trip = 50ms

// One copy of a message on its way.
pub data Trip { takes: Duration, is_delayed: Bool }

// Returns a trip for each copy that will arrive, which is none if the message is lost.
pub fn trips(scenario: Scenario, now: Duration, edit rng: Rng) -> List<Trip> {
  if not scenario.has_faults_at(now) { return [normal_trip(edit rng)] }
  if rng.below(100) < scenario.loss { return [] }

  var copies = List<Trip>()
  for _ in 0..(if rng.below(100) < scenario.repeats { 2 } else { 1 }) {
    var trip = normal_trip(edit rng)
    if rng.below(100) < scenario.delays {
      trip.takes += rng.between(0, scenario.max_delay.ms()) * 1ms
      trip.is_delayed = true
    }

    copies.push(trip)
  }

  copies
}

fn normal_trip(edit rng: Rng) -> Trip {
  Trip { takes: rng.between(shortest_trip.ms(), longest_trip.ms()) * 1ms, is_delayed: false }
}

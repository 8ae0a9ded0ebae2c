// Decides what becomes of each message.
import random { Rng }
import ./scenario { Scenario }

// What a message takes when nothing goes wrong. It varies, so messages overtake each other.
const shortest_trip = 5ms
const longest_trip = 50ms

// One copy of a message on its way. What it takes includes its delay.
pub data Trip { takes: Duration, delay: Duration? = none }

// Returns a trip for each copy that will arrive, which is none if the message is lost.
pub fn trips(scenario: Scenario, now: Duration, edit rng: Rng) -> List<Trip> {
  if not scenario.has_faults_at(now) { return [normal_trip(edit rng)] }
  if rng.below(100) < scenario.loss { return [] }

  var copies = List<Trip>()
  for _ in 0..(if rng.below(100) < scenario.repeats { 2 } else { 1 }) {
    var trip = normal_trip(edit rng)
    if rng.below(100) < scenario.delays {
      delay = rng.between(0, scenario.max_delay.ms()) * 1ms
      trip.takes += delay
      trip.delay = delay
    }

    copies.push(trip)
  }

  copies
}

fn normal_trip(edit rng: Rng) -> Trip {
  Trip { takes: rng.between(shortest_trip.ms(), longest_trip.ms()) * 1ms }
}

// Everything that decides a run, apart from its seed.
import cli
import ./messages { Subscriber }

pub type Count = Int where it >= 0, "can't be negative"
pub type Positive = Int where it >= 1, "has to be at least 1"
pub type Percent = Int where 0 <= it <= 100, "has to be from 0 to 100"
pub type Period = Duration where it >= 0s, "can't be negative"

pub data Scenario {
  publishers: Positive = 3,    // how many publisher nodes there are
  subscribers: Positive = 20,  // how many subscribers there are
  changes: Count = 200,        // how many changes they make in all
  duration: Period = 2m,       // how long the changes and the faults go on
  mistakes: Percent = 10,      // the percentage of changes that are mistakes
  clerk_time: Period = 20s,    // the longest that a clerk takes to get to a rejection
  no_clerk: Bool = false,      // leave rejected changes held for good
  loss: Percent = 20,          // the percentage of messages that are lost
  repeats: Percent = 10,       // the percentage of the rest that arrive twice
  delays: Percent = 10,        // the percentage of arrivals that are delayed
  max_delay: Period = 30s,     // the longest delay
  crashes: Count = 20,         // the most crashes, about half of them at the house
  dropped_saves: Percent = 0,  // the percentage of saves that disks only pretend to make
}

pub Scenario is cli.Cli

// The faults stop after a while, so that every run can end, and nothing has an excuse to be left
// over.
pub fn Scenario.has_faults_at(self, now: Duration) -> Bool { now < @duration }

// Subscribers and publishers are both numbered from 1, and subscribers are dealt out in turn.
pub fn Scenario.publisher_of(self, subscriber: Subscriber) -> Int {
  (Int(subscriber) - 1) % @publishers + 1
}

// The two messages that cross the network.
import ./subscription { Change, Reason }

pub type Subscriber = distinct Int where it >= 1

// Counts one subscriber's requests. A resent request keeps its serial. The next change gets the
// next serial, and so does a correction, so one serial always stands for one and the same entry.
pub type Serial = Int where it >= 1

// A change in an outbox. `number` is its place among its subscriber's changes, from 1. A cancel
// finds its change by that number, as a script's decision does. So a correction keeps it, and a
// withdrawal or a cancel leaves a gap.
pub data Entry { number: Int, change: Change }

pub type Verdict = applied | rejected(Reason)

// From a publisher to the house.
pub data Request { subscriber: Subscriber, serial: Serial, entry: Entry }

// From the house to the subscriber's publisher.
pub data Reply { subscriber: Subscriber, serial: Serial, verdict: Verdict }

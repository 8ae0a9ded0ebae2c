// The two messages that cross the network.
import ./subscription { Change, Reason }

pub type Subscriber = distinct Int where it >= 1

// Counts one subscriber's requests. A resent request keeps its serial. The next change gets the
// next serial, and so does a correction, so one serial always stands for one and the same entry.
pub type Serial = Int where it >= 1

// A change in an outbox. `number` is its place among its subscriber's changes, from 1. It's there
// for people to refer to, and a correction keeps it.
pub data Entry { number: Int, change: Change }

pub type Verdict = applied | rejected(Reason)

// From a publisher to the house.
pub data Request { subscriber: Subscriber, serial: Serial, entry: Entry }

// From the house to the subscriber's publisher.
pub data Reply { subscriber: Subscriber, serial: Serial, verdict: Verdict }

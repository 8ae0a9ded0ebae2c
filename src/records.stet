// Puts into words where each subscriber ends up, for --records.
import ./messages { Subscriber }
import ./scenario { Scenario }
import ./simulator { Ending }
import ./timeline { entry_text, record_text }

// Covers each subscriber who made a change, by rising number.
pub fn lines(scenario: Scenario, ending: Ending) -> List<Text> {
  disks = ending.disks
  var subscribers = List<Subscriber>(), listing = List<Text>()
  for _, outboxes in disks.outboxes { subscribers.append(outboxes.keys()) }
  subscribers.sort_by_int(subscriber => Int(subscriber))

  for subscriber in subscribers {
    listing.push("subscriber {Int(subscriber)}: {record_text(disks.account(subscriber).record)}")
    outbox = disks.outbox(scenario.publisher_of(subscriber), subscriber)
    for at, entry in outbox.queue {
      listing.push(
        if at == 0 and outbox.hold is some(reason) {
          "  held {entry_text(entry)}: {reason.description}"
        } else {
          "  waiting {entry_text(entry)}"
        }
      )
    }

    if ending.unused.get(subscriber) is some(theirs) {
      for unused in theirs {
        listing.push("  unused {unused.kind.name} on line {unused.number}")
      }
    }
  }

  listing
}

import ./audit { Audit, Violation }
import ./backlog { Unused }
import ./disks { Disks }
import ./house { Account }
import ./scenario { Percent }
import ./script
import ./subscription { Change, Subscription, judge }

test "subscribers come by rising number, with a held change as last corrected and those behind it" {
  (ann, bob, cy) = (Subscriber(10), Subscriber(9), Subscriber(2))
  var disks = Disks()
  disks.enroll(1, ann)
  disks.save_account(ann, Account { record: :suspended("3 Elm St") })
  disks.save_outbox(3, bob, :add(Entry { number: 1, change: :suspend }))
  disks.save_outbox(3, bob, :add(Entry { number: 2, change: :start("1 Oak St") }))
  disks.save_outbox(3, bob, :resolve(:correct(:move(""))))
  disks.save_outbox(3, bob, :hold(:blank_address))
  disks.enroll(2, cy)
  disks.save_account(cy, Account { record: :active("2 Ash St") })

  var unused = Map<Subscriber, List<Unused>>()
  unused[bob] = [
    Unused { line: 4, kind: :decision },
    Unused { line: 7, kind: :cancel },
    Unused { line: 12, kind: :decision },
  ]
  expect lines(Scenario {}, Ending { disks, unused }) == [
    `subscriber 2: active at "2 Ash St"`,
    "subscriber 9: not started",
    `  held #1 (move to ""): the address is blank`,
    `  waiting #2 (start at "1 Oak St")`,
    "  unused decision on line 4",
    "  unused cancel on line 7",
    "  unused decision on line 12",
    `subscriber 10: suspended at "3 Elm St"`,
  ]
}

// A generated line of a script. There are few values, so that lines often meet and tie.
type Few = Int where 1 <= it <= 3
type Tick = Int where 0 <= it <= 7
type Address = blank | elm | oak
type Wish = start(Address) | suspend | move(Address)

type Deed =
  | change(who: Few, Wish)
  | decision(who: Few, number: Few, correction: Wish?)
  | house_down(Tick)
  | publisher_down(is_first: Bool, Tick)

// Some of these are closer than a message's trip, and some further apart than the simulator's
// patience.
const ticks = [0s, 20ms, 50ms, 1s, 3s, 10s, 2m, 10m]

fn Wish.change(self) -> Change {
  match self {
    :start(address) => :start(if address is :blank { "" } else { address.name })
    :suspend => :suspend
    :move(address) => :move(if address is :blank { "" } else { address.name })
  }
}

fn Wish.written(self) -> Text {
  match @change() {
    :start(address) => "start {address}"
    :suspend => "suspend"
    :move(address) => "move {address}"
  }
}

// Gives each decision its change, so that the file isn't refused.
fn completed(drafted: [(Tick, Deed)]) -> List<(Tick, Deed)> {
  var day = copy drafted
  for (_, deed) in drafted {
    :decision(who, number, _) = deed else continue
    while day.count(((_, other)) => other is :change(them, _) and them == who) < number {
      day.push((3, :change(who, :suspend)))
    }
  }

  day
}

fn file_of(day: [(Tick, Deed)]) -> Text {
  day
    .map(
      ((at, deed)) => "{ticks[at]} " + match deed {
        :change(who, wish) => "{who} {wish.written()}"
        :decision(who, number, some(wish)) => "clerk {who} #{number} correct {wish.written()}"
        :decision(who, number, none) => "clerk {who} #{number} withdraw"
        :house_down(length) => "down house {ticks[length]}"
        :publisher_down(is_first, length) =>
          "down publisher {if is_first { 1 } else { 2 }} {ticks[length]}"
      }
    )
    .join("\n")
}

// What the ticket says --records prints. It has no nodes, no network, no clock and no outages.
fn plain_records(day: [(Tick, Deed)], no_clerk: Bool) -> List<Text> {
  in_turn = List
    .filled_by(day.size, index => (index + 1, day[index].1))
    .sorted_by(((line, _)) => (day[line - 1].0, line))
  var listing = List<Text>()
  for subscriber in 1..=3 {
    var changes = List<Change>(), decisions = List<(Int, Int, Wish?)>()
    for (line, deed) in in_turn {
      if deed is :change(who, wish) and who == subscriber { changes.push(wish.change()) }
      if deed is :decision(who, number, correction) and who == subscriber {
        decisions.push((line, number, correction))
      }
    }

    if changes.is_empty() { continue }
    var record = Subscription.not_started, done = 0, notes = List<Text>()
    while done < changes.size {
      match judge(record, changes[done]) {
        :valid(next) => {
          record = next
          done += 1
        }
        :invalid(reason) => {
          next = if no_clerk {
            none
          } else {
            decisions.find_where(decision => decision.1 == done + 1)
          }

          at = next else {
            notes.push("  held #{done + 1} ({change_text(changes[done])}): {reason.description}")
            break
          }

          if decisions.remove(at).2 is some(wish) {
            changes[done] = wish.change()
          } else {
            done += 1
          }
        }
      }
    }

    for at in done + 1..changes.size {
      notes.push("  waiting #{at + 1} ({change_text(changes[at])})")
    }

    for (line, _, _) in decisions.sorted_by(decision => decision.0) {
      notes.push("  unused decision on line {line}")
    }

    listing.push("subscriber {subscriber}: {record_text(record)}")
    listing.append(notes)
  }

  listing
}

fn audited_records(day: [(Tick, Deed)], scenario: Scenario, seed: Int) -> List<Text> {
  parsed = script.parse(file_of(day), scenario.publishers)
  var audit = Audit(scenario, parsed)
  ending = simulator.run(scenario, seed, (now, event) => audit.watch(now, event), parsed)
  audit.finish(ending.disks)
  lines(scenario, ending)
}

test "with honest disks, a script's changes and decisions alone decide the records" (
  drafted: List<(Tick, Deed)>,
  seed: Int,
  rates: (Percent, Percent, Percent),
  crashes: u8,
  duration: Tick,
  no_clerk: Bool,
) {
  day = completed(drafted)
  (loss, repeats, delays) = rates
  scenario = Scenario {
    publishers: 2,
    loss,
    repeats,
    delays,
    crashes,
    no_clerk,
    duration: ticks[duration],
  }

  expect audited_records(day, scenario, seed) == plain_records(day, no_clerk)
}

test "with lying disks, a script's run ends, and either has those records or fails the audit" (
  drafted: List<(Tick, Deed)>,
  first_seed: u32,
  no_clerk: Bool,
) {
  day = completed(drafted)
  scenario = Scenario { publishers: 2, repeats: 30, delays: 30, dropped_saves: 10, no_clerk }
  for seed in Int(first_seed)..Int(first_seed) + 5 {
    listing = audited_records(day, scenario, seed) catch Violation(_) { continue }
    expect listing == plain_records(day, no_clerk)
  }
}

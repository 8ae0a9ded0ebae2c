import ./audit { Violation, run_under_audit }
import ./backlog { UnusedLine }
import ./disks { Disks }
import ./house { Account }
import ./messages { Entry }
import ./scenario { Percent }
import ./script
import ./subscription { Change, Subscription, judge }
import ./timeline { change_text }

test "subscribers come by rising number, with a held change as last corrected and those behind it" {
  (ann, bob, cy) = (Subscriber(10), Subscriber(9), Subscriber(2))
  var disks = Disks()
  disks.enroll(1, ann)
  disks.save_account(ann, Account { record: :suspended("3 Elm St") })
  disks.save_outbox(3, bob, :add(Entry { number: 1, change: :suspend }))
  disks.save_outbox(3, bob, :add(Entry { number: 2, change: :start("1 Oak St") }))
  disks.save_outbox(3, bob, :resolve(:correct(:move(""))))
  disks.save_outbox(3, bob, :hold(:blank_address))
  disks.enroll(2, cy)
  disks.save_account(cy, Account { record: :active("2 Ash St") })

  var unused = Map<Subscriber, List<UnusedLine>>()
  unused[bob] = [
    UnusedLine { number: 4, kind: :decision },
    UnusedLine { number: 7, kind: :cancel },
    UnusedLine { number: 12, kind: :decision },
  ]
  expect lines(Scenario {}, Ending { disks, unused }) == [
    `subscriber 2: active at "2 Ash St"`,
    "subscriber 9: not started",
    `  held #1 (move to ""): the address is blank`,
    `  waiting #2 (start at "1 Oak St")`,
    "  unused decision on line 4",
    "  unused cancel on line 7",
    "  unused decision on line 12",
    `subscriber 10: suspended at "3 Elm St"`,
  ]
}

// A generated line of a script. There are few values, so that lines often meet and tie.
type Few = Int where 1 <= it <= 3
type Tick = Int where 0 <= it <= 7
type Address = blank | elm | oak
type Wish = start(Address) | suspend | move(Address)

type Deed =
  | change(who: Few, Wish)
  | decision(who: Few, number: Few, correction: Wish?)
  | cancel(who: Few, number: Few)
  | house_down(Tick)
  | publisher_down(is_first: Bool, Tick)

// Some of these are closer than a message's trip, and some further apart than the simulator's
// patience.
const ticks = [0s, 20ms, 50ms, 1s, 3s, 10s, 2m, 10m]

fn Wish.change(self) -> Change {
  match self {
    :start(address) => :start(if address is :blank { "" } else { address.name })
    :suspend => :suspend
    :move(address) => :move(if address is :blank { "" } else { address.name })
  }
}

fn Wish.written(self) -> Text {
  match @change() {
    :start(address) => "start {address}"
    :suspend => "suspend"
    :move(address) => "move {address}"
  }
}

// Gives each decision its change, and each cancel an earlier one, so that the file isn't refused.
fn completed(drafted: [(Tick, Deed)]) -> List<(Tick, Deed)> {
  var day = List<(Tick, Deed)>()
  for (at, deed) in drafted {
    while deed is :cancel(who, number)
        and day.count(
          ((made_at, other)) => made_at <= at and other is :change(them, _) and them == who
        ) < number {
      day.push((at / 2, :change(who, :suspend)))
    }

    day.push((at, deed))
  }

  for (_, deed) in drafted {
    :decision(who, number, _) = deed else continue
    while day.count(((_, other)) => other is :change(them, _) and them == who) < number {
      day.push((3, :change(who, :suspend)))
    }
  }

  day
}

fn file_of(day: [(Tick, Deed)]) -> Text {
  day
    .map(
      ((at, deed)) => "{ticks[at]} " + match deed {
        :change(who, wish) => "{who} {wish.written()}"
        :decision(who, number, some(wish)) => "clerk {who} #{number} correct {wish.written()}"
        :decision(who, number, none) => "clerk {who} #{number} withdraw"
        :cancel(who, number) => "{who} cancel #{number}"
        :house_down(length) => "down house {ticks[length]}"
        :publisher_down(is_first, length) =>
          "down publisher {if is_first { 1 } else { 2 }} {ticks[length]}"
      }
    )
    .join("\n")
}

// A subscriber of the plain model, whose changes reach the house in no time.
type Plain {
  record: Subscription = :not_started,
  made: Int = 0,
  outbox: List<Entry> = [],                 // Between lines, the first of these is held.
  decisions: List<(Int, Int, Wish?)> = [],  // The unused ones: line, change and correction.
  unused_cancels: List<Int> = [],
}

// Goes as far as it can without another line of the script.
fn Plain.settle(edit self, no_clerk: Bool) {
  while not @outbox.is_empty() {
    if judge(@record, @outbox[0].change) is :valid(next) {
      @record = next
      _ = @outbox.remove(0)
      continue
    }

    if no_clerk { return }
    at = @decisions.find_where(decision => decision.1 == @outbox[0].number) else return
    if @decisions.remove(at).2 is some(wish) {
      @outbox[0].change = wish.change()
    } else {
      _ = @outbox.remove(0)
    }
  }
}

fn Plain.notes(self) -> List<Text> {
  var notes = List<Text>()
  for at, entry in @outbox {
    name = "#{entry.number} ({change_text(entry.change)})"
    if at == 0 and judge(@record, entry.change) is :invalid(reason) {
      notes.push("  held {name}: {reason.description}")
    } else {
      notes.push("  waiting {name}")
    }
  }

  for line in (@decisions.map(decision => decision.0) + @unused_cancels).sorted() {
    kind = if @unused_cancels.has(line) { "cancel" } else { "decision" }
    notes.push("  unused {kind} on line {line}")
  }

  notes
}

// What --records has to print, by README.md's rules for a script. This model has no nodes, no
// network, no clock and no outages.
fn plain_records(day: [(Tick, Deed)], no_clerk: Bool) -> List<Text> {
  in_turn = List
    .filled_by(day.size, index => (index + 1, day[index].1))
    .sorted_by(((line, _)) => (day[line - 1].0, line))
  var listing = List<Text>()
  for subscriber in 1..=3 {
    var plain = Plain {}
    for (line, deed) in in_turn {
      match deed {
        :change(who, wish) if who == subscriber => {
          plain.made += 1
          plain.outbox.push(Entry { number: plain.made, change: wish.change() })
        }
        :decision(who, number, correction) if who == subscriber => {
          plain.decisions.push((line, number, correction))
        }
        :cancel(who, number) if who == subscriber => {
          if plain.outbox.find_where(entry => entry.number == number) is some(at) and at > 0 {
            _ = plain.outbox.remove(at)
          } else {
            plain.unused_cancels.push(line)
          }
        }
        else => {}
      }

      plain.settle(no_clerk)
    }

    if plain.made == 0 { continue }
    listing.push("subscriber {subscriber}: {record_text(plain.record)}")
    listing.append(plain.notes())
  }

  listing
}

fn audited_records(day: [(Tick, Deed)], scenario: Scenario, seed: Int) -> List<Text> {
  run = run_under_audit(scenario, seed, script.parse(file_of(day), scenario.publishers))
  if run.violation is some(violation) { fail violation }
  lines(scenario, run.ending else panic("a run that passed has ended"))
}

test "with honest disks, a script's changes, decisions and cancels alone decide the records" (
  drafted: List<(Tick, Deed)>,
  seed: Int,
  rates: (Percent, Percent, Percent),
  crashes: u8,
  duration: Tick,
  no_clerk: Bool,
) {
  day = completed(drafted)
  (loss, repeats, delays) = rates
  scenario = Scenario {
    publishers: 2,
    loss,
    repeats,
    delays,
    crashes,
    no_clerk,
    duration: ticks[duration],
  }

  expect audited_records(day, scenario, seed) == plain_records(day, no_clerk)
}

// Lines that are drawn freely seldom give one subscriber a hold, a decision and a cancel together.
test "a cancel's race with a rejection, a clerk and a crash never shows in the records" (
  changes: [(Tick, Wish); 3],
  decisions: [(Tick, Wish?); 3],
  cancels: [(Tick, Few); 2],
  outages: [(Tick, Tick); 2],
  first_seed: u32,
  duration: Tick,
) {
  var drafted = List<(Tick, Deed)>()
  for (at, wish) in changes { drafted.push((at / 2, :change(1, wish))) }
  for index, (at, correction) in decisions {
    drafted.push((at, :decision(1, max(index, 1), correction)))
  }

  for (at, number) in cancels { drafted.push((at, :cancel(1, number))) }
  drafted.push((outages[0].0, :house_down(outages[0].1)))
  drafted.push((outages[1].0, :publisher_down(true, outages[1].1)))

  day = completed(drafted)
  scenario = Scenario { publishers: 1, crashes: 100, repeats: 30, duration: ticks[duration] }
  for seed in Int(first_seed)..Int(first_seed) + 5 {
    expect audited_records(day, scenario, seed) == plain_records(day, false)
  }
}

test "with lying disks, a script's run ends, and either has those records or fails the audit" (
  drafted: List<(Tick, Deed)>,
  first_seed: u32,
  no_clerk: Bool,
) {
  day = completed(drafted)
  scenario = Scenario { publishers: 2, repeats: 30, delays: 30, dropped_saves: 10, no_clerk }
  for seed in Int(first_seed)..Int(first_seed) + 5 {
    listing = audited_records(day, scenario, seed) catch Violation(_) { continue }
    expect listing == plain_records(day, no_clerk)
  }
}

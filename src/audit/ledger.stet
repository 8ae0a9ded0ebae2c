// The audit's books. They take each save at its word, and say what each subscriber is owed.
part of audit

// How a change may leave an outbox without taking effect, and what's broken if it comes back.
table Removal  | rule: Rule {
  withdrawal   | :held_up
  cancellation | :right_record
}

// What the audit knows of one subscriber.
type Ledger {
  subscriber: Subscriber,
  made: Int = 0,
  // The changes that have yet to take effect, oldest first. A cancelled one is only taken out when
  // it would come to the front.
  owed: Deque<Entry> = Deque(),
  removed: Map<Int, Removal> = Map(),  // By change number.
  is_held: Bool = false,  // The oldest owed change was rejected, and no clerk has acted.
  last_rejected: Request? = none,
  silent_since: Duration = 0s,  // When a request was last sent, or became due.
  has_restarted: Bool = false,  // The publisher has restarted, and not yet resent.
  stage: Stage = :unsent,
  in_transit: Int = 0,  // How many copies of this subscriber's messages are on their way.
  record: Subscription = :not_started,
  has_disk_lied: Bool = false,  // A save for this subscriber was dropped, with or without a loss.
}

// Enters a publisher's save, and returns what's lost if its disk drops it.
fn Ledger.publisher_saved(edit self, now: Duration, update: Update) -> Loss? {
  match update {
    :add(entry) => @enter_change(now, entry)
    :resolve(resolution) => @enter_decision(now, resolution)
    :cancel(number) => @enter_cancel(number)
    // These are the publisher's own bookkeeping. If they're wrong, it shows at the house. If
    // they're dropped, the publisher resends, and hears the verdict again.
    :acknowledge | :hold(_) => none
  }
}

fn Ledger.enter_change(edit self, now: Duration, entry: Entry) -> Loss {
  if entry.number != @made + 1 {
    fail @violation(:none_lost, "change #{@made + 1} was saved as #{entry.number}")
  }

  if @owed.is_empty() { @silent_since = now }
  @made += 1
  @owed.push_back(entry)
  :change(entry.number)
}

fn Ledger.enter_decision(edit self, now: Duration, resolution: Resolution) -> Loss {
  if not @is_held {
    fail @violation(:held_up, "a clerk touched a change that wasn't rejected")
  }

  number = @owed[0].number
  @is_held = false
  @silent_since = now
  match resolution {
    :correct(change) => {
      @owed[0].change = change
      :change(number)
    }
    :withdraw => {
      @removed[number] = :withdrawal
      @settle_oldest()
      :removal(number, :withdrawal)
    }
  }
}

fn Ledger.enter_cancel(edit self, number: Int) -> Loss {
  if not @is_behind_hold(number) {
    fail @violation(:held_up, "change #{number} was cancelled, but wasn't behind a held change")
  }

  @removed[number] = :cancellation
  :removal(number, :cancellation)
}

fn Ledger.is_behind_hold(self, number: Int) -> Bool {
  @is_held and @due() < number <= @made and not @removed.has(number)
}

fn Ledger.settle_oldest(edit self) {
  @owed.pop_front()
  while @owed.first() is some(entry) and @removed.has(entry.number) { @owed.pop_front() }
}

// Enters the house's verdict, and returns what's lost if its disk drops it.
fn Ledger.house_saved(edit self, request: Request, account: Account) -> Loss? {
  if @is_rejected_again(request, account) { return none }
  entry = request.entry
  @check_turn(entry)
  expected = record_after(@record, entry.change)
  if (account.verdict is :applied) != (expected is not none) {
    fail @violation(:right_record, "change #{entry.number} got the wrong verdict")
  }

  if expected is some(record) {
    @record = record
    @settle_oldest()
  } else {
    @is_held = true
    @last_rejected = request
  }

  if account.record != @record {
    fail @violation(:right_record, "change #{entry.number} left the wrong record")
  }

  if account.verdict is :applied { :change(entry.number) } else { none }
}

// If its disk lied, the house may have forgotten a rejection. Making it again harms nobody.
fn Ledger.is_rejected_again(self, request: Request, account: Account) -> Bool {
  @has_disk_lied
    and request == @last_rejected
    and account.verdict is :rejected(_)
    and account.record == @record
}

// The number of the oldest change that's owed, or else of the next to be made.
fn Ledger.due(self) -> Int { @owed.first()?.number else (@made + 1) }

// The house may judge only the oldest change that's owed, as it stands now.
fn Ledger.check_turn(self, entry: Entry) {
  name = "change #{entry.number}"
  due = @due()
  if entry.number > @made { fail @violation(:right_record, "{name} was never made") }
  if @removed.get(entry.number) is some(removal) {
    fail @violation(removal.rule, "{name} came back after {removal.name}")
  }

  if entry.number < due {
    fail @violation(:only_once, "{name} was judged after it took effect")
  }

  if @is_held {
    fail @violation(:held_up, "{name} was judged while #{due} was held")
  }

  if entry.number > due {
    fail @violation(:in_order, "{name} was judged before #{due}")
  }

  if entry != @owed[0] {
    fail @violation(:held_up, "{name} was judged in a form that's not current")
  }
}

// An outbox has to end with just the changes that are owed.
fn Ledger.check_left_over(self, queue: Deque<Entry>) {
  for entry in queue {
    number = entry.number
    if @removed.get(number) is some(removal) { fail still_in_outbox(@subscriber, number, removal) }

    if number < @due() {
      fail @violation(:others_flow, "change #{number} is still in the outbox after it took effect")
    }
  }

  if queue != @owed.filter(entry => not @removed.has(entry.number)) {
    fail @violation(:none_lost, "the outbox doesn't hold just the changes that are owed")
  }
}

fn Ledger.violation(self, rule: Rule, detail: Str) -> Violation {
  Violation { rule, subscriber: @subscriber, detail }
}

fn never_took_effect(subscriber: Subscriber, number: Int) -> Violation {
  Violation { rule: :none_lost, subscriber, detail: "change #{number} never took effect" }
}

fn still_in_outbox(subscriber: Subscriber, number: Int, removal: Removal) -> Violation {
  detail = "change #{number} is still in the outbox after {removal.name}"
  Violation { rule: removal.rule, subscriber, detail }
}

// Returns none if the change is invalid.
fn record_after(record: Subscription, change: Change) -> Subscription? {
  match (change, record) {
    (:start(address) | :move(address), _) if address.is_blank() => none
    (:start(address), :not_started | :suspended(_)) => :active(address)
    (:move(address), :active(_)) => :active(address)
    (:move(address), :suspended(_)) => :suspended(address)
    (:suspend, :active(address)) => :suspended(address)
    else => none
  }
}

// All that a publisher saves for one subscriber. Each subscriber has a queue of their own, so a
// hold on one can't block another.
import ./messages { Entry, Serial }
import ./subscription { Change, Reason }

pub type Outbox {
  pub readonly queue: Deque<Entry> = Deque(),  // The changes that aren't settled, oldest first.
  pub readonly made: Int = 0,                  // How many changes the subscriber has ever made.
  pub readonly serial: Serial = 1,             // The serial that the oldest change is sent with.
  pub readonly hold: Reason? = none,           // Why the oldest change was rejected, if it was.
}
  claim @hold is none or not @queue.is_empty()
  claim numbers_rise(@queue.items(), @made)

// What a clerk decides to do with a rejected change.
pub type Resolution = correct(Change) | withdraw

// One atomic write to an outbox. All but `add` and `cancel` are about its oldest change.
pub type Update =
  | add(Entry)
  | acknowledge
  | hold(Reason)
  | resolve(Resolution)
  | cancel(number: Int)

pub fn Outbox.new() -> Outbox { Outbox {} }

// Whether there's a request to send. Otherwise the outbox is empty or held.
pub fn Outbox.is_sending(self) -> Bool { @hold is none and not @queue.is_empty() }

// Whether the request with this serial is the one to send, and to keep sending.
pub fn Outbox.awaits(self, serial: Serial) -> Bool { serial == @serial and @is_sending() }

// Where the change with this number is in the queue, if it's waiting behind a held change.
pub fn Outbox.place_behind_hold(self, number: Int) -> Int? {
  claim if result is some(at) {
    @hold is not none and 0 < at < @queue.size and @queue[at].number == number
  }

  claim if result is none and @hold is not none {
    every at in 1..@queue.size { @queue[at].number != number }
  }

  if @hold is none { return none }
  var low = 1, high = @queue.size
  while low < high {
    invariant 1 <= low and high <= @queue.size
    invariant every at in 1..@queue.size { @queue[at].number != number or low <= at < high }

    middle = low + (high - low) / 2
    if @queue[middle].number == number { return middle }
    if @queue[middle].number < number { low = middle + 1 } else { high = middle }
  }

  none
}

pub fn Outbox.apply(edit self, update: Update) {
  require update is :add(_) or not @queue.is_empty()
  require if update is :add(entry) { entry.number > @made }

  claim is_updated(old self, update, self)

  match update {
    :add(entry) => {
      @queue.push_back(entry)
      @made = entry.number
    }
    :acknowledge | :resolve(:withdraw) => {
      @next_request()
      @queue.pop_front()
    }
    :hold(reason) => @hold = reason
    :resolve(:correct(change)) => {
      @next_request()
      @queue.set(0, Entry { number: @queue[0].number, change })
    }
    :cancel(number) => {
      @queue.remove(@place_behind_hold(number) else panic("only a waiting change is cancelled"))
    }
  }
}

// A different entry is coming to the front, so replies about the old one must no longer match.
fn Outbox.next_request(edit self) {
  @serial += 1
  @hold = none
}

// There are gaps where changes were cancelled.
spec fn numbers_rise(queue: [Entry], made: Int) -> Bool {
  (every entry in queue { entry.number <= made })
    and every later in 0..queue.size, at in 0..later { queue[at].number < queue[later].number }
}

pub spec fn is_updated(before: Outbox, update: Update, after: Outbox) -> Bool {
  (had, queue) = (before.queue.items(), after.queue.items())
  made = if update is :add(entry) { entry.number } else { before.made }
  after.made == made and match update {
    :add(entry) =>
      queue == had + [entry] and after.serial == before.serial and after.hold == before.hold
    :hold(reason) => queue == had and after.serial == before.serial and after.hold == reason
    :acknowledge | :resolve(:withdraw) => {
      had.size > 0
        and queue == had[1..]
        and after.serial == before.serial + 1
        and after.hold is none
    }
    :resolve(:correct(change)) => {
      had.size > 0
        and queue == had.with_item_at(0, Entry { number: had[0].number, change })
        and after.serial == before.serial + 1
        and after.hold is none
    }
    :cancel(number) => {
      before.place_behind_hold(number) is some(at)
        and queue == had.without(at)
        and after.serial == before.serial
        and after.hold == before.hold
    }
  }
}

pub spec fn can_update(outbox: Outbox, update: Update) -> Bool {
  match update {
    :add(entry) => entry.number > outbox.made
    :acknowledge | :hold(_) | :resolve(_) => not outbox.queue.is_empty()
    :cancel(number) => outbox.place_behind_hold(number) is not none
  }
}

// The simulated clock, and what's due to happen on it.

// A Duration stops growing at about 36,000 years, where events would lose their order.
const end_of_time = 24h * 365 * 30_000

pub type OutOfTime {}

type Appointment<T> { at: Duration, order: Int, item: T }

pub type Agenda<T> {
  pub readonly now: Duration = 0s,  // The time since the run began.
  appointments: Heap<Appointment<T>> = Heap(),
  added: Int = 0,
}

pub fn Agenda.new<T>() -> Agenda<T> { Agenda {} }

pub fn Agenda.add(edit self, wait: Duration, take item: T) {
  require wait >= 0s

  @added += 1
  @appointments.push(Appointment { at: @now + wait, order: @added, item }, comes_first)
}

// Moves the clock on to the next item, and returns it.
pub fn Agenda.next(edit self) -> T? {
  Appointment { at, item, .. } = try @appointments.pop(comes_first)
  check_reachable(at)
  @now = at
  item
}

pub fn check_reachable(at: Duration) {
  if at > end_of_time { fail OutOfTime {} }
}

// Ties go to the item that was added first, so a run doesn't depend on how the heap breaks them.
fn comes_first<T>(a: Appointment<T>, b: Appointment<T>) -> Bool {
  (a.at, a.order) < (b.at, b.order)
}

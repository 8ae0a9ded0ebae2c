import ./house { Account }
import ./messages { Entry, Request, Verdict }

const entry = Entry { number: 1, change: :suspend }

fn judged(subscriber: Int, verdict: Verdict) -> Event {
  request = Request { subscriber: Subscriber(subscriber), serial: 1, entry }
  :house_saved(request, Account { verdict })
}

test "a change counts as flowing past a hold only until the clerk acts, or the run ends" {
  var tally = Tally()
  tally.count(judged(1, :rejected(:never_started)))
  tally.count(judged(2, :applied))
  if each(true, false) {
    tally.count(:publisher_saved(Subscriber(1), :resolve(:withdraw)))
  } else {
    tally.begin_run()
  }

  tally.count(judged(2, :applied))
  expect tally.applied == 2 and tally.applied_during_holds == 1
}

test "a request that's rejected again counts once in each run, and holds nobody again" {
  var tally = Tally()
  rejection = judged(1, :rejected(:never_started))
  for event in [rejection, :publisher_saved(Subscriber(1), :resolve(:withdraw)), rejection] {
    tally.count(event)
  }

  expect tally.rejected == 1 and tally.held.is_empty()

  tally.begin_run()
  tally.count(rejection)
  expect tally.rejected == 2
}

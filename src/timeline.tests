import ./house { Account }
import ./messages { Reply, Request, Subscriber }

const ann = Subscriber(5)
const entry = Entry { number: 2, change: :move("2 Oak St") }
const request = Request { subscriber: ann, serial: 3, entry }

fn shown(event: Event) -> Text { line(Scenario {}, 61005ms, event) }

test "a line says when, about whom, who and what" {
  expect shown(:publisher_saved(ann, :add(entry)))
    == `  61.005  subscriber 5    publisher 2  saves change #2 (move to "2 Oak St")`
  expect shown(:publisher_saved(ann, :resolve(:withdraw)))
    == "  61.005  subscriber 5    clerk        withdraws the held change"
  expect shown(:publisher_saved(ann, :cancel(3)))
    == "  61.005  subscriber 5    publisher 2  cancels change #3"
  expect shown(:sent(:request(request))).ends_with("publisher 2  sends request 3 (change #2)")
  expect shown(:sent(:reply(Reply { subscriber: ann, serial: 3, verdict: :applied })))
    .ends_with("house        sends reply 3 (applied)")
  expect shown(:crashed(:house, :after_saving))
    == "  61.005                  house        CRASHES after saving, before it can reply"
}

test "a verdict comes with the new record, or the reason" {
  expect shown(:house_saved(request, Account { record: :suspended("2 Oak St") }))
    .ends_with(`applies change #2 (move to "2 Oak St"): now suspended at "2 Oak St"`)
  expect shown(:house_saved(request, Account { verdict: :rejected(:never_started) }))
    .ends_with(`rejects change #2 (move to "2 Oak St"): the subscription never started`)
}

import ./messages { Entry }

const ann = Subscriber(1)
const bob = Subscriber(2)

test "a save is found under its own publisher and subscriber, and nowhere else" {
  entry = Entry { number: 1, change: :suspend }
  var disks = Disks()
  disks.save_outbox(1, ann, :add(entry))
  disks.save_account(ann, Account { judged: 1 })
  disks.enroll(1, each(ann, bob))

  expect disks.outbox(1, ann).queue.into_list() == [entry] and disks.account(ann).judged == 1
  expect disks.outbox(1, bob) == Outbox() and disks.outbox(2, ann) == Outbox()
  expect disks.account(bob) == Account {}
  expect disks.senders_at(1) == [ann] and disks.senders_at(2).is_empty()
}

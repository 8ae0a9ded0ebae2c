import ./disks { Disks }
import ./house { Account }

test "subscribers come by rising number, with a held change as last corrected and those behind it" {
  (ann, bob, cy) = (Subscriber(10), Subscriber(9), Subscriber(2))
  var disks = Disks()
  disks.enroll(1, ann)
  disks.save_account(ann, Account { record: :suspended("3 Elm St") })
  disks.save_outbox(3, bob, :add(Entry { number: 1, change: :suspend }))
  disks.save_outbox(3, bob, :add(Entry { number: 2, change: :start("1 Oak St") }))
  disks.save_outbox(3, bob, :resolve(:correct(:move(""))))
  disks.save_outbox(3, bob, :hold(:blank_address))
  disks.enroll(2, cy)
  disks.save_account(cy, Account { record: :active("2 Ash St") })

  var unused_decisions = Map<Subscriber, List<Int>>()
  unused_decisions[bob] = [4, 12]
  expect lines(Scenario {}, Ending { disks, unused_decisions }) == [
    `subscriber 2: active at "2 Ash St"`,
    "subscriber 9: not started",
    `  held #1 (move to ""): the address is blank`,
    `  waiting #2 (start at "1 Oak St")`,
    "  unused decision on line 4",
    "  unused decision on line 12",
    `subscriber 10: suspended at "3 Elm St"`,
  ]
}

const suspension = Entry { number: 1, change: :suspend }
const relocation = Entry { number: 2, change: :move("2 Oak St") }

fn after(updates: [Update]) -> Outbox {
  var outbox = Outbox()
  for update in [Update.add(suspension), Update.add(relocation)] { outbox.apply(update) }
  for update in updates { outbox.apply(update) }
  outbox
}

test "an empty outbox awaits nothing" { expect not Outbox().awaits(1) }

test "an acknowledgment brings up the next change, under the next serial" {
  expect after([]).awaits(1) and not after([]).awaits(2)

  outbox = after([:acknowledge])
  expect outbox.queue.into_list() == [relocation]
  expect outbox.awaits(2) and not outbox.awaits(1)
}

test "a hold keeps the changes, and stops the sending" {
  outbox = after([:hold(:never_started)])
  expect outbox.queue.into_list() == [suspension, relocation]
  expect not outbox.awaits(each(1, 2))
}

test "a correction takes the rejected change's place, under a new serial" {
  outbox = after([:hold(:never_started), :resolve(:correct(:start("1 Elm St")))])
  expect outbox.queue.into_list() == [Entry { number: 1, change: :start("1 Elm St") }, relocation]
  expect outbox.awaits(2)
}

test "a withdrawal releases the changes behind it" {
  outbox = after([:hold(:never_started), :resolve(:withdraw)])
  expect outbox.queue.into_list() == [relocation]
  expect outbox.awaits(2)
}

type Number = Int where 0 <= it <= 10

test "a cancel takes out just the change that it names, and the others keep their numbers" (
  cancels: List<Number>,
) {
  var outbox = Outbox(), left = List<Int>()
  for number in 1..=9 {
    outbox.apply(:add(Entry { number, change: :suspend }))
    left.push(number)
  }

  outbox.apply(:hold(:never_started))
  for number in cancels {
    is_waiting = number != 1 and left.has(number)
    expect (outbox.place_behind_hold(number) is not none) == is_waiting
    if is_waiting {
      outbox.apply(:cancel(number))
      left.retain(other => other != number)
    }
  }

  expect outbox.queue.map(entry => entry.number) == left
  expect outbox.made == 9 and outbox.serial == 1 and outbox.hold == :never_started
}

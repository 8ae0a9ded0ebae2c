test "items come out by time, and ties in the order they were added" (waits: List<u8>) {
  var agenda = Agenda.new<Int>(), expected = List<(Duration, Int)>()
  for item, wait in waits {
    agenda.add(Int(wait % 4) * 1s, item)
    expected.push((Int(wait % 4) * 1s, item))
  }

  for (at, item) in expected.sorted() { expect agenda.next() == item and agenda.now == at }
  expect agenda.next() is none
}

test "a wait counts from the current time, and can't run off the end of the clock" {
  var agenda = Agenda.new<Int>()
  agenda.add(end_of_time - 1s, 1)
  expect agenda.next() == 1
  agenda.add(2s, 2)
  expect agenda.next() fails OutOfTime {}
}

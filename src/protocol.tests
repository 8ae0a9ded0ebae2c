// These show that the proved model does real work, and isn't safe just by standing still.

test "a change takes effect once, though the house crashes before acknowledging it" {
  var protocol = Protocol(Subscriber(1))
  protocol.take_step(:make(:start("1 Elm St")), :no_crash)
  protocol.take_step(:fire_timer(0), :no_crash)
  protocol.take_step(:deliver_request(0), :between_effects)
  expect protocol.state.applied == [:start("1 Elm St")] and protocol.state.replies.is_empty()

  protocol.round_trip()
  expect protocol.state.applied == [:start("1 Elm St")] and protocol.state.outbox.queue.is_empty()
}

test "a rejected change holds up the next one until it's corrected, and its copies do nothing" {
  var protocol = Protocol(Subscriber(1))
  protocol.take_step(:make(:move("1 Elm St")), :no_crash)
  protocol.take_step(:make(:suspend), :between_effects)
  protocol.round_trip()
  expect protocol.state.outbox.hold == :never_started and protocol.state.applied.is_empty()

  correction = Decision { serial: 1, resolution: :correct(:start("1 Elm St")) }
  protocol.take_step(:decide(correction), :between_effects)
  protocol.take_step(:deliver_reply(0), :no_crash)
  protocol.round_trip()
  protocol.take_step(:deliver_request(0), :no_crash)
  protocol.round_trip()
  expect protocol.state.applied == [:start("1 Elm St"), :suspend]
  expect protocol.state.account.record == :suspended("1 Elm St")
}

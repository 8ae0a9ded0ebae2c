// These show that the proved model does real work, and isn't safe just by standing still.

const ann = Subscriber(1)
const bob = Subscriber(4)  // He has the same publisher.

test "a change takes effect once, though the house crashes before acknowledging it" {
  var protocol = Protocol(Scenario {}, ann)
  protocol.take_step(:make(ann, :start("1 Elm St")), :no_crash)
  protocol.take_step(:fire_timer(0), :no_crash)
  protocol.take_step(:deliver_request(0), :between_effects)
  expect protocol.state.applied == [:start("1 Elm St")] and protocol.state.replies.is_empty()

  protocol.round_trip()
  expect protocol.state.applied == [:start("1 Elm St")] and protocol.state.outbox().queue.is_empty()
}

test "a rejected change holds up the next one until it's corrected, and its copies do nothing" {
  var protocol = Protocol(Scenario {}, ann)
  protocol.take_step(:make(ann, :move("1 Elm St")), :no_crash)
  protocol.take_step(:make(ann, :suspend), :between_effects)
  protocol.round_trip()
  expect protocol.state.outbox().hold == :never_started and protocol.state.applied.is_empty()

  correction = Decision { serial: 1, resolution: :correct(:start("1 Elm St")) }
  protocol.take_step(:decide(ann, correction), :between_effects)
  protocol.take_step(:deliver_reply(0), :no_crash)
  protocol.round_trip()
  protocol.take_step(:deliver_request(0), :no_crash)
  protocol.round_trip()
  expect protocol.state.applied == [:start("1 Elm St"), :suspend]
  expect protocol.state.account().record == :suspended("1 Elm St")
}

test "a change gets past another subscriber's hold, and past a crash in that subscriber's step" {
  var protocol = Protocol(Scenario {}, ann)
  protocol.take_step(:make(bob, :suspend), :no_crash)
  protocol.take_step(:fire_timer(0), :no_crash)
  protocol.take_step(:make(ann, :start("1 Elm St")), :no_crash)
  protocol.take_step(:deliver_request(0), :no_crash)
  protocol.take_step(:deliver_reply(0), :after_effects)
  expect protocol.state.outbox_of(bob).hold == :never_started

  protocol.round_trip()
  expect protocol.state.account().record == :active("1 Elm St")
  expect protocol.state.outbox_of(bob).hold == :never_started
  expect protocol.state.disks.account(bob).record == :not_started
}

test "a withdrawn change never takes effect, and the next one does" {
  var protocol = Protocol(Scenario {}, ann)
  protocol.take_step(:make(ann, :suspend), :no_crash)
  protocol.take_step(:make(ann, :start("1 Elm St")), :no_crash)
  protocol.round_trip()
  protocol.take_step(:decide(ann, Decision { serial: 1, resolution: :withdraw }), :no_crash)
  protocol.round_trip()
  expect protocol.state.applied == [:start("1 Elm St")] and protocol.state.outbox().queue.is_empty()
}

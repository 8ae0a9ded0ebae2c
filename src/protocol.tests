// These show that the proved model does real work, and isn't safe just by standing still.
import ./outbox { Resolution }

const ann = Subscriber(1)
const bob = Subscriber(4)  // He has the same publisher.

test "a change takes effect once, though the house crashes before acknowledging it" {
  var protocol = Protocol(Scenario {}, ann)
  protocol.take_step(:make(ann, :start("1 Elm St")), :no_crash)
  protocol.take_step(:fire_timer(0), :no_crash)
  protocol.take_step(:deliver_request(0), :between_effects)
  expect protocol.state.applied == [:start("1 Elm St")] and protocol.state.replies.is_empty()

  protocol.round_trip()
  expect protocol.state.applied == [:start("1 Elm St")] and protocol.state.outbox().queue.is_empty()
}

test "a rejected change holds up the next one until it's corrected, and its copies do nothing" {
  var protocol = Protocol(Scenario {}, ann)
  protocol.take_step(:make(ann, :move("1 Elm St")), :no_crash)
  protocol.take_step(:make(ann, :suspend), :between_effects)
  protocol.round_trip()
  expect protocol.state.outbox().hold == :never_started and protocol.state.applied.is_empty()

  correction = Decision { serial: 1, resolution: :correct(:start("1 Elm St")) }
  protocol.take_step(:decide(ann, correction), :between_effects)
  protocol.take_step(:deliver_reply(0), :no_crash)
  protocol.round_trip()
  protocol.take_step(:deliver_request(0), :no_crash)
  protocol.round_trip()
  expect protocol.state.applied == [:start("1 Elm St"), :suspend]
  expect protocol.state.account().record == :suspended("1 Elm St")
}

test "a change gets past another subscriber's hold, and past a crash in that subscriber's step" {
  var protocol = Protocol(Scenario {}, ann)
  protocol.take_step(:make(bob, :suspend), :no_crash)
  protocol.take_step(:fire_timer(0), :no_crash)
  protocol.take_step(:make(ann, :start("1 Elm St")), :no_crash)
  protocol.take_step(:deliver_request(0), :no_crash)
  protocol.take_step(:deliver_reply(0), :after_effects)
  expect protocol.state.outbox_of(bob).hold == :never_started

  protocol.round_trip()
  expect protocol.state.account().record == :active("1 Elm St")
  expect protocol.state.outbox_of(bob).hold == :never_started
  expect protocol.state.disks.account(bob).record == :not_started
}

test "a withdrawn change never takes effect, and the next one does" {
  var protocol = Protocol(Scenario {}, ann)
  protocol.take_step(:make(ann, :suspend), :no_crash)
  protocol.take_step(:make(ann, :start("1 Elm St")), :no_crash)
  protocol.round_trip()
  protocol.take_step(:decide(ann, Decision { serial: 1, resolution: :withdraw }), :no_crash)
  protocol.round_trip()
  expect protocol.state.applied == [:start("1 Elm St")] and protocol.state.outbox().queue.is_empty()
}

test "a cancelled change never takes effect, though the publisher crashes, and the next one does" {
  var protocol = Protocol(Scenario {}, ann)
  for change in [Change.move(""), Change.suspend, Change.move("2 Oak St")] {
    protocol.take_step(:make(ann, change), :no_crash)
  }

  protocol.round_trip()
  protocol.take_step(:cancel(ann, 2), each(:no_crash, :between_effects, :after_effects))
  correction = Decision { serial: 1, resolution: :correct(:start("1 Elm St")) }
  protocol.take_step(:decide(ann, correction), :no_crash)
  protocol.round_trip()
  protocol.round_trip()
  expect protocol.state.applied == [:start("1 Elm St"), :move("2 Oak St")]
  expect protocol.state.applied_numbers.keys() == [1, 3]
    and protocol.state.cancelled_numbers.keys() == [2]
  expect protocol.state.outbox().queue.is_empty()
}

type Choice = Int where 0 <= it <= 5

// A second timer would double the resending, which no limit on one timer's wait can see.
test "whatever happens, a request that's to be sent has exactly one timer" (
  choices: List<(Choice, Choice, Choice)>,
) {
  var protocol = Protocol(Scenario {}, ann)
  for (kind, which, luck) in choices {
    state = copy protocol.state
    change: Change = if which < 3 { :suspend } else { :start("1 Elm St") }
    resolution: Resolution = if luck < 3 { :withdraw } else { :correct(change) }
    step: Step = match kind {
      0 => :make(if which == 0 { bob } else { ann }, change)
      1 => :decide(ann, Decision { serial: state.outbox().serial, resolution })
      2 => :fire_timer(which)
      3 => :deliver_request(which)
      else => :deliver_reply(which)
    }

    if kind == 5 and state.outbox().awaits(state.outbox().serial) {
      protocol.round_trip()
    } else {
      protocol.take_step(step, if luck == 0 { Crash.all[which % 4] } else { :no_crash })
    }

    if not protocol.state.outbox().is_sending() { continue }
    expect protocol.state.timers.count(timer => protocol.state.is_resent_by(timer)) == 1
  }
}

import ../events { Message }
import ../messages { Reply }

test "it catches a node that doesn't judge, reply or save the verdict, or that does so late" {
  _ = audited(smooth)
  step = each(3, 4, 6)
  bobs_change = Event.publisher_saved(bob, :add(Entry { number: 1, change: start }))
  expect audited(smooth[..step] + [bobs_change]) fails Violation { rule: :others_flow, .. }

  var audit = audited(smooth[..step])
  expect audit.finish(Disks()) fails Violation { rule: :others_flow, .. }
  expect audit.watch(1ms, smooth[step]) fails Violation { rule: :others_flow, .. }
}

test "it catches a node that acts for the wrong subscriber or request" {
  bobs = Request { ..request(1, start), subscriber: bob }
  (step, wrong) = each(
    (3, Event.house_saved(bobs, Account { record: started })),
    (4, Event.sent(reply(bob, 1))),
    (4, Event.sent(reply(ann, 2))),
    (6, Event.publisher_saved(bob, :acknowledge)),
  )
  events = [Event.publisher_saved(bob, :add(bobs.entry))] + smooth[..step] + [wrong]
  expect audited(events) fails Violation { rule: :others_flow, .. }
}

test "a crash excuses the node that crashed, and no other" {
  step = each(3, 4, 6)
  node: Node = each(:house, :publisher(1), :publisher(2))
  events = smooth[..step] + [Event.crashed(node, :before_acting)]
  if node == if step == 6 { Node.publisher(1) } else { Node.house } {
    _ = audited(events)
  } else {
    expect audited(events) fails Violation { rule: :others_flow, .. }
  }
}

test "the house has to answer a repeat, until the publisher has saved the verdict" {
  (resent, repeat) = (smooth[1], smooth[2])
  expect audited(smooth[..5] + [resent, repeat, resent]) fails Violation { rule: :others_flow, .. }
  _ = audited(smooth[..5] + [resent, repeat, smooth[4]])
}

test "late copies may be ignored, even if the correction is just like the rejected change" {
  first = Message.request(request(1, move))
  second = Message.request(Request { ..request(1, move), serial: 2 })
  rejection =
    Message.reply(Reply { subscriber: ann, serial: 1, verdict: :rejected(:never_started) })

  _ = audited([
    made(1, move),
    :sent(first),
    :sent(first),
    :received(first),
    rejected(1, move),
    :sent(rejection),
    :repeated(rejection),
    :received(rejection),
    :publisher_saved(ann, :hold(:never_started)),
    corrected(move),
    :sent(second),
    :received(first),
    :received(rejection),
    :sent(second),
  ])
}

test "it catches a change that's kept waiting when it isn't held" {
  sending = Event.sent(:request(request(1, start)))
  var audit = audited([made(1, start), sending])
  audit.watch(8s, sending)
  expect audit.watch(16001ms, sending) fails Violation { rule: :others_flow, .. }
}

test "a publisher's silence counts from its restart" {
  sending = Event.sent(:request(request(1, start)))
  var audit = audited([made(1, start)])
  audit.watch(10s, :restarted(:publisher(1)))
  audit.watch(10s, sending)
  audit.watch(18s, sending)
  audit.watch(30s, :restarted(each(:publisher(2), :house)))
  expect audit.watch(30s, sending) fails Violation { rule: :others_flow, .. }
}

test "a change has to be sent as soon as its turn comes, or its publisher restarts" {
  sending = Event.sent(:request(Request { ..request(1, start), serial: 2 }))
  events: List<Event> = each(
    [made(1, start)],
    [made(1, move), rejected(1, move), corrected(start)],
    smooth[..5] + [made(2, move)] + smooth[5..],
    [made(1, start), sending, :crashed(:publisher(1), :after_acting), :restarted(:publisher(1))],
  )
  var audit = Audit(Scenario {})
  for at, event in events {
    is_last_step = at == events.size - 1 or event is :received(:reply(_))
    audit.watch(if is_last_step { 1s } else { 0s }, event)
  }

  if each(true, false) {
    audit.watch(1s, sending)
  } else {
    expect audit.watch(1001ms, sending) fails Violation { rule: :others_flow, .. }
  }
}

test "a subscriber who had nothing to send at one crash is still watched at the next" {
  crash = Event.crashed(:publisher(1), :after_acting)
  (idle, waking) =
    each((smooth[..], made(2, move)), ([made(1, move), rejected(1, move)][..], corrected(start)))
  var audit = audited(idle + [crash, :restarted(:publisher(1)), waking])
  expect audit.watch(1ms, crash) fails Violation { rule: :others_flow, .. }
}

test "a crash or a late reply doesn't hide the silence before it" {
  ending: List<Event> = each([:crashed(:publisher(1), :before_acting)], smooth[5..])
  waiting = smooth[..5] + [made(2, move)]
  var prompt = audited(waiting), late = audited(waiting)
  for event in ending { prompt.watch(8s, event) }
  for event in ending[..ending.size - 1] { late.watch(8001ms, event) }
  expect late.watch(8001ms, ending[ending.size - 1]) fails Violation { rule: :others_flow, .. }
}

test "sending some other request doesn't count as resending" {
  var audit = audited(smooth[..2])
  audit.watch(8s, :sent(:request(Request { ..request(1, start), serial: 2 })))
  expect audit.watch(9s, smooth[1]) fails Violation { rule: :others_flow, .. }
}

test "it catches a message that vanishes" {
  message = each(Message.request(request(1, start)), reply(ann, 1))
  audited([:sent(message), :lost(message)]).finish(Disks())

  events: List<Event> =
    each([:sent(message)], [:sent(message), :repeated(message), :received(message)])
  expect audited(events).finish(Disks()) fails Violation { rule: :others_flow, .. }
}

test "only a node that's down may miss a message" {
  (sent, missed) = (Event.sent(reply(ann, 1)), Event.missed(reply(ann, 1)))
  crash = Event.crashed(:publisher(1), :after_acting)
  audited([sent, crash, missed]).finish(Disks())

  events: List<Event> = each(
    [sent, missed],
    [sent, crash, :restarted(:publisher(1)), missed],
    [sent, :crashed(:house, :after_acting), :crashed(:publisher(2), :after_acting), missed],
  )
  expect audited(events) fails Violation { rule: :others_flow, .. }
}

test "it catches a change that's lost" {
  expect audited([made(1, start)]).finish(Disks()) fails Violation { rule: :none_lost, .. }
  expect audited([made(1, start), made(1, move)]) fails Violation { rule: :none_lost, .. }
}

test "a change may end up held only if there's no clerk, and only in its outbox" {
  events = [made(1, move), rejected(1, move)]
  var disks = Disks()
  disks.save_outbox(1, ann, :add(Entry { number: 1, change: move }))

  unstaffed = audited(events, Scenario { no_clerk: true })
  unstaffed.finish(disks)
  expect unstaffed.finish(Disks()) fails Violation { rule: :none_lost, .. }
  expect audited(events).finish(disks) fails Violation { rule: :none_lost, .. }
}

test "whatever an outbox ends with, the audit names a rule that it breaks, if there is one" {
  // The first change takes effect, the second is withdrawn, and the third is still held.
  events = [
    made(1, start),
    applied(1, start, started),
    made(2, start),
    :house_saved(request(2, start), Account {
      record: started,
      verdict: :rejected(:already_active),
    }),
    withdrawn,
    made(3, start),
    :house_saved(request(3, start), Account {
      record: started,
      verdict: :rejected(:already_active),
    }),
  ]
  audit = audited(events, Scenario { no_clerk: true })

  var disks = Disks(), broken = List<Rule>()
  disks.save_account(ann, Account { record: started })
  for (number, is_owed, rule) in [
    (1, false, Rule.others_flow),
    (2, false, Rule.held_up),
    (3, true, Rule.none_lost),
  ] {
    is_left = each(false, true)
    if is_left {
      disks.save_outbox(1, ann, :add(Entry { number, change: start }))
    }

    if is_left != is_owed { broken.push(rule) }
  }

  audit.finish(disks) catch Violation(violation) {
    expect broken.has(violation.rule)
    return
  }

  expect broken.is_empty()
}

test "it catches a change that's applied twice, though the record comes out the same" {
  once = [made(1, start), made(2, move), applied(1, start, started), applied(2, move, moved)]
  _ = audited(once)
  expect audited(once + [applied(2, move, moved)]) fails Violation { rule: :only_once, .. }
}

test "it catches a change that jumps the queue" {
  expect audited([made(1, start), made(2, start), applied(2, start, started)]) fails Violation {
    rule: :in_order,
    ..,
  }
}

test "it catches a wrong verdict, a wrong record and a change that nobody made" {
  events: List<Event> = each(
    [made(1, start), rejected(1, start)],
    [made(1, move), applied(1, move, moved)],
    [made(1, :start(" ")), applied(1, :start(" "), :active(" "))],
    [made(1, start), applied(1, start, moved)],
    [applied(1, start, started)],
  )
  expect audited(events) fails Violation { rule: :right_record, .. }
}

test "it catches a record that didn't stay on the house's disk" {
  expect audited([made(1, start), applied(1, start, started)]).finish(Disks()) fails Violation {
    rule: :right_record,
    ..,
  }
}

test "it catches a hold that's broken, and a clerk's decision that's ignored" {
  rest: List<Event> = each(
    [applied(2, start, started)],
    [withdrawn, rejected(1, move)],
    [corrected(start), rejected(1, move)],
    [withdrawn, withdrawn],
  )
  held = [made(1, move), made(2, start), rejected(1, move)]
  _ = audited(held)
  expect audited(held + rest) fails Violation { rule: :held_up, .. }
}

test "a cancelled change isn't lost, and the next one takes its turn" {
  var disks = Disks()
  disks.save_account(ann, Account { record: started })
  audited(stuck + [cancelled(2), withdrawn, applied(3, start, started)]).finish(disks)
  audited(stuck + [cancelled(3), cancelled(2), corrected(start), applied(1, start, started)])
    .finish(disks)
  expect audited(stuck + [cancelled(2), withdrawn]).finish(Disks()) fails Violation {
    rule: :none_lost,
    ..,
  }
}

test "it catches a cancelled change that takes effect, whoever crashes" {
  node: Node = each(:house, :publisher(1))
  meanwhile: List<Event> = each([], [:crashed(node, :after_acting), :restarted(node)])
  var audit = audited(stuck + [cancelled(2)] + meanwhile + [withdrawn])
  expect audit.watch(0s, applied(2, start, started)) fails Violation { rule: :right_record, .. }
}

test "it catches a cancel of a change that isn't waiting behind a held one" {
  events = each(
    stuck[..3] + [cancelled(2)],
    stuck + [cancelled(1)],
    stuck + [cancelled(4)],
    stuck + [cancelled(2), cancelled(2)],
    stuck + [withdrawn, cancelled(3)],
    stuck + [withdrawn, applied(2, start, started), cancelled(2)],
  )
  expect audited(events) fails Violation { rule: :held_up, .. }
}

test "it catches a cancel that leaves its change in the outbox, or takes out another" {
  audit = audited(stuck + [cancelled(2)], Scenario { no_clerk: true })
  audit.finish(stuck_disks([2]))
  expect audit.finish(stuck_disks([])) fails Violation { rule: :right_record, .. }
  expect audit.finish(stuck_disks([3])) fails Violation { rule: :right_record, .. }
  expect audit.finish(stuck_disks([2, 3])) fails Violation { rule: :none_lost, .. }
}

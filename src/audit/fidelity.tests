// Ann's first change is rejected. Its decisions are a correction, and then a withdrawal.
const two_decisions = """
  0s 1 move 2 Oak St
  0s 1 move 2 Oak St
  9s clerk 1 #1 withdraw
  5s clerk 1 #1 correct move 2 Oak St
  """

// The lines that lead to `stuck`.
const stuck_lines = "0s 1 move 2 Oak St\n0s 1 start 1 Elm St\n0s 1 start 1 Elm St"

test "it catches a change that isn't the script's next, or that comes early" {
  text = "1m 1 move 2 Oak St\n0s 1 start 1 Elm St\n61s 1 suspend"
  _ = audited_against(text, [made(1, start), made(2, move)])

  events: List<Event> = each(
    [made(1, move)],
    [made(1, start), made(2, start)],
    [made(1, start), made(2, move), made(3, :suspend)],
    [:publisher_saved(bob, :add(Entry { number: 1, change: start }))],
  )
  expect audited_against(text, events) fails Violation { rule: :in_order, .. }
}

test "it catches a script's change that's never made" {
  var disks = Disks()
  disks.save_account(ann, Account { record: started })
  audited_against("0s 1 start 1 Elm St", smooth).finish(disks)

  audit = audited_against("0s 1 start 1 Elm St\n0s {each(1, 2)} suspend", smooth)
  expect audit.finish(disks) fails Violation { rule: :none_lost, .. }
}

test "it catches a decision that's out of turn, is used twice, or is for another change" {
  held: List<Event> = [made(1, move), made(2, move), rejected(1, move)]
  held_again = held + [corrected(move), rejected(1, move)]
  _ = audited_against(two_decisions, held_again + [withdrawn])

  events = each(
    held + [withdrawn],
    held + [corrected(start)],
    held_again + [corrected(move)],
    held_again + [withdrawn, rejected(2, move), withdrawn],
  )
  expect audited_against(two_decisions, events) fails Violation { rule: :held_up, .. }
}

test "it catches a decision that's used early, or with no clerk" {
  events = [made(1, move), rejected(1, move), withdrawn]
  _ = audited_against("0s 1 move 2 Oak St\n60s clerk 1 #1 withdraw", events)

  (at, no_clerk) = each(("60001ms", false), ("60s", true))
  text = "0s 1 move 2 Oak St\n{at} clerk 1 #1 withdraw"
  expect audited_against(text, events, Scenario { no_clerk }) fails Violation { rule: :held_up, .. }
}

test "a script's change may end up held only if it has no decision left, or there's no clerk" {
  var disks = Disks()
  for number in 1..=2 {
    disks.save_outbox(1, ann, :add(Entry { number, change: move }))
  }

  (number, no_clerk) = (each(1, 2), each(false, true))
  text = "0s 1 move 2 Oak St\n0s 1 move 2 Oak St\n1h clerk 1 #{number} withdraw"
  events = [made(1, move), made(2, move), rejected(1, move)]
  audit = audited_against(text, events, Scenario { no_clerk })
  if number == 2 or no_clerk {
    audit.finish(disks)
  } else {
    expect audit.finish(disks) fails Violation { rule: :none_lost, .. }
  }
}

test "it catches a cancel that comes early, or is for another change or subscriber" {
  events = stuck + [cancelled(2)]
  _ = audited_against("{stuck_lines}\n60s 1 cancel #2", events)

  rest = each(
    "",
    "60001ms 1 cancel #2",
    "60s 1 cancel #3",
    "0s 2 suspend\n0s 2 suspend\n60s 2 cancel #2",
  )
  expect audited_against("{stuck_lines}\n{rest}", events) fails Violation { rule: :none_lost, .. }
}

test "it catches a cancel and a decision that aren't taken in the script's order" {
  cancel_first =
    each("9s clerk 1 #1 withdraw\n5s 1 cancel #2", "5s 1 cancel #2\n5s clerk 1 #1 withdraw")
  _ = audited_against("{stuck_lines}\n{cancel_first}", stuck + [cancelled(2), withdrawn])
  expect audited_against("{stuck_lines}\n{cancel_first}", stuck + [withdrawn]) fails Violation {
    rule: :right_record,
    ..,
  }

  text = "{stuck_lines}\n5s clerk 1 #1 withdraw\n{each("5s", "9s")} 1 cancel #2"
  _ = audited_against(text, stuck + [withdrawn])
  _ = audited_against(text, stuck + [cancelled(2)], Scenario { no_clerk: true })
  expect audited_against(text, stuck + [cancelled(2)]) fails Violation { rule: :held_up, .. }
}

test "a script's change may not end up behind a hold if it has a cancel" {
  text = "{stuck_lines}\n1s 1 cancel #1\n2s 1 cancel #3\n3s 1 cancel #3"
  scenario = Scenario { no_clerk: each(false, true) }
  audited_against(text, stuck + [cancelled(3)], scenario).finish(stuck_disks([3]))
  expect audited_against(text, stuck, scenario).finish(stuck_disks([])) fails Violation {
    rule: :right_record,
    ..,
  }
}

// With no drawn faults.
fn scripted_events(text: Str, seed: Int) -> List<(Duration, Event)> {
  events_of(Scenario { duration: 0s, crashes: 0 }, seed, script.parse(text, 3))
}

test "outages that overlap or touch keep a node down until the last one ends" {
  text = "1m down house 10m\n2m down house 1m\n5m down house 15m\n20m down house 1m"
  expect scripted_events(text, each(0..5))
    == [(1m, :crashed(:house, :after_acting)), (21m, :restarted(:house))]
}

test "those who find the publisher down call again when it restarts, in the same order" {
  text = "0s down publisher 1 3d\n2s 1 suspend\n1s 4 suspend\n3d 7 suspend\n5s 2 suspend"
  calls = scripted_events(text, each(0..5)).filter_map(((at, event)) => {
    if event is :publisher_saved(subscriber, :add(_)) { (at, Int(subscriber)) } else { none }
  })

  expect calls == [(5s, 2), (72h, 4), (72h, 1), (72h, 7)]
}

test "a decision is carried out as soon as it's due, its change is held and the publisher is up" {
  (rest, expected) = each(
    ("0s clerk 1 #1 withdraw", none),
    ("1h clerk 1 #1 withdraw", some(1h)),
    ("1h clerk 1 #1 withdraw\n1h down publisher 1 1h", some(1h)),
    ("1h down publisher 1 1h\n1h clerk 1 #1 withdraw", some(2h)),
  )
  saves = scripted_events("0s 1 suspend\n{rest}", each(0..5))
    .filter(((_, event)) => event is :publisher_saved(_, _))
  [_, (held_at, :publisher_saved(_, :hold(_))), (at, withdrawal)] = saves else panic("three saves")
  expect withdrawal is :publisher_saved(_, :resolve(:withdraw)) and at == (expected else held_at)
}

test "a cancel is carried out as soon as it's due, its change is behind a hold and the publisher is up" {
  (rest, expected) = each(
    ("0s 1 cancel #2", none),
    ("0s down house 2h\n1h 1 cancel #2", none),
    ("1h 1 cancel #2", some(1h)),
    ("1h 1 cancel #2\n1h down publisher 1 1h", some(1h)),
    ("1h down publisher 1 1h\n1h 1 cancel #2", some(2h)),
  )
  saves = scripted_events("0s 1 suspend\n0s 1 suspend\n{rest}", each(0..5))
    .filter(((_, event)) => event is :publisher_saved(_, _))
  [_, _, (held_at, :publisher_saved(_, :hold(_))), (at, cancel)] = saves else panic("four saves")
  expect cancel is :publisher_saved(_, :cancel(2)) and at == (expected else held_at)
}

test "whichever node is down meanwhile, a cancel is used just if it comes before the clerk's decision" {
  (cancel, decision) = ("1 cancel #2", "clerk 1 #1 withdraw")
  (rest, is_used) = each(
    ("1h {cancel}\n2h {decision}", true),
    ("1h {cancel}\n1h {decision}", true),
    ("1h {decision}\n1h {cancel}", false),
    ("2h {cancel}\n1h {decision}", false),
    ("2h {cancel}\n0s {decision}", false),
  )
  outage = each("", "0s down house 3h", "0s down publisher 1 3h", "1m down publisher 1 3h")

  // In the last outage, the first change is held before the second can be made.
  text = "{outage}\n0s 1 suspend\n3m 1 start 1 Oak St\n{rest}"
  events = scripted_events(text, each(0..3)).map(((_, event)) => event)
  expect events.has(:publisher_saved(Subscriber(1), :cancel(2))) == is_used
  expect events.has(:publisher_saved(Subscriber(1), :resolve(:withdraw)))
  expect events.any(event => event is :house_saved(_, Account { verdict: :applied, .. })) != is_used
}

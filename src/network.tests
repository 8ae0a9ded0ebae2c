const perfect = Scenario { loss: 0, repeats: 0, delays: 0 }

fn fates(scenario: Scenario, now: Duration) -> List<List<Trip>> {
  var rng = random.new(1), found = List<List<Trip>>()
  for _ in 0..1000 { found.push(trips(scenario, now, edit rng)) }
  found
}

fn is_normal(copies: [Trip]) -> Bool {
  copies is [trip] and 5ms <= trip.takes <= 50ms and trip.delay is none
}

test "with no faults, a message arrives once and promptly" {
  expect fates(perfect, 0s).all(copies => is_normal(copies))
}

test "each fault strikes about as often as it's asked to" {
  expect 250 < fates(Scenario { ..perfect, loss: 30 }, 0s).count(copies => copies.is_empty()) < 350
  expect 250
    < fates(Scenario { ..perfect, repeats: 30 }, 0s).count(copies => copies.size == 2)
    < 350

  delayed = fates(Scenario { ..perfect, delays: 30, max_delay: 10s }, 0s)
  expect 250 < delayed.count(copies => copies[0].takes > 50ms) < 350
  expect delayed.all(copies => copies[0].takes <= 10s + 50ms)
}

test "the faults stop when the duration is over" {
  hopeless = Scenario { duration: 1m, loss: 100, repeats: 100, delays: 100 }
  expect fates(hopeless, 1m - 1ms).all(copies => copies.is_empty())
  expect fates(hopeless, 1m).all(copies => is_normal(copies))
}

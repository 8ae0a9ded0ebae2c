import ./subscription { judge }

test "a sensible change is valid, and a mistaken one isn't" (believed: Subscription, seed: Int) {
  var rng = random.new(seed)
  expect judge(believed, sensible_change(believed, edit rng)) is :valid(_)
  expect judge(believed, mistaken_change(believed, edit rng)) is :invalid(_)
}

test "clerks correct changes, withdraw them, and now and then slip" {
  var rng = random.new(1)
  var resolutions = List<Resolution>()
  for _ in 0..100 {
    resolutions.push(clerks_resolution(:move("1 Elm St"), :never_started, edit rng))
  }

  corrections = resolutions.count(resolution => resolution == :correct(:start("1 Elm St")))
  expect corrections > 50 and resolutions.has(:withdraw) and resolutions.has(:correct(:start("")))
}

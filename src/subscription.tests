test "a subscription starts, moves, is suspended and resumes" {
  expect judge(:not_started, :start("1 Elm St")) == :valid(:active("1 Elm St"))
  expect judge(:active("1 Elm St"), :move("2 Oak St")) == :valid(:active("2 Oak St"))
  expect judge(:active("2 Oak St"), :suspend) == :valid(:suspended("2 Oak St"))
  expect judge(:suspended("2 Oak St"), :move("3 Ash St")) == :valid(:suspended("3 Ash St"))
  expect judge(:suspended("3 Ash St"), :start("4 Fir St")) == :valid(:active("4 Fir St"))
}

test "a change that doesn't fit the record is rejected, with the reason" {
  expect judge(:not_started, :suspend) == :invalid(:never_started)
  expect judge(:not_started, :move("1 Elm St")) == :invalid(:never_started)
  expect judge(:active("1 Elm St"), :start("1 Elm St")) == :invalid(:already_active)
  expect judge(:suspended("1 Elm St"), :suspend) == :invalid(:already_suspended)
}

test "a blank address is rejected" {
  address = each("", " \t")
  expect judge(:not_started, :start(address)) == :invalid(:blank_address)
  expect judge(:active("1 Elm St"), :move(address)) == :invalid(:blank_address)
}

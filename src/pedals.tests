import ./helpers { drawn }

test "the check accepts right pedals, and refuses each kind of wrong ones" {
  lifts = drawn("#.. #.# ...")
  ties = drawn("#.. ..#").rows
  expect Pedaling { ties, presses: [:one(0), :two(0, 1), :rest] }.makes(lifts)

  expect not Pedaling { ties, presses: [:one(0), :one(0), :rest] }.makes(lifts)
  expect not Pedaling { ties, presses: [:one(0), :two(0, 1), :one(1)] }.makes(lifts)
  expect not Pedaling { ties, presses: [:one(0), :two(0, 2), :rest] }.makes(lifts)
  expect not Pedaling { ties, presses: [:one(0), :two(0, 1)] }.makes(lifts)
}

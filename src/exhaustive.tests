import ./helpers { fewest_on_four_shafts, members, planted_lifts, makes_all }

fn settle(lifts: [Mask], pedal_count: Size) -> Outcome {
  var steps = Int.max_value()
  try_pedals(lifts, pedal_count, edit steps)
}

test "on four shafts, every set of lifts is settled as trying all ties settles it" {
  set_time_limit(120s)
  for set, fewest in fewest_on_four_shafts() {
    lifts = members(set)
    expect settle(lifts, Size(fewest)) is :enough(ties)
      and ties.size == fewest
      and makes_all(ties, lifts)
    if fewest > 0 { expect settle(lifts, Size(fewest - 1)) == :too_few }
  }
}

test "lifts that were made from six pedals are never said to need more" (seed: u32) {
  lifts = planted_lifts(seed, 10, 6, 12)
  expect settle(lifts, 6) is :enough(found) and found.size <= 6 and makes_all(found, lifts)
}

test "a search that's cut short doesn't say that there are too few pedals" {
  var steps = 50
  expect try_pedals(members((1 << 15) - 1), 5, edit steps) == :out_of_steps
}

import ./helpers { planted_lifts }

// From too few steps for either search, to enough for the exhaustive one to finish.
test "wherever the searches stop, the floor is true and each pedal is used" (seed: u32) {
  lifts = planted_lifts(seed, 10, 7, 16).map(lift => masks.to_list(lift, 10))
  for steps in [0, 1_000, 30_000, 1_000_000] {
    found = choose_pedals(lifts, 10, Goal { loom_pedals: 1, steps })
    expect found.floor <= 7 and found.floor <= found.pedaling.ties.size

    pressed = found.pedaling.presses.flat_map(press => match press {
      :rest => List<Size>()
      :one(pedal) => [pedal]
      :two(left, right) => [left, right]
    })

    expect Set.of(pressed).size == found.pedaling.ties.size
  }
}

test "the search's pedals are kept if they fit, and otherwise only give way to fewer" (seed: u32) {
  rows = planted_lifts(seed, 8, 12, 40)
  lifts = rows.map(row => masks.to_list(row, 8))
  (ties, _) = fewest_ties(rows, floor_by_counting(rows.size), Goal { loom_pedals: 1, steps: 2_000 })
  searched = numbering.pedaling_with(ties, lifts, 8)
  for loom_pedals in 1..rows.size {
    found = choose_pedals(lifts, 8, Goal { loom_pedals, steps: 2_000 }).pedaling
    expect found == searched or max(found.ties.size, loom_pedals) < searched.ties.size
  }
}

// The search is cut short here, and leaves 20 ties. With all of them on offer, each is in the
// lowest pair for some row.
test "a spare pedal isn't kept just to give a row a lower pair" {
  rows: List<Mask> = [
    85, 88, 242, 95, 73, 70, 246, 159, 46, 214, 231, 14,
    156, 241, 80, 255, 202, 160, 53, 224, 23, 82, 181, 118,
  ]
  found =
    choose_pedals(rows.map(row => masks.to_list(row, 8)), 8, Goal { loom_pedals: 1, steps: 9_000 })
  expect found.pedaling.ties.size <= 19
}

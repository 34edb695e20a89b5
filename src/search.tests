import ./helpers { planted_lifts }

// From too few steps for either search, to enough for the exhaustive one to finish.
test "wherever the searches stop, the floor is true and each pedal is used" (seed: u32) {
  lifts = planted_lifts(seed, 10, 7, 16).map(lift => masks.to_list(lift, 10))
  for steps in [0, 1_000, 30_000, 1_000_000] {
    found = choose_pedals(lifts, 10, 1, steps)
    expect found.floor <= 7 and found.floor <= found.pedaling.ties.size

    pressed = found.pedaling.presses.flat_map(press => match press {
      :rest => List<Size>()
      :one(pedal) => [pedal]
      :two(left, right) => [left, right]
    })

    expect Set.of(pressed).size == found.pedaling.ties.size
  }
}

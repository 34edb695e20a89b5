import ./helpers { planted_lifts, raises_all }

fn settle(lifts: [Mask], pedal_count: Size) -> Outcome {
  var steps = Int.max_value()
  try_pedals(lifts, pedal_count, edit steps)
}

// Every lift of four shafts is a number from 1 to 15, so a set of them is a number of 15 bits.
fn members(set: Int) -> List<Mask> {
  var lifts = List<Mask>()
  for lift in 1..=15 {
    if (set >> (lift - 1)) & 1 == 1 { lifts.push(u64(lift)) }
  }

  lifts
}

// The fewest pedals for each set of lifts, found by trying every set of ties.
fn fewest_on_four_shafts() -> List<Int> {
  var fewest = List.filled(1 << 15, 15)
  for set in 0..fewest.size {
    ties = members(set)
    var raised = 0
    for a in ties {
      for b in ties { raised |= 1 << (Int(a | b) - 1) }
    }

    fewest[raised] = min(fewest[raised], ties.size)
  }

  // Ties that raise some lifts also raise any part of them.
  for set in reverse 0..fewest.size {
    for bit in 0..15 { fewest[set] = min(fewest[set], fewest[set | (1 << bit)]) }
  }

  fewest
}

test "on four shafts, every set of lifts is settled as trying all ties settles it" {
  set_time_limit(120s)
  for set, fewest in fewest_on_four_shafts() {
    lifts = members(set)
    expect settle(lifts, Size(fewest)) is :enough(ties)
      and ties.size == fewest
      and raises_all(ties, lifts)
    if fewest > 0 { expect settle(lifts, Size(fewest - 1)) == :too_few }
  }
}

test "lifts that were made from six pedals are never said to need more" (seed: u32) {
  lifts = planted_lifts(seed, 10, 6, 12)
  expect settle(lifts, 6) is :enough(found) and found.size <= 6 and raises_all(found, lifts)
}

test "a search that's cut short doesn't say that there are too few pedals" {
  var steps = 50
  expect try_pedals(members((1 << 15) - 1), 5, edit steps) == :out_of_steps
}

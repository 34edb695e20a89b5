import ./helpers { planted_lifts, makes_all }

test "lifts that were made from 16 pedals are brought back down to 16" {
  lifts = planted_lifts(each(1, 2, 3, 4, 5), 24, 16, 60)
  ties = few_ties(lifts, 16, 300_000_000)
  expect ties.size <= 16 and makes_all(ties, lifts)
}

test "with no steps at all, each foot can still take half of the shafts" {
  every_lift = List.filled_by(255, at => u64(at + 1))
  expect few_ties(every_lift, 1, 0).size == 30
}

test "wherever the search stops, its ties make every lift" (drawn: List<u64>, steps: u16) {
  lifts = Set.of(drawn.filter(lift => lift != 0)).keys()
  ties = few_ties(lifts, 1, Int(steps))
  expect ties.size <= lifts.size and makes_all(ties, lifts)
}

type ShaftCount = u8 where 1 <= it <= 8

test "no split takes fewer pedals than the best one" (drawn: List<u8>, shaft_count: ShaftCount) {
  all = (u64(1) << shaft_count) - 1
  lifts = Set.of(drawn.map(lift => u64(lift) & all).filter(lift => lift != 0)).keys()
  best = split_ties(lifts, best_split(lifts, shaft_count))
  for shafts in 0..=all { expect best.size <= split_ties(lifts, shafts).size }
}

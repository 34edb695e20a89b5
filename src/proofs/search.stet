// Why no ties can go below the floor.
part of search

spec fn pulled_together(ties: [List<Bool>], left: Int, right: Int, shaft_count: Int) -> List<Bool> {
  range_list(0, max(shaft_count, 0))
    .map(shaft => pedals.is_tied(ties, left, shaft) or pedals.is_tied(ties, right, shaft))
}

// The lift of each pedal and each pair, among the first `count` pedals.
spec fn lifts_of(ties: [List<Bool>], count: Int, shaft_count: Int) -> List<List<Bool>> {
  decreases count
  claim if count >= 0 { 2 * result.size == count * (count + 1) }
  claim every right in 0..count {
    every left in 0..=right { result.has(pulled_together(ties, left, right, shaft_count)) }
  }

  if count <= 0 { return [] }
  lifts_of(ties, count - 1, shaft_count)
    + range_list(0, count).map(left => pulled_together(ties, left, count - 1, shaft_count))
}

proof fn made_lift_is_listed(ties: [List<Bool>], press: Press, lift: [Bool]) {
  require press.makes(ties, lift), lift.has(true)
  claim lifts_of(ties, ties.size, lift.size).has(lift)

  if press is :one(pedal) { prove lift == pulled_together(ties, pedal, pedal, lift.size) }
  if press is :two(a, b) {
    prove lift == pulled_together(ties, min(a, b), max(a, b), lift.size)
  }
}

proof fn few_pedals_make_few_lifts(ties: [List<Bool>], lifts: [List<Bool>], shaft_count: Int) {
  require lifts.all_distinct(lift => lift)
  require every lift in lifts {
    lift.size == shaft_count and lift.has(true) and pedals.can_make(ties, lift)
  }

  claim 2 * lifts.size <= ties.size * (ties.size + 1)

  prove every lift in lifts { lifts_of(ties, ties.size, shaft_count).has(lift) } by {
    prove every press: Press {
      if press.makes(ties, lift) { lifts_of(ties, ties.size, shaft_count).has(lift) }
    } by {
      made_lift_is_listed(ties, press, lift)
    }
  }

  pigeonhole(lifts, lift => lift, lifts_of(ties, ties.size, shaft_count))
}

proof fn counted_floor_is_true(lifts: [List<Bool>], shaft_count: Int, floor: Int) {
  require lifts.all_distinct(lift => lift)
  require every lift in lifts { lift.size == shaft_count and lift.has(true) }
  require every count in 0..floor { count * (count + 1) < 2 * lifts.size }
  claim pedals.take_at_least(lifts, shaft_count, floor)

  prove every ties: List<List<Bool>> {
    if pedals.can_make_all(ties, lifts, shaft_count) { ties.size >= floor }
  } by {
    few_pedals_make_few_lifts(ties, lifts, shaft_count)
  }
}

proof fn searched_floor_is_true(
  lifts: [List<Bool>],
  as_masks: [Mask],
  shaft_count: Int,
  known_floor: Int,
  floor: Int,
) {
  require shaft_count <= masks.capacity, every lift in lifts { lift.size == shaft_count }
  require every mask in as_masks {
    mask != 0 and any lift in lifts { masks.stands_for(mask, lift) }
  }

  require pedals.take_at_least(lifts, shaft_count, known_floor)
  require every ties: List<Mask> {
    if known_floor <= ties.size < floor { not masks.can_make_all(ties, as_masks) }
  }

  claim pedals.take_at_least(lifts, shaft_count, floor)

  prove every lists: List<List<Bool>> {
    if pedals.can_make_all(lists, lifts, shaft_count) { lists.size >= floor }
  } by {
    ties = lists.map(list => masks.of(list))
    prove every mask in as_masks {
      every lift in lifts {
        if masks.stands_for(mask, lift) { masks.can_make(ties, mask) }
      }
    } by {
      prove every press: Press {
        if press.makes(lists, lift) { masks.can_make(ties, mask) }
      } by {
        masks.makes_what_masks_pull(press, ties, lists, mask, lift)
      }
    }
  }
}

// Lemmas that carry facts between masks and the lists of shafts that they stand for.
part of masks

// The shafts that a press pulls.
pub spec fn pulled_by(press: Press, ties: [Mask]) -> Mask {
  require press.needs_only(ties.size)

  match press {
    :rest => 0
    :one(pedal) => ties[pedal]
    :two(left, right) => ties[left] | ties[right]
  }
}

// Whether each of these lists is stood for by the mask at the same place.
pub spec fn stand_for(ties: [Mask], lists: [List<Bool>]) -> Bool {
  lists.size <= ties.size and every at in 0..lists.size { stands_for(ties[at], lists[at]) }
}

pub proof fn makes_what_masks_pull(
  press: Press,
  ties: [Mask],
  lists: [List<Bool>],
  lift: Mask,
  shafts: [Bool],
) {
  require press.needs_only(lists.size), stand_for(ties, lists), stands_for(lift, shafts)
  require every list in lists { list.size == shafts.size }
  claim press.makes(lists, shafts) == (pulled_by(press, ties) == lift)
}

proof fn first_choice_is_simplest(
  press: Press,
  ties: [Mask],
  lists: [List<Bool>],
  lift: Mask,
  shafts: [Bool],
) {
  require press.needs_only(lists.size), stand_for(ties, lists), stands_for(lift, shafts)
  require every list in lists { list.size == shafts.size }
  require is_first_choice(press, ties, lift)
  claim press.makes(lists, shafts) and press.is_simplest(lists, shafts.size)

  prove every other: Press {
    if other.needs_only(lists.size) and other.is_simpler_than(press) {
      not other.makes(lists, shafts)
    }
  } by {
    makes_what_masks_pull(other, ties, lists, lift, shafts)
  }
}

// What was chosen with masks is still right once the ties are lists.
pub proof fn first_choices_serve(
  presses: List<Press>,
  ties: [Mask],
  lists: List<List<Bool>>,
  lifts: [List<Bool>],
  shaft_count: Size,
) {
  require shaft_count <= capacity, presses.size == lifts.size, lists.size <= ties.size
  require every lift in lifts { lift.size == shaft_count }
  require every pedal in 0..lists.size { lists[pedal] == to_list(ties[pedal], shaft_count) }
  require pedals.are_met_in_order(presses, lists.size)
  require every at in 0..lifts.size {
    presses[at].needs_only(lists.size) and is_first_choice(presses[at], ties, of(lifts[at]))
  }

  claim pedals.Pedaling { ties: lists, presses }.serves(lifts, shaft_count)

  prove every at in 0..lifts.size {
    presses[at].makes(lists, lifts[at]) and presses[at].is_simplest(lists, shaft_count)
  } by {
    first_choice_is_simplest(presses[at], ties, lists, of(lifts[at]), lifts[at])
  }
}

// Lemmas that carry facts between masks and the lists of shafts that they stand for.
part of masks

pub proof fn same_bits_are_equal(a: Mask, b: Mask) {
  require every shaft in 0..64 { has_bit(a, shaft) == has_bit(b, shaft) }
  claim a == b
}

pub proof fn bits_of_union(a: Mask, b: Mask) {
  claim every shaft in 0..64 {
    has_bit(a | b, shaft) == (has_bit(a, shaft) or has_bit(b, shaft))
  }
}

// The shafts that a press raises.
pub spec fn raised_by(press: Press, ties: [Mask]) -> Mask {
  require press.needs_only(ties.size)

  match press {
    :rest => 0
    :one(pedal) => ties[pedal]
    :two(left, right) => ties[left] | ties[right]
  }
}

// Whether each of these lists is stood for by the mask at the same place.
pub spec fn stand_for(ties: [Mask], lists: [List<Bool>]) -> Bool {
  lists.size <= ties.size and every at in 0..lists.size { stands_for(ties[at], lists[at]) }
}

pub proof fn makes_what_masks_raise(
  press: Press,
  ties: [Mask],
  lists: [List<Bool>],
  lift: Mask,
  shafts: [Bool],
) {
  require press.needs_only(lists.size), stand_for(ties, lists), stands_for(lift, shafts)
  require every list in lists { list.size == shafts.size }
  claim press.makes(lists, shafts) == (raised_by(press, ties) == lift)

  zero_has_no_bits()
  if press is :two(left, right) { bits_of_union(ties[left], ties[right]) }
  prove every shaft in 0..64 {
    has_bit(raised_by(press, ties), shaft) == press.pulls_up(lists, shaft)
  }

  if press.makes(lists, shafts) { same_bits_are_equal(raised_by(press, ties), lift) }
}

pub proof fn first_choice_is_simplest(
  press: Press,
  ties: [Mask],
  lists: [List<Bool>],
  lift: Mask,
  shafts: [Bool],
) {
  require press.needs_only(lists.size), stand_for(ties, lists), stands_for(lift, shafts)
  require every list in lists { list.size == shafts.size }
  require is_first_choice(press, ties, lift)
  claim press.makes(lists, shafts) and press.is_simplest(lists, shafts.size)

  makes_what_masks_raise(press, ties, lists, lift, shafts)
  prove every other: Press {
    if other.needs_only(lists.size) and other.is_simpler_than(press) {
      not other.makes(lists, shafts)
    }
  } by {
    makes_what_masks_raise(other, ties, lists, lift, shafts)
  }
}

// A pedal that's pressed for a lift has no shaft that the loom lacks.
pub proof fn list_keeps_part(tie: Mask, lift: Mask, shafts: [Bool]) {
  require stands_for(lift, shafts), is_within(tie, lift)
  claim stands_for(tie, to_list(tie, Size(shafts.size)))

  prove tie | lift == lift

  bits_of_union(tie, lift)
}

pub proof fn first_choices_serve(
  presses: List<Press>,
  ties: [Mask],
  lists: List<List<Bool>>,
  lifts: [List<Bool>],
  shaft_count: Size,
) {
  require shaft_count <= max_shafts, presses.size == lifts.size, lists.size <= ties.size
  require every lift in lifts { lift.size == shaft_count }
  require every pedal in 0..lists.size { lists[pedal] == to_list(ties[pedal], shaft_count) }
  require pedals.are_met_in_order(presses, lists.size)
  require every at in 0..lifts.size {
    presses[at].needs_only(lists.size) and is_first_choice(presses[at], ties, of(lifts[at]))
  }

  claim pedals.Pedaling { ties: lists, presses }.serves(lifts, shaft_count)

  prove every pedal in 0..lists.size { stands_for(ties[pedal], lists[pedal]) } by {
    prove every at in 0..lifts.size {
      if presses[at].has(pedal) { stands_for(ties[pedal], lists[pedal]) }
    } by {
      list_keeps_part(ties[pedal], of(lifts[at]), lifts[at])
    }
  }

  prove every at in 0..lifts.size {
    presses[at].makes(lists, lifts[at]) and presses[at].is_simplest(lists, shaft_count)
  } by {
    first_choice_is_simplest(presses[at], ties, lists, of(lifts[at]), lifts[at])
  }
}

// The searches for pedals keep a set of shafts in one word, with a bit for each shaft.
part proofs/masks

import ./pedals { Press }

pub type Mask = u64

// How many shafts a mask can hold. Pairs of pedals aren't searched for above that.
pub const capacity = 64

// Whether the mask has just the shafts that are true in the list.
pub spec fn stands_for(mask: Mask, shafts: [Bool]) -> Bool {
  shafts.size <= capacity and every shaft in 0..capacity {
    has_bit(mask, shaft) == (shaft < shafts.size and shafts[shaft])
  }
}

pub fn of(shafts: [Bool]) -> Mask {
  require shafts.size <= capacity
  claim stands_for(result, shafts)
  claim (result != 0) == shafts.has(true)

  var mask: Mask = 0
  for shaft, is_in in shafts {
    if is_in { mask |= u64(1) << shaft }
  }

  mask
}

pub fn to_list(mask: Mask, shaft_count: Size) -> List<Bool> {
  require shaft_count <= capacity
  claim result.size == shaft_count
  claim every shaft in 0..shaft_count { result[shaft] == has_bit(mask, shaft) }

  List.filled_by(shaft_count, shaft => (mask >> shaft) & 1 == 1)
}

pub fn is_within(part: Mask, whole: Mask) -> Bool { part & ~whole == 0 }

// Whether one of these pedals, or two, make exactly this lift.
pub spec fn can_make(ties: [Mask], lift: Mask) -> Bool {
  any left in ties {
    any right in ties { left | right == lift }
  }
}

pub spec fn can_make_all(ties: [Mask], lifts: [Mask]) -> Bool {
  every lift in lifts { can_make(ties, lift) }
}

// Whether this press makes the lift, and no fewer pedals or lower pair would.
pub spec fn is_first_choice(press: Press, ties: [Mask], lift: Mask) -> Bool {
  match press {
    :rest => lift == 0
    :one(pedal) => lift != 0 and pedal < ties.size and ties[pedal] == lift
    :two(left, right) => lift != 0
      and not ties.has(lift)
      and left < right < ties.size
      and ties[left] | ties[right] == lift
      and (every lower in 0..left {
        every tie in ties { ties[lower] | tie != lift }
      })
      and (every lower in 0..right { ties[left] | ties[lower] != lift })
  }
}

// Returns the fewest pedals that make exactly this lift, or none if two aren't enough. Of
// several pairs, it takes the one with the lowest first pedal, and then the lowest second.
pub fn press_for(ties: [Mask], lift: Mask) -> Press? {
  claim if result is some(press) { is_first_choice(press, ties, lift) }
  claim (result is none) == (lift != 0 and not can_make(ties, lift))

  if lift == 0 { return :rest }
  if ties.find(lift) is some(pedal) { return :one(pedal) }

  // Thousands of pedals may lie within the lift, which is too many to try in pairs. But a pedal
  // that has any partner has one among the widest.
  partners = widest_within(ties, lift)
  prove every tie in ties {
    every other in ties {
      if tie | other == lift {
        is_within(tie, lift) and partners.any(wide => tie | wide == lift)
      }
    }
  }

  left =
    try ties.find_where(tie => is_within(tie, lift) and partners.any(other => tie | other == lift))
  right = try ties.find_where(tie => ties[left] | tie == lift)
  :two(left, right)
}

// Returns the ties that lie within the lift, apart from those that lie within another such tie.
// Where each foot has its own half of the shafts, that leaves just two.
fn widest_within(ties: [Mask], lift: Mask) -> List<Mask> {
  claim every wide in result { ties.has(wide) and is_within(wide, lift) }
  claim every tie in ties {
    if is_within(tie, lift) {
      any wide in result { is_within(tie, wide) }
    }
  }

  var widest = List<Mask>(), rest = ties.filter(tie => is_within(tie, lift))

  // The largest number can't lie within any other.
  while rest.max() is some(wide) {
    invariant every tie in ties {
      if is_within(tie, lift) {
        rest.has(tie) or any kept in widest { is_within(tie, kept) }
      }
    }

    widest.push(wide)
    rest.retain(tie => not is_within(tie, wide))
  }

  widest
}

test "a set of shafts comes back from its mask, up to the last shaft" {
  shafts = List.filled_by(capacity, shaft => shaft % 3 == 0)
  expect to_list(of(shafts), capacity) == shafts
}

test "one pedal is preferred to two, and three are never used" {
  ties: List<Mask> = [0b0001, 0b0010, 0b0011, 0b0100, 0b1000]
  expect press_for(ties, 0) == :rest
  expect press_for(ties, 0b0011) == :one(2)
  expect press_for(ties, 0b0111) == :two(2, 3)
  expect press_for(ties, 0b1101) is none
}

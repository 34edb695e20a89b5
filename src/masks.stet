// The searches for pedals keep a set of shafts in one word, with a bit for each shaft.
import ./pedals { Press }

pub type Mask = u64

pub const max_shafts = 64

pub fn of(shafts: [Bool]) -> Mask {
  require shafts.size <= max_shafts

  var mask: Mask = 0
  for shaft, is_in in shafts {
    if is_in { mask |= u64(1) << shaft }
  }

  mask
}

pub fn to_list(mask: Mask, shaft_count: Size) -> List<Bool> {
  require shaft_count <= max_shafts

  List.filled_by(shaft_count, shaft => (mask >> shaft) & 1 == 1)
}

pub fn is_within(part: Mask, whole: Mask) -> Bool { part & ~whole == 0 }

// Returns the fewest pedals that raise exactly this lift, or none if two aren't enough. Of
// several pairs, it takes the one with the lowest first pedal, and then the lowest second.
pub fn press_for(ties: [Mask], lift: Mask) -> Press? {
  claim if result is some(:two(left, right)) { left < right }

  if lift == 0 { return :rest }
  if ties.find(lift) is some(pedal) { return :one(pedal) }

  // There may be thousands of pedals, so only those that raise nothing else are paired.
  var within = List<Size>()
  for pedal, tie in ties {
    invariant every at in 0..within.size {
      within[at] < pedal and every earlier in 0..at { within[earlier] < within[at] }
    }

    if is_within(tie, lift) { within.push(pedal) }
  }

  for at, left in within {
    for right in within[at + 1..] {
      if ties[left] | ties[right] == lift { return :two(left, right) }
    }
  }

  none
}

test "a set of shafts comes back from its mask, up to the last shaft" {
  shafts = List.filled_by(max_shafts, shaft => shaft % 3 == 0)
  expect to_list(of(shafts), max_shafts) == shafts
}

test "one pedal is preferred to two, and three are never used" {
  ties: List<Mask> = [0b0001, 0b0010, 0b0011, 0b0100, 0b1000]
  expect press_for(ties, 0) == :rest
  expect press_for(ties, 0b0011) == :one(2)
  expect press_for(ties, 0b0111) == :two(2, 3)
  expect press_for(ties, 0b1101) is none
}

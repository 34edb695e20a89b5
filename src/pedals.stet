// Pedal ties, and the pedals to press for each lift. A lift is the set of shafts that are pulled
// for one row, with a Bool for each shaft. Shafts and pedals are counted from 0 here, and from 1 on
// sheets.
//
// A pedal "pulls" the shafts that it's tied to, up or down as the loom has it. A press "makes" a
// lift if it pulls just those shafts.

// What the weaver's two feet do for one row.
pub type Press = rest | one(Size) | two(Size, Size)

// `ties[pedal][shaft]` is true if that pedal pulls that shaft. `presses` has one for each lift.
pub data Pedaling { ties: List<List<Bool>>, presses: List<Press> }

pub spec fn Press.needs_only(self, pedal_count: Int) -> Bool {
  match self {
    :rest => true
    :one(pedal) => pedal < pedal_count
    :two(left, right) => left < pedal_count and right < pedal_count
  }
}

pub spec fn Press.has(self, pedal: Int) -> Bool {
  match self {
    :rest => false
    :one(only) => pedal == only
    :two(left, right) => pedal == left or pedal == right
  }
}

// Whether a weaver who reads these presses from the first, and each pair from the left, meets the
// pedals in the order of their numbers, with none skipped or left over.
pub spec fn are_met_in_order(presses: [Press], pedal_count: Int) -> Bool {
  smaller_is_first = every press in presses {
    if press is :two(left, right) { left < right }
  }

  none_is_skipped = every at in 0..presses.size {
    every pedal in 1..pedal_count {
      if presses[at].has(pedal) {
        any earlier in 0..=at { presses[earlier].has(pedal - 1) }
      }
    }
  }

  none_is_left_over = every pedal in 0..pedal_count {
    any at in 0..presses.size { presses[at].has(pedal) }
  }

  smaller_is_first and none_is_skipped and none_is_left_over
}

pub spec fn is_tied(ties: [List<Bool>], pedal: Int, shaft: Int) -> Bool {
  0 <= pedal < ties.size and 0 <= shaft < ties[pedal].size and ties[pedal][shaft]
}

// How a loom behaves: a shaft is pulled if any pedal that's pressed is tied to it.
pub spec fn Press.pulls(self, ties: [List<Bool>], shaft: Int) -> Bool {
  match self {
    :rest => false
    :one(pedal) => is_tied(ties, pedal, shaft)
    :two(left, right) => is_tied(ties, left, shaft) or is_tied(ties, right, shaft)
  }
}

// Whether this press pulls exactly the shafts of the lift.
pub spec fn Press.makes(self, ties: [List<Bool>], lift: [Bool]) -> Bool {
  @needs_only(ties.size) and every shaft in 0..lift.size { @pulls(ties, shaft) == lift[shaft] }
}

pub spec fn can_make(ties: [List<Bool>], lift: [Bool]) -> Bool {
  any press: Press { press.makes(ties, lift) }
}

pub spec fn can_make_all(ties: [List<Bool>], lifts: [List<Bool>], shaft_count: Int) -> Bool {
  (every tie in ties { tie.size == shaft_count }) and every lift in lifts { can_make(ties, lift) }
}

// Whether these lifts take at least this many pedals, however they're tied.
pub spec fn take_at_least(lifts: [List<Bool>], shaft_count: Int, pedal_count: Int) -> Bool {
  every ties: List<List<Bool>> {
    if can_make_all(ties, lifts, shaft_count) { ties.size >= pedal_count }
  }
}

// Fewer pedals are simpler. So is the pair with the lower first pedal, and then the lower second.
pub spec fn Press.is_simpler_than(self, other: Press) -> Bool {
  match (self, other) {
    (:rest, :one(_)) | (:rest, :two(_, _)) | (:one(_), :two(_, _)) => true
    (:two(a, b), :two(c, d)) => a < c or (a == c and b < d)
    else => false
  }
}

// Whether every simpler press would pull other shafts than this one does.
pub spec fn Press.is_simplest(self, ties: [List<Bool>], shaft_count: Int) -> Bool {
  every other: Press {
    if other.needs_only(ties.size) and other.is_simpler_than(self) {
      any shaft in 0..shaft_count { other.pulls(ties, shaft) != @pulls(ties, shaft) }
    }
  }
}

// Whether each lift is made by its press, and by no simpler one.
pub spec fn Pedaling.serves(self, lifts: [List<Bool>], shaft_count: Int) -> Bool {
  @presses.size == lifts.size
    and (every tie in @ties { tie.size == shaft_count })
    and every at in 0..lifts.size {
      @presses[at].makes(@ties, lifts[at]) and @presses[at].is_simplest(@ties, shaft_count)
    }
}

// Whether a loom with this many pedals has enough, and no two are pressed at once.
pub spec fn Pedaling.is_one_footed(self, loom_pedals: Int) -> Bool {
  @ties.size <= loom_pedals and every press in @presses { press is not :two(_, _) }
}

pub fn Press.is_pulling(self, ties: [List<Bool>], shaft: Size) -> Bool {
  claim result == @pulls(ties, shaft)

  match self {
    :rest => false
    :one(pedal) => ties[pedal][shaft]
    :two(left, right) => ties[left][shaft] or ties[right][shaft]
  }
}

// Gives each lift a pedal of its own, unless it pulls nothing.
pub fn one_pedal_each(lifts: [List<Bool>]) -> Pedaling {
  claim result.presses.size == lifts.size and are_met_in_order(result.presses, result.ties.size)
  claim if lifts.all_distinct(lift => lift) { result.ties.all_distinct(tie => tie) }
  claim result.ties == lifts.filter(lift => lift.has(true))
  claim every at in 0..lifts.size {
    match result.presses[at] {
      :rest => not lifts[at].has(true)
      :one(pedal) => lifts[at].has(true) and result.ties.get(pedal) == lifts[at]
      :two(_, _) => false
    }
  }

  var ties = List<List<Bool>>(), presses = List<Press>()
  for lift in lifts {
    invariant every press in presses { press.needs_only(ties.size) }

    if lift.has(true) {
      presses.push(:one(ties.size))
      ties.push(lift)
    } else {
      presses.push(:rest)
    }
  }

  Pedaling { ties, presses }
}

// Turns the ties that a search found into a weaver's pedals. It drops those that are spare, numbers
// the others as they're met, and gives each lift its press.
import ./masks { Mask }
import ./pedals { Pedaling, Press }

// Returns the pedals for each lift, from those of these ties that are needed.
pub fn pedaling_with(ties: [Mask], lifts: [List<Bool>], shaft_count: Size) -> Pedaling {
  proved require shaft_count <= masks.capacity
  proved require every lift in lifts { lift.size == shaft_count }
  proved require suffice_for(ties, lifts)
  claim result.serves(lifts, shaft_count)
  claim pedals.are_met_in_order(result.presses, result.ties.size)

  in_order_of_use(without_spares(ties.sorted(), lifts), lifts, shaft_count)
}

// Whether these ties can make each of the lifts in which something is pulled.
spec fn suffice_for(ties: [Mask], lifts: [List<Bool>]) -> Bool {
  every lift in lifts {
    lift.size <= masks.capacity and (masks.of(lift) == 0 or masks.can_make(ties, masks.of(lift)))
  }
}

// Drops any tie that the lifts don't call on. This has to come before the numbering, since a row
// would take a spare pedal whenever that made a lower pair, and the loom would then need it.
fn without_spares(ties: [Mask], lifts: [List<Bool>]) -> List<Mask> {
  proved require suffice_for(ties, lifts)
  claim suffice_for(result, lifts)

  var used = List<Mask>()
  for at, lift in lifts {
    invariant suffice_for(used, lifts[..at])

    match press_for(ties, lift) {
      :rest => {}
      :one(pedal) => used.push_unique(ties[pedal])
      :two(left, right) => {
        used.push_unique(ties[left])
        used.push_unique(ties[right])
      }
    }
  }

  used
}

// The first `met` ties have their final numbers, and the others wait behind them.
type Numbering { ties: List<Mask>, met: Size = 0 }

// Returns a pedal's final number, which is the next one up if it hasn't been met yet. The ties
// after it stay where they are.
fn Numbering.meet(edit self, pedal: Size) -> Size {
  proved require @met <= @ties.size and pedal < @ties.size
  claim result == min(pedal, old @met) and @met == max(old @met, result + 1)
  claim @ties.size == old @ties.size and @ties[result] == (old @ties)[pedal]
  claim every at in 0..@ties.size {
    if at < old @met or at > pedal { @ties[at] == (old @ties)[at] }
  }

  claim every tie: Mask { @ties.has(tie) == (old @ties).has(tie) }

  if pedal < @met { return pedal }

  tie = @ties.remove(pedal)
  @ties.insert(@met, tie)
  @met += 1
  @met - 1
}

// Returns the press with its pedals' final numbers.
fn Numbering.meet_all(edit self, press: Press) -> Press {
  proved require @met <= @ties.size and press.needs_only(@ties.size)
  proved require if press is :two(left, right) { left < right }
  claim old @met <= @met <= @ties.size and result.needs_only(@met)
  claim every pedal in old @met..@met { result.has(pedal) }
  claim if result is :two(left, right) { left < right }
  claim every tie: Mask { @ties.has(tie) == (old @ties).has(tie) }
  claim every pedal in 0..old @met { @ties[pedal] == (old @ties)[pedal] }
  claim every lift: Mask {
    if masks.is_first_choice(press, old @ties, lift) { masks.is_first_choice(result, @ties, lift) }
  }

  match press {
    :rest => :rest
    :one(pedal) => :one(@meet(pedal))
    :two(left, right) => :two(@meet(left), @meet(right))
  }
}

// Numbers the pedals as the weaver first meets them, and drops any that's never pressed.
//
// A lift's pair depends on the numbers, and the numbers on the pairs, so they're chosen together.
// A waiting pedal can only get a higher number than those that were met, so the pair that's lowest
// when it's chosen is still the lowest at the end.
fn in_order_of_use(ties: [Mask], lifts: [List<Bool>], shaft_count: Size) -> Pedaling {
  proved require shaft_count <= masks.capacity
  proved require every lift in lifts { lift.size == shaft_count }
  proved require suffice_for(ties, lifts)
  claim result.serves(lifts, shaft_count)
  claim pedals.are_met_in_order(result.presses, result.ties.size)

  var numbering = Numbering { ties }, presses = List<Press>()
  for lift in lifts {
    invariant every press in presses { press.needs_only(numbering.met) }
    invariant pedals.are_met_in_order(presses, numbering.met)
    invariant every at in 0..presses.size {
      masks.is_first_choice(presses[at], numbering.ties, masks.of(lifts[at]))
    }

    presses.push(numbering.meet_all(press_for(numbering.ties, lift)))
  }

  listed = numbering.ties[..numbering.met].map(tie => masks.to_list(tie, shaft_count))
  proof masks.first_choices_serve(presses, numbering.ties, listed, lifts, shaft_count)
  Pedaling { ties: listed, presses }
}

fn press_for(ties: [Mask], lift: [Bool]) -> Press {
  proved require lift.size <= masks.capacity
  proved require masks.of(lift) == 0 or masks.can_make(ties, masks.of(lift))
  claim never panics

  masks.press_for(ties, masks.of(lift)) else panic("the search left a lift without pedals")
}

// Chooses the pedals for a design's lifts.
//
// The exhaustive search goes first, and usually settles the matter up to about 12 pedals. If it
// doesn't finish, its floor is kept, and a quicker search finds the ties. If those are too many for
// the loom, the ties that weavers know for the design's structure are tried too.
//
// Finding the fewest pedals is a hard problem, so the work is limited. It's counted in steps and
// not in seconds, so that a design gets the same sheets on every computer.
part proofs/search

import ./exhaustive
import ./improve
import ./masks { Mask }
import ./pedals { Pedaling, Press }
import ./structures

// `floor` is a number of pedals that no setup can go below.
pub data Found { pedaling: Pedaling, floor: Size }

// If the caller already has a setup of `to_beat` pedals, the search ends once fewer are ruled out.
pub fn choose_pedals(
  lifts: [List<Bool>],
  shaft_count: Size,
  loom_pedals: Int,
  steps: Int,
  to_beat: Size? = none,
) -> Found {
  require not lifts.is_empty()
  proved require every lift in lifts { lift.size == shaft_count }
  proved require lifts.all_distinct(lift => lift)
  claim result.pedaling.serves(lifts, shaft_count)
  claim pedals.take_at_least(lifts, shaft_count, result.floor)
  claim pedals.are_met_in_order(result.pedaling.presses, result.pedaling.ties.size)

  claim if lifts.count(lift => lift.has(true)) <= loom_pedals {
    result.pedaling.is_one_footed(loom_pedals)
  }

  simple = pedals.one_pedal_each(lifts)
  counted = floor_by_counting(simple.ties.size)
  proof counted_floor_is_true(simple.ties, shaft_count, counted)

  // One foot is easier to weave with than two, so pedals are only saved when they have to be.
  if simple.ties.size <= loom_pedals or shaft_count > masks.capacity {
    return Found { pedaling: simple, floor: counted }
  }

  as_masks = simple.ties.map(tie => masks.of(tie))

  // Even using the search's answer means comparing each lift with each pedal.
  var best = if lifts.size <= steps / lifts.size {
    (ties, floor) = fewest_ties(as_masks, counted, steps, to_beat)
    proof searched_floor_is_true(simple.ties, as_masks, shaft_count, counted, floor)
    Found { pedaling: pedaling_with(ties, lifts, shaft_count), floor }
  } else {
    Found { pedaling: simple, floor: counted }
  }

  count = best.pedaling.ties.size
  is_settled = best.floor >= count or (to_beat is some(other) and best.floor >= other)
  if count <= loom_pedals or is_settled { return best }

  for ties in structures.ties_for(as_masks, shaft_count) {
    pedaling = pedaling_with(ties, lifts, shaft_count)
    if pedaling.ties.size < best.pedaling.ties.size { best.pedaling = pedaling }
  }

  best
}

// Returns the pedals for each lift, from those of these ties that are needed.
fn pedaling_with(ties: [Mask], lifts: [List<Bool>], shaft_count: Size) -> Pedaling {
  proved require shaft_count <= masks.capacity
  proved require every lift in lifts { lift.size == shaft_count }
  proved require suffice_for(ties, lifts)
  claim result.serves(lifts, shaft_count)
  claim pedals.are_met_in_order(result.presses, result.ties.size)

  in_order_of_use(without_spares(ties.sorted(), lifts), lifts, shaft_count)
}

// n pedals, pressed alone or in pairs, make at most n(n + 1)/2 lifts.
fn floor_by_counting(lift_count: Size) -> Size {
  claim every count in 0..result { count * (count + 1) < 2 * lift_count }
  claim result * (result + 1) >= 2 * lift_count

  var count: Size = 0
  while count * (count + 1) / 2 < lift_count { count += 1 }
  count
}

// Returns the best ties that it finds, and a floor that's at least `known_floor`.
fn fewest_ties(lifts: [Mask], known_floor: Size, steps: Int, to_beat: Size?) -> (List<Mask>, Size) {
  proved require not lifts.has(0) and lifts.all_distinct(lift => lift)
  claim masks.can_make_all(result.0, lifts)
  claim every ties: List<Mask> {
    if known_floor <= ties.size < result.1 { not masks.can_make_all(ties, lifts) }
  }

  // A lift of few shafts says the most about its pedals, so it's tried first.
  smallest_first = lifts.sorted_by(lift => lift.count_ones())
  var floor = known_floor, steps_left = steps
  while floor < lifts.size {
    // The floor is true wherever the search stops.
    invariant every ties: List<Mask> {
      if known_floor <= ties.size < floor { not masks.can_make_all(ties, lifts) }
    }

    if to_beat is some(count) and floor >= count { break }

    match exhaustive.try_pedals(smallest_first, floor, edit steps_left) {
      :enough(ties) => return (ties, floor)
      :too_few => floor += 1
      :out_of_steps => return (improve.few_ties(lifts, floor, steps), floor)
    }
  }

  (copy lifts, floor)
}

// Whether these ties can make each of the lifts in which something is pulled.
spec fn suffice_for(ties: [Mask], lifts: [List<Bool>]) -> Bool {
  every lift in lifts {
    lift.size <= masks.capacity and (masks.of(lift) == 0 or masks.can_make(ties, masks.of(lift)))
  }
}

// Drops any tie that the lifts don't call on. This has to come before the numbering, since a row
// would take a spare pedal whenever that made a lower pair, and the loom would then need it.
fn without_spares(ties: [Mask], lifts: [List<Bool>]) -> List<Mask> {
  proved require suffice_for(ties, lifts)
  claim suffice_for(result, lifts)

  var used = List<Mask>()
  for at, lift in lifts {
    invariant suffice_for(used, lifts[..at])

    match press_for(ties, lift) {
      :rest => {}
      :one(pedal) => used.push_unique(ties[pedal])
      :two(left, right) => {
        used.push_unique(ties[left])
        used.push_unique(ties[right])
      }
    }
  }

  used
}

// The first `met` ties have their final numbers, and the others wait behind them.
type Numbering { ties: List<Mask>, met: Size = 0 }

// Returns a pedal's final number, which is the next one up if it hasn't been met yet. The ties
// after it stay where they are.
fn Numbering.meet(edit self, pedal: Size) -> Size {
  proved require @met <= @ties.size and pedal < @ties.size
  claim result == min(pedal, old @met) and @met == max(old @met, result + 1)
  claim @ties.size == old @ties.size and @ties[result] == (old @ties)[pedal]
  claim every at in 0..@ties.size {
    if at < old @met or at > pedal { @ties[at] == (old @ties)[at] }
  }

  claim every tie: Mask { @ties.has(tie) == (old @ties).has(tie) }

  if pedal < @met { return pedal }

  tie = @ties.remove(pedal)
  @ties.insert(@met, tie)
  @met += 1
  @met - 1
}

// Returns the press with its pedals' final numbers.
fn Numbering.meet_all(edit self, press: Press) -> Press {
  proved require @met <= @ties.size and press.needs_only(@ties.size)
  proved require if press is :two(left, right) { left < right }
  claim old @met <= @met <= @ties.size and result.needs_only(@met)
  claim every pedal in old @met..@met { result.has(pedal) }
  claim if result is :two(left, right) { left < right }
  claim every tie: Mask { @ties.has(tie) == (old @ties).has(tie) }
  claim every pedal in 0..old @met { @ties[pedal] == (old @ties)[pedal] }
  claim every lift: Mask {
    if masks.is_first_choice(press, old @ties, lift) { masks.is_first_choice(result, @ties, lift) }
  }

  match press {
    :rest => :rest
    :one(pedal) => :one(@meet(pedal))
    :two(left, right) => :two(@meet(left), @meet(right))
  }
}

// Numbers the pedals as the weaver first meets them, and drops any that's never pressed.
//
// A lift's pair depends on the numbers, and the numbers on the pairs, so they're chosen together.
// A waiting pedal can only get a higher number than those that were met, so the pair that's lowest
// when it's chosen is still the lowest at the end.
fn in_order_of_use(ties: [Mask], lifts: [List<Bool>], shaft_count: Size) -> Pedaling {
  proved require shaft_count <= masks.capacity
  proved require every lift in lifts { lift.size == shaft_count }
  proved require suffice_for(ties, lifts)
  claim result.serves(lifts, shaft_count)
  claim pedals.are_met_in_order(result.presses, result.ties.size)

  var numbering = Numbering { ties }, presses = List<Press>()
  for lift in lifts {
    invariant every press in presses { press.needs_only(numbering.met) }
    invariant pedals.are_met_in_order(presses, numbering.met)
    invariant every at in 0..presses.size {
      masks.is_first_choice(presses[at], numbering.ties, masks.of(lifts[at]))
    }

    presses.push(numbering.meet_all(press_for(numbering.ties, lift)))
  }

  listed = numbering.ties[..numbering.met].map(tie => masks.to_list(tie, shaft_count))
  proof masks.first_choices_serve(presses, numbering.ties, listed, lifts, shaft_count)
  Pedaling { ties: listed, presses }
}

fn press_for(ties: [Mask], lift: [Bool]) -> Press {
  proved require lift.size <= masks.capacity
  proved require masks.of(lift) == 0 or masks.can_make(ties, masks.of(lift))
  claim never panics

  masks.press_for(ties, masks.of(lift)) else panic("the search left a lift without pedals")
}

// Chooses the pedals for a design's lifts.
//
// The exhaustive search goes first, and usually settles the matter up to about 12 pedals. If it
// doesn't finish, its floor is kept, and a quicker search finds the ties. If those are too many for
// the loom, the ties that weavers know for the design's structure are tried too.
//
// Finding the fewest pedals is a hard problem, so the work is limited. It's counted in steps and
// not in seconds, so that a design gets the same sheets on every computer.
part proofs/search

import ./exhaustive
import ./improve
import ./masks { Mask }
import ./numbering
import ./pedals { Pedaling, Press }
import ./structures

// `floor` is a number of pedals that no setup can go below.
pub data Found { pedaling: Pedaling, floor: Size }

// If the caller already has a setup of `to_beat` pedals, the search ends once fewer are ruled out.
pub fn choose_pedals(
  lifts: [List<Bool>],
  shaft_count: Size,
  loom_pedals: Int,
  steps: Int,
  to_beat: Size? = none,
) -> Found {
  require not lifts.is_empty()
  proved require every lift in lifts { lift.size == shaft_count }
  proved require lifts.all_distinct(lift => lift)
  claim result.pedaling.serves(lifts, shaft_count)
  claim pedals.take_at_least(lifts, shaft_count, result.floor)
  claim pedals.are_met_in_order(result.pedaling.presses, result.pedaling.ties.size)

  claim if lifts.count(lift => lift.has(true)) <= loom_pedals {
    result.pedaling.is_one_footed(loom_pedals)
  }

  simple = pedals.one_pedal_each(lifts)
  counted = floor_by_counting(simple.ties.size)
  proof counted_floor_is_true(simple.ties, shaft_count, counted)

  // One foot is easier to weave with than two, so pedals are only saved when they have to be.
  if simple.ties.size <= loom_pedals or shaft_count > masks.capacity {
    return Found { pedaling: simple, floor: counted }
  }

  as_masks = simple.ties.map(tie => masks.of(tie))

  // Even using the search's answer means comparing each lift with each pedal.
  var best = if lifts.size <= steps / lifts.size {
    (ties, floor) = fewest_ties(as_masks, counted, steps, to_beat)
    proof searched_floor_is_true(simple.ties, as_masks, shaft_count, counted, floor)
    Found { pedaling: numbering.pedaling_with(ties, lifts, shaft_count), floor }
  } else {
    Found { pedaling: simple, floor: counted }
  }

  count = best.pedaling.ties.size
  is_settled = best.floor >= count or (to_beat is some(other) and best.floor >= other)
  if count <= loom_pedals or is_settled { return best }

  for ties in structures.ties_for(as_masks, shaft_count) {
    pedaling = numbering.pedaling_with(ties, lifts, shaft_count)
    if pedaling.ties.size < best.pedaling.ties.size { best.pedaling = pedaling }
  }

  best
}

// n pedals, pressed alone or in pairs, make at most n(n + 1)/2 lifts.
fn floor_by_counting(lift_count: Size) -> Size {
  claim every count in 0..result { count * (count + 1) < 2 * lift_count }
  claim result * (result + 1) >= 2 * lift_count

  var count: Size = 0
  while count * (count + 1) / 2 < lift_count { count += 1 }
  count
}

// Returns the best ties that it finds, and a floor that's at least `known_floor`.
fn fewest_ties(lifts: [Mask], known_floor: Size, steps: Int, to_beat: Size?) -> (List<Mask>, Size) {
  proved require not lifts.has(0) and lifts.all_distinct(lift => lift)
  claim masks.can_make_all(result.0, lifts)
  claim every ties: List<Mask> {
    if known_floor <= ties.size < result.1 { not masks.can_make_all(ties, lifts) }
  }

  // A lift of few shafts says the most about its pedals, so it's tried first.
  smallest_first = lifts.sorted_by(lift => lift.count_ones())
  var floor = known_floor, steps_left = steps
  while floor < lifts.size {
    // The floor is true wherever the search stops.
    invariant every ties: List<Mask> {
      if known_floor <= ties.size < floor { not masks.can_make_all(ties, lifts) }
    }

    if to_beat is some(count) and floor >= count { break }

    match exhaustive.try_pedals(smallest_first, floor, edit steps_left) {
      :enough(ties) => return (ties, floor)
      :too_few => floor += 1
      :out_of_steps => return (improve.few_ties(lifts, floor, steps), floor)
    }
  }

  (copy lifts, floor)
}

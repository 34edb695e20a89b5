// Chooses the pedals for a design's lifts.
//
// The exhaustive search goes first, and usually settles the matter up to about 12 pedals. If it
// doesn't finish, its floor is kept, and a quicker search finds the ties. If those are too many for
// the loom, the ties that weavers know for the design's structure are tried too.
//
// Finding the fewest pedals is a hard problem, so the work is limited. It's counted in steps and
// not in seconds, so that a design gets the same sheets on every computer.
part proofs/search

import ./exhaustive
import ./improve
import ./masks { Mask }
import ./numbering
import ./pedals { Pedaling, Press }
import ./structures

pub data Goal {
  loom_pedals: Int,
  steps: Int,             // the most work that each search may do
  to_beat: Size? = none,  // the caller only has a use for fewer pedals than this
}

// Whether this floor leaves nothing that's worth finding, once `count` pedals are known to do.
fn Goal.is_settled(self, floor: Size, count: Size) -> Bool {
  floor >= count or (@to_beat is some(other) and floor >= other)
}

// Even using a search's answer means comparing each lift with each pedal, and there may be as many
// pedals as lifts. At --effort 1, this is NOTES.md's limit of about 17,000 different rows.
fn Goal.can_afford_search(self, lift_count: Size) -> Bool {
  require lift_count > 0

  lift_count <= @steps / lift_count
}

// `floor` is a number of pedals that no setup can go below.
pub data Found { pedaling: Pedaling, floor: Size }

// Whether the pedals make these lifts and are met in order, and the floor is true.
pub spec fn Found.is_right_for(self, lifts: [List<Bool>], shaft_count: Int) -> Bool {
  @pedaling.serves(lifts, shaft_count)
    and pedals.are_met_in_order(@pedaling.presses, @pedaling.ties.size)
    and pedals.take_at_least(lifts, shaft_count, @floor)
}

pub fn choose_pedals(lifts: [List<Bool>], shaft_count: Size, goal: Goal) -> Found {
  require not lifts.is_empty()
  proved require every lift in lifts { lift.size == shaft_count }
  proved require lifts.all_distinct(lift => lift)
  claim result.is_right_for(lifts, shaft_count)
  claim if lifts.count(lift => lift.has(true)) <= goal.loom_pedals {
    result.pedaling.is_one_footed(goal.loom_pedals)
  }

  // One foot is easier to weave with than two, so pedals are only saved when they have to be.
  var best = with_one_foot(lifts, shaft_count)
  if best.pedaling.ties.size <= goal.loom_pedals or shaft_count > masks.capacity { return best }

  if goal.can_afford_search(lifts.size) { best = by_search(lifts, shaft_count, best.floor, goal) }

  count = best.pedaling.ties.size
  if count <= goal.loom_pedals or goal.is_settled(best.floor, count) { return best }

  by_structure(lifts, shaft_count, best)
}

// Gives each lift its own pedal.
fn with_one_foot(lifts: [List<Bool>], shaft_count: Size) -> Found {
  proved require every lift in lifts { lift.size == shaft_count }
  proved require lifts.all_distinct(lift => lift)
  claim result.is_right_for(lifts, shaft_count)
  claim result.pedaling.is_one_footed(lifts.count(lift => lift.has(true)))

  pedaling = pedals.one_pedal_each(lifts)
  floor = floor_by_counting(pedaling.ties.size)
  proof counted_floor_is_true(pedaling.ties, shaft_count, floor)
  Found { pedaling, floor }
}

// Returns the fewest pedals that the searches find, and the highest floor that they reach.
fn by_search(lifts: [List<Bool>], shaft_count: Size, known_floor: Size, goal: Goal) -> Found {
  proved require shaft_count <= masks.capacity and every lift in lifts { lift.size == shaft_count }
  proved require lifts.all_distinct(lift => lift)
  proved require pedals.take_at_least(lifts, shaft_count, known_floor)
  claim result.is_right_for(lifts, shaft_count)

  as_masks = masks_of(lifts)
  (ties, floor) = fewest_ties(as_masks, known_floor, goal)
  proof searched_floor_is_true(lifts, as_masks, shaft_count, known_floor, floor)
  Found { pedaling: numbering.pedaling_with(ties, lifts, shaft_count), floor }
}

// Returns what's been found so far, unless the ties for a structure take fewer pedals.
fn by_structure(lifts: [List<Bool>], shaft_count: Size, take so_far: Found) -> Found {
  proved require shaft_count <= masks.capacity and every lift in lifts { lift.size == shaft_count }
  proved require so_far.is_right_for(lifts, shaft_count)
  claim result.is_right_for(lifts, shaft_count)

  var best = so_far
  for ties in structures.ties_for(masks_of(lifts), shaft_count) {
    pedaling = numbering.pedaling_with(ties, lifts, shaft_count)
    if pedaling.ties.size < best.pedaling.ties.size { best.pedaling = pedaling }
  }

  best
}

// The lifts that need a pedal, as the searches take them.
fn masks_of(lifts: [List<Bool>]) -> List<Mask> {
  lifts.map(lift => masks.of(lift)).filter(mask => mask != 0)
}

// n pedals, pressed alone or in pairs, make at most n(n + 1)/2 lifts.
fn floor_by_counting(lift_count: Size) -> Size {
  claim every count in 0..result { count * (count + 1) < 2 * lift_count }
  claim result * (result + 1) >= 2 * lift_count

  var count: Size = 0
  while count * (count + 1) / 2 < lift_count { count += 1 }
  count
}

// Returns the best ties that it finds, and a floor that's at least `known_floor`.
fn fewest_ties(lifts: [Mask], known_floor: Size, goal: Goal) -> (List<Mask>, Size) {
  proved require not lifts.has(0) and lifts.all_distinct(lift => lift)
  claim masks.can_make_all(result.0, lifts)
  claim every ties: List<Mask> {
    if known_floor <= ties.size < result.1 { not masks.can_make_all(ties, lifts) }
  }

  // A lift of few shafts says the most about its pedals, so it's tried first.
  smallest_first = lifts.sorted_by(lift => lift.count_ones())
  var floor = known_floor, steps_left = goal.steps
  while not goal.is_settled(floor, lifts.size) {
    // The floor is true wherever the search stops.
    invariant every ties: List<Mask> {
      if known_floor <= ties.size < floor { not masks.can_make_all(ties, lifts) }
    }

    match exhaustive.try_pedals(smallest_first, floor, edit steps_left) {
      :enough(ties) => return (ties, floor)
      :too_few => floor += 1
      :out_of_steps => return (improve.few_ties(lifts, floor, goal.steps), floor)
    }
  }

  (copy lifts, floor)
}

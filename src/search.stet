// Chooses the pedals for a design's lifts.
//
// The exhaustive search goes first, and usually settles the matter up to about 12 pedals. If it
// doesn't finish, its floor is kept, and a quicker search finds the ties.
//
// Finding the fewest pedals is a hard problem, so the work is limited. It's counted in steps and
// not in seconds, so that a design gets the same sheets on every computer.
import ./exhaustive
import ./improve
import ./masks { Mask }
import ./pedals { Pedaling }

// `floor` is a number of pedals that no setup can go below.
pub data Found { pedaling: Pedaling, floor: Size }

// The lifts have to be different from each other.
pub fn choose_pedals(
  lifts: [List<Bool>],
  shaft_count: Size,
  loom_pedals: Int,
  steps: Int,
) -> Found {
  require not lifts.is_empty()

  simple = pedals.one_pedal_each(lifts)
  counted = floor_by_counting(simple.ties.size)

  // One foot is easier to weave with than two, so pedals are only saved when they have to be.
  is_needed = simple.ties.size > loom_pedals

  // Even using the search's answer means comparing each lift with each pedal.
  is_affordable = shaft_count <= masks.max_shafts and lifts.size <= steps / lifts.size
  if not (is_needed and is_affordable) { return Found { pedaling: simple, floor: counted } }

  (ties, floor) = fewest_ties(simple.ties.map(tie => masks.of(tie)), counted, steps)
  Found { pedaling: in_order_of_use(ties.sorted(), lifts, shaft_count), floor }
}

// n pedals, pressed alone or in pairs, make at most n(n + 1)/2 lifts.
fn floor_by_counting(lift_count: Size) -> Size {
  var count: Size = 0
  while count * (count + 1) / 2 < lift_count { count += 1 }
  count
}

// Returns the best ties that it finds, and a floor that's at least `known_floor`.
fn fewest_ties(lifts: [Mask], known_floor: Size, steps: Int) -> (List<Mask>, Size) {
  // A lift of few shafts says the most about its pedals, so it's tried first.
  smallest_first = lifts.sorted_by(lift => lift.count_ones())
  var floor = known_floor, steps_left = steps
  while floor < lifts.size {
    match exhaustive.try_pedals(smallest_first, floor, edit steps_left) {
      :enough(ties) => return (ties, floor)
      :too_few => floor += 1
      :out_of_steps => return (improve.few_ties(lifts, floor, steps), floor)
    }
  }

  (copy lifts, floor)
}

// Numbers the pedals as the weaver first meets them, and drops any that's never pressed.
fn in_order_of_use(ties: [Mask], lifts: [List<Bool>], shaft_count: Size) -> Pedaling {
  var used = List<Mask>()
  for lift in lifts {
    match press_for(ties, lift) {
      :rest => {}
      :one(pedal) => used.push_unique(ties[pedal])
      :two(left, right) => {
        used.push_unique(ties[left])
        used.push_unique(ties[right])
      }
    }
  }

  Pedaling {
    ties: used.map(tie => masks.to_list(tie, shaft_count)),
    presses: lifts.map(lift => press_for(used, lift)),
  }
}

fn press_for(ties: [Mask], lift: [Bool]) -> pedals.Press {
  masks.press_for(ties, masks.of(lift)) else panic("the search left a lift without pedals")
}

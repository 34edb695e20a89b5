// Ties that follow from a design's structure, with no search and whatever the effort.
import ./masks { Mask }

// Returns some ties for each structure that the lifts have.
pub fn ties_for(lifts: [Mask], shaft_count: Size) -> List<List<Mask>> {
  claim every ties in result { masks.can_raise_all(ties, lifts) }

  var found = List<List<Mask>>()
  if satin_ties(lifts, shaft_count) is some(ties) { found.push(ties) }
  found
}

// In a satin, each lift leaves out one shaft. Give each lift its own pair of pedals, and tie each
// pedal to the shafts that rise in all of its lifts. A pair then lacks just its own lift's shaft.
fn satin_ties(lifts: [Mask], shaft_count: Size) -> List<Mask>? {
  claim if result is some(ties) { masks.can_raise_all(ties, lifts) }

  if lifts.size > shaft_count { return none }

  var ties = List<Mask>(), pairs = List<(Size, Size)>()
  while pairs.size < lifts.size {
    for partner in 0..ties.size { pairs.push((partner, ties.size)) }
    ties.push(u64.max_value())
  }

  for at, lift in lifts {
    (left, right) = pairs[at]
    ties[left] &= lift
    ties[right] &= lift
  }

  if lifts.all(lift => ties.any(a => ties.any(b => a | b == lift))) { ties } else { none }
}

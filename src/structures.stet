// Ties that follow from a design's structure, with no search and whatever the effort.
import ./masks { Mask }

// Every way to split the shafts in two is tried, and each shaft more doubles their number.
const max_split_shafts = 16

// Returns some ties for each structure that the lifts have.
pub fn ties_for(lifts: [Mask], shaft_count: Size) -> List<List<Mask>> {
  proved require not lifts.has(0)
  claim every ties in result { masks.can_make_all(ties, lifts) }

  var found = List<List<Mask>>()
  if satin_ties(lifts, shaft_count) is some(ties) { found.push(ties) }
  if shaft_count <= max_split_shafts {
    found.push(split_ties(lifts, best_split(lifts, shaft_count)))
  }

  found
}

// In a satin, each lift leaves out one shaft. Give each lift its own pair of pedals, and tie each
// pedal to the shafts that are in all of its lifts. A pair then lacks just its own lift's shaft.
fn satin_ties(lifts: [Mask], shaft_count: Size) -> List<Mask>? {
  claim if result is some(ties) { masks.can_make_all(ties, lifts) }

  if lifts.size > shaft_count { return none }

  var ties = List<Mask>(), pairs = List<(Size, Size)>()
  while pairs.size < lifts.size {
    for partner in 0..ties.size { pairs.push((partner, ties.size)) }
    ties.push(u64.max_value())
  }

  for at, lift in lifts {
    (left, right) = pairs[at]
    ties[left] &= lift
    ties[right] &= lift
  }

  if lifts.all(lift => ties.any(a => ties.any(b => a | b == lift))) { ties } else { none }
}

// One foot works these shafts and the other foot the rest, with a pedal for each way that
// they're pulled.
pub fn split_ties(lifts: [Mask], shafts: Mask) -> List<Mask> {
  proved require not lifts.has(0)
  claim masks.can_make_all(result, lifts)

  var parts = Set<Mask>()
  for at, lift in lifts {
    invariant every done in lifts[..at] {
      any left in parts {
        any right in parts { left | right == done }
      }
    }

    for part in [lift & shafts, lift & ~shafts] {
      if part != 0 { parts.add(part) }
    }

    spec (low, high) = (lift & shafts, lift & ~shafts)
    prove low | high == lift
      and (low != 0 or high | high == lift)
      and (high != 0 or low | low == lift)
  }

  parts.keys()
}

// Returns the shafts for one foot, in the split that takes the fewest pedals.
fn best_split(lifts: [Mask], shaft_count: Size) -> Mask {
  require shaft_count <= max_split_shafts

  all = (1 << shaft_count) - 1
  var tally = Tally { ways: List.filled(all + 1, 0), last_seen_in: List.filled(all + 1, u64(0)) }
  tally.count_ways(u64(all), lifts, shaft_count)
  totals = List.filled_by(all + 1, shafts => tally.ways[shafts] + tally.ways[all - shafts])
  u64(totals.find_min_by(total => total) else panic("even no shafts can be split"))
}

// Both lists are indexed by a mask.
type Tally {
  ways: List<Int>,           // for a set of shafts, in how many ways any of them are pulled
  last_seen_in: List<Mask>,  // for one of those ways, the last set that it was counted for
}

// Counts the ways of these shafts, and of each set that's left by dropping some of the first
// `droppable`. A set's ways come from those of a set with one more shaft, since they're often far
// fewer than the lifts.
fn Tally.count_ways(edit self, shafts: Mask, ways: [Mask], droppable: Size) {
  @ways[shafts] = ways.size
  for dropped in 0..droppable {
    rest = shafts & ~(u64(1) << dropped)
    var parts = List<Mask>()
    for way in ways {
      part = way & rest
      if part != 0 and @last_seen_in[part] != rest {
        @last_seen_in[part] = rest
        parts.push(part)
      }
    }

    @count_ways(rest, parts, dropped)
  }
}

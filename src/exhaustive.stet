// Settles whether some number of pedals is enough, by trying every way to share them out.
//
// The search chooses a pair of pedals for each lift, and never guesses at ties. A pedal may be tied
// only to shafts that rise in all of its lifts, and tying it to all of those can do no harm. So the
// pairs decide the ties. Ties only shrink as pairs are added, so a choice that spoils an earlier
// lift can't be put right later.
import ./masks { Mask, is_within }

pub type Outcome = enough(List<Mask>) | too_few | out_of_steps

// The pedals for one lift, with left <= right. They're the same if the lift takes only one.
data Pair { left: Size, right: Size }

type Search {
  lifts: [Mask],
  chosen: List<Pair?>,   // for each lift
  is_taken: List<Bool>,  // for each pair, since two lifts can't have the same one
  allowed: List<Mask>,   // for each pedal, the shafts that rise in all of its lifts
  needed: List<Mask>,    // for each pedal, the shafts that a partner leaves to it
}

// The lifts have to be different, and none may be empty. The work is taken from `steps`.
pub fn try_pedals(lifts: [Mask], pedal_count: Size, edit steps: Int) -> Outcome {
  var search = Search {
    lifts,
    chosen: List.filled(lifts.size, none),
    is_taken: List.filled(pedal_count * pedal_count, false),
    allowed: List.filled(pedal_count, u64.max_value()),
    needed: List.filled(pedal_count, u64(0)),
  }

  search.finish(0, edit steps)
}

// Chooses pairs for the lifts that have none. Only the first `used` pedals are in any pair so far.
fn Search.finish(edit self, used: Size, edit steps: Int) -> Outcome {
  if steps <= 0 { return :out_of_steps }

  @update_needed()
  (lift, pairs) = @hardest_lift(used, edit steps) else return :enough(copy @allowed[..used])
  for pair in pairs {
    before = (@allowed[pair.left], @allowed[pair.right])
    @allowed[pair.left] &= @lifts[lift]
    @allowed[pair.right] &= @lifts[lift]
    @chosen[lift] = pair
    @is_taken[@place_of(pair)] = true

    outcome = @finish(max(used, pair.right + 1), edit steps)
    if outcome is not :too_few { return outcome }

    @is_taken[@place_of(pair)] = false
    @chosen[lift] = none
    @allowed[pair.left] = before.0
    @allowed[pair.right] = before.1
  }

  :too_few
}

fn Search.place_of(self, pair: Pair) -> Size { pair.left * @allowed.size + pair.right }

fn Search.update_needed(edit self) {
  for edit shafts in @needed { shafts = 0 }
  for lift, choice in @chosen {
    pair = choice else continue
    if pair.left == pair.right {
      @needed[pair.left] |= @lifts[lift]
    } else {
      @needed[pair.left] |= @lifts[lift] & ~@allowed[pair.right]
      @needed[pair.right] |= @lifts[lift] & ~@allowed[pair.left]
    }
  }
}

// Returns the open lift that has the fewest possible pairs, and those, or none if no lift is open.
fn Search.hardest_lift(self, used: Size, edit steps: Int) -> (Size, List<Pair>)? {
  var hardest: Size? = none, fewest = Int.max_value()
  for lift, choice in @chosen {
    if choice is not none { continue }

    var count = 0
    @each_pair(@lifts[lift], used, edit steps, _ => count += 1)
    if count < fewest {
      hardest = lift
      fewest = count
    }

    if count == 0 { break }
  }

  lift = try hardest
  var pairs = List<Pair>()
  @each_pair(@lifts[lift], used, edit steps, pair => pairs.push(pair))
  (lift, pairs)
}

// Visits each pair that can raise this lift without spoiling the lifts that have their pairs.
// Unused pedals are all alike, so they're only tried in order.
fn Search.each_pair(self, lift: Mask, used: Size, edit steps: Int, visit: fn(Pair)) {
  for left in 0..min(used + 1, @allowed.size) {
    steps -= 1
    if not is_within(@needed[left], lift) { continue }

    end = min(max(used, left + 1) + 1, @allowed.size)
    steps -= end - left
    for right in left..end {
      pair = Pair { left, right }
      if is_within(@needed[right], lift)
          and is_within(lift, @allowed[left] | @allowed[right])
          and not @is_taken[@place_of(pair)] {
        visit(pair)
      }
    }
  }
}

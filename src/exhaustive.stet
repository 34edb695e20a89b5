// Settles whether some number of pedals is enough, by trying every way to share them out.
//
// The search chooses a pair of pedals for each lift, and never guesses at ties. A pedal may be tied
// only to shafts that are in all of its lifts, and tying it to all of those can do no harm. So the
// pairs decide the ties. Ties only shrink as pairs are added, so a choice that spoils an earlier
// lift can't be put right later.
part proofs/enough, proofs/too_few

import ./masks { Mask, is_within }

pub type Outcome = enough(List<Mask>) | too_few | out_of_steps

// The pedals for one lift, with left <= right. They're the same if the lift takes only one.
data Pair { left: Size, right: Size }

type Search {
  lifts: [Mask],
  chosen: List<Pair?>,   // for each lift
  is_taken: List<Bool>,  // for each pair, since two lifts can't have the same one
  allowed: List<Mask>,   // for each pedal, the shafts that are in all of its lifts
  needed: List<Mask>,    // for each pedal, the shafts that a partner leaves to it
}

// The work is taken from `steps`.
pub fn try_pedals(lifts: [Mask], pedal_count: Size, edit steps: Int) -> Outcome {
  proved require lifts.all_distinct(lift => lift)
  claim if result is :too_few {
    every ties: List<Mask> {
      if ties.size == pedal_count { not masks.can_make_all(ties, lifts) }
    }
  }

  claim if result is :enough(ties) { ties.size <= pedal_count and masks.can_make_all(ties, lifts) }

  var search = Search {
    lifts,
    chosen: List.filled(lifts.size, none),
    is_taken: List.filled(pedal_count * pedal_count, false),
    allowed: List.filled(pedal_count, u64.max_value()),
    needed: List.filled(pedal_count, u64(0)),
  }

  search.finish(0, edit steps)
}

// Chooses pairs for the lifts that have none. Only the first `used` pedals are in any pair so far.
fn Search.finish(edit self, used: Size, edit steps: Int) -> Outcome {
  proved require @is_consistent(used) and @is_fair(used)
  claim if result is :too_few {
    every ties: List<Mask> { not agree(ties, old @lifts, old @chosen, old @allowed) }
  }

  claim if result is :enough(ties) {
    ties.size <= old @allowed.size and masks.can_make_all(ties, old @lifts)
  }

  claim if result is :too_few {
    identical(self, Search { ..old self, needed: @needed }) and @needed.size == @allowed.size
  }

  if steps <= 0 { return :out_of_steps }

  @update_needed()
  (lift, pairs) = @hardest_lift(used, edit steps) else return :enough(copy @allowed[..used])
  prove every pair in pairs { @has_room_for(pair, @lifts[lift]) } by {
    offered_pair_spoils_nothing(self, pair, @lifts[lift], used)
  }

  prove every ties: List<Mask> {
    if agree(ties, @lifts, @chosen, @allowed) { @offers_a_way_on(@lifts[lift], used) }
  } by {
    a_way_on_is_offered(self, used, lift, ties)
  }

  for tried, pair in pairs {
    invariant every at in 0..tried {
      not leads_on(pairs[at], (old @lifts)[lift], old @lifts, old @chosen, old @allowed)
    }

    invariant identical(self, Search { ..old self, needed: @needed })
      and @needed.size == @allowed.size

    spec start = self
    before = (@allowed[pair.left], @allowed[pair.right])
    @allowed[pair.left] &= @lifts[lift]
    @allowed[pair.right] &= @lifts[lift]
    @chosen[lift] = pair
    @is_taken[@place_of(pair)] = true

    proof choice_keeps_consistency(start, self, lift, pair, used)
    proof choice_keeps_fairness(start, self, lift, pair, used)
    prove every ties: List<Mask> {
      if agree(ties, start.lifts, start.chosen, start.allowed) and pair.makes(ties, @lifts[lift]) {
        agree(ties, @lifts, @chosen, @allowed)
      }
    } by {
      choice_keeps_ties(start, self, lift, pair, ties)
    }

    outcome = @finish(max(used, pair.right + 1), edit steps)
    if outcome is not :too_few { return outcome }

    @is_taken[@place_of(pair)] = false
    @chosen[lift] = none
    @allowed[pair.left] = before.0
    @allowed[pair.right] = before.1
  }

  :too_few
}

fn Search.place_of(self, pair: Pair) -> Size { pair.left * @allowed.size + pair.right }

fn Search.update_needed(edit self) {
  proved require @is_consistent(@allowed.size)
  claim identical(self, Search { ..old self, needed: @needed })
  claim @knows_needs() and @needs_are_real()

  for edit shafts in @needed { shafts = 0 }
  for lift, choice in @chosen {
    invariant every at in 0..lift {
      if @chosen[at] is some(done) { covers(@needed, @allowed, done, @lifts[at]) }
    }

    pair = choice else continue
    add_needs(edit @needed, @allowed, pair, @lifts[lift])
  }
}

// Each pedal of a pair is needed for the shafts that its partner isn't allowed.
inline fn add_needs(edit needed: List<Mask>, allowed: [Mask], pair: Pair, lift: Mask) {
  proved require pair.left <= pair.right < allowed.size and needed.size == allowed.size
  claim have_all(needed, old needed) and covers(needed, allowed, pair, lift)
  claim every ties: List<Mask> {
    if have_all(allowed, ties) and pair.makes(ties, lift) and have_all(ties, old needed) {
      have_all(ties, needed)
    }
  }

  if pair.left == pair.right {
    needed[pair.left] |= lift
  } else {
    needed[pair.left] |= lift & ~allowed[pair.right]
    needed[pair.right] |= lift & ~allowed[pair.left]
  }
}

// Returns the open lift that has the fewest possible pairs, and those, or none if no lift is open.
fn Search.hardest_lift(self, used: Size, edit steps: Int) -> (Size, List<Pair>)? {
  proved require @is_consistent(used)
  claim if result is none {
    every choice in @chosen { choice is not none }
  }

  claim if result is some((lift, pairs)) {
    lift < @lifts.size
      and @chosen[lift] is none
      and every pair: Pair { pairs.has(pair) == @offers(pair, @lifts[lift], used) }
  }

  var hardest: Size? = none, fewest = Int.max_value(), pairs = List<Pair>()
  for lift, choice in @chosen {
    invariant if hardest is some(open) {
      open < @lifts.size and @chosen[open] is none
    } else {
      fewest == Int.max_value() and every done in 0..lift { @chosen[done] is not none }
    }

    if choice is not none { continue }

    count = @count_pairs(@lifts[lift], used, edit steps, edit pairs, keep: false)
    if count < fewest {
      hardest = lift
      fewest = count
    }

    if count == 0 { break }
  }

  lift = try hardest
  _ = @count_pairs(@lifts[lift], used, edit steps, edit pairs, keep: true)
  (lift, pairs)
}

// Counts the pairs that can make this lift without spoiling the lifts that have their pairs. It
// puts them in `pairs` only if it's to keep them, since that's slower. Unused pedals are all alike,
// so they're only tried in order.
inline fn Search.count_pairs(
  self,
  lift: Mask,
  used: Size,
  edit steps: Int,
  edit pairs: List<Pair>,
  keep: Bool,
) -> Size {
  proved require @needed.size == @allowed.size
  claim if keep {
    every pair: Pair { pairs.has(pair) == @offers(pair, lift, used) }
  }

  var count: Size = 0
  pairs.clear()
  for left in 0..min(used + 1, @allowed.size) {
    steps -= 1
    if not is_within(@needed[left], lift) { continue }

    end = min(max(used, left + 1) + 1, @allowed.size)
    steps -= end - left
    for right in left..end {
      invariant every pair: Pair {
        is_tried = pair.left < left or (pair.left == left and pair.right < right)
        pairs.has(pair) == (keep and is_tried and @offers(pair, lift, used))
      }

      pair = Pair { left, right }
      if is_within(@needed[right], lift)
          and is_within(lift, @allowed[left] | @allowed[right])
          and not @is_taken[@place_of(pair)] {
        count += 1
        if keep { pairs.push(pair) }
      }
    }
  }

  count
}

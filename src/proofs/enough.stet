// Why the ties that the exhaustive search finds make every lift.
part of exhaustive

spec fn place(pair: Pair, pedal_count: Int) -> Int { pair.left * pedal_count + pair.right }

// What's true whenever the search goes on to another lift. Above all, pedals that are tied to all
// that they're allowed make each lift that has its pair.
spec fn Search.is_consistent(self, used: Int) -> Bool {
  pedal_count = @allowed.size
  @chosen.size == @lifts.size
    and @needed.size == pedal_count
    and @is_taken.size == pedal_count * pedal_count
    and 0 <= used <= pedal_count
    and every lift in 0..@lifts.size {
      if @chosen[lift] is some(pair) {
        pair.left <= pair.right < used
          and @allowed[pair.left] | @allowed[pair.right] == @lifts[lift]
          and @is_taken.get(place(pair, pedal_count)) == true
      }
    }
}

// Whether `needed` has all that a lift asks of its pair.
spec fn covers(needed: [Mask], allowed: [Mask], pair: Pair, lift: Mask) -> Bool {
  require pair.left <= pair.right < allowed.size, needed.size == allowed.size

  if pair.left == pair.right { return is_within(lift, needed[pair.left]) }
  is_within(lift & ~allowed[pair.right], needed[pair.left])
    and is_within(lift & ~allowed[pair.left], needed[pair.right])
}

// Whether `count_pairs` counts this pair.
spec fn Search.offers(self, pair: Pair, lift: Mask, used: Int) -> Bool {
  pair.left <= used
    and pair.left <= pair.right <= max(used, pair.left + 1)
    and pair.right < @allowed.size
    and pair.right < @needed.size
    and is_within(@needed[pair.left], lift)
    and is_within(@needed[pair.right], lift)
    and is_within(lift, @allowed[pair.left] | @allowed[pair.right])
    and @is_taken.get(place(pair, @allowed.size)) == false
}

// Whether giving this pair to a lift makes it, and spoils no lift that has its pair.
spec fn Search.has_room_for(self, pair: Pair, lift: Mask) -> Bool {
  pair.left <= pair.right < @allowed.size
    and @is_taken.get(place(pair, @allowed.size)) == false
    and is_within(lift, @allowed[pair.left] | @allowed[pair.right])
    and every at in 0..min(@lifts.size, @chosen.size) {
      if @chosen[at] is some(other) and other.left <= other.right < @allowed.size {
        narrowed(@allowed, pair, lift, other.left) | narrowed(@allowed, pair, lift, other.right)
          == @lifts[at]
      }
    }
}

// What a pedal is allowed once this pair has been given to this lift.
spec fn narrowed(allowed: [Mask], pair: Pair, lift: Mask, pedal: Int) -> Mask {
  require 0 <= pedal < allowed.size

  if pedal == pair.left or pedal == pair.right { allowed[pedal] & lift } else { allowed[pedal] }
}

spec fn Search.knows_needs(self) -> Bool {
  @needed.size == @allowed.size and every at in 0..min(@lifts.size, @chosen.size) {
    if @chosen[at] is some(pair) and pair.left <= pair.right < @allowed.size {
      covers(@needed, @allowed, pair, @lifts[at])
    }
  }
}

proof fn offered_pair_spoils_nothing(search: Search, pair: Pair, lift: Mask, used: Int) {
  require search.is_consistent(used), search.knows_needs(), search.offers(pair, lift, used)
  claim search.has_room_for(pair, lift)

  prove every at in 0..search.lifts.size {
    if search.chosen[at] is some(other) {
      narrowed(search.allowed, pair, lift, other.left)
          | narrowed(search.allowed, pair, lift, other.right)
        == search.lifts[at]
    }
  } by {
    if search.chosen[at] is some(other) {
      (left, right) = (search.allowed[other.left], search.allowed[other.right])
      narrowing_keeps_union(left, right, search.needed[other.left], lift)
      narrowing_keeps_union(right, left, search.needed[other.right], lift)
    }
  }
}

// A pedal can be narrowed to a lift that has all that it's needed for.
proof fn narrowing_keeps_union(tie: Mask, partner: Mask, needed: Mask, lift: Mask) {
  claim if is_within(needed, lift) and is_within((tie | partner) & ~partner, needed) {
    (tie & lift) | partner == tie | partner and partner | (tie & lift) == partner | tie
  }

  claim if is_within(needed, lift) and is_within(tie, needed) { tie & lift == tie }
  claim tie | partner == partner | tie and tie | tie == tie
}

// Whether `after` is the search once this pair has been given to this lift.
spec fn is_choice(before: Search, after: Search, lift: Int, pair: Pair) -> Bool {
  0 <= lift < before.lifts.size
    and lift < before.chosen.size
    and 0 <= place(pair, before.allowed.size) < before.is_taken.size
    and after.lifts == before.lifts
    and after.chosen == before.chosen.with_item_at(lift, pair)
    and after.is_taken == before.is_taken.with_item_at(place(pair, before.allowed.size), true)
    and after.needed.size == before.needed.size
    and after.allowed.size == before.allowed.size
    and every pedal in 0..before.allowed.size {
      after.allowed[pedal] == narrowed(before.allowed, pair, before.lifts[lift], pedal)
    }
}

proof fn choice_keeps_consistency(before: Search, after: Search, lift: Int, pair: Pair, used: Int) {
  require before.is_consistent(used), is_choice(before, after, lift, pair)
  require before.has_room_for(pair, before.lifts[lift])
  claim after.is_consistent(max(used, pair.right + 1))

  prove after.allowed[pair.left] | after.allowed[pair.right] == before.lifts[lift]
}

// Why no ties exist when the exhaustive search says that there are too few pedals.
//
// Suppose that some ties agree with the pairs chosen so far. They make the next lift with some
// pair, and swapping unused pedals turns that into a pair that the search tries. So the search
// can't run out of pairs while such ties exist.
part of exhaustive

// Whether these ties make every lift, and do it with the pairs that have been chosen.
spec fn agree(ties: [Mask], lifts: [Mask], chosen: [Pair?], allowed: [Mask]) -> Bool {
  have_all(allowed, ties)
    and chosen.size == lifts.size
    and masks.can_make_all(ties, lifts)
    and every at in 0..lifts.size {
      if chosen[at] is some(pair) { pair.makes(ties, lifts[at]) }
    }
}

spec fn Pair.makes(self, ties: [Mask], lift: Mask) -> Bool {
  @left <= @right < ties.size and ties[@left] | ties[@right] == lift
}

// Whether nothing is ruled out without a reason: unused pedals may have any shaft, and a pair is
// only taken if a lift has it.
spec fn Search.is_fair(self, used: Int) -> Bool {
  @lifts.all_distinct(lift => lift)
    and (every pedal in max(used, 0)..@allowed.size { @allowed[pedal] == u64.max_value() })
    and every pair: Pair {
      if pair.left <= pair.right < @allowed.size
          and @is_taken.get(place(pair, @allowed.size)) == true {
        @chosen.has(pair)
      }
    }
}

// Whether any ties that agree with the search have all that's in `needed`.
spec fn Search.needs_are_real(self) -> Bool {
  every ties: List<Mask> {
    if agree(ties, @lifts, @chosen, @allowed) { have_all(ties, @needed) }
  }
}

// Whether each pedal has, in `whole`, all the shafts that it has in `part`.
spec fn have_all(whole: [Mask], part: [Mask]) -> Bool {
  whole.size == part.size and every pedal in 0..part.size { is_within(part[pedal], whole[pedal]) }
}

proof fn choice_keeps_fairness(before: Search, after: Search, lift: Int, pair: Pair, used: Int) {
  require before.is_fair(used), is_choice(before, after, lift, pair)
  require before.chosen[lift] is none, pair.left <= pair.right < before.allowed.size
  claim after.is_fair(max(used, pair.right + 1))
}

proof fn choice_keeps_ties(before: Search, after: Search, lift: Int, pair: Pair, ties: [Mask]) {
  require is_choice(before, after, lift, pair), pair.makes(ties, before.lifts[lift])
  require agree(ties, before.lifts, before.chosen, before.allowed)
  claim agree(ties, after.lifts, after.chosen, after.allowed)

  prove is_within(ties[pair.left], before.allowed[pair.left] & before.lifts[lift])
}

spec fn swapped(ties: [Mask], a: Int, b: Int) -> List<Mask> {
  require 0 <= a < ties.size, 0 <= b < ties.size

  ties.with_item_at(a, ties[b]).with_item_at(b, ties[a])
}

proof fn unused_pedals_can_swap(search: Search, used: Int, ties: [Mask], a: Int, b: Int) {
  require search.is_consistent(used), search.is_fair(used)
  require used <= a < ties.size, used <= b < ties.size
  require agree(ties, search.lifts, search.chosen, search.allowed)
  claim agree(swapped(ties, a, b), search.lifts, search.chosen, search.allowed)
}

// Whether the search can be finished with this pair for this lift.
spec fn leads_on(pair: Pair, lift: Mask, lifts: [Mask], chosen: [Pair?], allowed: [Mask]) -> Bool {
  any ties: List<Mask> {
    agree(ties, lifts, chosen, allowed) and pair.makes(ties, lift)
  }
}

spec fn Search.offers_a_way_on(self, lift: Mask, used: Int) -> Bool {
  any pair: Pair {
    @offers(pair, lift, used) and leads_on(pair, lift, @lifts, @chosen, @allowed)
  }
}

// Whether the search is about to list the pairs for this lift.
spec fn Search.is_ready_for(self, lift: Int, used: Int) -> Bool {
  @is_consistent(used)
    and @is_fair(used)
    and @needs_are_real()
    and 0 <= lift < @lifts.size
    and @chosen[lift] is none
}

proof fn early_pair_is_offered(search: Search, used: Int, lift: Int, ties: List<Mask>, pair: Pair) {
  require search.is_ready_for(lift, used), agree(ties, search.lifts, search.chosen, search.allowed)
  require pair.makes(ties, search.lifts[lift]),
    pair.left <= used,
    pair.right <= max(used, pair.left + 1)
  claim search.offers_a_way_on(search.lifts[lift], used)

  // No other lift has this pair, since the lifts are all different.
  prove not search.chosen.has(pair)
  prove have_all(ties, search.needed)
  prove is_within(search.lifts[lift], search.allowed[pair.left] | search.allowed[pair.right])
}

proof fn any_pair_has_an_early_twin(
  search: Search,
  used: Size,
  lift: Int,
  ties: List<Mask>,
  pair: Pair,
) {
  require search.is_ready_for(lift, used), agree(ties, search.lifts, search.chosen, search.allowed)
  require pair.makes(ties, search.lifts[lift])
  claim search.offers_a_way_on(search.lifts[lift], used)

  if pair.right <= used {
    // The search tries this pair as it is.
    early_pair_is_offered(search, used, lift, ties, pair)
  } else {
    if pair.left < used or pair.left == pair.right {
      // The pair has one unused pedal, which swaps with the first unused one.
      unused_pedals_can_swap(search, used, ties, used, pair.right)
      early_pair_is_offered(search, used, lift, swapped(ties, used, pair.right), Pair {
        left: min(pair.left, used),
        right: used,
      })
    } else {
      // It has two, which swap with the first two.
      once = swapped(ties, used, pair.left)

      // No lift has either pedal yet, so the first swap is harmless.
      unused_pedals_can_swap(search, used, ties, used, pair.left)

      // The second swap is harmless for the same reason as the first.
      unused_pedals_can_swap(search, used, once, used + 1, pair.right)
      early_pair_is_offered(search, used, lift, swapped(once, used + 1, pair.right), Pair {
        left: used,
        right: used + 1,
      })
    }
  }
}

proof fn a_way_on_is_offered(search: Search, used: Size, lift: Int, ties: List<Mask>) {
  require search.is_ready_for(lift, used), agree(ties, search.lifts, search.chosen, search.allowed)
  claim search.offers_a_way_on(search.lifts[lift], used)

  prove every a in 0..ties.size {
    every b in 0..ties.size {
      if ties[a] | ties[b] == search.lifts[lift] {
        search.offers_a_way_on(search.lifts[lift], used)
      }
    }
  } by {
    any_pair_has_an_early_twin(search, used, lift, ties, Pair { left: min(a, b), right: max(a, b) })
  }
}

// Finds the fewest threads to move, so that no shaft holds threads of two kinds. Threads are of one
// kind if they rise together in every row.
//
// Each shaft is given to one kind, its owner, and the other threads on it have to move. Every kind
// needs a shaft, so choosing the owners is an assignment problem. The library that solves it
// isn't proved to find the best, so each answer is checked against a certificate.
part proofs/moves

import graph

// The most shafts that `--threading` allows.
pub const max_loom_shafts = 64

// How many threads are on different shafts in the two threadings.
pub spec fn changes(before: [Size], after: [Size]) -> Int {
  range_list(0, before.size).count(thread => before.get(thread) != after.get(thread))
}

pub fn count(before: [Size], after: [Size]) -> Size {
  require before.size == after.size
  claim result == changes(before, after)

  var moved: Size = 0
  for thread, shaft in before {
    if after[thread] != shaft { moved += 1 }
  }

  moved
}

// Whether these threads are on a loom of so many shafts, and no shaft holds two kinds.
pub spec fn is_sorted_out(kinds: [Size], shafts: [Size], shaft_count: Int) -> Bool {
  shafts.size == kinds.size
    and (every shaft in shafts { shaft < shaft_count })
    and every a in 0..kinds.size {
      every b in 0..kinds.size { shafts[a] != shafts[b] or kinds[a] == kinds[b] }
    }
}

// Whether threads that move and are alike all go to one shaft: the lowest where some like them
// stay, if there is one.
pub spec fn go_together(kinds: [Size], before: [Size], after: [Size]) -> Bool {
  before.size == kinds.size and after.size == kinds.size and every a in 0..kinds.size {
    every b in 0..kinds.size {
      if kinds[a] == kinds[b] and after[a] != before[a] {
        if after[b] != before[b] {
          after[a] == after[b]
        } else {
          after[a] <= after[b] and any c in 0..kinds.size { before[c] == after[c] == after[a] }
        }
      }
    }
  }
}

// Returns the shaft of each thread after the moves.
pub fn fewest(kinds: [Size], kind_count: Size, before: [Size], shaft_count: Size) -> List<Size> {
  require kinds.size == before.size, 0 < kind_count <= shaft_count <= max_loom_shafts
  proved require are_all_met(kinds, kind_count) and every shaft in before { shaft < shaft_count }
  claim is_sorted_out(kinds, result, shaft_count)
  claim every other: List<Size> {
    if is_sorted_out(kinds, other, shaft_count) {
      changes(before, other) >= changes(before, result)
    }
  }

  claim go_together(kinds, before, result)

  tally = tally_of(kinds, kind_count, before, shaft_count)
  owners = best_owners(tally, kind_count)
  homes = List.filled_by(kind_count, kind => home_of(kind, owners, tally))
  after: List<Size> = List.filled_by(before.size, thread => {
    if owners[before[thread]] == kinds[thread] { before[thread] } else { homes[kinds[thread]] }
  })

  prove every thread in 0..kinds.size {
    after[thread] < shaft_count and owners[after[thread]] == kinds[thread]
  }

  prove every thread in 0..kinds.size { tally[before[thread]][kinds[thread]] > 0 }
  prove every other: List<Size> {
    if is_sorted_out(kinds, other, shaft_count) { changes(before, other) >= changes(before, after) }
  } by {
    best_owners_move_fewest(kinds, kind_count, before, tally, owners, after, other)
  }

  after
}

// Whether each kind is in the list, and nothing else is.
pub spec fn are_all_met(kinds: [Size], kind_count: Int) -> Bool {
  (every kind in kinds { kind < kind_count }) and every kind in 0..kind_count { kinds.has(kind) }
}

// `tally[shaft][kind]` is how many threads of that kind are on that shaft.
fn tally_of(kinds: [Size], kind_count: Size, shafts: [Size], shaft_count: Size) -> List<List<Int>> {
  proved require kinds.size == shafts.size
  claim result.size == shaft_count and is_tally(result, kinds, kind_count, shafts, shafts.size)

  var tally = List.filled(shaft_count, List.filled(kind_count, 0))
  for thread, shaft in shafts {
    invariant tally.size == shaft_count and is_tally(tally, kinds, kind_count, shafts, thread)

    tally[shaft][kinds[thread]] += 1
  }

  tally
}

// Returns the owners that let the most threads stay.
fn best_owners(tally: [List<Int>], kind_count: Size) -> List<Size> {
  proved require every counts in tally { counts.size == kind_count }
  claim are_best(result, tally, kind_count)

  owners = assign_owners(tally, kind_count)
  bonuses = bonuses_for(owners, tally, kind_count)
  if not certify(bonuses, owners, tally) { panic("the moves that were found aren't the fewest") }

  prove every rivals: List<Size> {
    if rivals.size == tally.size and are_all_met(rivals, kind_count) {
      staying(rivals, tally) <= staying(owners, tally)
    }
  } by {
    certified_owners_are_best(bonuses, owners, tally, rivals)
  }

  owners
}

// A shaft goes to its commonest kind, unless it's assigned to another, which costs the difference
// between their threads on it.
fn assign_owners(tally: [List<Int>], kind_count: Size) -> List<Size> {
  var owners: List<Size> =
    tally.map(counts => counts.find_max_by(each => each) else panic("there's no kind"))
  var costs = List<u32>()
  for kind in 0..kind_count {
    for shaft, counts in tally { costs.push(u32(counts[owners[shaft]] - counts[kind])) }
  }

  for kind, assigned in graph.min_cost_assignment(kind_count, tally.size, costs) {
    shaft = assigned else panic("there's a shaft for each kind")
    owners[shaft] = kind
  }

  owners
}

// Returns the least bonus for each kind that makes every shaft's owner its best bidder, where a
// kind bids its threads on that shaft plus its bonus. Each round follows one more displaced kind.
fn bonuses_for(owners: [Size], tally: [List<Int>], kind_count: Size) -> List<Int> {
  claim result.size == kind_count

  var bonuses = List.filled(kind_count, 0)
  for _ in 0..kind_count {
    for shaft, owner in owners {
      for kind, threads in tally[shaft] {
        bonuses[owner] = max(bonuses[owner], bonuses[kind] + threads - tally[shaft][owner])
      }
    }
  }

  bonuses
}

// Whether these bonuses show that no owners let more threads stay. Any others would bid no more in
// all, and would have to collect every bonus at least once, where these collect each just once.
fn certify(bonuses: [Int], owners: [Size], tally: [List<Int>]) -> Bool {
  proved require every counts in tally { counts.size == bonuses.size }
  claim result == is_certificate(bonuses, owners, tally)

  owners.size == tally.size
    and owners.all(owner => owner < bonuses.size)
    and (every kind, bonus in bonuses {
      owners.has(kind) and (bonus == 0 or (bonus > 0 and owners.count(owner => owner == kind) == 1))
    })
    and every shaft, owner in owners {
      every kind, bonus in bonuses {
        tally[shaft][kind] + bonus <= tally[shaft][owner] + bonuses[owner]
      }
    }
}

// Where the threads of a kind go if they move: the lowest shaft where some stay, if there is one.
fn home_of(kind: Size, owners: [Size], tally: [List<Int>]) -> Size {
  proved require owners.size == tally.size and every counts in tally { kind < counts.size }
  claim result < owners.size and owners[result] == kind
  claim every shaft, owner in owners {
    if owner == kind and tally[shaft][kind] > 0 { result <= shaft and tally[result][kind] > 0 }
  }

  for shaft, owner in owners {
    if owner == kind and tally[shaft][kind] > 0 { return shaft }
  }

  owners.find(kind) else panic("every kind owns a shaft")
}

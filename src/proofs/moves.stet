// Why no threading takes fewer moves than the one for certified owners.
//
// Any threading that keeps the kinds apart gives each shaft an owner, and only an owner's threads
// can stay. So it's enough to compare the owners.
part of moves

// How many of the first `count` threads are of this kind and on this shaft.
spec fn threads_on(shaft: Int, kind: Int, kinds: [Size], shafts: [Size], count: Int) -> Int {
  claim result >= 0
  claim (result > 0)
    == any thread in 0..count { shafts.get(thread) == shaft and kinds.get(thread) == kind }

  range_list(0, count).count(thread => shafts.get(thread) == shaft and kinds.get(thread) == kind)
}

spec fn is_tally(
  tally: [List<Int>],
  kinds: [Size],
  kind_count: Int,
  shafts: [Size],
  count: Int,
) -> Bool {
  every shaft, counts in tally {
    counts.size == kind_count and every kind in 0..kind_count {
      counts[kind] == threads_on(shaft, kind, kinds, shafts, count)
    }
  }
}

spec fn owner_of(shaft: Int, owners: [Size]) -> Int { owners.get(shaft) else -1 }
spec fn item(numbers: [Int], at: Int) -> Int { numbers.get(at) else 0 }

spec fn staying_on(shaft: Int, owners: [Size], tally: [List<Int>]) -> Int {
  if 0 <= shaft < tally.size { item(tally[shaft], owner_of(shaft, owners)) } else { 0 }
}

// How many threads can stay where they are, if the shafts have these owners.
spec fn staying(owners: [Size], tally: [List<Int>]) -> Int {
  range_list(0, tally.size).sum(shaft => staying_on(shaft, owners, tally))
}

spec fn are_best(owners: [Size], tally: [List<Int>], kind_count: Int) -> Bool {
  owners.size == tally.size and are_all_met(owners, kind_count) and every rivals: List<Size> {
    if rivals.size == tally.size and are_all_met(rivals, kind_count) {
      staying(rivals, tally) <= staying(owners, tally)
    }
  }
}

spec fn is_certificate(bonuses: [Int], owners: [Size], tally: [List<Int>]) -> Bool {
  owners.size == tally.size
    and are_all_met(owners, bonuses.size)
    and (every kind, bonus in bonuses {
      bonus == 0 or (bonus > 0 and owners.count(owner => owner == kind) == 1)
    })
    and every shaft, owner in owners {
      every kind, bonus in bonuses {
        item(tally[shaft], kind) + bonus <= item(tally[shaft], owner) + bonuses[owner]
      }
    }
}

// The bonuses that the first `count` shafts collect.
spec fn collected(bonuses: [Int], owners: [Size], count: Int) -> Int {
  range_list(0, count).sum(shaft => item(bonuses, owner_of(shaft, owners)))
}

// The same, added up kind by kind.
spec fn earned(bonuses: [Int], owners: [Size]) -> Int {
  range_list(0, bonuses.size).sum(kind => earned_by(kind, bonuses, owners))
}

spec fn earned_by(kind: Int, bonuses: [Int], owners: [Size]) -> Int {
  item(bonuses, kind) * owners.count(owner => owner == kind)
}

proof fn collected_is_earned(bonuses: [Int], owners: [Size], count: Int) {
  require 0 <= count <= owners.size, every owner in owners { owner < bonuses.size }
  decreases count
  claim collected(bonuses, owners, count) == earned(bonuses, owners[..count])

  if count > 0 {
    collected_is_earned(bonuses, owners, count - 1)
    sum_differs_at(
      range_list(0, bonuses.size),
      owners[count - 1],
      kind => earned_by(kind, bonuses, owners[..count - 1]),
      kind => earned_by(kind, bonuses, owners[..count]),
    )
  }
}

proof fn certified_owners_are_best(
  bonuses: [Int],
  owners: [Size],
  tally: [List<Int>],
  rivals: [Size],
) {
  require is_certificate(bonuses, owners, tally)
  require rivals.size == tally.size, are_all_met(rivals, bonuses.size)
  claim staying(rivals, tally) <= staying(owners, tally)

  prove every count in 0..=tally.size {
    range_list(0, count).sum(shaft => staying_on(shaft, rivals, tally))
        + collected(bonuses, rivals, count)
      <= range_list(0, count).sum(shaft => staying_on(shaft, owners, tally))
        + collected(bonuses, owners, count)
  }

  // The rivals collect each bonus at least once, and the owners just once.
  prove every kind in 0..bonuses.size { rivals.count(owner => owner == kind) >= 1 }

  sum_le(
    range_list(0, bonuses.size),
    kind => earned_by(kind, bonuses, owners),
    kind => earned_by(kind, bonuses, rivals),
  )
  collected_is_earned(bonuses, owners, tally.size)
  collected_is_earned(bonuses, rivals, tally.size)
}

// How many of the first `count` threads are on a shaft that their kind doesn't own.
spec fn strays(owners: [Size], kinds: [Size], shafts: [Size], count: Int) -> Int {
  range_list(0, count).count(thread => is_stray(thread, owners, kinds, shafts))
}

spec fn is_stray(thread: Int, owners: [Size], kinds: [Size], shafts: [Size]) -> Bool {
  shafts.get(thread) is some(shaft) and owners.get(shaft) != kinds.get(thread)
}

proof fn threads_stay_or_stray(owners: [Size], kinds: [Size], shafts: [Size], count: Int) {
  require 0 <= count <= kinds.size, shafts.size == kinds.size
  require every shaft in shafts { shaft < owners.size }
  decreases count
  claim count - strays(owners, kinds, shafts, count) == range_list(0, owners.size)
    .sum(shaft => threads_on(shaft, owner_of(shaft, owners), kinds, shafts, count))

  if count > 0 {
    threads_stay_or_stray(owners, kinds, shafts, count - 1)
    sum_differs_at(
      range_list(0, owners.size),
      shafts[count - 1],
      shaft => threads_on(shaft, owner_of(shaft, owners), kinds, shafts, count - 1),
      shaft => threads_on(shaft, owner_of(shaft, owners), kinds, shafts, count),
    )
  }
}

proof fn tally_counts_staying(
  owners: [Size],
  tally: [List<Int>],
  kinds: [Size],
  kind_count: Int,
  shafts: [Size],
) {
  require shafts.size == kinds.size, owners.size == tally.size
  require is_tally(tally, kinds, kind_count, shafts, kinds.size)
  require every shaft in shafts { shaft < owners.size }
  require every owner in owners { owner < kind_count }
  claim staying(owners, tally) == kinds.size - strays(owners, kinds, shafts, kinds.size)

  threads_stay_or_stray(owners, kinds, shafts, kinds.size)
}

// The kind of the first thread on a shaft, or any kind if it's empty.
spec fn kind_on(shaft: Int, kinds: [Size], shafts: [Size]) -> Size {
  kinds.get(shafts.find_where(each => each == shaft) else 0) else 0
}

proof fn best_owners_move_fewest(
  kinds: [Size],
  kind_count: Size,
  before: [Size],
  tally: [List<Int>],
  owners: [Size],
  after: [Size],
  other: [Size],
) {
  require kind_count > 0, are_all_met(kinds, kind_count), are_best(owners, tally, kind_count)
  require before.size == kinds.size, after.size == kinds.size, tally.size <= max_loom_shafts
  require is_tally(tally, kinds, kind_count, before, kinds.size)
  require every shaft in before { shaft < tally.size }
  require every thread, shaft in before { owners[shaft] != kinds[thread] or after[thread] == shaft }
  require is_sorted_out(kinds, other, tally.size)
  claim changes(before, other) >= changes(before, after)

  rivals = range_list(0, tally.size).map(shaft => kind_on(shaft, kinds, other))
  prove every thread, shaft in other { rivals[shaft] == kinds[thread] }
  prove are_all_met(rivals, kind_count)
  prove staying(rivals, tally) <= staying(owners, tally)
  tally_counts_staying(owners, tally, kinds, kind_count, before)
  tally_counts_staying(rivals, tally, kinds, kind_count, before)
  prove changes(before, after) <= strays(owners, kinds, before, kinds.size)
  prove changes(before, other) >= strays(rivals, kinds, before, kinds.size)
}

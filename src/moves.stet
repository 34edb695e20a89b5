// Finds the fewest threads to move, so that no shaft holds threads of two kinds. Threads are of one
// kind if they rise together in every row.
//
// Each shaft is given to one kind, its owner, and the other threads on it have to move. Every kind
// needs a shaft, so choosing the owners is an assignment problem.
import graph

// The most shafts that `--threading` allows.
pub const max_shafts = 64

// How many threads are on different shafts in the two threadings.
pub spec fn changes(before: [Size], after: [Size]) -> Int {
  range_list(0, before.size).count(thread => before.get(thread) != after.get(thread))
}

pub fn count(before: [Size], after: [Size]) -> Size {
  require before.size == after.size
  claim result == changes(before, after)

  var moved: Size = 0
  for thread, shaft in before {
    if after[thread] != shaft { moved += 1 }
  }

  moved
}

// Returns the shaft of each thread after the moves.
pub fn fewest(kinds: [Size], kind_count: Size, before: [Size], shaft_count: Size) -> List<Size> {
  require kinds.size == before.size, 0 < kind_count <= shaft_count <= max_shafts

  tally = tally_of(kinds, kind_count, before, shaft_count)
  owners = best_owners(tally, kind_count)
  homes = List.filled_by(kind_count, kind => home_of(kind, owners, tally))
  List.filled_by(before.size, thread => {
    if owners[before[thread]] == kinds[thread] { before[thread] } else { homes[kinds[thread]] }
  })
}

// `tally[shaft][kind]` is how many threads of that kind are on that shaft.
fn tally_of(kinds: [Size], kind_count: Size, shafts: [Size], shaft_count: Size) -> List<List<Int>> {
  var tally = List.filled(shaft_count, List.filled(kind_count, 0))
  for thread, shaft in shafts { tally[shaft][kinds[thread]] += 1 }
  tally
}

// Returns the owners that let the most threads stay. A shaft goes to its commonest kind, unless
// it's assigned to another, which costs the difference between their threads on it.
fn best_owners(tally: [List<Int>], kind_count: Size) -> List<Size> {
  var owners: List<Size> =
    tally.map(counts => counts.find_max_by(each => each) else panic("there's no kind"))
  var costs = List<u32>()
  for kind in 0..kind_count {
    for shaft, counts in tally { costs.push(u32(counts[owners[shaft]] - counts[kind])) }
  }

  for kind, assigned in graph.min_cost_assignment(kind_count, tally.size, costs) {
    shaft = assigned else panic("there's a shaft for each kind")
    owners[shaft] = kind
  }

  owners
}

// Where the threads of a kind go if they move: the lowest shaft where some stay, if there is one.
fn home_of(kind: Size, owners: [Size], tally: [List<Int>]) -> Size {
  for shaft, owner in owners {
    if owner == kind and tally[shaft][kind] > 0 { return shaft }
  }

  owners.find(kind) else panic("every kind owns a shaft")
}

import random

test "alike threads stay on different shafts, if no other kind needs one" {
  expect fewest([0, 1, 0, 1], 2, [5, 4, 1, 0], 6) == [5, 4, 1, 0]
}

test "threads that move join the lowest shaft where some like them stay" {
  // Shaft 0 is empty, and shaft 3 has more of their kind than shaft 2.
  expect fewest([0, 0, 0, 1, 1, 1, 1, 1], 2, [1, 1, 1, 1, 1, 3, 3, 2], 4)
    == [1, 1, 1, 2, 2, 3, 3, 2]
}

test "a kind that can't stay anywhere takes an empty shaft" {
  expect fewest([0, 0, 1, 0], 2, [0, 0, 0, 2], 3) == [0, 0, 1, 2]
}

test "the commonest kind gives up a shaft when that saves moves" {
  // Leaving the three on shaft 0 would move four threads.
  expect fewest([0, 0, 0, 1, 1, 0, 0], 2, [0, 0, 0, 0, 0, 1, 1], 2) == [1, 1, 1, 0, 0, 1, 1]
}

fn keeps_kinds_apart(kinds: [Size], shafts: [Size]) -> Bool {
  every a in 0..kinds.size {
    every b in 0..a { shafts[a] != shafts[b] or kinds[a] == kinds[b] }
  }
}

// Every list of five numbers below three.
fn small_lists() -> List<List<Size>> {
  List.filled_by(3.pow(5), code => List.filled_by(5, at => Size(code / 3.pow(at) % 3)))
}

test "no threading of five threads on three shafts takes fewer moves" {
  all = small_lists()
  for kinds in all {
    kind_count = Set.of(kinds).size
    if kinds.any(kind => kind >= kind_count) { continue }

    usable = all.filter(shafts => keeps_kinds_apart(kinds, shafts))
    for before in all {
      after = fewest(kinds, kind_count, before, 3)
      expect usable.has(after)
      expect usable.map(other => count(before, other)).min() == count(before, after)
    }
  }
}

// Tries every way of giving the shafts to the kinds. `most[set]` is the most threads that can stay
// on the shafts so far, if their owners are that set of kinds.
fn most_that_stay(kinds: [Size], kind_count: Size, before: [Size], shaft_count: Size) -> Int? {
  var most = Map.of_pairs([(0, 0)])
  for shaft in 0..shaft_count {
    var next = Map<Int, Int>()
    for kind in 0..kind_count {
      var staying = 0
      for thread, each in kinds {
        if each == kind and before[thread] == shaft { staying += 1 }
      }

      for set, total in most {
        edit best = next.get_or_insert(set | (1 << kind), 0)
        best = max(best, total + staying)
      }
    }

    most = next
  }

  most.get((1 << kind_count) - 1)
}

test "larger warps take as few moves as trying every owner does" (seed: u32) {
  var rng = random.new(seed)
  kind_count = Size(1 + rng.below(7))
  shaft_count = Size(kind_count + rng.below(4))
  threaded = 1 + rng.below(shaft_count)
  kinds = List.filled_by(
    Size(kind_count + rng.below(60)),
    thread => Size(if thread < kind_count { thread } else { rng.below(1 + rng.below(kind_count)) }),
  )
  before = List.filled_by(kinds.size, _ => Size(shaft_count - 1 - rng.below(threaded)))

  after = fewest(kinds, kind_count, before, shaft_count)
  expect keeps_kinds_apart(kinds, after) and after.all(shaft => shaft < shaft_count)
  expect most_that_stay(kinds, kind_count, before, shaft_count) == kinds.size - count(before, after)
}

test "no bonuses certify owners that could be bettered, or that leave a kind out" {
  tally: List<List<Int>> = [[3, 2], [2, 0], [1, 0]]
  expect certify(bonuses_for([0, 0, 1], tally, 2), [0, 0, 1], tally)
  for first in -4..=4 {
    for second in -4..=4 {
      for owners in [[Size(0), 1, 0], [1, 0, 1], [0, 0, 0]] {
        expect not certify([first, second], owners, tally)
      }
    }
  }
}

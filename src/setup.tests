import random
import ./helpers { drawn, planted_lifts }

const steps = 100_000

test "plain weave takes two shafts and two pedals" {
  setup = compile(drawn("#.#. .#.# #.#."), 8, steps)
  expect setup.plan.threading == [0, 1, 0, 1]
  expect setup.plan.ties == drawn("#. .#").rows
  expect setup.plan.order == [:one(0), :one(1), :one(0)]
}

test "threads that differ only in the last row get different shafts" {
  expect compile(drawn("### ... #.#"), 8, steps).plan.threading == [0, 1, 0]
}

test "a row where nothing rises takes no pedal" {
  expect compile(drawn("#. .."), 8, steps).plan.order == [:one(0), :rest]
  expect compile(drawn("."), 8, steps).plan.ties == []
}

test "with a sinking shed, pedals pull the threads that pass under, and a row of # takes none" {
  setup = compile(drawn("#.. ##. ### ..."), 8, steps, :sinking)
  expect setup.plan.face == :up and setup.plan.ties == drawn(".## ..# ###").rows
  expect setup.plan.order == [:one(0), :one(1), :rest, :one(2)]
}

test "every design of three threads and four rows is woven as drawn" {
  shed = each(Shed.all)
  for bits in 0..4096 {
    design = Grid.new(4, 3, (row, thread) => (bits >> (row * 3 + thread)) & 1 == 1)
    expect compile(design, 1, steps, shed).weave().rows == design.rows
  }
}

// Each thread is unlike the others, and each row is the union of two of the first seven.
fn wide_design(thread_count: Size) -> Grid {
  Grid.new(
    49,
    thread_count,
    (row, thread) => (thread >> (row / 7)) & 1 == 1 or (thread >> (row % 7)) & 1 == 1,
  )
}

test "pairs are searched for up to 64 shafts, and a wider design is still woven exactly" {
  for (thread_count, pedal_count) in [(64, 6), (65, 28)] {
    design = wide_design(Size(thread_count))
    setup = compile(design, 7, 10_000_000)
    expect setup.plan.shaft_count == thread_count and setup.plan.ties.size == pedal_count
    expect setup.pedal_floor <= 7
    expect setup.weave().rows == design.rows
  }
}

fn planted_design(seed: u32, thread_count: u8, pedal_count: Size, row_count: Int) -> Grid {
  rows = planted_lifts(seed, thread_count, pedal_count, row_count)
  Grid.new(rows.size, thread_count, (row, thread) => (rows[row] >> thread) & 1 == 1)
}

// Face up this is settled at once. Finding its fewest pedals face down would outlast the test.
test "face down is searched only for as long as it could beat face up" {
  setup = compile(planted_design(1, 40, 9, 80), 4, Int.max_value())
  expect setup.plan.face == :up and setup.plan.ties.size == 9 and setup.pedal_floor == 9
}

// Searches one face on its own, with all of the steps and nothing to beat.
fn search_in_full(
  design: Grid,
  shed: Shed,
  face: Face,
  loom_pedals: Int,
  allowed: Int,
) -> FacePlan {
  shafts = groups.group(design.transposed().rows)
  goal = Goal { loom_pedals, steps: allowed, to_beat: none }
  plan_face(design, shafts.kind_of, shafts.kinds.size, shed, face, goal)
}

test "the face is chosen as if both had been searched in full" (seed: u32, is_reversed: Bool) {
  shed = each(Shed.all)
  planted = planted_design(seed, 8, 6, 14)
  design = Grid.new(planted.rows.size, 8, (row, thread) => planted.rows[row][thread] != is_reversed)
  for allowed in [0, 1_000, 30_000] {
    for loom_pedals in [1, 6, 9] {
      up = search_in_full(design, shed, :up, loom_pedals, allowed)
      down = search_in_full(design, shed, :down, loom_pedals, allowed)
      is_down = up.plan.ties.size > max(loom_pedals, down.plan.ties.size)

      setup = compile(design, loom_pedals, allowed, shed)
      expect (setup.plan.face == :down) == is_down
      expect setup.why_face_down
        == if is_down { some(FaceDownReason.fewer_pedals(up.plan.ties.size)) } else { none }
      expect setup.plan == if is_down { down.plan } else { up.plan }
      if setup.plan.ties.size > loom_pedals {
        expect setup.pedal_floor == min(up.floor, down.floor)
      }
    }
  }
}

fn on_warp(
  design: Grid,
  warp: [Size],
  loom_shafts: Size,
  loom_pedals: Int,
  allowed: Int,
  shed: Shed = :rising,
) -> Setup {
  fresh = compile(design, loom_pedals, allowed, shed)
  rethread(fresh, design, warp, loom_shafts, loom_pedals, allowed)
}

test "a warp that suits face down is woven that way only if the loom has the pedals" {
  // This takes three pedals face up, and four face down.
  design = drawn("...#. ..### ##.## ###.#")
  warp: List<Size> = [3, 2, 1, 0, 0]
  expect on_warp(design, warp, 4, 3, steps).plan.face == :up
  expect on_warp(design, warp, 4, 4, steps).plan.face == :down
}

// Face up this is settled at once. Finding its fewest pedals face down would outlast the test.
test "face down is searched only for as long as it could fit the loom" {
  planted = planted_design(1, 40, 9, 80)
  design = Grid.new(planted.rows.size, 41, (row, thread) => planted.rows[row][thread % 39])
  warp = compile(design, 9, Int.max_value()).plan.threading.reversed()
  expect on_warp(design, warp, 64, 9, Int.max_value()).plan.face == :up
}

// The model searches each face in full, and then counts its moves.
test "of the faces that have few enough pedals, the one with fewer moves is given" (seed: u32) {
  shed = each(Shed.all)
  var rng = random.new(seed)
  planted = planted_design(seed, 5, 4, 9)
  is_reversed = rng.below(2) == 0
  threads = List.filled_by(12, _ => rng.below(5))
  design =
    Grid.new(planted.rows.size, 12, (row, at) => planted.rows[row][threads[at]] != is_reversed)
  warp: List<Size> = threads.map(_ => Size(rng.below(6)))
  shafts = groups.group(design.transposed().rows)
  [up_moves, down_moves] = [warp, warp.reversed()].map(before => {
    moves.count(before, moves.fewest(shafts.kind_of, shafts.kinds.size, before, 6))
  }) else panic("there are two faces")

  for allowed in [0, 1_000, 30_000] {
    for loom_pedals in [3, 4, 5, 6, Int.max_value()] {
      up = search_in_full(design, shed, :up, loom_pedals, allowed).plan
      down = search_in_full(design, shed, :down, loom_pedals, allowed).plan
      (up_fits, down_fits) = (up.ties.size <= loom_pedals, down.ties.size <= loom_pedals)
      if not (up_fits or down_fits) { continue }

      is_down = down_fits and (not up_fits or down_moves < up_moves)
      setup = on_warp(design, warp, 6, loom_pedals, allowed, shed)
      before = setup.moves_from else panic("it was rethreaded")
      expect (setup.plan.face == :down) == is_down
      reason: FaceDownReason = if up_fits {
        :fewer_moves(up_moves)
      } else {
        :fewer_pedals(up.ties.size)
      }

      expect setup.why_face_down == if is_down { some(reason) } else { none }
      expect moves.count(before, setup.plan.threading)
        == if is_down { down_moves } else { up_moves }
      expect setup.plan.order == if is_down { down.order } else { up.order }
      expect setup.plan.ties.size == if is_down { down.ties.size } else { up.ties.size }
    }
  }
}

// Any shafts in any order, one to a row, on so many kinds of thread. Some threads and rows come
// twice, and one kind may be in no row.
fn one_shaft_a_row(edit rng: random.Rng, kind_count: Size, mark: Bool) -> Grid {
  kinds = List.filled_by(kind_count, kind => kind)
  var threads = kinds + rng.sample(kinds, Size(rng.below(kind_count)))
  var rows = kinds[min(rng.below(2), kind_count - 1)..] + [kind_count - 1]
  rng.shuffle(edit threads)
  rng.shuffle(edit rows)
  Grid.new(rows.size, threads.size, (row, at) => (rows[row] == threads[at]) == mark)
}

// With so few steps, a fit can't be down to the luck of a search.
test "one shaft up or down in each row fits a loom with a pair of pedals for each" (seed: u32) {
  var rng = random.new(seed)
  for shaft_count in 1..=64 {
    design = one_shaft_a_row(edit rng, shaft_count, rng.below(2) == 0)
    var fewest = 2
    while fewest * (fewest - 1) / 2 < shaft_count { fewest += 1 }

    loom_pedals = fewest + [0, rng.below(shaft_count)][rng.below(2)]
    setup = compile(design, loom_pedals, [0, 5_000][rng.below(2)], Shed.all[rng.below(2)])
    expect setup.plan.shaft_count == shaft_count and setup.plan.ties.size <= loom_pedals
  }
}

// Each thread is in one of two sets, and each set has a few ways to be pulled, which the rows pair
// at random. Returns the design, and the pedals that it takes with a foot for each set.
fn two_weaves(edit rng: random.Rng, thread_count: u8, mark: Bool) -> (Grid, Int) {
  every_thread = (1 << thread_count) - 1
  left = rng.below(every_thread + 1)
  sets = [left, every_thread - left]
  ways = sets.map(set => List.filled_by(Size(1 + rng.below(12)), _ => rng.below(1 << 16) & set))
  rows = List.filled_by(Size(1 + rng.below(100)), _ => {
    ways.sum(choices => choices[rng.below(choices.size)])
  })

  pedal_count = sets.sum(set => Set.of(rows.map(row => row & set)).count(way => way != 0))
  design =
    Grid.new(rows.size, thread_count, (row, thread) => ((rows[row] >> thread) & 1 == 1) == mark)
  (design, pedal_count)
}

// With so few steps, a fit can't be down to the luck of a search.
test "two sets of shafts fit a loom with a pedal for each way that each is pulled" (seed: u32) {
  var rng = random.new(seed)
  for thread_count in 1..=16 {
    (design, pedal_count) = two_weaves(edit rng, u8(thread_count), rng.below(2) == 0)
    setup = compile(design, pedal_count, [0, 10_000][rng.below(2)], Shed.all[rng.below(2)])
    expect setup.plan.ties.size <= pedal_count
  }
}

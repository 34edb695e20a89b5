import ./helpers { drawn, planted_lifts }

const steps = 100_000

test "plain weave takes two shafts and two pedals" {
  setup = compile(drawn("#.#. .#.# #.#."), 8, steps)
  expect setup.threading == [0, 1, 0, 1]
  expect setup.ties == drawn("#. .#").rows
  expect setup.order == [:one(0), :one(1), :one(0)]
}

test "threads that differ only in the last row get different shafts" {
  expect compile(drawn("### ... #.#"), 8, steps).threading == [0, 1, 0]
}

test "a row where nothing rises takes no pedal" {
  expect compile(drawn("#. .."), 8, steps).order == [:one(0), :rest]
  expect compile(drawn("."), 8, steps).ties == []
}

test "every design of three threads and four rows is woven as drawn" {
  for bits in 0..4096 {
    design = Grid.new(4, 3, (row, thread) => (bits >> (row * 3 + thread)) & 1 == 1)
    expect compile(design, 1, steps).weave().rows == design.rows
  }
}

// Each thread is unlike the others, and each row is the union of two of the first seven.
fn wide_design(thread_count: Size) -> Grid {
  Grid.new(
    49,
    thread_count,
    (row, thread) => (thread >> (row / 7)) & 1 == 1 or (thread >> (row % 7)) & 1 == 1,
  )
}

test "pairs are searched for up to 64 shafts, and a wider design is still woven exactly" {
  for (thread_count, pedal_count) in [(64, 6), (65, 28)] {
    design = wide_design(Size(thread_count))
    setup = compile(design, 7, 10_000_000)
    expect setup.shaft_count == thread_count and setup.ties.size == pedal_count
    expect setup.pedal_floor <= 7
    expect setup.weave().rows == design.rows
  }
}

fn planted_design(seed: u32, thread_count: u8, pedal_count: Size, row_count: Int) -> Grid {
  rows = planted_lifts(seed, thread_count, pedal_count, row_count)
  Grid.new(rows.size, thread_count, (row, thread) => (rows[row] >> thread) & 1 == 1)
}

// Face up this is settled at once. Finding its fewest pedals face down would outlast the test.
test "face down is searched only for as long as it could beat face up" {
  setup = compile(planted_design(1, 40, 9, 80), 4, Int.max_value())
  expect setup.face == :up and setup.ties.size == 9 and setup.pedal_floor == 9
}

// The model searches each face on its own, with all of the steps and nothing to beat.
test "the face is chosen as if both had been searched in full" (seed: u32, is_reversed: Bool) {
  planted = planted_design(seed, 8, 6, 14)
  design = Grid.new(planted.rows.size, 8, (row, thread) => planted.rows[row][thread] != is_reversed)
  shafts = groups.group(design.transposed().rows)
  for allowed in [0, 1_000, 30_000] {
    for loom_pedals in [1, 6, 9] {
      up = pedal_face(design, shafts, :up, loom_pedals, allowed, to_beat: none)
      down = pedal_face(design, shafts, :down, loom_pedals, allowed, to_beat: none)
      is_down = up.pedaling.ties.size > max(loom_pedals, down.pedaling.ties.size)

      setup = compile(design, loom_pedals, allowed)
      expect (setup.face == :down) == is_down and setup.face_up_pedals == up.pedaling.ties.size
      expect Pedaling { ties: setup.ties, presses: setup.order }
        == if is_down { down.pedaling } else { up.pedaling }
      if setup.ties.size > loom_pedals { expect setup.pedal_floor == min(up.floor, down.floor) }
    }
  }
}

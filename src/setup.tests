import ./helpers { drawn }

const steps = 100_000

test "plain weave takes two shafts and two pedals" {
  setup = compile(drawn("#.#. .#.# #.#."), 8, steps)
  expect setup.threading == [0, 1, 0, 1]
  expect setup.ties == drawn("#. .#").rows
  expect setup.order == [:one(0), :one(1), :one(0)]
}

test "threads that differ only in the last row get different shafts" {
  expect compile(drawn("### ... #.#"), 8, steps).threading == [0, 1, 0]
}

test "a row where nothing rises takes no pedal" {
  expect compile(drawn("#. .."), 8, steps).order == [:one(0), :rest]
  expect compile(drawn("."), 8, steps).ties == []
}

test "every design of three threads and four rows is woven as drawn" {
  for bits in 0..4096 {
    design = Grid.new(4, 3, (row, thread) => (bits >> (row * 3 + thread)) & 1 == 1)
    expect compile(design, 1, steps).weave().rows == design.rows
  }
}

// Each thread is unlike the others, and each row is the union of two of the first seven.
fn wide_design(thread_count: Size) -> Grid {
  Grid.new(
    49,
    thread_count,
    (row, thread) => (thread >> (row / 7)) & 1 == 1 or (thread >> (row % 7)) & 1 == 1,
  )
}

test "pairs are searched for up to 64 shafts, and a wider design is still woven exactly" {
  for (thread_count, pedal_count) in [(64, 6), (65, 28)] {
    design = wide_design(Size(thread_count))
    setup = compile(design, 7, 10_000_000)
    expect setup.shaft_count == thread_count and setup.ties.size == pedal_count
    expect setup.pedal_floor <= 7
    expect setup.weave().rows == design.rows
  }
}

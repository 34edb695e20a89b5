import ./helpers { drawn }

test "plain weave takes two shafts and two pedals" {
  setup = compile(drawn("#.#. .#.# #.#."))
  expect setup.threading == [0, 1, 0, 1]
  expect setup.ties == drawn("#. .#").rows
  expect setup.order == [:one(0), :one(1), :one(0)]
}

test "threads that differ only in the last row get different shafts" {
  expect compile(drawn("### ... #.#")).threading == [0, 1, 0]
}

test "a row where nothing rises takes no pedal" {
  expect compile(drawn("#. ..")).order == [:one(0), :rest]
  expect compile(drawn(".")).ties == []
}

test "every design of three threads and four rows is woven as drawn" {
  for bits in 0..4096 {
    design = Grid.new(4, 3, (row, thread) => (bits >> (row * 3 + thread)) & 1 == 1)
    expect compile(design).weave().rows == design.rows
  }
}

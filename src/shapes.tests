import ./helpers { drawn }

const limit = 1000

test "repeats" {
  expect repeat(drawn("#.. .#."), :across, 2, :separate, limit).rows == drawn("#..#.. .#..#.").rows
  expect repeat(drawn("#. .."), :down, 2, :separate, limit).rows == drawn("#. .. #. ..").rows
  expect repeat(drawn("#..#"), :across, 3, :shared, limit).rows == drawn("#..#..#..#").rows
  expect repeat(drawn("#."), :down, 5, :shared, limit).rows == drawn("#.").rows
}

test "copies can't share an edge if that would change a crossing" {
  expect repeat(drawn("#.# ##."), :across, 2, :shared, limit) fails :edges_differ
  expect repeat(drawn("#.# ##."), :across, 1, :shared, limit).rows == drawn("#.# ##.").rows
}

test "mirrors and flips" {
  shape = drawn("#.. .##")
  expect mirror(shape, :across, :separate, limit).rows == drawn("#....# .####.").rows
  expect mirror(shape, :across, :shared, limit).rows == drawn("#...# .###.").rows
  expect mirror(shape, :down, :separate, limit).rows == drawn("#.. .## .## #..").rows
  expect mirror(shape, :down, :shared, limit).rows == drawn("#.. .## #..").rows
  expect flip(shape, :across, limit).rows == drawn("..# ##.").rows
  expect flip(shape, :down, limit).rows == drawn(".## #..").rows
}

test "a shape may reach the limit, but not pass it" {
  expect repeat(drawn("#. .#"), :down, 250, :separate, limit).rows.size == 500
  expect repeat(
    drawn("#. .#"),
    :down,
    each(251, Int.max_value()),
    :separate,
    limit,
  ) fails :too_large
}

test "shapes are joined only if their edges are the same size" {
  expect join(drawn("# ."), drawn(".. ##"), :across, limit).rows == drawn("#.. .##").rows
  expect join(drawn("#."), drawn(".. ##"), :down, limit).rows == drawn("#. .. ##").rows
  expect join(drawn("#."), drawn(".. ##"), :across, limit) fails :sizes_differ(:across, 1, 2)
}

test "a border is repeated along the edge, cut off at its end, and mirrored on the far side" {
  expect border(drawn("# # #"), drawn("#. .."), :across, limit).rows
    == drawn("#.#.# ..#.. #.#.#").rows
  expect border(drawn("###"), drawn("#. .."), :down, limit).rows
    == drawn("#.# ... ### ... #.#").rows
}

test "every step may reach the limit, but not pass it" {
  (shape, way) = (drawn("#.# ..# #.#"), each(Direction.all))
  expect mirror(shape, way, :shared, 15) succeeds
  expect mirror(shape, way, :shared, 14) fails :too_large
  expect flip(shape, way, 9) succeeds
  expect flip(shape, way, 8) fails :too_large
  expect join(shape, shape, way, 18) succeeds
  expect join(shape, shape, way, 17) fails :too_large
  expect border(shape, drawn("#"), way, 15) succeeds
  expect border(shape, drawn("#"), way, 14) fails :too_large
}

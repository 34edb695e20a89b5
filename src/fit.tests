import ./grid { Grid }
import ./helpers { drawn, fewest_on_four_shafts, members }
import ./setup as compiler

test "a search that's cut short says what it did and didn't rule out" {
  // These six lifts take four pedals, and counting alone shows that they take at least three.
  unsearched = compiler.compile(drawn("##.. .##. ..## #..# #.#. .#.#"), 3, 0)
  expect Loom { shafts: 4, pedals: 3 }.summary(unsearched)[4..6] == [
    "No setup has fewer than 3 pedals, but one with 3 wasn't ruled out.",
    "To search for longer, raise --effort.",
  ]
  expect Loom { shafts: 4, pedals: 2 }.summary(unsearched)[4]
    == "No setup has fewer than 3 pedals, even with two pressed at once."
}

test "a fit that wasn't ruled out on just one of the faces is still said to be possible" {
  // Seven lifts take four pedals by counting, but on one face a row takes none, and leaves six.
  twill = "###... .###.. ..###. ...### #...## ##...#"
  for (plain_row, face) in [("......", compiler.Face.up), ("######", compiler.Face.down)] {
    unsearched = compiler.compile(drawn("{twill} {plain_row}"), 3, 0)
    expect unsearched.plan.face == face and unsearched.plan.ties.size == 6
    expect Loom { shafts: 6, pedals: 3 }.summary(unsearched)
      .has("No setup has fewer than 3 pedals, but one with 3 wasn't ruled out.")
  }
}

test "the floor for face up isn't quoted when face down may go below it" {
  // The search soon rules out 7 pedals face up. Face down 7 are enough, but it doesn't find them.
  // The last thread, which rises in two rows, keeps this from being a satin.
  design = Grid.new(16, 17, (row, thread) => row == thread or (thread == 16 and row is 0 | 5))
  expect Loom { shafts: 17, pedals: 7 }.summary(compiler.compile(design, 7, 100_000))[3..6] == [
    "  pedals: uses 16, and the loom has 7 (9 too few)",
    "No setup has fewer than 6 pedals, but one with 7 wasn't ruled out.",
    "To search for longer, raise --effort.",
  ]
}

test "a satin that doesn't fit is said to use the pedals that it would fit" {
  design = Grid.new(16, 16, (row, thread) => row == thread)
  expect Loom { shafts: 16, pedals: 5 }.summary(compiler.compile(design, 5, 100_000))[3..5] == [
    "  pedals: uses 7, and the loom has 5 (2 too few)",
    "  face:   down, since face up uses 16 pedals",
  ]
}

test "a design that's too wide to be searched says so" {
  design = Grid.new(65, 65, (row, thread) => row == thread)
  expect Loom { shafts: 64, pedals: 11 }.summary(compiler.compile(design, 11, 1_000_000)) == [
    "DOES NOT FIT THE LOOM",
    "  cloth:  65 threads by 65 rows",
    "  shafts: uses 65, and the loom has 64 (1 too few)",
    "  pedals: uses 65, and the loom has 11 (54 too few)",
    "No setup has fewer shafts, since each holds threads that rise in a different way.",
    "No setup has fewer than 11 pedals, but one with 11 wasn't ruled out.",
    "Pairs of pedals aren't searched for above 64 shafts.",
    "The design is unchanged. The sheets below are for a larger loom.",
  ]
}

test "on a threaded loom, the verdict counts the moves and leaves out empty shafts" {
  design = drawn("#.#. .#.#")
  found = compiler.rethread(compiler.compile(design, 2, 0), design, [6, 1, 3, 3], 8, 2, 0)
  expect Loom { shafts: 8, pedals: 2 }.summary(found) == [
    "FITS THE LOOM",
    "  cloth:  4 threads by 2 rows",
    "  shafts: uses 3, and the loom has 8",
    "  pedals: uses 2, and the loom has 2",
    "  moves:  1 thread",
  ]
}

// The rows in which something is pulled, as a set of lifts of four shafts.
fn lift_set(rows: [u64]) -> Int { rows.filter(row => row != 0).sum(row => 1 << (Int(row) - 1)) }

// Every set of rows on four threads, against trying all ties with each face up. Either shed
// pulls the #s on one face and the .s on the other, so the fewest is the same for both.
test "a design is said to fit just the looms that can weave it, whichever face is up" {
  set_time_limit(120s)
  shed = each(compiler.Shed.all)
  fewest_for = fewest_on_four_shafts()
  for set in 1..1 << 16 {
    rows = members(set >> 1) + if set & 1 == 1 { [u64(0)] } else { [] }
    design = Grid.new(rows.size, 4, (row, thread) => (rows[row] >> thread) & 1 == 1)
    fewest = min(fewest_for[lift_set(rows)], fewest_for[lift_set(rows.map(row => row ^ 0b1111))])
    for pedals in max(fewest - 1, 1)..=max(fewest, 1) {
      found = compiler.compile(design, pedals, 1_000_000, shed)
      verdict = Loom { shafts: 4, pedals }.summary(found)
      expect (verdict[0] == "FITS THE LOOM") == (pedals >= fewest)
      if pedals < fewest {
        expect verdict[3].starts_with("  pedals: uses {fewest},")
        expect verdict.has("No setup has fewer pedals, even with two pressed at once.")
      }
    }
  }
}

import random
import ./grid { Grid }
import ./helpers { drawn, picture_of }
import ./weaver

// On a loom with one pedal, pairs are used wherever they help. With few steps the search is cut
// short, and leaves spare pedals and many pairs for the same row.
test "the pedals of any design are met in order, wherever the search stops" (seed: u32) {
  shed = each(Shed.all)
  var rng = random.new(seed)
  design = Grid.new(Size(1 + rng.below(30)), Size(1 + rng.below(8)), (_, _) => rng.below(2) == 0)
  picture = picture_of(design.rows)
  for steps in [0, 1_000, 30_000, 300_000] {
    printed = weaver.read_sheets(write(setup.compile(design, 1, steps, shed)))
    expect printed.pedals_lower == (shed == :sinking)
    printed.check_pedal_order()
    expect printed.follow() == picture
  }
}

test "a sheet with no ties gives the reason that's true of the loom" {
  expect write(setup.compile(drawn(".."), 1, 0, :rising))
    .contains("PEDAL TIES\n  none, since no thread ever rises\n\n")
  expect write(setup.compile(drawn("##"), 1, 0, :sinking))
    .contains("PEDAL TIES\n  none, since no thread is ever lowered\n\n")
}

// The claims cover the words, and leave their spacing to this test.
test "numbers of different widths line up in columns" {
  design = Grid.new(11, 11, (row, thread) => row == thread)
  printed = write(setup.compile(design, 11, 0))
  for lines in [
    "\n  threads  1-10:   1   2   3   4   5   6   7   8   9  10\n  threads 11-11:  11\n\n",
    "\n  shaft  9 carries 1 thread\n  shaft 10 carries 1 thread\n",
    "\n  pedal  9 raises shaft 9\n  pedal 10 raises shaft 10\n",
    "\n  rows  1-10:   1   2   3   4   5   6   7   8   9  10\n  rows 11-11:  11\n\n",
    "\n   9  ........#..\n  10  .........#.\n",
  ] {
    expect printed.contains(lines)
  }
}

test "a weaver who moves just the listed threads gets the design" (seed: u32) {
  shed = each(Shed.all)
  var rng = random.new(seed)
  paths = List.filled_by(Size(1 + rng.below(5)), _ => rng.below(256))
  threads = List.filled_by(Size(1 + rng.below(25)), _ => paths[rng.below(paths.size)])
  design = Grid.new(8, threads.size, (row, thread) => (threads[thread] >> row) & 1 == 1)
  warp = threads.map(_ => 1 + rng.below(7))
  for pedals in [4, 5, 8] {
    fresh = setup.compile(design, pedals, 30_000, shed)
    if fresh.plan.ties.size > pedals { continue }

    found = setup.rethread(fresh, design, warp.map(shaft => Size(shaft - 1)), 7, pedals, 30_000)
    printed = weaver.read_sheets(write(found))
    expect printed.pedals_lower == (shed == :sinking)
    expect printed.make_moves(warp) == printed.warp()
    expect printed.follow() == picture_of(design.rows)
    printed.check_shafts()
    printed.check_pedal_order()
  }
}

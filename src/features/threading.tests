// --threading: the moves, the face and the sheets for a loom that is already threaded.
import random
import server/scenarios { CommandResult }
import ../main {
  expect_pedals, random_picture, refused, run_motif, run_on_warp, shed_option, verdict, with_tool,
}
import ../weaver

test "shafts keep the loom's numbers, and an empty one is left off the sheets" with scenarios {
  expected = """
    FITS THE LOOM
      cloth:  10 threads by 2 rows
      shafts: uses 4, and the loom has 6
      pedals: uses 2, and the loom has 4
      moves:  0 threads

    THREADING
    The shaft for each thread. Seated at the loom, start from your right hand.
      threads  1-10:  6  5  2  1  6  5  2  1  6  5

    HEDDLES
      shaft 1 carries 2 threads
      shaft 2 carries 2 threads
      shaft 5 carries 3 threads
      shaft 6 carries 3 threads

    PEDAL TIES
      pedal 1 raises shafts 2 6
      pedal 2 raises shafts 1 5

    PEDAL ORDER
    The pedals for each row.
      rows 1-2:  1  2

    CLOTH
    Rebuilt from the sheets above. # is a thread over the row, and . is one under.
    Thread 1 is at the left. Row 1 is woven first, so you'll see it grow upside down.
      1  #.#.#.#.#.
      2  .#.#.#.#.#

    """
  with_tool(() => {
    ran = run_on_warp(
      "#. .#",
      "// from my right hand\n6 5 2 1 x 2\n6 5\n",
      "--shafts 6 --pedals 4",
      ", repeat 5 across",
    )
    expect ran == CommandResult { stdout: expected }
  })
}

test "the threads to move are listed before the threading sheet" with scenarios {
  expected = """
    FITS THE LOOM
      cloth:  12 threads by 3 rows
      shafts: uses 3, and the loom has 3
      pedals: uses 3, and the loom has 3
      moves:  6 threads

    MOVES
    Move just these threads. Seated at the loom, count from your right hand.
      thread 1 goes from shaft 1 to shaft 2
      thread 3 goes from shaft 1 to shaft 3
      thread 4 goes from shaft 1 to shaft 2
      thread 6 goes from shaft 1 to shaft 3
      thread 7 goes from shaft 1 to shaft 2
      thread 9 goes from shaft 2 to shaft 3

    THREADING
    The shaft for each thread. Seated at the loom, start from your right hand.
      threads  1-10:  2  1  3  2  1  3  2  1  3  2
      threads 11-12:  1  3

    HEDDLES
      shaft 1 carries 4 threads
      shaft 2 carries 4 threads
      shaft 3 carries 4 threads

    PEDAL TIES
      pedal 1 raises shaft 2
      pedal 2 raises shaft 1
      pedal 3 raises shaft 3

    PEDAL ORDER
    The pedals for each row.
      rows 1-3:  1  2  3

    CLOTH
    Rebuilt from the sheets above. # is a thread over the row, and . is one under.
    Thread 1 is at the left. Row 1 is woven first, so you'll see it grow upside down.
      1  #..#..#..#..
      2  .#..#..#..#.
      3  ..#..#..#..#

    """
  with_tool(() => {
    ran = run_on_warp(
      "#.. .#. ..#",
      "1 1 1 1 1 1 1 1 2 2 1 3\n",
      "--shafts 3 --pedals 3",
      ", repeat 4 across",
    )
    expect ran == CommandResult { stdout: expected }
  })
}

test "face down is given when it moves fewer threads" with scenarios {
  expected = """
    FITS THE LOOM
      cloth:  7 threads by 4 rows
      shafts: uses 5, and the loom has 5
      pedals: uses 4, and the loom has 4
      face:   down, since face up moves 3 threads
      moves:  1 thread

    MOVES
    Move just these threads. Seated at the loom, count from your left hand.
      thread 7 goes from shaft 1 to shaft 5

    THREADING
    The shaft for each thread. Seated at the loom, start from your left hand.
      threads 1-7:  1  2  3  4  2  1  5

    HEDDLES
      shaft 1 carries 2 threads
      shaft 2 carries 2 threads
      shaft 3 carries 1 thread
      shaft 4 carries 1 thread
      shaft 5 carries 1 thread

    PEDAL TIES
      pedal 1 raises shafts 3 4
      pedal 2 raises shafts 1 4 5
      pedal 3 raises shafts 1 2 5
      pedal 4 raises shafts 2 3 5

    PEDAL ORDER
    The pedals for each row.
      rows 1-4:  1  2  3  4

    CLOTH
    Rebuilt from the sheets above. # is a thread over the row, and . is one under.
    Thread 1 is at the left. This is the face, which is underneath as you weave.
      1  ##..###
      2  .##.#..
      3  ..##...
      4  #..#.#.

    """
  with_tool(() => {
    ran = run_on_warp("##..### .##.#.. ..##... #..#.#.", "1 1 2 4 3 2 1\n", "--shafts 5 --pedals 4")
    expect ran == CommandResult { stdout: expected }
  })
}

test "the only face with few enough pedals is given, though it moves more" with scenarios {
  with_tool(() => {
    rows = "##.##. #...#. .#.... ..#..#"
    ran = run_on_warp(rows, "1 2 3 4 1 3", "--shafts 4 --pedals 3")
    expect ran.exit_code == 0
    expect verdict(ran)[3..] == [
      "  pedals: uses 3, and the loom has 3",
      "  face:   down, since face up uses 4 pedals",
      "  moves:  2 threads",
    ]
    expect weaver.read_sheets(ran.stdout).moves
      == [weaver.Move { thread: 1, from: 3, to: 2 }, weaver.Move { thread: 6, from: 1, to: 4 }]
    expect ran.stdout.contains("your left hand.\n  threads 1-6:  2  1  4  3  2  4\n")
    expect_pedals(
      ran,
      ["shaft 4", "shafts 1 3", "shafts 2 3"],
      ["rows 1-4:    1  1+2  1+3  2+3"],
      rows,
    )
  })
}

test "warnings follow the moves, and threads that never rise keep their shaft" with scenarios {
  with_tool(() => {
    ran = run_on_warp("#.. .#.", "1 2 4", "--shafts 4 --pedals 2")
    expect verdict(ran)[2..] == [
      "  shafts: uses 3, and the loom has 4",
      "  pedals: uses 2, and the loom has 2",
      "  moves:  0 threads",
      "Warning: thread 3 stays on one face, and isn't woven in.",
    ]
  })
}

test "a design that doesn't fit is answered just as without a threading" with scenarios {
  with_tool(() => {
    options = each("--shafts 2 --pedals 4", "--shafts 3 --pedals 2")
    ran = run_on_warp("#.. .#. ..#", "2 1 x 3", options, ", repeat 2 across")
    expect ran.exit_code == 1 and ran == run_motif("#.. .#. ..#", options, ", repeat 2 across")
  })
}

test "a threading that can't be used is refused, even if the design wouldn't fit" with scenarios {
  with_tool(() => {
    rows = "##.. .##. ..## #..#"
    options = "--shafts 4 --pedals {each(4, 1)}"
    expect run_on_warp(rows, "1 2 3 4 x 14\n", options, ", repeat 3 across")
      == refused("warp: this has 56 threads, but the design has 12 threads")
    expect run_on_warp(rows, "// straight\n1 2 3 4\n1 2 3 5\n", options, ", repeat 2 across")
      == refused("warp, line 3: there's no shaft 5, since the loom has 4")
    expect run_motif(rows, "{options} --threading x") == refused("\"x\": no such file or folder")
  })
}

test "a threading is for up to 64 shafts, and the design's mistakes come first" with scenarios {
  with_tool(() => {
    expect run_on_warp("#. .#", "64 9", "--shafts 64 --pedals 2").stdout
      .contains("HEDDLES\n  shaft  9 carries 1 thread\n  shaft 64 carries 1 thread\n\n")
    expect run_on_warp("#. .#", "1 2", "--shafts 65 --pedals 2")
      == refused("with --threading, --shafts can't be above 64")
    expect run_on_warp("#. .#", "?", "--shafts 65 --pedals 2", "b")
      == refused("-, line 4: nothing above this line is named `ab`")
  })
}

// Each answer is the threading for the next design, and the weaver only ever makes the moves.
test "a weaver gets design after design from one warp" (seed: u32) with scenarios {
  var rng = random.new(seed)
  var on_loom = List.filled_by(Size(1 + rng.below(24)), _ => 1 + rng.below(6))
  var threading = on_loom.map(shaft => "{shaft}").join(" ")
  with_tool(
    () => for _ in 0..4 {
      picture = random_picture(edit rng, on_loom.size)
      is_sinking = rng.below(2) == 0
      options = "--shafts 6 --pedals {3 + rng.below(4)}{shed_option(is_sinking)}"
      bare = run_motif(picture.join(" "), options)
      ran = run_on_warp(picture.join(" "), threading, options)
      if bare.exit_code != 0 {
        expect ran == bare
        continue
      }

      printed = weaver.read_sheets(ran.stdout)
      expect printed.pedals_lower == is_sinking
      on_loom = printed.make_moves(on_loom)
      threading = ran.stdout
      expect ran.exit_code == 0 and on_loom == printed.warp() and on_loom.all(shaft => shaft <= 6)
      expect printed.follow() == picture and printed.picture == picture
      expect verdict(ran).has("  moves:  {printed.moves.size.with_noun("thread")}")
      expect verdict(ran).has("  shafts: uses {Set.of(on_loom).size}, and the loom has 6")
      printed.check_shafts()
      printed.check_pedal_order()

      // A loom that's ready needs no more moves.
      again = run_on_warp(picture.join(" "), threading, options)
      expect verdict(again).has("  moves:  0 threads") and not again.stdout.contains("MOVES")
    }
  )
}

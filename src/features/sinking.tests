// --sinking: pedals that pull shafts down, on a bare loom and then on a threaded one.
import server/scenarios { CommandResult, run_command }
import ../main { expect_pedals, on_small_loom, run_motif, run_on_warp, verdict, with_tool }

test "--sinking is listed by --help, and takes no value" with scenarios {
  with_tool(() => {
    expect run_command("--help").stdout.contains("\n  --sinking  ")
    expect on_small_loom("--sinking twill").stdout.contains("pedal 1 lowers shafts 3 4\n")
    ran = on_small_loom("twill {each("--sinking yes", "--sinking=yes", "--sinking=true")}")
    expect ran.exit_code == 2 and ran.stdout == ""
  })
}

test "with --sinking, the ties sheet lists the shafts that each pedal lowers" with scenarios {
  expected = """
    FITS THE LOOM
      cloth:  8 threads by 4 rows
      shafts: uses 4, and the loom has 4
      pedals: uses 4, and the loom has 4

    THREADING
    The shaft for each thread. Seated at the loom, start from your right hand.
      threads 1-8:  1  2  3  4  1  2  3  4

    HEDDLES
      shaft 1 carries 2 threads
      shaft 2 carries 2 threads
      shaft 3 carries 2 threads
      shaft 4 carries 2 threads

    PEDAL TIES
      pedal 1 lowers shafts 3 4
      pedal 2 lowers shafts 1 4
      pedal 3 lowers shafts 1 2
      pedal 4 lowers shafts 2 3

    PEDAL ORDER
    The pedals for each row.
      rows 1-4:  1  2  3  4

    CLOTH
    Rebuilt from the sheets above. # is a thread over the row, and . is one under.
    Thread 1 is at the left. Row 1 is woven first, so you'll see it grow upside down.
      1  ##..##..
      2  .##..##.
      3  ..##..##
      4  #..##..#

    """
  with_tool(() => {
    expect run_motif("##.. .##. ..## #..#", "--shafts 4 --pedals 4 --sinking", ", repeat 2 across")
      == CommandResult { stdout: expected }
  })
}

test "a pedal may lower a single shaft" with scenarios {
  with_tool(() => {
    options = "--shafts 4 --pedals 6 --sinking"
    ran = run_motif("###. .### #.## ##.#", options, ", mirror across sharing edge")
    expect ran.exit_code == 0
    expect verdict(ran)[2..]
      == ["  shafts: uses 4, and the loom has 4", "  pedals: uses 4, and the loom has 6"]
    expect_pedals(
      ran,
      ["shaft 4", "shaft 1", "shaft 2", "shaft 3"],
      ["rows 1-4:  1  2  3  4"],
      "###.### .#####. #.###.# ##.#.##",
      "lowers",
    )
  })
}

test "with --sinking, a design that doesn't fit gets the same verdict" with scenarios {
  with_tool(() => {
    rows = "##... .##.. ..##. ...## #...#"
    ran = run_motif(rows, "--shafts 4 --pedals 6 --sinking")
    expect ran.exit_code == 1 and ran.stderr.contains("needs 5 shafts and 5 pedals")
    expect verdict(ran)[2..] == [
      "  shafts: uses 5, and the loom has 4 (1 too few)",
      "  pedals: uses 5, and the loom has 6",
      "No setup has fewer shafts, since each holds threads that rise in a different way.",
      "The design is unchanged. The sheets below are for a larger loom.",
    ]
    expect_pedals(
      ran,
      ["shafts 3 4 5", "shafts 1 4 5", "shafts 1 2 5", "shafts 1 2 3", "shafts 2 3 4"],
      ["rows 1-5:  1  2  3  4  5"],
      rows,
      "lowers",
    )
  })
}

test "a thread that's always under is lowered by every pedal, and one that's over by none"
    with scenarios {
  with_tool(() => {
    rows = "##.#. #.#.. ##.#. #.#.."
    ran = run_motif(rows, "--shafts 4 --pedals 4 --sinking")
    expect ran.exit_code == 0
    expect verdict(ran)[3..] == [
      "  pedals: uses 2, and the loom has 4",
      "Warning: threads 1, 5 stay on one face, and aren't woven in.",
    ]
    expect_pedals(ran, ["shafts 3 4", "shafts 2 4"], ["rows 1-4:  1  2  1  2"], rows, "lowers")
  })
}

test "with --sinking, a design of nothing but # takes no pedal" with scenarios {
  expected = """
    FITS THE LOOM
      cloth:  3 threads by 2 rows
      shafts: uses 1, and the loom has 2
      pedals: uses 0, and the loom has 2
    Warning: threads 1-3 stay on one face, and aren't woven in.
    Warning: rows 1-2 stay on one face, and aren't woven in.

    THREADING
    The shaft for each thread. Seated at the loom, start from your right hand.
      threads 1-3:  1  1  1

    HEDDLES
      shaft 1 carries 3 threads

    PEDAL TIES
      none, since no thread is ever lowered

    PEDAL ORDER
    The pedals for each row. At a -, press none.
      rows 1-2:  -  -

    CLOTH
    Rebuilt from the sheets above. # is a thread over the row, and . is one under.
    Thread 1 is at the left. Row 1 is woven first, so you'll see it grow upside down.
      1  ###
      2  ###

    """
  with_tool(() => {
    expect run_motif("### ###", "--shafts 2 --pedals 2 --sinking")
      == CommandResult { stdout: expected }
  })
}

// Listing the other shafts beside each pedal would be wrong here, since a pair lowers both lists.
test "pairs of pedals are found for the shafts that go down, on either face" with scenarios {
  with_tool(() => {
    for (rows, face_lines) in [
      ("##.# #... .#.. ..#.", List<Str>()),
      ("..#. .### #.## ##.#", ["  face:   down, since face up uses 4 pedals"]),
    ] {
      ran = run_motif(rows, "--shafts 4 --pedals 3 --sinking")
      expect ran.exit_code == 0 and verdict(ran)[4..] == face_lines
      expect_pedals(
        ran,
        ["shaft 3", "shafts 2 4", "shafts 1 4"],
        ["rows 1-4:    1  1+2  1+3  2+3"],
        rows,
        "lowers",
      )
    }
  })
}

test "a shaft without threads is lowered by no pedal" with scenarios {
  with_tool(() => {
    options = "--shafts 6 --pedals 4 --sinking"
    ran = run_on_warp("#. .#", "1 2 5 6 x 2\n", options, ", repeat 4 across")
    expect ran.exit_code == 0
    expect verdict(ran)[2..] == [
      "  shafts: uses 4, and the loom has 6",
      "  pedals: uses 2, and the loom has 4",
      "  moves:  0 threads",
    ]
    expect_pedals(
      ran,
      ["shafts 2 6", "shafts 1 5"],
      ["rows 1-2:  1  2"],
      "#.#.#.#. .#.#.#.#",
      "lowers",
    )
  })
}

test "with --sinking, moves are counted from the same hand" with scenarios {
  with_tool(() => {
    rows = "#..#..#. .#..#..# ..#..#.."
    ran = run_on_warp(rows, "2 1 3 2 1 3 2 2\n", "--shafts 4 --pedals 4 --sinking")
    expect ran.exit_code == 0 and verdict(ran)[4..] == ["  moves:  1 thread"]
    expect ran.stdout.contains("your right hand.\n  thread 8 goes from shaft 2 to shaft 1\n\n")
    expect ran.stdout.contains("your right hand.\n  threads 1-8:  2  1  3  2  1  3  2  1\n")
    expect_pedals(
      ran,
      ["shafts 1 3", "shafts 2 3", "shafts 1 2"],
      ["rows 1-3:  1  2  3"],
      rows,
      "lowers",
    )
  })
}

test "an answer from --sinking is a threading for either kind of loom" with scenarios {
  with_tool(() => {
    options = "--shafts 4 --pedals 4"
    earlier =
      run_motif("##.. .##. ..## #..#", "{options} --sinking", ", mirror across sharing edge")
    for (option, verb, ties) in [
      (" --sinking", "lowers", ["shafts 2 4", "shafts 1 3"]),
      ("", "raises", ["shafts 1 3", "shafts 2 4"]),
    ] {
      ran = run_on_warp("#.#.#.# .#.#.#.", earlier.stdout, options + option)
      expect ran.exit_code == 0 and verdict(ran)[4..] == ["  moves:  0 threads"]
      expect ran.stdout.contains("your right hand.\n  threads 1-7:  1  2  3  4  3  2  1\n")
      expect_pedals(ran, ties, ["rows 1-2:  1  2"], "#.#.#.# .#.#.#.", verb)
    }
  })
}

test "face down, a pedal lowers the threads that are over on the face" with scenarios {
  with_tool(() => {
    rows = "#.... .#.#. ..#.#"
    ran = run_on_warp(rows, "3 2 3 2 1\n", "--shafts 3 --pedals 4 --sinking")
    expect ran.exit_code == 0
    expect verdict(ran)[4..]
      == ["  face:   down, since face up moves 1 thread", "  moves:  0 threads"]
    expect ran.stdout.contains("your left hand.\n  threads 1-5:  1  2  3  2  3\n")
    expect_pedals(ran, ["shaft 1", "shaft 2", "shaft 3"], ["rows 1-3:  1  2  3"], rows, "lowers")
  })
}

test "with --sinking, face down may save moves and take a pair of pedals" with scenarios {
  expected = """
    FITS THE LOOM
      cloth:  8 threads by 6 rows
      shafts: uses 4, and the loom has 4
      pedals: uses 4, and the loom has 4
      face:   down, since face up moves 3 threads
      moves:  1 thread

    MOVES
    Move just these threads. Seated at the loom, count from your left hand.
      thread 4 goes from shaft 1 to shaft 4

    THREADING
    The shaft for each thread. Seated at the loom, start from your left hand.
      threads 1-8:  1  2  3  4  4  4  3  4

    HEDDLES
      shaft 1 carries 1 thread
      shaft 2 carries 1 thread
      shaft 3 carries 2 threads
      shaft 4 carries 4 threads

    PEDAL TIES
      pedal 1 lowers shafts 1 2
      pedal 2 lowers shaft 1
      pedal 3 lowers shaft 4
      pedal 4 lowers shafts 2 3

    PEDAL ORDER
    The pedals for each row. Press two that are joined by + together.
      rows 1-6:    1    2    3    4    4  1+3

    CLOTH
    Rebuilt from the sheets above. # is a thread over the row, and . is one under.
    Thread 1 is at the left. This is the face, which is underneath as you weave.
      1  ##......
      2  #.......
      3  ...###.#
      4  .##...#.
      5  .##...#.
      6  ##.###.#

    """
  with_tool(() => {
    rows = "##...... #....... ...###.# .##...#. .##...#. ##.###.#"
    ran = run_on_warp(rows, "4 3 4 4 1 3 2 1\n", "--shafts 4 --pedals 4 --sinking")
    expect ran == CommandResult { stdout: expected }
  })
}

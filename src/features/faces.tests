// When a bare loom weaves the cloth face down.
import server/scenarios { CommandResult }
import ../main { expect_pedals, run_motif, verdict, with_tool }

test "a design that only fits face down is woven face down" with scenarios {
  expected = """
    FITS THE LOOM
      cloth:  4 threads by 4 rows
      shafts: uses 4, and the loom has 4
      pedals: uses 3, and the loom has 3
      face:   down, since face up uses 4 pedals

    THREADING
    The shaft for each thread. Seated at the loom, start from your left hand.
      threads 1-4:  1  2  3  4

    HEDDLES
      shaft 1 carries 1 thread
      shaft 2 carries 1 thread
      shaft 3 carries 1 thread
      shaft 4 carries 1 thread

    PEDAL TIES
      pedal 1 raises shaft 3
      pedal 2 raises shafts 2 4
      pedal 3 raises shafts 1 4

    PEDAL ORDER
    The pedals for each row. Press two that are joined by + together.
      rows 1-4:    1  1+2  1+3  2+3

    CLOTH
    Rebuilt from the sheets above. # is a thread over the row, and . is one under.
    Thread 1 is at the left. This is the face, which is underneath as you weave.
      1  ##.#
      2  #...
      3  .#..
      4  ..#.

    """
  with_tool(() => {
    expect run_motif("##.# #... .#.. ..#.", "--shafts 4 --pedals 3")
      == CommandResult { stdout: expected }
  })
}

test "face up is kept if the loom has its pedals, though face down takes fewer" with scenarios {
  with_tool(() => {
    rows = "##.# #... .#.. ..#."
    one_each = run_motif(rows, "--shafts 4 --pedals 4")
    expect one_each.exit_code == 0
    expect verdict(one_each)[3..] == ["  pedals: uses 4, and the loom has 4"]
    expect_pedals(
      one_each,
      ["shafts 1 2 4", "shaft 1", "shaft 2", "shaft 3"],
      ["rows 1-4:  1  2  3  4"],
      rows,
    )

    more_rows = ".#... .#.## ...#. ..#.. ..### #...."
    paired = run_motif(more_rows, "--shafts 8 --pedals 5")
    expect paired.exit_code == 0
    expect verdict(paired)[3..] == ["  pedals: uses 5, and the loom has 5"]
    expect_pedals(
      paired,
      ["shaft 2", "shafts 4 5", "shaft 4", "shaft 3", "shaft 1"],
      ["rows 1-6:    1  1+2    3    4  2+4    5"],
      more_rows,
    )
  })
}

test "face down is given if it takes fewer pedals, even if that's too many" with scenarios {
  with_tool(() => {
    rows = "###. ##.# .### #..# ##.. .#.# ..##"
    ran = run_motif(rows, "--shafts 4 --pedals 3")
    expect ran.exit_code == 1
    expect ran.stderr
      == "loom: - doesn't fit this loom: the setup found needs 4 shafts and 4 pedals\n"
    expect verdict(ran)[3..] == [
      "  pedals: uses 4, and the loom has 3 (1 too few)",
      "  face:   down, since face up uses 5 pedals",
      "No setup has fewer pedals, even with two pressed at once.",
      "The design is unchanged. The sheets below are for a larger loom.",
    ]
    expect_pedals(
      ran,
      ["shaft 4", "shaft 3", "shaft 1", "shaft 2"],
      ["rows 1-7:    1    2    3  2+4  1+2  2+3  3+4"],
      rows,
    )
  })
}

test "face up is given if both faces take as many pedals" with scenarios {
  with_tool(() => {
    rows = "##.. ##.# ..#. ###. #... .#.#"
    ran = run_motif(rows, "--shafts 4 --pedals 3")
    expect ran.exit_code == 1
    expect verdict(ran)[3..] == [
      "  pedals: uses 4, and the loom has 3 (1 too few)",
      "No setup has fewer pedals, even with two pressed at once.",
      "The design is unchanged. The sheets below are for a larger loom.",
    ]
    expect_pedals(
      ran,
      ["shafts 1 2", "shafts 2 4", "shaft 3", "shaft 1"],
      ["rows 1-6:    1  1+2    3  1+3    4    2"],
      rows,
    )
  })
}

test "face down, a row of nothing but # takes no pedal, and is still warned of" with scenarios {
  with_tool(() => {
    rows = "#... .#.. ..#. ...# ####"
    ran = run_motif(rows, "--shafts 4 --pedals 4", ", repeat 3 across")
    expect ran.exit_code == 0
    expect verdict(ran)[3..] == [
      "  pedals: uses 4, and the loom has 4",
      "  face:   down, since face up uses 5 pedals",
      "Warning: row 5 stays on one face, and isn't woven in.",
    ]
    expect_pedals(
      ran,
      ["shafts 2 3 4", "shafts 1 3 4", "shafts 1 2 4", "shafts 1 2 3"],
      ["rows 1-5:  1  2  3  4  -"],
      rows.words().map(row => row.repeat(3)).join(" "),
    )
  })
}

test "face down is tried even if shafts are short" with scenarios {
  with_tool(() => {
    mirrors = ", mirror across sharing edge, mirror down sharing edge"
    ran = run_motif("..## #.#. ##.# .##. .#..", "--shafts 3 --pedals 4", mirrors)
    expect ran.exit_code == 1 and ran.stderr.contains("needs 4 shafts and 4 pedals")
    expect verdict(ran)[2..] == [
      "  shafts: uses 4, and the loom has 3 (1 too few)",
      "  pedals: uses 4, and the loom has 4",
      "  face:   down, since face up uses 5 pedals",
      "No setup has fewer shafts, since each holds threads that rise in a different way.",
      "The design is unchanged. The sheets below are for a larger loom.",
    ]
    expect_pedals(
      ran,
      ["shafts 1 2", "shafts 2 4", "shaft 3", "shafts 1 4"],
      ["rows 1-9:    1    2    3    4  3+4    4    3    2    1"],
      "..###.. #.#.#.# ##.#.## .##.##. .#...#. .##.##. ##.#.## #.#.#.# ..###..",
    )
  })
}

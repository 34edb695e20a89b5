// Which pedals each row takes, and how they are numbered.
import server/scenarios { run_command, write_file }
import ../main { expect_pedals, run_motif, with_tool }
import ../weaver

test "two pedals are pressed at once only if the loom has too few for one each" with scenarios {
  with_tool(() => {
    picture: List<Text> = ["##..", ".##.", "..##", "#..#", "#.#.", ".#.#", "...."]
    write_file("mixed", "motif m\n{picture.join("\n")}\nweave m")

    roomy = run_command("mixed --shafts 4 --pedals 6")
    expect roomy.stdout.contains("Warning: row 7 stays on one face")
    expect roomy.stdout.contains("rows 1-7:  1  2  3  4  5  6  -\n")

    tight = run_command("mixed --shafts 4 --pedals 4")
    expect tight.exit_code == 0
    expect tight.stdout.contains("rows 1-7:  1+2  2+3  3+4  1+4  1+3  2+4    -\n")
    expect weaver.read_sheets(tight.stdout).follow() == picture

    short = run_command("mixed --shafts 4 --pedals 3")
    expect short.exit_code == 1
    expect short.stdout.contains(
      "pedals: uses 4, and the loom has 3 (1 too few)\nNo setup has fewer pedals,"
    )
  })
}

test "a pedal that's first pressed in a pair gets the next number" with scenarios {
  with_tool(() => {
    rows = "##.. ###. .#.. ##.# #.#. ...#"
    tight = run_motif(rows, "--shafts 4 --pedals 4")
    expect tight.exit_code == 0
    expect_pedals(
      tight,
      ["shafts 1 2", "shafts 1 3", "shaft 2", "shaft 4"],
      ["rows 1-6:    1  1+2    3  1+4    2    4"],
      rows,
    )

    roomy = run_motif(rows, "--shafts 4 --pedals 6")
    expect roomy.exit_code == 0
    expect_pedals(
      roomy,
      ["shafts 1 2", "shafts 1 2 3", "shaft 2", "shafts 1 2 4", "shafts 1 3", "shaft 4"],
      ["rows 1-6:  1  2  3  4  5  6"],
      rows,
    )
  })
}

test "a row takes two pedals that were met before, when no pair is lower" with scenarios {
  with_tool(() => {
    rows = ".##. ..## .### ##.. .#.#"
    ran = run_motif(rows, "--shafts 4 --pedals 4")
    expect ran.exit_code == 0
    expect_pedals(
      ran,
      ["shafts 2 3", "shafts 3 4", "shafts 1 2", "shafts 2 4"],
      ["rows 1-5:    1    2  1+2    3    4"],
      rows,
    )
  })
}

test "pedals are in order on the sheets for a design that doesn't fit" with scenarios {
  with_tool(() => {
    mirrors = ", mirror across sharing edge, mirror down sharing edge"
    ran = run_motif("##.. ##.# ###. #.#. .### .#.# #...", "--shafts 4 --pedals 3", mirrors)
    expect ran.exit_code == 1 and ran.stderr.contains("doesn't fit")
    expect ran.stdout.contains("the loom has 3 (1 too few)\nNo setup has fewer pedals,")
    expect_pedals(
      ran,
      ["shafts 1 2", "shafts 2 4", "shaft 3", "shaft 1"],
      [
        "rows  1-10:    1  1+2  1+3  3+4  2+3    2    4    2  2+3  3+4",
        "rows 11-13:  1+3  1+2    1",
      ],
      "##...## ##.#.## ###.### #.#.#.# .#####. .#.#.#. #.....# "
        + ".#.#.#. .#####. #.#.#.# ###.### ##.#.## ##...##",
    )
  })
}

test "pedals stay in order past a row that takes none" with scenarios {
  with_tool(() => {
    rows = "#..#. ##.#. ..... #.... .###. .##.# #.### ###.."
    ran = run_motif(rows, "--shafts 8 --pedals 6")
    expect ran.exit_code == 0
    expect_pedals(
      ran,
      ["shafts 1 4", "shafts 2 4", "shaft 1", "shafts 2 3", "shafts 3 5"],
      ["rows 1-8:    1  1+2    -    3  2+4  4+5  1+5  3+4"],
      rows,
    )
  })
}

test "pedals are in order for a repeated motif" with scenarios {
  with_tool(() => {
    rows = "#... ..## .### ..#. ##.. ###. .#.# #.##"
    ran = run_motif(rows, "--shafts 4 --pedals 6", ", repeat 3 across")
    expect ran.exit_code == 0
    expect_pedals(
      ran,
      ["shaft 1", "shafts 3 4", "shafts 2 4", "shaft 3", "shafts 1 2"],
      ["rows 1-8:    1    2  2+3    4    5  4+5    3  1+2"],
      rows.words().map(row => row.repeat(3)).join(" "),
    )
  })
}

// These tests run the real main on a simulated machine. Each feature has its own file in features/,
// which shares the helpers below. The tests here are of a whole answer and of the command line.
import random
import server/scenarios { CommandResult, read_file, run_command, start_command, write_file }
import ./helpers { picture_of }
import ./weaver

const twill = "motif twill\n##..\n.##.\n..##\n#..#\nweave twill\n"

// Runs a scene on a machine that has the tool, and the design above in the file "twill".
pub fn with_tool(scene: fn()) {
  scenarios.run(main, autostart: false, files: [("twill", twill)], scene)
}

pub fn on_small_loom(arguments: Str, input: Str = "") -> CommandResult {
  run_command("{arguments} --shafts 4 --pedals 6", input: input)
}

// Runs a design of one motif, whose rows are separated by spaces, as in "#. .#".
pub fn run_motif(rows: Str, options: Str, steps: Str = "") -> CommandResult {
  run_command("- {options}", input: "motif a\n{rows.replace(" ", "\n")}\nweave a{steps}")
}

// Runs a motif on a loom that's threaded as this text says.
pub fn run_on_warp(rows: Str, on_loom: Str, options: Str, steps: Str = "") -> CommandResult {
  write_file("warp", on_loom)
  run_motif(rows, "{options} --threading warp", steps)
}

pub fn shed_option(is_sinking: Bool) -> Str {
  if is_sinking { " --sinking" } else { "" }
}

// Up to eight rows, on up to five kinds of thread.
pub fn random_picture(edit rng: random.Rng, thread_count: Size) -> List<Text> {
  bits = List.filled_by(thread_count, _ => rng.below(5))
  rows = List.filled_by(Size(1 + rng.below(8)), _ => rng.below(32))
  picture_of(rows.map(row => bits.map(bit => (row >> bit) & 1 == 1)))
}

// The lines above the sheets.
pub fn verdict(ran: CommandResult) -> List<Str> { ran.stdout.cut_text("\n\n").0.lines() }

pub fn refused(message: Str) -> CommandResult {
  CommandResult { exit_code: 2, stderr: "loom: {message}\n" }
}

// Checks the ties and the pedal order, as printed, and that a weaver gets the picture from them.
pub fn expect_pedals(
  ran: CommandResult,
  ties: [Str],
  order: [Str],
  picture: Str,
  verb: Str = "raises",
) {
  printed_ties = ran.stdout.lines().filter(line => line.starts_with("  pedal "))
  expect printed_ties.map(line => line.cut_text("{verb} ").1 else "") == ties
  expect ran.stdout.lines().filter(line => line.starts_with("  rows ")).map(line => line.trim())
    == order

  printed = weaver.read_sheets(ran.stdout)
  expect printed.follow().join(" ") == picture and printed.picture.join(" ") == picture
}

test "the sheets for a twill" with scenarios {
  expected = """
    FITS THE LOOM
      cloth:  4 threads by 4 rows
      shafts: uses 4, and the loom has 4
      pedals: uses 4, and the loom has 6

    THREADING
    The shaft for each thread. Seated at the loom, start from your right hand.
      threads 1-4:  1  2  3  4

    HEDDLES
      shaft 1 carries 1 thread
      shaft 2 carries 1 thread
      shaft 3 carries 1 thread
      shaft 4 carries 1 thread

    PEDAL TIES
      pedal 1 raises shafts 1 2
      pedal 2 raises shafts 2 3
      pedal 3 raises shafts 3 4
      pedal 4 raises shafts 1 4

    PEDAL ORDER
    The pedals for each row.
      rows 1-4:  1  2  3  4

    CLOTH
    Rebuilt from the sheets above. # is a thread over the row, and . is one under.
    Thread 1 is at the left. Row 1 is woven first, so you'll see it grow upside down.
      1  ##..
      2  .##.
      3  ..##
      4  #..#

    """
  with_tool(() => {
    expect on_small_loom("twill") == CommandResult { stdout: expected }
    expect on_small_loom("-", input: twill) == CommandResult { stdout: expected }
    expect read_file("twill") == twill
  })
}

test "a loom that's one shaft or one pedal short is reported, and the design is kept"
    with scenarios {
  with_tool(() => {
    expect run_command("twill --shafts 4 --pedals 4").exit_code == 0

    few_shafts = run_command("twill --shafts 3 --pedals 4")
    expect few_shafts.stdout.starts_with("DOES NOT FIT THE LOOM\n")
    expect few_shafts.stdout.contains("shafts: uses 4, and the loom has 3 (1 too few)\n")
    expect few_shafts.stdout.contains("pedals: uses 4, and the loom has 4\n")

    few_pedals = run_command("twill --shafts 4 --pedals 3")
    expect few_pedals.stdout.starts_with("DOES NOT FIT THE LOOM\n")
    expect few_pedals.stdout.contains("pedals: uses 4, and the loom has 3 (1 too few)\n")

    for ran in [few_shafts, few_pedals] {
      expect ran.exit_code == 1
      expect ran.stderr
        == "loom: twill doesn't fit this loom: the setup found needs 4 shafts and 4 pedals\n"
      expect weaver.read_sheets(ran.stdout).follow() == ["##..", ".##.", "..##", "#..#"]
    }

    expect read_file("twill") == twill
  })
}

test "the loom has to be described" with scenarios {
  with_tool(() => {
    ran = run_command(each("twill --shafts 4", "twill --pedals 4", "twill --shafts 0 --pedals 4"))
    expect ran.exit_code == 2 and ran.stdout == ""
  })
}

test "effort is a number from 1 up, and doesn't change a settled answer" with scenarios {
  with_tool(() => {
    ran = on_small_loom("twill --effort {each("0", "1.5", "99999999999")}")
    expect ran.exit_code == 2 and ran.stdout == ""
    expect run_command("twill --shafts 4 --pedals 3 --effort 10")
      == run_command("twill --shafts 4 --pedals 3")
  })
}

// Each thread copies one of six bits of its row, so that threads and rows are often alike.
type Bit = Int where 0 <= it < 6
type Threads = List<Bit> where it.size > 0
type Rows = List<u8> where it.size > 0

test "a weaver who follows the sheets gets the design" (
  threads: Threads,
  rows: Rows,
  is_sinking: Bool,
) with scenarios {
  picture = picture_of(rows.map(row => threads.map(bit => (row >> bit) & 1 == 1)))
  with_tool(() => {
    ran = on_small_loom(
      "-{shed_option(is_sinking)}",
      input: "motif m\n{picture.join("\n")}\nweave m",
    )
    printed = weaver.read_sheets(ran.stdout)
    expect printed.pedals_lower == is_sinking
    fits = printed.threading.all(shaft => shaft <= 4) and printed.ties.all((pedal, _) => pedal <= 6)
    expect ran.exit_code == if fits { 0 } else { 1 }
    expect ran.stdout.starts_with("FITS") == fits
    expect printed.follow() == picture
    expect printed.picture == picture
    printed.check_pedal_order()
    for a in 0..threads.size {
      for b in 0..a {
        expect (printed.threading[a] == printed.threading[b])
          == picture.all(row => row[a] == row[b])
      }
    }
  })
}

test "a reader that goes away ends the tool with 141" with scenarios {
  with_tool(() => {
    process = start_command("twill --shafts 4 --pedals 6")
    process.close_output()
    expect process.wait_for_exit(1m) == 141
  })
}

test "with --sinking, the ties sheet lists the shafts that each pedal lowers" with scenarios {
  expected = """
    FITS THE LOOM
      cloth:  8 threads by 4 rows
      shafts: uses 4, and the loom has 4
      pedals: uses 4, and the loom has 4

    THREADING
    The shaft for each thread. Seated at the loom, start from your right hand.
      threads 1-8:  1  2  3  4  1  2  3  4

    HEDDLES
      shaft 1 carries 2 threads
      shaft 2 carries 2 threads
      shaft 3 carries 2 threads
      shaft 4 carries 2 threads

    PEDAL TIES
      pedal 1 lowers shafts 3 4
      pedal 2 lowers shafts 1 4
      pedal 3 lowers shafts 1 2
      pedal 4 lowers shafts 2 3

    PEDAL ORDER
    The pedals for each row.
      rows 1-4:  1  2  3  4

    CLOTH
    Rebuilt from the sheets above. # is a thread over the row, and . is one under.
    Thread 1 is at the left. Row 1 is woven first, so you'll see it grow upside down.
      1  ##..##..
      2  .##..##.
      3  ..##..##
      4  #..##..#

    """
  with_tool(() => {
    expect run_motif("##.. .##. ..## #..#", "--shafts 4 --pedals 4 --sinking", ", repeat 2 across")
      == CommandResult { stdout: expected }
  })
}

test "a pedal may lower a single shaft" with scenarios {
  with_tool(() => {
    options = "--shafts 4 --pedals 6 --sinking"
    ran = run_motif("###. .### #.## ##.#", options, ", mirror across sharing edge")
    expect ran.exit_code == 0
    expect verdict(ran)[2..]
      == ["  shafts: uses 4, and the loom has 4", "  pedals: uses 4, and the loom has 6"]
    expect_pedals(
      ran,
      ["shaft 4", "shaft 1", "shaft 2", "shaft 3"],
      ["rows 1-4:  1  2  3  4"],
      "###.### .#####. #.###.# ##.#.##",
      "lowers",
    )
  })
}

test "with --sinking, a design that doesn't fit gets the same verdict" with scenarios {
  with_tool(() => {
    rows = "##... .##.. ..##. ...## #...#"
    ran = run_motif(rows, "--shafts 4 --pedals 6 --sinking")
    expect ran.exit_code == 1 and ran.stderr.contains("needs 5 shafts and 5 pedals")
    expect verdict(ran)[2..] == [
      "  shafts: uses 5, and the loom has 4 (1 too few)",
      "  pedals: uses 5, and the loom has 6",
      "No setup has fewer shafts, since each holds threads that rise in a different way.",
      "The design is unchanged. The sheets below are for a larger loom.",
    ]
    expect_pedals(
      ran,
      ["shafts 3 4 5", "shafts 1 4 5", "shafts 1 2 5", "shafts 1 2 3", "shafts 2 3 4"],
      ["rows 1-5:  1  2  3  4  5"],
      rows,
      "lowers",
    )
  })
}

test "a thread that's always under is lowered by every pedal, and one that's over by none"
    with scenarios {
  with_tool(() => {
    rows = "##.#. #.#.. ##.#. #.#.."
    ran = run_motif(rows, "--shafts 4 --pedals 4 --sinking")
    expect ran.exit_code == 0
    expect verdict(ran)[3..] == [
      "  pedals: uses 2, and the loom has 4",
      "Warning: threads 1, 5 stay on one face, and aren't woven in.",
    ]
    expect_pedals(ran, ["shafts 3 4", "shafts 2 4"], ["rows 1-4:  1  2  1  2"], rows, "lowers")
  })
}

test "a shaft without threads is lowered by no pedal" with scenarios {
  with_tool(() => {
    options = "--shafts 6 --pedals 4 --sinking"
    ran = run_on_warp("#. .#", "1 2 5 6 x 2\n", options, ", repeat 4 across")
    expect ran.exit_code == 0
    expect verdict(ran)[2..] == [
      "  shafts: uses 4, and the loom has 6",
      "  pedals: uses 2, and the loom has 4",
      "  moves:  0 threads",
    ]
    expect_pedals(
      ran,
      ["shafts 2 6", "shafts 1 5"],
      ["rows 1-2:  1  2"],
      "#.#.#.#. .#.#.#.#",
      "lowers",
    )
  })
}

test "with --sinking, moves are counted from the same hand" with scenarios {
  with_tool(() => {
    rows = "#..#..#. .#..#..# ..#..#.."
    ran = run_on_warp(rows, "2 1 3 2 1 3 2 2\n", "--shafts 4 --pedals 4 --sinking")
    expect ran.exit_code == 0 and verdict(ran)[4..] == ["  moves:  1 thread"]
    expect ran.stdout.contains("your right hand.\n  thread 8 goes from shaft 2 to shaft 1\n\n")
    expect ran.stdout.contains("your right hand.\n  threads 1-8:  2  1  3  2  1  3  2  1\n")
    expect_pedals(
      ran,
      ["shafts 1 3", "shafts 2 3", "shafts 1 2"],
      ["rows 1-3:  1  2  3"],
      rows,
      "lowers",
    )
  })
}

test "an answer from --sinking is a threading for either kind of loom" with scenarios {
  with_tool(() => {
    options = "--shafts 4 --pedals 4"
    earlier =
      run_motif("##.. .##. ..## #..#", "{options} --sinking", ", mirror across sharing edge")
    for (option, verb, ties) in [
      (" --sinking", "lowers", ["shafts 2 4", "shafts 1 3"]),
      ("", "raises", ["shafts 1 3", "shafts 2 4"]),
    ] {
      ran = run_on_warp("#.#.#.# .#.#.#.", earlier.stdout, options + option)
      expect ran.exit_code == 0 and verdict(ran)[4..] == ["  moves:  0 threads"]
      expect ran.stdout.contains("your right hand.\n  threads 1-7:  1  2  3  4  3  2  1\n")
      expect_pedals(ran, ties, ["rows 1-2:  1  2"], "#.#.#.# .#.#.#.", verb)
    }
  })
}

test "face down, a pedal lowers the threads that are over on the face" with scenarios {
  with_tool(() => {
    rows = "#.... .#.#. ..#.#"
    ran = run_on_warp(rows, "3 2 3 2 1\n", "--shafts 3 --pedals 4 --sinking")
    expect ran.exit_code == 0
    expect verdict(ran)[4..]
      == ["  face:   down, since face up moves 1 thread", "  moves:  0 threads"]
    expect ran.stdout.contains("your left hand.\n  threads 1-5:  1  2  3  2  3\n")
    expect_pedals(ran, ["shaft 1", "shaft 2", "shaft 3"], ["rows 1-3:  1  2  3"], rows, "lowers")
  })
}

test "with --sinking, face down may save moves and take a pair of pedals" with scenarios {
  expected = """
    FITS THE LOOM
      cloth:  8 threads by 6 rows
      shafts: uses 4, and the loom has 4
      pedals: uses 4, and the loom has 4
      face:   down, since face up moves 3 threads
      moves:  1 thread

    MOVES
    Move just these threads. Seated at the loom, count from your left hand.
      thread 4 goes from shaft 1 to shaft 4

    THREADING
    The shaft for each thread. Seated at the loom, start from your left hand.
      threads 1-8:  1  2  3  4  4  4  3  4

    HEDDLES
      shaft 1 carries 1 thread
      shaft 2 carries 1 thread
      shaft 3 carries 2 threads
      shaft 4 carries 4 threads

    PEDAL TIES
      pedal 1 lowers shafts 1 2
      pedal 2 lowers shaft 1
      pedal 3 lowers shaft 4
      pedal 4 lowers shafts 2 3

    PEDAL ORDER
    The pedals for each row. Press two that are joined by + together.
      rows 1-6:    1    2    3    4    4  1+3

    CLOTH
    Rebuilt from the sheets above. # is a thread over the row, and . is one under.
    Thread 1 is at the left. This is the face, which is underneath as you weave.
      1  ##......
      2  #.......
      3  ...###.#
      4  .##...#.
      5  .##...#.
      6  ##.###.#

    """
  with_tool(() => {
    rows = "##...... #....... ...###.# .##...#. .##...#. ##.###.#"
    ran = run_on_warp(rows, "4 3 4 4 1 3 2 1\n", "--shafts 4 --pedals 4 --sinking")
    expect ran == CommandResult { stdout: expected }
  })
}

test "with --sinking, a design of nothing but # takes no pedal" with scenarios {
  expected = """
    FITS THE LOOM
      cloth:  3 threads by 2 rows
      shafts: uses 1, and the loom has 2
      pedals: uses 0, and the loom has 2
    Warning: threads 1-3 stay on one face, and aren't woven in.
    Warning: rows 1-2 stay on one face, and aren't woven in.

    THREADING
    The shaft for each thread. Seated at the loom, start from your right hand.
      threads 1-3:  1  1  1

    HEDDLES
      shaft 1 carries 3 threads

    PEDAL TIES
      none, since no thread is ever lowered

    PEDAL ORDER
    The pedals for each row. At a -, press none.
      rows 1-2:  -  -

    CLOTH
    Rebuilt from the sheets above. # is a thread over the row, and . is one under.
    Thread 1 is at the left. Row 1 is woven first, so you'll see it grow upside down.
      1  ###
      2  ###

    """
  with_tool(() => {
    expect run_motif("### ###", "--shafts 2 --pedals 2 --sinking")
      == CommandResult { stdout: expected }
  })
}

// Listing the other shafts beside each pedal would be wrong here, since a pair lowers both lists.
test "pairs of pedals are found for the shafts that go down, on either face" with scenarios {
  with_tool(() => {
    for (rows, face_lines) in [
      ("##.# #... .#.. ..#.", List<Str>()),
      ("..#. .### #.## ##.#", ["  face:   down, since face up uses 4 pedals"]),
    ] {
      ran = run_motif(rows, "--shafts 4 --pedals 3 --sinking")
      expect ran.exit_code == 0 and verdict(ran)[4..] == face_lines
      expect_pedals(
        ran,
        ["shaft 3", "shafts 2 4", "shafts 1 4"],
        ["rows 1-4:    1  1+2  1+3  2+3"],
        rows,
        "lowers",
      )
    }
  })
}

test "--sinking is listed by --help, and takes no value" with scenarios {
  with_tool(() => {
    expect run_command("--help").stdout.contains("\n  --sinking  ")
    expect on_small_loom("--sinking twill").stdout.contains("pedal 1 lowers shafts 3 4\n")
    ran = on_small_loom("twill {each("--sinking yes", "--sinking=yes", "--sinking=true")}")
    expect ran.exit_code == 2 and ran.stdout == ""
  })
}

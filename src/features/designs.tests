// Designs with motifs, steps and names, and those that are refused.
import server/scenarios { CommandResult, run_command, write_file }
import ../helpers { picture_of }
import ../main { on_small_loom, refused, run_motif, with_tool }
import ../model
import ../weaver

type Side = Int where 1 <= it <= 3
type Steps = List<model.Step> where it.size <= 4
data Motif { threads: Side, rows: Side, bits: u16 }

fn Motif.picture(self) -> model.Picture {
  picture_of(List.filled_by(@rows, row => {
    List.filled_by(@threads, thread => (@bits >> (row * 3 + thread)) & 1 == 1)
  }))
}

test "any recipe is woven as a plain model of the language has it" (
  first: Motif,
  other: Motif,
  steps: Steps,
) with scenarios {
  var recipe = "first", expected: model.Picture? = first.picture()
  for step in steps {
    recipe.add(", {step.written()}")
    if expected is some(rows) { expected = step.taken(rows, other.picture()) }
  }

  motifs = ["motif first"] + first.picture() + ["motif other"] + other.picture()
  with_tool(() => {
    ran = on_small_loom("-", input: "{motifs.join("\n")}\nweave {recipe}")
    if expected is some(picture) {
      printed = weaver.read_sheets(ran.stdout)
      expect printed.follow() == picture and printed.picture == picture
    } else {
      expect ran.exit_code == 2 and ran.stdout == ""
    }
  })
}

test "a border goes around a mirrored motif" with scenarios {
  expected = """
    FITS THE LOOM
      cloth:  9 threads by 7 rows
      shafts: uses 4, and the loom has 8
      pedals: uses 4, and the loom has 8

    THREADING
    The shaft for each thread. Seated at the loom, start from your right hand.
      threads 1-9:  1  2  1  3  4  3  1  2  1

    HEDDLES
      shaft 1 carries 4 threads
      shaft 2 carries 2 threads
      shaft 3 carries 2 threads
      shaft 4 carries 1 thread

    PEDAL TIES
      pedal 1 raises shafts 1 4
      pedal 2 raises shafts 2 3
      pedal 3 raises shafts 1 3
      pedal 4 raises shafts 2 3 4

    PEDAL ORDER
    The pedals for each row.
      rows 1-7:  1  2  3  4  1  2  1

    CLOTH
    Rebuilt from the sheets above. # is a thread over the row, and . is one under.
    Thread 1 is at the left. Row 1 is woven first, so you'll see it grow upside down.
      1  #.#.#.#.#
      2  .#.#.#.#.
      3  #.##.##.#
      4  .#.###.#.
      5  #.#.#.#.#
      6  .#.#.#.#.
      7  #.#.#.#.#

    """
  source = "motif peak\n##.\n.##\n#.#\nmotif plain\n#.\n.#\n"
    + "weave peak, mirror across sharing edge, border plain around\n"
  with_tool(() => {
    expect run_command("- --shafts 8 --pedals 8", input: source)
      == CommandResult { stdout: expected }
  })
}

test "named shapes are flipped and joined, however their names and rows are typed" with scenarios {
  source = """
    // Steps, facing both ways
    motif k'an
      # # .

      . # #
      . . #
    pair = K’AN, flip across, beside k'an
    under = pair, flip down
    weave pair, above under

    """
  expected = """
    FITS THE LOOM
      cloth:  6 threads by 6 rows
      shafts: uses 3, and the loom has 4
      pedals: uses 3, and the loom has 4

    THREADING
    The shaft for each thread. Seated at the loom, start from your right hand.
      threads 1-6:  1  2  3  3  2  1

    HEDDLES
      shaft 1 carries 2 threads
      shaft 2 carries 2 threads
      shaft 3 carries 2 threads

    PEDAL TIES
      pedal 1 raises shafts 2 3
      pedal 2 raises shafts 1 2
      pedal 3 raises shaft 1

    PEDAL ORDER
    The pedals for each row.
      rows 1-6:  1  2  3  3  2  1

    CLOTH
    Rebuilt from the sheets above. # is a thread over the row, and . is one under.
    Thread 1 is at the left. Row 1 is woven first, so you'll see it grow upside down.
      1  .####.
      2  ##..##
      3  #....#
      4  #....#
      5  ##..##
      6  .####.

    """
  with_tool(() => {
    expect run_command("- --shafts 4 --pedals 4", input: source)
      == CommandResult { stdout: expected }
  })
}

test "an edge that copies share counts once toward --max-crossings" with scenarios {
  expected = """
    FITS THE LOOM
      cloth:  3 threads by 10 rows
      shafts: uses 3, and the loom has 3
      pedals: uses 3, and the loom has 3

    THREADING
    The shaft for each thread. Seated at the loom, start from your right hand.
      threads 1-3:  1  2  3

    HEDDLES
      shaft 1 carries 1 thread
      shaft 2 carries 1 thread
      shaft 3 carries 1 thread

    PEDAL TIES
      pedal 1 raises shaft 1
      pedal 2 raises shaft 2
      pedal 3 raises shaft 3

    PEDAL ORDER
    The pedals for each row.
      rows  1-10:  1  2  3  1  2  3  1  2  3  1

    CLOTH
    Rebuilt from the sheets above. # is a thread over the row, and . is one under.
    Thread 1 is at the left. Row 1 is woven first, so you'll see it grow upside down.
       1  #..
       2  .#.
       3  ..#
       4  #..
       5  .#.
       6  ..#
       7  #..
       8  .#.
       9  ..#
      10  #..

    """
  with_tool(() => {
    (rows, steps) = ("#.. .#. ..# #..", ", repeat 3 down sharing edge")
    expect run_motif(rows, "--shafts 3 --pedals 3 --max-crossings 30", steps)
      == CommandResult { stdout: expected }

    over = run_motif(rows, "--shafts 3 --pedals 3 --max-crossings 29", steps)
    expect over.exit_code == 2 and over.stdout == "" and over.stderr.contains("29 crossings")
  })
}

test "copies whose edges differ are refused, on the line that repeats them" with scenarios {
  with_tool(() => {
    source = "motif a\n#.#\n##.\n\nweave a, repeat 2 across sharing edge\n"
    ran = run_command("- --shafts 4 --pedals 4", input: source)
    expect ran.exit_code == 2 and ran.stdout == "" and ran.stderr.starts_with("loom: -, line 5: ")
  })
}

test "a design that can't be read is refused" with scenarios {
  with_tool(() => {
    write_file("typo", "motif a\n#.\nweave b")
    write_file("empty", "")
    write_file("latin", [u8(0xe1), 'a'])
    expect on_small_loom("typo") == refused("typo, line 3: nothing above this line is named `b`")
    expect on_small_loom("empty") == refused("empty: there's no `weave` line to say what to weave")
    expect on_small_loom("latin") == refused("latin: save the design as UTF-8 text")
    expect on_small_loom("x") == refused("\"x\": no such file or folder")
  })
}

test "a huge design is taken for a slip, unless the weaver says otherwise" with scenarios {
  with_tool(() => {
    write_file("slip", "motif a\n#.\nweave a, repeat 9000000000000 down")
    write_file("small", "motif a\n#.\nweave a, repeat 3 down")
    expect on_small_loom("slip").stderr.contains("more than 25,000,000 crossings")
    expect on_small_loom("small --max-crossings 5").exit_code == 2
    expect on_small_loom("small --max-crossings 6").exit_code == 0
  })
}

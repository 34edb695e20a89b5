// These tests run the real main on a simulated machine. Each feature has its own file in features/,
// which shares the helpers below. The tests here are of a whole answer and of the command line.
import random
import server/scenarios { CommandResult, read_file, run_command, start_command, write_file }
import ./helpers { picture_of }
import ./weaver

const twill = "motif twill\n##..\n.##.\n..##\n#..#\nweave twill\n"

// Runs a scene on a machine that has the tool, and the design above in the file "twill".
pub fn with_tool(scene: fn()) {
  scenarios.run(main, autostart: false, files: [("twill", twill)], scene)
}

pub fn on_small_loom(arguments: Str, input: Str = "") -> CommandResult {
  run_command("{arguments} --shafts 4 --pedals 6", input: input)
}

// Runs a design of one motif, whose rows are separated by spaces, as in "#. .#".
pub fn run_motif(rows: Str, options: Str, steps: Str = "") -> CommandResult {
  run_command("- {options}", input: "motif a\n{rows.replace(" ", "\n")}\nweave a{steps}")
}

// Runs a motif on a loom that's threaded as this text says.
pub fn run_on_warp(rows: Str, on_loom: Str, options: Str, steps: Str = "") -> CommandResult {
  write_file("warp", on_loom)
  run_motif(rows, "{options} --threading warp", steps)
}

pub fn shed_option(is_sinking: Bool) -> Str {
  if is_sinking { " --sinking" } else { "" }
}

// Up to eight rows, on up to five kinds of thread.
pub fn random_picture(edit rng: random.Rng, thread_count: Size) -> List<Text> {
  bits = List.filled_by(thread_count, _ => rng.below(5))
  rows = List.filled_by(Size(1 + rng.below(8)), _ => rng.below(32))
  picture_of(rows.map(row => bits.map(bit => (row >> bit) & 1 == 1)))
}

// The lines above the sheets.
pub fn verdict(ran: CommandResult) -> List<Str> { ran.stdout.cut_text("\n\n").0.lines() }

pub fn refused(message: Str) -> CommandResult {
  CommandResult { exit_code: 2, stderr: "loom: {message}\n" }
}

// Checks the ties and the pedal order, as printed, and that a weaver gets the picture from them.
pub fn expect_pedals(
  ran: CommandResult,
  ties: [Str],
  order: [Str],
  picture: Str,
  verb: Str = "raises",
) {
  printed_ties = ran.stdout.lines().filter(line => line.starts_with("  pedal "))
  expect printed_ties.map(line => line.cut_text("{verb} ").1 else "") == ties
  expect ran.stdout.lines().filter(line => line.starts_with("  rows ")).map(line => line.trim())
    == order

  printed = weaver.read_sheets(ran.stdout)
  expect printed.follow().join(" ") == picture and printed.picture.join(" ") == picture
}

test "the sheets for a twill" with scenarios {
  expected = """
    FITS THE LOOM
      cloth:  4 threads by 4 rows
      shafts: uses 4, and the loom has 4
      pedals: uses 4, and the loom has 6

    THREADING
    The shaft for each thread. Seated at the loom, start from your right hand.
      threads 1-4:  1  2  3  4

    HEDDLES
      shaft 1 carries 1 thread
      shaft 2 carries 1 thread
      shaft 3 carries 1 thread
      shaft 4 carries 1 thread

    PEDAL TIES
      pedal 1 raises shafts 1 2
      pedal 2 raises shafts 2 3
      pedal 3 raises shafts 3 4
      pedal 4 raises shafts 1 4

    PEDAL ORDER
    The pedals for each row.
      rows 1-4:  1  2  3  4

    CLOTH
    Rebuilt from the sheets above. # is a thread over the row, and . is one under.
    Thread 1 is at the left. Row 1 is woven first, so you'll see it grow upside down.
      1  ##..
      2  .##.
      3  ..##
      4  #..#

    """
  with_tool(() => {
    expect on_small_loom("twill") == CommandResult { stdout: expected }
    expect on_small_loom("-", input: twill) == CommandResult { stdout: expected }
    expect read_file("twill") == twill
  })
}

test "a loom that's one shaft or one pedal short is reported, and the design is kept"
    with scenarios {
  with_tool(() => {
    expect run_command("twill --shafts 4 --pedals 4").exit_code == 0

    few_shafts = run_command("twill --shafts 3 --pedals 4")
    expect few_shafts.stdout.starts_with("DOES NOT FIT THE LOOM\n")
    expect few_shafts.stdout.contains("shafts: uses 4, and the loom has 3 (1 too few)\n")
    expect few_shafts.stdout.contains("pedals: uses 4, and the loom has 4\n")

    few_pedals = run_command("twill --shafts 4 --pedals 3")
    expect few_pedals.stdout.starts_with("DOES NOT FIT THE LOOM\n")
    expect few_pedals.stdout.contains("pedals: uses 4, and the loom has 3 (1 too few)\n")

    for ran in [few_shafts, few_pedals] {
      expect ran.exit_code == 1
      expect ran.stderr
        == "loom: twill doesn't fit this loom: the setup found needs 4 shafts and 4 pedals\n"
      expect weaver.read_sheets(ran.stdout).follow() == ["##..", ".##.", "..##", "#..#"]
    }

    expect read_file("twill") == twill
  })
}

// Each thread copies one of six bits of its row, so that threads and rows are often alike.
type Bit = Int where 0 <= it < 6
type Threads = List<Bit> where it.size > 0
type Rows = List<u8> where it.size > 0

test "a weaver who follows the sheets gets the design" (
  threads: Threads,
  rows: Rows,
  is_sinking: Bool,
) with scenarios {
  picture = picture_of(rows.map(row => threads.map(bit => (row >> bit) & 1 == 1)))
  with_tool(() => {
    ran = on_small_loom(
      "-{shed_option(is_sinking)}",
      input: "motif m\n{picture.join("\n")}\nweave m",
    )
    printed = weaver.read_sheets(ran.stdout)
    expect printed.pedals_lower == is_sinking
    fits = printed.threading.all(shaft => shaft <= 4) and printed.ties.all((pedal, _) => pedal <= 6)
    expect ran.exit_code == if fits { 0 } else { 1 }
    expect ran.stdout.starts_with("FITS") == fits
    expect printed.follow() == picture
    expect printed.picture == picture
    printed.check_pedal_order()
    for a in 0..threads.size {
      for b in 0..a {
        expect (printed.threading[a] == printed.threading[b])
          == picture.all(row => row[a] == row[b])
      }
    }
  })
}

test "the loom has to be described" with scenarios {
  with_tool(() => {
    ran = run_command(each("twill --shafts 4", "twill --pedals 4", "twill --shafts 0 --pedals 4"))
    expect ran.exit_code == 2 and ran.stdout == ""
  })
}

test "effort is a number from 1 up, and doesn't change a settled answer" with scenarios {
  with_tool(() => {
    ran = on_small_loom("twill --effort {each("0", "1.5", "99999999999")}")
    expect ran.exit_code == 2 and ran.stdout == ""
    expect run_command("twill --shafts 4 --pedals 3 --effort 10")
      == run_command("twill --shafts 4 --pedals 3")
  })
}

test "a reader that goes away ends the tool with 141" with scenarios {
  with_tool(() => {
    process = start_command("twill --shafts 4 --pedals 6")
    process.close_output()
    expect process.wait_for_exit(1m) == 141
  })
}

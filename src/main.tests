// These tests run the real main on a simulated machine.
import server/scenarios { CommandResult, read_file, run_command, start_command, write_file }
import ./weaver

const twill = "motif twill\n##..\n.##.\n..##\n#..#\nweave twill\n"

fn with_tool(scene: fn()) {
  scenarios.run(main, autostart: false, files: [("twill", twill)], scene)
}

test "the sheets for a twill" with scenarios {
  expected = """
    THREADING
    The shaft for each thread. Seated at the loom, start from your right hand.
      threads 1-4:  1  2  3  4

    HEDDLES
      shaft 1 carries 1 thread
      shaft 2 carries 1 thread
      shaft 3 carries 1 thread
      shaft 4 carries 1 thread

    PEDAL TIES
      pedal 1 raises shafts 1 2
      pedal 2 raises shafts 2 3
      pedal 3 raises shafts 3 4
      pedal 4 raises shafts 1 4

    PEDAL ORDER
    The pedals for each row.
      rows 1-4:  1  2  3  4

    CLOTH
    Rebuilt from the sheets above. # is a thread over the row, and . is one under.
    Thread 1 is at the left. Row 1 is woven first, so you'll see it grow upside down.
      1  ##..
      2  .##.
      3  ..##
      4  #..#

    """
  with_tool(() => {
    expect run_command("twill") == CommandResult { stdout: expected }
    expect run_command("-", input: twill) == CommandResult { stdout: expected }
    expect read_file("twill") == twill
  })
}

// Each thread copies one of six bits of its row, so that threads and rows are often alike.
type Bit = Int where 0 <= it < 6
type Threads = List<Bit> where it.size > 0
type Rows = List<u8> where it.size > 0

test "a weaver who follows the sheets gets the design" (threads: Threads, rows: Rows)
    with scenarios {
  picture: List<Text> =
    rows.map(row => threads.map(bit => if (row >> bit) & 1 == 1 { "#" } else { "." }).join(""))
  with_tool(() => {
    ran = run_command("-", input: "motif m\n{picture.join("\n")}\nweave m")
    printed = weaver.read_sheets(ran.stdout)
    expect ran.exit_code == 0
    expect printed.follow() == picture
    expect printed.picture == picture
    for a in 0..threads.size {
      for b in 0..a {
        expect (printed.threading[a] == printed.threading[b])
          == picture.all(row => row[a] == row[b])
      }
    }
  })
}

fn refused(message: Str) -> CommandResult {
  CommandResult { exit_code: 2, stderr: "loom: {message}\n" }
}

test "a design that can't be read is refused" with scenarios {
  with_tool(() => {
    write_file("typo", "motif a\n#.\nweave b")
    write_file("empty", "")
    write_file("latin", [u8(0xe1), 'a'])
    expect run_command("typo") == refused("typo, line 3: nothing above this line is named `b`")
    expect run_command("empty") == refused("empty: there's no `weave` line to say what to weave")
    expect run_command("latin") == refused("latin: save the design as UTF-8 text")
    expect run_command("x") == refused("\"x\": no such file or folder")
  })
}

test "a reader that goes away ends the tool with 141" with scenarios {
  with_tool(() => {
    process = start_command("twill")
    process.close_output()
    expect process.wait_for_exit(1m) == 141
  })
}

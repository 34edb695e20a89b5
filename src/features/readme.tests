// What README.md says about the designs in examples/.
import server/scenarios { read_file, run_command, write_file }
import ../main { verdict, with_tool }
import ../weaver

const readme: [u8] = embed "../../README.md"
const points: [u8] = embed "../../examples/points.txt"
const diamonds: [u8] = embed "../../examples/diamonds.txt"
const birds: [u8] = embed "../../examples/birds.txt"
const plain: [u8] = embed "../../examples/plain.txt"

// Whether README.md has this text as an indented block.
fn is_shown(text: Str) -> Bool {
  block = text.lines().map(line => if line.is_empty() { "" } else { "    {line}" }).join("\n")
  readme.contains("\n\n{block}\n\n")
}

test "the first design, its command and its answer are as README.md shows them" with scenarios {
  with_tool(() => {
    arguments = "examples/points.txt --shafts 4 --pedals 4"
    write_file("examples/points.txt", points)
    ran = run_command(arguments)
    expect ran.exit_code == 0 and is_shown(ran.stdout)
    expect is_shown(points.utf8_lossy()) and is_shown("stet build -o loom\n./loom {arguments}")
  })
}

test "the examples fit the looms that README.md says they do" with scenarios {
  with_tool(() => {
    expect run_command("- --shafts 4 --pedals 4", input: diamonds).exit_code == 0
    expect run_command("- --shafts 8 --pedals 8", input: birds).exit_code == 1
    expect run_command("- --shafts 13 --pedals 9", input: birds).exit_code == 0
  })
}

test "the diamonds' pedals lower the shafts that README.md shows" with scenarios {
  with_tool(() => {
    ran = run_command("- --shafts 4 --pedals 4 --sinking", input: diamonds)
    printed = weaver.read_sheets(ran.stdout)
    expect ran.exit_code == 0 and printed.pedals_lower and printed.follow() == printed.picture
    expect printed.ties.values() == [[2], [4], [1], [3]]
  })
}

test "plain cloth is woven on the diamonds' warp with no moves, as README.md says" with scenarios {
  with_tool(() => {
    options = "- --shafts 4 --pedals 4"
    first = run_command(options, input: diamonds).stdout
    write_file("diamonds.sheets", first)
    ran = run_command("{options} --threading diamonds.sheets", input: plain)
    expect verdict(ran) == [
      "FITS THE LOOM",
      "  cloth:  43 threads by 8 rows",
      "  shafts: uses 4, and the loom has 4",
      "  pedals: uses 2, and the loom has 4",
      "  moves:  0 threads",
    ]

    bare = weaver.read_sheets(run_command(options, input: plain).stdout)
    expect weaver.read_sheets(ran.stdout).warp() == weaver.read_sheets(first).warp()
    expect weaver.read_sheets(ran.stdout).follow() == bare.picture
    expect read_file("diamonds.sheets") == first
  })
}

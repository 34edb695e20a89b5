// --threading: an earlier answer is read as the threading, unless it is in doubt.
import random
import server/scenarios { run_command, write_file }
import ../main {
  expect_pedals, random_picture, refused, run_motif, run_on_warp, shed_option, verdict, with_tool,
}
import ../weaver

const diamonds: [u8] = embed "../../examples/diamonds.txt"

test "an earlier face-down answer is read from the left hand" with scenarios {
  with_tool(() => {
    earlier = run_motif("##.### #...#. .#...# ..#...", "--shafts 4 --pedals 3").stdout
    expect earlier.contains("your left hand.\n  threads 1-6:  1  2  3  4  1  2\n")

    rows = "##..## #..##. ..##.. .##..#"
    ran = run_on_warp(rows, earlier, "--shafts 4 --pedals 4")
    expect ran.exit_code == 0
    expect verdict(ran)[3..] == ["  pedals: uses 4, and the loom has 4", "  moves:  0 threads"]
    expect ran.stdout.contains("your right hand.\n  threads 1-6:  2  1  4  3  2  1\n")
    expect_pedals(
      ran,
      ["shafts 1 2", "shafts 2 3", "shafts 3 4", "shafts 1 4"],
      ["rows 1-4:  1  2  3  4"],
      rows,
    )
  })
}

test "a sheet alone is accepted with its line break, and numbers need none" with scenarios {
  with_tool(() => {
    options = "--shafts 4 --pedals 4"
    instructions = "The shaft for each thread. Seated at the loom, start from your left hand."
    sheet = "THREADING\n{instructions}\n  threads 1-6:  2  1  4  3  2  1\n"
    from_sheet = run_on_warp("##..#. .##..# ..##.# #..##.", sheet, options)
    expect from_sheet.stdout.contains("your right hand.\n  threads 1-6:  1  2  3  4  1  3\n")
    expect weaver.read_sheets(from_sheet.stdout).moves
      == [weaver.Move { thread: 6, from: 2, to: 3 }]

    from_numbers = run_on_warp("##..## .##..# ..##.. #..##.", "4 3 2 1 4 3", options)
    expect verdict(from_numbers)[4..] == ["  moves:  0 threads"]
    expect from_numbers.stdout.contains("your right hand.\n  threads 1-6:  4  3  2  1  4  3\n")
  })
}

test "an answer that didn't fit is refused, even for a loom that it would fit" with scenarios {
  with_tool(() => {
    rows = "##.. .##. ..## #..#"
    unfit = run_motif(rows, "--shafts 4 --pedals 2").stdout
    advice = "this answer didn't fit its loom. Give the last answer that you really threaded"
    expect run_on_warp("##.. ..##", unfit, "--shafts 4 --pedals 2")
      == refused("warp, line 1: {advice}")
    expect run_on_warp(rows, "// the twill\n{unfit}", "--shafts 4 --pedals 4 --sinking")
      == refused("warp, line 2: {advice}")
  })
}

test "numbers above or below an answer are refused, but comments and notes aren't" with scenarios {
  with_tool(() => {
    rows = "##..## .##..# ..##.. #..##."
    options = "--shafts 4 --pedals 4"
    earlier = run_motif(rows, options).stdout
    advice = "this file has both a threading in numbers and a THREADING sheet. Keep just one"
    expect run_on_warp(rows, "{earlier}1 2 x 3\n", options) == refused("warp, line 33: {advice}")
    expect run_on_warp(rows, "// rethreaded\n1 2 1 2 1 2\n\n{earlier}", options)
      == refused("warp, line 2: {advice}")

    next = "##..#. .##..# ..##.# #..##."
    noted = "Warp 2, threaded on 3 May\n// 1 2 x 3\n{earlier}12 napkins woven\n"
    ran = run_on_warp(next, noted, options)
    expect weaver.read_sheets(ran.stdout).moves == [weaver.Move { thread: 6, from: 2, to: 3 }]
    expect ran == run_on_warp(next, earlier, options)
  })
}

test "the diamonds' answer is refused once a rethreading is noted below it" with scenarios {
  with_tool(() => {
    options = "- --shafts 4 --pedals 4"
    earlier = run_command(options, input: diamonds).stdout
    write_file("warp", "{earlier}1 2 x 21\n1\n")
    ran = run_command("{options} --threading warp", input: diamonds)
    expect ran.exit_code == 2 and ran.stdout == ""
    expect ran.stderr.starts_with("loom: warp, line {earlier.lines().size + 1}: ")

    write_file("warp", "1 2 x 21\n1\n")
    expect verdict(run_command("{options} --threading warp", input: diamonds))
      .has("  moves:  19 threads")
  })
}

test "an answer that's cut short in its last shaft is refused" with scenarios {
  with_tool(() => {
    diagonal = List.filled_by(12, at => "{".".repeat(at)}#{".".repeat(11 - at)}").join(" ")
    options = "--shafts 12 --pedals 12"
    cut = run_motif(diagonal, options).stdout.cut_text("2\n\nHEDDLES").0
    expect cut.ends_with("\n  threads 11-12:  11  1")
    expect run_on_warp(diagonal, cut, options) == refused(
      "warp, line 9: the file ends with no line break, so this sheet may have been cut short"
    )
    expect verdict(run_on_warp(diagonal, "{cut}2\n", options)).has("  moves:  0 threads")
  })
}

// The weaver tries designs with too few shafts or pedals as well, and threads only those that fit.
test "the latest answer gets sheets only if it's what is on the loom" (seed: u32) with scenarios {
  var rng = random.new(seed)
  on_loom = List.filled_by(Size(1 + rng.below(24)), _ => 1 + rng.below(3))
  with_tool(() => {
    picture = random_picture(edit rng, on_loom.size).join(" ")
    loom = "--shafts {3 + rng.below(3)} --pedals {1 + rng.below(5)}{shed_option(rng.below(2) == 0)}"
    latest = run_on_warp(picture, on_loom.map(shaft => "{shaft}").join(" "), loom)

    next = random_picture(edit rng, on_loom.size)
    roomy = "--shafts 6 --pedals 8{shed_option(rng.below(2) == 0)}"
    ran = run_on_warp(next.join(" "), latest.stdout, roomy)
    if latest.exit_code == 0 {
      threaded = weaver.read_sheets(latest.stdout).make_moves(on_loom)
      printed = weaver.read_sheets(ran.stdout)
      expect printed.make_moves(threaded) == printed.warp() and printed.follow() == next
    } else {
      expect ran.exit_code == 2 and ran.stdout == ""
      expect ran.stderr.starts_with("loom: warp, line 1: ")
    }
  })
}

import random
import ./grid { Grid }
import ./setup
import ./sheets

// The shafts as a weaver numbers them, on a loom of eight.
fn read_warp(source: [u8], thread_count: Size) -> List<Int> {
  parse(source, 8, thread_count).map(shaft => shaft + 1)
}

test "shafts are separated by spaces or line breaks, and a line can stand for its copies" {
  expect read_warp("1 2\n3\t8", 4) == [1, 2, 3, 8]
  expect read_warp("7\n1 2 3 x 2\n4 x 1\n5 x 3", 11) == [7, 1, 2, 3, 1, 2, 3, 4, 5, 5, 5]
}

test "comments, blank lines, spaces and line ends are as in a design" {
  end = each("\n", "\r\n", "\r", "\u{2028}")
  source = "\u{feff}// 5 5{end} 1\u{a0}2 x 2 // x 3{end}{end}3{end}"
  expect read_warp(source, 5) == [1, 2, 1, 2, 3]
  expect read_warp("{source}9", 6) fails Mistake { line: 5, .. }
}

test "anything else is a mistake on its line" {
  line = each("0", "-1", "+1", "1.5", "1,2", "one", "#.", "99999999999999999999", "x", "x 2", "1 x")
  expect read_warp("1\n{line}\n1", 3) fails Mistake { line: 2, .. }
}

test "copies are counted once, from 1, at the end of a line" {
  line = each("1 x 0", "1 x -1", "1 x two", "1 x2", "1x 2", "1 X 2", "1 x 2 3", "1 x 2 x 2")
  expect read_warp("1\n{line}\n1", 4) fails Mistake { line: 2, .. }
}

test "a shaft that the loom lacks is reported before the count of threads" {
  expect read_warp("1 8\n\n1 9 x 2\n0", 1) fails Mistake {
    line: 3,
    message: "there's no shaft 9, since the loom has 8",
  }
}

test "bytes that aren't UTF-8 are a mistake on their line" {
  source = concat(["1\r2\n", each("", "// p"), [u8(0xe1)], "\n3"])
  expect read_warp(source, 3) fails Mistake { line: 3, message: "save this file as UTF-8 text" }
}

test "another number of threads than the design's is refused, however large" {
  for (source, count) in [
    ("// bare", "0 threads"),
    ("1", "1 thread"),
    ("1 2 x 2", "4 threads"),
    ("1 2 x 9000000000000", "18,000,000,000,000 threads"),
  ] {
    expect read_warp(source, 3) fails Mistake { line: none, message }
      and message == "this has {count}, but the design has 3 threads"
  }

  // These would add up to 3 if the sum wrapped around.
  expect read_warp("1 x 5\n1 2 x {Int.max_value()}", 3) fails Mistake { line: 2, .. }
}

// Its lines of threads begin at line 5.
fn earlier_answer(hand: Str, threads: Str) -> Text {
  instructions = "The shaft for each thread. Seated at the loom, start from your {hand} hand."
  "FITS THE LOOM\n\nTHREADING\n{instructions}\n{threads}\n\nHEDDLES\n  shaft 9 carries 1 thread\n"
}

test "an earlier answer is read from the hand that its threading sheet names" {
  threads = "  threads 1-3:  1  2  3\n  threads 4-4:  8"
  expect read_warp(earlier_answer("right", threads), 4) == [1, 2, 3, 8]
  expect read_warp(earlier_answer("left", threads), 4) == [8, 3, 2, 1]
  expect read_warp(earlier_answer("left", threads).replace("\n", "\r\n"), 4) == [8, 3, 2, 1]
  expect read_warp(earlier_answer("left", threads), 5) fails Mistake {
    line: none,
    message: "this has 4 threads, but the design has 5 threads",
  }
}

test "printed sheets are read back, on either face and however their columns are padded" {
  for (pedals, face) in [(13, setup.Face.up), (12, setup.Face.down)] {
    design = Grid.new(13, 101, (row, thread) => row == 12 or row == thread % 12)
    found = setup.compile(design, pedals, 0)
    expect found.plan.face == face
    expect parse(sheets.write(found), 12, 101)
      == if face is :up { found.plan.threading } else { found.plan.threading.reversed() }
  }
}

test "a damaged threading sheet is a mistake on its line" {
  line = each(
    "threads 3-4: 1",
    "threads 3-3: 1 2",
    "threads 4-5: 1 2",
    "threads 3-2:",
    "thread 3-4: 1 2",
    "threads 3-4: 1 9",
    "threads 3-5: 1 x 2",
    "1 2",
    "THREADING",
  )
  expect read_warp(earlier_answer("right", "threads 1-2: 1 2\n{line}"), 4) fails Mistake {
    line: 6,
    ..,
  }
}

test "a sheet that names no hand is refused, and so are two answers in one file" {
  answer = earlier_answer("right", "threads 1-2: 1 2")
  expect read_warp(earlier_answer("other", "threads 1-2: 1 2"), 2) fails Mistake { line: 4, .. }
  expect read_warp("THREADING\nthreads 1-2: 1 2", 2) fails Mistake { line: 2, .. }
  expect read_warp("Warp 2\nTHREADING", 2) fails Mistake { line: 2, .. }
  expect read_warp("1 2\nTHREADING", 2) fails Mistake { line: 1, .. }
  expect read_warp(answer + answer, 2) fails Mistake { line: 11, .. }
}

// The sheets for a random design on up to 12 shafts, and their threading from the right hand. The
// last row takes a pedal only face up, so one pedal fewer turns the cloth face down.
fn printed_sheets(edit rng: random.Rng) -> (Text, List<Size>) {
  threads = List.filled_by(Size(1 + rng.below(40)), _ => rng.below(12))
  kinds = Set.of(threads).keys()
  design = Grid.new(
    kinds.size + 1,
    threads.size,
    (row, at) => row == kinds.size or kinds[row] == threads[at],
  )
  found = setup.compile(design, kinds.size + rng.below(2), 0)
  warp = if found.plan.face is :up { found.plan.threading } else { found.plan.threading.reversed() }
  (sheets.write(found), warp)
}

// A line of a threading in numbers, as a weaver might write it. The loom may lack its shafts.
fn line_of_numbers(edit rng: random.Rng) -> Text {
  var words: List<Text> = List.filled_by(Size(1 + rng.below(4)), _ => "{rng.below(15)}")
  if rng.below(2) == 0 { words.append(["x", "{rng.below(30)}"]) }
  gap = [" ", "\t", " \u{a0}"][rng.below(3)]
  gap.repeat(rng.below(2)) + words.join(gap) + ["", " // rethreaded"][rng.below(2)]
}

test "a line of numbers is refused wherever it's put in an answer" (seed: u32) {
  var rng = random.new(seed)
  (printed, threads) = printed_sheets(edit rng)
  lines = printed.lines()
  for at in 0..=lines.size {
    source = (lines[..at] + [line_of_numbers(edit rng)] + lines[at..]).join("\n")
    expect parse(source, 12, threads.size) fails Mistake { line, message }
      and line == at + 1
      and message.ends_with("Keep just one")
  }
}

test "beside an answer, a number needn't be a shaft, and a line with anything else is a note" {
  answer = earlier_answer("right", "threads 1-2: 1 2")
  for numbers in ["2027", "0 x 0", "99999999999999999999"] {
    expect read_warp(answer + numbers, 2) fails Mistake { line: 9, .. }
  }

  for note in ["2027-01-07", "1,2", "1 2 x21", "40 x 60 cm", "40 x wide", "x 2", "x"] {
    expect read_warp(answer + note, 2) == [1, 2]
  }
}

test "wherever an answer is cut short, it's refused or gives its own threading" (seed: u32) {
  var rng = random.new(seed)
  (printed, threads) = printed_sheets(edit rng)
  end = ["\n", "\r\n", "\r", "\u{2028}"][rng.below(4)]
  saved = printed.replace("\n", end)

  // The sheet is whole once its last line has ended, and a CR is enough for that.
  whole = saved.cut_text("{end}{end}HEDDLES").0.size + if end == "\r\n" { 1 } else { end.size }
  for size in 0..=saved.size {
    cut = saved.bytes[..size]
    if size < whole or cut.utf8() is none {
      expect parse(cut, 12, threads.size) fails Mistake { .. }
    } else if saved[..size].split_text(end).last()?.trim().to_u64() is not none {
      // A row of the picture has been cut down to its number, which could be a threading.
      expect parse(cut, 12, threads.size) fails Mistake { message, .. }
        and message.ends_with("Keep just one")
    } else {
      expect parse(cut, 12, threads.size) == threads
    }
  }
}

test "only a last line of threads needs a line break, even if a comment or a space follows it" {
  sheet = earlier_answer("right", "threads 1-2: 1 2").cut_text("\n\nHEDDLES").0
  expect read_warp(sheet + each(" ", " // done"), 2) fails Mistake { line: 5, .. }
  expect read_warp(sheet + each("\n ", "\n// done", " // done\n"), 2) == [1, 2]
}

test "a doubt comes before the sheet's mistakes, but a cut comes after those above it" {
  damaged = earlier_answer("right", "threads 1-2: 1 9\nthreads 3-4: 1 9")
  doubt = each("DOES NOT FIT THE LOOM", "THREADING", "1 2")
  expect read_warp(damaged + doubt, 4) fails Mistake { line: 10, .. }

  cut = damaged.cut_text("\n\nHEDDLES").0
  expect read_warp(cut, 4) fails Mistake { line: 5, .. }
  expect read_warp(cut.replace("right", "other"), 4) fails Mistake { line: 4, .. }
  expect read_warp(cut.replace("9\n", "2\n"), 4) fails Mistake { line: 6, message }
    and message.ends_with("may have been cut short")
}

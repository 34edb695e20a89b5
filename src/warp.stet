// Reads the file that says what's on the loom now. README.md has its forms.
//
// An earlier answer is known by the exact words that fit.stet and sheets.stet print. They're
// written out again here, since weavers keep answers that older versions of the program gave them.
import unicode
import ./text_file { Line, Mistake }

// The shafts on one line of the file. Its copies aren't made until the threads have been counted,
// since a slip could ask for billions.
data Run { line: Line, shafts: List<Size>, copies: Int }

// The threads as the file lists them, in either of its forms.
data Listing { runs: List<Run>, is_from_left: Bool }

// The threading sheet of an earlier answer. If nothing follows the heading, that stands in for the
// instructions.
data Sheet { heading: Line, instructions: Line, threads: [Line] }

// Whether these are as many threads as the design has, all on shafts that the loom has.
pub spec fn is_for(threads: [Size], loom_shafts: Int, thread_count: Int) -> Bool {
  threads.size == thread_count and every shaft in threads { shaft < loom_shafts }
}

spec fn Run.is_on_loom(self, loom_shafts: Int) -> Bool {
  @copies >= 1 and every shaft in @shafts { shaft < loom_shafts }
}

// Returns the shaft of each thread, counted from 0, starting from the seated weaver's right hand.
pub fn parse(bytes: [u8], loom_shafts: Int, thread_count: Size) -> List<Size> fails Mistake {
  claim if succeeds { is_for(result, loom_shafts, thread_count) }

  lines = text_file.lines_of(text_file.decode(bytes))
  sheet = find_sheet(lines)
  refuse_if_in_doubt(lines, sheet, loom_shafts)
  listing = if sheet is some(found) {
    parse_sheet(found, loom_shafts)
  } else {
    Listing { runs: lines.map(line => parse_run(line, loom_shafts)), is_from_left: false }
  }

  threads = threads_of(listing.runs, thread_count)
  if listing.is_from_left { threads.reversed() } else { threads }
}

// Returns the file's first threading sheet, which runs until the next heading.
fn find_sheet(lines: [Line]) -> Sheet? {
  at = try lines.find_where(is_threading_heading)
  heading = lines[at]
  instructions = lines.get(at + 1) else return Sheet { heading, instructions: heading, threads: [] }
  below = lines[at + 2..]
  Sheet { heading, instructions, threads: below[..below.find_where(is_heading) else below.size] }
}

fn is_threading_heading(line: Line) -> Bool { line.text == "THREADING" }

// Each sheet's heading is in capitals, as in PEDAL TIES.
fn is_heading(line: Line) -> Bool { line.text.bytes.all(c => c is 'A'..='Z' | ' ') }

// Fails at the first line which shows that an answer's sheet may not be what's on the loom.
fn refuse_if_in_doubt(lines: [Line], sheet: Sheet?, loom_shafts: Int) {
  for line in lines {
    if line.text == "DOES NOT FIT THE LOOM" {
      fail line.mistake(
        "this answer didn't fit its loom. Give the last answer that you really threaded"
      )
    }

    first = sheet else continue
    if is_threading_heading(line) and line.number > first.heading.number {
      fail line.mistake("this is a second THREADING sheet. Keep just one")
    }

    if is_just_numbers(line) {
      fail line.mistake(
        "this file has both a threading in numbers and a THREADING sheet. Keep just one"
      )
    }
  }

  if sheet is some(found) and found.threads.last() is some(last) and may_be_cut_short(last) {
    // Unlike the other doubts, this one is reported after any mistake in the sheet above it.
    _ = parse_sheet(
      Sheet { ..found, threads: found.threads[..found.threads.size - 1] },
      loom_shafts,
    )
    fail last.mistake("the file ends with no line break, so this sheet may have been cut short")
  }
}

// A number counts even if it can't be a shaft, since a threading with a slip still isn't a note.
fn is_just_numbers(line: Line) -> Bool {
  words = unicode.words(line.text)
  (numbers, count) = split_copies(words)
  numbers.all(is_digits) and is_digits(count)
}

fn is_digits(word: Str) -> Bool { word.bytes.all(c => c.is_digit()) }

// A last shaft that has lost a digit would still be read as a shaft.
fn may_be_cut_short(line: Line) -> Bool { line.text.starts_with("threads") and not line.has_break }

fn parse_sheet(sheet: Sheet, loom_shafts: Int) -> Listing {
  claim if succeeds {
    every run in result.runs { run.is_on_loom(loom_shafts) }
  }

  instructions = sheet.instructions
  is_from_left = instructions.text.ends_with("start from your left hand.")
  if not (is_from_left or instructions.text.ends_with("start from your right hand.")) {
    fail instructions.mistake("THREADING has to be followed by the hand to start from")
  }

  var runs = List<Run>(), listed = 0
  for line in sheet.threads {
    words = unicode.words(line.text)
    last = listed + words.size - 2
    if words.size < 3 or words[..2] != ["threads", "{listed + 1}-{last}:"] {
      fail line.mistake("expected `threads {listed + 1}-N:`, and then a shaft for each of those")
    }

    runs.push(Run { line, shafts: parse_shafts(line, words[2..], loom_shafts), copies: 1 })
    listed = last
  }

  Listing { runs, is_from_left }
}

// Reads one line of a threading in numbers.
fn parse_run(line: Line, loom_shafts: Int) -> Run {
  claim if succeeds { result.is_on_loom(loom_shafts) }

  words = unicode.words(line.text)
  (numbers, count) = split_copies(words)
  shafts = parse_shafts(line, numbers, loom_shafts)
  copies = counting_number(count)
    else fail line.mistake("`{count}` isn't a number of copies, such as 1 or 12")
  Run { line, shafts, copies }
}

// Splits a line such as `1 2 x 12` into its shafts and its count of copies, which is 1 without an
// `x`. Neither is known to be a number yet.
fn split_copies(words: [Str]) -> ([Str], Str) {
  if words.size >= 3 and words[words.size - 2] == "x" {
    (words[..words.size - 2], words[words.size - 1])
  } else {
    (words, "1")
  }
}

fn parse_shafts(line: Line, words: [Str], loom_shafts: Int) -> List<Size> {
  claim if succeeds {
    every shaft in result { shaft < loom_shafts }
  }

  words.map(word => {
    shaft = counting_number(word) else fail line.mistake(
      "`{word}` isn't a shaft. Write numbers from 1, as in `1 2 3 4` or `1 2 3 4 x 12`"
    )
    if shaft > loom_shafts {
      fail line.mistake("there's no shaft {shaft}, since the loom has {loom_shafts}")
    }

    Size(shaft - 1)
  })
}

fn counting_number(word: Str) -> Int? {
  number = try word.parse_digits(10)
  if number >= 1 { number } else { none }
}

fn threads_of(runs: [Run], thread_count: Size) -> List<Size> {
  proved require every run in runs { run.copies >= 1 }
  claim if succeeds {
    result.size == thread_count and every shaft in result {
      any run in runs { run.shafts.has(shaft) }
    }
  }

  wanted = "the design has {thread_count.with_noun("thread")}"
  var total = 0
  for at, run in runs {
    invariant total == runs[..at].sum(each => each.copies * each.shafts.size)

    total = Int.of(i128(run.copies) * run.shafts.size + total)
      else fail run.line.mistake("this makes too many threads to count, but {wanted}")
  }

  if total != thread_count {
    fail Mistake { line: none, message: "this has {total.with_noun("thread")}, but {wanted}" }
  }

  var threads = List<Size>()
  for at, run in runs {
    invariant threads.size == runs[..at].sum(each => each.copies * each.shafts.size)

    spec start = threads.size
    for made in 0..run.copies {
      invariant threads.size == start + made * run.shafts.size

      threads.extend(run.shafts)
    }
  }

  threads
}

// Writes the sheets that a weaver takes to the loom. Everything on them is counted from 1.
//
// Weavers save these sheets and give them back with --threading, and warp.stet reads them by their
// exact words. A change to those has to be made there too, and old answers still have to be read.
part wording, proofs/sheets

import ./pedals { Press }
import ./setup { Face, Plan, Setup, Shed }
import ./words { number }

// Weavers thread and check in small bundles.
const entries_per_line = 10

// Only proofs can read a setup's design, so the picture can only show what the setup weaves.
pub fn write(setup: Setup) -> Text {
  claim result.bytes.word_list()
    == moves_words(setup)
      + threading_heading(setup.plan.face).bytes.word_list()
      + threading_words(setup.plan.threading)
      + "HEDDLES\n".bytes.word_list()
      + heddle_words(setup.plan.threading, setup.plan.shaft_count)
      + ties_heading(setup.plan).word_list()
      + tie_words(setup.plan.shed, setup.plan.ties)
      + order_heading(setup.plan.order).word_list()
      + order_words(setup.plan.order)
      + picture_heading(setup.plan.face).bytes.word_list()
      + picture_words(setup.design.rows)

  var all = ""
  if setup.moves_from is some(before) and before != setup.plan.threading {
    all = moves(setup.plan.face, before, setup.plan.threading) + "\n"
  }

  all.add(threading(setup.plan))
  add_below(edit all, heddles(setup.plan))
  add_below(edit all, ties(setup.plan))
  add_below(edit all, pedal_order(setup.plan))
  add_below(edit all, picture(setup))
  all
}

fn add_below(edit all: Text, sheet: Str) {
  claim all.bytes.word_list() == (old all).bytes.word_list() + sheet.bytes.word_list()

  all.add("\n")
  all.add(sheet)
}

// Turning the cloth over swaps its left and right, so face down it's threaded the other way.
table hand(face: Face) -> Str {
  :up   => "right"
  :down => "left"
}

fn moves_heading(face: Face) -> Text {
  "MOVES\nMove just these threads. Seated at the loom, count from your {hand(face)} hand.\n"
}

fn moves(face: Face, before: [Size], after: [Size]) -> Text {
  proved require before.size == after.size
  claim result.bytes.word_list()
    == moves_heading(face).bytes.word_list() + move_words(before, after, before.size)

  var sheet = moves_heading(face)
  for thread, from in before {
    invariant sheet.bytes.word_list()
      == moves_heading(face).bytes.word_list() + move_words(before, after, thread)

    to = after[thread]
    if to != from {
      line = "  thread {thread + 1} goes from shaft {from + 1} to shaft {to + 1}\n"
      proof move_line(sheet, thread, from, to, line)
      sheet.add(line)
    }
  }

  sheet
}

// warp.stet looks for the line THREADING, and for "start from your left hand." or "start from your
// right hand." at the end of the next one.
fn threading_heading(face: Face) -> Text {
  "THREADING\nThe shaft for each thread. Seated at the loom, start from your {hand(face)} hand.\n"
}

// warp.stet expects each line to be as in "threads 1-3:  1  2  3", until a heading in capitals. It
// refuses an answer in which any sheet has a line of nothing but numbers.
fn threading(plan: Plan) -> Text {
  claim result.bytes.word_list()
    == threading_heading(plan.face).bytes.word_list() + threading_words(plan.threading)

  spec shown = plan.threading.map(shaft => number(shaft + 1))
  lines = numbered_lines("threads", plan.threading, proof_only(shown), shaft => shaft_text(shaft))
  threading_heading(plan.face) + lines
}

fn shaft_text(shaft: Size) -> Text {
  claim result == number(shaft + 1)

  "{shaft + 1}"
}

fn heddles(plan: Plan) -> Text {
  proved require every shaft in plan.threading { shaft < plan.shaft_count }
  claim result.bytes.word_list()
    == "HEDDLES\n".bytes.word_list() + heddle_words(plan.threading, plan.shaft_count)

  var counts = List.filled(plan.shaft_count, 0)
  for thread, shaft in plan.threading {
    invariant every at in 0..counts.size {
      counts[at] == plan.threading[..thread].count(each => each == at)
    }

    counts[shaft] += 1
  }

  var sheet = "HEDDLES\n"
  for shaft, count in counts {
    invariant sheet.bytes.word_list()
      == "HEDDLES\n".bytes.word_list() + heddle_words(plan.threading, shaft)

    if count == 0 { continue }

    line = "  shaft {label(shaft, counts.size)} carries {count.with_noun("thread")}\n"
    proof heddle_line(sheet, shaft, counts.size, count, line)
    sheet.add(line)
  }

  sheet
}

table verb(shed: Shed) -> Str {
  :rising  => "raises"
  :sinking => "lowers"
}

table no_ties(shed: Shed) -> Str {
  :rising  => "  none, since no thread ever rises\n"
  :sinking => "  none, since no thread is ever lowered\n"
}

fn ties(plan: Plan) -> Text {
  claim result.bytes.word_list() == ties_heading(plan).word_list() + tie_words(plan.shed, plan.ties)

  var sheet = "PEDAL TIES\n"
  if plan.ties.is_empty() { sheet.add(no_ties(plan.shed)) }
  for pedal, tie in plan.ties {
    invariant sheet.bytes.word_list()
      == ties_heading(plan).word_list() + tie_words(plan.shed, plan.ties[..pedal])

    noun = if tie.count(is_tied => is_tied) == 1 { "shaft" } else { "shafts" }
    start = "  pedal {label(pedal, plan.ties.size)} {verb(plan.shed)} {noun}"
    proof tie_line_start(sheet, pedal, plan.ties.size, tie_verb(plan.shed), noun, start)
    sheet.add(start)
    spec before = sheet.bytes.word_list()
    for shaft, is_tied in tie {
      invariant sheet.bytes.word_list() == before + shaft_words(tie[..shaft])

      proof words.of_word(sheet, " ", number(shaft + 1))
      if is_tied { sheet.add(" {shaft + 1}") }
    }

    proof words.of_gap(sheet, "\n")
    sheet.add("\n")
  }

  sheet
}

fn pedal_order(plan: Plan) -> Text {
  claim result.bytes.word_list() == order_heading(plan.order).word_list() + order_words(plan.order)

  var sheet = "PEDAL ORDER\nThe pedals for each row."
  if plan.order.any(press => press is :two(_, _)) {
    sheet.add(" Press two that are joined by + together.")
  }

  if plan.order.has(:rest) { sheet.add(" At a -, press none.") }
  spec shown = plan.order.map(press => press_word(press))
  add_below(
    edit sheet,
    numbered_lines("rows", plan.order, proof_only(shown), press => press_text(press)),
  )
  sheet
}

fn press_text(press: Press) -> Text {
  claim result == press_word(press)

  match press {
    :rest => "-"
    :one(pedal) => "{pedal + 1}"
    :two(left, right) => "{left + 1}+{right + 1}"
  }
}

fn picture_heading(face: Face) -> Text {
  view = match face {
    :up => "Row 1 is woven first, so you'll see it grow upside down."
    :down => "This is the face, which is underneath as you weave."
  }

  """
    CLOTH
    Rebuilt from the sheets above. # is a thread over the row, and . is one under.
    Thread 1 is at the left. {view}

    """
}

fn picture(setup: Setup) -> Text {
  claim result.bytes.word_list()
    == picture_heading(setup.plan.face).bytes.word_list() + picture_words(setup.design.rows)

  var sheet = picture_heading(setup.plan.face)
  cloth = setup.weave()
  for row, crossings in cloth.rows {
    invariant sheet.bytes.word_list()
      == picture_heading(setup.plan.face).bytes.word_list() + picture_words(cloth.rows[..row])

    spec above = sheet.bytes
    sheet.add("  {label(row, cloth.rows.size)}  ")
    spec labeled = above + "  " + label(row, cloth.rows.size)
    for thread, is_over in crossings {
      invariant sheet == labeled + "  " + marks(crossings[..thread])

      sheet.push(if is_over { '#' } else { '.' })
    }

    sheet.add("\n")
    proof {
      words.of_padded_word(above, "  ", number(row + 1), number(cloth.rows.size).size)
      words.of_word(labeled, "  ", marks(crossings))
      words.of_gap(labeled + "  " + marks(crossings), "\n")
    }
  }

  sheet
}

// Lists the entries in columns, on lines such as "threads 11-20:  1  2  3".
fn numbered_lines<T>(
  noun: Str,
  entries: [T],
  shown: ProofOnly<List<List<u8>>>,
  show: fn(T) -> Text,
) -> Text {
  proved require words.is_word(noun) and shown.size == entries.size
  proved require every at in 0..entries.size {
    words.is_word(shown[at]) and if show(entries[at]) returns text { text == shown[at] }
  }

  claim result.bytes.word_list() == numbered_words(noun, shown, entries.size)

  var width = 0
  for each in entries { width = max(width, show(each).size) }

  range_width = 2 * "{entries.size}".size + 1
  var lines = ""
  for start in 0..entries.size by entries_per_line {
    invariant lines.bytes.word_list() == numbered_words(noun, shown, min(start, entries.size))

    end = min(start + entries_per_line, entries.size)
    heading = "  {noun} {"{start + 1}-{end}".pad_start(range_width)}:"
    proof numbered_line_start(lines, noun, start + 1, end, range_width, heading)
    lines.add(heading)
    for at in start..end {
      invariant lines.bytes.word_list()
        == numbered_words(noun, shown, at)
          + if at == start { [noun, range_word(start + 1, end)] } else { [] }

      proof words.of_padded_word(lines, "  ", shown[at], width)
      prove (at % 10 == 0) == (at == start)
      entry = show(entries[at])
      prove entry == shown[at]
      lines.add("  {entry.pad_start(width)}")
    }

    lines.add("\n")
  }

  lines
}

// The number of an item, as wide as the last one's.
fn label(index: Size, count: Size) -> Text { "{index + 1}".pad_start("{count}".size) }

// What a weaver should read on each sheet, as a list of words, for the claims in sheets.stet.
// The spaces and line breaks between the words are left to tests.
part of sheets

spec fn range_word(first: Int, last: Int) -> List<u8> { number(first) + "-" + number(last) + ":" }

// The first `count` entries, with a noun and a range such as "11-20:" before every ten.
spec fn numbered_words(noun: [u8], entries: [List<u8>], count: Int) -> List<List<u8>> {
  if not (0 < count <= entries.size) { return [] }
  at = count - 1
  before = numbered_words(noun, entries, at)
  if at % 10 != 0 { return before + [entries[at]] }
  before + [noun, range_word(count, min(at + 10, entries.size)), entries[at]]
}

spec fn move_entry(thread: Int, from: Int, to: Int) -> List<List<u8>> {
  [
    "thread",
    number(thread + 1),
    "goes",
    "from",
    "shaft",
    number(from + 1),
    "to",
    "shaft",
    number(to + 1),
  ]
}

// Each of the first `count` threads that changes its shaft.
spec fn move_words(before: [Size], after: [Size], count: Int) -> List<List<u8>> {
  if not (0 < count <= min(before.size, after.size)) { return [] }
  last = count - 1
  earlier = move_words(before, after, last)
  if before[last] == after[last] { return earlier }
  earlier + move_entry(last, before[last], after[last])
}

// The moves sheet, which is left out if no thread moves.
spec fn moves_words(setup: Setup) -> List<List<u8>> {
  before = setup.moves_from else return []
  if before == setup.plan.threading { return [] }
  moves_heading(setup.plan.face).bytes.word_list()
    + move_words(before, setup.plan.threading, setup.plan.threading.size)
}

spec fn threading_words(shafts: [Size]) -> List<List<u8>> {
  numbered_words("threads", shafts.map(shaft => number(shaft + 1)), shafts.size)
}

spec fn thread_noun(count: Int) -> List<u8> {
  if count == 1 { "thread" } else { "threads" }
}

spec fn heddle_entry(shaft: Int, count: Int) -> List<List<u8>> {
  ["shaft", number(shaft + 1), "carries", decimal_with_commas(count), thread_noun(count)]
}

// Each of the first `shaft_count` shafts that has threads, and how many.
spec fn heddle_words(shafts: [Size], shaft_count: Int) -> List<List<u8>> {
  if shaft_count <= 0 { return [] }
  last = shaft_count - 1
  count = shafts.count(shaft => shaft == last)
  heddle_words(shafts, last) + if count == 0 { [] } else { heddle_entry(last, count) }
}

// The number of each shaft that's tied.
spec fn shaft_words(tie: [Bool]) -> List<List<u8>> {
  is_tied = tie.last() else return []
  shaft_words(tie[..tie.size - 1]) + if is_tied { [number(tie.size)] } else { [] }
}

spec fn tie_verb(shed: Shed) -> List<u8> {
  if shed is :sinking { "lowers" } else { "raises" }
}

// Each pedal, and the shafts that it raises or lowers.
spec fn tie_words(shed: Shed, all: [List<Bool>]) -> List<List<u8>> {
  tie = all.last() else return []
  noun = if tie.count(is_tied => is_tied) == 1 { "shaft" } else { "shafts" }
  tie_words(shed, all[..all.size - 1])
    + ["pedal", number(all.size), tie_verb(shed), noun]
    + shaft_words(tie)
}

spec fn ties_heading(plan: Plan) -> List<u8> {
  if not plan.ties.is_empty() {
    "PEDAL TIES\n"
  } else if plan.shed is :sinking {
    "PEDAL TIES\n  none, since no thread is ever lowered\n"
  } else {
    "PEDAL TIES\n  none, since no thread ever rises\n"
  }
}

spec fn order_heading(order: [Press]) -> List<u8> {
  pairs = if order.any(press => press is :two(_, _)) {
    " Press two that are joined by + together."
  } else {
    ""
  }

  rests = if order.has(:rest) { " At a -, press none." } else { "" }
  "PEDAL ORDER\nThe pedals for each row." + pairs + rests
}

spec fn press_word(press: Press) -> List<u8> {
  claim words.is_word(result)

  match press {
    :rest => "-"
    :one(pedal) => number(pedal + 1)
    :two(left, right) => number(left + 1) + "+" + number(right + 1)
  }
}

spec fn order_words(order: [Press]) -> List<List<u8>> {
  numbered_words("rows", order.map(press => press_word(press)), order.size)
}

spec fn marks(crossings: [Bool]) -> List<u8> {
  crossings.map(is_over => if is_over { u8('#') } else { u8('.') })
}

// The number of each row, and then its crossings.
spec fn picture_words(rows: [List<Bool>]) -> List<List<u8>> {
  last = rows.last() else return []
  picture_words(rows[..rows.size - 1]) + [number(rows.size), marks(last)]
}

// The words that each kind of line adds to a sheet.
part of sheets

spec fn padded(n: Int, count: Int) -> List<u8> { number(n).pad_start(number(count).size, ' ') }

proof fn move_line(above: [u8], thread: Int, from: Int, to: Int, line: [u8]) {
  require line
    == "  thread "
      + number(thread + 1)
      + " goes from shaft "
      + number(from + 1)
      + " to shaft "
      + number(to + 1)
      + "\n"
  claim (above + line).word_list() == above.word_list() + move_entry(thread, from, to)

  goes = above + "  " + "thread" + " " + number(thread + 1) + " " + "goes"
  leaves = goes + " " + "from" + " " + "shaft" + " " + number(from + 1)
  whole = leaves + " " + "to" + " " + "shaft" + " " + number(to + 1)
  words.of_word(above, "  ", "thread")
  words.of_word(above + "  " + "thread", " ", number(thread + 1))
  words.of_word(above + "  " + "thread" + " " + number(thread + 1), " ", "goes")
  shaft_phrase(goes, "from", from)
  shaft_phrase(leaves, "to", to)
  words.of_gap(whole, "\n")
  prove above + line == whole + "\n"
}

proof fn shaft_phrase(text: [u8], word: [u8], shaft: Int) {
  require words.is_word(word)
  claim (text + " " + word + " " + "shaft" + " " + number(shaft + 1)).word_list()
    == text.word_list() + [word, "shaft", number(shaft + 1)]
}

proof fn heddle_line(above: [u8], shaft: Int, shaft_count: Int, count: Int, line: [u8]) {
  require line
    == "  shaft "
      + padded(shaft + 1, shaft_count)
      + " carries "
      + decimal_with_commas(count)
      + " "
      + thread_noun(count)
      + "\n"
  claim (above + line).word_list() == above.word_list() + heddle_entry(shaft, count)

  named = above + "  " + "shaft"
  labeled = named + " " + padded(shaft + 1, shaft_count)
  carries = labeled + " " + "carries"
  counted = carries + " " + decimal_with_commas(count)
  whole = counted + " " + thread_noun(count)
  words.of_word(above, "  ", "shaft")
  words.of_padded_word(named, " ", number(shaft + 1), number(shaft_count).size)
  words.of_word(labeled, " ", "carries")
  words.of_word(carries, " ", decimal_with_commas(count))
  words.of_word(counted, " ", thread_noun(count))
  words.of_gap(whole, "\n")
  prove above + line == whole + "\n"
}

proof fn tie_line_start(
  above: [u8],
  pedal: Int,
  pedal_count: Int,
  verb: [u8],
  noun: [u8],
  start: [u8],
) {
  require words.is_word(verb),
    words.is_word(noun),
    start == "  pedal " + padded(pedal + 1, pedal_count) + " " + verb + " " + noun
  claim (above + start).word_list() == above.word_list() + ["pedal", number(pedal + 1), verb, noun]

  named = above + "  " + "pedal"
  labeled = named + " " + padded(pedal + 1, pedal_count)
  pulls = labeled + " " + verb
  words.of_word(above, "  ", "pedal")
  words.of_padded_word(named, " ", number(pedal + 1), number(pedal_count).size)
  words.of_word(labeled, " ", verb)
  words.of_word(pulls, " ", noun)
  prove above + start == pulls + " " + noun
}

proof fn numbered_line_start(
  above: [u8],
  noun: [u8],
  first: Int,
  last: Int,
  width: Int,
  start: [u8],
) {
  require words.is_word(noun)
  require start
    == "  " + noun + " " + (number(first) + "-" + number(last)).pad_start(width, ' ') + ":"
  claim (above + start).word_list() == above.word_list() + [noun, range_word(first, last)]

  named = above + "  " + noun
  gap = " " + repeated_byte(' ', width - (number(first) + "-" + number(last)).char_count())
  words.of_word(above, "  ", noun)
  words.of_word(named, gap, range_word(first, last))
}

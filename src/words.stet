// Lemmas about the words that a reader finds in a text, however it's spaced.

pub spec fn is_gap(text: [u8]) -> Bool {
  text.size > 0 and every c in text { c == ' ' or c == '\n' }
}

pub spec fn is_word(text: [u8]) -> Bool {
  text.size > 0 and every c in text { c > ' ' }
}

// Whether more text can follow this without running into its last word.
pub spec fn ends_line(text: [u8]) -> Bool { text.size == 0 or text[text.size - 1] == '\n' }

pub proof fn of_join(a: [u8], b: [u8]) {
  require ends_line(a) or a[a.size - 1] == ' ' or b.size == 0 or b[0] == ' ' or b[0] == '\n'
  decreases a.size
  claim (a + b).word_list() == a.word_list() + b.word_list()

  start = a.word_start(0)
  if start < a.size {
    end = a.word_end(start + 1)
    of_join(a[end..], b)
  }
}

pub proof fn of_gap(text: [u8], gap: [u8]) {
  require is_gap(gap)
  claim (text + gap).word_list() == text.word_list()
}

pub proof fn of_word(text: [u8], gap: [u8], word: [u8]) {
  require is_gap(gap), is_word(word)
  claim (text + gap + word).word_list() == text.word_list() + [word]
}

pub proof fn of_padded_word(text: [u8], gap: [u8], word: [u8], width: Int) {
  require is_gap(gap), is_word(word)
  claim (text + gap + word.pad_start(width, ' ')).word_list() == text.word_list() + [word]

  padding = repeated_byte(' ', width - word.char_count())
  of_word(text, gap + padding, word)
}

// A number as the sheets write it.
pub spec fn number(n: Int) -> List<u8> {
  claim is_word(result)

  signed_decimal(n)
}

import ./helpers { drawn }

fn read_design(source: Str) -> Grid { parse(source, 1000) }

// The message for a file, after the number of its line.
fn mistake_in(source: Str) -> Text {
  _ = read_design(source) catch e { return "{e.line else 0}: {e.message}" }
  "no mistake"
}

test "a motif is read as it's drawn" {
  expect read_design("motif a\n##.\n..#\nmotif b\n#\nweave a").rows == drawn("##. ..#").rows
}

test "comments, blank lines, spaces and a Windows editor's marks are ignored" {
  source = "\u{feff}// a sample\r\nmotif a // small\r\n  # # .\r\n\r\n\t..# // last\r\nweave a\r\n"
  expect read_design(source).rows == drawn("##. ..#").rows
}

test "a space of any width within a row is ignored" {
  space = each("\u{a0}", "\u{2003}", "\u{2009}", "\u{202f}", "\u{3000}")
  expect read_design("motif a\n#{space}#{space}.\nweave a").rows == drawn("##.").rows
}

test "a comment doesn't swallow the row that follows a lone carriage return" {
  expect read_design("motif a\n#. // first\r.#\n##\nweave a").rows == drawn("#. .# ##").rows
}

// Unicode's mandatory line breaks.
const line_ends: List<Text> = [
  "\n",
  "\r\n",
  "\r",
  "\u{b}",
  "\u{c}",
  "\u{85}",
  "\u{2028}",
  "\u{2029}",
]

type LineEnd = Int where 0 <= it < 8
data TypedRow { bits: u8, has_comment: Bool, end: LineEnd }

test "each row is read and each line is counted, however the lines end" (
  first: TypedRow,
  others: List<TypedRow>,
) {
  var source = "motif a\n", rows = List<Text>()
  for typed in [first] + others {
    row = typed.bits.to_radix(2, 8).replace("1", "#").replace("0", ".")
    comment = if typed.has_comment { " // a note" } else { "" }
    source.add("{row}{comment}{line_ends[typed.end]}")
    rows.push(row)
  }

  expect read_design("{source}weave a").rows == drawn(rows.join(" ")).rows
  expect mistake_in("{source}weave b") == "{rows.size + 2}: nothing above this line is named `b`"
}

test "names may be Spanish or Mayan, whatever their case or how an accent is typed" {
  expect read_design("motif Pájaro\n#.\nweave pa\u{301}jaro").thread_count == 2
  expect read_design("motif k'an-2\n#.\nweave K'AN-2").thread_count == 2
}

test "a name is found when an editor has curled its apostrophe" {
  expect read_design("motif k'an\n#.\nweave k’an").thread_count == 2
}

test "a name is one name, however its case, accent and apostrophe are typed" {
  var spellings = List<Text>()
  for apostrophe in ["'", "’", "\u{2bc}", "\u{a78c}"] {
    for vowel in ["ä", "a\u{308}"] {
      name = "k{apostrophe}{vowel}q"
      spellings.append([name, unicode.upper(name)])
    }
  }

  for defined in spellings {
    for used in spellings {
      expect mistake_in("motif {defined}\n#\nweave {used}, beside {used}") == "no mistake"
      expect mistake_in("motif {defined}\n#\nmotif {used}\n.")
        == "3: the name `{used}` is already in use"
    }

    // These are other words.
    for other in ["käq", "k'aq", "kä'q"] {
      expect mistake_in("motif {defined}\n#\nweave {other}")
        == "3: nothing above this line is named `{other}`"
    }
  }
}

test "a mistake in a motif is reported with its line" {
  expect mistake_in("motif a\n#.\n\n#\nweave a")
    == "4: this row has 1 thread, but the motif's first row has 2"
  expect mistake_in("motif a\n#x") == "2: `x` isn't a crossing. Write # for over and . for under"
  expect mistake_in("motif a\nweave a") == "1: this motif has no rows of # and . below it"
  expect mistake_in("# my design").starts_with("1: a row of crossings has to follow")
  expect mistake_in("motif a\n#.\nX.\nweave a").starts_with("3: expected `motif NAME`")
}

test "a mistake in a name is reported with its line" {
  expect mistake_in("motif 2a\n#").starts_with("1: `2a` can't be a name")
  expect mistake_in("motif a\n#\nmotif A\n.") == "3: the name `A` is already in use"
  expect mistake_in("weave a\nmotif a\n#") == "1: nothing above this line is named `a`"
}

test "a design weaves exactly one thing" {
  expect mistake_in("") == "0: there's no `weave` line to say what to weave"
  expect mistake_in("motif a\n#\nweave a\nweave a") == "4: a design has only one `weave` line"
}

test "steps apply from left to right, and leave the named shape as it was" {
  shapes = "motif a\n#..\nb = a, mirror across sharing edge, repeat 2 across sharing edge\n"
  expect read_design("{shapes}weave b, repeat 2 down").rows == drawn("#...#...# #...#...#").rows
  expect read_design("{shapes}weave a,flip across").rows == drawn("..#").rows
  expect mistake_in("{shapes}a = a, flip down") == "4: the name `a` is already in use"
  expect mistake_in("a = a, flip down") == "1: nothing above this line is named `a`"
}

fn mistake_in_recipe(recipe: Str) -> Text {
  mistake_in("motif a\n#.\nweave {recipe}").trim_prefix("3: ")
}

test "a mistake in a step is explained" {
  expect mistake_in_recipe(each("", "a mirror down"))
    == "expected one name, and then a comma before each step"
  expect mistake_in_recipe("a,") == "a step is missing after a comma"
  expect mistake_in_recipe("a, spin").starts_with("`spin`: a step begins with repeat, ")
  expect mistake_in_recipe("a, repeat 2").starts_with("`repeat 2`: write `repeat N across`")
  expect mistake_in_recipe("a, flip up") == "`flip up`: expected `across` or `down`, and not `up`"
  expect mistake_in_recipe("a, flip down sharing edge")
    .ends_with("write `flip across` or `flip down`")
  expect mistake_in_recipe("a, repeat 2 across sharing edge")
    .ends_with("the copies can't share one")
}

test "a count has to be a whole number, and of a sensible size" {
  count = each("0", "-1", "1.5", "two", "99999999999999999999")
  expect mistake_in_recipe("a, repeat {count} down").contains("`{count}` can't be a count")
  expect mistake_in_recipe("a, repeat 501 down").contains("more than 1,000 crossings")
}

test "a mistake in a border or a join is explained" {
  expect mistake_in_recipe("a, border a").starts_with("`border a`: write `border NAME sides`")
  expect mistake_in_recipe("a, border b ends")
    == "`border b ends`: nothing above this line is named `b`"
  expect mistake_in_recipe("a, mirror down, beside a")
    == "`beside a`: the two need the same number of rows, but have 2 and 1"
  expect mistake_in_recipe("a, mirror across, above a")
    == "`above a`: the two need the same number of threads, but have 4 and 2"
}

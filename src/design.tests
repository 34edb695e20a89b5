import ./helpers { drawn }

// The message for a file, after the number of its line.
fn mistake_in(source: Str) -> Text {
  _ = parse(source) catch e { return "{e.line else 0}: {e.message}" }
  "no mistake"
}

test "a motif is read as it's drawn" {
  expect parse("motif a\n##.\n..#\nmotif b\n#\nweave a").rows == drawn("##. ..#").rows
}

test "comments, blank lines, spaces and a Windows editor's marks are ignored" {
  source = "\u{feff}// a sample\r\nmotif a // small\r\n  # # .\r\n\r\n\t..# // last\r\nweave a\r\n"
  expect parse(source).rows == drawn("##. ..#").rows
}

test "names may be Spanish or Mayan, whatever their case or how an accent is typed" {
  expect parse("motif Pájaro\n#.\nweave pa\u{301}jaro").thread_count == 2
  expect parse("motif k'an-2\n#.\nweave K'AN-2").thread_count == 2
}

test "a mistake in a motif is reported with its line" {
  expect mistake_in("motif a\n#.\n\n#\nweave a")
    == "4: this row has 1 thread, but the motif's first row has 2"
  expect mistake_in("motif a\n#x") == "2: `x` isn't a crossing. Write # for over and . for under"
  expect mistake_in("motif a\nweave a") == "1: this motif has no rows of # and . below it"
  expect mistake_in("# my design").starts_with("1: a row of crossings has to follow")
  expect mistake_in("motif a\n#.\nX.\nweave a").starts_with("3: expected `motif NAME`")
}

test "a mistake in a name is reported with its line" {
  expect mistake_in("motif 2a\n#").starts_with("1: `2a` can't be a name")
  expect mistake_in("motif a\n#\nmotif A\n.") == "3: the name `A` is already in use"
  expect mistake_in("weave a\nmotif a\n#") == "1: nothing above this line is named `a`"
}

test "a design weaves exactly one thing" {
  expect mistake_in("") == "0: there's no `weave` line to say what to weave"
  expect mistake_in("motif a\n#\nweave a\nweave a") == "4: a design has only one `weave` line"
}

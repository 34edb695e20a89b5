// Reads a design file, and works out the crossings that it describes. README.md has the language.
import unicode
import ./grid { Grid }
import ./recipes
import ./text_file { Line, Mistake, lines_of }

// What the lines so far have defined.
type Design { max_crossings: Size, names: recipes.Names = recipes.Names.new(), cloth: Grid? = none }

// No step may make a shape of more than `max_crossings`.
pub fn parse(source: Str, max_crossings: Size) -> Grid fails Mistake {
  lines = lines_of(source)
  var design = Design { max_crossings }, rest = lines[..]
  while rest.first() is some(line) {
    rest = rest[1..]
    if line.text.cut('=') is (name, some(recipe)) {
      design.define(line, unicode.trim(name), design.follow(line, recipe))
      continue
    }

    match unicode.words(line.text) {
      ["motif", name] => {
        row_count = rest.find_where(next => not is_row(next)) else rest.size
        design.define(line, name, parse_motif(line, rest[..row_count]))
        rest = rest[row_count..]
      }
      ["weave", ..] => {
        if design.cloth is not none { fail line.mistake("a design has only one `weave` line") }
        design.cloth = design.follow(line, line.text.trim_prefix("weave"))
      }
      else => fail line.mistake(explain_stray(line))
    }
  }

  design.cloth
    else fail Mistake { line: none, message: "there's no `weave` line to say what to weave" }
}

fn is_row(line: Line) -> Bool { line.text.starts_with("#") or line.text.starts_with(".") }

fn explain_stray(line: Line) -> Str {
  if is_row(line) {
    "a row of crossings has to follow a `motif NAME` line. A comment begins with //"
  } else {
    "expected `motif NAME`, a row of # and ., `NAME = ...` or `weave ...`"
  }
}

fn parse_motif(heading: Line, lines: [Line]) -> Grid {
  if lines.is_empty() {
    fail heading.mistake("this motif has no rows of # and . below it")
  }

  rows = lines.map(line => parse_row(line))
  thread_count = rows[0].size
  for at, row in rows {
    if row.size != thread_count {
      found = row.size.with_noun("thread", "threads")
      fail lines[at].mistake("this row has {found}, but the motif's first row has {thread_count}")
    }
  }

  Grid.new(rows.size, thread_count, (row, thread) => rows[row][thread])
}

fn parse_row(line: Line) -> List<Bool> {
  var row = List<Bool>()
  for symbol in line.text.chars {
    match symbol {
      '#' => row.push(true)
      '.' => row.push(false)
      _ if symbol.is_space() => {}
      else => fail line.mistake("`{symbol}` isn't a crossing. Write # for over and . for under")
    }
  }

  row
}

// Apostrophes are allowed because Mayan words such as k'an have them.
fn is_name(word: Str) -> Bool {
  symbols = unicode.nfc(word).char_list()
  [first, ..] = symbols else return false
  unicode.is_letter(first)
    and symbols.all(c => unicode.is_letter(c) or c is '0'..='9' | '-' | '_' | '\'' | '’')
}

fn Design.define(edit self, line: Line, name: Str, take crossings: Grid) {
  if not is_name(name) {
    fail line.mistake(
      "`{name}` can't be a name. Begin with a letter, and go on with letters, digits, -, _ or '"
    )
  }

  if not @names.add(name, crossings) { fail line.mistake("the name `{name}` is already in use") }
}

fn Design.follow(self, line: Line, recipe: Str) -> Grid {
  recipes.follow(recipe, @names, @max_crossings) catch e { fail line.mistake(e.message) }
}

// A recipe is a name and then any number of steps, as in `slope, mirror down, repeat 3 across`.
import unicode
import ./grid { Grid }
import ./shapes { Direction }

// What's wrong with a recipe, in words for the weaver.
pub data BadRecipe { message: Text }

fn bad(message: Str) -> BadRecipe { BadRecipe { message } }

// The shapes that have names.
pub type Names { shapes: Map<Text, Grid> = Map() }

pub fn Names.new() -> Names { Names {} }

// A key ignores case, and how an accent or an apostrophe was typed. Editors curl an apostrophe, and
// keyboards for Mayan languages may give the modifier letter or the saltillo.
fn key_of(name: Str) -> Text {
  unicode.name_key(name).replace("’", "'").replace("\u{2bc}", "'").replace("\u{a78c}", "'")
}

// Returns false if the name is taken.
pub fn Names.add(edit self, name: Str, take shape: Grid) -> Bool {
  key = key_of(name)
  if @shapes.has(key) { return false }
  @shapes[key] = shape
  true
}

pub fn Names.get(self, name: Str) -> Grid fails BadRecipe {
  @shapes.get(key_of(name)) else fail bad("nothing above this line is named `{name}`")
}

// Returns the shape that a recipe makes. No step may make more than `limit` crossings.
pub fn follow(recipe: Str, names: Names, limit: Size) -> Grid fails BadRecipe {
  parts = recipe.split(',').map(part => unicode.trim(part))
  [name] =
    unicode.words(parts[0]) else fail bad("expected one name, and then a comma before each step")

  var shape = names.get(name)
  for step in parts[1..] {
    if step.is_empty() { fail bad("a step is missing after a comma") }
    shape = apply(unicode.words(step), shape, names, limit) catch e {
      message = match e {
        BadRecipe(mistake) => mistake.message
        shapes.Refusal(refusal) => explain(refusal, limit)
      }

      fail bad("`{step}`: {message}")
    }
  }

  shape
}

fn apply(step: [Str], shape: Grid, names: Names, limit: Size) -> Grid {
  match step {
    ["repeat", count, way] => shapes.repeat(shape, direction(way), times(count), :separate, limit)
    ["repeat", count, way, "sharing", "edge"] =>
      shapes.repeat(shape, direction(way), times(count), :shared, limit)
    ["mirror", way] => shapes.mirror(shape, direction(way), :separate, limit)
    ["mirror", way, "sharing", "edge"] => shapes.mirror(shape, direction(way), :shared, limit)
    ["flip", way] => shapes.flip(shape, direction(way), limit)
    ["beside", name] => shapes.join(shape, names.get(name), :across, limit)
    ["above", name] => shapes.join(shape, names.get(name), :down, limit)
    ["border", name, "sides"] => shapes.border(shape, names.get(name), :across, limit)
    ["border", name, "ends"] => shapes.border(shape, names.get(name), :down, limit)
    ["border", name, "around"] => {
      motif = names.get(name)
      shapes.border(shapes.border(shape, motif, :across, limit), motif, :down, limit)
    }
    else => fail bad(usage(step))
  }
}

fn direction(word: Str) -> Direction {
  Direction.from_name(word) else fail bad("expected `across` or `down`, and not `{word}`")
}

fn times(word: Str) -> Int {
  claim if succeeds { result >= 1 }

  if word.parse_digits(10) is some(count) and count >= 1 { return count }
  fail bad("`{word}` can't be a count. Write a whole number, such as 1 or 12")
}

fn usage(words: [Str]) -> Str {
  match words {
    ["repeat", ..] => "write `repeat N across` or `repeat N down`, and perhaps `sharing edge`"
    ["mirror", ..] => "write `mirror across` or `mirror down`, and perhaps `sharing edge`"
    ["flip", ..] => "write `flip across` or `flip down`"
    ["beside" | "above", ..] => "write `beside NAME` or `above NAME`"
    ["border", ..] => "write `border NAME sides`, `border NAME ends` or `border NAME around`"
    else => "a step begins with repeat, mirror, flip, border, beside or above"
  }
}

fn explain(refusal: shapes.Refusal, limit: Size) -> Text {
  match refusal {
    :too_large =>
      "this makes more than {limit.with_noun("crossing")}. If you mean it to, raise --max-crossings"
    :edges_differ => "the two edges differ, so the copies can't share one"
    :sizes_differ(way, first, second) => {
      noun = if way == :across { "rows" } else { "threads" }
      "the two need the same number of {noun}, but have {first} and {second}"
    }
  }
}

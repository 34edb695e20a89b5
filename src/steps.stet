// The steps that follow a name in a design file, such as `repeat 3 across`.
import unicode
import ./grid { Grid }
import ./shapes { Direction, Edge }

// What's wrong with a step, in words for the weaver.
pub data BadStep { message: Text }

fn bad(message: Str) -> BadStep { BadStep { message } }

pub fn apply(step: Str, shape: Grid, limit: Size) -> Grid fails BadStep {
  words = unicode.words(step)
  (edge, rest) = if words.last_items(2) is ["sharing", "edge"] {
    (Edge.shared, words[..words.size - 2])
  } else {
    (Edge.separate, words[..])
  }

  {
    match rest {
      ["repeat", count, way] => shapes.repeat(shape, direction(way), times(count), edge, limit)
      ["mirror", way] => shapes.mirror(shape, direction(way), edge, limit)
      ["flip", way] if edge == :separate => shapes.flip(shape, direction(way), limit)
      else => fail bad(usage(words))
    }
  } catch shapes.Refusal(refusal) {
    fail bad(explain(refusal, limit))
  }
}

fn direction(word: Str) -> Direction {
  Direction.from_name(word) else fail bad("expected `across` or `down`, and not `{word}`")
}

fn times(word: Str) -> Int {
  claim if succeeds { result >= 1 }

  if word.parse_digits(10) is some(count) and count >= 1 { return count }
  fail bad("`{word}` can't be a count. Write a whole number, such as 1 or 12")
}

fn usage(words: [Str]) -> Str {
  match words {
    [] => "a step is missing after a comma"
    ["repeat", ..] => "write `repeat N across` or `repeat N down`, and perhaps `sharing edge`"
    ["mirror", ..] => "write `mirror across` or `mirror down`, and perhaps `sharing edge`"
    ["flip", ..] => "write `flip across` or `flip down`"
    else => "a step begins with repeat, mirror or flip"
  }
}

fn explain(refusal: shapes.Refusal, limit: Size) -> Text {
  match refusal {
    :too_large =>
      "this makes more than {limit.with_noun("crossing")}. If you mean it to, raise --max-crossings"
    :edges_differ => "the two edges differ, so the copies can't share one"
  }
}

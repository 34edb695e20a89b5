// A weaver who knows nothing of the program, and only follows the printed sheets.

pub data Sheets {
  threading: List<Int> = [],
  ties: Map<Int, List<Int>> = Map(),
  order: List<List<Int>> = [],
  picture: List<Text> = [],
}

fn number(word: Str) -> Int { word.to_int() else panic("a sheet has a bad number") }

pub fn read_sheets(printed: Str) -> Sheets {
  var sheets = Sheets {}, in_picture = false
  for line in printed.lines() {
    if line == "CLOTH" { in_picture = true }
    if not line.starts_with("  ") { continue }

    words = line.words().list()
    if in_picture {
      expect number(words[0]) == sheets.picture.size + 1
      sheets.picture.push(words[1])
    } else if words[0] == "threads" {
      expect words[1] == "{sheets.threading.size + 1}-{sheets.threading.size + words.size - 2}:"
      for word in words[2..] { sheets.threading.push(number(word)) }
    } else if words[0] == "pedal" {
      sheets.ties[number(words[1])] = words[4..].map(word => number(word))
    } else if words[0] == "rows" {
      expect words[1] == "{sheets.order.size + 1}-{sheets.order.size + words.size - 2}:"
      for word in words[2..] {
        sheets.order.push(
          if word == "-" { [] } else { word.split('+').map(pedal => number(pedal)) }
        )
      }
    }
  }

  sheets
}

// Returns a row of # and . for each step of the pedal order.
pub fn Sheets.follow(self) -> List<Text> {
  @order.map(pressed => {
    expect pressed.size <= 2
    raised = pressed.flat_map(pedal => @ties.get(pedal) else panic("a pedal has no ties"))
    @threading.map(shaft => if raised.has(shaft) { "#" } else { "." }).join("")
  })
}

// A weaver who knows nothing of the program, and only follows the printed sheets.

pub data Move { thread: Int, from: Int, to: Int }

pub data Sheets {
  counts_from_left_hand: Bool = false,
  moves: List<Move> = [],
  heddles: List<(Int, Int)> = [],
  starts_at_left_hand: Bool = false,
  is_face_down: Bool = false,
  threading: List<Int> = [],
  pedals_lower: Bool = false,
  ties: Map<Int, List<Int>> = Map(),
  order: List<List<Int>> = [],
  picture: List<Text> = [],
}

fn number(word: Str) -> Int { word.to_int() else panic("a sheet has a bad number") }

pub fn read_sheets(printed: Str) -> Sheets {
  var sheets = Sheets {}, in_picture = false
  for line in printed.lines() {
    if line == "CLOTH" { in_picture = true }
    if line.ends_with("count from your left hand.") { sheets.counts_from_left_hand = true }
    if line.ends_with("start from your left hand.") { sheets.starts_at_left_hand = true }
    if line.ends_with("the face, which is underneath as you weave.") { sheets.is_face_down = true }
    if not line.starts_with("  ") { continue }

    words = line.words().list()
    if in_picture {
      expect number(words[0]) == sheets.picture.size + 1
      sheets.picture.push(words[1])
    } else if words is ["thread", thread, "goes", "from", "shaft", from, "to", "shaft", to] {
      sheets.moves.push(Move { thread: number(thread), from: number(from), to: number(to) })
    } else if words is ["shaft", shaft, "carries", count, _] {
      sheets.heddles.push((number(shaft), number(count.replace(",", ""))))
    } else if words[0] == "threads" {
      expect words[1] == "{sheets.threading.size + 1}-{sheets.threading.size + words.size - 2}:"
      for word in words[2..] { sheets.threading.push(number(word)) }
    } else if words[0] == "pedal" {
      expect words[2] is "raises" | "lowers"
      expect sheets.ties.is_empty() or sheets.pedals_lower == (words[2] == "lowers")
      sheets.pedals_lower = words[2] == "lowers"
      sheets.ties[number(words[1])] = words[4..].map(word => number(word))
    } else if line == "  none, since no thread is ever lowered" {
      sheets.pedals_lower = true
    } else if words[0] == "rows" {
      expect words[1] == "{sheets.order.size + 1}-{sheets.order.size + words.size - 2}:"
      for word in words[2..] {
        sheets.order.push(
          if word == "-" { [] } else { word.split('+').map(pedal => number(pedal)) }
        )
      }
    }
  }

  sheets
}

// The shaft of each thread on a loom that's threaded as the sheet says, from the right hand.
pub fn Sheets.warp(self) -> List<Int> {
  if @starts_at_left_hand { @threading.reversed() } else { @threading }
}

// Returns a warp, from the right hand, once just the threads that are listed have been moved.
pub fn Sheets.make_moves(self, warp: [Int]) -> List<Int> {
  expect @moves.map(move => move.thread).is_sorted()
  var moved = copy warp
  for move in @moves {
    at = if @counts_from_left_hand { warp.size - move.thread } else { move.thread - 1 }
    expect moved[at] == move.from and move.to != move.from
    moved[at] = move.to
  }

  moved
}

// Checks that just the shafts with threads are on the heddles sheet, and that no other is tied.
pub fn Sheets.check_shafts(self) {
  in_use = Set.of(@threading).keys().sorted()
  expect @heddles == in_use.map(shaft => (shaft, Int(@threading.count(each => each == shaft))))
  expect @ties.all((_, shafts) => shafts.all(shaft => in_use.has(shaft)))
}

// Returns a row of # and . for each step of the pedal order, as they lie on the cloth's face. Row 1
// is nearest to the weaver, so a row is read from their right hand.
pub fn Sheets.follow(self) -> List<Text> {
  from_right_hand = @warp()
  @order.map(pressed => {
    expect pressed.size <= 2
    pulled = @pulled_by(pressed)
    on_loom = from_right_hand.map(shaft => if @pedals_lower {
      not pulled.has(shaft)
    } else {
      pulled.has(shaft)
    })

    face = if @is_face_down { turned_over(on_loom) } else { on_loom }
    face.map(is_over => if is_over { "#" } else { "." }).join("")
  })
}

// Turning the cloth over swaps left with right, and over with under.
fn turned_over(row: [Bool]) -> List<Bool> { row.reversed().map(is_over => not is_over) }

// Checks that the pedals come as 1, 2, 3, and that each row takes the first that would do for it.
pub fn Sheets.check_pedal_order(self) {
  numbers = List.filled_by(@ties.size, at => at + 1)
  var met = List<Int>()
  for pressed in @order {
    for pedal in pressed { met.push_unique(pedal) }
  }

  expect met == numbers and @ties.keys() == numbers

  // No pedal, then each one alone, and then the pairs from the lowest.
  var choices: List<List<Int>> = [[]]
  for pedal in numbers { choices.push([pedal]) }
  for left in numbers {
    for right in numbers[left..] { choices.push([left, right]) }
  }

  var first_choice = Map<List<Int>, List<Int>>()
  for choice in choices { _ = first_choice.get_or_insert(@pulled_by(choice), choice) }
  for pressed in @order { expect first_choice.get(@pulled_by(pressed)) == pressed }
}

fn Sheets.pulled_by(self, pressed: [Int]) -> List<Int> {
  shafts = pressed.flat_map(pedal => @ties.get(pedal) else panic("a pedal has no ties"))
  Set.of(shafts).keys().sorted()
}

test "two pedals lower the shafts of both, and any other shaft is up" {
  ties: Map<Int, List<Int>> = Map.of_pairs([(1, [1]), (2, [2])])
  woven = Sheets { threading: [1, 2, 3], pedals_lower: true, ties, order: [[1], [1, 2], []] }
  expect woven.follow() == [".##", "..#", "###"]
}

test "threading from the wrong hand gives a mirror image, on either face" {
  woven = Sheets { threading: [1, 2, 2], ties: Map.of_pairs([(1, [1])]), order: [[1]] }
  expect woven.follow() == ["#.."]
  expect Sheets { ..woven, starts_at_left_hand: true }.follow() == ["..#"]
  expect Sheets { ..woven, starts_at_left_hand: true, is_face_down: true }.follow() == [".##"]
  expect Sheets { ..woven, is_face_down: true }.follow() == ["##."]
}

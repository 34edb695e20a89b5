// Points out threads and rows that stay on one face of the cloth, and so would fall out of it.
// They're still set up as designed.
import ./grid { Grid }

pub fn write(cloth: Grid) -> Text {
  loose("thread", cloth.transposed().rows) + loose("row", cloth.rows)
}

fn loose(noun: Str, lines: [List<Bool>]) -> Text {
  var runs = List<(Int, Int)>()
  for at, line in lines {
    if line.has(true) and line.has(false) { continue }

    number = at + 1
    if edit runs.last() is some(run) and run.1 == number - 1 {
      run.1 = number
    } else {
      runs.push((number, number))
    }
  }

  listed =
    runs.map(((first, last)) => if first == last { "{first}" } else { "{first}-{last}" }).join(", ")
  match runs {
    [] => ""
    [(first, last)] if first == last =>
      "Warning: {noun} {listed} stays on one face, and isn't woven in.\n"
    else => "Warning: {noun}s {listed} stay on one face, and aren't woven in.\n"
  }
}

// Points out threads and rows that stay on one face of the cloth, and so would fall out of it.
// They're still set up as designed.
import ./grid { Grid }

pub fn write(cloth: Grid) -> Text {
  loose("thread", cloth.transposed().rows) + loose("row", cloth.rows)
}

// Returns the first and last numbers of each run of lines that stay on one face.
fn loose_runs(lines: [List<Bool>]) -> List<(Int, Int)> {
  claim every run in result { 1 <= run.0 <= run.1 <= lines.size }
  claim every at in 0..lines.size { is_in_a_run(at + 1, result) == stays_on_one_face(lines[at]) }

  var runs = List<(Int, Int)>()
  for at, line in lines {
    invariant every run in runs { 1 <= run.0 <= run.1 <= at }

    if line.has(true) and line.has(false) { continue }

    number = at + 1
    if edit runs.last() is some(run) and run.1 == number - 1 {
      run.1 = number
    } else {
      runs.push((number, number))
    }
  }

  runs
}

spec fn stays_on_one_face(line: [Bool]) -> Bool {
  every is_over in line { is_over == line[0] }
}

spec fn is_in_a_run(number: Int, runs: [(Int, Int)]) -> Bool {
  any run in runs { run.0 <= number <= run.1 }
}

fn loose(noun: Str, lines: [List<Bool>]) -> Text {
  claim result.is_empty() == every line in lines { not stays_on_one_face(line) }

  runs = loose_runs(lines)
  prove if runs.first() is some(run) { stays_on_one_face(lines[run.0 - 1]) }
  listed =
    runs.map(((first, last)) => if first == last { "{first}" } else { "{first}-{last}" }).join(", ")
  match runs {
    [] => ""
    [(first, last)] if first == last =>
      "Warning: {noun} {listed} stays on one face, and isn't woven in.\n"
    else => "Warning: {noun}s {listed} stay on one face, and aren't woven in.\n"
  }
}

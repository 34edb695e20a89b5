// Builds larger designs from smaller ones.
//
// Each operation works in either direction. A line is a thread when it goes across, and a row when
// it goes down. `limit` is the most crossings that a result may have.
import ./grid { Grid }

pub type Direction = across | down

// Whether neighboring copies each have their own edge line, or have one in common.
pub table Edge | overlap: Size {
  separate     | 0
  shared       | 1
}

pub type Refusal = too_large | edges_differ | sizes_differ(Direction, Size, Size)

// The number of lines.
pub fn length(shape: Grid, direction: Direction) -> Size {
  if direction == :across { shape.thread_count } else { shape.rows.size }
}

// The number of crossings in each line.
pub fn breadth(shape: Grid, direction: Direction) -> Size {
  if direction == :across { shape.rows.size } else { shape.thread_count }
}

fn crossing(shape: Grid, direction: Direction, line: Size, at: Size) -> Bool {
  if direction == :across { shape.rows[at][line] } else { shape.rows[line][at] }
}

// Line i of `a` is the same as line j of `b`.
spec fn same_line(direction: Direction, a: Grid, i: Int, b: Grid, j: Int) -> Bool {
  match direction {
    :across => a.rows.size == b.rows.size
      and every row in 0..a.rows.size { a.rows[row][i] == b.rows[row][j] }
    :down => a.thread_count == b.thread_count
      and every thread in 0..a.thread_count { a.rows[i][thread] == b.rows[j][thread] }
  }
}

// Whether a shape with this many lines, each as long as those of `shape`, is over the limit.
spec fn is_too_large(lines: Int, shape: Grid, direction: Direction, limit: Int) -> Bool {
  lines * (if direction == :across { shape.rows.size } else { shape.thread_count }) > limit
}

// The size is checked before any memory is taken, since a count may be a slip of the finger.
fn build(
  direction: Direction,
  lines: i128,
  line_size: Size,
  limit: Size,
  is_over: fn(Size, Size) -> Bool,
) -> Grid {
  require lines > 0, line_size > 0

  if lines > limit / line_size { fail Refusal.too_large }
  match direction {
    :across => Grid.new(line_size, Size(lines), (row, thread) => is_over(thread, row))
    :down => Grid.new(Size(lines), line_size, (row, thread) => is_over(row, thread))
  }
}

// Lays `times` copies one after another.
pub fn repeat(shape: Grid, direction: Direction, times: Int, edge: Edge, limit: Size) -> Grid {
  require times >= 1
  spec size = length(shape, direction)
  claim if succeeds {
    length(result, direction) == times * (size - edge.overlap) + edge.overlap
  }

  claim if succeeds {
    every number in 0..times {
      every line in 0..size {
        same_line(direction, result, number * (size - edge.overlap) + line, shape, line)
      }
    }
  }

  // A repeat that adds nothing is never refused.
  spec adds_lines = times > 1 and size > edge.overlap
  claim if adds_lines and edge == :shared and not same_line(direction, shape, 0, shape, size - 1) {
    fails :edges_differ
  } else if adds_lines
      and is_too_large(times * (size - edge.overlap) + edge.overlap, shape, direction, limit) {
    fails :too_large
  } else {
    succeeds
  }

  period = length(shape, direction) - edge.overlap
  if times == 1 or period == 0 { return shape }

  line_size = breadth(shape, direction)
  if edge == :shared {
    for at in 0..line_size {
      if crossing(shape, direction, 0, at) != crossing(shape, direction, period, at) {
        fail Refusal.edges_differ
      }
    }
  }

  lines = i128(times) * period + edge.overlap
  build(
    direction,
    lines,
    line_size,
    limit,
    (line, at) => crossing(shape, direction, line % period, at),
  )
}

// Follows the shape with its reflection.
pub fn mirror(shape: Grid, direction: Direction, edge: Edge, limit: Size) -> Grid {
  claim if succeeds {
    length(result, direction) == 2 * length(shape, direction) - edge.overlap
  }

  claim if succeeds {
    every line in 0..length(shape, direction) {
      same_line(direction, result, line, shape, line)
        and same_line(direction, result, length(result, direction) - 1 - line, shape, line)
    }
  }

  claim if is_too_large(2 * length(shape, direction) - edge.overlap, shape, direction, limit) {
    fails :too_large
  } else {
    succeeds
  }

  lines = 2 * length(shape, direction) - edge.overlap
  build(
    direction,
    lines,
    breadth(shape, direction),
    limit,
    (line, at) => crossing(shape, direction, min(line, lines - 1 - line), at),
  )
}

// Returns just the reflection.
pub fn flip(shape: Grid, direction: Direction, limit: Size) -> Grid {
  claim if succeeds { length(result, direction) == length(shape, direction) }
  claim if succeeds {
    every line in 0..length(shape, direction) {
      same_line(direction, result, length(shape, direction) - 1 - line, shape, line)
    }
  }

  claim if is_too_large(length(shape, direction), shape, direction, limit) {
    fails :too_large
  } else {
    succeeds
  }

  lines = length(shape, direction)
  build(
    direction,
    lines,
    breadth(shape, direction),
    limit,
    (line, at) => crossing(shape, direction, lines - 1 - line, at),
  )
}

// Puts `second` to the right of `first`, or below it.
pub fn join(first: Grid, second: Grid, direction: Direction, limit: Size) -> Grid {
  claim if succeeds {
    length(result, direction) == length(first, direction) + length(second, direction)
  }

  claim if succeeds {
    every line in 0..length(first, direction) { same_line(direction, result, line, first, line) }
  }

  claim if succeeds {
    every line in 0..length(second, direction) {
      same_line(direction, result, length(first, direction) + line, second, line)
    }
  }

  claim if breadth(first, direction) != breadth(second, direction) {
    fails :sizes_differ(way, a, b)
      and way == direction
      and a == breadth(first, direction)
      and b == breadth(second, direction)
  } else if is_too_large(
    length(first, direction) + length(second, direction),
    first,
    direction,
    limit,
  ) {
    fails :too_large
  } else {
    succeeds
  }

  (line_size, other_size) = (breadth(first, direction), breadth(second, direction))
  if line_size != other_size { fail Refusal.sizes_differ(direction, line_size, other_size) }

  seam = length(first, direction)
  build(direction, seam + length(second, direction), line_size, limit, (line, at) => {
    if line < seam {
      crossing(first, direction, line, at)
    } else {
      crossing(second, direction, line - seam, at)
    }
  })
}

// Puts a band before the field, and its reflection after. The band is the motif, repeated along the
// field's edge and cut off where that ends.
pub fn border(field: Grid, motif: Grid, direction: Direction, limit: Size) -> Grid {
  spec band = length(motif, direction)
  claim if succeeds {
    length(result, direction) == length(field, direction) + 2 * band
  }

  claim if succeeds {
    every line in 0..length(field, direction) {
      same_line(direction, result, band + line, field, line)
    }
  }

  claim if succeeds {
    every line in 0..band {
      same_line(direction, result, length(result, direction) - 1 - line, result, line)
        and every at in 0..breadth(field, direction) {
          crossing(result, direction, line, at)
            == crossing(motif, direction, line, at % breadth(motif, direction))
        }
    }
  }

  claim if is_too_large(length(field, direction) + 2 * band, field, direction, limit) {
    fails :too_large
  } else {
    succeeds
  }

  width = length(motif, direction)
  lines = length(field, direction) + 2 * width
  build(direction, lines, breadth(field, direction), limit, (line, at) => {
    from_edge = min(line, lines - 1 - line)
    if from_edge < width {
      crossing(motif, direction, from_edge, at % breadth(motif, direction))
    } else {
      crossing(field, direction, line - width, at)
    }
  })
}

// A rectangle of crossings: a motif, a whole design, or the cloth that a setup weaves.

// `rows[row][thread]` is true where the lengthwise thread passes over that row, as seen on the
// cloth's face.
pub type Grid { pub readonly thread_count: Size, pub readonly rows: List<List<Bool>> }
  claim @thread_count > 0 and @rows.size > 0
  claim every row in @rows { row.size == @thread_count }

pub fn Grid.new(row_count: Size, thread_count: Size, is_over: fn(Size, Size) -> Bool) -> Grid {
  require row_count > 0, thread_count > 0

  rows =
    List.filled_by(row_count, row => List.filled_by(thread_count, thread => is_over(row, thread)))
  Grid { thread_count, rows }
}

// Swaps threads and rows, so that each row of the result is the path of one thread.
pub fn Grid.transposed(self) -> Grid {
  claim result.rows.size == @thread_count and result.thread_count == @rows.size
  claim every row in 0..@rows.size {
    every thread in 0..@thread_count { result.rows[thread][row] == @rows[row][thread] }
  }

  Grid.new(@thread_count, @rows.size, (thread, row) => @rows[row][thread])
}

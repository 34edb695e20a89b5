// Helpers that the tests of several modules share.
import ./grid { Grid }

// Makes a grid from rows that are separated by spaces, as in "#. .#".
pub fn drawn(picture: Str) -> Grid {
  rows = picture.words().list()
  Grid.new(rows.size, rows[0].size, (row, thread) => rows[row][thread] == '#')
}

// Helpers that the tests of several modules share.
import random
import ./grid { Grid }

// Makes a grid from rows that are separated by spaces, as in "#. .#".
pub fn drawn(picture: Str) -> Grid {
  rows = picture.words().list()
  Grid.new(rows.size, rows[0].size, (row, thread) => rows[row][thread] == '#')
}

// Whether each lift is raised by one of these pedals, or by two.
pub fn raises_all(ties: [u64], lifts: [u64]) -> Bool {
  lifts.all(lift => ties.any(a => ties.any(b => a | b == lift)))
}

// Returns different lifts that are known to need no more than `pedal_count` pedals.
pub fn planted_lifts(seed: u32, shaft_count: u8, pedal_count: Size, row_count: Int) -> List<u64> {
  var rng = random.new(seed), lifts = List<u64>()
  ties = List.filled_by(pedal_count, _ => u64(1 + rng.below((1 << shaft_count) - 1)))
  for _ in 0..row_count {
    lifts.push_unique(ties[rng.below(pedal_count)] | ties[rng.below(pedal_count)])
  }

  lifts
}

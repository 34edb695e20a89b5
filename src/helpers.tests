// Helpers that the tests of several modules share.
import random
import ./grid { Grid }

// Makes a grid from rows that are separated by spaces, as in "#. .#".
pub fn drawn(picture: Str) -> Grid {
  rows = picture.words().list()
  Grid.new(rows.size, rows[0].size, (row, thread) => rows[row][thread] == '#')
}

// Writes each row of crossings as a design has it, as in "#.".
pub fn picture_of(rows: [List<Bool>]) -> List<Text> {
  rows.map(row => row.map(is_over => if is_over { "#" } else { "." }).join(""))
}

// Whether each lift is made by one of these pedals, or by two.
pub fn makes_all(ties: [u64], lifts: [u64]) -> Bool {
  lifts.all(lift => ties.any(a => ties.any(b => a | b == lift)))
}

// Returns different lifts that are known to need no more than `pedal_count` pedals.
pub fn planted_lifts(seed: u32, shaft_count: u8, pedal_count: Size, row_count: Int) -> List<u64> {
  var rng = random.new(seed), lifts = List<u64>()
  ties = List.filled_by(pedal_count, _ => u64(1 + rng.below((1 << shaft_count) - 1)))
  for _ in 0..row_count {
    lifts.push_unique(ties[rng.below(pedal_count)] | ties[rng.below(pedal_count)])
  }

  lifts
}

// Every lift of four shafts is a number from 1 to 15, so a set of them is a number of 15 bits.
pub fn members(set: Int) -> List<u64> {
  var lifts = List<u64>()
  for lift in 1..=15 {
    if (set >> (lift - 1)) & 1 == 1 { lifts.push(u64(lift)) }
  }

  lifts
}

// The fewest pedals for each set of lifts, found by trying every set of ties.
pub fn fewest_on_four_shafts() -> List<Int> {
  var fewest = List.filled(1 << 15, 15)
  for set in 0..fewest.size {
    ties = members(set)
    var made = 0
    for a in ties {
      for b in ties { made |= 1 << (Int(a | b) - 1) }
    }

    fewest[made] = min(fewest[made], ties.size)
  }

  // Ties that make some lifts also make any part of them.
  for set in reverse 0..fewest.size {
    for bit in 0..15 { fewest[set] = min(fewest[set], fewest[set | (1 << bit)]) }
  }

  fewest
}

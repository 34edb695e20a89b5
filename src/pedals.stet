// Pedal ties, and the pedals to press for each lift. A lift is the set of shafts that rise for one
// row, with a Bool for each shaft. Shafts and pedals are counted from 0 here, and from 1 on sheets.
import ./grid { Grid }

// What the weaver's two feet do for one row.
pub type Press = rest | one(Size) | two(Size, Size)

// `ties[pedal][shaft]` is true if that pedal raises that shaft. `presses` has one for each lift.
pub data Pedaling { ties: List<List<Bool>>, presses: List<Press> }

pub fn Press.needs_only(self, pedal_count: Int) -> Bool {
  match self {
    :rest => true
    :one(pedal) => pedal < pedal_count
    :two(left, right) => left < pedal_count and right < pedal_count
  }
}

// How a loom behaves: a shaft rises if any pedal that's pressed is tied to it.
pub fn Press.raises(self, ties: [List<Bool>], shaft: Size) -> Bool {
  match self {
    :rest => false
    :one(pedal) => ties[pedal][shaft]
    :two(left, right) => ties[left][shaft] or ties[right][shaft]
  }
}

// Gives each lift a pedal of its own, unless it raises nothing.
pub fn one_pedal_each(lifts: [List<Bool>]) -> Pedaling {
  var ties = List<List<Bool>>(), presses = List<Press>()
  for lift in lifts {
    if lift.has(true) {
      presses.push(:one(ties.size))
      ties.push(lift)
    } else {
      presses.push(:rest)
    }
  }

  Pedaling { ties, presses }
}

// Every way of choosing pedals only proposes them. This check decides.
pub fn Pedaling.makes(self, lifts: Grid) -> Bool {
  claim if result {
    every row in 0..lifts.rows.size {
      every shaft in 0..lifts.thread_count {
        @presses[row].raises(@ties, shaft) == lifts.rows[row][shaft]
      }
    }
  }

  if @presses.size != lifts.rows.size { return false }
  if @ties.any(tie => tie.size != lifts.thread_count) { return false }
  if @presses.any(press => not press.needs_only(@ties.size)) { return false }

  raised =
    Grid.new(@presses.size, lifts.thread_count, (row, shaft) => @presses[row].raises(@ties, shaft))
  raised.rows == lifts.rows
}

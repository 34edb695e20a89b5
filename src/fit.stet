// Says whether a setup fits a loom, and what's short if it doesn't.
import ./masks
import ./moves
import ./setup { FaceDownReason, Setup, Shed, needs_pedals, needs_shafts }

pub type Count = Int where it >= 1, "has to be 1 or more"
pub data Loom { shafts: Count, pedals: Count, shed: Shed = :rising }

pub fn Loom.fits(self, setup: Setup) -> Bool {
  claim result == (setup.plan.shaft_count <= @shafts and setup.plan.ties.size <= @pedals)

  // A weaver who's told that it fits never reaches for a shaft or a pedal that isn't there.
  claim if result {
    every shaft in setup.plan.threading { shaft < @shafts }
  }

  claim if result {
    every press in setup.plan.order { press.needs_only(@pedals) }
  }

  setup.plan.shaft_count <= @shafts and setup.plan.ties.size <= @pedals
}

// The line that compares what a setup uses with what the loom has.
spec fn compares(line: [u8], noun: [u8], used: Int, owned: Int) -> Bool {
  both =
    "  " + noun + ": uses " + signed_decimal(used) + ", and the loom has " + signed_decimal(owned)
  line
    == if used <= owned { both } else { both + " (" + signed_decimal(used - owned) + " too few)" }
}

spec fn in_threads(count: Int) -> List<u8> {
  decimal_with_commas(count) + if count == 1 { " thread" } else { " threads" }
}

// Whether a line that rules out other setups is right about every way of weaving the design.
spec fn is_true_of(line: [u8], setup: Setup) -> Bool {
  if line.starts_with("No setup has fewer shafts") {
    needs_shafts(setup.design, setup.plan.shaft_count)
  } else if line.starts_with("No setup has fewer pedals") {
    needs_pedals(setup.design, setup.plan.ties.size)
  } else if line.starts_with("No setup") {
    line.starts_with("No setup has fewer than {setup.pedal_floor} pedals")
      and needs_pedals(setup.design, setup.pedal_floor)
  } else {
    true
  }
}

// The lines of the verdict that goes above the sheets. warp.stet refuses a saved answer by the
// exact words DOES NOT FIT THE LOOM, so an answer that said it another way would be taken as
// threaded.
pub fn Loom.summary(self, setup: Setup) -> List<Text> {
  proved require setup.moves_from is none or @fits(setup)
  spec has_enough = setup.plan.shaft_count <= @shafts and setup.plan.ties.size <= @pedals
  spec face_end = if setup.plan.face is :down { 5 } else { 4 }
  spec table_size = if setup.moves_from is none { face_end } else { face_end + 1 }
  claim result.size >= table_size and (result.size == table_size) == has_enough
  claim result[0] == if has_enough { "FITS THE LOOM" } else { "DOES NOT FIT THE LOOM" }
  claim compares(result[2], "shafts", setup.shafts_in_use, @shafts)
  claim compares(result[3], "pedals", setup.plan.ties.size, @pedals)
  claim if setup.why_face_down is some(reason) {
    match reason {
      :fewer_pedals(count) =>
        result[4] == "  face:   down, since face up uses " + signed_decimal(count) + " pedals"
      :fewer_moves(count) => result[4] == "  face:   down, since face up moves " + in_threads(count)
    }
  }

  claim if setup.moves_from is some(before) {
    result[face_end] == "  moves:  " + in_threads(moves.changes(before, setup.plan.threading))
  }

  // A weaver never gives up a design on a sentence that's false.
  claim every line in result { is_true_of(line, setup) }

  plan = setup.plan
  var lines: List<Text> = [
    if @fits(setup) { "FITS THE LOOM" } else { "DOES NOT FIT THE LOOM" },
    "  cloth:  {plan.threading.size.with_noun("thread")} by {plan.order.size.with_noun("row")}",
    "  shafts: {comparison(setup.shafts_in_use, @shafts)}",
    "  pedals: {comparison(plan.ties.size, @pedals)}",
  ]
  if setup.why_face_down is some(reason) { lines.push(face_line(reason)) }
  if setup.moves_from is some(before) {
    lines.push("  moves:  {moves.count(before, plan.threading).with_noun("thread")}")
  }

  // None of the lines so far rules out other setups.
  prove every line in lines { not line.starts_with("No setup") }

  if plan.shaft_count > @shafts {
    lines.push("No setup has fewer shafts, since each holds threads that rise in a different way.")
  }

  if plan.ties.size > @pedals { lines.append(@pedal_outlook(setup)) }
  if not @fits(setup) {
    lines.push("The design is unchanged. The sheets below are for a larger loom.")
  }

  lines
}

fn face_line(reason: FaceDownReason) -> Text {
  match reason {
    :fewer_pedals(count) => "  face:   down, since face up uses {count} pedals"
    :fewer_moves(count) => "  face:   down, since face up moves {count.with_noun("thread")}"
  }
}

// Says whether a better setup could exist, since the search for pedals may have been cut short.
fn Loom.pedal_outlook(self, setup: Setup) -> List<Text> {
  proved require setup.moves_from is none and setup.plan.ties.size > @pedals
  claim every line in result { is_true_of(line, setup) }

  // A weaver whose loom may have enough pedals after all is told so.
  claim if setup.pedal_floor <= @pedals {
    result.size == 2 and result[0].ends_with("but one with {@pedals} wasn't ruled out.")
  } else {
    result.size == 1 and result[0].ends_with("even with two pressed at once.")
  }

  if setup.pedal_floor == setup.plan.ties.size {
    return ["No setup has fewer pedals, even with two pressed at once."]
  }

  bound = "No setup has fewer than {setup.pedal_floor} pedals"
  if setup.pedal_floor > @pedals { return ["{bound}, even with two pressed at once."] }

  advice = if setup.plan.shaft_count > masks.capacity {
    "Pairs of pedals aren't searched for above {masks.capacity} shafts."
  } else {
    "To search for longer, raise --effort."
  }

  ["{bound}, but one with {@pedals} wasn't ruled out.", advice]
}

fn comparison(needed: Size, available: Count) -> Text {
  both = "uses {needed}, and the loom has {available}"
  if needed > available { "{both} ({needed - available} too few)" } else { both }
}

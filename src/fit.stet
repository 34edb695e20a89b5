// Says whether a setup fits a loom, and what's short if it doesn't.
import ./masks
import ./setup { Setup }

pub type Count = Int where it >= 1, "has to be 1 or more"
pub data Loom { shafts: Count, pedals: Count }

pub fn Loom.fits(self, setup: Setup) -> Bool {
  claim result == (setup.shaft_count <= @shafts and setup.ties.size <= @pedals)

  // A weaver who's told that it fits never reaches for a shaft or a pedal that isn't there.
  claim if result {
    every shaft in setup.threading { shaft < @shafts }
  }

  claim if result {
    every press in setup.order { press.needs_only(@pedals) }
  }

  setup.shaft_count <= @shafts and setup.ties.size <= @pedals
}

// The verdict that goes above the sheets.
pub fn Loom.summary(self, setup: Setup) -> Text {
  heading = if @fits(setup) { "FITS THE LOOM" } else { "DOES NOT FIT THE LOOM" }
  var summary = """
    {heading}
      cloth:  {setup.threading.size.with_noun("thread")} by {setup.order.size.with_noun("row")}
      shafts: {comparison(setup.shaft_count, @shafts)}
      pedals: {comparison(setup.ties.size, @pedals)}

    """
  if setup.shaft_count > @shafts {
    summary.add(
      "No setup has fewer shafts, since each holds threads that rise in a different way.\n"
    )
  }

  if setup.ties.size > @pedals { summary.add(@pedal_outlook(setup)) }
  if not @fits(setup) {
    summary.add("The design is unchanged. The sheets below are for a larger loom.\n")
  }

  summary
}

// Says whether a better setup could exist, since the search for pedals may have been cut short.
fn Loom.pedal_outlook(self, setup: Setup) -> Text {
  if setup.pedal_floor == setup.ties.size {
    return "No setup has fewer pedals, even with two pressed at once.\n"
  }

  bound = "No setup has fewer than {setup.pedal_floor} pedals"
  if setup.pedal_floor > @pedals { return "{bound}, even with two pressed at once.\n" }

  advice = if setup.shaft_count > masks.max_shafts {
    "Pairs of pedals aren't searched for above {masks.max_shafts} shafts."
  } else {
    "To search for longer, raise --effort."
  }

  "{bound}, but one with {@pedals} wasn't ruled out.\n{advice}\n"
}

fn comparison(needed: Size, available: Count) -> Text {
  both = "uses {needed}, and the loom has {available}"
  if needed > available { "{both} ({needed - available} too few)" } else { both }
}

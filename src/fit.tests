import ./helpers { drawn }
import ./setup as compiler

test "a search that's cut short says what it did and didn't rule out" {
  // These six lifts take four pedals, and counting alone shows that they take at least three.
  unsearched = compiler.compile(drawn("##.. .##. ..## #..# #.#. .#.#"), 3, 0)
  expect Loom { shafts: 4, pedals: 3 }.summary(unsearched).contains(
    "No setup has fewer than 3 pedals, but one with 3 wasn't ruled out.\nTo search for longer"
  )
  expect Loom { shafts: 4, pedals: 2 }.summary(unsearched)
    .contains("No setup has fewer than 3 pedals, even with two pressed at once.\n")
}

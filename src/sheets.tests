import random
import ./grid { Grid }
import ./weaver

// On a loom with one pedal, pairs are used wherever they help. With few steps the search is cut
// short, and leaves spare pedals and many pairs for the same row.
test "the pedals of any design are met in order, wherever the search stops" (seed: u32) {
  var rng = random.new(seed)
  design = Grid.new(Size(1 + rng.below(30)), Size(1 + rng.below(8)), (_, _) => rng.below(2) == 0)
  picture: List<Text> =
    design.rows.map(row => row.map(rises => if rises { "#" } else { "." }).join(""))
  for steps in [0, 1_000, 30_000, 300_000] {
    printed = weaver.read_sheets(write(setup.compile(design, 1, steps)))
    printed.check_pedal_order()
    expect printed.follow() == picture
  }
}

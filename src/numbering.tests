test "a pedal is dropped if lower pairs take all of its rows" {
  // In the order given, the last row would take the first two ties.
  ties: List<Mask> = [0b001, 0b110, 0b011]
  rows: List<Mask> = [0b011, 0b110, 0b111]
  pedaling = in_order_of_use(ties, rows.map(row => masks.to_list(row, 3)), 3)
  expect pedaling.ties.map(tie => masks.of(tie)) == [0b011, 0b110]
  expect pedaling.presses == [:one(0), :one(1), :two(0, 1)]
}

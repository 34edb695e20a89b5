// Diamonds, with a band of plain weave at each end.
motif slope
  ##..
  .##.
  ..##
  #..#

motif plain
  #.
  .#

quarter = slope, repeat 2 across, repeat 2 down
diamond = quarter, mirror across sharing edge, mirror down sharing edge

weave diamond, repeat 3 across sharing edge, border plain ends

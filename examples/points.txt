// A twill that turns back on itself, to make points.
motif slope
  ##..
  .##.
  ..##
  #..#

weave slope, mirror across sharing edge, repeat 2 down

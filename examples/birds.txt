// Pairs of little birds that face each other, in a frame of plain weave.
motif pájaro
  .......##...
  ......####..
  .#....##....
  .##.####....
  ..######....
  ...####.....
  ....#.#.....

motif plain
  #.
  .#

pair = pájaro, mirror across sharing edge
weave pair, repeat 3 across sharing edge, border plain around

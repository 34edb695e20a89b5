// Plain cloth, as wide as the diamonds.
motif plain
  #.#
  .#.

weave plain, repeat 21 across sharing edge, repeat 4 down

# Notes

## Open questions
- **Do the cooperative's pedals raise shafts, or pull them down?** The spec speaks of threads that
  rise, so a pedal raises the shafts that are tied to it, and two pedals raise the shafts of both.
  On a loom whose pedals pull shafts down, the same sheets weave the cloth face down. A countermarch
  loom can't take two pedals at once without special ties, and isn't provided for.
- **Should the words be in Spanish or a Mayan language?** The spec is in English, so the keywords and
  the sheets are too. Motifs can have names such as `pájaro` or `k'an`.

## Rules that must always hold
1. If I follow the sheets, every crossing comes out as I designed it.
2. Two threads share a shaft when they rise together in every row, and only then.
3. No row asks me to press more than two pedals.
4. I'm told that a design fits only if my loom has the shafts and the pedals for it. Otherwise I'm
   told what's short.
5. My design is never changed, whether it fits or not.
6. I'm told that no setup has fewer pedals only when that's true.
7. Repeats, mirrors and borders put each crossing where I said.

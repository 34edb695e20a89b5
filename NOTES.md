# Notes

## Open questions
1. Which comes first, the whole `--effort` for face down, or taking at most twice as long as face up
   alone? The effort does. The face-down search ends as soon as it can't beat face up, so the two
   seldom clash. But a design that's settled at once face up and is hard face down can take up to
   two seconds more, since stopping sooner could miss a setup that fits. A diagonal of 11 threads on
   8 pedals takes 0.07 s to fit face down, where face up is ruled out in 0.01 s.

## Rules that must always hold
1. If I follow the sheets, and turn the cloth over when they say face down, every crossing comes out
   as I designed it, and not as a mirror image.
2. Two threads share a shaft when they rise together in every row, and only then.
3. No row asks me to press more than two pedals.
4. I'm told that a design fits only if my loom has the shafts and the pedals for it. Otherwise I'm
   told what's short.
5. My design is never changed, whether it fits or not.
6. I'm told that no setup has fewer pedals only when that's true, whichever face is up.
7. Repeats, mirrors and borders put each crossing where I said.
8. As I weave from row 1, I meet the pedals in the order 1, 2, 3, with none skipped or left over.

## Other rules that a weaver would notice
- A design's top row is woven first. Face up, its left thread is at the seated weaver's right hand,
  so the cloth grows upside down, and isn't a mirror image. Face down, it's at the left hand.
- Each thread goes on exactly one shaft. Threads that never rise take a shaft too, which is tied to
  no pedal. They aren't woven in, and the warning points the weaver to them.
- A row in which nothing rises takes no pedal. Face down, that's a row of nothing but `#`.
- A search that was cut short gives DOES NOT FIT THE LOOM and exit code 1 like any other, since its
  verdict says that a fit wasn't ruled out.
- A thread or a row that stays on one face gets a warning, and is still set up as designed.
- Shafts are numbered in the order that the design first uses them. Any two pedals can be pressed
  together.
- Keywords and sheets are in English. Motifs can have names such as `pájaro` or `k'an`.
- The same design and options always give the same sheets.
- Pairs of pedals aren't searched for above 64 shafts, or above about 17,000 different rows unless
  `--effort` is raised. Each different row then gets its own pedal.
- A name begins with a letter, and goes on with letters, digits, `-`, `_` or an apostrophe. Case
  doesn't matter, and `'`, `’`, `ʼ` and `ꞌ` are the same apostrophe, but accents matter. It's defined
  once, above its first use.
- A motif's rows run until the next line that isn't a row. A blank line doesn't end a motif, since
  it's a handy way to group rows. Spaces within a row are ignored.
- The file has to be UTF-8, and only its first mistake is reported.
- A line, and any comment on it, ends at LF, CR LF, a lone CR or any other Unicode line break.
- A repeat that adds nothing, such as `repeat 1`, is never refused, even if its edges differ or the
  shape is already over `--max-crossings`.
- The picture is never wrapped, however wide the cloth is.

# Notes

## Open questions
1. Should the program try weaving a design face down? It only tries face up. The rows `#...`, `.#..`,
   `..#.` and `##.#` are said to need 4 pedals, with "No setup has fewer pedals", but with `#` and
   `.` swapped they take 3. It could say when that would fit, or print those sheets.
2. Should a thread that never rises take a shaft? It does, so a 4-shaft twill with one blank column
   doesn't fit 4 shafts, and gets a warning about that thread. The verdict could add that the
   design would fit without it.
3. Should a search that was cut short have its own heading and exit code? It gives DOES NOT FIT THE
   LOOM and 1, with a line that says a fit "wasn't ruled out". A design that fits 14 pedals can get
   that until `--effort` is raised, and from about 40 pedals the setup found can have several times
   too many.
4. Should a blank line end a motif? It doesn't, so if a `motif` line is forgotten, the rows below
   it silently join the motif above, if they're as wide. They could be refused instead.

## Rules that must always hold
1. If I follow the sheets, every crossing comes out as I designed it.
2. Two threads share a shaft when they rise together in every row, and only then.
3. No row asks me to press more than two pedals.
4. I'm told that a design fits only if my loom has the shafts and the pedals for it. Otherwise I'm
   told what's short.
5. My design is never changed, whether it fits or not.
6. I'm told that no setup has fewer pedals only when that's true.
7. Repeats, mirrors and borders put each crossing where I said.
8. As I weave from row 1, I meet the pedals in the order 1, 2, 3, with none skipped or left over.

## Other rules that a weaver would notice
- A design's top row is woven first, and its left thread is at the seated weaver's right hand. So the
  cloth grows upside down, and isn't a mirror image.
- Each thread goes on exactly one shaft. Threads that never rise count as a shaft too, which is tied
  to no pedal. A row in which nothing rises takes no pedal.
- A thread or a row that stays on one face gets a warning, and is still set up as designed.
- Shafts are numbered in the order that the design first uses them. Any two pedals can be pressed
  together.
- Keywords and sheets are in English. Motifs can have names such as `pájaro` or `k'an`.
- The same design and options always give the same sheets.
- Pairs of pedals aren't searched for above 64 shafts, or above about 17,000 different rows unless
  `--effort` is raised. Each different row then gets its own pedal.
- A name begins with a letter, and goes on with letters, digits, `-`, `_` or an apostrophe. Case
  doesn't matter, and `'`, `’`, `ʼ` and `ꞌ` are the same apostrophe, but accents matter. It's defined
  once, above its first use.
- A motif's rows run until the next line that isn't a row. Blank lines, and spaces within a row, are
  ignored. The file has to be UTF-8, and only its first mistake is reported.
- A line, and any comment on it, ends at LF, CR LF, a lone CR or any other Unicode line break.
- A repeat that adds nothing, such as `repeat 1`, is never refused, even if its edges differ or the
  shape is already over `--max-crossings`.
- The picture is never wrapped, however wide the cloth is.

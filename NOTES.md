# Notes

## Open questions
None.

## Rules that must always hold
1. If I follow the sheets, and turn the cloth over when they say face down, every crossing comes out
   as I designed it, and not as a mirror image.
2. Two threads share a shaft only if they rise together in every row. Without `--threading`, all
   that do share one.
3. No row asks me to press more than two pedals.
4. I'm told that a design fits only if my loom has the shafts and the pedals for it. Otherwise I'm
   told what's short.
5. My design is never changed, whether it fits or not.
6. I'm told that no setup has fewer pedals only when that's true, whichever face is up.
7. Repeats, mirrors and borders put each crossing where I said.
8. As I weave from row 1, I meet the pedals in the order 1, 2, 3, with none skipped or left over.
9. With `--threading`, if I move just the threads that are listed and follow the other sheets, every
   crossing comes out as I designed it, and not as a mirror image.
10. No fewer moves would do, for the face that's given.
11. With `--sinking`, I tie each pedal to just the shafts that its line lists, with nothing to work
    out by hand. The rules above then hold on a loom where a shaft is down if any pedal that's
    pressed is tied to it, and is otherwise up.
12. I never get sheets from a threading file that has the line `DOES NOT FIT THE LOOM`, or
    both a THREADING sheet and a line of nothing but numbers, with or without an `x` and a count.
    Nor do I from one that ends on a `threads` line of that sheet, with no line break after it.
13. If every row has just one shaft up, or every row just one down, a design of up to 64 shafts fits
    a loom that has the shafts, and as many pairs of pedals as the design has shafts.
14. A design of up to 16 shafts fits a loom that has the shafts, if they can be split into two sets
    so that, on either face, there's a pedal for each different way that each set is pulled. A set
    that isn't pulled at all takes no pedal.

## Other rules that a weaver would notice
- A design's top row is woven first. Face up, its left thread is at the seated weaver's right hand,
  so the cloth grows upside down, and isn't a mirror image. Face down, it's at the left hand. The
  hands are the same with `--sinking`.
- Each thread goes on exactly one shaft. Threads that no pedal pulls take a shaft too, which is tied
  to no pedal. They aren't woven in, and the warning points the weaver to them.
- A row in which no shaft is pulled takes no pedal. Face up that's a row of nothing but `.`, and face
  down of nothing but `#`. With `--sinking` it's the other way round.
- If no row takes a pedal, the ties sheet says "none, since no thread ever rises", or with
  `--sinking`, "none, since no thread is ever lowered".
- A search that was cut short gives DOES NOT FIT THE LOOM and exit code 1 like any other, since its
  verdict says that a fit wasn't ruled out.
- A thread or a row that stays on one face gets a warning, and is still set up as designed.
- Shafts are numbered in the order that the design first uses them, unless it fits and `--threading`
  gives the loom's own numbers. Any two pedals can be pressed together.
- Face down gets the whole `--effort`, even if the run then takes over twice as long as face up alone.
- Keywords and sheets are in English. Motifs can have names such as `pájaro` or `k'an`.
- The same design, threading and options always give the same sheets.
- Pairs of pedals aren't searched for above 64 shafts, or above about 17,000 different rows unless
  `--effort` is raised. Each different row then gets its own pedal, unless rule 14's split takes
  fewer.
- The ties of rules 13 and 14 are tried on a face only if it's still short of pedals after any
  search. They're then given if they take fewer pedals, even if that's still too many.
- A name begins with a letter, and goes on with letters, digits, `-`, `_` or an apostrophe. Case
  doesn't matter, and `'`, `’`, `ʼ` and `ꞌ` are the same apostrophe, but accents matter. It's defined
  once, above its first use.
- A motif's rows run until the next line that isn't a row. A blank line doesn't end a motif, since
  it's a handy way to group rows. Spaces within a row are ignored.
- A design or a threading has to be UTF-8, and only its first mistake is reported.
- A line, and any comment on it, ends at LF, CR LF, a lone CR or any other Unicode line break.
- A repeat that adds nothing, such as `repeat 1`, is never refused, even if its edges differ or the
  shape is already over `--max-crossings`.
- The picture is never wrapped, however wide the cloth is.
- With `--threading`, face down is searched only if face up is short of pedals or moves more threads.
  If that search is cut short before it finds few enough pedals, face down counts as not fitting,
  unless rule 13 or 14 gives it few enough.
- A threading's `x` is a small letter with a space on each side, and it repeats just its own line.
- In an earlier answer, the threading sheet runs to the next heading in capitals. Its thread numbers
  have to follow on, and the other sheets are ignored. A second `THREADING` line is a mistake,
  since either sheet could be the one on the loom.
- Beside an answer, any word of digits is a number, even if the loom has no such shaft. So `2027`
  alone on a line is refused, and so is a row of the picture that was cut off after its number.
  Other lines, such as `2027-01-07`, `1,2` or `1 2 x21`, are notes.
- The first line that puts an answer in doubt, such as `DOES NOT FIT THE LOOM` or a second
  `THREADING`, is reported before any mistake within its sheet. A threading's own mistakes are
  reported before a count of threads that differs from the design's.
- Threads that need an empty shaft may not get the lowest one.
- The lines of the moves sheet aren't padded into columns.

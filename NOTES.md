# Notes

## Open questions
None.

## Rules that must always hold
1. If I follow the sheets, every crossing comes out where my motifs, repeats, mirrors and borders
   put it, and not as a mirror image. I turn the cloth over when they say face down, move just the
   threads that they list, and tie each pedal to just the shafts on its line, with nothing to work
   out by hand. With `--sinking`, that's on a loom where a shaft is down if any pedal that's pressed
   is tied to it, and is otherwise up.
2. Two threads share a shaft only if they rise together in every row. Without `--threading`, all
   that do share one.
3. No row asks me to press more than two pedals.
4. As I weave from row 1, I meet the pedals in the order 1, 2, 3, with none skipped or left over.
5. The verdict is true. I'm told that a design fits only if my loom has the shafts and the pedals
   for it, and otherwise I'm told what's short. I'm told that no setup has fewer pedals only when
   none has, whichever face is up.
6. My design is never changed, whether it fits or not.
7. With `--threading`, no fewer moves would do, for the face that's given.
8. I never get sheets from a threading file that's in doubt. That's one that has the line
   `DOES NOT FIT THE LOOM`, or both a THREADING sheet and a line of nothing but numbers, with or
   without an `x` and a count, or that ends on a `threads` line of that sheet with no line break.
9. Two kinds of design always fit a loom that has the shafts:
   - One of up to 64 shafts in which every row has just one shaft up, or every row just one down,
     if the loom has as many pairs of pedals as the design has shafts.
   - One of up to 16 shafts that can be split into two sets so that, on either face, there's a pedal
     for each different way that each set is pulled. A set that isn't pulled at all takes no pedal.

## Other rules that a weaver would notice

### Designs and files
- Keywords and sheets are in English, but names such as `pájaro` or `k'an` are allowed. A name
  begins with a letter, and goes on with letters, digits, `-`, `_` or an apostrophe. Case doesn't
  matter, and `'`, `’`, `ʼ` and `ꞌ` are the same apostrophe, but accents matter. It's defined once,
  above its first use.
- A motif's rows run until the next line that isn't a row. A blank line doesn't end a motif, since
  it's a handy way to group rows. Spaces within a row are ignored.
- A repeat that adds nothing, such as `repeat 1`, is never refused, even if its edges differ or the
  shape is already over `--max-crossings`.
- A design or a threading has to be UTF-8, and only its first mistake is reported.
- A line, and any comment on it, ends at LF, CR LF, a lone CR or any other Unicode line break.

### The sheets
- The same design, threading and options always give the same sheets.
- A thread or a row that stays on one face gets a warning, and is still set up as designed. So each
  thread goes on exactly one shaft, even if no pedal is tied to that shaft.
- A row in which no shaft is pulled takes no pedal. Face up that's a row of nothing but `.`, and
  face down of nothing but `#`. With `--sinking` it's the other way round. If no row takes a pedal,
  the ties sheet says "none, since no thread ever rises", or with `--sinking`, "none, since no
  thread is ever lowered".
- The picture is never wrapped, however wide the cloth is, and the lines of the moves sheet aren't
  padded into columns.

### The search for pedals
- Any two pedals can be pressed together.
- Pairs of pedals aren't searched for above 64 shafts, or above about 17,000 different rows unless
  `--effort` is raised. Each different row then gets its own pedal, unless rule 9's split takes
  fewer.
- The ties of rule 9 are tried on a face only if it's still short of pedals after any search.
  They're then given if they take fewer pedals, even if that's still too many.
- Face down gets the whole `--effort`, even if the run then takes over twice as long as face up
  alone. With `--threading`, it's searched only if face up is short of pedals or moves more threads.
- If a face's search is cut short before it finds few enough pedals, and rule 9 doesn't give it few
  enough, that face counts as not fitting. If neither fits, the answer is DOES NOT FIT THE LOOM with
  exit code 1, even if it says that a fit wasn't ruled out.

### A threading
- A threading's `x` is a small letter with a space on each side, and it repeats just its own line.
- In an earlier answer, the threading sheet runs to the next heading in capitals. Its thread numbers
  have to follow on, and the other sheets are ignored. A second `THREADING` line is a mistake,
  since either sheet could be the one on the loom.
- Beside an answer, any word of digits is a number, even if the loom has no such shaft. So `2027`
  alone on a line is refused, and so is a row of the picture that was cut off after its number.
  Other lines, such as `2027-01-07`, `1,2` or `1 2 x21`, are notes.
- The first line that puts an answer in doubt, such as `DOES NOT FIT THE LOOM` or a second
  `THREADING`, is reported before any mistake within its sheet. The exception is a last line that
  was cut short, which comes after the mistakes above it. A threading's own mistakes are reported
  before a count of threads that differs from the design's.
- Threads that need an empty shaft may not get the lowest one.

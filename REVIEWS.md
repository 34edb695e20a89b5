# Reviews

The owner has since answered all six questions below. 1, 3, 5 and 6 are mended, as NOTES.md's rules
12 and 14 say, and 2 and 4 need no change.

## 2027-01-07, at 328fe9a: no bug found

### What was tried
- 6,000 random designs and recipes, with and without `--sinking` and `--threading`. A separate model
  wove each from its sheets, and checked the face, the hand and the fewest moves, and up to four
  shafts the fewest pedals. Each answer that moved onto a threading was given back, and moved none.
- 378 designs made from known ties, of 8 to 180 pedals. No floor was false, and no run took over 5 s.
- Byte order marks, other line ends and spaces, names like keywords or like each other, huge counts,
  and mistakes in threadings.
- An earlier answer that was cut at each byte, doubled, piped in, or reached through a link.
- 25 million crossings in one thread, in two rows and in a square, and a million different rows. The
  worst was the single thread, at 5 s and 2.8 GB.

### For the owner to decide
Each of these follows a rule in NOTES.md or README.md, but could hurt a weaver. The worst is first.

1. **Should `--threading` refuse, or warn of, an answer that says DOES NOT FIT THE LOOM?** README.md
   says "Keep each answer, and give it to the next design". But such an answer was never put on
   this loom, and if only pedals were short, it's accepted without a word. With
   `--shafts 4 --pedals 2`:
   - Set up the rows `#.#.` `.#.#`. The loom is threaded 1 2 1 2.
   - Give that answer to the twill `##..` `.##.` `..##` `#..#`. It doesn't fit, and its sheet says
     1 2 3 4.
   - Give the twill's answer to `##..` `..##`. It says FITS THE LOOM and `moves:  0 threads`, with
     pedals for shafts 1 2 and shafts 3 4.

   On the real loom, one pedal then raises every thread and the other raises none. From the first
   answer, the program rightly moves two threads.
2. **Is it acceptable that a design for a 16-pedal loom is said to be 104 pedals short?** Take the 16
   rotations of `#.#..#..........` as ties, and make a row from each of the 120 pairs. With
   `--shafts 16 --pedals 16`, the verdict is `uses 120, and the loom has 16 (104 too few)`. It does
   say that 16 "wasn't ruled out", and to raise `--effort`, but `--effort 50` gives the same after
   96 s. Of 192 designs made from 8 to 12 pedals, two were missed like this, both on 12 pedals.
3. **Should an earlier answer be refused if it stops in its THREADING sheet?** Save the answer for a
   diagonal of 12 threads, with `--shafts 12 --pedals 12`, and cut it one byte short of the end of
   `threads 11-12:  11  12`. Thread 12 is then read as on shaft 1. The same design gets
   `thread 1 goes from shaft 1 to shaft 12` and exit code 0, though none should move, and the cloth
   would be wrong. Every other cut was refused, or gave the right answer.
4. **Should the program be able to save an answer itself?** `--threading saved > saved` empties the
   file, as README.md warns, and that may be the only record of what's on the loom.

## 2027-01-07, at 3e2d3ab: no bug found

This review looked where the one above didn't. Its four questions are still open.

### What was tried
- 250 looms of 4 to 64 shafts, each taken through 12 designs in turn, with and without `--sinking`.
  Each answer that fitted was given to the next design, and a separate model changed its loom only
  by the MOVES sheets. All 2,890 cloths came out right, 1,110 of them face down, as did the warnings.
- 434 designs in weavers' own structures: one pedal to a shaft, summer and winter, and two weaves
  with a foot for each. 15 that could fit were missed, all on 12 pedals or more. See question 6.
- Answers that were quoted, rewrapped, paged, saved as UTF-16 or written in, or that had a line lost
  or doubled. Each was refused or read rightly, apart from question 5.
- Options that were repeated, misspelled or at their limits, file names that aren't UTF-8, closed and
  non-blocking streams, an output file that can't grow, and running out of memory.
- 5,000 threads that are nearly alike, 300,000 motifs, 3,000 steps in a line, and answers of 25
  million crossings given to `--threading`. None took over 5 s. A cloth built up through 1,000 names
  took 2 GB, at 1,000 threads by 4,004 rows.
- `--effort` up to 100, on up to 170,000 rows. The time grew about in step with the effort.

### For the owner to decide
Each of these follows a rule in NOTES.md or README.md, but could hurt a weaver. The worst is first.

5. **Should a file with both an answer and a threading in numbers be refused?** Two THREADING sheets
   are, "since either sheet could be the one on the loom". But numbers above or below an answer are
   ignored without a word. Save the answer for examples/diamonds.txt with `--shafts 4 --pedals 4`.
   Rethread the loom for plain cloth, and note that at the end of the file, as the lines `1 2 x 21`
   and `1`. Given that file, the diamonds get `moves:  0 threads` and exit code 0, and the cloth
   would be wrong. Given those two lines alone, they rightly get 19 moves.
6. **Is it acceptable that flipping a design decides whether it fits 8 shafts and 12 pedals?** This
   is question 2 on a commoner loom. Take the rows `..##` `#.#.` `#.##` `..#.` `.#..` for the odd
   threads, and `.#..` `#.#.` `#..#` `.##.` `#.##` `##.#` `###.` for the even ones. Make 35 rows of 8
   threads, pairing the first odd row with each even row, then the second, and so on. A pedal for
   each of the 12 weaves that, but the verdict is `uses 13, and the loom has 12 (1 too few)`. With
   `flip across` or `flip down`, it fits. The verdict does say that 12 "wasn't ruled out", and here
   `--effort 10` finds them.

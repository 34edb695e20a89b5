# Motifs to Loom Setup

This program tells a weaver whether a design fits their foot loom, and how to set the loom up for
it. You describe the design with motifs, repeats, mirrors and borders. The program prints a
threading, pedal ties and a pedal order, with a picture of the cloth that they weave.

## A first design

This design is in examples/points.txt. Each column of the motif is a lengthwise thread, with `#`
where it passes over a row and `.` where it passes under. The last line mirrors the motif sideways,
and then weaves it twice.

    // A twill that turns back on itself, to make points.
    motif slope
      ##..
      .##.
      ..##
      #..#

    weave slope, mirror across sharing edge, repeat 2 down

Build the program once. Then give it the design, and say how many shafts and pedals your loom has:

    stet build -o loom
    ./loom examples/points.txt --shafts 4 --pedals 4

It prints this answer:

    FITS THE LOOM
      cloth:  7 threads by 8 rows
      shafts: uses 4, and the loom has 4
      pedals: uses 4, and the loom has 4

    THREADING
    The shaft for each thread. Seated at the loom, start from your right hand.
      threads 1-7:  1  2  3  4  3  2  1

    HEDDLES
      shaft 1 carries 2 threads
      shaft 2 carries 2 threads
      shaft 3 carries 2 threads
      shaft 4 carries 1 thread

    PEDAL TIES
      pedal 1 raises shafts 1 2
      pedal 2 raises shafts 2 3
      pedal 3 raises shafts 3 4
      pedal 4 raises shafts 1 4

    PEDAL ORDER
    The pedals for each row.
      rows 1-8:  1  2  3  4  1  2  3  4

    CLOTH
    Rebuilt from the sheets above. # is a thread over the row, and . is one under.
    Thread 1 is at the left. Row 1 is woven first, so you'll see it grow upside down.
      1  ##...##
      2  .##.##.
      3  ..###..
      4  #..#..#
      5  ##...##
      6  .##.##.
      7  ..###..
      8  #..#..#

The lines at the top are the verdict, and the rest are the sheets that you take to the loom.

- THREADING gives the shaft for each thread. Start from the hand that it names, or the cloth will
  be a mirror image.
- HEDDLES says how many heddles each shaft needs.
- PEDAL TIES lists the shafts to tie to each pedal.
- PEDAL ORDER gives the pedal to press for each row. If it says `1+2`, press both at once.
- CLOTH shows what those sheets weave, so that you can compare it with your design.

## Writing a design

A design can have several motifs, and can build larger shapes from them:

    // Diamonds, with a band of plain weave at each end.
    motif slope
      ##..
      .##.
      ..##
      #..#

    motif plain
      #.
      .#

    diamond = slope, mirror across sharing edge, mirror down sharing edge
    weave diamond, repeat 3 across sharing edge, border plain ends

A line such as `diamond = ...` names a shape for the lines below, and the one `weave` line says what
to weave. Both take a name and then any steps, which apply from left to right. Wherever a step says
`across`, it can say `down`. A comment begins with `//`.

| Step | What it does | `##.` becomes |
|-|-|-|
| `repeat 2 across` | lays copies in a line | `##.##.` |
| `mirror across` | adds the reflection | `##..##` |
| `mirror across sharing edge` | the same, turning on a single thread | `##.##` |
| `repeat 2 across sharing edge` | overlaps the copies by one thread. The two edges have to be alike | (`#.#` becomes `#.#.#`) |
| `flip across` | gives just the reflection | `.##` |
| `beside NAME` | puts NAME at the right. Both need as many rows | |
| `above NAME` | puts NAME below. Both need as many threads | |
| `border NAME sides` | repeats NAME down the left side, and reflects that on the right | |
| `border NAME ends` | repeats NAME along the top, and reflects that at the bottom | |
| `border NAME around` | the sides, and then the ends, which take the corners | |

A border's last repeat is cut off where the cloth ends. A step that would make more than 25 million
crossings is taken for a mistyped count, unless you raise `--max-crossings`.

## Whether a design fits

Of these two larger designs, the first fits its loom and the second doesn't:

    ./loom examples/diamonds.txt --shafts 4 --pedals 4    # fits, with two pedals at once
    ./loom examples/birds.txt --shafts 8 --pedals 8       # doesn't fit: it uses 13 and 9

If a design doesn't fit, the verdict says what's short, and the sheets are for a larger loom. If
pedals are short, it also says whether fewer are impossible on both faces of the cloth, or just
weren't found.

The exit code is 0 if the design fits, 1 if it doesn't, 2 for a mistake in the design, the
threading or the command, and 3 if the sheets couldn't be written. A run ends with 141 if its
reader stops early, as `head` does, and with 102 if memory runs out.

### Two pedals at once

Each row takes one pedal if the loom has enough for that. Otherwise the program looks for the fewest
pedals, with up to two pressed at once. That takes up to about two seconds for each face, and
usually settles the matter up to about 12 pedals. `--effort 10` searches ten times as long.

Pedals are numbered as you meet them from row 1, whether or not the design fits, and every pedal on
the ties sheet is pressed in some row. A pair has its smaller number first. A row takes one pedal if
one will do, and otherwise the pair with the lowest first number, and then the lowest second.

The search can miss a setup that would fit. But at any effort, two kinds of design fit a loom that
has the shafts:
- A satin of up to 64 shafts fits if the loom has as many pairs of pedals as the design has shafts.
  That means any design in which every row has just one shaft up, or every row just one down. Seven
  pedals make 21 pairs.
- Two weaves on up to 16 shafts fit if each can have a foot. That means that the shafts can be split
  into two sets so that, on one face or the other, there's a pedal for each different way that each
  set is pulled.

### Weaving face down

Some designs take fewer pedals with the face of the cloth underneath, so that a thread rises where
the design has `.`. On a bare loom, which is one that isn't threaded yet, face up comes first. If
that uses more pedals than the loom has, a setup is worked out face down too, by the same rules and
with the same threading, even if shafts are short. You get that setup if it uses fewer pedals than
face up, whether or not it fits. The verdict then has a `face:` line, you thread from your left
hand, and you turn the cloth over to see the picture.

## Pedals that pull shafts down

The sheets are for a loom whose pedals raise shafts, where two pedals raise the shafts of both. If
yours pull shafts down, as on a counterbalance loom, add `--sinking`:

    ./loom examples/diamonds.txt --shafts 4 --pedals 4 --sinking

Tie each pedal to just the shafts on its line, and follow the other sheets as they're written.

    PEDAL TIES
      pedal 1 lowers shaft 2
      pedal 2 lowers shaft 4
      pedal 3 lowers shaft 1
      pedal 4 lowers shaft 3

Two pedals lower the shafts of both, and any shaft that isn't pulled down is up. So the pedal order,
the number of pedals and the face can differ from those without `--sinking`, and the sheets of the
two answers mustn't be mixed. Countermarch looms aren't provided for.

## Two designs on one warp

`--threading FILE` says what's on the loom now, and the answer then moves as few threads as it can.
Keep each answer that you thread, and give the next design the last one that you really threaded:

    ./loom examples/diamonds.txt --shafts 4 --pedals 4 > diamonds.sheets
    ./loom examples/plain.txt --shafts 4 --pedals 4 --threading diamonds.sheets > plain.sheets

From a bare loom, the plain cloth's sheet would change 21 of the 43 threads. Here only the pedals
are tied again:

    FITS THE LOOM
      cloth:  43 threads by 8 rows
      shafts: uses 4, and the loom has 4
      pedals: uses 2, and the loom has 4
      moves:  0 threads

Save each answer under a new name, since `>` empties its file before the program can read it. If any
threads do move, a MOVES sheet lists them, and the threading sheet shows the loom afterward:

    MOVES
    Move just these threads. Seated at the loom, count from your left hand.
      thread 7 goes from shaft 1 to shaft 5

An answer that says DOES NOT FIT THE LOOM is refused, whatever the options are now. You can add
comments and notes in words to an answer, but not a line of nothing but numbers, which could be
another threading. The THREADING sheet alone will do, so long as a line break follows its last
`threads` line. Without one it may have been cut short, and is refused.

In place of an answer, you can write out each thread's shaft, starting from your right hand as you
sit at the loom. Put spaces or line breaks between them. A line that ends with `x 12` stands for 12
copies of its numbers, and comments and blank lines are as in a design.

    // 50 threads, from my right hand
    1 2 3 4 x 12
    1 2

The threading has to have as many threads as the design, and no shaft above `--shafts`, which can
be at most 64 with this option. A design that doesn't fit gets the same answer as without it.

- Shafts keep the loom's numbers, and threads keep their places across the warp. Empty shafts may be
  used. One that's left empty is tied to no pedal, isn't on the heddles sheet and isn't counted.
- Threads that are alike may stay on different shafts. Those that move all go to one: the lowest
  where some like them stay, if there is one.
- Face up, the design's thread 1 is at your right hand, and face down it's at your left, so the two
  may need different moves. If both have few enough pedals, you get the one with fewer moves, and
  face up on a tie. The pedals for a face are chosen just as on a bare loom.
- A threading is written the same way with `--sinking`, and an answer for either kind of loom can
  be given to the other.

## What's proved, and what's only tested

In short, it's proved that the threading, ties and pedal order on the sheets weave every crossing of
the design, and that the verdict on whether they fit is true. Reading your files, finding few pedals
and naming the hand to start from are only tested.

What's proved holds for every design, with or without `--sinking`, in every run that finishes. That
leaves out a run that ends with 141 or 102. What's only tested has been tried on many examples. The
proofs begin once the design and any threading have been read, and end with the words that are
printed. Below, a shaft is "pulled" if any pedal that's pressed is tied to it.

### Your design

It's proved that:
- The program writes no file, so your design is never changed.
- Each `repeat`, `mirror`, `flip`, `beside`, `above` or `border` that isn't refused puts every
  crossing in its place.
- A step that's written correctly is refused only if it would pass `--max-crossings`, if the edges
  that a repeat shares differ, or if two shapes that it joins differ in length where they meet.

Reading the options and the design file is only tested, and so is taking a line's steps in order.
That includes how far `sharing edge` overlaps, and that `border NAME around` adds the sides and then
the ends. The tests compare generated designs with a plain model of the language.

### The setup for a bare loom

It's proved that:
- The setup reproduces every crossing on the cloth's face, whether that's up or down, and even if
  the search for pedals was cut short.
- Two threads share a shaft exactly when they rise together in every row. No shaft is empty, and
  shafts are numbered in the order that the threads first use them.
- No row takes more than two pedals. A row takes none if nothing is pulled, one if one will do, and
  otherwise the lowest pair.
- From row 1, you meet the pedals in the order 1, 2, 3, with none skipped or left over. A pair has
  its smaller number first.
- If the loom has a pedal for each different row on the face that's given, no row takes two. If it
  has that many for face up, the setup is face up. If it has that many for either face, it's never
  short of pedals. A row where nothing is pulled isn't counted.
- The setup is face down only if the verdict's count of pedals for face up is more than the loom
  has, and more than face down uses.

It's only tested that:
- The search finds few pedals, and rules out as many as it can. The proofs would allow a pedal for
  each different row, with "wasn't ruled out". From about 12 pedals up, a design that could fit
  sometimes gets just that. The tests try all ties on four shafts, and designs that were made from
  a known number of pedals.
- Satins fit, and so do two weaves with a foot for each. The tests generate both at every width, on
  either face and for both kinds of loom.
- The count for face up is that of the face-up setup, and face down is given whenever its search
  would find fewer. The tests search each face in full. They also check the verdict against all ties
  on both faces, for every set of rows on four threads.

### The setup with `--threading`

The program can't tell whether the file matches your loom, since an answer that fits may never have
been threaded. So give it the last answer that you really threaded.

It's proved that:
- A threading that's accepted has as many threads as the design, all on shafts that the loom has.
- A design that fits a bare loom still fits, and one that doesn't gets the bare loom's answer.
- The moves start from your threading, in reverse if the setup is face down. Once they're made, the
  setup reproduces every crossing on the cloth's face.
- Threads that move and are alike go to one shaft, the lowest where some like them stay, if any do.
- A shaft without threads is tied to no pedal, and isn't counted.
- You meet the pedals in order, and each row takes none, one or the lowest pair, as above. If the
  face is the same as on a bare loom, so are the number of pedals and the pedal order.

A library chooses which threads keep each shaft, and the program checks that choice on every run,
before it prints anything. That the check always passes is only tested, and a run would stop with a
panic if it didn't. It's proved that once it passes:
- No fewer moves would do for the face that's given, with any threading, ties and pedal order on the
  loom's shafts.
- The face differs from a bare loom's only by turning from up to down, and only if every face-up
  setup would move more threads.
- If the loom has a pedal for each different row face down, no face-down setup moves fewer threads
  than the answer does.

It's only tested that:
- A threading is read correctly, including the hand that an earlier answer names. An answer is
  refused if it didn't fit, has numbers beside it or was cut short.
- Face down gets the pedals that its own search would find, and is given whenever those are few
  enough and it moves fewer threads. The count of moves for face up isn't too low. The tests search
  each face in full.

### The answer that's printed

It's proved that:
- The output is the verdict, the warnings and the sheets for the design that was read. The exit code
  is 3 if writing them fails, and otherwise 0 if the design fits and 1 if it doesn't.
- The verdict is FITS THE LOOM exactly when the loom has enough shafts and enough pedals for the
  setup that was found. It gives both counts, and how many are short. If the setup is face down, it
  says so, with the count of pedals or moves for face up. On a threaded loom, it says how many
  threads move.
- "No setup has fewer shafts", "No setup has fewer pedals" and "No setup has fewer than N pedals"
  are printed only when they're true. Only these lines rule out other setups. They cover every
  threading, set of ties and pedal order, on any number of shafts and with either face up. They
  assume that each thread is on one shaft, that the pedals all raise shafts or all lower them, and
  that at most two are pressed at once.
- Read word by word, the sheets give the setup's moves, threading, heddles, ties and pedal order,
  and the picture gives the design's rows. Each pedal's line says `lowers` with `--sinking`, and
  `raises` without it.

It's only tested that:
- The sheets name the correct hand to start or count from, which is what prevents a mirror image.
  Their other instructions, spacing and line breaks are only tested too. A simulated weaver reads
  them back, threads from the hand that they name or moves just the listed threads, weaves on the
  kind of loom that the ties name, and turns the cloth over if they say so.
- The verdict's other lines are correct, and so are the messages on standard error.
- A thread or a row that stays on one face gets a warning, with the right number. Only the part that
  picks them out is proved.
- A run finishes, in good time and without a panic. It's proved that no row is left without pedals,
  but some indexes and sums are checked as the program runs. The scripts in test/ try the largest
  designs.

# Reviews

## 2027-01-07, after `--offcuts`
I found one bug, which is about time. I found no wrong layout, count, shopping list or verdict, and no panic.

### Bug: a generous `--memory` makes a room that's settled in a second take minutes
Input: a room 28 across by 46 down, with two fixtures.

```sh
rows() { yes "$2" | head -n "$1"; }
{
  rows 12 ............................
  rows  1 '#######.....................'
  rows  9 '#######.......##############'
  rows  2 '#######.....................'
  rows 22 ............................
} | tmp/main -c 2x3 -c 1x6 -m 8G
```

**The right answer** is `1 cut: the fewest cuts possible`, in a second or so. The program itself gives that in 0.2 s at 16M, with no states dropped, so the room needs no more work or memory than that.

**What it did:** it gave the same verdict, with the same 180 tiles in all, after three and a half minutes.

| `-m` | 16M | 64M | 1G | 4G | 8G |
|-|-|-|-|-|-|
| Time | 0.2 s | 1.3 s | 23 s | 87 s | 208 s |
| Peak memory | 2 MiB | 5 MiB | 68 MiB | 241 MiB | 479 MiB |

README.md warns that a hard room's time grows with "the memory that the search fills". But none of these runs came near filling it, and the wait bought nothing. A fitter has good reason to set a high limit, since README.md and the error messages both suggest more memory.

It isn't rare. Of about 1,350 random rooms of up to 36 by 50, ten were settled in under a second at 16M, and took from 35 to 80 s for the same verdict at 2G. One is a bare room, 27 across by 49 down, with `-c 2x2 -c 1x6`: 0.5 s at 16M, and over a minute at 2G.

### For the owner to decide
These all follow README.md and NOTES.md, so I don't count them as bugs.

1. **`--hide-cuts --offcuts` can buy more tiles than the ticket's rule does.** This is the open question in NOTES.md. Two rows of `.#.#.......` with `-c 2x6` take 3 tiles with both options, and 2 by the ticket's rule, whose third piece would have a sawn edge on show. In the example house it costs no tile. I'd keep it.
2. **A square piece can pass over an offcut that it could use with no flaw.** Take the rows `..#..#..` twice and `######.#` three times, with `-c 2x7 -t 1x3 --hide-cuts --offcuts`. The third 2 by 2 piece is listed as cut at its top and has floor below it, so it gets a second 2x7 tile. Turned, with its sawn ends against the walls on its left and right, it would come from the first.
3. **The cut list doesn't say which end of an offcut to keep.** Two rows of `.#.......` with `-c 2x6 --hide-cuts --offcuts` get 0 flaws, and a piece "from an offcut (see row 1, column 1), 1 cut: right". A fitter who saws it off the end that's already sawn has a cut edge on show. Only README.md says to keep the factory end, and the fitter may have just the printout.
4. **"The best found" can be far from the best, and depends on which way the room is drawn.** README.md's room of 29 by 31, with a fixture on rows 2 and 3, columns 26 to 29, and `-c 1x2`, gets 31 cuts at 16M and 3 at 64M. Its mirror image gets 5 at 64M.
5. **A very long room can take minutes at the default limit,** with nothing printed meanwhile. A bare corridor 23 squares wide with `-c 6x12` takes 1.6 s at a length of 620, 27 s at 902, and 7 minutes at 1,004, for "the best found".
6. **A narrow L-shaped hallway can be refused as too wide.** One that's 11 wide with arms of 70 gets "the floor is 70 squares across" with `-c 3x6`. On the house's grid, those arms are 7 m.

### What I tried
- About 1,750 random rooms against an exact solver of my own, with and without flaws. Those were rooms of up to 9 by 22, and winding passages up to 84 across with tiles up to 100 long. The flaws, cuts and pieces all matched, and so did "no layout exists" in the rooms that had none.
- A checker of my own on those and on 280 rooms of up to 60 by 150. It read the picture, the cut list, the offcuts, the shopping list and the last line.
- 150 rooms, each mirrored both ways and flipped over its diagonal, and several of the house's floors in one drawing. No verdict contradicted another.
- Peak memory in about 400 runs, with large tiles and at many limits. It stayed at least 1.9 MiB under the limit. So too with a command line of 10,000 options at 8M, by 1.5 MiB. One of 60,000 took 22 MiB, as README.md warns.
- The largest and widest drawings, and one square more. A byte order mark, CRLF, tabs, bad UTF-8, an empty or endless file, a folder, the program's own output, a full disk, and sizes and limits at their edges.

## 2027-01-07, a second look at the same code
I looked where the review above didn't: the number of pieces, whole tiles in large rooms, large tiles, and how an answer changes with the limit. I found one more bug. I found no broken rule, false verdict or panic.

### Bug: "a few more" pieces can be two and a half times as many
Input: a room 33 across by 34 down, with a fixture in one corner. On a 10 cm grid, the tiles are 80 by 80 cm and 10 by 20 cm.

```sh
rows() { yes "$2" | head -n "$1"; }
{
  rows  4 '#######..........................'
  rows 30 .................................
} | tmp/main -c 1x2 -c 8x8 --hide-cuts --min-strip 2
```

**The right answer** has about 82 tiles, or fewer. The program itself lays the same drawing upside down (pipe it through `tac`) in 82, with no flaws or cuts, and that layout can be turned back. README.md says that where the pieces aren't settled, a layout "may have a few more". The ticket "Stop once the cuts are settled" accepted "a few more" too.

**What it did:** it laid 206 tiles, and nothing in the output hints that 124 of them could be saved. It does the same at 16M and at 256M.

| Drawing | 8x8 | 1x2 | In all | Last line |
|-|-|-|-|-|
| As above | 11 | 195 | 206 | 0 flaws, 0 cuts: the fewest flaws possible |
| Upside down | 15 | 67 | 82 | The same |

It happens without the options about flaws as well. A room 36 across by 51 down, with a fixture on rows 37 to 51, columns 1 to 6, gets 160 tiles with `-t 1x1 -c 1x2 -c 6x6`, and 93 upside down.

I tried about 1,070 random rooms of up to 36 by 54, mostly with a large tile and a small one. In 25, one mirror image took over a fifth more tiles than another, for the same verdict. That's a low count, since I left out any run that took over 1.5 s.

### For the owner to decide
README.md and NOTES.md allow these, so I don't count them as bugs.

1. **"Raise --memory" can be the wrong advice, since a higher limit can lose a layout.** Take a room 30 across by 51 down, with a fixture on rows 45 to 51, columns 1 and 2, and `-t 1x1 -t 2x12`. At 16M it gets "0 cuts: the fewest cuts possible" in 0.5 s. At 24M, 32M, the default and 128M it gets exit code 4 and no layout. It's laid again at 256M, or at the default if it's drawn upside down.
2. **A higher limit can also cost cuts, or the verdict.** README.md only says that more memory may find a better layout.
   - A bare room 35 across by 50 down, with `-t 1x1 -c 2x12 --hide-cuts`, is settled at 16M with 0 cuts and 140 tiles. At 32M it gets 1 cut. At the default it gets "the best found", with 0 cuts and 324 tiles.
   - A room 34 across by 43 down, with `-t 1x1 -c 3x3 -t 3x6`, gets 5 cuts at 16M and 54 at 20M. Its fixtures are on rows 16 to 28, columns 1 to 3; rows 38 to 43, columns 24 to 34; and rows 1 and 2, columns 29 to 34.
3. **There can still be a long wait for "0 cuts: the best found",** which that ticket called a fault. A bare room 36 across by 46 down takes 18 s for it with `-t 1x3`, where no layout could have a cut. SPEC.md requires those words once states have been dropped.
4. **On a 5 cm grid, ordinary rooms are often slow at the default limit.** Of 109 rooms of up to 3.2 by 4.2 m with common tiles, 17 took over 70 s. A bare one, 29 across by 65 down, takes 102 s with `-c 8x12` for 9 cuts, "the best found", and gets as few in 6 s at 11M. README.md's times are for coarser drawings, and it doesn't advise the coarsest grid that will do.

### What I tried
- 580 floors built from a known layout of whole tiles, up to 84 by 400, with tiles up to 127 long and widths at the edges of one, two and four words. None was called impossible, and none with a cut was called the fewest. At the low limits that I gave them, 68 got exit code 4, and I stopped 6 after 40 s.
- Every bare room of up to 50 by 60 with `-t 1x2 -m 16M`, against the known rule for which rooms tatami mats can cover. All 693 that have a layout got one. Of the rest, 621 were called impossible and 461 got exit code 4.
- 3,000 rooms with whole tiles only. I ran 1,545 of those that were laid again with cutting allowed, and each still got 0 cuts.
- About 880 rooms at three limits and upside down. No run beat one that was called the fewest.
- Each floor of the house, repeated 2 and 8 times, and as often as the default limit allows. The counts were that many times one floor's, apart from three of the longest, which I stopped after a minute.
- About 370 rooms and corridors with tiles of up to 60x120. None failed or went over its limit, though I stopped five corridors after a minute.
- Peak memory with the search filling limits of 100M to 3,000M, and with the longest drawings at 8M to 1G, of up to 833,945 squares. It always stayed under the limit.
- Other spellings of sizes and options, repeated options, a link, a pipe that stalls for 35 s, and closed input, output and error streams.

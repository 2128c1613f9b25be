# Reviews

## 2027-01-07, after `--offcuts`
I found one bug, which is about time. I found no wrong layout, count, shopping list or verdict, and no panic.

### Bug: a generous `--memory` makes a room that's settled in a second take minutes
Input: a room 28 across by 46 down, with two fixtures.

```sh
rows() { yes "$2" | head -n "$1"; }
{
  rows 12 ............................
  rows  1 '#######.....................'
  rows  9 '#######.......##############'
  rows  2 '#######.....................'
  rows 22 ............................
} | tmp/main -c 2x3 -c 1x6 -m 8G
```

**The right answer** is `1 cut: the fewest cuts possible`, in a second or so. The program itself gives that in 0.2 s at 16M, with no states dropped, so the room needs no more work or memory than that.

**What it did:** it gave the same verdict, with the same 180 tiles in all, after three and a half minutes.

| `-m` | 16M | 64M | 1G | 4G | 8G |
|-|-|-|-|-|-|
| Time | 0.2 s | 1.3 s | 23 s | 87 s | 208 s |
| Peak memory | 2 MiB | 5 MiB | 68 MiB | 241 MiB | 479 MiB |

README.md warns that a hard room's time grows with "the memory that the search fills". But none of these runs came near filling it, and the wait bought nothing. A fitter has good reason to set a high limit, since README.md and the error messages both suggest more memory.

It isn't rare. Of about 1,350 random rooms of up to 36 by 50, ten were settled in under a second at 16M, and took from 35 to 80 s for the same verdict at 2G. One is a bare room, 27 across by 49 down, with `-c 2x2 -c 1x6`: 0.5 s at 16M, and over a minute at 2G.

### For the owner to decide
These all follow README.md and NOTES.md, so I don't count them as bugs.

1. **`--hide-cuts --offcuts` can buy more tiles than the ticket's rule does.** This is the open question in NOTES.md. Two rows of `.#.#.......` with `-c 2x6` take 3 tiles with both options, and 2 by the ticket's rule, whose third piece would have a sawn edge on show. In the example house it costs no tile. I'd keep it.
2. **A square piece can pass over an offcut that it could use with no flaw.** Take the rows `..#..#..` twice and `######.#` three times, with `-c 2x7 -t 1x3 --hide-cuts --offcuts`. The third 2 by 2 piece is listed as cut at its top and has floor below it, so it gets a second 2x7 tile. Turned, with its sawn ends against the walls on its left and right, it would come from the first.
3. **The cut list doesn't say which end of an offcut to keep.** Two rows of `.#.......` with `-c 2x6 --hide-cuts --offcuts` get 0 flaws, and a piece "from an offcut (see row 1, column 1), 1 cut: right". A fitter who saws it off the end that's already sawn has a cut edge on show. Only README.md says to keep the factory end, and the fitter may have just the printout.
4. **"The best found" can be far from the best, and depends on which way the room is drawn.** README.md's room of 29 by 31, with a fixture on rows 2 and 3, columns 26 to 29, and `-c 1x2`, gets 31 cuts at 16M and 3 at 64M. Its mirror image gets 5 at 64M.
5. **A very long room can take minutes at the default limit,** with nothing printed meanwhile. A bare corridor 23 squares wide with `-c 6x12` takes 1.6 s at a length of 620, 27 s at 902, and 7 minutes at 1,004, for "the best found".
6. **A narrow L-shaped hallway can be refused as too wide.** One that's 11 wide with arms of 70 gets "the floor is 70 squares across" with `-c 3x6`. On the house's grid, those arms are 7 m.

### What I tried
- About 1,750 random rooms against an exact solver of my own, with and without flaws. Those were rooms of up to 9 by 22, and winding passages up to 84 across with tiles up to 100 long. The flaws, cuts and pieces all matched, and so did "no layout exists" in the rooms that had none.
- A checker of my own on those and on 280 rooms of up to 60 by 150. It read the picture, the cut list, the offcuts, the shopping list and the last line.
- 150 rooms, each mirrored both ways and flipped over its diagonal, and several of the house's floors in one drawing. No verdict contradicted another.
- Peak memory in about 400 runs, with large tiles and at many limits. It stayed at least 1.9 MiB under the limit. So too with a command line of 10,000 options at 8M, by 1.5 MiB. One of 60,000 took 22 MiB, as README.md warns.
- The largest and widest drawings, and one square more. A byte order mark, CRLF, tabs, bad UTF-8, an empty or endless file, a folder, the program's own output, a full disk, and sizes and limits at their edges.

# Notes

## Rules that must always hold
1. Every floor square is covered exactly once, and no tile covers a fixture or anything outside the room.
2. Four tile corners never meet at one point.
3. A tile is only cut if I said that it may be, and the tiles on the shopping list are enough to make every piece. No part of a tile is used twice.
4. I'm only given a verdict when no edge states were dropped to save memory, and then it's true. "The fewest cuts" means that no layout has fewer, "the fewest flaws" that none has fewer flaws, or as few with fewer cuts, and "no layout exists" that there's none. The search for fewer pieces never costs me a verdict.
5. If a tile larger than 1x1 may be cut and my input is accepted, I get a layout that keeps every rule, with any limit and any options.
6. The program stays within the memory limit that I state, if my command line is no longer than README.md allows.
7. Every flaw in a layout is marked, listed and counted. If it says 0 flaws, following the printout alone leaves none. This has one limit: a tile's third or later piece has to be sawn across the tile like the earlier ones, and its line doesn't say so. A square offcut could be sawn the other way, which may put a sawn side on show, and a piece doesn't pass over it for that. In nearly 2,000 runs on ordinary rooms, none took a square offcut with floor along its sides.
8. `--offcuts` never changes the layout, and never makes me buy more of any tile.
9. Raising the memory limit never costs me a layout or a verdict, and never gives a layout that's worse by flaws and then cuts.
10. Asking for fewer flaws never gives me more of them. With `--hide-cuts`, `--min-strip` or both, the layout is no worse, by flaws and then cuts, than the one that's printed with neither at that limit. With both, it may be worse than with one alone.

## Other rules
- A cut is one straight pass, and the saw takes nothing. Pieces are rectangles, so no tile is notched around a fixture.
- Cuts are counted by the piece, with or without `--offcuts`. So two halves of one tile count as two cuts, and a piece that's sawn at both ends counts as one, and is thin only once.
- A cut piece may lie anywhere, even in the open floor, and its corners count like any tile's.
- Only cuts have flaws, so a whole tile is never thin, and nor is a plank for being narrow. A strip is measured from its cut edge to the opposite side, and a square that only touches a cut's corner doesn't put it on show.
- On show and thin are one flaw each, so a cut can have two, and a piece four. Only those that the given options count are named.
- Giving either option about flaws changes the cut list and the last line, even if nothing can be flawed, as with `--min-strip 1`.
- A cut piece comes from the tile that gives it the fewest flaws, then from the one that takes the fewest cuts, then from the smallest, and then from the first that was given. That's chosen before offcuts are shared.
- A piece that's fewer squares down than its tile, as that's turned, is cut at its top or bottom, and one that's fewer across at its left or right, as in the drawing. Under either option it's cut at a side with no floor along it if there's one, and then at the first of top, bottom, left, right.
- A piece with one cut keeps its tile's full breadth, and what remains of its tile or offcut is its own offcut. Of two that are equally short, the one that was left first is taken. A piece with two cuts has a tile of its own, and leaves no offcut.
- States only count as dropped to save memory if a sweep filled the limit's last tier. Then even a layout with 0 cuts is only the best found, whatever a later sweep finds. A quick sweep, which leaves states out to save time, has memory to spare, and so does a lower tier. Ignoring a state that can't beat a known layout isn't dropping it.
- A quick sweep's layout is called the fewest once anything better has been ruled out, by a lower bound on the cost or by a sweep that dropped nothing.
- The look for fewer pieces takes at most seven eighths of the memory of the tier that gave the verdict. If several layouts tie, any of them may be printed, and their shopping lists can differ.
- Brick bond uses whichever brick gives the fewest flaws, and then the fewest cuts.
- The same input and limit always give the same layout, and a room that gets a verdict at one limit gets the same layout at every higher one.
- What's above the limit's last tier only goes to hold a larger drawing. Each size of tile beyond the first 100 counts as one of the drawing's squares.
- K, M and G are powers of 1,024. No more than 64G is used, whatever the limit.
- Each size of tile may be given only once, and 2x3 and 3x2 are one size. One that the layout doesn't use is left off the shopping list, and the list has no spares.
- Every count has commas between its thousands. The number of a row or a column has none.
- Rows and columns are numbered from 1 as in the drawing, and a cut piece is listed by its top left square. From column 1,000 on, the picture numbers only the even columns.

# Notes

## Rules that must always hold
1. Every floor square is covered exactly once, and no tile covers a fixture or anything outside the room.
2. Four tile corners never meet at one point.
3. A tile is only cut if I said that it may be, and the tiles on the shopping list are enough to make every piece. No part of a tile is used twice.
4. I'm only given a verdict when no edge states were dropped to save memory, and then it's true. "The fewest cuts" means that no layout has fewer, "the fewest flaws" that none has fewer flaws, or as few with fewer cuts, and "no layout exists" that there's none. The search for fewer pieces never costs me a verdict.
5. If a tile larger than 1x1 may be cut and my input is accepted, I get a layout that keeps every rule, with any limit and any options.
6. The program stays within the memory limit that I state, if my command line is no longer than README.md allows.
7. Every flaw in a layout is marked, listed and counted. If it says 0 flaws, following the printout alone leaves none. This has one limit: a tile's third or later piece has to be sawn across the tile like the earlier ones, and its line doesn't say so. A square offcut could be sawn the other way, which may put a sawn side on show, and a piece doesn't pass over it for that. In nearly 2,000 runs on ordinary rooms, none took a square offcut with floor along its sides.
8. `--offcuts` never changes the layout, and never makes me buy more of any tile.
9. Raising the memory limit never costs me a layout or a verdict, and never gives a layout that's worse by flaws and then cuts.
10. Asking for fewer flaws never gives me more of them. With `--hide-cuts`, `--min-strip` or both, the layout is no worse, by flaws and then cuts, than the one that's printed with neither at that limit. With both, it may be worse than with one alone.

## Other rules
- One cut is one straight pass across a tile. A piece that's smaller than its tile in one direction takes one cut, and in both directions two. Pieces are rectangles, so no tile is notched around a fixture.
- Without `--offcuts`, each piece comes from a tile of its own. With it, pieces with one cut may share a tile. Either way, two halves of one tile count as two cuts.
- A piece with one cut keeps its tile's full breadth one way, and is cut to length the other way. The rest of the tile is its offcut, and the saw takes nothing. A piece with two cuts has a tile of its own, and leaves no offcut.
- With `--offcuts`, each piece in the cut list in turn takes the shortest offcut that's from its size of tile, has its breadth and is long enough, or else a new tile. A tie goes to the offcut that was left first. What remains is that piece's offcut, and counts as left at that piece's turn.
- A piece's size of tile is chosen before offcuts are shared, so it never takes an offcut of another size, even one that would fit.
- A tile's first two pieces each keep one of its factory ends, opposite the listed side. With `--hide-cuts`, the second is always listed as "from the factory end of an offcut", and a piece that has floor along that end can't be a tile's third or later piece. A piece that's sawn at both ends still counts one cut, and is thin only once.
- A cut piece may lie anywhere, even in the open floor. `--hide-cuts` and `--min-strip` count flaws, and forbid nothing.
- With either option, the best layout has the fewest flaws, then the fewest cuts, and then the fewest pieces that the brief look finds.
- With `--hide-cuts`, a cut edge is on show if a floor square lies along any part of it. A square that only touches its corner doesn't count.
- With `--min-strip N`, a cut is thin if it leaves fewer than N squares from the cut edge to the piece's opposite side. Only cuts have flaws, so a whole tile is never thin, and nor is a plank for being narrow.
- On show and thin are one flaw each, so a cut can have two, and a piece four. Only those that the given options count are named.
- A piece that's fewer squares down than its tile, as that's turned, is cut at its top or bottom, and one that's fewer across at its left or right. Sides are as in the drawing.
- A tile may be turned by a quarter turn, so 2x3 and 3x2 are the same tile.
- The corner of a wall or a fixture isn't a tile corner, so three tiles may meet there. A cut piece's corners count like any tile's.
- A quick sweep leaves states out to save time, with memory to spare, so that isn't dropping them to save memory. Its layout is called the fewest cuts, or flaws, once fewer have been ruled out with no state dropped: by a lower bound on the cost, or by a sweep that dropped none.
- Once the verdict is certain, the search looks only briefly for fewer pieces, by quick sweeps that take at most seven eighths of the memory of the tier that settled it. The layout has the fewest pieces if that look settles them, and otherwise the fewest that it found. If several layouts tie, any of them may be printed, and their shopping lists can differ.
- If the sweeps find nothing cheaper, the floor is laid in brick bond, with whichever brick gives the fewest flaws, and then the fewest cuts. Only if no tile larger than 1x1 may be cut can the program give up on a room that has a layout.
- A cut piece comes from the tile that gives it the fewest flaws, then from the one that takes the fewest cuts, then from the smallest, and then from the first that was given.
- Once its tile is chosen, it's cut at a side with no floor along it if there's one, under either option, and then at the first of top, bottom, left, right.
- Giving either option changes the cut list and the last line, even if nothing can be flawed, as with `--min-strip 1`.
- The search is run within 8M, then 16M, 64M, 256M and so on by fours, as far as the limit allows, and stops at the first of those tiers that gives a verdict. What's above the last tier goes unused, apart from holding a larger drawing. So a room that's settled at one limit gets the same layout, in the same time, at every higher one.
- A search in a lower tier has memory to spare, like a quick sweep, so what it drops doesn't cost a higher tier's verdict.
- Even a layout with 0 cuts is only called the best found if any sweep filled the limit's last tier and dropped states, whatever a later one found.
- Ignoring a state that can't lead to anything cheaper than a known layout isn't dropping it.
- Each size of tile may be given only once. One that the layout doesn't use is left off the shopping list, and the list has no spares.
- Every count has commas between its thousands. The number of a row or a column has none.
- Rows and columns are numbered from 1 as in the drawing, and a cut piece is listed by its top left square. From column 1,000 on, the picture numbers only the even columns.
- The drawing's rectangle may have about 800 squares for each megabyte of the limit beyond the first six, which is 47,513 by default. Each size of tile beyond the first 100 counts as one of those squares.
- K, M and G are powers of 1,024. No more than 64G is used, whatever the limit.
- The same input and limit always give the same layout.

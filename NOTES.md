# Notes

## Open questions
None.

## Rules that must always hold
1. Every floor square is covered exactly once.
2. No tile covers a fixture, or anything outside the room.
3. Four tile corners never meet at one point.
4. A tile is only cut if I said that it may be, and the shopping list has a tile for every piece.
5. A layout is called the fewest cuts only when no edge states were dropped to save memory, and then no layout has fewer. The same goes for telling me that there's no layout.
6. The search for fewer pieces never costs me that verdict.
7. If a tile larger than 1x1 may be cut and my input is accepted, I get a layout that keeps every rule, within my memory limit.
8. The program stays within the memory limit that I state, if my command line is no longer than README.md allows.

## Other rules
- One cut is one straight pass across a tile. A piece that's smaller than its tile in one direction takes one cut, and in both directions two. Pieces are rectangles, so no tile is notched around a fixture.
- Offcuts aren't used again. Each piece comes from a tile of its own, so two halves of one tile count as two cuts and two tiles.
- A cut piece may lie anywhere, even in the open floor.
- A tile may be turned by a quarter turn, so 2x3 and 3x2 are the same tile.
- The corner of a wall or a fixture isn't a tile corner, so three tiles may meet there. A cut piece's corners count like any tile's.
- A quick sweep leaves states out to save time, with memory to spare, so that isn't dropping them to save memory. Its layout is called the fewest cuts once fewer have been ruled out with no state dropped: by a lower bound on the cost, or by a sweep that dropped none.
- Once it's certain that no layout has fewer cuts, the search looks only briefly for fewer pieces, by quick sweeps that take at most seven eighths of its memory. The layout has the fewest pieces if that look settles them, and otherwise the fewest that it found. If several layouts tie on both, any of them may be printed, and their shopping lists can differ.
- If the sweeps find nothing cheaper, the floor is laid in brick bond, with whichever brick takes the fewest cuts. Only if no tile larger than 1x1 may be cut can the program give up on a room that has a layout.
- A cut piece comes from the tile that takes the fewest cuts, and then from the smallest.
- Even a layout with 0 cuts is only called the best found if any sweep filled the memory and dropped states, whatever a later one found.
- Ignoring a state that can't lead to anything cheaper than a known layout isn't dropping it.
- Each size of tile may be given only once. One that the layout doesn't use is left off the shopping list, and the list has no spares.
- Rows and columns are numbered from 1 as in the drawing, and a cut piece is listed by its top left square. From column 1,000 on, the picture numbers only the even columns.
- The drawing's rectangle may have about 800 squares for each megabyte of the limit beyond the first six, which is 47,513 by default. Each size of tile beyond the first 100 counts as one of those squares.
- K, M and G are powers of 1,024. No more than 64G is used, whatever the limit.
- The same input and limit always give the same layout.

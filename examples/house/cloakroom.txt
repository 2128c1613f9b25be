...####...
...####...
...####...
...####...
...####...
...####...
...####...
..........
..........
..........
.......###
.......###
.......###
.......###
..........
..........

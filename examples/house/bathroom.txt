#################....
#################....
#################....
#################....
#################....
#################....
#################....
.....................
.....................
.....................
.....................
.....................
..............#######
..............#######
..............#######
..............#######
.....................
.....................
.....................
................#####
................#####
................#####
................#####
................#####
................#####
.....................
.....................

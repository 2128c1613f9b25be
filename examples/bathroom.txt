#####....
#####....
.........
.......##
.......##
.........
...   ...

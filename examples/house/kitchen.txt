######........................
######........................
######........................
######........................
######........................
######........................
######........................
######........................
######........................
######........................
######........................
######........................
######........................
######........................
######........................
######........................
######........................
######........................
######........................
######........................
######........................
######........................
######........................
######........................
######........................
######........................
######........................
######........................
######........................
######........................
######........................
..............................
..............................
..............................
..............................
..............................
..............................
..............................
..............................
..............................
..............................

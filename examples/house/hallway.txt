............
............
............
............
............
............
............
............
............
............
............
............
............
............
............
............
............
............
............
............
............
............
............
............
............
........####
........####
........####
........####
........####
........####
........####
........####
........####
........####
........####
........####
........####
........####
........####
........####
........####
........####
........####
........####
........####
........####
........####
........####
........####
........####
........####
........####
........####
........####
............
............
............
............
............
............
............
............
............
............
............
............
............
............
............
............
............
............
............
............
............
............
............
............
............

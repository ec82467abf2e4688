// A chessboard has 12,988,816 domino tilings.
board
........
........
........
........
........
........
........
........

tile
##

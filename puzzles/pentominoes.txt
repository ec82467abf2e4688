// The twelve pentominoes extend a central square to a chessboard in 520 ways: Dana Scott's 65, each
// in 8 rotations and reflections.
board
........
........
........
...##...
...##...
........
........
........

tile once
.##
##.
.#.

tile once
#####

tile once
####
#...

tile once
##..
.###

tile once
###
##.

tile once
###
.#.
.#.

tile once
#.#
###

tile once
#..
#..
###

tile once
#..
##.
.##

tile once
.#.
###
.#.

tile once
####
.#..

tile once
##.
.#.
.##

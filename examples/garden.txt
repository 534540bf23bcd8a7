// A large flower in the middle, with two smaller shapes wherever they fit.
persimmon
....#....
...###...
..#####..
.#######.
#########
.#######.
..#####..
...###...
....#....

lattice
.#.#.
#####
.###.
#####
.#.#.

cross
.#.
###
.#.

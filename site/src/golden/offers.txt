##               2   6   6   4   4   8   4   4   10  10  10  10  10  10  10  10  10  20  10  10  12  12  12  6   12  6   6   6   6   6   12  6   12  12  6   6   6   12  6   6   6   6   12  6   6   6   6   12  12  6   12  6   6   6
###              6   3   6   12  12  12  12  12  30  15  15  15  15  15  15  15  30  -   15  30  12  -   12  12  24  12  18  18  12  12  12  12  6   12  12  12  12  12  12  6   12  12  6   6   12  12  6   12  24  12  12  12  12  18
##/#.            6   6   3   12  12  12  12  12  15  30  15  15  15  30  15  30  15  15  15  15  6   6   12  12  6   12  12  6   12  12  12  12  12  6   6   12  12  6   6   12  6   6   6   12  12  6   6   12  12  12  12  12  12  6
####             4   12  12  4   8   8   8   8   20  20  20  20  20  40  40  40  20  -   20  40  24  -   24  12  -   -   12  12  24  12  24  -   24  24  24  12  12  12  24  12  24  24  24  -   24  12  12  12  -   12  -   12  24  12
##/##            4   12  12  8   4   16  16  8   40  20  20  20  20  -   -   20  -   -   40  20  -   -   -   24  -   48? -   12  -   12  -   -   -   -   -   -   12  24  48  24  24  -   48  -   -   24  12  24  -   -   -   24  24  -
###/.#.          8   12  12  8   16  4   8   8   20  40  20  40? 20  20  -   40  40? 20  20  -   24  24  24  24  24  -   24  24  -   24  24  -   24  24  -   24  24  24  24  24  24  -   24  -   24  24  24  24  24  -   24  24  24  24
##./.##          4   12  12  8   16  8   4   8   20  20  20  20  20  40  20  20  20  40  20  20  12  24  24  12  12  24  12  12  12  12  12  24  24  24  12  12  24  24  24  12  12  12  12  12  12  12  24  24  24  24  24  24  12  12
###/#..          4   12  12  8   8   8   8   4   20  20  20  20  20  20  20  20  20  40  20  20  24  24  24  12  24  12  24  12  12  12  24  12  24  24  12  24  12  24  12  12  12  12  24  12  12  24  12  24  24  12  24  12  12  12
##./.##/.#.      10  30  15  20  40  20  20  20  5   -   10  10  10  10  20  20  10  10  10  10  30  30  30  30  30  30  30  30  30  30  30  -   -   30  -   30  30  30  -   30  30  30  30  30  30  -   -   -   30  30  30  -   30  30
#####            10  15  30  20  20  40  20  20  -   5   10  10  10  20  -   20  -   -   10  -   -   -   -   -   -   -   -   -   -   30  -   -   -   -   -   -   30  -   -   30  -   -   -   -   -   60? 30  -   -   -   -   -   -   30
####/#...        10  15  15  20  20  20  20  20  10  10  5   20  10  10  10  10  10  -   10  10  30  -   30  30  30  30  -   30  30  30  30  -   30  30  30  30  30  30  30  30  30  30  30  -   30  30  30  30  -   30  -   30  30  30
###./..##        10  15  15  20  20  40? 20  20  10  10  20  5   10  10  10  10  10  -   10  10  30  -   30  30  30  30  30  30  30  30  30  -   -   30  -   30  30  30  -   30  30  30  30  30  30  30  -   -   -   30  30  30  30  30
###/##.          10  15  15  20  20  20  20  20  10  10  10  10  5   10  10  10  10  20  10  10  30  -   30  30  30  30  -   30  30  30  30  -   30  30  30  30  30  30  30  30  30  30  30  -   30  30  30  30  -   -   30  30  30  30
###/.#./.#.      10  15  30  40  -   20  40  20  10  20  10  10  10  5   20  10  -   20  10  10  -   -   -   30  -   30  -   -   30  -   -   -   30  -   -   -   30  30  -   -   30  -   -   -   -   -   -   -   30  30  30  -   -   -
###/#.#          10  15  15  40  -   -   20  20  20  -   10  10  10  20  5   10  10  -   10  20  -   -   -   -   -   30  60? 30  -   -   -   -   -   -   -   -   -   30  -   -   -   30  -   -   30  30  -   -   -   -   30  30  -   -
###/#../#..      10  15  30  40  20  40  20  20  20  20  10  10  10  10  10  5   30? -   10  20  -   -   30  -   -   30  -   -   -   -   -   -   -   -   -   -   30  -   60? 30  -   -   60? 30  -   -   -   60? -   30  -   30  30  30
##./.##/..#      10  30  15  20  -   40? 20  20  10  -   10  10  10  -   10  30? 5   -   10  20  30  -   -   30  30  -   -   30  30  30  -   -   -   -   30  30  -   30  -   30  30  -   -   30  30  -   -   -   -   -   -   -   30  30
.#./###/.#.      20  -   15  -   -   20  40  40  10  -   -   -   20  20  -   -   -   5   10  -   -   -   -   -   -   -   -   -   -   -   -   -   -   -   -   -   -   -   -   -   -   -   -   -   -   -   -   -   -   -   -   -   -   -
####/.#..        10  15  15  20  40  20  20  20  10  10  10  10  10  10  10  10  10  10  5   10  30  30  30  30  30  30  30  30  30  30  30  30  -   30  30  30  30  30  30  -   30  30  30  -   -   30  -   60? 30  30  30  30  30  30
##./.#./.##      10  30  15  40  20  -   20  20  10  -   10  10  10  10  20  20  20  -   10  5   -   -   -   -   30  30  -   30  -   30  -   -   -   30  -   -   -   -   -   -   30  -   -   -   -   -   -   -   -   -   30  -   30  30
##../.###/..#.   12  12  6   24  -   24  12  24  30  -   30  30  30  -   -   -   30  -   30  -   6   12  12  12  12  12  12  12  24  24  12  -   24  12  24  12  12  12  12  24  12  12  12  12  12  12  24  12  24  -   12  24  24  12
.#../####/..#.   12  -   6   -   -   24  24  24  30  -   -   -   -   -   -   -   -   -   30  -   12  6   12  12  24  12  24  24  12  -   12  12  -   12  -   -   24  12  24  -   12  24  -   -   -   -   -   -   12  24  -   -   24  -
###./..##/..#.   12  12  12  24  -   24  24  24  30  -   30  30  30  -   -   30  -   -   30  -   12  12  6   24  12  24  12  24  12  12  12  24  24  12  -   12  24  12  -   12  24  12  12  12  12  24  -   24  12  12  12  24  12  -
###/##./.#.      6   12  12  12  24  24  12  12  30  -   30  30  30  30  -   -   30  -   30  -   12  12  24  6   12  12  24  12  12  12  12  12  12  24  12  12  12  12  12  12  12  12  12  12  12  12  12  12  24  12  12  12  12  12
##./###/.#.      12  24  6   -   -   24  12  24  30  -   30  30  30  -   -   -   30  -   30  30  12  24  12  12  6   24  12  12  12  -   12  -   24  24  12  24  12  24  24  -   12  24  24  -   36? 12  24  24  12  -   24  -   -   12
##../.###/.#..   6   12  12  -   48? -   24  12  30  -   30  30  30  30  30  30  -   -   30  30  12  12  24  12  24  6   24  12  12  12  24  12  24  36? 12  12  12  24  12  24  12  24  48? 12  24  -   24  -   12  12  12  24  12  -
##./.##/##.      6   18  12  12  -   24  12  24  30  -   -   30  -   -   60? -   -   -   30  -   12  24  12  24  12  24  6   24  12  -   -   -   -   -   -   12  -   12  -   -   24  24  36  -   24  12  -   24  24  -   12  24  -   12
##./###/..#      6   18  6   12  12  24  12  12  30  -   30  30  30  -   30  -   30  -   30  30  12  24  24  12  12  12  24  6   12  12  -   12  24  12  24  12  12  12  12  24  18  24  24  24  12  12  24  24  -   24  12  24  12  24
##./.##/.#./.#.  6   12  12  24  -   -   12  12  30  -   30  30  30  30  -   -   30  -   30  -   24  12  12  12  12  12  12  12  6   12  12  12  12  12  12  24  24  24  24  12  12  12  -   24  12  24  24  48? 12  12  24  24  12  24
#####/#....      6   12  12  12  12  24  12  12  30  30  30  30  30  -   -   -   30  -   30  30  24  -   12  12  -   12  -   12  12  6   12  12  12  12  12  24  12  12  12  12  12  12  -   -   12  24  12  12  -   12  12  12  12  18
#####/.#...      12  12  12  24  -   24  12  24  30  -   30  30  30  -   -   -   -   -   30  -   12  12  12  12  12  24  -   -   12  12  6   12  12  12  12  12  24  12  24  12  24  36? 12  -   12  12  48? 12  12  12  12  12  12  -
#####/..#..      6   12  12  -   -   -   24  12  -   -   -   -   -   -   -   -   -   -   30  -   -   12  24  12  -   12  -   12  12  12  12  6   -   12  24  -   12  24  24  24  12  -   48? 12  24  24  -   -   12  12  -   12  12  -
###/.#./.#./.#.  12  6   12  24  -   24  24  24  -   -   30  -   30  30  -   -   -   -   -   -   24  -   24  12  24  24  -   24  12  12  12  -   6   12  12  12  24  12  24  12  -   -   24  24  -   -   24  12  24  12  12  48? -   -
##./.#./.##/.#.  12  12  6   24  -   24  24  24  30  -   30  30  30  -   -   -   -   -   30  30  12  12  12  24  24  36? -   12  12  12  12  12  12  6   12  24  24  12  24  24  12  12  24  -   24  24  24  12  12  24  12  24  12  24
##./.#./.#./.##  6   12  6   24  -   -   12  12  -   -   30  -   30  -   -   -   30  -   30  -   24  -   -   12  12  12  -   24  12  12  12  24  12  12  6   24  24  12  24  12  12  24  -   24  24  24  24  -   -   12  -   12  12  18
####./...##      6   12  12  12  -   24  12  24  30  -   30  30  30  -   -   -   30  -   30  -   12  -   12  12  24  12  12  12  24  24  12  -   12  24  24  6   12  12  12  12  12  12  12  24  12  12  48? 12  -   24  12  12  12  12
####/##..        6   12  12  12  12  24  24  12  30  30  30  30  30  30  -   30  -   -   30  -   12  24  24  12  12  12  -   12  24  12  24  12  24  24  24  12  6   12  12  12  12  24  24  12  12  24  12  12  24  12  12  12  12  -
####/#.#.        12  12  6   12  24  24  24  24  30  -   30  30  30  30  30  -   30  -   30  -   12  12  12  12  24  24  12  12  24  12  12  24  12  12  12  12  12  6   12  12  12  12  12  -   24  12  12  12  12  12  12  12  24  12
####/#..#        6   12  6   24  48  24  24  12  -   -   30  -   30  -   -   60? -   -   30  -   12  24  -   12  24  12  -   12  24  12  24  24  24  24  24  12  12  12  6   12  24  24  24  24  12  12  24  -   -   12  36? 12  12  24
####/#.../#...   6   6   12  12  24  24  12  12  30  30  30  30  30  -   -   30  30  -   -   -   24  -   12  12  -   24  -   24  12  12  12  24  12  24  12  12  12  12  12  6   24  24  12  24  12  24  24  12  -   12  48? 12  12  18
##../.###/...#   6   12  6   24  24  24  12  12  30  -   30  30  30  30  -   -   30  -   30  30  12  12  24  12  12  12  24  18  12  12  24  12  -   12  12  12  12  12  24  24  6   12  12  24  12  24  12  -   24  24  12  12  12  18
###./#.##        6   12  6   24  -   -   12  12  30  -   30  30  30  -   30  -   -   -   30  -   12  24  12  12  24  24  24  24  12  12  36? -   -   12  24  12  24  12  24  24  12  6   12  12  12  24  24  24  -   24  12  12  12  24
###./.###        12  6   6   24  48  24  12  24  30  -   30  30  30  -   -   60? -   -   30  -   12  -   12  12  24  48? 36  24  -   -   12  48? 24  24  -   12  24  12  24  12  12  12  6   12  12  12  24  12  24  -   12  -   -   36?
###../..###      6   6   12  -   -   -   12  12  30  -   -   30  -   -   -   30  30  -   -   -   12  -   12  12  -   12  -   24  24  -   -   12  24  -   24  24  12  -   24  24  24  12  12  6   12  -   -   24  -   24  -   12  12  18
###./..##/...#   6   12  12  24  -   24  12  12  30  -   30  30  30  -   30  -   30  -   -   -   12  -   12  12  36? 24  24  12  12  12  12  24  -   24  24  12  12  24  12  12  12  12  12  12  6   24  24  24  -   12  12  12  24  12
####/.##.        6   12  6   12  24  24  12  24  -   60? 30  30  30  -   30  -   -   -   30  -   12  -   24  12  12  -   12  12  24  24  12  24  -   24  24  12  24  12  12  24  24  24  12  -   24  6   24  12  -   12  24  24  -   12
###/###          6   6   6   12  12  24  24  12  -   30  30  -   30  -   -   -   -   -   -   -   24  -   -   12  24  24  -   24  24  12  48? -   24  24  24  48? 12  12  24  24  12  24  24  -   24  24  6   12  -   24  -   12  12  -
###/##./#..      12  12  12  12  24  24  24  24  -   -   30  -   30  -   -   60? -   -   60? -   12  -   24  12  24  -   24  24  48? 12  12  -   12  12  -   12  12  12  -   12  -   24  12  24  24  12  12  6   -   -   24  12  24  12
.#../####/.#..   12  24  12  -   -   24  24  24  30  -   -   -   -   30  -   -   -   -   30  -   24  12  12  24  12  12  24  -   12  -   12  12  24  12  -   -   24  12  -   -   24  -   24  -   -   -   -   -   6   12  24  -   -   -
####/.#../.#..   6   12  12  12  -   -   24  12  30  -   30  30  -   30  -   30  -   -   30  -   -   24  12  12  -   12  -   24  12  12  12  12  12  24  12  24  12  12  12  12  24  24  -   24  12  12  24  -   12  6   12  24  12  -
###/.#./##.      12  12  12  -   -   24  24  24  30  -   -   30  30  30  30  -   -   -   30  30  12  -   12  12  24  12  12  12  24  12  12  -   12  12  -   12  12  12  36? 48? 12  12  12  -   12  24  -   24  24  12  6   24  12  -
###/#.#/#..      6   12  12  12  24  24  24  12  -   -   30  30  30  -   30  30  -   -   30  -   24  -   24  12  -   24  24  24  24  12  12  12  48? 24  12  12  12  12  12  12  12  12  -   12  12  24  12  12  -   24  24  6   12  -
###./..#./..##   6   12  12  24  24  24  12  12  30  -   30  30  30  -   -   30  30  -   30  30  24  24  12  12  -   12  -   12  12  12  12  12  -   12  12  12  12  24  12  12  12  12  -   12  24  -   12  24  -   12  12  12  6   18
##../.##./..##   6   18  6   12  -   24  12  12  30  30  30  30  30  -   -   30  30  -   30  30  12  -   -   12  12  -   12  24  24  18  -   -   -   24  18  12  -   12  24  18  18  24  36? 18  12  12  -   12  -   -   -   -   18  6

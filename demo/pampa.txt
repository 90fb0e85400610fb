// The start of a Spanish terminal typeface.
cell 6 11
name Pampa
baseline 8

// Accents. The flat tilde is for capitals, which leave only two rows above them.

draw acute
.#
#.
hook top 0 1
save

draw dot
#
hook top 0 0
save

draw dieresis
#.#
hook top 1 0
save

draw tilde
.##.#
#..#.
hook top 2 1
save

draw tilde/flat
####
hook top 2 0
save

draw cedilla
.#
##
hook bottom 1 0
save

// Small letters. The anchor leaves one blank row between a letter and its accent.

draw a
.###.
....#
.####
#...#
.####
at 0 4
anchor top 2 -2
save

draw b
#....
#....
####.
#...#
#...#
#...#
####.
at 0 2
save

draw c
.###.
#....
#....
#...#
.###.
at 0 4
anchor bottom 2 5
save

draw d
....#
....#
.####
#...#
#...#
#...#
.####
at 0 2
save

draw e
.###.
#...#
#####
#....
.###.
at 0 4
anchor top 2 -2
save

draw g
.####
#...#
#...#
#...#
.####
....#
.###.
at 0 4
save

draw l
.##..
..#..
..#..
..#..
..#..
..#..
.###.
at 0 2
save

draw m
##.#.
#.#.#
#.#.#
#.#.#
#.#.#
at 0 4
save

draw n
#.##.
##..#
#...#
#...#
#...#
at 0 4
anchor top 2 -2
save

draw o
.###.
#...#
#...#
#...#
.###.
at 0 4
anchor top 2 -2
save

draw p
####.
#...#
#...#
#...#
####.
#....
#....
at 0 4
save

draw r
#.##.
##..#
#....
#....
#....
at 0 4
save

draw s
.####
#....
.###.
....#
####.
at 0 4
save

draw t
.#...
.#...
####.
.#...
.#...
.#..#
..##.
at 0 2
save

draw u
#...#
#...#
#...#
#..##
.##.#
at 0 4
anchor top 2 -2
save

draw y
#...#
#...#
#...#
#...#
.####
....#
.###.
at 0 4
save

draw dotless-i
.##..
..#..
..#..
..#..
.###.
at 0 4
anchor top 2 -2
save

// Capitals and digits. The acute needs two rows, so Á gets a shorter A.

draw A
.###.
#...#
#...#
#####
#...#
#...#
#...#
at 0 2
anchor top 2 -2
save

draw A/short
.###.
#...#
#...#
#####
#...#
#...#
at 0 3
anchor top 2 -2
save

draw I
.###.
..#..
..#..
..#..
..#..
..#..
.###.
at 0 2
save

draw N
#...#
##..#
##..#
#.#.#
#..##
#..##
#...#
at 0 2
anchor top 2 -2
save

draw O
.###.
#...#
#...#
#...#
#...#
#...#
.###.
at 0 2
save

draw zero
.###.
#...#
#...#
#.#.#
#...#
#...#
.###.
at 0 2
save

draw one
..#..
.##..
..#..
..#..
..#..
..#..
.###.
at 0 2
save

define a a
define b b
define c c
define d d
define e e
define g g
define l l
define m m
define n n
define o o
define p p
define r r
define s s
define t t
define u u
define y y
define A A
define I I
define N N
define O O
define 0 zero
define 1 one

define i dotless-i dot
define í dotless-i acute
define á a acute
define é e acute
define ó o acute
define ú u acute
define ü u dieresis
define ñ n tilde
define ç c cedilla:touch
define Á A acute
define Ñ N tilde

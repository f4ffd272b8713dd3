#!/bin/sh
# Runs the built program, $PROGRAM, on two maps of a million cells whose answers are known.
set -eu

# Prints a map of 1,000 by 1,000 cells. The argument is an awk expression for the cell at x and y.
grid() {
  awk "BEGIN {
    for (y = 1; y <= 1000; y++) { for (x = 1; x <= 1000; x++) printf \"%s \", ($1); print \"\" }
  }"
}

expect_row() {
  tr -s ' ' < table | grep -qxF -- "$1" || { echo "expected '$1' in:"; head table; exit 1; }
}

expect_shades() {
  found=$(grep -c '^<path fill' map.svg)
  [ "$found" = "$1" ] || { echo "expected $1 shades, but got $found"; exit 1; }
  [ "$(tail -n 1 map.svg)" = '</svg>' ] || { echo 'the picture is cut short'; exit 1; }
}

# An open plain, with depots in two corners.
grid 2 > plain
printf '%s\n' 'depot 1 1 West' 'depot 1000 1000 East' 'address 1000 1 Tie' 'address 900 800 Farm' > places
"$PROGRAM" plain places -o map.svg -w 100 -n 50 > table
expect_row 'Tie West 1998'
expect_row 'Farm East 600'
expect_shades 20

# 100,000 delays that each cover the whole plain, a wall across it, and East shut.
{
  awk 'BEGIN { for (n = 0; n < 100000; n++) print "slow 1 1 1000 1000 1 Snow", n }'
  printf '%s\n' 'close 1 500 1000 500 Wall' 'shut East'
} > closures
"$PROGRAM" plain places -o map.svg -c closures > table
expect_row 'Tie West 99901998 West 1998 later'
expect_row 'Farm - unreachable East 600 lost'
expect_row '1 lost, 0 moved, 1 later, 0 same'
expect_shades 4

# 100,000 large crawls. Those that start at column x take x minutes, and some of them span every row.
# So each later column takes x + 3 with the snow, and the first keeps its usual 2.
{
  awk 'BEGIN {
    for (n = 0; n < 100000; n++) { x = n % 1000 + 1; print "crawl", x, 1, 1000, 1000 - n % 97, x, "Works" }
  }'
  printf '%s\n' 'slow 2 1 1000 1000 3 Snow' 'shut East'
} > closures
"$PROGRAM" plain places -o map.svg -c closures > table
expect_row 'Tie West 503496 West 1998 later'
expect_row 'Farm West 409744 East 600 moved'

# Each has its line in a tooltip, and 3,000 of them share one with another.
[ "$(grep -c 'Works, [0-9]* min a cell' map.svg)" -eq 100000 ]
[ "$(grep -c ' min a cell</title>' map.svg)" -eq 97000 ]

# One road that winds between cliffs for half a million cells, with 10,000 addresses along it.
grid 'y % 2 == 1 || (y % 4 == 2 && x == 1000) || (y % 4 == 0 && x == 1) ? 1 : "^"' > winding
{
  echo 'depot 1 1 Start'
  echo 'address 1 1000 End'
  echo 'address 2 1000 Ledge'
  awk 'BEGIN { for (n = 0; n < 10000; n++) print "address", n % 997 + 1, n % 500 * 2 + 1, "No", n }'
} > places
"$PROGRAM" winding places -o map.svg -w 100000 > table
expect_row 'End Start 500499'
expect_row 'Ledge - unreachable'
expect_shades 5
[ "$(wc -l < table)" -eq 10003 ]

# A hundred towns, each with a depot in the middle of 30 addresses.
awk 'BEGIN {
  for (town = 0; town < 100; town++) {
    x = town % 10 * 100 + 50; y = int(town / 10) * 100 + 50
    print "depot", x, y, "Town", town
    for (n = 0; n < 30; n++) print "address", x + n % 6 * 2 - 5, y + int(n / 6) * 2 - 4, "No", n
  }
}' > places
"$PROGRAM" plain places -o map.svg > table
named=$(grep -c '>Town [0-9]*</text>' map.svg || true)
[ "$named" = 100 ] || { echo "expected 100 depots to be named, but got $named"; exit 1; }

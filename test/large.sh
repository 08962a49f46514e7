#!/bin/sh
# Cleans a survey of about a million readings, which is 12 hectares, and checks the saved table.
set -eu

# Whole numbers, so that awk's sums are exact once the table's decimals are rounded to tenths.
awk 'BEGIN {
  srand(1)
  print "side 20\nlines 40\nreadings 80\nlayout"
  for (row = 0; row < 15; row++) {
    for (column = 0; column < 20; column++) printf "S%d ", row * 20 + column
    print ""
  }
  for (square = 0; square < 300; square++) {
    print "square S" square
    zero = 48000 + int(rand() * 100)
    for (line = 0; line < 40; line++) {
      for (step = 0; step < 80; step++) {
        x = line % 2 ? 79 - step - 2 : step
        wall = x % 20 == 10 || x % 20 == 11 ? 60 : 0
        iron = rand() < 0.001 ? 2000 : 0
        printf "%d ", zero + line % 2 * 20 + wall + iron + int(rand() * 10)
      }
      print ""
    }
  }
}' > field.txt

"$PROGRAM" clean field.txt --out results > out
grep -qF '960,000 readings in 300 squares' out

awk -F, 'NR > 1 {
  rows++
  if (sprintf("%.1f", $9 + $10) != sprintf("%.1f", $8)) unbalanced++
  if ($6 != ($2 % 2 ? 0 : -2)) out_of_step++
  if ($9 > 48250 || $9 < 48000) wild++
} END {
  print rows + 0, unbalanced + 0, out_of_step + 0, wild + 0
}' results/readings.csv > counts
echo '960000 0 0 0' | diff - counts

for picture in plan removed raw; do tail -n 1 "results/$picture.svg" | grep -qF '</svg>'; done

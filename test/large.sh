#!/bin/sh
# Cleans a survey of about a million readings, which is 12 hectares, and checks the saved table.
set -eu

# Whole numbers, so that awk's sums are exact once the table's decimals are rounded to tenths.
awk 'BEGIN {
  srand(1)
  print "side 20\nlines 40\nreadings 80\nlayout"
  for (row = 0; row < 15; row++) {
    for (column = 0; column < 20; column++) printf "S%d ", row * 20 + column
    print ""
  }
  for (square = 0; square < 300; square++) {
    print "square S" square
    zero = 48000 + int(rand() * 100)
    for (line = 0; line < 40; line++) {
      for (step = 0; step < 80; step++) {
        x = line % 2 ? 79 - step - 2 : step
        wall = x % 20 == 10 || x % 20 == 11 ? 60 : 0
        iron = rand() < 0.001 ? 2000 : 0
        printf "%d ", zero + line % 2 * 20 + wall + iron + int(rand() * 10)
      }
      print ""
    }
  }
}' > field.txt

"$PROGRAM" clean field.txt --out results > out
grep -qF '960,000 readings in 300 squares' out

awk -F, 'NR > 1 {
  rows++
  if (sprintf("%.1f", $9 + $10) != sprintf("%.1f", $8)) unbalanced++
  if ($6 != ($2 % 2 ? 0 : -2)) out_of_step++
  if ($9 > 48250 || $9 < 48000) wild++
} END {
  print rows + 0, unbalanced + 0, out_of_step + 0, wild + 0
}' results/readings.csv > counts
echo '960000 0 0 0' | diff - counts

for picture in plan removed raw; do tail -n 1 "results/$picture.svg" | grep -qF '</svg>'; done

# Each shifted line leaves two gaps. Only the 40 along the plan's bottom edge stay partly green.
"$PROGRAM" clean field.txt --out smoothed --smooth > out
grep -qxF 'Gaps closed in smooth.svg: 11,960 of 12,000' out
tail -n 1 smoothed/smooth.svg | grep -qF '</svg>'
for file in results/*; do cmp "$file" "smoothed/${file#results/}"; done

# Corrects every square and line by hand. Only the even lines' shifts help.
awk 'BEGIN {
  for (square = 0; square < 300; square++) {
    print "mismatch S" square, 0.5
    print "shift S" square, "even", -2
    print "shift S" square, 5, 7
    for (line = 1; line <= 40; line++) {
      print "stripe S" square, line, (line % 2 ? 0 : 20)
      print "iron S" square, line, "3-5"
      print "keep S" square, line, 5
    }
  }
}' > hand.txt

"$PROGRAM" clean field.txt --out corrected --corrections hand.txt > out
grep -qF 'Corrections by hand: 36900' out
test "$(grep -c "put back, since shifting didn't help: 5$" out)" = 300

awk -F, 'NR > 1 {
  if ($14 == "yes") by_hand++
  if (sprintf("%.1f", $9 + $10) != sprintf("%.1f", $8)) unbalanced++
  if ($6 != ($2 % 2 ? 0 : -2) || $11 != ($2 % 2 ? 0 : 20) || $12 != 0.5) not_as_asked++
} END {
  print by_hand + 0, unbalanced + 0, not_as_asked + 0
}' corrected/readings.csv > counts
echo '960000 0 0' | diff - counts

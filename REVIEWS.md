# Reviews
The owner has settled every question below in favor of the program as it was built. Three bugs
are still open: the first review's 4, and the second's 5 and 6. The second's 3 is fixed behind a hedge,
and its sliver is now a limit in README.md. The rest are fixed.

## 2027-01-08, at 5c4cd38
Four bugs, all in what the cleaning guesses. These were tried too, and showed none:
- 4,000 generated surveys with blanks, extreme readings, skips, corrections and `--smooth`, against a
  separate exact model: sums, iron, shifts put back, `by_hand`, blank and green cells, the order of
  the shades, the key, the count of gaps, and the other files' bytes with and without `--smooth`.
- Odd titles, names, numbers and line ends, a file entered twice, pipes, and overwriting the survey
  through links, `..` and standard input.
- A million readings in five shapes, from 1 square to 10,000: 2 to 4 seconds each.

### Bugs
The script at the end writes the inputs, for `tmp/main clean blank.txt --out tmp/results`. None
of them has any stripe, mismatch, iron or stagger. The ground reads 50, and walls read 70.

**1. One blank wipes a wall 38 m long (blank.txt, hedge.txt).** The wall fills line 11 of A1, carries
on along line 11 of A2, and ends at place 18. Place 19 is plain ground, and place 20 is `.`.
- Right: nothing is removed. The wall carries on into the next square, and is seen to end inside it
  (rule 8, and "Walls along the lines"). With 50 in place of the `.`, nothing is.
- Seen: both squares report a stripe of 20, and the whole wall comes out as 50. The plain reading at
  its end is counted as tamed. hedge.txt does the same, where the wall ends 2 m short of a hedge.

**2. Where only every second line was walked, a thin wall puts a step across the site (step.txt).**
The wall is one line wide, on line 19, from the middle of A1 to the middle of A3.
- Right: no mismatch (rule 5). The limit in README.md is for something over two meters wide. With a
  little noise added, the answer is right if all lines are walked, or if the same ones are entered as
  `lines 10`, and still wrong with the blank lines.
- Seen: a mismatch of 5 in A1 to A3, and -5 in B1 to B3. Level ground comes out as 45 in one half of
  the plan and 55 in the other, a step of half the wall's height.

**3. A straight wall is broken into pieces by false shifts (slant.txt, slant80.txt).** One unbroken
wall crosses a square at 45 degrees, with lines a meter apart and 8 readings to a meter.
- Right: no line moves (rule 5). The wall has no corner, and no limit in README.md says that lines
  which are in step get moved. Each shift does pass rule 3.
- Seen: 12 of the 20 lines move, by -4 or 4. The plan shows seven pieces with gaps of a meter, like
  doorways. slant80.txt, at 30 degrees and 20 by 80 readings, has 11 lines moved. A noisy villa at
  that angle and spacing had 13, and its straight walls were plainly kinked in smooth.svg.

**4. Where only every second line was walked, plain noise is tamed as iron (noise.txt).** The field
is empty, and every reading is between 48.5 and 51.5.
- Right: nothing is tamed, since every threshold is a multiple of the survey's noise (NOTES.md).
  Nothing is, if the same readings are entered as `lines 10`.
- Seen: 5 readings are tamed, such as the 48.6 at A1, line 5, place 2, which becomes 50.08. In noisy
  villas with no iron and those lines blank, up to 28 were, and a plain 49.3 was raised to 61.11.

### For the owner to decide
Each of these was seen, and could hurt a user, but may be what you want.
- **Does a wall carry on under a tree?** In tree.txt it fills a line of A1, passes under 5 blanks, and
  runs on for 11 m in A2. Its 20 m in A1 are wiped. With 4 blanks they're kept.
- **Should lines that move together have to agree better than before?** `shift A1 1-20 3` moves a whole
  faultless square, and breaks the wall that runs into the square below. No line is put back, since
  each is judged against neighbors that have moved too.
- **Should a second `--corrections` be refused?** Only one file is used, with no warning.
- **Should a pipe count as the site's walls?** With a pipe of 300 across a site whose one room is 20
  high, two spikes of 400 are left in the plan.
- **Should `practice` refuse to replace practice.txt?** A survey of our own under that name, as when
  it's been used for a template, is lost. NOTES.md allows it, though rule 7 seems not to.
- **Should a file with no final newline get a warning?** One that's cut inside its last number is
  accepted, so 40 is read as 4.
- Three limits that you've accepted still act as README.md says, with no warning. A wall along a line
  right across the site is wiped, a road at a square's edge is taken for a mismatch, and an empty cell
  between tabs moves a square.

### The inputs
```python
import random, sys

def survey(name, columns, rows, lines, readings, value, side=20):
    """x and y count cells from 0 at the plan's top left."""
    names = [[f"{'ABC'[r]}{c + 1}" for c in range(columns)] for r in range(rows)]
    with open(name + ".txt", "w") as out:
        print(f"side {side}\nlines {lines}\nreadings {readings}\nlayout", file=out)
        for row in names: print(*row, file=out)
        for r, row in enumerate(names):
            for c, square in enumerate(row):
                print("square", square, file=out)
                for y in range(lines):
                    line = [value(c * readings + x, r * lines + y) for x in range(readings)]
                    print(*line[::-1 if y % 2 else 1], file=out)

survey("blank", 2, 1, 20, 20, lambda x, y: "." if (x, y) == (39, 10) else 70 if y == 10 and x < 38 else 50)
survey("hedge", 2, 1, 20, 20, lambda x, y: "." if x >= 35 else 70 if y == 10 and x < 33 else 50)
survey("step", 3, 2, 20, 20, lambda x, y: "." if y % 2 else 70 if y == 18 and 10 <= x < 50 else 50)
survey("slant", 1, 1, 20, 160, lambda x, y: 70 if 0 <= x - 8 * y < 8 else 50)
survey("slant80", 2, 1, 20, 80, lambda x, y: 70 if 0 <= x - 10 - 7 * y < 6 else 50)
survey("tree", 2, 1, 20, 20, lambda x, y: "." if 20 <= x < 25 and 8 <= y <= 12 else 70 if y == 10 and x < 36 else 50)
def ground(): return round(48.5 + sum(random.random() for _ in range(3)), 1)
random.seed(1)
survey("noise", 3, 3, 20, 20, lambda x, y: "." if y % 2 else ground())
```

## 2027-01-08, at 8139723
The code is the same as above, so those bugs and questions still stand. This review found six more
bugs, again all in the guesses. These were tried too, and showed none:
- 64 practice seeds, with the extremes: cleaning practice.txt gives the same pictures and table.
- Eight practice sites negated, raised by 48,000, and in units 1,000 times larger and smaller. The
  shifts were the same, and no cleaned value differed by over 3.4 nT.
- 1,500 odd surveys, down to one line or one reading, and up to 98% blank: no panic or malformed SVG.
- `--max-shift` up to 80 at 30 by 240 readings, six runs into one folder at once, a folder or a link
  in a result's place, and the keys, scale bar and north arrow as Chromium draws them.

### Bugs
The script at the end writes the inputs. The ground reads 50, and walls read 70. Bugs 1 to 4 also show
with noise of 0.5.

**1. One piece of iron beside a hedge moves two whole squares by 175 (post.txt).** An unsurveyed hedge
covers places 1 to 5 of A2, except for line 11, place 5, which reads 400. All else reads 50.
- Right: no mismatch, and the 400 is tamed (rule 5). That's the answer if the iron is at place 6.
- Seen: mismatches of -175 and 175, and nothing tamed. Level ground comes out as 225 in A1 and -125 in
  A2, so the plan is half black and half white.

**2. One blank, or one piece of iron, wipes a wall 15 m long (gap.txt, nail.txt).** The wall crosses
lines 3 to 17 of B2, at place 11, inside a faint enclosure ditch of 47. Its middle reading is `.` in
gap.txt, and 400 in nail.txt.
- Right: the wall stays, and the 400 becomes 70 (rule 5). NOTES.md says that a spike ends within a few
  meters, and is replaced by the wall that runs through it. The limit in README.md is for a hearth or a
  room of a few meters. With 70 in the middle, all of the wall is kept.
- Seen: all 14 or 15 readings are tamed to 50, and the wall is gone from the plan. So is a wall 40 m
  long, if it has a doorway a meter wide every 8 m (doors.txt).

**3. In a partly surveyed square, a wall a meter wide is taken for a mismatch (behind.txt,
sliver.txt).** In behind.txt, a hedge covers places 1 to 4 of A2, and the wall is at place 5. In
sliver.txt, only line 1 of B1 is in the field, and the south wall of a room in A1 lies on it.
- Right: nothing is removed (rule 5), as when the blanks read 50. The limits in README.md are for
  something over two meters wide, or a survey that's a strip of two lines.
- Seen: mismatches of -10 and 10 in both. Level ground comes out as 60 in A1 and 40 in the other square,
  and the wall as 60, the same as A1's ground.

**4. A lag beyond `--max-shift` moves the lines that were in step (lag.txt).** Three straight walls
cross A1 and B1. The return lines of A1 are 6 readings to the right, and the limit is the default, 4.
- Right: lines 1, 3 and so on stay where they are. "If every second line is out of step, it's the
  return lines that are moved" (NOTES.md). With `--max-shift 6` they do stay.
- Seen: those lines move by 4, and the return lines by -2. The walls look sharp in A1, but are a meter
  from where they lie, and no longer meet themselves in B1. Nothing says that the limit was too low.

**5. Iron is left in the plan where pieces lie close together (`practice --seed 66`).** Two pieces are
about 2 m apart in C4, around lines 6 to 9. The site's walls are no stronger than 7.5.
- Right: both are tamed (rule 5). No limit in README.md covers this.
- Seen: C4, line 7, reading 34 reads 48.8, and comes out as 47.99, with a spike of 0. Of seeds 1 to 200,
  9 leave a reading of over 30. In seed 196, taming raises A4, line 34, reading 48 from -9.4 to 22.13.

**6. An instrument that counts in quarters gets false shifts (quarters.txt).** The field is empty, and
reads 50, with a flicker to 49.75 or 50.25.
- Right: no line moves, as with the same flicker in steps of 0.1, 0.5 or 1. The limit in README.md is
  for steps of more than 1.
- Seen: 13 of the 80 lines move, and leave green gaps. With steps of 0.2, 5 do.

### For the owner to decide
- **Should a long title be made to fit?** One of 93 characters runs through the north arrow, and its
  end is cut off at the picture's edge.
- **Should noise be measured square by square?** In an empty field where one square of three was five
  times as noisy as the others, 4 plain readings were tamed and 3 lines were shifted.
- **Should iron on a room's corner be replaced by the wall?** It's replaced by the ground, so the
  corner gets a hole.
- **Should a failed save say what was already replaced?** If raw.svg can't be saved, plan.svg and
  removed.svg are new and readings.csv isn't. The error names only raw.svg.

### The inputs
Add these lines to the script above.
```python
def room(x, y, left, top, right, bottom):
    return left <= x <= right and top <= y <= bottom and (x in (left, right) or y in (top, bottom))
def ditch(x, y): return 47 if room(x, y, 3, 3, 55, 55) else 50
def wall(middle): return lambda x, y: (middle if y == 29 else 70) if x == 30 and 22 <= y < 37 else ditch(x, y)

survey("post", 2, 1, 20, 20, lambda x, y: 400 if (x, y) == (24, 10) else "." if 20 <= x < 25 else 50)
survey("gap", 3, 3, 20, 20, wall("."))
survey("nail", 3, 3, 20, 20, wall(400))
survey("doors", 3, 3, 20, 20, lambda x, y: 70 if x == 30 and 10 <= y < 50 and y % 8 else ditch(x, y))
survey("behind", 2, 1, 20, 20, lambda x, y: "." if 20 <= x < 24 else 70 if x == 24 else 50)
survey("sliver", 1, 2, 20, 20, lambda x, y: "." if y > 20 else 70 if room(x, y, 2, 5, 16, 20) else 50)
survey("lag", 1, 2, 20, 80, lambda x, y: 70 if 10 <= (x - (6 if y % 2 and y < 20 else 0)) % 25 < 14 else 50)
random.seed(1)
survey("quarters", 2, 2, 20, 40, lambda x, y: 50 + 0.25 * random.choice([-1, 1] + [0] * 10))
```

# Reviews

## 2027-01-08, at 5c4cd38
Four bugs, all in what the cleaning guesses. These were tried too, and showed none:
- 4,000 generated surveys with blanks, extreme readings, skips, corrections and `--smooth`, against a
  separate exact model: sums, iron, shifts put back, `by_hand`, blank and green cells, the order of
  the shades, the key, the count of gaps, and the other files' bytes with and without `--smooth`.
- Odd titles, names, numbers and line ends, a file entered twice, pipes, and overwriting the survey
  through links, `..` and standard input.
- A million readings in five shapes, from 1 square to 10,000: 2 to 4 seconds each.

### Bugs
The script at the end writes the inputs, for `tmp/main clean blank.txt --out tmp/results`. None
of them has any stripe, mismatch, iron or stagger. The ground reads 50, and walls read 70.

**1. One blank wipes a wall 38 m long (blank.txt, hedge.txt).** The wall fills line 11 of A1, carries
on along line 11 of A2, and ends at place 18. Place 19 is plain ground, and place 20 is `.`.
- Right: nothing is removed. The wall carries on into the next square, and is seen to end inside it
  (rule 8, and "Walls along the lines"). With 50 in place of the `.`, nothing is.
- Seen: both squares report a stripe of 20, and the whole wall comes out as 50. The plain reading at
  its end is counted as tamed. hedge.txt does the same, where the wall ends 2 m short of a hedge.

**2. Where only every second line was walked, a thin wall puts a step across the site (step.txt).**
The wall is one line wide, on line 19, from the middle of A1 to the middle of A3.
- Right: no mismatch (rule 5). The limit in README.md is for something over two meters wide. With a
  little noise added, the answer is right if all lines are walked, or if the same ones are entered as
  `lines 10`, and still wrong with the blank lines.
- Seen: a mismatch of 5 in A1 to A3, and -5 in B1 to B3. Level ground comes out as 45 in one half of
  the plan and 55 in the other, a step of half the wall's height.

**3. A straight wall is broken into pieces by false shifts (slant.txt, slant80.txt).** One unbroken
wall crosses a square at 45 degrees, with lines a meter apart and 8 readings to a meter.
- Right: no line moves (rule 5). The wall has no corner, and no limit in README.md says that lines
  which are in step get moved. Each shift does pass rule 3.
- Seen: 12 of the 20 lines move, by -4 or 4. The plan shows seven pieces with gaps of a meter, like
  doorways. slant80.txt, at 30 degrees and 20 by 80 readings, has 11 lines moved. A noisy villa at
  that angle and spacing had 13, and its straight walls were plainly kinked in smooth.svg.

**4. Where only every second line was walked, plain noise is tamed as iron (noise.txt).** The field
is empty, and every reading is between 48.5 and 51.5.
- Right: nothing is tamed, since every threshold is a multiple of the survey's noise (NOTES.md).
  Nothing is, if the same readings are entered as `lines 10`.
- Seen: 5 readings are tamed, such as the 48.6 at A1, line 5, place 2, which becomes 50.08. In noisy
  villas with no iron and those lines blank, up to 28 were, and a plain 49.3 was raised to 61.11.

### For the owner to decide
Each of these was seen, and could hurt a user, but may be what you want.
- **Does a wall carry on under a tree?** In tree.txt it fills a line of A1, passes under 5 blanks, and
  runs on for 11 m in A2. Its 20 m in A1 are wiped. With 4 blanks they're kept.
- **Should lines that move together have to agree better than before?** `shift A1 1-20 3` moves a whole
  faultless square, and breaks the wall that runs into the square below. No line is put back, since
  each is judged against neighbors that have moved too.
- **Should a second `--corrections` be refused?** Only one file is used, with no warning.
- **Should a pipe count as the site's walls?** With a pipe of 300 across a site whose one room is 20
  high, two spikes of 400 are left in the plan.
- **Should `practice` refuse to replace practice.txt?** A survey of our own under that name, as when
  it's been used for a template, is lost. NOTES.md allows it, though rule 7 seems not to.
- **Should a file with no final newline get a warning?** One that's cut inside its last number is
  accepted, so 40 is read as 4.
- Three limits that you've accepted still act as README.md says, with no warning. A wall along a line
  right across the site is wiped, a road at a square's edge is taken for a mismatch, and an empty cell
  between tabs moves a square.

### The inputs
```python
import random, sys

def survey(name, columns, rows, lines, readings, value, side=20):
    """x and y count cells from 0 at the plan's top left."""
    names = [[f"{'ABC'[r]}{c + 1}" for c in range(columns)] for r in range(rows)]
    with open(name + ".txt", "w") as out:
        print(f"side {side}\nlines {lines}\nreadings {readings}\nlayout", file=out)
        for row in names: print(*row, file=out)
        for r, row in enumerate(names):
            for c, square in enumerate(row):
                print("square", square, file=out)
                for y in range(lines):
                    line = [value(c * readings + x, r * lines + y) for x in range(readings)]
                    print(*line[::-1 if y % 2 else 1], file=out)

survey("blank", 2, 1, 20, 20, lambda x, y: "." if (x, y) == (39, 10) else 70 if y == 10 and x < 38 else 50)
survey("hedge", 2, 1, 20, 20, lambda x, y: "." if x >= 35 else 70 if y == 10 and x < 33 else 50)
survey("step", 3, 2, 20, 20, lambda x, y: "." if y % 2 else 70 if y == 18 and 10 <= x < 50 else 50)
survey("slant", 1, 1, 20, 160, lambda x, y: 70 if 0 <= x - 8 * y < 8 else 50)
survey("slant80", 2, 1, 20, 80, lambda x, y: 70 if 0 <= x - 10 - 7 * y < 6 else 50)
survey("tree", 2, 1, 20, 20, lambda x, y: "." if 20 <= x < 25 and 8 <= y <= 12 else 70 if y == 10 and x < 36 else 50)
def ground(): return round(48.5 + sum(random.random() for _ in range(3)), 1)
random.seed(1)
survey("noise", 3, 3, 20, 20, lambda x, y: "." if y % 2 else ground())
```

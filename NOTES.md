# Notes

## Rules that must always hold
1. No reading is lost, and none is made up. Each one's cleaned value plus its removed value is exactly
   the number that we entered, wherever the reading was moved.
2. A line is shifted only when that makes it agree better with its neighbors, even if we ask for it.
3. Ground that we didn't survey is visibly blank in every picture, however small it is.
4. Cleaning takes out stripes, stagger, mismatched squares and iron, and leaves the walls, within what
   README.md says under "Limits". In particular:
   - A wall or a ditch that's seen to carry on into the next square, on the same line or on the one
     either side of it, isn't removed as a stripe, whatever blanks lie past its end. Its line's real
     stripe is still leveled.
   - A line that stands out by less than a quarter of such a wall's height, going by the fainter end,
     is never turned into that wall.
   - If every second line is out of step, only the return lines move, as far as `--max-shift` and
     rule 2 allow.
5. A mistake in the survey file or the corrections file is reported with its line number, and never
   guessed at. So an empty cell between commas never moves a reading or a square out of its place.
6. Neither our survey file nor our corrections file is ever overwritten.
7. A correction by hand may overrule the guesses of rule 4. It changes only what it names, except that
   a shift that no longer helps is put back. Nothing is guessed again.
8. Smoothing affects no file but smooth.svg, where no quarter of a cell is darker than the darkest
   reading that it's taken from, or paler than the palest.

## Other rules
### The survey file
- A square's name is made of ASCII letters, digits, `-` and `_`, and doesn't start with `-`.
  Below a layout that has `A1`, the line `squareA1` is a mistyped heading, and not another name.
- A mistake in the survey file is reported even if the corrections file can't be read. A mistake in
  either is reported before a result that would overwrite one.

### All of the guesses
- The cleaned plan keeps the site's usual level, and isn't moved to zero.
- The amounts that the program guesses are rounded to one more decimal than the readings have, up to
  six. Readings never are, and nor are the amounts in our corrections.
- Every threshold is a multiple of the noise that's measured in the survey. That's taken to be at
  least half of the step that most readings change by: 1, 0.5, 0.1, 0.05 and so on. The jumps at the
  ends of walls are left out of it where they'd be most of it, as in a narrow strip.

### Stripes
- Leveling brings all of a square's lines to one level, so it removes a slope across the lines along
  with the instrument's drift. A slope along the lines is kept.
- A line is compared with the others that were walked its way, or with the rest if there are none.
- The line beside a square's first or last is in the next row of squares, so a wall can carry on
  across a corner.
- A wall along a whole line is kept at the height that it has where it carries on. If it covers several
  lines there, the highest counts, for rule 4's quarter too. The rest is the line's stripe, but a
  difference that noise could explain is left in, unless the stripes vary more.
- A stripe isn't excused by a wall that the line beside it already carries on, by the fringe of a
  strong wall that stops at the square's edge, or by something five or more lines wide. The last only
  carries on from a band of at least four lines that are all high, or all low.

### Mismatches
- The step between two squares is measured over a fifth of each, or five readings if that's more.
  Where that has blanks, it's measured over a quarter of a square's worth of readings on each side,
  however far in they lie.
- If both squares are mostly plain ground, and the readings that touch show its clearly different step
  along over a quarter of their edge, that step counts instead.
- Something over two meters wide that stops right at a square's edge, along most of it, raises or
  lowers the squares beyond by its height, as a terrace would.
- Squares that share no surveyed edge with the rest are matched by the level of their plain ground.

### Spikes
- A spike is at least twice as strong as the site's walls, and ends within a few meters. A few pieces
  of iron that line up by chance, among more that don't, aren't counted as those walls.
- A spike is replaced by the ground around it, unless a wall runs through it. Its fringe goes with it,
  as far as that fades.
- A doorway isn't filled in, and nothing is tamed on a line with no other for several meters.

### Shifts
- A line moves by a whole number of readings. One that crosses nothing gives no sign of being out of
  step, so it usually stays where it was entered.
- A line isn't moved if its walls already run straight through it and the lines on either side, to
  within half a reading, and moving it would make no more of them straight. Nor is an outward line, if
  that's so of the outward lines on either side.
- A line's agreement with its neighbors is judged by the sum of the absolute differences between its
  cleaned values and those of the lines on either side, in the same square. The shifted and the
  unshifted line are compared over the same ground.
- A reading that a shift carries past its square's edge, or onto unsurveyed ground, stays in the
  table of readings at its new position, but isn't drawn.

### Corrections
- A shift in a correction is a whole number with no point. Lines and places are plain digits.
- The readings around an `iron` are all outside its area, so one inside it that a later `keep` frees
  isn't among them. They're taken where they were entered, after every `stripe`, `mismatch` and `keep`
  in the file. One that only the program tamed counts, at its tamed value. Having none is a mistake
  even if later corrections cover all of the area.
- If a line's last `shift` is put back, the line goes to 0 and not to an earlier shift or the
  program's, and an earlier `shift` doesn't make it `by_hand`.
- A correction that covers only blanks is counted, but marks nothing as `by_hand`.

### The results
- A run replaces the files of the same names in its folder, and leaves the rest. Each file is saved
  whole, but a run that's cut off can leave some old and some new.
- In readings.csv, `line` and `reading` count from 1 in walking order. `x` and `y` are meters from
  the plan's top left corner, after the shift, and `shift` is in readings to the right. `removed` is
  the sum of `stripe`, `mismatch` and `spike`. A blank has no row.
- Each picture has its own scale, and the most extreme readings share its end shades.
- The numbers along a picture's top and left start again in each square, and count places on the
  ground.
- The border around corrected readings goes where they're drawn, after any shift. Its key is left out
  if no reading is `by_hand`.
- In smooth.svg, a quarter's mean is of the readings themselves, even those beyond the ends of the
  scale, and isn't rounded to their decimals. A gap that has been shaded lends nothing to the quarters
  around it.

# Notes

## Open questions
None.

## Rules that must always hold
1. A reading's cleaned value plus its removed value is exactly the number that we entered, wherever
   the reading was moved.
2. No reading is lost, and none is made up.
3. A line is shifted only when that makes it agree better with its neighbors, even if we ask for it.
4. Ground that we didn't survey is visibly blank in every picture, however small it is.
5. Cleaning takes out stripes, stagger, mismatched squares and iron, and leaves the walls, within
   the limits that README.md gives under "Walls along the lines" and "Other limits".
6. A mistake in the survey file or the corrections file is reported with its line number, and never
   guessed at.
7. Neither our survey file nor our corrections file is ever overwritten.
8. A wall or a ditch that's seen to carry on into the next square, on the same line or on the one
   either side of it, isn't removed as a stripe. Its line's real stripe is still leveled. But a
   line is only taken for one that runs right through it if it already stands out by a quarter of
   its height or more, going by the fainter end. A line that stands out by less is a stripe, and is
   never turned into the wall or the ditch. A wall that's seen to end in the next square isn't lost
   because of blanks past its end. The other limits of this rule are in README.md, under
   "Walls along the lines" and "Other limits".
9. An empty cell between commas never moves a reading or a square out of its place.
10. A correction by hand changes only what it names, except that a shift that no longer helps is put
    back. Nothing is guessed again. Rules 5 and 8 are about the guesses, which we may overrule.
11. Smoothing changes no other picture, and nothing in the table of readings.
12. No quarter of a cell in smooth.svg is darker than the darkest reading that it's taken from, or
    paler than the palest.
13. If every second line is out of step, only the return lines move. If they're out by more than
    `--max-shift`, they go as far as it allows, where that improves their agreement. The limits of
    this rule are in README.md, under "Other limits".

## Other rules
- The cleaned plan keeps the site's usual level, and isn't moved to zero.
- The amounts that the program guesses are rounded to one more decimal than the readings have, up to
  six. Readings never are, and nor are the amounts in our corrections.
- Every threshold is a multiple of the noise that's measured in the survey. That's taken to be at
  least half of the step that most readings change by: 1, 0.5, 0.1, 0.05 and so on. The jumps at the
  ends of walls are left out of it where they'd be most of it, as in a narrow strip.
- Leveling brings all of a square's lines to one level, so it removes a slope across the lines along
  with the instrument's drift. A slope along the lines is kept.
- A line is compared with the others that were walked its way, or with the rest if there are none.
- The line beside a square's first or last is in the next row of squares, so a wall can carry on
  across a corner.
- A wall along a whole line is kept at the height that it has where it carries on, and the rest is
  the line's stripe. A difference that noise could explain is left in, unless the stripes vary more.
- A wall that covers several lines where it meets a line's end is as high as the highest of them
  there, for rule 8's quarter and for how far the line is raised by it.
- A wall that one line already carries on doesn't excuse a stripe on the line beside it. Nor
  does the fringe of a strong wall that stops at the square's edge.
- Something five or more lines wide only carries on from a band of at least four lines that are all
  high, or all low. It doesn't excuse a stripe on a single line.
- The step between two squares is measured over a fifth of each, or five readings if that's more.
  Where that has blanks, it's measured over a quarter of a square's worth of readings on each side,
  however far in they lie. If both squares are mostly plain ground, and that shows a clearly different
  step along over a quarter of their edge, that step counts instead.
- Where a road, a ditch or a floor that's over two meters wide stops right at a square's edge, along
  most of it, the readings that touch are matched. So the squares beyond are raised or lowered by its
  height, as they would be for a terrace.
- Squares that share no surveyed edge with the rest are matched by the level of their plain ground.
- A spike is at least twice as strong as the site's walls, and ends within a few meters. It's
  replaced by the ground around it, or by the wall that runs through it. Its fringe goes with it,
  as far as that fades. A few pieces of iron that line up by chance, among more that don't, aren't
  counted as the site's walls. Nothing is tamed on a line with no other for several meters.
- A blank, iron or a doorway of up to a meter doesn't turn a long wall into iron. README.md says how
  long, under "Other limits". A doorway isn't filled in.
- A small building that's over twice as strong as the site's long features may be taken for iron.
- A line moves by a whole number of readings, and by no more than a third of its length. One that
  crosses nothing gives no sign of being out of step, so it usually stays where it was entered.
- A reading that a shift carries past its square's edge, or onto unsurveyed ground, stays in the
  table of readings at its new position, but isn't drawn. The ground that it left is shown as a gap,
  and no reading is made up for it. Only smooth.svg shades it, from the readings that it touches.
- A line isn't moved if its walls already run straight through it and the lines on either side, to
  within half a reading, and moving it would make no more of them straight.
- A line's agreement with its neighbors is judged by the sum of the absolute differences between its
  cleaned values and those of the lines on either side, in the same square. The shifted and the
  unshifted line are compared over the same ground.
- An outward line isn't moved if its walls run straight through the outward lines on either side.
- In readings.csv, `line` and `reading` count from 1 in walking order. `x` and `y` are meters from
  the plan's top left corner, after the shift, and `shift` is in readings to the right. `removed` is
  the sum of `stripe`, `mismatch` and `spike`. A blank has no row.
- Each picture has its own scale, and the most extreme readings share its end shades.
- A square's name is made of ASCII letters, digits, `-` and `_`, and doesn't start with `-`.
  Below a layout that has `A1`, the line `squareA1` is a mistyped heading, and not another name.
- A run replaces the files of the same names in its folder, including practice.txt, and leaves the
  rest. Each file is saved whole, but a run that's cut off can leave some old and some new.
  A run without `--smooth` leaves an earlier smooth.svg as it was.
- The readings around an `iron` are all outside its area, so one inside it that a later `keep` frees
  isn't among them. They're taken where they were entered, after every `stripe`, `mismatch` and `keep`
  in the file. One that only the program tamed counts, at its tamed value.
- An `iron` with no reading around it is a mistake, even if later corrections cover all of it.
- A shift in a correction is a whole number with no point. Lines and places are plain digits.
- Only a line's last `shift` counts. If that's put back, the line goes to 0 and not to an earlier
  shift or the program's, and an earlier `shift` doesn't make it `by_hand`.
- A correction that covers only blanks is counted, but marks nothing as `by_hand`.
- A reading that was corrected by hand is outlined where it's drawn, after any shift. The outline's
  key is left out if no reading is `by_hand`.
- A mistake in the survey file is reported even if the corrections file can't be read. A mistake in
  either is reported before a result that would overwrite one.
- The numbers along a picture's top and left start again in each square, and count places on the
  ground. So a shifted reading's own place is the one that it has in raw.svg.
- A quarter's mean is of the readings themselves, even those beyond the ends of the scale, and isn't
  rounded to their decimals. A gap that has been shaded lends nothing to the quarters around it.

# Notes

## Open questions
SPEC.md is silent on these, so each was decided here.

- **What if a shift carries a reading past its square's edge, or onto unsurveyed ground?** It stays
  in the table of readings, at its new position, but isn't drawn. The ground that it left is shown
  as a gap, and no value is made up for it.
- **What is "agreement with its neighbors"?** It's the sum of the absolute differences between a
  line's cleaned values and those of the lines on either side, in the same square. The shifted and
  the unshifted line are compared over the same ground.

## Rules that must always hold
1. A reading's cleaned value plus its removed value is exactly the number that we entered, wherever
   the reading was moved.
2. No reading is lost, and none is made up.
3. A line is shifted only when that makes it agree better with its neighbors.
4. Ground that we didn't survey is visibly blank in every picture.
5. Cleaning takes out stripes, stagger, mismatched squares and iron, and leaves the walls.
6. A mistake in the survey file is reported with its line number, and never guessed at.
7. Our survey file is never overwritten.

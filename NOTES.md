# Notes

## Open questions about the spec
None.

## Rules that must always hold
1. Every corner that I'm given satisfies every one of my limits, exactly.
2. No corner, edge or endless direction is missing, made up or given twice.
3. The order in which I add my limits never changes a shape or a view.
4. If I remove all the limits that are called redundant, my region and its views stay the same. If I
   then remove any other, my region changes.
5. Empty, flat and unbounded regions are never mistaken for each other, or for an ordinary one.
6. If a number is too large, I'm told so, and never given a wrong one.
7. A limit that's refused leaves my region as it was.
8. No limits that I add, and no view that I ask for, can make a call panic, or go on for ever.
9. A view is exactly the part of my region's shadow that's in the window: no corner, side or face is
   missing or made up.
10. Every outline goes once around, in the stated direction, and never crosses itself.
11. An equation lets through exactly the points where its sum equals its value.
12. Once my region is empty, adding a limit is quick, however many I add.
13. Limits that repeat others, or whose coefficients are all 0, don't make a large shape much slower
    to find.

## Other rules that a user would notice

### Limits
- Every limit includes its boundary. There's no strict `<` or `>`.
- Coefficients and bounds may be any numbers that fit in 64 bits. Adding a limit never overflows.
- Labels are compared and sorted by their bytes, and any text will do, even an empty one.
- A limit that has both the wrong size and a label in use is refused for its size.
- A limit whose coefficients are all 0 is accepted. It's redundant if it's true, as 0 <= 1 and 0 = 0
  are, and otherwise it can't be met.
- An "at most" and an "at least" with the same numbers are two limits, and are never taken for an
  equation.
- Limits that are added to an empty region are still checked and kept, and count when its conflict
  is chosen.

### Which limits are named
- Of several limits that form the same face, the one with the earliest label is named. One that only
  touches a corner or an edge, without forming a face, is redundant.
- Of several sets of limits that keep a region empty or flat, or that form a view's side or face,
  the one whose last label is earliest is named. If they share that label, the one before it
  decides, and so on. That set has no limit to spare, but a smaller set may exist.
- An equation gets no preference, so it's redundant if limits with earlier labels do its job, even
  if it takes two of them. It's kept or dropped whole, so no limit is named beside it that its
  "at most" or its "at least" makes spare.

### Shapes
- Corners, anchors and rays are sorted by their coordinates, edges by their ends, and faces and
  other lists of limits by label.
- Each line's first nonzero step is positive, and every other line, ray and anchor is 0 on that axis.
- An empty region isn't flat, and has no directions. A single point is flat and has no faces. A
  space with no axes is allowed, and its one point isn't flat.
- If a point has a number above 2^53, `to_floats` may be off in its last digit, even for a whole
  coordinate.

### Views
- A window's intervals have whole-number ends, and are in the order of the chosen axes. An empty
  list is a window of the wrong size, and not the lack of one.
- A refusal names the first of these faults: not two or three axes, a repeated axis, one that
  doesn't exist, a window of the wrong size, and a low that isn't below its high. Of several axes
  with that fault, it names the first that was chosen.
- Asking for a view changes nothing in the region.

### What takes a few seconds at most
- The conflict of a mix of up to 30 ingredients whose caps can't fill its total, whatever the labels.
- The shape of a mix with axes that equations work out from the others, such as 60 nutrients. There's
  no sudden jump as more are added.
- A view with 1,000 faces on three axes, or of a ten-ingredient mix with 2,000 corners.

# Notes

## Open questions about the spec
None.

## Rules that must always hold
1. Every corner that I'm given satisfies every one of my limits, exactly.
2. No corner, edge or endless direction is missing, made up or given twice.
3. The order in which I add my limits never changes the answer.
4. If I remove all the limits that are called redundant, my region stays the same. If I then remove
   any other, it changes.
5. Empty, flat and unbounded regions are never mistaken for each other, or for an ordinary one.
6. If a number is too large, I'm told so, and never given a wrong one.
7. A limit that's refused leaves my region as it was.
8. No limits that I add, and no view that I ask for, can make a call panic, or go on for ever.
9. A view is exactly the part of my region's shadow that's in the window: no corner, side or face is
   missing or made up.
10. Every outline goes once around, in the stated direction, and never crosses itself.
11. Neither the order of my limits, nor removing those called redundant, changes a view.
12. An equation lets through exactly the points where its sum equals its value.
13. Once my region is empty, adding a limit is quick, however many I add.
14. Limits that repeat others, or whose coefficients are all 0, don't make a large shape much slower
    to find.

## Other rules that a user would notice
- Every limit includes its boundary. There's no strict `<` or `>`.
- Coefficients and bounds may be any numbers that fit in 64 bits. Adding a limit never overflows.
  Overflow is only reported when a shape or a view is asked for, and one of its numbers doesn't fit.
- A region that contains a whole line, such as a half-plane, has no corners. It's described by its
  lines and by anchor points instead.
- Every label has to be different. Of two limits that do the same job, labels decide which stays.
- An empty or a flat region's limits are all redundant but for its faces and one set that keeps it
  empty or flat. That set has no limit to spare, but a smaller set may exist.
- Labels are compared and sorted by their bytes, and any text will do, even an empty one.
- A limit that has both the wrong size and a label in use is refused for its size.
- Corners, anchors and rays are sorted by their coordinates, edges by their ends, and faces and
  other lists of limits by label. So the same limits always give an equal `Shape`.
- Of several limits that form the same face, the one with the earliest label is reported.
- Of several sets of limits that keep a region empty or flat, the one whose last label is earliest
  is reported. If they share that label, the one before it decides, and so on.
- A point's coordinates share its least denominator, and it's in that form that they have to fit in
  64 bits.
- If a point has a number above 2^53, `to_floats` may be off in its last digit, even for a whole
  coordinate.
- A limit that only touches a corner or an edge, without forming a face, is redundant.
- A limit whose coefficients are all 0 is accepted. It's either redundant or can't be met.
- An empty region isn't flat, and has no directions. A single point is flat and has no faces. A
  space with no axes is allowed, and its one point isn't flat.
- Each line's first nonzero step is positive, and every other line, ray and anchor is 0 on that axis.
- Limits that are added to an empty region are still checked and kept, and count when its conflict
  is chosen.
- A mix of up to 30 ingredients whose caps can't fill its total gives its conflict within a few
  seconds, whatever the labels.
- Axes that equations work out from the others, such as 60 nutrients of a mix, leave its shape
  taking a few seconds at most, with no sudden jump as more are added.
- `Region.new` requires fewer than 2^48 axes, though memory runs out long before that.

### Equations
- An equation is one limit. It takes the same numbers as any other, is refused for the same reasons,
  and is given back once, just as it was added.
- It leaves the same points as an "at most" and an "at least" would. Two such limits are still two,
  and are never taken for an equation.
- A shape or a view names it by its one label, and no list has that label twice. It never forms one
  of a shape's faces.
- It's kept or dropped whole, so no limit is named beside it that either of its sides makes spare.
- Where there's a choice, only labels decide. So an equation is redundant if limits with earlier
  labels do its job, even if it takes two of them.
- An equation whose coefficients are all 0 is redundant if its value is 0, and otherwise can't be met.

### Views
- A view is on two or three different axes, in any order, counting from 0. A point is in the shadow
  if some values of the other axes complete it to a point of the region.
- A window has a whole-number low and high for each chosen axis, in the same order, ends included.
  An empty list is a window of the wrong size, and not the lack of one.
- Where there's nothing to draw, the first of these that applies is why: refused, empty, out of
  sight, endless, overflow. A view is endless only if there's no window and the shadow is unbounded.
- A refusal names the first of these faults: not two or three axes, a repeated axis, one that
  doesn't exist, a window of the wrong size, and a low that isn't below its high. Of several axes
  with that fault, it names the first that was chosen.
- A view's corners have just the chosen coordinates, and are reduced and sorted like a shape's. Only
  they can overflow, and not those that are hidden or cut away.
- A point or a segment has just its dimension and corners. A polygon has an outline, and on two axes
  it has sides. A solid has faces, and no outline of its own.
- A polygon's outline starts at corner 0. On two axes it runs counterclockwise, with the first axis
  pointing right and the second up. On three, it goes first to the earlier neighbor.
- Each side runs from the corner at the same place in the outline to the next.
- A face's outline starts at its earliest corner, and runs counterclockwise as seen from outside,
  taking the chosen axes as right-handed. Faces are sorted by their outlines.
- The window forms a side or a face only if the shadow goes on beyond it. Its axis is then given by
  its number in the region, and not by its place among the chosen ones.
- Any other is formed by limits that together keep the shadow behind it, with none to spare and none
  that's redundant for the whole region. Of several such sets, one is chosen as for a conflict.
- Asking for a view changes nothing in the region. It takes a few seconds at most for 1,000 faces on
  three axes, or a ten-ingredient mix with 2,000 corners.

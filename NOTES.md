# Notes

## Open questions about the spec
- **When is overflow reported?** If adding a limit could overflow, then one order of the same limits
  might work where another fails. So the work is done in integers of any size, and overflow is only
  reported when the shape is asked for and one of its numbers doesn't fit in 64 bits. "Small"
  coefficients are therefore any that fit in 64 bits.
- **What are the corners of a region that contains a whole line,** such as a half-plane? It has
  none, so none are returned. It's described by its lines and by anchor points instead.
- **Which of two limits that do the same job is redundant?** Removing both would change the region,
  so one stays. Labels decide which, since the order of adding mustn't matter. That needs every
  label to be different.
- **Which limits of an empty or a flat region are redundant?** All but its faces and one set that
  keeps it empty or flat. That set has no limit to spare, but a smaller set may exist.

## Rules that must always hold
1. Every corner that I'm given satisfies every one of my limits, exactly.
2. No corner, edge or endless direction is missing, made up or given twice.
3. The order in which I add my limits never changes the answer.
4. If I remove all the limits that are called redundant, my region stays the same. If I then remove
   any other, it changes.
5. Empty, flat and unbounded regions are never mistaken for each other, or for an ordinary one.
6. If a number is too large, I'm told so, and never given a wrong one.
7. A limit that's refused leaves my region as it was.
8. No limits that I add can make a call panic, or go on for ever.

## Other rules that a user would notice
- Every limit includes its boundary. There's no strict `<` or `>`.
- Labels are compared and sorted by their bytes, and any text will do, even an empty one.
- A limit that has both the wrong size and a label in use is refused for its size.
- Corners, anchors and rays are sorted by their coordinates, edges by their ends, and faces and
  other lists of limits by label. So the same limits always give an equal `Shape`.
- Of several limits that form the same face, the one with the earliest label is reported.
- Of several sets of limits that keep a region empty or flat, the one whose last label is earliest
  is reported. If they share that label, the one before it decides, and so on.
- A point's coordinates share its least denominator, and it's in that form that they have to fit in
  64 bits.
- If a point has a number above 2^53, `to_floats` may be off in its last digit, even for a whole
  coordinate.
- A limit that only touches a corner or an edge, without forming a face, is redundant.
- A limit whose coefficients are all 0 is accepted. It's either redundant or can't be met.
- An empty region isn't flat, and has no directions. A single point is flat and has no faces. A
  space with no axes is allowed, and its one point isn't flat.
- Each line's first nonzero step is positive, and every other line, ray and anchor is 0 on that axis.
- `Region.new` requires fewer than 2^48 axes, though memory runs out long before that.

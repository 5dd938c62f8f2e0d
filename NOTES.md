# Notes

## Open questions about the spec
- **When is overflow reported?** If adding a limit could overflow, then one order of the same limits
  might work where another fails. So the work is done in integers of any size, and overflow is only
  reported when the shape is asked for and one of its numbers doesn't fit in 64 bits. "Small"
  coefficients are therefore any that fit in 64 bits.
- **What are the corners of a region that contains a whole line,** such as a half-plane? It has
  none, so none are returned. It's described by its lines and by anchor points instead.
- **Which of two limits that do the same job is redundant?** Removing both would change the region,
  so one stays. Labels decide which, since the order of adding mustn't matter. That needs every
  label to be different.
- **Which limits of an empty or a flat region are redundant?** All but its faces and one set that
  keeps it empty or flat. That set has no limit to spare, but a smaller set may exist.

## Rules that must always hold
1. Every corner that I'm given satisfies every one of my limits, exactly.
2. No corner, edge or endless direction is missing, made up or given twice.
3. The order in which I add my limits never changes the answer.
4. If I remove all the limits that are called redundant, my region stays the same. If I remove any
   other, it changes.
5. Empty, flat and unbounded regions are never mistaken for each other, or for an ordinary one.
6. If a number is too large, I'm told so, and never given a wrong one.
7. A limit that's refused leaves my region as it was.

# Notes

## Open questions about the spec

- **What if no footpath reaches the largest rectangle?** The spec wants a path to every cottage, and
  also the area of the old search, which knows nothing of paths. Both can hold only if the two
  searches look at the same ground. So buildable cells that no path can get to are set aside first,
  and both searches run on the rest. The report says when that costs the owner some area.
- **May the cottage stand in the front yard?** The spec doesn't say where the backyard begins. Any
  ground that keeps the clearances counts, so a large street clearance is what keeps it out.

## Rules that must always hold

1. My cottage stands only on buildable cells: inside my lot, and clear of everything by as much as
   I was told.
2. I can walk from the street to my cottage on a clear path of the width that I asked for.
3. No side of my cottage is shorter or longer than my limits.
4. No larger cottage fits at the same rotations: its area in cells is the old search's best.
5. If the two searches disagree, I'm told so, and no site is proposed.

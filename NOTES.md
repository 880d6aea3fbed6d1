# Notes

## Open questions
- **How free is a formula?** Here it's Sabine's or Eyring's equation, with a constant and the air's
  absorption that an acoustician chooses. Acousticians can't type in an equation of their own.
- **What's the best proposal when none that's affordable passes?** Here it's the one that leaves the
  least absorption lacking or in excess, added up over every attendance and band. So it may give up
  a target that the bare hall met, to come closer to several others. The reply shows that miss too.
- **Who says what's protected?** Here either may: an acoustician protects a material in every hall,
  and an architect protects one surface. Neither can lift the other's protection.

## Rules that must always hold
1. A proposal never covers protected tilework or calligraphy.
2. Panels come in whole numbers, go only where I permitted them, and never exceed the surface.
3. A proposal never costs more than my budget.
4. A design passes only if it meets every band's target at every attendance that I submitted, and
   I'm shown every target that it misses.
5. A proposal never leaves my hall further from its targets than it was.
6. Only acousticians change the catalog, and nobody else sees or changes my halls.
7. What the service said it saved is still there after a crash.

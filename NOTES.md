# Notes

## Open questions
None.

## Rules that must always hold
1. A proposal never covers protected tilework or calligraphy.
2. Panels come in whole numbers, go only where I permitted them, and never exceed the surface.
3. A proposal never costs more than my budget, tax included.
4. A design passes only if it meets every band's target at every attendance that I submitted, and
   I'm shown every target that it misses.
5. A proposal never leaves my hall further from its targets than it was. If it keeps a design, that's
   the hall with the design's panels.
6. Only acousticians change the catalog, and nobody else sees or changes my halls. The one exception
   is that an admin who removes me deletes them, unread.
7. What the service said it saved is still there after a crash.
8. Nobody saves a hall until they've been admitted, and only an admin admits or removes someone
   else.
9. A surface that I protected stays protected through every revision that keeps its name, until I
   say `false`.
10. Every panel that a proposal adds is needed: without it, the hall would be further from its
    targets.
11. A design that covers a protected surface, or exceeds a permit or a surface, is never saved, said
    to pass or built on, whatever has changed since I saved it.
12. A design's lines stay as I saved them, and only I can see or replace them.
13. A proposal that keeps a design has every one of that design's panels.
14. A proposal's or a design's `cost` is exactly its lines' costs plus any `tax` that it shows.
15. A hall that has never had a tax rate is charged no tax, and no reply shows a rate or a tax for it.
16. A hall reads with `"protected": false` only where that was saved.
17. No hall is newly saved with a surface of no area, or with two floors or two ceilings joined.

## Other rules
- A formula is Sabine's or Eyring's equation. Acousticians can't type in one of their own.
- An acoustician may protect a material in every hall, and an architect may protect one surface.
  Neither can lift the other's protection, but a material's ends when the surface's material changes.
- The first version saved a `protected` that was left out as `false`. Its halls read that way until
  they're revised.
- A proposal that can't pass may give up a target that was met before it, and shows that miss.
- A time is rounded to the millisecond before it's judged, and both ends of a target's range pass.
  One that's exactly halfway may go either way, as it's worked out in floats.
- Eyring's time is 0 once the absorption, with the people's, is as much as the hall's whole area.
- Nothing checks that a crowd fits the floor.
- A panel takes the place of the absorption of the finish that it hides. People hide nothing.
- Panels and joins are fitted by area alone, as parts have no positions and surfaces no outlines.
  A curved face's area is rounded down to the square centimeter.
- A hall is refused if a face isn't covered exactly, or its joins leave too little to enclose it. But
  if a face has no surface, its openings may leave 0.0001 m² of it, which counts toward no area.
- A face that its openings take entirely can't have a surface, as that would have no area.
- A join of two floors or two ceilings is reported before any other `invalid_hall`, and a query's
  `unknown_name` before a missing `budget`. An empty name, as in `?=1`, gets it with no `field`.
- A permit on a protected surface is accepted and never used. The proposal names that surface in
  `skipped_as_protected`.
- Estimates and proposals aren't saved. Each is worked out from the catalog as it is then, and the
  same hall, catalog, budget and kept design give the same proposal.
- A design's lines go by name, so renaming a surface gives its lines `no_surface`.
- An unknown design gets 404 even while its hall gets `not_in_catalog`. So does reading, deleting or
  keeping one by a name that isn't allowed, such as an empty `keep=`.
- A design that has a problem gets `invalid_design`, even if it would also be its hall's 21st.
- A catalog entry may be deleted while halls use it. Their estimates, proposals and designs then get
  409 `not_in_catalog`, until it's put back or they're revised. A design can still be deleted.
- An entry's or a design's name is 1 to 64 of a-z, 0-9 and hyphens. Saving under any other gets 400.
- Catalog entries of all kinds share one set of names, and one can't replace another kind's.
- A change to the catalog that's under way when its author is dismissed is refused, with 403 or 503.
- A member's name may look like an email address, but nothing checks that the address is theirs.
- Members' names may look alike, so the admin should confirm who joined before admitting them.
- No route changes a password.
- Waiting accounts don't expire, and there's no limit on their number.
- Members are listed in the order that they joined.
- The admin may delete their own account. To add another, restart with an `ADMIN_NAME` that no
  member has had.
- When two people save the same hall or entry, the later save wins.
- After a crash, a data file that was cut short opens without what it lost.
- A design that only fits the budget before tax gets 409 `over_budget` when a proposal would keep it.
- A `tax_percent` of `null` counts as leaving it out. A surface's `area` and `protected` can't be
  `null`.
- All money is in one unnamed currency, with two decimal places. A price may be 0.
- A number with more decimal places than its field has is refused. Lengths have two, and areas four.
- Lengths are 0.1 to 200 m, coefficients 0.001 to 1.5, and target times 0.1 to 60 s.
- A hall has at most 50 parts, 500 surfaces, 100 permits and 24 attendances, in 512 KiB of JSON. A
  member has at most 500 halls, and 8 requests open at once.
- A hall has at most 20 designs, each of at most 100 lines in 512 KiB of JSON. Their cost has no limit.

# Notes

## Open questions
None.

## Rules that must always hold
1. A proposal never covers protected tilework or calligraphy.
2. Panels come in whole numbers, go only where I permitted them, and never exceed the surface.
3. A proposal never costs more than my budget, tax included.
4. A design passes only if it meets every band's target at every attendance that I submitted, and
   I'm shown every target that it misses.
5. A proposal never leaves my hall further from its targets than it was. If it keeps a design, that's
   the hall with the design's panels.
6. Only acousticians change the catalog, and nobody else sees or changes my halls. The one exception
   is that an admin who removes me deletes them, unread.
7. What the service said it saved is still there after a crash.
8. Nobody saves a hall until they've been admitted, and only an admin admits or removes someone
   else.
9. A surface that I protected stays protected through every revision that keeps its name, until I
   say `false`.
10. Every panel that a proposal adds is needed: without it, the hall would be further from its
    targets.
11. A design that covers a protected surface, or exceeds a permit or a surface, is never saved, said
    to pass or built on, whatever has changed since I saved it.
12. A design's lines stay as I saved them, and only I can see or replace them.
13. A proposal that keeps a design has every one of that design's panels.
14. A proposal's or a design's `cost` is exactly its lines' costs plus any `tax` that it shows.
15. A hall that has never had a tax rate is charged no tax, and no reply shows a rate or a tax for it.
16. A hall reads with `"protected": false` only where that was saved.
17. No hall is newly saved with a surface of no area, or with two floors or two ceilings joined.

## Other rules

### Protection
- An acoustician may protect a material in every hall, and an architect may protect one surface.
  Neither can lift the other's protection, but a material's ends when the surface's material changes.
  A permit on a protected surface is accepted and never used, and a proposal names that surface in
  `skipped_as_protected`.
- A hall that the first version saved reads with `false` wherever `protected` was left out, until
  it's revised.

### Measuring a hall
- Panels and joins are fitted by area alone, as parts have no positions and surfaces no outlines. A
  curved face's area is rounded down to the square centimeter.
- A face's surfaces and openings have to cover it exactly, so one that its openings take entirely has
  no surface. The openings may also leave 0.0001 m² of a face with no surface, which counts toward
  no area. A hall is refused if its joins leave too little surface to enclose it.

### Estimates, proposals and designs
- A panel takes the place of the absorption of the finish that it hides. People hide nothing, and
  nothing checks that they fit the floor.
- A time is rounded to the millisecond before it's judged, and both ends of a target's range pass.
  One that's exactly halfway may go either way, as it's worked out in floats.
- Eyring's time is 0 once the absorption, with the people's, is as much as the hall's whole area.
- Estimates and proposals aren't saved. Each is worked out from the catalog as it is then, and the
  same hall, catalog, budget and kept design give the same proposal.
- A design's lines go by name, so renaming a surface gives them `no_surface` until its name is back.

### The catalog
- Entries of all kinds share one set of names, and one can't replace another kind's.
- An entry may be deleted while halls use it. Their estimates, proposals and designs then get 409
  `not_in_catalog`, until it's put back or they're revised. A design can still be deleted.

### Members
- Nothing checks whose a name is. It may look like an email address or another member's name, so the
  admin should confirm who joined before admitting them. Joining under a name that's in use gets 409
  `taken`.
- A wrong password gets 401 `bad_password`, and a password can't be changed. Logging out leaves the
  member's other sessions open.
- Members are listed in the order that they joined. Any number may be waiting, for any length of time.
- The admin may delete their own account. To add another, restart with an `ADMIN_NAME` that no
  member has had.

### Races and crashes
- When two people save the same hall or entry, the later save wins.
- A change to the catalog that's under way when its author is dismissed is refused, with 403 or 503.
- After a crash, a data file that was cut short opens without what it lost.

### Which refusal comes first
- A hall with several faults is refused for the first of these: a join of two floors or two
  ceilings, parts or surfaces that don't fit together, a surface of no area, a repeated attendance or
  too many permits, a name that the catalog lacks, and a protection that a revision leaves out.
- A query's `unknown_name` comes before a missing `budget`. An empty name, as in `?=1`, gets it with
  no `field`.
- An unknown design gets 404 even while its hall gets `not_in_catalog`.
- A design that has a problem gets `invalid_design`, even if it would also be its hall's 21st.

### Values and limits
- An entry's or a design's name is 1 to 64 of a-z, 0-9 and hyphens. Saving under any other gets 400.
  Reading, deleting or keeping by one, such as an empty `keep=`, gets 404.
- A `tax_percent` or a `max_count` of `null` counts as leaving it out. A surface's `area` and
  `protected` can't be `null`.
- Money is in one unnamed currency, and has two decimal places, as lengths do. Areas have four. A
  number with more places than its field has is refused.
- Lengths are 0.1 to 200 m, coefficients 0.001 to 1.5, and target times 0.1 to 60 s. A price or a
  `max_count` may be 0. A `budget` is given once, and is 0 to 1,000,000,000,000.
- A hall has at most 50 parts, 500 surfaces, 100 permits and 24 attendances. A hall or a design is
  sent in at most 512 KiB of JSON, and a design's cost has no limit.
- A list's `limit` is 1 to 200, and is 50 if it's left out.
- A member has at most 8 requests open at once.

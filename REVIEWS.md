# Reviews

## 2027-01-08, at 33e1968 (after the tax rate)

**No bug found.** Everything here was tried on the built server.

### What was tried
- About 23,000 requests for proposals in generated domed halls, with and without tax and `keep`,
  against a separate model of the areas, times and costs. Targets were built around a known layout,
  and budgets included its cost and 0.01 less. 10,000 were also compared with the cheapest passing
  layout, found by trying them all, and 1,100 had extreme sizes and prices. Every cost and time agreed,
  no proposal with `is_best` true was beaten, and the slowest took 0.4 s.
- Each of those proposals, saved as a design, had the same cost and estimate.
- The edges and odd spellings of `tax_percent`, `budget`, `keep`, `count` and `protected`, repeated
  and unknown fields, the pages of each list, and admitting and removing members with odd names.
- Another architect, a waiting member, the admin and a stranger on every route of someone's hall. A
  repeated `Idempotency-Key`, 40 designs racing for a hall's last 19 places, and six crashes mid-write.
- A second server on the same data, data reached through a link, and a data file cut short.
- The largest hall, with 20 designs of 100 lines and a rate. No request took over 0.1 s.

### For the owner to decide
README.md or NOTES.md allows each of these, or is silent, but they could hurt a user. The first three
end with panels on a surface that was protected. They use the example hall and a budget of 900,000.

1. **An old copy of a hall lifts a newer protection.** Read the hall, protect the back wall, and then
   send the first copy back with a `tax_percent` added. That gets 200, and the next proposal puts 124
   panels on the back wall. The architect never wrote `false`: reading a hall fills it in wherever
   `protected` was left out. Should a revision from an old copy be refused?
2. **An invisible change to a name lifts a protection.** Protect the back wall under the name `çini`.
   Revise the hall with `protected` left out, and the `ç` written as `c` and a combining cedilla
   (U+0327). That counts as a new surface, so it gets 200 and then 124 panels. A trailing space or a
   capital does the same. Should a revision that drops a protected name have to say so?
3. **Changing a surface's material lifts the material's protection.** Permit `wool-panel` on the
   qibla wall and nothing on the back wall. The proposal skips the qibla wall. Change its `iznik-tile`
   to `plaster`, and it gets 118 panels, with no warning. Also, the hall reads with `"protected": false`
   on that wall even while it's tiled.
4. **A proposal can give up targets that the hall met.** With only `wool-panel` permitted, it spends
   259,550 to go from 12 misses to 7. Two are new (evening, at 1000 and 2000 Hz), and aren't marked so.
5. **With `is_best` false, a larger budget can give a dearer proposal.** With ordinary prices, the
   cases looked at were under 0.5% apart. With prices from 0 to 1,000,000,000 and 23 permits, one cost
   60% more than it had to, and another missed its targets though a layout within the budget met them.
6. **Only areas have to fit.** A drum and a dome 20 m across are accepted on the example's 18 m square
   ceiling. In the same way, nothing checks that a panel's shape fits its surface.
7. **Eyring's time falls to 0 in a dense crowd.** With 6,000 people, the example shows 0.000 s from
   1000 Hz up. Nothing says that so many can't fit on its floor.
8. **A misspelled `keep` is ignored.** `Keep=one` gets 200, and a proposal that keeps nothing.
9. **An admin can't be removed or demoted, and no route changes a password.** The only admin may
   delete their own account. A restart with the same `ADMIN_NAME` doesn't bring it back, and a stranger
   can then join under that name, as a waiting member.
10. **After a crash, a data file that's cut short still opens.** With its last third cut off, as by a
    bad copy, the server started with 10 of 20 halls and logged only a torn line. After a clean stop,
    it refuses such a file. This is the store's own behavior.
11. **A surface's `"area": null` gets 400,** though a `null` for `max_count` or `tax_percent` counts as
    leaving it out.

## 2027-01-08, at 565cdb3 (a second review of the same code)

**No bug found.** This looked where the review above didn't, also on the built server.

### What was tried
- Data written by three older builds (a24fe8e, 65e2155 and 97c4a38), after a clean stop and after a
  crash. Halls, designs and proposals read as before, and sessions, roles and protections held. After
  a save by today's build, each older one refused to start, and the saved rate was still there.
- A member with 500 halls and 10,000 designs: racing for the last hall, paging, a crash, and removal
  followed at once by a crash. Their data was deleted, and a new member of that name saw none of it.
- Full memory, with `STET_MEMORY=256M`. New halls and designs got 507. Logging in, proposing,
  protecting a surface, restarting and removing a member still worked.
- 4,000 halls with apses, semi-domes and halves joined to each other, against a separate model of the
  volumes and areas. All were accepted, and all agreed.
- 3,700 changes to one value of the example hall or of a catalog entry of each kind, with estimates,
  proposals and designs after each that was accepted. Also 7,000 joins, and 50 of the largest parts
  with the shortest target. Nothing got a 5xx.
- About 22,000 proposals with up to 100 permits and 24 attendances, and free, tiny or nearly identical
  panels, with targets as narrow as one value. None with `is_best` true was beaten by the known layout,
  and the slowest took 0.35 s. In another run, those that passed with `is_best` false were asked for
  again on smaller budgets, which found point 12.
- 32 callers asking for proposals while the admin kept protecting and unprotecting their material.
  Every reply had one of two costs, and no change to the catalog took over 0.03 s.

### For the owner to decide
The numbers go on from the list above. README.md or NOTES.md allows each, or is silent.

12. **With `is_best` false, a proposal can cost many times what it has to, at ordinary prices.** That's
    far worse than point 5 found, or than the 15% that README.md gives for its 33 test halls. A hall
    with 60 permits and prices from 190.99 to 4,920 passed for 3,865,942.56 on a budget of 9,907,861,
    and for 48,233,503.11 on a budget of 1,000,000,000. In generated halls with targets 0.1 to 0.4 s
    wide, 143 of 1,088 passing proposals had `is_best` false. Eight of those cost over 15% more than
    one for a smaller budget, and five over twice as much. All eight had 60 or more permits. It wasn't
    seen with just the example's three panels. The reply doesn't tell these from one that's nearly the
    best. Should the search do better, or the reply say how far off it may be?

    For a small case, triple every size in the example hall's `parts`, and use `eyring`. Give it one
    attendance of 1,574 `seated`, whose target is 0.1 s either side of 5.022, 3.719, 3.163, 2.965, 2.874
    and 2.342. Permit only the panels below, in this order. A budget of 100,000 passes for 58,340, with
    `is_best` true. A budget of 1,000,000,000 passes for 133,820.99.

    | Panel | Absorption | Area | Price | Permitted on |
    |-|-|-|-|-|
    | a | 0.77, 0.46, 0.17, 0.15, 0.04, 0.01 | 0.09 | 4740 | floor, back wall |
    | b | 0.34, 0.75, 0.91, 1, 0.99, 0.9 | 1 | 0 | floor |
    | c | 0.2, 0.6, 0.88, 0.98, 0.95, 0.95 | 1 | 380 | left windows |
    | d | 0.72, 0.48, 0.25, 0.19, 0.02, 0.05 | 0.72 | 3430 | drum |
    | e | 0.79, 0.43, 0.16, 0.06, 0.01, 0.01 | 1.44 | 2150 | right windows, drum |
    | f | 0.24, 0.75, 1, 0.92, 0.92, 0.94 | 1.44 | 2370.99 | right windows |
    | g | 0.79, 0.35, 0.06, 0.13, 0.09, 0.06 | 2.88 | 600.99 | right wall |
    | h | 0.69, 0.49, 0.08, 0.2, 0.05, 0.03 | 1.44 | 4310 | right wall |
    | i | 0.22, 0.64, 1.03, 0.9, 0.92, 0.82 | 2.88 | 4680 | right wall |
    | j | 0.72, 0.31, 0.07, 0.03, 0.14, 0.01 | 1.44 | 0 | right wall |
    | k | 0.51, 0.71, 0.63, 0.58, 0.4, 0.28 | 1.44 | 0 | ceiling |
    | l | 0.51, 0.74, 0.77, 0.54, 0.39, 0.32 | 1 | 320 | drum |

13. **A new surface can take all of a protected one's area.** In the example hall, permit nothing on
    the back wall, and add a `plaster` surface of 144 m² on the face `front` that permits `wool-panel`.
    The tiled qibla wall takes the rest of that face, so it shrinks to 0 m², and the hall is accepted.
    The proposal for 900,000 puts 118 panels on that face, and `skipped_as_protected` is empty. A slip
    in `face` could do this. Should a protected surface with no area left be refused?
14. **A join may connect faces that can't meet.** Join the example's drum to the hall's `floor` in
    place of its `ceiling`. That's accepted, and takes 154 m² off the carpet. The empty hall's time at
    500 Hz goes from 2.806 s to 4.105 s, and the proposal passes for 643,500 instead of 552,650.
15. **A stranger can join under a name that looks like a member's.** `аyse`, with a Cyrillic first
    letter (U+0430), joins beside `ayse`. So does `IŞIK` beside `Işık`, though `AYSE` is refused as
    taken. The admin admits people from a list that shows only a name and a status.

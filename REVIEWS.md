# Reviews

## 2027-01-08, at 33e1968 (after the tax rate)

**No bug found.** Everything here was tried on the built server.

### What was tried
- About 23,000 requests for proposals in generated domed halls, with and without tax and `keep`,
  against a separate model of the areas, times and costs. Targets were built around a known layout,
  and budgets included its cost and 0.01 less. 10,000 were also compared with the cheapest passing
  layout, found by trying them all, and 1,100 had extreme sizes and prices. Every cost and time agreed,
  no proposal with `is_best` true was beaten, and the slowest took 0.4 s.
- Each of those proposals, saved as a design, had the same cost and estimate.
- The edges and odd spellings of `tax_percent`, `budget`, `keep`, `count` and `protected`, repeated
  and unknown fields, the pages of each list, and admitting and removing members with odd names.
- Another architect, a waiting member, the admin and a stranger on every route of someone's hall. A
  repeated `Idempotency-Key`, 40 designs racing for a hall's last 19 places, and six crashes mid-write.
- A second server on the same data, data reached through a link, and a data file cut short.
- The largest hall, with 20 designs of 100 lines and a rate. No request took over 0.1 s.

### For the owner to decide
README.md or NOTES.md allows each of these, or is silent, but they could hurt a user. The first three
end with panels on a surface that was protected. They use the example hall and a budget of 900,000.

1. **An old copy of a hall lifts a newer protection.** Read the hall, protect the back wall, and then
   send the first copy back with a `tax_percent` added. That gets 200, and the next proposal puts 124
   panels on the back wall. The architect never wrote `false`: reading a hall fills it in wherever
   `protected` was left out. Should a revision from an old copy be refused?
2. **An invisible change to a name lifts a protection.** Protect the back wall under the name `çini`.
   Revise the hall with `protected` left out, and the `ç` written as `c` and a combining cedilla
   (U+0327). That counts as a new surface, so it gets 200 and then 124 panels. A trailing space or a
   capital does the same. Should a revision that drops a protected name have to say so?
3. **Changing a surface's material lifts the material's protection.** Permit `wool-panel` on the
   qibla wall and nothing on the back wall. The proposal skips the qibla wall. Change its `iznik-tile`
   to `plaster`, and it gets 118 panels, with no warning. Also, the hall reads with `"protected": false`
   on that wall even while it's tiled.
4. **A proposal can give up targets that the hall met.** With only `wool-panel` permitted, it spends
   259,550 to go from 12 misses to 7. Two are new (evening, at 1000 and 2000 Hz), and aren't marked so.
5. **With `is_best` false, a larger budget can give a dearer proposal.** With ordinary prices, the
   cases looked at were under 0.5% apart. With prices from 0 to 1,000,000,000 and 23 permits, one cost
   60% more than it had to, and another missed its targets though a layout within the budget met them.
6. **Only areas have to fit.** A drum and a dome 20 m across are accepted on the example's 18 m square
   ceiling. In the same way, nothing checks that a panel's shape fits its surface.
7. **Eyring's time falls to 0 in a dense crowd.** With 6,000 people, the example shows 0.000 s from
   1000 Hz up. Nothing says that so many can't fit on its floor.
8. **A misspelled `keep` is ignored.** `Keep=one` gets 200, and a proposal that keeps nothing.
9. **An admin can't be removed or demoted, and no route changes a password.** The only admin may
   delete their own account. A restart with the same `ADMIN_NAME` doesn't bring it back, and a stranger
   can then join under that name, as a waiting member.
10. **After a crash, a data file that's cut short still opens.** With its last third cut off, as by a
    bad copy, the server started with 10 of 20 halls and logged only a torn line. After a clean stop,
    it refuses such a file. This is the store's own behavior.
11. **A surface's `"area": null` gets 400,** though a `null` for `max_count` or `tax_percent` counts as
    leaving it out.

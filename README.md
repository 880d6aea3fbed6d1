# Prayer hall echo estimates

An HTTP service that estimates a prayer hall's reverberation time at each attendance, and proposes
panels within a budget that leave protected surfaces bare. Acousticians keep a shared catalog of
materials, panels, occupants, targets and formulas. Architects submit halls and save designs for
them, which only they see.

## Running it

Build it with `stet build`, and start it with a name and a password for the first admin. It listens
on `HOST` and `PORT` (127.0.0.1:8080), and keeps its data in the folder `DATA` (data/).

    ADMIN_NAME=ayse ADMIN_PASSWORD='a long password' tmp/main

The catalog starts empty. This loads the one in example/, whose values are only illustrations, and
then admits an architect, who treats the example hall:

    url=127.0.0.1:8080
    field() { sed -E "s/.*\"$1\":\"([^\"]*)\".*/\1/"; }

    admin=$(curl -s $url/login --json '{"name":"ayse","password":"a long password"}' | field token)
    for file in example/catalog/*.json; do
      curl -s -X PUT $url/catalog/$(basename $file .json) --json @$file --oauth2-bearer $admin
    done

    sinan=$(curl -s $url/join --json '{"name":"sinan","password":"another password"}' | field token)
    curl -s -X PUT $url/architects/sinan --oauth2-bearer $admin
    hall=$(curl -s $url/halls --json @example/hall.json --oauth2-bearer $sinan | field id)
    curl -s $url/halls/$hall/estimate --oauth2-bearer $sinan
    curl -s "$url/halls/$hall/proposal?budget=600000" --oauth2-bearer $sinan

That proposal passes for 552,650. With a budget of 300,000, it shows six targets still missed.

It puts 120 bass panels on the left wall and 16 on the right. This saves a design that evens them
out, and passes for the same cost. Then it saves a first stage, and asks what to add to it, which
passes for 567,250 in all:

    curl -s -X PUT $url/halls/$hall/designs/even --oauth2-bearer $sinan --json '{"panels": [
      {"surface": "left wall", "panel": "bass-panel", "count": 68},
      {"surface": "right wall", "panel": "bass-panel", "count": 68},
      {"surface": "back wall", "panel": "wool-panel", "count": 117},
      {"surface": "back wall", "panel": "slotted-wood", "count": 7}]}'

    curl -s -X PUT $url/halls/$hall/designs/stage-1 --oauth2-bearer $sinan --json '{"panels": [
      {"surface": "back wall", "panel": "slotted-wood", "count": 60}]}'
    curl -s "$url/halls/$hall/proposal?budget=900000&keep=stage-1" --oauth2-bearer $sinan

## Routes

| Route | Who | What it does |
|-|-|-|
| `POST /join`, `POST /login` | Anyone | Gives a bearer token. Whoever joins is waiting to be admitted |
| `POST /logout`, `DELETE /me` | Members | Ends the session, or deletes the account and its halls |
| `PUT /architects/:name` | The admin | Admits a member |
| `PUT`, `DELETE /acousticians/:name` | The admin | Appoints an acoustician, which admits them too, or dismisses one |
| `GET /members` | The admin | Lists each member's `name` and `status`: `waiting`, `architect`, `acoustician` or `admin` |
| `DELETE /members/:name` | The admin | Removes a member who isn't an admin, with their sessions and halls. Their catalog entries stay |
| `GET /catalog?kind=`, `GET /catalog/:name` | Members | Reads the catalog |
| `PUT`, `DELETE /catalog/:name` | Acousticians, the admin | Changes it |
| `POST`, `GET /halls` | Members | Submits a hall, or lists your own. Submitting gets 403 `not_admitted` while you're waiting |
| `GET`, `PUT`, `DELETE /halls/:id` | Its architect | Reads, replaces or deletes it. Its designs are deleted with it |
| `GET /halls/:id/estimate` | Its architect | Its volume, areas, times and missed targets |
| `GET /halls/:id/proposal?budget=&keep=` | Its architect | Panels, their cost, and the estimates before and after. `keep` is optional, and names a design to add to |
| `GET`, `PUT`, `DELETE /halls/:id/designs/:name` | Its architect | Reads, saves or deletes a design. A hall's 21st gets 409 `conflict` |
| `GET /halls/:id/designs` | Its architect | Lists each design's `name`, `status`, `cost` and `when_saved`, in order of name |
| `GET /healthz` | Anyone | Says whether it's ready |

Admins are admitted, as are members who were saved by a version without admission.

A proposal's query takes only `budget` and `keep`, and an estimate's takes nothing. The first other
name gets 400 `unknown_name`, with that name as its `field`. Other routes ignore a name that they
don't know.

A list takes `limit`, and `from`, which is the last page's `next`. An error has `error`, `message`
and, where one value is at fault, its `field`. Units are meters, square meters and seconds. A list
of six values is for the bands at 125, 250, 500, 1000, 2000 and 4000 Hz.

**A catalog entry** has a `kind`, and example/catalog/ has some of each.

| Kind | Fields |
|-|-|
| `material` | Six `absorption` coefficients, and whether it's `protected` |
| `panel` | Six `absorption` coefficients, and one panel's `area` and `price` |
| `occupant` | The `absorption` that one person adds in each band, in square meters |
| `target` | Six `bands`, each with a `min` for resonance and a `max` for clear speech |
| `formula` | A `method`, a `constant` k, and six `air` attenuations m. `sabine` is kV / (A + 4mV), and `eyring` is kV / (−S ln(1 − A/S) + 4mV) |

**A hall,** such as example/hall.json, names its `formula`, may give a `tax_percent`, and has three
lists.

- `parts`, each with a shape. Every part after the first `joins` an earlier one, and both lose the
  opening. That's the whole of the smaller face, unless the join gives an `area`.

  | Shape | Sizes | Faces |
  |-|-|-|
  | `box` | `length` (front to back), `width`, `height` | `floor`, `ceiling`, `front`, `back`, `left`, `right` |
  | `cylinder` | `radius`, `height` | `floor`, `ceiling`, `wall` |
  | `dome` | `radius` of its base, `rise` | `floor`, `shell` |

  With `"half": true`, a cylinder is an apse and a dome is a semi-dome, and each has a face `cut`.

  Submitting or revising a hall that joins a `floor` to a `floor`, or a `ceiling` to a `ceiling`, gets
  400 `invalid_hall`. Any other pair of faces only has to fit by area, even if they couldn't meet.
- `surfaces`, which cover what's left of every face. One with no `area` takes the rest of its face.
  A surface may be `protected`, and lists the `panels` that it permits, each with an optional
  `max_count`. No panel goes where it isn't listed.

  If a surface takes the rest of its face and nothing is left, submitting or revising the hall gets
  400 `invalid_hall`. Any area above 0 is accepted, so a new surface can still shrink a protected one
  to 0.0001 m². The estimate shows each surface's area.
- `attendances`, each with a number of `people`, their kind of `occupant`, and its own `target`.

A hall that an earlier version saved with such a join, or with a surface of no area, still reads and
keeps its estimates, proposals and designs. A revision has to mend it.

**A revision** replaces the whole hall. If a saved surface has `protected` true, the surface of that
name has to give it again, as `true` to keep it or `false` to lift it. Leaving it out gets 400
`invalid_hall`. This goes by name alone: a renamed surface is a new one, and isn't protected unless
it says so. A hall reads with each `protected` as it was saved: `true`, `false` or left out. So an old
copy only lifts a newer protection if it was saved with `false` there.

**A proposal** is the cheapest layout that passes. If none within the budget does, it's the cheapest
with the least `absorption_gap`, which is the square meters of absorption that are lacking or in
excess, added up over the misses. The search does a fixed amount of work, which takes under a
second. If it hasn't ruled out every better layout by then, it returns the best that it found, with
`is_best` false. That happens most with dozens of permits. Such a proposal may cost more than it has
to, or miss a target that another layout within the budget would meet.

A generous budget should pass for at most 15% more than a smaller one does. That's measured, and isn't
guaranteed. src/large_halls.tests draws halls of up to ten times the example's size, with up to 100
permits and 24 attendances, prices from 0 to about 5,000, and targets 0.1 to 0.4 s wide. Its seeds
100,000 to 119,999 gave these proposals on a budget of 1,000,000,000, and the slowest took 0.65 s:

| Halls | Result |
|-|-|
| 19,762 | Passed, with `is_best` true or within 15% of the lowest cost if panels could be cut to size |
| 23 | Passed, within 15% of any that passed on nine smaller budgets |
| 1 | Passed for 13,290.99, though a smaller budget passed for 4,931.98 (seed 115,959) |
| 214 | Couldn't pass with any layout |

The few known exceptions pass almost wholly on free panels, so that a few paid ones too many are a
large share of the cost. Nothing was measured of other prices or narrower targets, or of how close a
hall that can't pass comes.

Taking off any one panel that a proposal adds would widen its `absorption_gap`, even if the panel is
free or `is_best` is false. Another layout may still do as well with fewer panels.

**A design** is sent as `panels`: up to 100 lines, each with a `surface`, a `panel` and a whole
`count` of at least 1, and no two with the same surface and panel. A line's `area`, `cost` and `kept`
are ignored, so a proposal's lines can be sent unchanged. A line's problem is the first of these:

| Problem | When |
|-|-|
| `no_surface` | The hall has no such surface |
| `protected` | Its architect or its material protects the surface |
| `not_permitted` | The surface doesn't list that panel |
| `over_max_count` | The count is over the permit's `max_count` |
| `no_room` | It exceeds the surface's area, together with the earlier lines there that have no problem |

A design with a problem isn't saved. It gets 400 `invalid_design`, whose `field` is the first such
line. A design may miss targets, have spare panels or worsen the hall.

Each read judges it by the current hall and catalog. It has its `name`, its `panels` with their
`area` and `cost`, the whole `cost`, the estimate `after`, a `status` of `passes`, `misses` or
`broken`, its lines' `problems`, and in `when_saved` its `cost` and `status` when it was last saved.
It's `broken` for as long as a revision or the catalog gives a line a problem, and then has no
`after`, `tax`, `cost`, or lines' `area` and `cost`.

**With `keep`,** a proposal has all of that design's panels, and searches for more. Its lines and its
cost include them, as do the budget, the permits and the areas, and each line's `kept` says how many
are the design's. `before` is the design's estimate, and `is_best` speaks of layouts that keep it. A
broken design gets 409 `broken_design`, and one that's dearer than the budget 409 `over_budget`.

**Tax.** The catalog's prices are before tax. A hall's `tax_percent` is from 0 to 100, with at most
two decimal places, as in `"tax_percent": 8.25`. A revision that leaves it out removes it. While a
hall has a rate, even 0, each proposal and each design that isn't broken has a `tax`. That's the
rate's share of the sum of its lines' costs, rounded once to the nearest 0.01, and a half goes up.
The whole `cost` includes it, in the list of designs too, and each line's stays at the catalog's
price. The `cost` in `when_saved` has whatever tax applied then.

The `budget` has to cover the tax, on kept panels too. At 20%, the example hall takes a budget of
663,180 to pass, and the proposal for 600,000 misses some targets.

Both formulas suppose that sound is spread evenly, so they don't show a dome's focusing, a distinct
echo, or the effect of where on a surface the panels go.

## What's proved, and what isn't

The numbers are those of the rules in NOTES.md.

**Proved** of every estimate and proposal that's returned, for any hall, catalog and budget. Rules 1,
2, 3, 5 and 13 are checked on every call: the check is proved, but the search isn't. If the search
ever broke one of them, the request would fail.

- (1) A proposal puts no panel on a surface that its architect or its material protects.
- (2) Its counts are whole and within their permits, and the panels on a surface never add up to
  more than the surface's area. That area is the one that was submitted, or else what the openings
  and the other surfaces leave of its face. A face's surfaces and openings add up to the face,
  unless it has no surface and its openings leave just 0.0001 m².
- (3, 14) A proposal costs what its panels do at the catalog's prices, plus any `tax`, and that total
  is within the budget.
- (15) A proposal has a `tax` just when its hall has a rate. The tax is that rate's share of the
  panels' cost, to the nearest 0.01 with a half going up.
- (4) An estimate has times for every attendance, and passes just when every one of them is in the
  range of that attendance's target. It lists each miss once, with its own time, range, problem and
  gap, and lists nothing else.
- (4) Each time is the one that the hall's formula gives for its volume, its area, and the
  absorption of its surfaces and people at the catalog's values. A proposal's `after` adds just what
  the listed panels absorb, less the finishes that they hide.
- (5) A proposal's `absorption_gap` is never more than the bare hall's, or the design's if it keeps
  one, and is less if it adds any panels. That gap is a total over all bands and attendances, so one
  of them may still get worse, or miss a target that it met before.
- (10) Taking off any one panel that a proposal adds would widen that gap.
- (13) A proposal that keeps a design has each of its lines, with at least that count. `kept` is the
  design's count or else 0, and is left out if no design is kept. `before` is the design's estimate.
- The routes for an estimate, a proposal and reading one design work from the caller's hall of that
  id, the catalog and the named design as they were at the same moment, and the budget that was asked
  for. They return what was worked out from those.

**Proved** for every hall, catalog and design, whatever they were when it was saved:

- (11) A design that covers a protected surface, or exceeds a permit or a surface, fails the check
  for saving, reads as `broken` and isn't built on.
- (4) A design `passes` just when it has an `after` whose every time is in its target's range. That's
  the estimate for exactly its lines' panels, and each line has the catalog's area and cost for them.
- (14, 15) A design that isn't broken is taxed as a proposal is, at its hall's current rate, and its
  cost is its lines' costs plus that tax. A broken design has no `tax` or `cost`.
- (12) Reading a design shows its stored lines, in their order, and its stored `when_saved`.

**Proved** for every route, and also checked on every write:

- (6) Only acousticians and the admin change the catalog, and only its architect changes a hall.
  Deleting a removed member's halls counts as that member's own change.
- (12) Only its architect changes a design, and a hall that's deleted leaves no designs behind.
- (8) A member who's waiting adds no hall, and only an admin ends a member's wait.
- (9) If a saved surface has `protected` true, a revision has to say `true` or `false` for the surface
  with exactly that name. This doesn't cover a surface whose name changes at all, or one that only its
  material protects.
- (17) No hall is submitted or revised with a surface that measures 0 m², or with a `floor` joined to
  a `floor` or a `ceiling` to a `ceiling`.

**Proved** of removal:

- (8) Apart from `DELETE /me`, an account is only removed by an admin's request.

**Proved** of reading:

- (6) A saved hall can only be read for its architect. Whether a hall is found by its id, and how
  the caller is refused, doesn't depend on anyone else's halls.
- (16) Reading a hall returns the caller's hall of that id exactly as it's stored.
- (12) A saved design can only be read for its architect, and whether it's found doesn't depend on
  anyone else's.

**Where the proofs stop.** They take sign-in, the store and JSON on trust, and don't rule out a
panic, which would fail that one request. They'd also hold of a service that refused every hall or
design, or never proposed a panel. So these are only tested:

- A shape's volume and the area of each of its faces, against values worked out separately, exact
  bounds on π and sums of thin slices.
- Sabine's and Eyring's equations, against values worked out separately.
- That more absorption never lengthens a time, and that the largest hall can reach the shortest
  target. Two things rest on these: that the gap is 0 just when every target is met, and that a hall
  which already passes is proposed no panels.
- That valid halls are accepted, and that an invalid one is refused with the right field.
- That a hall which was saved before rule 17 still works.
- That an unknown name in a proposal's or an estimate's query is refused.
- That sound designs are accepted and don't read as `broken`, and which problem each line is given.
- Writing a design's `tax` and whole `cost` out as digits, and what goes in `when_saved`.
- That the list of designs, and the reply to saving one, agree with reading that design.
- (15) That the replies for a hall with no rate leave out `tax_percent` and `tax`.
- That a design is refused as `over_budget` just when it's dearer than the budget with its tax.
- (12) That a revision or a change to the catalog leaves the stored designs alone.
- That the search finds the best layout and that `is_best` is true to it, against trying every
  layout in small rooms, with and without tax or a design to keep.
- That a search which can't finish still comes close. In 33 halls with 40 to 100 permits, it passes
  for less than 15% over the lowest cost if panels could be cut to size. Other halls may do worse.
  In 49 of the drawn large halls, a generous budget costs at most 15% more than a smaller one.
- How long a search takes, and that 500 surfaces don't make it much slower than 6.
- That taking off the spare panels, which follows the search, never widens the gap or adds to the
  cost. It has no limit on its work, and is tested to be quick on billions that cancel each other.
- The pitch of each band.
- The `volume` and `surfaces` that are shown beside an estimate.
- That the routes save what was sent, and (16) that a hall's JSON has `protected` just where it was
  saved.
- That only the admin appoints acousticians, and that an account's halls are deleted with it.
- (8) That whoever joins starts out waiting, that an admin can't be removed, and the list of members.
- (6) That the list of halls, and replies as a whole, give away nothing of other people's halls or
  designs. Nothing checks what the time that a reply takes gives away.
- (7) That saved data survives crashes, power failures, disk faults and requests that race.

**Only checked at run time,** on every write: an architect has at most 500 halls, a hall has at most
20 designs, and (11) a design that any route saves has no problem in its hall at that moment.

`stet test` notes that the access test didn't try one of the cases of `shape`. When that test
changes a hall's shape it keeps just one surface, so the hall is never valid. The test "a hall of
any shape is only its architect's" tries every shape on those routes instead.

# Prayer hall echo estimates

This HTTP service estimates how long sound lingers in a prayer hall, and proposes acoustic panels
that fit a budget and leave protected tilework and calligraphy bare.

A hall's *reverberation time* is how many seconds a sound takes to fade by 60 decibels once it stops.
If that's too long, a sermon is hard to follow, and if it's too short, recitation loses its
resonance. The time falls as the hall's finishes, panels and people absorb more sound, and it differs
by pitch. So the service works it out in six pitch bands, for each size of crowd that the hall expects.

Acousticians keep a shared catalog of materials, panels, occupants, targets and formulas. Architects
submit halls, ask for estimates and proposals, and save designs of their own, which only they see. An
admin decides who may do either job.

## Running it

Build it, and start it with a name and a password for the first admin. It listens on `HOST` and
`PORT` (127.0.0.1:8080), and keeps its data in the folder `DATA` (data/).

```sh
stet build
ADMIN_NAME=ayse ADMIN_PASSWORD='a long password' tmp/main
```

The catalog starts empty. In a second terminal, from this folder, load the one in example/, whose
values are only illustrations. Then admit an architect, who submits the example hall. These commands
need curl 7.82 or later.

```sh
url=127.0.0.1:8080
field() { sed -E "s/.*\"$1\":\"([^\"]*)\".*/\1/"; }

admin=$(curl -s $url/login --json '{"name":"ayse","password":"a long password"}' | field token)
for file in example/catalog/*.json; do
  curl -s -X PUT $url/catalog/$(basename $file .json) --json @$file --oauth2-bearer $admin
done

sinan=$(curl -s $url/join --json '{"name":"sinan","password":"another password"}' | field token)
curl -s -X PUT $url/architects/sinan --oauth2-bearer $admin
hall=$(curl -s $url/halls --json @example/hall.json --oauth2-bearer $sinan | field id)
```

### Estimate the hall

```sh
curl -s $url/halls/$hall/estimate --oauth2-bearer $sinan
```

The reply gives six times for each attendance, from the lowest pitch to the highest, and lists each
target that's missed. The replies here are laid out for reading, and `…` stands for what's left out.

```
{"volume": 3474.787,
 "surfaces": [
   {"name": "floor", "area": 324.0000, "protected": false},
   {"name": "qibla wall", "area": 144.0000, "protected": true}, …],
 "estimate": {
   "passes": false,
   "absorption_gap": 822.6864046,
   "cases": [
     {"attendance": "empty", "people": 0, "seconds": [7.006, 4.314, 2.806, 2.297, 2.053, 1.638]}, …],
   "misses": [
     {"attendance": "empty", "hz": 125, "seconds": 7.006, "target": {"min": 1.900, "max": 3.000},
      "problem": "too_long", "absorption_gap": 106.5960641}, …]}}
```

In the empty hall, a low note lasts 7 seconds where it should last at most 3. A miss's
`absorption_gap` is the square meters of absorption that are lacking or in excess, and the estimate's
is the total of those. The hall passes when it has no misses.

### Ask for a proposal

```sh
curl -s "$url/halls/$hall/proposal?budget=600000" --oauth2-bearer $sinan
```

The reply says which panels go where, and has the estimates before and after they're fitted.

```
{"panels": [
   {"surface": "back wall", "panel": "slotted-wood", "count": 7, "area": 10.0800, "cost": 29400.00},
   {"surface": "back wall", "panel": "wool-panel", "count": 117, "area": 84.2400, "cost": 169650.00},
   {"surface": "left wall", "panel": "bass-panel", "count": 120, "area": 120.0000, "cost": 312000.00},
   {"surface": "right wall", "panel": "bass-panel", "count": 16, "area": 16.0000, "cost": 41600.00}],
 "cost": 552650.00,
 "is_best": true,
 "skipped_as_protected": [],
 "before": {"passes": false, "absorption_gap": 822.6864046, …},
 "after": {
   "passes": true,
   "absorption_gap": 0.0000000,
   "cases": [
     {"attendance": "empty", "people": 0, "seconds": [2.822, 2.354, 1.879, 1.670, 1.574, 1.346]}, …],
   "misses": []}}
```

These panels meet every target for 552,650, and `is_best` says that no cheaper layout would. With a
budget of 300,000, the proposal shows six targets that are still missed.

### Save a design of your own

That proposal puts most of the bass panels on the left wall. This saves a design that evens them out,
and passes for the same cost:

```sh
curl -s -X PUT $url/halls/$hall/designs/even --oauth2-bearer $sinan --json '{"panels": [
  {"surface": "left wall", "panel": "bass-panel", "count": 68},
  {"surface": "right wall", "panel": "bass-panel", "count": 68},
  {"surface": "back wall", "panel": "wool-panel", "count": 117},
  {"surface": "back wall", "panel": "slotted-wood", "count": 7}]}'
```

A proposal can also build on a design. This saves a first stage and asks what to add to it, which
passes for 567,250 in all:

```sh
curl -s -X PUT $url/halls/$hall/designs/stage-1 --oauth2-bearer $sinan --json '{"panels": [
  {"surface": "back wall", "panel": "slotted-wood", "count": 60}]}'
curl -s "$url/halls/$hall/proposal?budget=900000&keep=stage-1" --oauth2-bearer $sinan
```

## Routes

| Route | Who | What it does |
|-|-|-|
| `POST /join`, `POST /login` | Anyone | Gives a bearer token. Whoever joins is waiting to be admitted |
| `POST /logout`, `DELETE /me` | Members | Ends the session, or deletes the account and its halls |
| `PUT /architects/:name` | The admin | Admits a member |
| `PUT`, `DELETE /acousticians/:name` | The admin | Appoints an acoustician, which admits them too, or dismisses one |
| `GET /members` | The admin | Lists each member's `name` and `status`: `waiting`, `architect`, `acoustician` or `admin` |
| `DELETE /members/:name` | The admin | Removes a member who isn't an admin, with their sessions and halls. Their catalog entries stay |
| `GET /catalog?kind=`, `GET /catalog/:name` | Members | Reads the catalog |
| `PUT`, `DELETE /catalog/:name` | Acousticians, the admin | Changes it |
| `POST`, `GET /halls` | Members | Submits a hall, or lists your own. Submitting gets 403 `not_admitted` while you're waiting |
| `GET`, `PUT`, `DELETE /halls/:id` | Its architect | Reads, replaces or deletes it. Its designs are deleted with it |
| `GET /halls/:id/estimate` | Its architect | Gives its volume, areas, times and missed targets |
| `GET /halls/:id/proposal?budget=&keep=` | Its architect | Gives panels, their cost, and the estimates before and after. `keep` is optional, and names a design to add to |
| `GET`, `PUT`, `DELETE /halls/:id/designs/:name` | Its architect | Reads, saves or deletes a design. A hall's 21st gets 409 `conflict` |
| `GET /halls/:id/designs` | Its architect | Lists each design's `name`, `status`, `cost` and `when_saved`, in order of name |
| `GET /healthz` | Anyone | Says whether it's ready |

An admin never has to wait to be admitted.

A proposal's query takes only `budget` and `keep`, and an estimate's takes nothing. The first other
name gets 400 `unknown_name`, with that name as its `field`. Other routes ignore a name that they
don't know.

A list takes `limit`, and `from`, which is the last page's `next`. An error has `error`, `message`
and, where one value is at fault, its `field`. Units are meters, square meters and seconds. A list
of six values is for the bands at 125, 250, 500, 1000, 2000 and 4000 Hz.

### The catalog

An entry has a `kind`, and example/catalog/ has some of each.

| Kind | Fields |
|-|-|
| `material` | Six `absorption` coefficients, and whether it's `protected` |
| `panel` | Six `absorption` coefficients, and one panel's `area` and `price` |
| `occupant` | The `absorption` that one person adds in each band, in square meters |
| `target` | Six `bands`, each with a `min` for resonance and a `max` for clear speech |
| `formula` | A `method`, a `constant` k, and six `air` attenuations m. `sabine` is kV / (A + 4mV), and `eyring` is kV / (−S ln(1 − A/S) + 4mV) |

### Halls

A hall, such as example/hall.json, names its `formula`, may give a `tax_percent`, and has three lists.

- Its `parts` each have a shape. Every part after the first `joins` an earlier one, and both lose the
  opening. That's the whole of the smaller face, unless the join gives an `area`.

  | Shape | Sizes | Faces |
  |-|-|-|
  | `box` | `length` (front to back), `width`, `height` | `floor`, `ceiling`, `front`, `back`, `left`, `right` |
  | `cylinder` | `radius`, `height` | `floor`, `ceiling`, `wall` |
  | `dome` | `radius` of its base, `rise` | `floor`, `shell` |

  With `"half": true`, a cylinder is an apse and a dome is a semi-dome, and each has a face `cut`.

  Submitting or revising a hall that joins a `floor` to a `floor`, or a `ceiling` to a `ceiling`, gets
  400 `invalid_hall`.
- Its `surfaces` cover what's left of every face. One with no `area` takes the rest of its face.
  A surface may be `protected`, and lists the `panels` that it permits, each with an optional
  `max_count`. No panel goes where it isn't listed.

  If a surface takes the rest of its face and nothing is left, submitting or revising the hall gets
  400 `invalid_hall`.
- Its `attendances` each have a number of `people`, their kind of `occupant`, and a `target`.

A revision replaces the whole hall. If a saved surface has `protected` true, the surface of that
name has to give it again, as `true` to keep it or `false` to lift it. Leaving it out gets 400
`invalid_hall`. This goes by name alone: a renamed surface is a new one, and isn't protected unless
it says so. A hall reads with each `protected` as it was saved: `true`, `false` or left out. So an old
copy only lifts a newer protection if it was saved with `false` there.

### Proposals

A proposal is the cheapest layout that passes. If none within the budget does, it's the cheapest with
the least `absorption_gap`. That gap is a total over all bands and attendances, so one of them may get
worse, or miss a target that it met before.

The search does a fixed amount of work, which takes under a second. If it hasn't ruled out every
better layout by then, it returns the best that it found, with `is_best` false. That happens most with
dozens of permits. Such a proposal may cost more than it has to, or miss a target that another layout
within the budget would meet. [Limits](#limits) says how close it comes.

Taking off any one panel that a proposal adds would widen its `absorption_gap`, even if the panel is
free or `is_best` is false. Another layout may still do as well with fewer panels.

### Designs

A design is sent as `panels`: up to 100 lines, each with a `surface`, a `panel` and a whole
`count` of at least 1, and no two with the same surface and panel. A line's `area`, `cost` and `kept`
are ignored, so a proposal's lines can be sent unchanged. A line's problem is the first of these:

| Problem | When |
|-|-|
| `no_surface` | The hall has no such surface |
| `protected` | Its architect or its material protects the surface |
| `not_permitted` | The surface doesn't list that panel |
| `over_max_count` | The count is over the permit's `max_count` |
| `no_room` | It exceeds the surface's area, together with the earlier lines there that have no problem |

A design with a problem isn't saved. It gets 400 `invalid_design`, whose `field` is the first such
line. A design may miss targets, have spare panels or worsen the hall.

Each read judges it by the current hall and catalog. It has its `name`, its `panels` with their
`area` and `cost`, the whole `cost`, the estimate `after`, a `status` of `passes`, `misses` or
`broken`, its lines' `problems`, and in `when_saved` its `cost` and `status` when it was last saved.
It's `broken` for as long as a revision or the catalog gives a line a problem, and then has no
`after`, `tax`, `cost`, or lines' `area` and `cost`.

With `keep`, a proposal has all of that design's panels, and searches for more. Its lines and its
cost include them, as do the budget, the permits and the areas, and each line's `kept` says how many
are the design's. `before` is the design's estimate, and `is_best` speaks of layouts that keep it. A
broken design gets 409 `broken_design`, and one that's dearer than the budget 409 `over_budget`.

### Tax

The catalog's prices are before tax. A hall's `tax_percent` is from 0 to 100, with at most
two decimal places, as in `"tax_percent": 8.25`. A revision that leaves it out removes it. While a
hall has a rate, even 0, each proposal and each design that isn't broken has a `tax`. That's the
rate's share of the sum of its lines' costs, rounded once to the nearest 0.01, and a half goes up.
The whole `cost` includes it, in the list of designs too, and each line's stays at the catalog's
price. The `cost` in `when_saved` has whatever tax applied then.

The `budget` has to cover the tax, on kept panels too. At 20%, the example hall takes a budget of
663,180 to pass, and the proposal for 600,000 misses some targets.

## What's proved, and what's only tested

`stet prove` checks the proofs, which hold for any hall, catalog and budget. `stet test --scripts`
runs the tests, which only cover the cases that they try.

### The three promises

SPEC.md makes three promises, and all three are proved.

1. **Protected tilework and calligraphy are never covered.** A proposal puts no panel on a surface that
   its architect or its material protects.
2. **Panels come in whole numbers, and never exceed the surface.** A proposal's counts are within their
   permits, and the panels on a surface never add up to more than its area.
3. **A design passes only if it meets every band's target at every attendance.** An estimate or a
   proposal passes just when every one of its times is in its target's range. So does a saved design
   when it's read, unless it's broken.

The first two are checked on every call: the check is proved, but the search isn't. If the search ever
broke one, the request would fail. A saved design that breaks either is proved to fail the check for
saving, to read as `broken` and never to be built on, whatever has changed since it was saved.

The proofs take sign-in, the store and JSON on trust, and don't rule out a panic, which would fail that
one request. They'd also hold of a service that refused every hall or design, or never proposed a
panel, so it's the tests that show it to be useful.

### Estimates

It's proved that a surface's area is the one that was submitted, or else what the openings and the
other surfaces leave of its face. A face's surfaces and openings add up to the face, unless it has no
surface and its openings leave just 0.0001 m². Each attendance has the times that the hall's formula
gives for its volume, its area, and the absorption of its surfaces and people at the catalog's values.
Each miss is listed once, with its own time, range, problem and gap, and nothing else is listed.

The geometry and the physics are only tested. Shapes are compared with values that were worked out
separately, exact bounds on π and sums of thin slices. Sabine's and Eyring's equations are compared
with separate values too. Tests check each band's pitch, and the `volume` and `surfaces` beside an
estimate. They also check that more absorption never lengthens a time, and that the largest hall can
reach the shortest target. Those two are why the gap is 0 just when every target is met, and why a
hall that already passes is proposed no panels.

### Proposals

It's proved that a proposal costs what its panels do at the catalog's prices, plus any `tax`. It has a
`tax` just when its hall has a rate, and that's rounded as described above. Its `after` adds just what
the listed panels absorb, less the finishes that they hide. Taking off any one panel that it adds
would widen its gap. If it keeps a design, `before` is that design's estimate.

Three more rules are checked on every call, as the first two promises are. The cost with its tax is
within the budget. The gap is never more than the bare hall's, or the kept design's, and is less if any
panels are added. Each of a kept design's lines is there with at least its count, and `kept` is the
design's count or else 0, and is left out if no design is kept.

It's only tested that the search finds the best layout, and that `is_best` is true to it. In small
rooms it's compared with trying every layout, with and without tax or a design to keep, and
[Limits](#limits) has the tests of large halls. Tests also check how long a search takes, and that 500
surfaces don't make it much slower than six. A last step takes off the spare panels, and is tested
never to widen the gap or add to the cost. It has no limit on its work, and is tested to be quick on
billions of panels that cancel each other.

### Designs

It's proved that reading a design shows its stored lines, in their order, and its stored `when_saved`.
Unless it's broken, its `after` is the estimate for exactly those panels, and each line has the
catalog's area and cost for them. It's taxed as a proposal is, at its hall's current rate, and costs its
lines' costs plus that tax. A broken design has no `tax` or `cost`.

It's only tested that sound designs are accepted and don't read as `broken`, which problem each line is
given, and that keeping one gets `over_budget` just when it's dearer than the budget with its tax.
Tests also check how its `tax` and whole `cost` are written out as digits, what goes in `when_saved`,
that the list of designs and the reply to saving one agree with reading it, and that a revision or a
change to the catalog leaves the stored designs alone.

### Requests and replies

It's proved that the routes for an estimate, a proposal and reading one design work from the caller's
hall of that id, the catalog and the named design as they were at one moment, and from the budget that
was asked for. They return what was worked out from those. Reading a hall returns it exactly as it's
stored.

It's only tested that valid halls are accepted, that an invalid one is refused with the right field,
and that an unknown name in an estimate's or a proposal's query is refused. Tests also check that the
routes save what was sent, that a hall's JSON has `protected` just where it was saved, and that the
replies for a hall with no rate leave out `tax_percent` and `tax`.

### What may be saved

These rules are proved for every route, and are also checked on every write:

- Only acousticians and the admin change the catalog.
- Only its architect changes a hall or a design, and a hall that's deleted leaves no designs behind.
  Deleting a removed member's halls counts as that member's own change.
- A member who's waiting adds no hall, and only an admin ends a member's wait.
- If a saved surface has `protected` true, a revision has to say `true` or `false` for the surface with
  exactly that name. This doesn't cover a surface whose name changes at all, or one that only its
  material protects.
- No hall is submitted or revised with a surface that measures 0 m², or with a `floor` joined to a
  `floor` or a `ceiling` to a `ceiling`.

Three rules aren't proved, but are checked on every write. An architect has at most 500 halls, a hall
has at most 20 designs, and a design has no problem in its hall at the moment that it's saved.

It's only tested that saved data survives crashes, power failures, disk faults and requests that race,
and that the halls which earlier versions saved still work.

### Members and privacy

It's proved that a saved hall or design can only be read for its architect, and that whether one is
found doesn't depend on anyone else's. Nor does how the caller is refused when a hall isn't found.
Apart from `DELETE /me`, an account is only removed by an admin's request.

It's only tested that whoever joins starts out waiting, that only the admin appoints acousticians, that
an admin can't be removed, and that an account's halls are deleted with it. Tests also check the list
of members, and that the list of halls and replies as a whole give away nothing of other people's halls
or designs. Nothing checks what the time that a reply takes gives away.

`stet test` notes that the access test didn't try one of the cases of `shape`. When that test
changes a hall's shape it keeps just one surface, so the hall is never valid. The test "a hall of
any shape is only its architect's" tries every shape on those routes instead.

## Limits

NOTES.md has the limits on sizes and values, and the finer rules.

### What the model leaves out

Both formulas suppose that sound is spread evenly, so they don't show a dome's focusing, a distinct
echo, or the effect of where on a surface the panels go.

Apart from two floors or two ceilings, any pair of faces may be joined if it fits by area, even if they
couldn't meet. A surface may have any area above 0, so a new one can still shrink a protected one to
0.0001 m². The estimate shows each surface's area.

### Data from earlier versions

A hall that an earlier version saved with two floors or two ceilings joined, or with a surface of no
area, still reads and keeps its estimates, proposals and designs. A revision has to mend it. Members who
were saved by a version without admission count as admitted.

### How close an unfinished search comes

A generous budget should pass for at most 15% more than a smaller one does. That's measured, and isn't
guaranteed. src/large_halls.tests draws halls of up to ten times the example's size, with up to 100
permits and 24 attendances, prices from 0 to about 5,000, and targets 0.1 to 0.4 s wide. Its seeds
100,000 to 119,999 gave these proposals on a budget of 1,000,000,000, and the slowest took 0.65 s:

| Halls | Result |
|-|-|
| 19,762 | Passed, with `is_best` true or within 15% of the lowest cost if panels could be cut to size |
| 23 | Passed, within 15% of any that passed on nine smaller budgets |
| 1 | Passed for 13,290.99, though a smaller budget passed for 4,931.98 (seed 115,959) |
| 214 | Couldn't pass with any layout |

The few known exceptions pass almost wholly on free panels, so that a few paid ones too many are a
large share of the cost. Nothing was measured of other prices or narrower targets, or of how close a
hall that can't pass comes.

The tests hold 49 drawn halls to that 15%. In 33 other halls with 40 to 100 permits, they check that a
proposal passes for less than 15% over the lowest cost if panels could be cut to size. Other halls may
do worse.

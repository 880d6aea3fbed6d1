# Prayer hall echo estimates

An HTTP service that estimates a prayer hall's reverberation time at each attendance, and proposes
panels within a budget that leave protected surfaces bare. Acousticians keep a shared catalog of
materials, panels, occupants, targets and formulas. Architects submit halls, which only they see.

## Running it

Build it with `stet build`, and start it with a name and a password for the first admin. It listens
on `HOST` and `PORT` (127.0.0.1:8080), and keeps its data in the folder `DATA` (data/).

    ADMIN_NAME=ayse ADMIN_PASSWORD='a long password' tmp/main

The catalog starts empty. This loads the one in example/, whose values are only illustrations, and
then treats the example hall as an architect:

    url=127.0.0.1:8080
    field() { sed -E "s/.*\"$1\":\"([^\"]*)\".*/\1/"; }

    admin=$(curl -s $url/login --json '{"name":"ayse","password":"a long password"}' | field token)
    for file in example/catalog/*.json; do
      curl -s -X PUT $url/catalog/$(basename $file .json) --json @$file --oauth2-bearer $admin
    done

    sinan=$(curl -s $url/join --json '{"name":"sinan","password":"another password"}' | field token)
    hall=$(curl -s $url/halls --json @example/hall.json --oauth2-bearer $sinan | field id)
    curl -s $url/halls/$hall/estimate --oauth2-bearer $sinan
    curl -s "$url/halls/$hall/proposal?budget=600000" --oauth2-bearer $sinan

That proposal passes for 552,650. With a budget of 300,000, it shows six targets still missed.

## Routes

| Route | Who | What it does |
|-|-|-|
| `POST /join`, `POST /login` | Anyone | Gives a bearer token. Whoever joins is an architect |
| `POST /logout`, `DELETE /me` | Members | Ends the session, or deletes the account and its halls |
| `PUT`, `DELETE /acousticians/:name` | The admin | Appoints or dismisses an acoustician |
| `GET /catalog?kind=`, `GET /catalog/:name` | Members | Reads the catalog |
| `PUT`, `DELETE /catalog/:name` | Acousticians, the admin | Changes it |
| `POST`, `GET /halls` | Members | Submits a hall, or lists your own |
| `GET`, `PUT`, `DELETE /halls/:id` | Its architect | Reads, replaces or deletes it |
| `GET /halls/:id/estimate` | Its architect | Its volume, areas, times and missed targets |
| `GET /halls/:id/proposal?budget=` | Its architect | Panels, their cost, and the estimates before and after |
| `GET /healthz` | Anyone | Says whether it's ready |

A list takes `limit`, and `from`, which is the last page's `next`. An error has `error`, `message`
and, where one value is at fault, its `field`. Units are meters, square meters and seconds. A list
of six values is for the bands at 125, 250, 500, 1000, 2000 and 4000 Hz.

**A catalog entry** has a `kind`, and example/catalog/ has some of each.

| Kind | Fields |
|-|-|
| `material` | Six `absorption` coefficients, and whether it's `protected` |
| `panel` | Six `absorption` coefficients, and one panel's `area` and `price` |
| `occupant` | The `absorption` that one person adds in each band, in square meters |
| `target` | Six `bands`, each with a `min` for resonance and a `max` for clear speech |
| `formula` | A `method`, a `constant` k, and six `air` attenuations m. `sabine` is kV / (A + 4mV), and `eyring` is kV / (−S ln(1 − A/S) + 4mV) |

**A hall,** such as example/hall.json, names its `formula` and has three lists.

- `parts`, each with a shape. Every part after the first `joins` an earlier one, and both lose the
  opening. That's the whole of the smaller face, unless the join gives an `area`.

  | Shape | Sizes | Faces |
  |-|-|-|
  | `box` | `length` (front to back), `width`, `height` | `floor`, `ceiling`, `front`, `back`, `left`, `right` |
  | `cylinder` | `radius`, `height` | `floor`, `ceiling`, `wall` |
  | `dome` | `radius` of its base, `rise` | `floor`, `shell` |

  With `"half": true`, a cylinder is an apse and a dome is a semi-dome, and each has a face `cut`.
- `surfaces`, which cover what's left of every face. One with no `area` takes the rest of its face.
  A surface may be `protected`, and lists the `panels` that it permits, each with an optional
  `max_count`. No panel goes where it isn't listed.
- `attendances`, each with a number of `people`, their kind of `occupant`, and its own `target`.

**A proposal** is the cheapest layout that passes. If none within the budget does, it's the cheapest
with the least `absorption_gap`, which is the square meters of absorption that are lacking or in
excess, added up over the misses. The search does a fixed amount of work, which takes well under a
second. If it hasn't ruled out every better layout by then, it returns the best that it found, with
`is_best` false.

Both formulas suppose that sound is spread evenly, so they don't show a dome's focusing, a distinct
echo, or the effect of where on a surface the panels go.

## What's proved, and what isn't

Proved for every hall, catalog and budget, of the proposal or estimate that's made from them:

- A proposal puts no panel on a surface that its architect or its material protects.
- Its counts are whole and within their permits, and the panels on a surface never add up to more
  than the surface's area. Working out that area is only tested.
- Its cost is the sum of the catalog's prices for those panels, and is within the budget.
- Its `absorption_gap` is never more than the bare hall's. Working out the gap is only tested.
- An estimate has times for every attendance, passes just when every one of those times is in its
  target range, and lists each that isn't. Working out the times, with or without the panels, is
  only tested.
- A saved hall can only be read for its architect, given that sign-in is right.

Checked on every write: only acousticians and the admin change the catalog, and only its architect
changes a hall.

Only tested: the geometry and the formulas, against values worked out separately; that the search
finds the best layout and that `is_best` is true to it, against trying every layout in small rooms;
that the routes pass on what was asked for and found; and that saved data survives crashes, disk
faults and requests that race.

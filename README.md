# footprints

`footprints` is a command for an imagery company that lists its satellite archive with a reseller.
The company's catalog describes each scene as a polygon with clouds in it, but the reseller indexes
scenes by the square cells of a grid, and takes only so many cells for each. Too few cells, or badly
chosen ones, send buyers to scenes that don't show the ground that they asked for.

The command reads the catalog, and writes a new one that lists each scene as cells. The cells cover
all of the scene's usable ground, and within a budget, as little else as it can manage. It also
reports how much each listing overstates the usable picture.

## A first run
Run these two commands in the project's top folder. The first builds the program, and the second
lists the three scenes of an example catalog.

    stet build
    tmp/main examples/archive.geojson --out tmp/cells.jsonl

It prints this report:

```
    full  partial     usable km2      false km2  overstated  scene
      28      172        306.806         22.496       7.33%  buenos-aires
       0        6       1178.552       2112.979     179.29%  taveuni
       0       64    1193452.297    1464778.737     122.73%  south-pole
      28      242    1194937.656    1466914.212     122.76%  total of 3 scenes
```

The first two columns count a scene's cells. A cell is **full** if all of it is usable and no edge
of the scene or of a cloud touches it, and otherwise it's **partial**. The false area is what the
cells take in beyond the usable picture, and "overstated" gives that as a percentage of the usable
area. So buenos-aires, which has a budget of 200 cells, is listed far more closely than taveuni,
which has 6.

The new catalog, tmp/cells.jsonl, has a line of JSON for each scene, in the input's order, with the
scene's other properties passed on. This is its second line, folded:

```json
{"id":"taveuni","cell_budget":6,"full_cells":[],
 "partial_cells":["00220022220","00220022222","0022020000","11331133333","11331311111","11331311113"],
 "usable_km2":1178.552346,"listed_km2":3291.53175,"false_km2":2112.979404,
 "overstatement_percent":179.29,"properties":{"datetime":"2026-11-04T22:15:41Z"}}
```

## Cells and keys
The grid is of longitude and latitude. Its top cell is a square 360° on a side, with its southwest
corner at 180° W, 90° S, and each cell divides into four quarters. A cell's **level** is how many
divisions it took, so a cell of level 8 is about 156 km tall, and one of level 24, the finest, is
2.4 m.

The new catalog names each cell by its **key**, which has a digit for each level. The top cell's key
is `""`, and each digit picks a quarter: 0 is southwest, 1 southeast, 2 northwest and 3 northeast.
So `0` and `1` are the western and eastern hemispheres, and `01` reaches from 90° W to 0°, and from
the south pole to the equator.

One scene's cells may be of many levels, but they never overlap, and there are never more of them
than the scene's **budget**.

## Options
| Option | What it sets |
|-|-|
| `-o`, `--out FILE` | Where to write the new catalog. This one is required. |
| `-b`, `--budget N` | The most cells for a scene with no budget of its own. The default is 64. |
| `--min-level N` | The level of the largest cells, from 0 to `--max-level`. The default is 0. |
| `--max-level N` | The level of the smallest cells, from 0 to 24. The default is 24. |
| `--cloud-margin DEGREES` | How far to grow the clouds, from 0 to 1. The default is 0. |
| `--target PERCENT` | The most to overstate a scene by, with as few cells as will do. |
| `--total-budget N` | The most cells for the whole catalog, which then shares one target. |

So that it can't destroy an archive, `--out` replaces an ordinary file only if that's empty, or its
first line is a JSON object that has `full_cells` and no `geometry`.

The command exits with 0 if it succeeds, and otherwise with one of these codes:

| Code | What went wrong |
|-|-|
| 1 | The catalog has mistakes. Every faulty scene is reported, and nothing is written. |
| 2 | An option is wrong, a budget is too small for `--min-level`, the total budget is too small, or a file can't be read, written or replaced. |
| 3 | The catalog was written, but the report couldn't be printed. |

## Input
The catalog is a GeoJSON FeatureCollection, or has a Feature on each line. Give `-` as its name to
read standard input. Lines are read one at a time, so use them for a large archive. Each Feature
has:

- `id`, a string or a number that no other scene has.
- `geometry`, the outline, as a Polygon or a MultiPolygon. A hole is cut out of its own polygon
  only, so it's unusable unless another polygon covers it.
- `properties.clouds`, optionally, as a Polygon or a MultiPolygon. Clouds and holes may overlap each
  other, and reach outside the outline.
- `properties.cell_budget`, optionally, which takes the place of `--budget`.
- `properties.target_percent`, optionally, which takes the place of `--target`, or works without it.

Edges are straight in longitude and latitude, and go the short way around. So one from 179° to
-179° crosses the date line, and a shape that's wider than 180° needs more corners. An edge whose
longitudes, as written, are more than 360° apart is a mistake.

Longitudes that are written within 1e-13° of being 180° or 360° apart count as exactly that, and
those that are off by 1e-9° or more don't. An edge of exactly 180° goes the way that it's written,
which is east if its longitude rises, and otherwise west.

Ground is inside a ring if the ring winds around it a net number of times other than zero. So a ring
may be traced twice, but opposite windings cancel. A ring that goes around the globe any net number
of times other than zero encloses a pole. If it has an edge along just one of the poles, which is an
edge between two corners there whose written longitudes differ, it encloses that one. Other rings
enclose the nearer pole. This goes for outlines, holes and clouds.

## Cloud margin
A cloud that was clipped to the outline leaves slivers of ground where its corners were rounded, and
they use up the budget. For coordinates with six decimal places, use `--cloud-margin 0.000002` to
remove them.

Ground is then also unusable if some point on an edge of a ring in `properties.clouds` is within the
margin of it in both longitude and latitude. So a box grows into a box. The margin reaches across
the date line and stops at the poles, and a cell that touches it isn't full. The outline and its
holes get no margin.

## Targets
A budget is spent for as long as that removes false area. To use no more cells than are needed, set
a target, which is the highest overstatement that you'll accept.

A target is a number from 0 to 10000 in whole hundredths. A listing meets it if its overstatement,
as written with two decimal places, is no higher, or if it has no usable ground. A scene gets the
fewest cells that meet its target, and with that many, the least false area. If its budget or the
levels don't allow that, it misses, and is listed as it would be with no target. The run still exits
with 0.

    tmp/main examples/archive.geojson --out tmp/cells.jsonl --target 25

```
    full  partial     usable km2      false km2  overstated  scene
       3       47        306.806         76.186      24.83%  buenos-aires
       0        6       1178.552       2112.979     179.29%  taveuni
       0       64    1193452.297    1464778.737     122.73%  south-pole
       3      117    1194937.656    1466967.902     122.77%  total of 3 scenes
missed 25.00%: taveuni
missed 25.00%: south-pole
targets met: 1 of 3
```

In the new catalog, a scene that has a target gets `target_percent` and `meets_target`, after
`overstatement_percent`. Its `cell_budget` is still its limit.

## Total budget
`--total-budget N` finds the lowest `--target` at which the catalog has at most N cells, and writes
just what a run with that target would. If `--target` is given too, it goes no lower. Scenes keep
their own targets and budgets, so raise `--budget` to let the hard ones have more than 64 cells. If
even a target of 10000 takes more than N, it writes nothing, and gives the least N that would do.

    tmp/main examples/archive.geojson --out tmp/cells.jsonl --budget 1000 --total-budget 270

```
    full  partial     usable km2      false km2  overstated  scene
       3       52        306.806         70.763      23.06%  buenos-aires
       0        6       1178.552       2112.979     179.29%  taveuni
       0      209    1193452.297     278232.016      23.31%  south-pole
       3      267    1194937.656     280415.758      23.47%  total of 3 scenes
shared target: 23.31%
missed 23.31%: taveuni
targets met: 2 of 3
```

## Coarsest level
With `--min-level N`, no cell is coarser than level N, full or partial, so every key has at least N
digits. Each scene gets the best of the listings that keep to that, and targets, misses and the
shared target go by those too. It may equal `--max-level`, for an index that takes just one level.

    tmp/main examples/archive.geojson --out tmp/cells.jsonl --budget 400 --min-level 7

```
    full  partial     usable km2      false km2  overstated  scene
      28      172        306.806         22.496       7.33%  buenos-aires
       0        6       1178.552       2112.979     179.29%  taveuni
      52      348    1193452.297     267483.908      22.41%  south-pole
      80      526    1194937.656     269619.384      22.56%  total of 3 scenes
```

Without it, south-pole has cells of level 6, and the same budget overstates it by only 12.88%.

A scene needs at least one cell for each cell of level N that has any of its usable ground. If
that's more than its budget, it can't be listed. The run then names every such scene, writes nothing
and exits with 2. Raise `--budget` or the scene's `cell_budget`, or lower `--min-level`. With the
default budget, the example gives:

```
footprints: scene south-pole: --min-level takes more cells than its budget of 64
footprints: nothing was written; scenes over their budgets: 1
```

## How the cells are chosen
The program starts with the fewest cells that cover a scene, and searches for the splits that leave
the least false area within the budget. It makes no split that leads to no gain, so some of a budget
may go unused. The search stops once its plan can't be beaten.

There's also a **limit on searching**. If the search passes 16 × (budget + 128) explored cells, it
takes the best plan that it has. When most of its splits gain nothing, it also makes detours to the
cells where splits have gained, which don't count toward that limit.

The search for a target has that limit too. As soon as it has found a number of cells that's enough,
it takes that as its budget, or twice that after a detour, and looks for fewer.

## Costs and limits
### Where a listing can fall short of the best
In two cases, a listing may have more false area or more cells than it needs. It still covers all
the usable ground and keeps to its budget, and it never misses a target that its listing with no
target meets.

- **A scene reaches the limit on searching,** as one with fine stripes or hairline clouds can. It
  may then miss a target that its budget could meet.
- **A tiny scene is within some kilometers of a pole.** With no target, it may pass over a useful
  split, so a miss can have fewer cells than a looser target takes. One box that's 260 m from the
  south pole is overstated by 31.10%, where the best 64 cells would give 30.19%. Among 400 such
  boxes at each distance, a target beat the listing with no target by up to 0.4 percentage points at
  600 m, 0.2 at 1.2 km and 0.03 at 6 km.

With either kind of scene, a catalog still fits at its shared target, but it might fit at a lower
one too. With the kind near a pole, the catalog doesn't fit at the hundredth just below its shared
target, but a total budget that's refused might have been enough.

### Time and memory
Scenes and budgets have no size limit, but some sizes are slow. These times were all measured on one
core.

A catalog of 200,000 scenes with three clouds each takes about a minute and 30 MB. This table is for
20,000 such scenes:

| Options | Cells | Time | Memory |
|-|-:|-:|-:|
| None | 1,279,999 | 7 s | 13 MB |
| `--budget 1000 --target 25` | 1,442,071 | 7 s | 13 MB |
| `--budget 1000 --total-budget 1280000` | 1,279,584 | 27 s | 22 MB |

Where targets are met, shared or not, the time follows the cells used, however generous the budget.
A miss takes about half as long again as it would with no target. `--total-budget` keeps every scene
in memory, and tries several targets, so with ten times the scenes and the total, the last row takes
4 minutes and 200 MB. A scene may miss one of the targets that it tries. If the catalog could still
fit, that miss is worked out in full, in a time that goes by the scene's budget.

The same scenes take about as long with `--min-level 13` as without, and under a second to be
refused at level 24.

One scene can be slow, in these ways:

**It has many cells.** The time grows with the square of the cells that a scene uses. A budget of
10,000 takes 0.3 s, and one of 100,000 takes over 20 s. The cells that `--min-level` calls for are
cheaper, but they're all in memory at once, so a mosaic of 1.5 million takes 1.5 s and 700 MB.
Beyond that, the time grows with the square of the budget that's left over: 6 million cells and
300,000 to spare take 8 minutes and 4 GB.

**It has many corners.** The time grows with the number of corners and crossings, times the number
of edges that a meridian meets. So 100,000 corners take 0.3 s in a smooth outline, but 3 minutes in
one with jagged east and west sides. 40,000 small clouds take 2 s, but 1,000 large ones that overlap
take 30 s.

**Its false area is spread thinly.** Each cell then costs more. This is a 1° box that loses a tenth
of its ground to 199 thin stripes, with `--budget 1000000`:

| Options | Cells | Time | Memory |
|-|-:|-:|-:|
| `--total-budget 300` | 299 | 0.2 s | 40 MB |
| `--target 11.5` | 1,891 | 0.1 s | 42 MB |
| `--target 11.2` | 4,432 | 0.3 s | 87 MB |
| `--total-budget 5000` | 4,912 | 2.5 s | 125 MB |
| `--target 11` | 19,644 | 6 s | 435 MB |

If that scene takes 60,000 cells, a target takes 40 s, and a total budget several minutes, since
each trial takes that long.

If a scene's only false area is in stripes or specks, as when its outline is exactly a cell, no
split gains until the cells are that small. The search then goes through all the cells of that size
that the limit on searching allows. Such a scene of 1.4° with 300 stripes takes 18 s and 900 MB with
`--total-budget 300`, and stripes that are half as wide make four times as many cells to search.

**It has a margin around many or jagged clouds.** These are the times with no margin, and with a
small one:

| Catalog | No margin | 0.000002 |
|-|-:|-:|
| 20,000 scenes, each with three clouds of 6 corners | 6.1 s | 8.1 s |
| 1,000 scenes, each with three jagged clouds of 100 corners | 0.9 s | 2.9 s |
| One smooth cloud of 100,000 corners | 0.16 s | 0.23 s |
| One jagged cloud of 5,000 corners | 0.04 s | 0.45 s |
| One scene with 40,000 small clouds | 2.5 s | 34 s |

A margin that spans many jags is far slower. At 0.02, the jagged cloud of 5,000 corners takes 43 s,
while the smooth one stays under 0.3 s. The steps of a pixel mask don't count as jags, even if the
mask was turned a little, as by reprojecting it. This is one scene with 200 round clouds, traced
along pixels of 0.0001°, which has about 85,000 corners:

| Mask | No margin | 0.001 | 0.01 |
|-|-:|-:|-:|
| Not turned | 0.15 s | 0.3 s | 0.2 s |
| Turned by 1° | 0.25 s | 1.1 s | 1.2 s |
| Turned by 30° | 0.25 s | 1.5 s | 2 s |

## What's proved, and what's tested
Stet's compiler proves some of the program's rules for every input, and `stet prove` checks those
proofs. The rest are only tested, by `stet test --scripts`.

The proofs start once a scene's rings have been laid flat on the map, which splits them at the date
line and closes them around a pole. That a ring still holds the right ground then is only tested.

A point here is one whose coordinates are whole numbers of the program's unit, about 27 nanometers.
It's usable if it's in one of the outline's polygons, and in no cloud or cloud margin. It's in a
polygon if it's inside the first ring, and outside that polygon's holes.

These are proved of `full_cells` and `partial_cells`, for every scene that gets a listing, whatever
the options (`Listing.of` in src/listing.stet):

- Each key names a cell of the grid, at a level no coarser than `--min-level` and no finer than
  `--max-level`.
- Every usable point is in one of the scene's cells.
- No point is in two of a scene's cells.
- A scene has no more cells than its `cell_budget`, or `--budget` if it has none.
- A listed cell is marked full if, and only if, all its points are usable and no edge of the
  outline, a hole, a cloud or the margin enters or touches it.
- The margin takes away no point that's further than `--cloud-margin` from the clouds' edges, and no
  point in a full cell is nearer than that. What happens at exactly that distance is only tested.
- Every listed cell has a usable point, or else a hairline, which is a gap between two edges that's
  too thin to hold a point. That such a gap is usable ground is only tested.

It's also proved that with `--min-level 0`, any budget is enough to list a scene. Which scenes a run
refuses is only tested.

These are proved of targets. Choosing the cells to meet a scene's target, working out its
overstatement, and comparing that with the target are only tested.

- A scene is judged by its own target, or else by the shared one or `--target`. The shared target is
  never below `--target`.
- `meets_target` is the result of that comparison, for the areas that go in the scene's report row.
- The cells chosen for a scene that misses are those that are chosen with no target.

That a catalog has no more cells than `--total-budget` is checked on every run, before it's saved.

These are proved of the steps on the way:

- Every ring of the outline and the clouds is laid flat and used, as part of its own polygon.
- Every ring is closed once it's laid flat, even across the date line or around a pole. So is the
  margin.
- So subtracting the clouds from the outline never crashes.
- Once a ring is laid flat, tracing it a second time doesn't change which points are usable.
- The formula for which side of an edge a point is on agrees with the edge's latitude there.

The proofs take Stet's library on trust. The compiler also checks that the only way a file is
changed is by the library's all-or-nothing save, and it's proved that no save begins until `--out`
has been checked.

These are only tested:

- Reading the catalog and the command line.
- That a ring holds the right ground once it's laid flat. Tests compare generated rings with a model
  of the globe, including rings that go around a pole, have corners at both 180° and -180°, are as
  wide as the world, or are traced several times. Shapes that stand on a pole are compared with how
  they're drawn.
- That rounding never decides an edge of 180° or 360°. Tests compare generated rings that have 16
  decimal places with ones that are never rounded.
- How long a run takes. A script limits it for generated stripes, specks and pixel masks.
  slow/speed.sh, which the gate doesn't run, draws more of them.
- That a cell that only just touches a margin isn't full, and that one that's clear of it is. Tests
  compare generated clouds with an exact model.
- That each scene's line reaches the file as the right JSON. The proofs end where the id, the two
  lists of keys and `meets_target` are given to the JSON writer.
- The areas and the report. A script works them out separately for 5,000 scenes.
- That the best splits are chosen, and the fewest for a target. Tests compare them with every other
  choice, for budgets up to 12, or up to 4 more than the fewest cells that `--min-level` allows.
  The choice can fall short at the limit on searching, or for a tiny scene near a pole.
- That `--min-level` refuses only the scenes that it has to, and that nothing is written then. Tests
  compare the cells that it calls for with those of that level that have some usable area.
- That the shared target is the lowest that fits, in any order, and that every scene is written at
  it. With a tiny scene near a pole, or one at the limit on searching, a lower one might fit too.
- That the rest of a run doesn't crash, and that a run ends, writes nothing after a mistake, and
  tells an archive from a file that it may replace. Overflows and indexes that aren't proved safe
  are checked at run time.

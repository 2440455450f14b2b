# Reviews

## 2027-01-08, at 1061906
Two bugs: one is of speed, and one is a slightly worse listing near a pole. No run lost usable
ground, passed a budget, listed a cell coarser than `--min-level`, panicked or damaged a file.

### What was tried
- About 16,000 runs on random catalogs of four scenes, against a separate exact search in Python.
  They had holes, clouds, rings that cross themselves or the date line, and edges on the grid, with
  `--min-level`, targets and total budgets. The ground, the refusals and the shared targets all
  agreed. In 44 runs, a tiny scene's listing was off the best by about 0.001% of its area or less.
- Strips, far-apart pieces, the whole world, thousands of small clouds, thin stripes, tiny scenes
  near a pole, the largest budget, odd values of `--min-level`, and control characters in an id.
- A catalog that's cut short, given twice, or has a BOM or CRLF; the output fed back in; `--out`
  through a link; two runs at once; and a run that's killed.

### Bugs
**1. With a generous `--budget`, one finely striped scene makes `--total-budget` or `--target` take
minutes.** This prints a 1° box that loses a tenth of its ground to 199 thin stripes, as it would to
dropped scan lines:

```python
import json
def box(w, s, e, n): return [[[w, s], [e, s], [e, n], [w, n], [w, s]]]
gaps = [box(-59, round(-35 + i / 200, 4), -58, round(-34.9995 + i / 200, 4)) for i in range(1, 200)]
print(json.dumps({"type": "Feature", "id": "striped",
  "geometry": {"type": "Polygon", "coordinates": box(-59, -35, -58, -34)},
  "properties": {"clouds": {"type": "MultiPolygon", "coordinates": gaps}}}))
```

| Options | Listing, which meets its target | Time | Memory |
|-|-|-:|-:|
| `--total-budget 300 --budget 1000` | 299 cells, 14.01% | 0.1 s | 23 MB |
| `--total-budget 300 --budget 10000` | the same | 4.5 s | 138 MB |
| `--total-budget 300 --budget 100000` | the same | 122 s | 690 MB |
| `--total-budget 300 --budget 1000000` | none when it was stopped | 240 s | 935 MB |
| `--target 11.5 --budget 10000` | 1,891 cells, 11.50% | 1.4 s | 76 MB |
| `--target 11.5 --budget 1000000` | the same | 11 s | 247 MB |
| `--target 11.2 --budget 1000000` | 4,432 cells, 11.20% | 61 s | 313 MB |

Each should take a few seconds at most. README.md says to raise `--budget` for a total budget, and
that "where a target is met, the time follows the cells used, whatever the budget". The ticket for
targets asks for that "however generous the budget". `--target 14.01 --budget 100000` lists the 299
cells in 0.01 s.

One such scene holds up a whole catalog. 300 cloudy scenes took 4 s with
`--budget 100000 --total-budget 120000`, and 255 s with this one added.

**2. Beyond the accepted 100 m from a pole, a small scene still doesn't get the least false area.**
This is minor. Take the box from (1.8847, -89.99764) to (1.88493, -89.99712), which is 260 m from
the south pole, with no options. It gets 64 cells that overstate it by 31.10%. The best 64 give
30.19%, and the program itself finds 61 that give 30.44%, with `--target 30.44`. Among 400 such
boxes at each distance, a target beat the plain listing by up to 0.4 points at 600 m, 0.2 at 1.2 km
and 0.03 at 6 km.

What NOTES.md confines to about 100 m also happens at 600 m. The box from (9.2616, -89.99458) to
(9.26206, -89.9942) misses `--target 0` with 61 cells, but takes 64 for `--target 17.31`.

### For the owner to decide
README.md or NOTES.md names each of these, so they aren't counted as bugs.

- **One scene that `--min-level` puts over its budget stops the whole catalog.** This is NOTES.md's
  open question. Even an overcast scene can do it, by its slivers. The box from (-59, -35) to
  (-58, -34), with a cloud that stops 0.000001° short of each side, has 0.04 km2 of ground, and is
  refused at level 13. `--cloud-margin 0.000002` removes the slivers, but the message doesn't say so.
- **The limit on searching can give a needless miss, with no warning.** The striped scene misses
  `--target 11.2 --budget 10000`, though 4,432 cells meet it. With `--target 11.5 --budget 2000` it
  gets 1,998 cells, though 1,891 will do.
- **A four-cornered box that's wider than 180° goes the short way, with no warning.** The outline
  from (-179.99, -60) to (179.99, 60) is listed as a strip of 24,541 km2 along the date line. A cloud
  from (-179.9, -89) to (179.9, 89) leaves full cells near Buenos Aires.
- **An edge along a pole goes the short way too, and that can pick the other pole.** The ring
  (-170, 10), (0, 10), (170, 10), (170, -90), (-170, -90) gets the rest of the globe, 227 million km2.
  With one more corner, at (0, -90), it gets the 283 million km2 that it was drawn around.
- **A fine `--min-level` is slow if much of the budget is left over.** A 1° box at level 18 takes 2 s
  with `--budget 540000`, and 33 s with `--budget 1000000`.

## 2027-01-08, a second look, at 2cd3350
One new bug. It loses usable ground and marks the wrong cells full with no warning, but only on rare
input. This review looked where the one above didn't, and that one's bugs are still open.

### What was tried
- 3,000 random scenes around a pole or across the date line, at margins from 0 to 1, against a
  separate model at 400 points each. Each was also reversed, started at another corner, traced twice,
  mirrored, moved by half a turn and written from 0° to 360°. All agreed.
- Total budgets over 200 catalogs of 256 to 600 scenes, which are large enough to be sampled, with
  scenes' own budgets and targets, and shuffled. Also over 2,500 small catalogs of stripes, specks
  and hairlines. Each catalog matched its `--target` run, and no lower target that was tried fit.
- Shapes as wide as the world or half of it, pixel masks, mosaics of 10,000 tiles, 100,000 mistakes
  in one collection, and a catalog of 1.1 GB as lines and as one document.
- Odd ids, properties and options: huge numbers, deep nesting, repeated names and other encodings.
- `--out` as a pipe, a device, a folder or a hard link; a write that fails partway; a lost report.

### Bug
**With ten or more decimal places, an edge that's exactly 180° wide can go the wrong way around.**
This box is the western hemisphere, moved by half a pixel of a raster of one arcsecond:

```json
{"type":"Feature","id":"west","geometry":{"type":"Polygon","coordinates":[[[-180.0001388889,-60],[-0.0001388889,-60],[-0.0001388889,60],[-180.0001388889,60],[-180.0001388889,-60]]]}}
```

Its cells should cover the western hemisphere. NOTES.md says that "an edge of exactly half a turn
goes east if its longitude rises by 180°". It also says that coordinates are rounded, but only by
about 27 nanometers.

With no options, the program lists the **eastern** hemisphere and exits with 0. Buenos Aires
(-58.4, -34.6) is in no cell, and (77, 28), in India, is in the full cell `121`. That breaks rules 1
and 2. With nine places, -180.000138889 and -0.000138889, the listing is right. The report is the
same both ways, so it gives no hint.

A band around the world fails too. Give it corners at -180.0001388889, -0.0001388889 and
179.9998611111, along latitudes -60 and 60:

| The band is | Right answer, as given with nine places | What the program did |
|-|-|-|
| The outline | 441,729,789 usable km2 | 0 usable km2, and 64 cells along the date line |
| A cloud over the box from (10, 10) to (11, 11) | No cells | 13 full and 51 partial cells |

Of 1,000 such bands at random offsets, none was lost with nine places, 81 were with ten, and 135 with
twelve. It also happens within ±180°, as for the box from -163.4195470319 to 16.5804529681.

### For the owner to decide
README.md or NOTES.md names each of these, so they aren't counted as bugs.

- **A box that's exactly 360° wide can be refused.** The one from -180.0001388889 to 179.9998611111
  is told that it "must be within 360 degrees", which it is, as written. Adding a corner halfway
  along each side, which is the obvious way out, leads to the bug above.
- **A margin of 1 km on a pixel mask can take minutes for one scene.** A mask of 200 clouds and 83,000
  corners took 0.6 s at `--cloud-margin 0.01`. Turned by about 1°, as it would be if it came from a
  UTM image, it took 112 s.
- **The margin doesn't remove slivers where a cloud is given as a hole in the outline.** An overcast
  scene of that kind, with six decimal places, still gets 64 cells for 0.002 km2 at
  `--cloud-margin 0.000002`. The same ring in `properties.clouds` leaves no cells.
- **Seams can leave a clear mosaic with no full cells.** The box from (-59, -35) to (-58, -34) has 9
  full cells of 64, but none if it's given as 20 by 20 tiles.

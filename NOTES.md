# Notes

## Rules that must always hold
1. Every usable part of a scene lies within one of its cells, on either side of the date line and at any `--cloud-margin`, and every listed cell has usable ground. The one exception is a hairline, which is ground thinner than about 27 nanometers, and may be listed or not.
2. A listed cell is marked full just if it avoids all clouds, their margins and all edges. Every point in a full cell is usable.
3. A scene's cells never overlap.
4. A scene never has more cells than its budget. If `--min-level` needs more, the run is refused: it names every such scene, writes nothing and exits with 2. No scene is refused for its budget otherwise.
5. The report tells how much ground a listing claims beyond the usable picture.
6. A run that fails never leaves half a catalog, and no run overwrites its input or replaces an archive, however it was given.
7. Each key names its own cell, which is on the grid, and no coarser than `--min-level` or finer than `--max-level`, whether it's full or partial.
8. Tracing a ring a second time in the same direction never changes which ground is usable.
9. Rounding never decides which way an edge of 180° or 360° goes, or whether it's refused.
10. A scene is said to meet its target just if its listing does, and it misses only if its listing with no target would miss too.
11. A catalog written with `--total-budget` never has more cells than that, and no scene or usable ground is dropped to fit it.
12. Where targets are met, shared or not, the time follows the cells used, however generous the budget. README.md gives the limits that remain.

## Other rules
### Files and mistakes
- Mistakes in the catalog come before scenes that `--min-level` puts over their budgets, and those come before a total budget that's too small. Only the first kind that's found is reported.
- `--out` is checked before the catalog is read, and again just before it's replaced. It's also refused if it can't be read, or if its first line is a FeatureCollection, even one that has `full_cells`.
- If the first line isn't JSON by itself, the first ten lines decide whether it's a broken line or the start of one long document. In a long document, only the first mistake in the JSON itself is reported.
- An empty file is a mistake, but a FeatureCollection with no features gives an empty catalog.
- A mistake inside a FeatureCollection is given by its path, with the line that the collection starts on. A repeated name, or text that isn't UTF-8, gets only that line.
- One JSON document has to be under 1 GiB, which is the parser's limit. A file of lines has none.
- An id that's a number is written as a string, so 7 and "7" are the same id.

### Rings and edges
- A ring needs at least four positions, and has to end where it starts. It may wind either way.
- Longitudes may run from -360 to 360. Coordinates with up to nine decimal places are exact, and others are rounded to about 27 nanometers. So is `--cloud-margin`.
- An edge counts as exactly 180° or 360° wide if it's at most 27 nanometers off after that rounding. Its ends are then moved to make it so, with every other corner of the scene on those meridians. A longitude with up to nine decimal places stays where it is.
- An edge from 180° to -180° has no width, unless the edges before and after it both run along the date line, one north and one south, as in a box as wide as the world. Even then it has none if another edge of the ring crosses the date line, other than along a pole. The same goes for any two longitudes that are 360° apart, such as 0° and 360°.
- Whether an edge is along a pole is judged after rounding, so corners whose longitudes differ by less than 1e-12° may not make one. Corners at 180° and -180° do.
- The pole that's nearer to a ring is the one on the side of its mean latitude, with each edge weighted by its width. If that's 0, it's the south pole.
- A hole in a cloud is narrowed by the margin. A pole that a cloud's ring encloses gets no margin, unless an edge is written along it.

### Cells and areas
- Every edge in the input keeps the cells that it touches from being full, even a seam between two polygons of one outline. So does a pole that a ring encloses. A scene that is exactly one cell is listed as one partial cell.
- A cell isn't split just to find full cells in it.
- With a budget of 1, a scene that crosses the date line or the prime meridian is listed as the whole world, or refused if `--min-level` is above 0.
- A scene with no usable ground stays in the catalog, with no cells and a null overstatement. One whose ground is too thin to have a measurable area has a null overstatement too, so it meets any target with one cell, or as few as `--min-level` allows.
- Areas are measured on a sphere, and are within 1% of the WGS 84 ellipsoid's.

### Targets
- A target goes by its exact value, so 12.340 and 1e2 are accepted, and 12.340000000000001 and "12" aren't.
- The shared target is reported even if no scene uses it, as in an empty catalog.

# Notes

## Open questions
None.

## Rules that must always hold
1. Every usable part of a scene lies within one of its cells, on either side of the date line and at any `--cloud-margin`, unless it's a hairline (see below).
2. A cell is marked full only if it avoids all clouds, their margins and all edges.
3. A scene's cells never overlap.
4. A scene never has more cells than its budget.
5. The report tells how much ground a listing claims beyond the usable picture.
6. A run that fails never leaves half a catalog, and no run overwrites its input or replaces an archive, however it was given.
7. Every point in a full cell is usable, and a listed cell that avoids all clouds, margins and edges is marked full.
8. Every listed cell has usable ground, or a hairline.
9. Each key names its own cell, which is on the grid and no finer than `--max-level`.
10. Tracing a ring a second time in the same direction never changes which ground is usable.
11. A catalog written with `--total-budget` never has more cells than that, and no scene or usable ground is dropped to fit it.
12. A scene is said to meet its target just if its listing does, and it misses only if its listing with no target would miss too.
13. A catalog written with `--min-level` has no cell coarser than that, full or partial.
14. Without `--min-level`, or with 0, no scene is refused for its budget, and the option costs no time or memory.
15. Rounding never decides which way an edge of 180° or 360° goes, or whether it's refused.
16. Where targets are met, shared or not, the time follows the cells used, however generous the budget. README.md gives the limits that remain.
17. If `--min-level` needs more cells than a scene's budget, the run is refused: it names every such scene, writes nothing and exits with 2.

## Other rules
- The grid is of longitude and latitude, with GeoJSON in and JSON Lines out.
- A cell that only touches an edge or a margin isn't full. So a scene that is exactly one cell is listed as one partial cell.
- A hairline, which is ground thinner than about 27 nanometers, may be listed or not.
- A hole is cut from its own polygon only.
- Scenes and budgets have no size limit. README.md has the sizes that are slow.
- A hole in a cloud is narrowed by the margin. A pole that a cloud's ring encloses gets no margin, unless an edge is written along it.
- `--cloud-margin` is from 0 to 1, and is rounded as coordinates are. The default, 0, changes nothing, speed included.
- If any scene has a mistake, every faulty scene is reported and nothing is written.
- `--out` is checked before the catalog is read, and again just before it's replaced. It's also refused if it can't be read, or if its first line is a FeatureCollection, even one that has `full_cells`.
- If the first line isn't JSON by itself, the first ten lines decide whether it's a broken line or the start of one long document. In a long document, only the first mistake in the JSON itself is reported.
- An empty file is a mistake, but a FeatureCollection with no features gives an empty catalog.
- A mistake inside a FeatureCollection is given by its path, with the line that the collection starts on. A repeated name, or text that isn't UTF-8, gets only that line.
- One JSON document has to be under 1 GiB, which is the parser's limit. A file of lines has none.
- A ring needs at least four positions, and has to end where it starts. It may wind either way.
- Longitudes may run from -360 to 360. Coordinates with up to nine decimal places are exact, and others are rounded to about 27 nanometers.
- An edge counts as exactly 180° or 360° wide if it's at most 27 nanometers off after that rounding. Its ends are then moved to make it so, with every other corner of the scene on those meridians. A longitude with up to nine decimal places stays where it is.
- An edge from 180° to -180° has no width, unless the edges before and after it both run along the date line, one north and one south, as in a box as wide as the world. Even then it has none if another edge of the ring crosses the date line, other than along a pole. The same goes for any two longitudes that are 360° apart, such as 0° and 360°.
- An edge of exactly half a turn goes east if its longitude rises by 180°, and otherwise west.
- Whether an edge is along a pole is judged after rounding, so corners whose longitudes differ by less than 1e-12° may not make one. Corners at 180° and -180° do.
- The pole that's nearer to a ring is the one on the side of its mean latitude, with each edge weighted by its width. If that's 0, it's the south pole.
- Every edge in the input keeps the cells that it touches from being full, even a seam between two polygons of one outline. So does a pole that a ring encloses.
- A scene with no usable ground stays in the catalog, with no cells and a null overstatement.
- With a budget of 1, a scene that crosses the date line or the prime meridian is listed as the whole world, or refused if `--min-level` is above 0.
- A cell isn't split just to find full cells in it, so some of a budget may go unused.
- Areas are measured on a sphere, and are within 1% of the WGS 84 ellipsoid's.
- An id that's a number is written as a string, so 7 and "7" are the same id.
- A listing meets its target if its overstatement, as written with two decimal places, is at most the target. It has the fewest cells that do, and with that many, the least false area. A scene that misses is listed as it would be with no target.
- A null overstatement meets any target. So a scene whose only ground is too thin to have a measurable area meets its target with one cell, or as few as `--min-level` allows.
- A target goes by its exact value, so 12.340 and 1e2 are accepted, and 12.340000000000001 and "12" aren't.
- The shared target is the lowest `--target` at which the catalog fits `--total-budget`, and no lower than a `--target` that's given. It's reported even if no scene uses it, as in an empty catalog.
- The least false area, the fewest cells for a target, a miss and the shared target all go by the listings that have no cell coarser than `--min-level`.
- Mistakes in the catalog come before scenes that `--min-level` puts over their budgets, and those come before a total budget that's too small. Only the first kind that's found is reported.
- A tiny scene within some kilometers of a pole may fall slightly short of the best listing. With no target it may pass over a useful split, so a miss can have fewer cells than a looser target takes. With such a scene, the shared target still fits and the hundredth below it doesn't, but one that's lower still might fit, and so might a total that's refused.
- A scene at the limit on searching may also fall short, or miss a target needlessly. With such a scene, the shared target still fits, but a lower one might too.

# Notes

## Open questions
- **Which grid does the reseller use?** The spec only says square cells that divide into four. We use squares of longitude and latitude, named by quadkeys, since they reach the poles. Web Mercator tiles have keys that look the same and mean other places, so confirm this before sending a catalog.
- **Does a cell that only touches an edge avoid it?** We say no, which is safe on either reading. So a scene that is exactly one cell is listed as one partial cell.
- **Which file formats do the two companies use?** We read GeoJSON, and write JSON Lines.

## Rules that must always hold
1. Every usable part of a scene lies within one of its cells, on either side of the date line.
2. A cell is marked full only if it avoids all clouds and edges.
3. A scene's cells never overlap.
4. A scene never has more cells than its budget.
5. The report tells how much ground a listing claims beyond the usable picture.
6. A run that fails never leaves half a catalog, and no run overwrites its input.

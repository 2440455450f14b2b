#!/usr/bin/env python3
"""Runs the built program on a large catalog, and checks the file that it writes.

It knows only what README.md says, so it also covers reading the scenes and naming the cells.
"""
import json
import math
import os
import random
import subprocess

RADIUS_KM = 6371.0072
random.seed(1)


def blob(x, y, size, corners):
    start = random.uniform(0, math.tau)
    ring = []
    for n in range(corners):
        angle, reach = start + n * math.tau / corners, size * random.uniform(0.8, 1)
        ring.append((x + reach * math.cos(angle), y + reach * math.sin(angle)))
    return ring + ring[:1]


def scene(budget, clouds_across, corners):
    """The clouds are apart and inside the outline, so that their areas can just be subtracted."""
    x, y = random.choice([180, 0, random.uniform(-180, 180)]), random.uniform(-85, 85)
    offsets = [0.07 * ((n + 0.5) / clouds_across - 0.5) for n in range(clouds_across)]
    clouds = [blob(x + i, y + j, 0.03 / clouds_across, corners) for i in offsets for j in offsets]
    return budget, blob(x, y, 0.1, 4), clouds


def feature(number, budget, outline, clouds):
    def geometry(rings):
        wrapped = [[[((x + 180) % 360 - 180, y) for x, y in ring]] for ring in rings]
        return {"type": "MultiPolygon", "coordinates": wrapped}

    return {
        "type": "Feature",
        "id": number,
        "geometry": geometry([outline]),
        "properties": {"cell_budget": budget, "clouds": geometry(clouds)},
    }


def cell_area(key):
    south, side = -math.pi / 2, math.tau
    for digit in key:
        side /= 2
        south += side if digit in "23" else 0
    return RADIUS_KM**2 * side * (math.sin(min(south + side, math.pi / 2)) - math.sin(south))


def ring_area(ring):
    total = 0
    for (x0, y0), (x1, y1) in zip(ring, ring[1:]):
        a, b, c = (math.sin(math.radians(y)) for y in (y0, (y0 + y1) / 2, y1))
        total += math.radians(x1 - x0) * (a + 4 * b + c) / 6
    return RADIUS_KM**2 * abs(total)


def middle(key):
    x, y, side = -180, -90, 360
    for digit in key:
        side /= 2
        x, y = x + side * (digit in "13"), y + side * (digit in "23")
    return x + side / 2, y + side / 2


def surrounds(ring, x, y):
    x += 360 * round((ring[0][0] - x) / 360)
    level = [(a, b) for a, b in zip(ring, ring[1:]) if (a[1] > y) != (b[1] > y)]
    return sum(x < x0 + (y - y0) * (x1 - x0) / (y1 - y0) for (x0, y0), (x1, y1) in level) % 2


def check_row(row, name, full, partial, usable, listed):
    columns = row.split(maxsplit=5)
    assert columns[:2] + columns[5:] == [str(full), str(partial), name], row
    assert abs(float(columns[2]) - usable) < 1e-3, row
    assert abs(float(columns[3]) - (listed - usable)) < 1e-3 + listed * 1e-12, row
    assert math.isclose(float(columns[4][:-1]), 100 * (listed / usable - 1), abs_tol=0.01), row


def check(listing, budget, outline, clouds):
    """Returns the figures that the scene's row in the report should be based on."""
    keys = sorted(listing["full_cells"] + listing["partial_cells"])
    assert len(keys) <= budget, "over budget"
    assert not any(b.startswith(a) for a, b in zip(keys, keys[1:])), "cells overlap"

    usable, listed = ring_area(outline) - sum(map(ring_area, clouds)), sum(map(cell_area, keys))
    for name, km2 in ("usable", usable), ("listed", listed), ("false", listed - usable):
        assert abs(listing[name + "_km2"] - km2) < 1e-5, f"wrong {name} area"

    # There's usable ground beside every edge, so a point on one is in a cell, which is partial.
    partial = set(listing["partial_cells"])
    for ring in [outline] + clouds:
        for (x0, y0), (x1, y1) in zip(ring, ring[1:]):
            for share in 0, random.random():
                column = int((x0 + share * (x1 - x0) + 180) % 360 / 360 * 2**24)
                row = int((y0 + share * (y1 - y0) + 90) / 360 * 2**24)
                key = str(int(f"{column:b}") + 2 * int(f"{row:b}")).zfill(24)
                assert any(key[:n] in partial for n in range(25)), "an edge is in no partial cell"

    full = listing["full_cells"]
    for x, y in map(middle, random.sample(full, min(len(full), 20))):
        assert surrounds(outline, x, y), "a full cell is outside the outline"
        assert not any(surrounds(cloud, x, y) for cloud in clouds), "a full cell is under a cloud"

    return len(full), len(partial), usable, listed


scenes = [scene(random.randint(1, 128), random.randint(0, 2), 6) for _ in range(5000)]
scenes += [scene(10_000, 32, 100), scene(64, 1, 20_000), scene(2**63 - 1, 1, 6)]
with open("catalog", "w") as catalog:
    for number, each in enumerate(scenes):
        print(json.dumps(feature(number, *each)), file=catalog)

report = subprocess.check_output([os.environ["PROGRAM"], "catalog", "--out", "cells"])
assert len(report.splitlines()) == len(scenes) + 2
with open("cells") as cells:
    listings = [json.loads(line) for line in cells]
assert [listing["id"] for listing in listings] == [str(n) for n in range(len(scenes))]
figures = [check(listing, *each) for listing, each in zip(listings, scenes)]
_header, *rows, total = report.decode().splitlines()
for number, row in enumerate(rows):
    check_row(row, str(number), *figures[number])
check_row(total, f"total of {len(scenes):,} scenes", *map(sum, zip(*figures)))

# A margin moves each quarter of a round cloud outward. This one is thousands of its edges wide.
angles = [(n + 0.5) * math.tau / 100_000 for n in range(100_000)]
cloud = [(0.02 * math.cos(angle), 0.02 * math.sin(angle)) for angle in angles + angles[:1]]
grown = [(x + math.copysign(0.01, x), y + math.copysign(0.01, y)) for x, y in cloud]
outline = blob(0, 0, 0.1, 4)
subprocess.check_output(
    [os.environ["PROGRAM"], "-", "--out", "cells", "--cloud-margin", "0.01"],
    input=json.dumps(feature(0, 1000, outline, [cloud])).encode(),
)
with open("cells") as cells:
    check(json.load(cells), 1000, outline, [grown])


def run(lines, *options):
    command = [os.environ["PROGRAM"], "-", "--out", "cells", "--budget", str(10**12), *options]
    report = subprocess.check_output(command, input="\n".join(lines), text=True)
    with open("cells") as cells:
        return report.splitlines(), [json.loads(line) for line in cells]


def cell_count(listings):
    return sum(len(listing["full_cells"] + listing["partial_cells"]) for listing in listings)


# Every third scene keeps its own budget. The others have one that could never be searched in full.
scenes = [(10**12 if n % 3 else budget, *rings) for n, (budget, *rings) in enumerate(scenes[:4200])]
lines = [json.dumps(feature(number, *each)) for number, each in enumerate(scenes)]
report, shared = run(lines, "--total-budget", "150000")
target = float(report.pop(len(scenes) + 2).removeprefix("shared target: ").removesuffix("%"))
assert cell_count(shared) <= 150_000 < cell_count(run(lines, "--target", f"{target - 0.01:.2f}")[1])
assert run(lines, "--target", str(target)) == (report, shared)
assert run(lines[::-1], "--total-budget", "150000")[1] == shared[::-1]

assert [listing["id"] for listing in shared] == [str(n) for n in range(len(scenes))]
misses = []
for listing, plain, each in zip(shared, listings, scenes):
    check(listing, *each)
    assert listing["target_percent"] == target
    assert listing["meets_target"] == (listing["overstatement_percent"] <= target)
    if not listing["meets_target"]:
        assert listing == plain | {"target_percent": target, "meets_target": False}
        misses.append(f"missed {target:.2f}%: {listing['id']}")
assert report[len(scenes) + 2 :] == misses + [f"targets met: {4200 - len(misses)} of 4200"]


def coarsest(listing, level):
    """Returns the cells of that level that the listing has any part of."""
    keys = listing["full_cells"] + listing["partial_cells"]
    assert all(len(key) >= level for key in keys), "a cell is too coarse"
    return {key[:level] for key in keys}


# With a coarsest level, a scene needs a cell for each one of that level that has ground.
_, level_only = run(lines[1::3], "--min-level", "13", "--max-level", "13")
report, cut = run(lines[1::3], "--min-level", "13", "--total-budget", "70000")
target = float(report.pop(len(cut) + 2).removeprefix("shared target: ").removesuffix("%"))
assert run(lines[1::3], "--min-level", "13", "--target", str(target)) == (report, cut)
_, lower = run(lines[1::3], "--min-level", "13", "--target", f"{target - 0.01:.2f}")
assert cell_count(cut) <= 70_000 < cell_count(lower)
for listing, least, each in zip(cut, level_only, scenes[1::3], strict=True):
    check(listing, *each)
    assert coarsest(listing, 13) == coarsest(least, 13)

# A mosaic has over 100,000 of them at level 14, and over 100 billion at level 24.
outline = [(-68, -40), (-61, -39.9), (-61.1, -33), (-68.1, -33.1), (-68, -40)]
_, [mosaic] = run([json.dumps(feature(0, 110_000, outline, []))], "--min-level", "14")
check(mosaic, 110_000, outline, [])
assert len(coarsest(mosaic, 14)) > 100_000

for budget, reason in (10**9, "scene 0: --min-level"), (10**12, "--total-budget must be at least"):
    refused = subprocess.run(
        [os.environ["PROGRAM"], "-", "--out", "new", "--min-level", "24", "--total-budget", "1000"],
        input=json.dumps(feature(0, budget, outline, [])),
        text=True,
        capture_output=True,
    )
    assert refused.returncode == 2 and reason in refused.stderr, refused.stderr
    assert refused.stdout == "" and not os.path.exists("new")

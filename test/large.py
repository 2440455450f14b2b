#!/usr/bin/env python3
"""Runs the built program on large catalogs, and checks the files that it writes.

It knows only what README.md says, so it also covers reading the scenes and naming the cells.
"""
import math
import os
import random
import subprocess
from typing import NamedTuple

from helpers import PROGRAM, cell_count, feature, run

RADIUS_KM = 6371.0072
GENEROUS = 10**12  # a budget that could never be searched in full


class Scene(NamedTuple):
    id: int
    budget: int
    outline: list
    clouds: list


def blob(x, y, size, corners):
    start = random.uniform(0, math.tau)
    ring = []
    for n in range(corners):
        angle, reach = start + n * math.tau / corners, size * random.uniform(0.8, 1)
        ring.append((x + reach * math.cos(angle), y + reach * math.sin(angle)))
    return ring + ring[:1]


def draw(number, budget, clouds_across, corners):
    """The clouds are apart and inside the outline, so that their areas can just be subtracted."""
    x, y = random.choice([180, 0, random.uniform(-180, 180)]), random.uniform(-85, 85)
    offsets = [0.07 * ((n + 0.5) / clouds_across - 0.5) for n in range(clouds_across)]
    clouds = [blob(x + i, y + j, 0.03 / clouds_across, corners) for i in offsets for j in offsets]
    return Scene(number, budget, blob(x, y, 0.1, 4), clouds)


def catalog_of(scenes):
    """Writes every longitude from -180 to 180, so that some scenes cross the date line."""

    def wrapped(ring):
        return [((x + 180) % 360 - 180, y) for x, y in ring]

    return "".join(
        feature(number, wrapped(outline), map(wrapped, clouds), cell_budget=budget)
        for number, budget, outline, clouds in scenes
    )


def cell_area(key):
    south, side = -math.pi / 2, math.tau
    for digit in key:
        side /= 2
        south += side if digit in "23" else 0
    return RADIUS_KM**2 * side * (math.sin(min(south + side, math.pi / 2)) - math.sin(south))


def ring_area(ring):
    total = 0
    for (x0, y0), (x1, y1) in zip(ring, ring[1:]):
        a, b, c = (math.sin(math.radians(y)) for y in (y0, (y0 + y1) / 2, y1))
        total += math.radians(x1 - x0) * (a + 4 * b + c) / 6
    return RADIUS_KM**2 * abs(total)


def middle(key):
    x, y, side = -180, -90, 360
    for digit in key:
        side /= 2
        x, y = x + side * (digit in "13"), y + side * (digit in "23")
    return x + side / 2, y + side / 2


def surrounds(ring, x, y):
    x += 360 * round((ring[0][0] - x) / 360)
    level = [(a, b) for a, b in zip(ring, ring[1:]) if (a[1] > y) != (b[1] > y)]
    return sum(x < x0 + (y - y0) * (x1 - x0) / (y1 - y0) for (x0, y0), (x1, y1) in level) % 2


def check_row(row, name, full, partial, usable, listed):
    columns = row.split(maxsplit=5)
    assert columns[:2] + columns[5:] == [str(full), str(partial), name], row
    assert abs(float(columns[2]) - usable) < 1e-3, row
    assert abs(float(columns[3]) - (listed - usable)) < 1e-3 + listed * 1e-12, row
    assert math.isclose(float(columns[4][:-1]), 100 * (listed / usable - 1), abs_tol=0.01), row


def check(listing, scene):
    """Returns the figures that the scene's row in the report should be based on."""
    _, budget, outline, clouds = scene
    keys = sorted(listing["full_cells"] + listing["partial_cells"])
    assert len(keys) <= budget, "over budget"
    assert not any(b.startswith(a) for a, b in zip(keys, keys[1:])), "cells overlap"

    usable, listed = ring_area(outline) - sum(map(ring_area, clouds)), sum(map(cell_area, keys))
    for name, km2 in ("usable", usable), ("listed", listed), ("false", listed - usable):
        assert abs(listing[name + "_km2"] - km2) < 1e-5, f"wrong {name} area"

    # There's usable ground beside every edge, so a point on one is in a cell, which is partial.
    partial = set(listing["partial_cells"])
    for ring in [outline] + clouds:
        for (x0, y0), (x1, y1) in zip(ring, ring[1:]):
            for share in 0, random.random():
                column = int((x0 + share * (x1 - x0) + 180) % 360 / 360 * 2**24)
                row = int((y0 + share * (y1 - y0) + 90) / 360 * 2**24)
                key = str(int(f"{column:b}") + 2 * int(f"{row:b}")).zfill(24)
                assert any(key[:n] in partial for n in range(25)), "an edge is in no partial cell"

    full = listing["full_cells"]
    for x, y in map(middle, random.sample(full, min(len(full), 20))):
        assert surrounds(outline, x, y), "a full cell is outside the outline"
        assert not any(surrounds(cloud, x, y) for cloud in clouds), "a full cell is under a cloud"

    return len(full), len(partial), usable, listed


def check_plain_run(scenes):
    """Returns the listings, which have no target."""
    report, listings, _ = run(catalog_of(scenes), source="catalog")
    assert [listing["id"] for listing in listings] == [str(scene.id) for scene in scenes]

    figures = [check(listing, scene) for listing, scene in zip(listings, scenes)]
    _header, *rows, total = report
    for row, scene, expected in zip(rows, scenes, figures, strict=True):
        check_row(row, str(scene.id), *expected)
    check_row(total, f"total of {len(scenes):,} scenes", *map(sum, zip(*figures)))
    return listings


def check_wide_margin():
    """A margin moves each quarter of a round cloud outward. It's thousands of its edges wide."""
    angles = [(n + 0.5) * math.tau / 100_000 for n in range(100_000)]
    cloud = [(0.02 * math.cos(angle), 0.02 * math.sin(angle)) for angle in angles + angles[:1]]
    grown = [(x + math.copysign(0.01, x), y + math.copysign(0.01, y)) for x, y in cloud]
    scene = Scene(0, 1000, blob(0, 0, 0.1, 4), [cloud])
    [listing] = run(catalog_of([scene]), "--cloud-margin 0.01").listings
    check(listing, scene._replace(clouds=[grown]))


def share_total(catalog, total, options=""):
    """Checks that a total budget gives just what the lowest target that fits it does.

    It returns that target, the listings, and the report's lines about how the target was met.
    """
    report, listings, _ = run(catalog, f"{options} --total-budget {total}")
    table, (shared, *verdicts) = report[: len(listings) + 2], report[len(listings) + 2 :]
    target = float(shared.removeprefix("shared target: ").removesuffix("%"))

    same = run(catalog, f"{options} --target {target}")
    assert (same.report, same.listings) == (table + verdicts, listings)
    lower = run(catalog, f"{options} --target {target - 0.01:.2f}")
    assert cell_count(listings) <= total < cell_count(lower.listings)
    return target, listings, verdicts


def check_total_budget(scenes, plain_listings):
    options = f"--budget {GENEROUS}"
    target, listings, verdicts = share_total(catalog_of(scenes), 150_000, options)
    assert [listing["id"] for listing in listings] == [str(scene.id) for scene in scenes]
    backward = run(catalog_of(scenes[::-1]), f"{options} --total-budget 150000")
    assert backward.listings == listings[::-1]

    misses = []
    for listing, plain, scene in zip(listings, plain_listings, scenes):
        check(listing, scene)
        assert listing["target_percent"] == target
        assert listing["meets_target"] == (listing["overstatement_percent"] <= target)
        if not listing["meets_target"]:
            assert listing == plain | {"target_percent": target, "meets_target": False}
            misses.append(f"missed {target:.2f}%: {listing['id']}")
    assert verdicts == misses + [f"targets met: {len(scenes) - len(misses)} of {len(scenes)}"]


def coarsest(listing, level):
    """Returns the cells of that level that the listing has any part of."""
    keys = listing["full_cells"] + listing["partial_cells"]
    assert all(len(key) >= level for key in keys), "a cell is too coarse"
    return {key[:level] for key in keys}


def check_coarsest_level(scenes):
    """A scene needs a cell for each one of the coarsest level that has ground."""
    catalog, options = catalog_of(scenes), f"--budget {GENEROUS} --min-level 13"
    level_only = run(catalog, f"{options} --max-level 13").listings
    _, listings, _ = share_total(catalog, 70_000, options)
    for listing, least, scene in zip(listings, level_only, scenes, strict=True):
        check(listing, scene)
        assert coarsest(listing, 13) == coarsest(least, 13)


def mosaic(budget):
    """This has ground in over 100,000 cells of level 14, and over 100 billion of level 24."""
    outline = [(-68, -40), (-61, -39.9), (-61.1, -33), (-68.1, -33.1), (-68, -40)]
    return Scene(0, budget, outline, [])


def check_mosaic_is_listed():
    scene = mosaic(110_000)
    [listing] = run(catalog_of([scene]), f"--budget {GENEROUS} --min-level 14").listings
    check(listing, scene)
    assert len(coarsest(listing, 14)) > 100_000


def check_mosaic_is_refused(budget, reason):
    refused = subprocess.run(
        [PROGRAM, "-", "--out", "new", "--min-level", "24", "--total-budget", "1000"],
        input=catalog_of([mosaic(budget)]),
        text=True,
        capture_output=True,
    )
    assert refused.returncode == 2 and reason in refused.stderr, refused.stderr
    assert refused.stdout == "" and not os.path.exists("new")


def main():
    random.seed(1)
    small = [draw(n, random.randint(1, 128), random.randint(0, 2), 6) for n in range(5000)]
    extreme = [draw(5000, 10_000, 32, 100), draw(5001, 64, 1, 20_000), draw(5002, 2**63 - 1, 1, 6)]
    plain_listings = check_plain_run(small + extreme)
    check_wide_margin()

    # Every third scene keeps its own budget.
    mixed = [scene._replace(budget=GENEROUS) if scene.id % 3 else scene for scene in small[:4200]]
    check_total_budget(mixed, plain_listings)
    check_coarsest_level(mixed[1::3])

    check_mosaic_is_listed()
    check_mosaic_is_refused(10**9, "scene 0: --min-level")
    check_mosaic_is_refused(GENEROUS, "--total-budget must be at least")


main()

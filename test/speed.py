#!/usr/bin/env python3
"""Runs the built program on scenes that could stall it.

Limits are on processor time, so that a busy machine doesn't matter. The one argument, if any,
is how many rounds of thinly clouded scenes to draw.
"""
import math
import random
import sys

from helpers import cell_count, feature, run

ROUNDS = int(sys.argv[1]) if len(sys.argv) > 1 else 1
random.seed(1)


def box(west, south, east, north):
    return [(west, south), (east, south), (east, north), (west, north), (west, south)]


def stripes(count, share):
    souths = [-35 + n / count for n in range(1, count)]
    return [box(-59, round(y, 6), -58, round(y + share / count, 6)) for y in souths]


PAMPAS = box(-59, -35, -58, -34)

striped = feature("striped", PAMPAS, stripes(200, 0.1))
for budget in 10**4, 10**5, 10**6:
    for option, cells in ("--total-budget 300", 299), ("--target 11.5", 1891):
        listings = run(striped, f"{option} --budget {budget}", seconds=10).listings
        assert listings[0]["meets_target"] and cell_count(listings) == cells

# At lower targets it misses, with more cells than the total.
listings = run(striped, "--total-budget 1891 --budget 3000", seconds=10).listings
assert listings[0]["target_percent"] == 11.5 and cell_count(listings) == 1891


def turned(rings, degrees):
    """Turns a scene about its middle and rounds it, as reprojecting an image would."""
    cos, sin = math.cos(math.radians(degrees)), math.sin(math.radians(degrees))

    def moved(x, y):
        return round(x * cos - y * sin - 58.5, 6), round(x * sin + y * cos - 34.5, 6)

    return [[moved(x + 58.5, y + 34.5) for x, y in ring] for ring in rings]


def specks(count, size):
    corners = [(random.uniform(-59, -58), random.uniform(-35, -34)) for _ in range(count)]
    return [box(x, y, x + size, y + size) for x, y in corners]


def fine_stripes():
    return stripes(random.randint(50, 500), random.uniform(0.02, 0.6))


def mesh():
    return stripes(40, 0.02) + turned(stripes(40, random.uniform(0.01, 0.1)), 90)


# Whatever a budget reaches, a target or a total reaches with no more cells, and in a time that goes
# by those cells, however much more budget there is.
for clouds in [fine_stripes, fine_stripes, mesh, lambda: specks(2000, 0.002)] * ROUNDS:
    outline = box(-59, -35, random.uniform(-58.2, -58), random.uniform(-34.2, -34))
    outline, *rings = turned([outline] + clouds(), random.choice([0, 90, random.uniform(0, 90)]))
    scene, twin = feature("scene", outline, rings), feature("twin", outline, rings)
    budget = random.randint(200, 2000)
    _, [plain], spent = run(scene, f"--budget {budget}", seconds=10)
    target = plain["overstatement_percent"] + 0.01
    for catalog, option in (
        (scene, f"--target {target:.2f}"),
        (scene + twin, f"--total-budget {2 * budget}"),
    ):
        listings = run(catalog, f"{option} --budget {10**12}", seconds=5 + 100 * spent).listings
        assert all(listing["meets_target"] for listing in listings)
        assert cell_count(listings) <= budget * len(listings)
        assert listings[0]["overstatement_percent"] <= target + 1e-9


def pixel_cloud(radius, has_every_pixel=False):
    """Traces a round cloud along pixels of 0.0001 degrees."""
    quarter, x, y = [], radius, 0
    while (x, y) != (0, radius):
        quarter.append((x, y))
        x, y = (x, y + 1) if math.hypot(x - 0.5, y + 0.5) < radius else (x - 1, y)

    ring = [complex(x, y) * turn for turn in (1, 1j, -1, -1j) for x, y in quarter]
    if not has_every_pixel:
        ring = [b for a, b, c in zip(ring[-1:] + ring, ring, ring[1:] + ring) if b - a != c - b]
    x, y = random.randint(-590_000, -580_000), random.randint(-350_000, -340_000)
    return [((x + at.real) / 10_000, (y + at.imag) / 10_000) for at in ring + ring[:1]]


random.seed(2)
outline, *rings = turned([PAMPAS] + [pixel_cloud(random.randint(40, 140)) for _ in range(200)], 1)
mask = feature("mask", outline, rings)
for margin, usable_km2 in (0.01, 7719.705812), (0.001, 9483.141481):
    [listing] = run(mask, f"--cloud-margin {margin}", seconds=20).listings
    assert abs(listing["usable_km2"] - usable_km2) < 1e-5, listing["usable_km2"]

# However a mask is turned or traced, and however wide its margin is, the time goes by its corners.
for degrees in 0, 0.1, -0.5, 2, -5, 91, 178:
    rings = [pixel_cloud(random.randint(40, 140), random.random() < 0.5) for _ in range(60)]
    outline, *rings = turned([PAMPAS] + [ring[:: random.choice([1, -1])] for ring in rings], degrees)
    scene = feature("mask", outline, rings)
    spent = run(scene, seconds=10).seconds
    margin = random.uniform(0.005, 0.05)
    run(scene, f"--cloud-margin {margin}", seconds=2 + 20 * spent)

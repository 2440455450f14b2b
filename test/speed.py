#!/usr/bin/env python3
"""Runs the built program on scenes that could stall it.

Limits are on processor time, so that a busy machine doesn't matter.
"""
import json
import math
import os
import resource
import subprocess


def box(west, south, east, north):
    return [(west, south), (east, south), (east, north), (west, north), (west, south)]


def feature(outline, clouds, name="scene"):
    scene = {
        "type": "Feature",
        "id": name,
        "geometry": {"type": "Polygon", "coordinates": [outline]},
        "properties": {"clouds": {"type": "MultiPolygon", "coordinates": [[c] for c in clouds]}},
    }
    return json.dumps(scene) + "\n"


def run(catalog, options, seconds=10):
    """Returns the listings and the time that they took, or fails if that's over the limit."""
    before = resource.getrusage(resource.RUSAGE_CHILDREN).ru_utime
    subprocess.check_output(
        [os.environ["PROGRAM"], "-", "--out", "cells", *options.split()],
        input=catalog.encode(),
        preexec_fn=lambda: resource.setrlimit(resource.RLIMIT_CPU, (math.ceil(seconds),) * 2),
    )
    spent = resource.getrusage(resource.RUSAGE_CHILDREN).ru_utime - before
    with open("cells") as cells:
        return [json.loads(line) for line in cells], spent


def cell_count(listings):
    return sum(len(listing["full_cells"] + listing["partial_cells"]) for listing in listings)


def stripes(count, share):
    souths = [-35 + n / count for n in range(1, count)]
    return [box(-59, round(y, 6), -58, round(y + share / count, 6)) for y in souths]


PAMPAS = box(-59, -35, -58, -34)

striped = feature(PAMPAS, stripes(200, 0.1))
for budget in 10**4, 10**5, 10**6:
    for option, cells in ("--total-budget 300", 299), ("--target 11.5", 1891):
        listings, _ = run(striped, f"{option} --budget {budget}")
        assert listings[0]["meets_target"] and cell_count(listings) == cells

"""What the scripts that run the built program, $PROGRAM, have in common."""
import json
import math
import os
import resource
import subprocess
from typing import NamedTuple

PROGRAM = os.environ["PROGRAM"]


def feature(name, outline, clouds, **properties):
    """Returns a scene's line in a catalog. The outline and each cloud is a ring."""

    def geometry(rings):
        return {"type": "MultiPolygon", "coordinates": [[ring] for ring in rings]}

    scene = {
        "type": "Feature",
        "id": name,
        "geometry": geometry([outline]),
        "properties": properties | {"clouds": geometry(clouds)},
    }
    return json.dumps(scene) + "\n"


class Run(NamedTuple):
    report: list
    listings: list
    seconds: float


def run(catalog, options="", source="-", seconds=None):
    """Gives the program the catalog's text, on standard input or in the file `source`.

    It fails if the program does, or takes more than that many seconds of processor time.
    """

    def limit_time():
        if seconds is not None:
            resource.setrlimit(resource.RLIMIT_CPU, (math.ceil(seconds),) * 2)

    if source != "-":
        with open(source, "w") as file:
            file.write(catalog)

    before = resource.getrusage(resource.RUSAGE_CHILDREN).ru_utime
    report = subprocess.check_output(
        [PROGRAM, source, "--out", "cells", *options.split()],
        input=catalog if source == "-" else "",
        text=True,
        preexec_fn=limit_time,
    )
    spent = resource.getrusage(resource.RUSAGE_CHILDREN).ru_utime - before
    with open("cells") as cells:
        return Run(report.splitlines(), [json.loads(line) for line in cells], spent)


def cell_count(listings):
    return sum(len(listing["full_cells"] + listing["partial_cells"]) for listing in listings)

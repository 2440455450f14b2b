#!/bin/sh
# Runs test/speed.py on more scenes than the gate has time for. Run `stet build` first.
set -eu

top=$(cd "$(dirname "$0")/.." && pwd)
folder=$(mktemp -d)
trap 'rm -r "$folder"' EXIT
cd "$folder"
PROGRAM="$top/tmp/main" "$top/test/speed.py" 6

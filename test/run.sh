#!/bin/sh
# Runs the built program, $PROGRAM, on README.md's example. It starts in an empty folder.
set -eu

cp "$(dirname "$0")/../examples/archive.geojson" archive
"$PROGRAM" archive --out cells > report
grep -q 'total of 3 scenes' report
test "$(wc -l < cells)" -eq 3

# Standard input gives the same catalog.
cat archive | "$PROGRAM" - --out piped > /dev/null
cmp cells piped
"$PROGRAM" - --out redirected < archive > /dev/null
cmp cells redirected

# The input isn't overwritten, under another name or as standard input.
refused() {
  code=0
  "$PROGRAM" "$@" 2> errors || code=$?
  test "$code" -eq 2
  grep -q 'is the catalog' errors
}

cp archive original
ln -s archive link
refused archive --out link
refused - --out archive < archive
refused - --out archive <> archive
{ read -r _heading; refused - --out archive; } < archive
cmp archive original

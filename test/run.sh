#!/bin/sh
# Runs the built program, $PROGRAM, on README.md's example. It starts in an empty folder.
set -eu

cp "$(dirname "$0")/../examples/archive.geojson" archive
"$PROGRAM" archive --out cells > report
grep -q 'total of 3 scenes' report
test "$(wc -l < cells)" -eq 3

# Standard input gives the same catalog.
cat archive | "$PROGRAM" - --out piped > /dev/null
cmp cells piped
"$PROGRAM" - --out redirected < archive > /dev/null
cmp cells redirected

# The input isn't overwritten, under another name or as standard input.
refused() {
  code=0
  "$PROGRAM" "$@" 2> errors || code=$?
  test "$code" -eq 2
  grep -q -e "$reason" errors
}

reason='--out is the catalog'
cp archive original
ln -s archive link
refused archive --out link
refused - --out archive < archive
refused - --out archive <> archive
{ read -r _heading; refused - --out archive; } < archive
cmp archive original

# A pipe hides where the input came from.
reason="--out isn't empty"
cat archive | refused - --out archive
cat archive | refused - --out link
cmp archive original

# Nor is an archive replaced that's only saved during the run. The blank lines are more than a pipe
# holds, so the program has begun to read by then.
{ yes '' | head -n 200000; tee late < archive; } | refused - --out late
cmp late original

# Only an ordinary file has anything to lose.
"$PROGRAM" archive --out /dev/null | cmp - report

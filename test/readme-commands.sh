#!/bin/sh
# Runs the commands that README.md shows, in order, and expects the output that it shows.
set -eu

project=$(cd "$(dirname "$0")/.." && pwd)
mkdir samples tmp
cp "$project"/samples/*.json samples
ln -s "$PROGRAM" tmp/main

# A command begins with "$ ", and goes on to the next line after a backslash.
awk '
  /^```/ { is_console = ($0 == "```console"); next }
  !is_console { next }
  goes_on || sub(/^\$ /, "") { print > "commands"; goes_on = /\\$/; next }
  { print > "expected" }
' "$project/README.md"

sh -e commands > printed
diff expected printed

#!/bin/sh
# Checks that each example in README.md has a name of its own, and a script by that name.
set -eu

names=$(awk '
  /^```stet/ { print (above ~ /^<!-- example [a-z_]+:/ ? above : "<!-- example (unnamed):") }
  { above = $0 }
' README.md | cut -d ' ' -f 3 | tr -d :)

test -z "$(echo "$names" | sort | uniq -d)" || { echo "Two examples share a name." >&2; exit 1; }
for name in $names; do
  if [ ! -f "test/readme_$name.sh" ]; then
    echo "No script checks README.md's example $name. See script_helpers/readme.sh." >&2
    exit 1
  fi
done

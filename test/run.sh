#!/bin/sh
# Tests the built program, $PROGRAM, with no services. It runs in an empty folder.
set -eu

"$PROGRAM" --help | grep -q usage

echo '{"name": "Río Claro", "villages": [],
  "area": {"south": -37.5, "west": -73.5, "north": -36.5, "east": -72.5}}' > district.json
"$PROGRAM" report | grep -q 'INCOMPLETE: the 375 m service has never been read'

# A name that isn't UTF-8 is refused, before any fire is looked for.
"$PROGRAM" name F1 "$(printf 'Ca\361ete')" 2>&1 | grep -q "that name can't be used"

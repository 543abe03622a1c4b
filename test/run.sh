#!/bin/sh
# Tests the built program, $PROGRAM. It runs in an empty folder.
set -eu

echo '{"batteries": [], "machines": []}' > closet.json
"$PROGRAM" check closet.json | grep -q '0 batteries and 0 machines'

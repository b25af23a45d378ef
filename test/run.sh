#!/bin/sh
# Tests how the built program, $PROGRAM, starts. It runs in an empty folder.
set -eu

"$PROGRAM" --help | grep -q usage

mkdir books
code=0
"$PROGRAM" books 2> err || code=$?
test "$code" = 2
grep -q config.json err

echo '{"libraries": [], "titles": []}' > books/config.json
"$PROGRAM" books

#!/bin/sh
# Checks that each row and each line of output that README.md shows is in the example, or in what
# the built program, $PROGRAM, prints for it. It runs in an empty folder.
set -eu
top=$(dirname "$0")/..

cat "$top"/example/*.csv > real
"$PROGRAM" "$top/example" >> real || [ $? = 1 ]
"$PROGRAM" --breaks "$top/example" >> real || [ $? = 1 ]

sed -n 's/^    //p' "$top/README.md" | grep -v -e '^stet ' -e '^tmp/tourcheck ' > shown
if grep -vxF -f real shown; then
  echo "README.md shows the lines above, but they aren't in the example or its report"
  exit 1
fi

#!/bin/sh
# Drives the built program, $PROGRAM, on a real disk. It runs in an empty folder.
set -eu

"$PROGRAM" city init --radius 10 --neighbors 1
{
  "$PROGRAM" city add 1 0 0
  "$PROGRAM" city add 2 -6 8
  "$PROGRAM" city close 1
} > printed

cat > expected <<END
change 1: add 1 0 0
change 2: add 2 -6 8
change 2: order 1 created
change 3: close 1
change 3: order 1 dissolved
END
diff expected printed
"$PROGRAM" city log | diff expected -

# A run that ends well leaves only the page file.
test "$(ls -A city)" = pages

code=0
"$PROGRAM" city close 9 2> err || code=$?
test "$code" = 1
grep -q "there's no report 9" err

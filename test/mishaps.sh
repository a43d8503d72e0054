#!/bin/sh
# Has the built program, $PROGRAM, meet a hard-linked copy, a stray journal and a bad page on a real
# disk, and then rebuilds the store as README.md says.
set -eu

exits_with() {
  expected=$1 code=0
  shift
  "$PROGRAM" "$@" > out 2> err || code=$?
  test "$code" = "$expected"
}

adds() { seq "$1" "$2" | sed 's/.*/add & &0 0/'; }

"$PROGRAM" city init --radius 10 --neighbors 1
adds 1 20000 | "$PROGRAM" city apply --group 5000 > printed
cp city/pages sound

# Neither folder takes a change while they share a page file, and a real copy does.
cp -al city linked
adds 20001 22000 | exits_with 3 city apply
adds 22001 24000 | exits_with 3 linked apply
grep -q "real copy" err
exits_with 0 linked check
cmp sound city/pages
cp -R linked real
exits_with 0 real close 1
rm -r linked

# The limit on a file's size stops this run after a few commits, so it leaves its journal.
"$PROGRAM" small init --radius 10 --neighbors 1
(ulimit -f 200 && adds 1 50 | exits_with 3 small apply)
cp -R city stray
cp small/journal stray
dd if=/dev/zero of=stray/pages bs=16 count=1 conv=notrunc 2> /dev/null
cp -R stray before
exits_with 4 stray check
exits_with 4 stray log
test ! -s out
exits_with 4 stray settings
test "$(cat out)" = "--radius 10 --neighbors 1"
diff -r before stray

# This zeroes a page near the end of a log that has three levels.
python3 - <<'END'
import struct
with open("city/pages", "r+b") as file:
    pages = enumerate(iter(lambda: file.read(4096), b""))
    leaves = [number for number, page in pages if struct.unpack_from("<2q", page) == (6, 0)]
    file.seek(4096 * leaves[-2])
    file.write(bytes(4096))
END
exits_with 4 city log
test "$(wc -l < out)" -gt 19800
head -n "$(wc -l < out)" printed | cmp - out

"$PROGRAM" new init $("$PROGRAM" city settings)
"$PROGRAM" city log 2> err | cut -d' ' -f3- | grep -Ev '^(order|report) ' |
  "$PROGRAM" new apply --group 5000 | cmp - out

#!/bin/sh
# Tries the built program, $PROGRAM, on real files. It runs in an empty folder.
set -e

fail() {
  echo "$1"
  exit 1
}

cat > boards.txt <<END
board rev-a
  sectors 0x08000000 4 x 16K
  protect 0x0800c000 256 calibration
END
mkdir pieces
printf 'firmware' > pieces/app.bin

"$PROGRAM" build boards.txt -p pieces/app.bin 0x0800bff8 rev-a -o update.fwu
cp update.fwu first.fwu

code=0
"$PROGRAM" build boards.txt -p pieces/app.bin 0x0800bff9 rev-a -o update.fwu 2> err || code=$?
[ "$code" = 1 ] || fail "one byte into the calibration's sector should be refused"
grep -q 'would destroy calibration' err
cmp update.fwu first.fwu

ln -s pieces/app.bin link
code=0
"$PROGRAM" build boards.txt -p pieces/app.bin 0x08000000 rev-a -o link 2> err || code=$?
[ "$code" = 2 ] || fail "an output that's a link to an input should be refused"
[ "$(cat pieces/app.bin)" = firmware ]

ln boards.txt same.txt
code=0
"$PROGRAM" apply update.fwu rev-a --boards=boards.txt --blank -o same.txt 2> err || code=$?
[ "$code" = 2 ] || fail "an output that's a link to the --boards file should be refused"
grep -q 'would overwrite' err

# An image can go down a pipe. It has the piece at the end of the third sector.
"$PROGRAM" apply update.fwu rev-a --blank -o /dev/stdout | cat > image.bin
[ "$(tail -c 16392 image.bin | head -c 8)" = firmware ] || fail "the piece isn't at its address"

if [ -w /dev/full ]; then
  code=0
  "$PROGRAM" plan update.fwu rev-a > /dev/full 2> err || code=$?
  [ "$code" = 3 ] || fail "a plan that can't be printed should be reported"
fi

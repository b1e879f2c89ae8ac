#!/bin/sh
# Runs the built program, $PROGRAM, on real files. It starts in an empty folder.
set -eu

printf 'person ann\n name: Ann Lee\nperson bo\n name: Bo Lee\n parents: ann\n born: 1990\n' > family
cp family original

"$PROGRAM" book family --for bo -o book
grep -q 'Ann Lee is your parent' book
grep -q 1990 book

"$PROGRAM" book family --for bo --share > shared
grep -q 'Bo Lee is you' shared
if grep 1990 shared; then exit 1; fi

# Another name for the family file is refused too.
ln -s family soft
ln family hard
for name in soft hard; do
  code=0
  "$PROGRAM" book family --for bo -o $name 2> err || code=$?
  [ $code = 2 ]
  grep -q 'would overwrite' err
done
cmp family original

# So is the family file when its text comes through a pipe.
printf 'person ann\n  name: Ann Lee\n  born: 1850\n  died: 1920\n' | tee family.txt > typed
code=0
cat family.txt | "$PROGRAM" book /dev/stdin --for ann -o family.txt > out 2> err || code=$?
cmp family.txt typed
[ $code = 2 ]
[ ! -s out ]
grep -q 'would overwrite' err

# A book can still go to a pipe, which mustn't be read to see what it holds.
mkfifo pipe
timeout 20 cat pipe > out &
timeout 20 "$PROGRAM" book family --for bo -o pipe
wait
cmp out book

printf 'person zoë\n name: Zoë Lee\n parents: bo\n' >> family
"$PROGRAM" books family --grandchildren-of ann --into new/folder --format html
grep -q 'A book for Zoë Lee' new/folder/zoë.html

# The limits let it read a time zone by name. This one is 14 hours ahead of UTC.
export TZ=Pacific/Kiritimati
printf 'person cy\n name: Cy Lee\n born: %s\n' "$(date +%Y-%m-%d)" > newborn
"$PROGRAM" book newborn --for cy > book 2> err
[ ! -s err ]

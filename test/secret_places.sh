#!/bin/sh
# Checks with the built program, $PROGRAM, that no path or link on a real disk puts the key or the
# master among the students' files.
set -e

printf 'title T\nanswer A\nsection ICON safe hex 00\n' > source
echo ann > roster
"$PROGRAM" build source --out master

ln -s . here
code=0
"$PROGRAM" export master --roster roster --seed 1 --points 0 --out class --key here/class/key \
  2> error || code=$?
test "$code" = 1
grep -q "the key can't go in the students' folder" error
test ! -e class

"$PROGRAM" export master --roster roster --seed 1 --points 0 --out class --key key

# Nor can a later export put its key among them, from whichever folder it's run.
refused() {
  code=0
  "$PROGRAM" export "$top/master" --roster "$top/roster" --seed 1 --points 0 --out "$top/late" \
    --key "$1" 2> "$top/error" || code=$?
  test "$code" = 1
  grep -q "the key can't go in a folder that has students' files" "$top/error"
  test ! -e "$top/late"
}

top=$PWD
mkdir class/keys
ln -s class/key.txt file-link
ln -s class/keys folder-link
for key in class/key.txt "$top/class/keys/key.txt" file-link folder-link/key.txt; do
  refused "$key"
done
(cd class/keys && refused key.txt)

# Nor can a master be built there.
for out in class/master.lab file-link folder-link/master.lab; do
  code=0
  "$PROGRAM" build source --out "$out" 2> error || code=$?
  test "$code" = 1
  grep -q "the master can't go in a folder that has students' files" error
done
rmdir class/keys

# A folder may hand out links to students' files.
mkdir links
ln -s ../class/ann.lab links/ann.lab
refused links/key.txt

# Other links don't get in an export's way, and aren't worth a message.
mkdir own
ln -s ../master own/master.lab
ln -s loop.lab own/loop.lab
"$PROGRAM" export master --roster roster --seed 1 --points 0 --out own/class --key own/key 2> error
test ! -s error

# The search for students' files ends even if the master is in no folder.
cat master | "$PROGRAM" export /dev/fd/3 --roster roster --seed 1 --points 0 --out piped \
  --key piped-key 3<&0
cat source | "$PROGRAM" build /dev/stdin --out piped-master

test "$(ls -A class)" = ann.lab

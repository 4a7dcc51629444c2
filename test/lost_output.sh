#!/bin/bash
# Checks with the built program, $PROGRAM, how each command ends when its output can't be written.
set -e

# Its listing is larger than a pipe holds, which can be a megabyte.
{ echo 'title T'; seq -f 'answer secret-%g' 200000; } > source
echo ann > roster
"$PROGRAM" build source --out master

# A reader that stops early has what it wanted.
for command in "show master" "audit --master master master"; do
  "$PROGRAM" $command 2> error | head -n 1 > /dev/null
  test "${PIPESTATUS[0]}" = 141
  test ! -s error
done

if [ ! -e /dev/full ]; then
  echo "there's no /dev/full" > "$SKIP_FILE"
  exit 0
fi

for command in "export master --roster roster --seed 1 --points 0 --out class --key key" \
  "show class/ann.lab" "audit --master master class/ann.lab" "audit --master master master" \
  "grade master --key key --in class"; do
  code=0
  "$PROGRAM" $command > /dev/full 2> error || code=$?
  test "$code" = 2
  grep -q "^labmaker: .*standard output" error
done

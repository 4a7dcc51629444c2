#!/bin/sh
# Checks with the built program, $PROGRAM, that only the instructor can read the files with answers.
set -e
umask 022

printf 'title T\nanswer A\nsection ICON undecided hex 00\n' > source
echo ann > roster
"$PROGRAM" build source --out master
"$PROGRAM" mark master ICON safe
"$PROGRAM" export master --roster roster --seed 1 --points 0 --out class --key key

mode() { ls -ld "$1" | cut -c 1-10; }
test "$(mode master)" = -rw-------
test "$(mode key)" = -rw-------
test "$(mode class/ann.lab)" = -rw-r--r--

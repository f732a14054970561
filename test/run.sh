#!/bin/sh
# Checks that the built program, $PROGRAM, explains itself when it has nothing to work with.
set -e

"$PROGRAM" --help | grep -q usage

code=0
"$PROGRAM" sync 2> err || code=$?
test "$code" = 2
grep -q 'no such file or folder' err

#!/bin/sh
# Tests the command line of the built program, $PROGRAM. It runs in an empty folder.
set -e

"$PROGRAM" --help | grep -q usage

code=0
"$PROGRAM" report missing 2> err || code=$?
test "$code" = 2
grep -q 'no such file or folder' err

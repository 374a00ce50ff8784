#!/bin/sh
# Runs the built program, $PROGRAM, in an empty folder.
set -eu

"$PROGRAM" out.svg --sides 6 > report
grep -F '5 corners' report

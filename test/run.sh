#!/bin/sh
# Tries the built program, $PROGRAM. It runs in an empty folder.
set -eu

"$PROGRAM" --help | grep -q usage
if "$PROGRAM" status --state state 2> err; then exit 1; fi
grep -q 'no keeper has used' err

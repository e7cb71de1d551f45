#!/bin/sh
# Tests the exit codes of the built program, $PROGRAM.
set -eu

"$PROGRAM" --help | grep -q usage

code=0
"$PROGRAM" --listen "127.0.0.1:$PORT" 2> err || code=$?
test "$code" = 2
grep -q -- --bound err

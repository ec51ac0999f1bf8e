#!/bin/sh
# Checks what the built program, $PROGRAM, says to --help and to an operand.
set -eux

"$PROGRAM" --help >out
grep -qF "Hang all the weights on the mobile so that every rod is level." out

status=0
"$PROGRAM" extra >out 2>err || status=$?
test "$status" -eq 2
test ! -s out
grep -qF "doesn't take any operands" err

#!/bin/sh
# An answer that couldn't be written mustn't pass for an empty one.
set -eu

[ -w /dev/full ] || { echo "there's no /dev/full" > "$SKIP_FILE"; exit 0; }

echo 'claim c' > records
status=0
"$PROGRAM" claims records > /dev/full 2> errors || status=$?
[ "$status" -eq 3 ] || { echo "expected exit code 3, but got $status"; exit 1; }
grep -q '^evidence: the output is incomplete: ' errors

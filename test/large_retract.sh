#!/bin/sh
# Runs the built program, $PROGRAM, with many sources to retract. Each command takes under a second,
# but about a minute or more if it makes a search for each source.
set -eu

retract() {
  timeout 10 "$PROGRAM" retract "$@" > out || { echo "retract failed or was slow on $1"; exit 1; }
}

# One claim cites 50,000 reposts of one origin.
awk 'BEGIN {
  print "claim c\norigin tip"
  for (i = 1; i <= 50000; i++) print "report r" i "\ncite c -> r" i "\ncite r" i " -> tip"
}' > reposts

retract reposts $(seq -f r%.0f 50000)
awk 'BEGIN {
  for (i = 1; i < 50000; i++) {
    print "Retracting r" i " affects 0 claims.\n  c led to r" i ", but loses no origin"
  }
  print "Retracting r50000 affects 1 claim.\n  c loses tip, and is now unsupported"
  printf "The file is unchanged. To make this last, add the line: retract"
  for (i = 1; i <= 50000; i++) printf " r" i
  print ""
}' | cmp - out

#!/bin/sh
# Runs the built program, $PROGRAM, with many sources to retract. Each command takes under a second,
# but most take a minute or more if each source costs a search.
set -eu

retract() {
  timeout 10 "$PROGRAM" retract "$@" > out || { echo "retract failed or was slow on $1"; exit 1; }
}

# One claim cites 50,000 reposts of one origin.
awk 'BEGIN {
  print "claim c\norigin tip"
  for (i = 1; i <= 50000; i++) print "report r" i "\ncite c -> r" i "\ncite r" i " -> tip"
}' > reposts

retract reposts $(seq -f r%.0f 50000)
awk 'BEGIN {
  for (i = 1; i < 50000; i++) {
    print "Retracting r" i " affects 0 claims.\n  c led to r" i ", but loses no origin"
  }
  print "Retracting r50000 affects 1 claim.\n  c loses tip, and is now unsupported"
  printf "The file is unchanged. To make this last, add the line: retract"
  for (i = 1; i <= 50000; i++) printf " r" i
  print ""
}' | cmp - out

expect_count() {
  [ "$(grep -c -- "$2" out)" -eq "$1" ] || { echo "expected $1 of '$2': $(head -n 3 out)"; exit 1; }
}

# 200 claims cite one page, which cites 10,000 reposts.
awk 'BEGIN {
  print "report page\norigin tip"
  for (i = 1; i <= 200; i++) print "claim c" i "\ncite c" i " -> page"
  for (i = 1; i <= 10000; i++) print "report r" i "\ncite page -> r" i "\ncite r" i " -> tip"
}' > page

retract page $(seq -f r%.0f 2000)
expect_count 400000 'but loses no origin$'

# A circle with an origin at each step, which is cut back from its far end.
awk 'BEGIN {
  n = 50000
  print "claim c\ncite c -> r1"
  for (i = 1; i <= n; i++) print "report r" i "\norigin o" i "\ncite r" i " -> o" i " r" i % n + 1
}' > circle

retract circle $(seq -f r%.0f 50000 -1 1)
expect_count 50000 '^  c loses o[0-9]*, and'
retract circle $(seq -f o%.0f 50000)
expect_count 50000 '^  c loses o[0-9]*, and'

# 50,000 claims that have a source each.
awk 'BEGIN {
  for (i = 1; i <= 50000; i++) print "claim c" i "\norigin o" i "\ncite c" i " -> o" i
}' > apart

retract apart $(seq -f o%.0f 50000)
expect_count 50000 'and is now unsupported$'

# Each source has many reports on both sides of it, but no claim.
awk 'BEGIN {
  print "report above\nreport below"
  for (i = 1; i <= 50000; i++) {
    print "report a" i "\nreport r" i "\nreport b" i
    print "cite a" i " -> above\ncite above -> r" i "\ncite r" i " -> below\ncite below -> b" i
  }
}' > unclaimed

retract unclaimed $(seq -f r%.0f 50000)
expect_count 50000 'affects 0 claims.$'

# 50,000 claims cite a page that cites 50,000 reposts. `claims` is slow here, but once the page is
# retracted, no claim needs to search what's behind it.
awk 'BEGIN {
  print "report page\norigin tip\norigin other"
  for (i = 1; i <= 50000; i++) {
    print "claim c" i "\ncite c" i " -> page\nreport r" i "\ncite page -> r" i "\ncite r" i " -> tip"
  }
}' > hub

for sources in 'page' 'other page r1 tip'; do
  retract hub $sources
  expect_count 50000 'loses tip, and is now unsupported$'
done

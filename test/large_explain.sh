#!/bin/sh
# Runs the built program's `explain` on large graphs. Each takes about a second, but minutes if it
# makes a search for each report, citation or dead end, or if one claim's search meets the others.
set -eu

# Explains the file "records", and compares all of the output with the file "expected".
check() {
  timeout 30 "$PROGRAM" explain records > out || { echo "$1: exit code $?"; exit 1; }
  cmp out expected || { echo "$1: $(diff out expected | head -c 600)"; exit 1; }
}

origins=$(seq -s ' ' -f 'o%g' 0 19)
listed=$(seq -s ', ' -f 'o%g' 0 19)

# The claim has five citations, and 200,000 reports behind it. Each report cites the next, and the
# last cites twenty origins. $1 is awk that adds more records, and $2 adds to what's expected.
story() {
  awk -v n=200000 -v origins="$origins" 'BEGIN {
    print "claim c\ncite c -> r0 r1 r2 r3 r4\ncite r" n - 1 " -> " origins
    for (i = 0; i < 20; i++) print "origin o" i
    for (i = 0; i < n; i++) print "report r" i
    for (i = 1; i < n; i++) print "cite r" i - 1 " -> r" i
    '"$1"'
  }' > records
  awk -v n=200000 -v listed="$listed" '
    function weak(i) { print "    without r" i ", it loses " listed ", and is unsupported" }
    BEGIN {
      print "c: 20 independent origins\n  Cites:"
      for (i = 0; i < 5; i++) print "    r" i " gives " listed
      print "  Weak points:"
      '"$2"'
    }' > expected
}

story '' 'for (i = 4; i < n; i++) weak(i)'
check chain

story 'print "cite r" n - 1 " -> r0"' 'for (i = 4; i < n; i++) weak(i)'
check circle

# Each report also cites the one after next, so only the last is needed, and three far-off ones.
story 'for (i = 0; i < n; i++) {
  print "cite r" i " -> r" (i + 2) % n " r" i * 7 % n " r" i * 331 % n " r" i * 7919 % n
}' 'weak(n - 1)'
check tangle

# A claim that cites each report of a closed circle, and 100,000 more that cite only themselves.
awk -v n=100000 'BEGIN {
  print "claim c"
  for (i = 0; i < n; i++) print "report r" i "\ncite c -> r" i "\ncite r" i " -> r" (i + 1) % n
  for (i = 0; i < n; i++) print "report s" i "\ncite c -> s" i "\ncite s" i " -> s" i
}' > records
awk -v n=100000 'BEGIN {
  print "c: 0 independent origins\n  Cites:"
  for (i = 0; i < n; i++) print "    r" i " gives nothing"
  for (i = 0; i < n; i++) print "    s" i " gives nothing"
  printf "  Dead ends:\n    r0"
  for (i = 1; i < n; i++) printf ", r%d", i
  print " cite only each other"
  for (i = 0; i < n; i++) print "    s" i " cites only itself"
}' > expected
check 'dead ends'

# A claim with 100,000 witnesses.
awk 'BEGIN {
  print "claim c"
  for (i = 0; i < 100000; i++) print "origin o" i "\ncite c -> o" i
}' > records
awk 'BEGIN {
  print "c: 100,000 independent origins\n  Cites:"
  for (i = 0; i < 100000; i++) print "    o" i " is firsthand"
}' > expected
check witnesses

# 200,000 claims that share one origin.
awk 'BEGIN {
  print "origin o"
  for (i = 0; i < 200000; i++) print "claim c" i "\ncite c" i " -> o"
}' > records
awk 'BEGIN {
  for (i = 0; i < 200000; i++) print "c" i ": 1 independent origin\n  Cites:\n    o is firsthand"
}' > expected
check claims

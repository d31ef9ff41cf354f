#!/bin/sh
# Runs the built program, $PROGRAM, on graphs that are very deep and very wide.
set -eu

expect_line() {
  grep -qxF -- "$1" out || { echo "expected '$1', but got: $(head -c 300 out)"; exit 1; }
}

# A circle of a million reports, with its one origin at the far side.
awk 'BEGIN {
  n = 1000000
  print "claim c\norigin o\ncite c -> r0\ncite r" n - 1 " -> o"
  for (i = 0; i < n; i++) print "report r" i "\ncite r" i " -> r" (i + 1) % n
}' > circle

"$PROGRAM" claims circle > out
expect_line 'c: 1 independent origin'
"$PROGRAM" trace circle c > out
[ "$(tail -n 1 out | tr -cd '>' | wc -c)" -eq 1000001 ]
"$PROGRAM" retract circle o > out
expect_line '  c loses o, and is now unsupported'

# 100,000 claims that share one origin, and have one more each.
awk 'BEGIN {
  print "origin shared"
  for (i = 0; i < 100000; i++) {
    print "claim c" i "\nreport r" i "\norigin o" i
    print "cite c" i " -> r" i "\ncite r" i " -> shared o" i
  }
}' > wide

"$PROGRAM" claims wide > out
[ "$(grep -c ': 2 independent origins$' out)" -eq 100000 ]
"$PROGRAM" retract wide shared > out
expect_line 'Retracting shared affects 100,000 claims.'
[ "$(grep -c 'loses shared, and has 1 independent origin left$' out)" -eq 100000 ]

# A ladder with 2^200 routes to one origin.
awk 'BEGIN {
  print "claim c\norigin o\ncite c -> a0 b0\ncite a199 -> o\ncite b199 -> o"
  for (i = 0; i < 200; i++) print "report a" i "\nreport b" i
  for (i = 1; i < 200; i++) {
    print "cite a" i - 1 " -> a" i " b" i "\ncite b" i - 1 " -> a" i " b" i
  }
}' > ladder

"$PROGRAM" trace ladder c > out
expect_line 'c: 1 independent origin'
"$PROGRAM" retract ladder a100 b100 > out
expect_line '  c led to a100, but loses no origin'
expect_line '  c loses o, and is now unsupported'

# An export that writes out each claim's whole trail, and so repeats one citation 200,000 times.
# It takes well under a second, but minutes if each claim's search goes through every repeat.
awk 'BEGIN {
  print "report wire\norigin o"
  for (i = 0; i < 200000; i++) print "claim c" i "\ncite c" i " -> wire\ncite wire -> o"
}' > repeats

timeout 30 "$PROGRAM" claims repeats > out
[ "$(grep -c ': 1 independent origin$' out)" -eq 200000 ]

# A line with a million arrows in one word, and a million more that point at a claim. It takes well
# under a second, but minutes if each arrow costs as much as the rest of its word or line.
awk 'BEGIN {
  printf "origin o\nclaim c "
  for (i = 0; i < 1000000; i++) printf "c->"
  for (i = 0; i < 1000000; i++) printf "c -> "
  print "c"
}' > arrows

timeout 30 "$PROGRAM" trace arrows o > out
expect_line 'o: 1 independent origin'
echo 'report r Seen->o' >> arrows
timeout 30 "$PROGRAM" claims arrows 2> out && exit 1
expect_line "evidence: line 3: expected 'cite ID -> SOURCE...'"

# A million citations that each end with a comment, and a retraction whose comment has a million ids.
awk 'BEGIN {
  n = 1000000
  print "claim c\norigin o\norigin tip\norigin spare\ncite c -> o tip"
  for (i = 0; i < n; i++) print "report r" i "\ncite c -> r" i " # not spare"
  printf "retract tip #"
  for (i = 0; i < n; i++) printf " o"
}' > comments

timeout 30 "$PROGRAM" trace comments c > out
printf 'c: 1 independent origin\n  o\n    c -> o\n' | cmp - out

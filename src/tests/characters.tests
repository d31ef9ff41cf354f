// Characters that can't be seen, or that could control the terminal.

import shlex
import server/scenarios
import ../main { run_on }
import ./helpers { bridge, prints, refuses }

// Characters that can be in a word, and how an error has to show each.
table Odd           | text: Str   | shown: Str {
  start_of_heading  | "\u{1}"     | "<U+0001>"
  escape            | "\u{1b}"    | "<U+001B>"
  delete            | "\u{7f}"    | "<U+007F>"
  last_control      | "\u{9f}"    | "<U+009F>"
  no_break_space    | "\u{a0}"    | "<U+00A0>"
  soft_hyphen       | "\u{ad}"    | "<U+00AD>"
  zero_width_space  | "\u{200b}"  | "<U+200B>"
  right_to_left     | "\u{200f}"  | "<U+200F>"
  line_separator    | "\u{2028}"  | "<U+2028>"
  ideographic_space | "\u{3000}"  | "<U+3000>"
  hangul_filler     | "\u{3164}"  | "<U+3164>"
  variation         | "\u{fe0f}"  | "<U+FE0F>"
  byte_order_mark   | "\u{feff}"  | "<U+FEFF>"
  tag               | "\u{e0041}" | "<U+E0041>"
  accented          | "é"         | "é"
  combining_accent  | "\u{301}"   | "\u{301}"
  replacement       | "\u{fffd}"  | "\u{fffd}"
  emoji             | "\u{1f4f0}" | "\u{1f4f0}"
}

// In an answer

test "a record can't send escapes to the terminal" with scenarios {
  expect run_on("claim a \u{1b}[2J one\ttwo\nclaim b", "claims FILE")
    == prints("a (\u{fffd}[2J one two): 0 independent origins\nb: 0 independent origins")
  expect run_on("claim a\u{1b}[2J", "claims FILE")
    == refuses(1, "line 1: the id 'a<U+001B>[2J' has a character that can't be printed")
  expect not run_on("retract \u{1b}[2J", "claims FILE").stderr.contains("\u{1b}")
}

test "an explanation can't send escapes to the terminal" with scenarios {
  expect run_on("claim a \u{1b}[2J\tb", "explain FILE")
    == prints("a (\u{fffd}[2J b): 0 independent origins\n  Cites nothing.")
}

// In an error

test "an error shows the invisible character that caused it" with scenarios {
  expect run_on("claim c\norigin o\n\u{feff}cite c -> o", "claims FILE") == refuses(
    1,
    "line 3: expected claim, report, origin, cite or retract, but found '<U+FEFF>cite'",
  )
  expect run_on("claim c\norigin memo\ncite c -> memo\u{200b}", "claims FILE")
    == refuses(1, "line 3: no record has the id 'memo<U+200B>'")
  expect run_on("\u{feff}claim c\norigin o\ncite c -> o", "claims FILE")
    == prints("c: 1 independent origin")
}

test "an error shows just the characters that can't be seen by their codes" with scenarios {
  for odd in Odd.all {
    word = "{odd.text}x{odd.text}"
    unknown = "no record has the id '{odd.shown}x{odd.shown}'"
    for line in ["cite c -> {word}", "cite {word} -> o", "retract o {word}"] {
      expect run_on("claim c\norigin o\n{line}", "claims FILE") == refuses(1, "line 3: {unknown}")
    }

    for command in ["trace", "retract", "explain"] {
      expect run_on(bridge, shlex.join([command, "FILE", word])) == refuses(1, unknown)
    }

    error = run_on("claim c\n{word}", "claims FILE").stderr
    expect error.ends_with(" found '{odd.shown}x{odd.shown}'\n")
  }

  expect run_on(bridge, "trace FILE 'a b\tc\n'")
    == refuses(1, "no record has the id 'a b<U+0009>c<U+000A>'")
}

test "a bad command line shows its invisible characters too" with scenarios {
  expect run_on(bridge, "claims\u{200b} FILE")
    == refuses(2, "unknown command \"claims<U+200B>\". Did you mean claims? (see --help)")
  expect run_on(bridge, "claims FILE\u{200b}")
    == refuses(2, "\"FILE<U+200B>\": no such file or folder")
}

// In an id

test "one memo can't be two witnesses" with scenarios {
  odd = each(Odd.zero_width_space, Odd.no_break_space, Odd.right_to_left)
  records = "claim c\norigin memo\norigin memo{odd.text}\ncite c -> memo memo{odd.text}"
  expect run_on(records, "claims FILE")
    == refuses(1, "line 3: the id 'memo{odd.shown}' looks the same as the earlier id 'memo'")
}

test "an id with an invisible character and no twin is used just as it's written" with scenarios {
  records = "claim c\norigin a\u{200c}b"
  exact = "{records}\ncite c -> a\u{200c}b"
  expect run_on(exact, "claims FILE") == prints("c: 1 independent origin")
  expect run_on(exact, "trace FILE c")
    == prints("c: 1 independent origin\n  a\u{200c}b\n    c -> a\u{200c}b")
  expect run_on("{records}\ncite c -> ab", "claims FILE")
    == refuses(1, "line 3: no record has the id 'ab'")
}

test "an id that can't be printed is refused, but such a description loads" with scenarios {
  expect run_on("claim c\norigin o\u{200f}\ncite c -> o\u{200f}", "claims FILE")
    == refuses(1, "line 2: the id 'o<U+200F>' has a character that can't be printed")
  expect run_on("claim c A\u{200f}B", "claims FILE")
    == prints("c (A\u{fffd}B): 0 independent origins")
}

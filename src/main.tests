// Runs the real main on a simulated machine. The tests here are of what it does with a bad command
// line or file, and those in tests/ are of its answers, by subject.

import server/scenarios { CommandResult, read_file, run_command }
import ./tests/helpers { bridge, refuses }

// Runs a command beside a file named FILE, which has these contents. No command may change it.
pub fn run_on(contents: [u8], command: Str) -> CommandResult {
  var result = CommandResult {}
  scenarios.run(main, autostart: false, files: [("FILE", contents)], scene: () => {
    before = read_file("FILE")
    result = run_command(command)
    expect read_file("FILE") == before
  })

  result
}

test "each failure has a message and an exit code" with scenarios {
  expect run_on("claim a\ncite a -> b\n", "claims FILE")
    == refuses(1, "line 2: no record has the id 'b'")
  expect run_on(bridge, "trace FILE x") == refuses(1, "no record has the id 'x'")
  expect run_on(bridge, "claims missing") == refuses(2, "\"missing\": no such file or folder")
  expect run_on(concat(["claim caf", [0xe9]]), "claims FILE")
    == refuses(2, "\"FILE\": line 1 isn't UTF-8 text")
  expect run_on(bridge, "retract FILE tip tip") == refuses(1, "'tip' has already been retracted")
  expect run_on(bridge, "retract FILE").exit_code == 2
  expect run_on(bridge, "trace FILE").exit_code == 2
}

test "the first byte that isn't UTF-8 is pointed out, before any other mistake" with scenarios {
  pasted = concat(["claim c\r\noops\rorigin o caf", [0xe9], "\norigin p ", [0xff], "\n"])
  expect run_on(pasted, "claims FILE") == refuses(2, "\"FILE\": line 3 isn't UTF-8 text")
}

// Bytes that aren't UTF-8, whatever text is around them.
table Invalid  | bytes: List<u8> {
  latin1       | [0xe9]
  never_used   | [0xff]
  no_start     | [0x80]
  cut_short    | [0xf0, 0x9f, 0x93]
  long_newline | [0xc0, 0x8a]
  surrogate    | [0xed, 0xa0, 0x80]
}

// Any run of these loads, and only some of them end a line.
table Filler | text: Str {
  lf         | "\n"
  cr         | "\r"
  cr_lf      | "\r\n"
  comment    | "# é\u{fffd}\u{1f4f0}"
  odd_breaks | "#\u{b}\u{c}\u{85}\u{2028}\u{2029}"
}

test "a bad byte gets the number that any other mistake on its line would" (
  above: List<Filler>,
  invalid: Invalid,
  below: List<Filler>,
) with scenarios {
  start = above.map(filler => filler.text).join("")
  rest = below.map(filler => filler.text).join("")
  line_start = (start.bytes.find_last_where(byte => byte is '\n' | '\r') else -1) + 1
  place = run_on("{start[..line_start]}retract", "claims FILE").stderr.split(':').get(1) else ""
  bad = concat([start, invalid.bytes, rest, invalid.bytes])
  for command in ["claims FILE", "trace FILE c", "retract FILE o", "explain FILE"] {
    expect run_on(bad, command) == refuses(2, "\"FILE\":{place} isn't UTF-8 text")
  }
}

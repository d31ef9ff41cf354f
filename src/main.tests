// These tests run the real main on a simulated machine.

import shlex
import server/scenarios { CommandResult, read_file, run_command }
import ./tests/helpers { bridge, prints, refuses, suggested_line }

// Runs a command beside a file named FILE, which has these contents. No command may change it.
pub fn run_on(contents: [u8], command: Str) -> CommandResult {
  var result = CommandResult {}
  scenarios.run(main, autostart: false, files: [("FILE", contents)], scene: () => {
    before = read_file("FILE")
    result = run_command(command)
    expect read_file("FILE") == before
  })

  result
}

test "claims counts the origins of each claim" with scenarios {
  expected = """
    cracks (The bridge has cracks): 1 independent origin
    closure (The bridge will close in May): 3 independent origins
    bribe (The inspector took a bribe): 0 independent origins
    """

  expect run_on(bridge, "claims FILE") == prints(expected)
}

test "trace shows a trail to each origin" with scenarios {
  expected = """
    closure (The bridge will close in May): 3 independent origins
      memo (The city engineer's memo)
        closure -> memo
      mayor (An interview with the mayor)
        closure -> gazette -> mayor
      tip (An anonymous forum post)
        closure -> radio -> courier -> herald -> wiki -> blog -> tip
    """

  expect run_on(bridge, "trace FILE closure") == prints(expected)
}

test "retract lists the affected claims, and leaves the file alone" with scenarios {
  expected = """
    Retracting tip affects 2 claims.
      cracks loses tip, and is now unsupported
      closure loses tip, and has 2 independent origins left
    The file is unchanged. To make this last, add the line: retract tip
    """

  expect run_on(bridge, "retract FILE tip") == prints(expected)
}

test "several sources are retracted in turn" with scenarios {
  expected = """
    Retracting radio affects 1 claim.
      closure loses tip, and has 2 independent origins left
      cracks led to radio, but loses no origin
    Retracting gazette affects 1 claim.
      closure loses mayor, and has 1 independent origin left
    The file is unchanged. To make this last, add the line: retract radio gazette
    """

  expect run_on(bridge, "retract FILE radio gazette") == prints(expected)
}

test "a claim's lost origins are all named, nearest first" with scenarios {
  expected = """
    Retracting r affects 1 claim.
      c loses z, a, and is now unsupported
    The file is unchanged. To make this last, add the line: retract r
    """

  records =
    "claim c\nreport r\nreport s\norigin a\norigin z\ncite c -> r\ncite r -> s z\ncite s -> a\n"
  expect run_on(records, "retract FILE r") == prints(expected)
}

// Each claim c0, c1... has all the origins through "wire" alone. Each of d0, d1... cites "wire",
// and the origins directly too.
fn wire_story(origins: [Text], claim_count: Int) -> Text {
  var text = "report wire\ncite wire -> {origins.join(" ")}\n"
  for origin in origins { text.add("origin {origin}\n") }
  for i in 0..claim_count {
    text.add("claim c{i}\ncite c{i} -> wire\n")
    text.add("claim d{i}\ncite d{i} -> wire {origins.join(" ")}\n")
  }

  text
}

test "a long answer leaves out no claim, origin or trail" with scenarios {
  origins = List.filled_by(each(2, 120), i => "o{i}")
  claim_count = each(2, 120)
  count = "{origins.size} independent origins"
  counts = List.filled_by(claim_count, i => "c{i}: {count}\nd{i}: {count}")
  trails = origins.map(origin => "  {origin}\n    c0 -> wire -> {origin}")
  affected =
    List.filled_by(claim_count, i => "  c{i} loses {origins.join(", ")}, and is now unsupported")
  unharmed = List.filled_by(claim_count, i => "  d{i} led to wire, but loses no origin")
  retraction = """
    Retracting wire affects {claim_count} claims.
    {affected.join("\n")}
    {unharmed.join("\n")}
    The file is unchanged. To make this last, add the line: retract wire
    """

  story = wire_story(origins, claim_count)
  expect run_on(story, "claims FILE") == prints(counts.join("\n"))
  expect run_on(story, "trace FILE c0") == prints("c0: {count}\n{trails.join("\n")}")
  expect run_on(story, "retract FILE wire") == prints(retraction)
}

// Returns the origins that `trace` prints for a claim.
fn traced_origins(records: Str, claim_id: Str) -> List<Text> {
  output = run_on(records, "trace FILE {claim_id}").stdout
  output.lines().filter(line => line.contains(" -> ")).map(line => "{line.cut_last(' ').1 else ""}")
}

test "what retract foretells is what trace shows once its line is added" with scenarios {
  source =
    each("tip", "memo", "mayor", "herald", "courier", "radio", "blog", "wiki", "gazette", "digest")

  // This leaves the claim "closure" with three origins, or with two.
  earlier = each("digest", "mayor")
  if source == earlier { return }
  now = "{bridge}retract {earlier}\n"
  output = run_on(now, "retract FILE {source}").stdout
  later = now + suggested_line(output)
  for claim_id in ["cracks", "closure", "bribe"] {
    left = traced_origins(later, claim_id)
    lost = traced_origins(now, claim_id).filter(origin => not left.has(origin))
    outcome = match left.size {
      0 => "is now unsupported"
      1 => "has 1 independent origin left"
      else => "has {left.size} independent origins left"
    }

    expect output.contains("  {claim_id} loses {lost.join(", ")}, and {outcome}\n")
      == not lost.is_empty()
    expect output.contains("  {claim_id} loses ") == not lost.is_empty()
  }
}

test "a retraction in the file is applied" with scenarios {
  later = "{bridge}retract blog\n"
  expect run_on(later, "trace FILE cracks")
    == prints("cracks (The bridge has cracks): 0 independent origins")
  expect run_on(later, "trace FILE blog")
    == prints("blog (The Roadwatch blog) [retracted]: 0 independent origins")
}

test "a record can't send escapes to the terminal" with scenarios {
  expect run_on("claim a \u{1b}[2J one\ttwo\nclaim b", "claims FILE")
    == prints("a (\u{fffd}[2J one two): 0 independent origins\nb: 0 independent origins")
  expect run_on("claim a\u{1b}[2J", "claims FILE")
    == refuses(1, "line 1: the id 'a<U+001B>[2J' has a character that can't be printed")
  expect not run_on("retract \u{1b}[2J", "claims FILE").stderr.contains("\u{1b}")
}

test "each failure has a message and an exit code" with scenarios {
  expect run_on("claim a\ncite a -> b\n", "claims FILE")
    == refuses(1, "line 2: no record has the id 'b'")
  expect run_on(bridge, "trace FILE x") == refuses(1, "no record has the id 'x'")
  expect run_on(bridge, "claims missing") == refuses(2, "\"missing\": no such file or folder")
  expect run_on(concat(["claim caf", [0xe9]]), "claims FILE")
    == refuses(2, "\"FILE\": line 1 isn't UTF-8 text")
  expect run_on(bridge, "retract FILE tip tip") == refuses(1, "'tip' has already been retracted")
  expect run_on(bridge, "retract FILE").exit_code == 2
  expect run_on(bridge, "trace FILE").exit_code == 2
}

test "an error shows the invisible character that caused it" with scenarios {
  expect run_on("claim c\norigin o\n\u{feff}cite c -> o", "claims FILE") == refuses(
    1,
    "line 3: expected claim, report, origin, cite or retract, but found '<U+FEFF>cite'",
  )
  expect run_on("claim c\norigin memo\ncite c -> memo\u{200b}", "claims FILE")
    == refuses(1, "line 3: no record has the id 'memo<U+200B>'")
  expect run_on("\u{feff}claim c\norigin o\ncite c -> o", "claims FILE")
    == prints("c: 1 independent origin")
}

// Characters that can be in a word, and how an error has to show each.
table Odd           | text: Str   | shown: Str {
  start_of_heading  | "\u{1}"     | "<U+0001>"
  escape            | "\u{1b}"    | "<U+001B>"
  delete            | "\u{7f}"    | "<U+007F>"
  last_control      | "\u{9f}"    | "<U+009F>"
  no_break_space    | "\u{a0}"    | "<U+00A0>"
  soft_hyphen       | "\u{ad}"    | "<U+00AD>"
  zero_width_space  | "\u{200b}"  | "<U+200B>"
  right_to_left     | "\u{200f}"  | "<U+200F>"
  line_separator    | "\u{2028}"  | "<U+2028>"
  ideographic_space | "\u{3000}"  | "<U+3000>"
  hangul_filler     | "\u{3164}"  | "<U+3164>"
  variation         | "\u{fe0f}"  | "<U+FE0F>"
  byte_order_mark   | "\u{feff}"  | "<U+FEFF>"
  tag               | "\u{e0041}" | "<U+E0041>"
  accented          | "é"         | "é"
  combining_accent  | "\u{301}"   | "\u{301}"
  replacement       | "\u{fffd}"  | "\u{fffd}"
  emoji             | "\u{1f4f0}" | "\u{1f4f0}"
}

test "an error shows just the characters that can't be seen by their codes" with scenarios {
  for odd in Odd.all {
    word = "{odd.text}x{odd.text}"
    unknown = "no record has the id '{odd.shown}x{odd.shown}'"
    for line in ["cite c -> {word}", "cite {word} -> o", "retract o {word}"] {
      expect run_on("claim c\norigin o\n{line}", "claims FILE") == refuses(1, "line 3: {unknown}")
    }

    for command in ["trace", "retract", "explain"] {
      expect run_on(bridge, shlex.join([command, "FILE", word])) == refuses(1, unknown)
    }

    error = run_on("claim c\n{word}", "claims FILE").stderr
    expect error.ends_with(" found '{odd.shown}x{odd.shown}'\n")
  }

  expect run_on(bridge, "trace FILE 'a b\tc\n'")
    == refuses(1, "no record has the id 'a b<U+0009>c<U+000A>'")
}

test "a bad command line shows its invisible characters too" with scenarios {
  expect run_on(bridge, "claims\u{200b} FILE")
    == refuses(2, "unknown command \"claims<U+200B>\". Did you mean claims? (see --help)")
  expect run_on(bridge, "claims FILE\u{200b}")
    == refuses(2, "\"FILE<U+200B>\": no such file or folder")
}

test "one memo can't be two witnesses" with scenarios {
  odd = each(Odd.zero_width_space, Odd.no_break_space, Odd.right_to_left)
  records = "claim c\norigin memo\norigin memo{odd.text}\ncite c -> memo memo{odd.text}"
  expect run_on(records, "claims FILE")
    == refuses(1, "line 3: the id 'memo{odd.shown}' looks the same as the earlier id 'memo'")
}

test "an id with an invisible character and no twin is used just as it's written" with scenarios {
  records = "claim c\norigin a\u{200c}b"
  exact = "{records}\ncite c -> a\u{200c}b"
  expect run_on(exact, "claims FILE") == prints("c: 1 independent origin")
  expect run_on(exact, "trace FILE c")
    == prints("c: 1 independent origin\n  a\u{200c}b\n    c -> a\u{200c}b")
  expect run_on("{records}\ncite c -> ab", "claims FILE")
    == refuses(1, "line 3: no record has the id 'ab'")
}

test "an id that can't be printed is refused, but such a description loads" with scenarios {
  expect run_on("claim c\norigin o\u{200f}\ncite c -> o\u{200f}", "claims FILE")
    == refuses(1, "line 2: the id 'o<U+200F>' has a character that can't be printed")
  expect run_on("claim c A\u{200f}B", "claims FILE")
    == prints("c (A\u{fffd}B): 0 independent origins")
}

test "explain shows the one report that five articles hang on" with scenarios {
  expected = """
    cracks (The bridge has cracks): 1 independent origin
      Cites:
        herald gives tip
        courier gives tip
        radio gives tip
        blog gives tip
        wiki gives tip
      Weak points:
        without blog, it loses tip, and is unsupported
    bribe (The inspector took a bribe): 0 independent origins
      Cites:
        digest gives nothing
      Dead ends:
        digest cites only itself
    """

  expect run_on(bridge, "explain FILE cracks bribe") == prints(expected)
}

test "explain lists weak points nearest first, and leaves the file alone" with scenarios {
  expected = """
    closure (The bridge will close in May): 3 independent origins
      Cites:
        gazette gives memo, mayor
        radio gives tip
        memo is firsthand
      Weak points:
        without gazette, it loses mayor, and has 2 independent origins left
        without radio, it loses tip, and has 2 independent origins left
        without courier, it loses tip, and has 2 independent origins left
        without herald, it loses tip, and has 2 independent origins left
        without wiki, it loses tip, and has 2 independent origins left
        without blog, it loses tip, and has 2 independent origins left
    """

  expect run_on(bridge, "explain FILE closure") == prints(expected)
}

const shared_wire = """
  claim c
  report a
  report b
  report wire
  origin x
  origin y
  origin z
  cite c -> a b a
  cite a -> wire z
  cite b -> wire
  cite wire -> y x
  """

test "the weak point that costs the most origins comes first" with scenarios {
  expected = """
    c: 3 independent origins
      Cites:
        a gives z, y, x
        b gives y, x
      Weak points:
        without wire, it loses y, x, and has 1 independent origin left
        without a, it loses z, and has 2 independent origins left
    """

  expect run_on(shared_wire, "explain FILE") == prints(expected)
}

test "a retracted source is a dead end, even if the claim has other support" with scenarios {
  expected = """
    c: 2 independent origins
      Cites:
        a is retracted
        b gives y, x
      Weak points:
        without b, it loses y, x, and is unsupported
        without wire, it loses y, x, and is unsupported
      Dead ends:
        a is retracted, and cited by c
    """

  expect run_on("{shared_wire}\nretract a", "explain FILE") == prints(expected)
}

test "dead ends are in the order added, and none is behind a retraction" with scenarios {
  expected = """
    c: 0 independent origins
      Cites:
        lead gives nothing
        old is retracted
        post is retracted
      Dead ends:
        p, q cite only each other
        bare cites nothing
        old is retracted, and cited by c
        post is retracted, and cited by c, lead
    """

  records = """
    claim c
    report p
    report q
    report lead
    report bare
    report old
    report behind
    origin post
    cite c -> lead old post
    cite lead -> q bare post
    cite q -> p
    cite p -> q
    cite old -> behind post
    retract old post
    """

  expect run_on(records, "explain FILE") == prints(expected)
}

test "a circle that cites something retracted isn't closed" with scenarios {
  expected = """
    c: 0 independent origins
      Cites:
        p gives nothing
      Dead ends:
        o is retracted, and cited by q
    d: 0 independent origins
      Cites nothing.
    """

  records = """
    claim c
    claim d
    report p
    report q
    origin o
    cite c -> p
    cite p -> q
    cite q -> p o
    retract o
    """

  expect run_on(records, "explain FILE") == prints(expected)
}

test "explain takes claims in the order given, as often as they're named" with scenarios {
  expected = ["b", "a", "b"].map(id => "{id}: 0 independent origins\n  Cites nothing.")
  expect run_on("claim a\nclaim b", "explain FILE b a b") == prints(expected.join("\n"))
  expect run_on("origin o", "explain FILE") == CommandResult {}
}

test "explain prints only the error for the first id that it refuses" with scenarios {
  for id in ["wire", "x", "z"] {
    expect run_on("{shared_wire}\nretract z", "explain FILE c {id} zz")
      == refuses(1, "'{id}' isn't a claim")
  }

  expect run_on(shared_wire, "explain FILE c wire") == refuses(1, "'wire' isn't a claim")
  expect run_on(shared_wire, "explain FILE c zz") == refuses(1, "no record has the id 'zz'")
  expect run_on(shared_wire, "explain missing") == refuses(2, "\"missing\": no such file or folder")
  expect run_on(shared_wire, "explain").exit_code == 2
}

test "an explanation can't send escapes to the terminal" with scenarios {
  expect run_on("claim a \u{1b}[2J\tb", "explain FILE")
    == prints("a (\u{fffd}[2J b): 0 independent origins\n  Cites nothing.")
}

test "a retraction can end with a comment" with scenarios {
  records = """
    claim c
    origin tip
    origin memo
    cite c -> tip memo
    retract tip # withdrawn on 5 March, but memo stands
    """

  expect run_on(records, "trace FILE c") == prints("c: 1 independent origin\n  memo\n    c -> memo")
}

test "a citation can end with a comment that has ids, keywords and arrows" with scenarios {
  expected = """
    c: 1 independent origin
      Cites:
        r gives x
      Weak points:
        without r, it loses x, and is unsupported
    """

  records = """
    claim c
    report r
    origin x
    origin y
    cite c -> r #checked by phone
    cite r -> x # not r -> y # and don't retract x
    """

  expect run_on(records.replace(" #", each(" #", "\t#")), "explain FILE") == prints(expected)
}

test "a # inside an id or on a record's line starts no comment" with scenarios {
  expected = """
    c: 1 independent origin
      doc:/memo#p2 (Invoice #12 # a copy)
        c -> doc:/memo#p2
    """

  records = "claim c\norigin doc:/memo#p2 Invoice #12 # a copy\ncite c -> doc:/memo#p2 #"
  expect run_on(records, "trace FILE c") == prints(expected)
}

test "a comment hides no mistake" with scenarios {
  (line, reason) = each(
    ("cite c -> # o", "expected 'cite ID -> SOURCE...'"),
    ("retract # o", "expected 'retract SOURCE...'"),
    ("cite c -> o zz # page 2", "no record has the id 'zz'"),
    ("cite c -> o# page 2", "no record has the id 'o#'"),
    (
      "cite c -> o # page 2\u{2028}retract o",
      "'retract' follows an unusual line break: replace that with a newline or a space",
    ),
  )

  expect run_on("claim c\norigin o\n{line}", "claims FILE") == refuses(1, "line 3: {reason}")
}

test "an id that begins with # is refused, and doesn't cut a citation short" with scenarios {
  (line, id) =
    each(("origin #1", "#1"), ("claim #1", "#1"), ("report #1", "#1"), ("origin # todo", "#"))
  text = "claim c\norigin memo\n{line}\norigin tip\ncite c -> memo #1 tip\n"
  expect run_on(text, "claims FILE")
    == refuses(1, "line 3: the id '{id}' can't begin with '#', which starts a comment")
  expect records.load(text) fails records.BadLine { number: 3, .. }
}

test "an id can have a # after its start, beside a comment that looks like an id" with scenarios {
  expected = """
    c: 2 independent origins
      no#1 (Exhibit #1)
        c -> no#1
      memo
        c -> memo
    """

  records = """
    claim c
    origin no#1 Exhibit #1
    origin tip
    origin memo
    cite c -> no#1 tip memo
    retract tip #1 memo
    """

  expect run_on("{records}\n", "trace FILE c") == prints(expected)
}

const no_newline =
  "evidence: the file has no newline at its end, so add one before the suggested line\n"

test "retract warns if its line would join the file's last one" with scenarios {
  records = "claim c\ncite c -> tip\norigin tip A forum post"
  expected = """
    Retracting tip affects 1 claim.
      c loses tip, and is now unsupported
    The file is unchanged. To make this last, add the line: retract tip
    """

  expect run_on(records, "retract FILE tip")
    == CommandResult { ..prints(expected), stderr: no_newline }
  expect run_on(records, "retract FILE zz") == refuses(1, "no record has the id 'zz'")
  expect run_on(records, "claims FILE") == prints("c: 1 independent origin")
  for command in ["trace", "explain"] { expect run_on(records, "{command} FILE c").stderr == "" }
  for ending in ["\n", "\r\n", "\r"] {
    expect run_on("{records}{ending}", "retract FILE tip") == prints(expected)
  }
}

test "however a file ends, doing as retract says retracts just its sources" with scenarios {
  last = each("", "# note", "claim d", "claim d It fell", "cite c -> tip", "retract old # wrong")
  ending = each("", " ", "\n", "\r\n", "\r", "\n\t", "\u{b}", "\u{c}", "\u{85}", "\u{2028}")
  text = "claim c\norigin tip\norigin memo\norigin old\n{last}{ending}"
  told = run_on(text, "retract FILE tip memo")

  // Outside a comment or a description, these are part of a keyword or an id.
  if last is "" | "claim d" | "cite c -> tip" and ending is "\u{b}" | "\u{85}" | "\u{2028}" {
    expect told.exit_code == 1 and told == run_on(text, "claims FILE")
    return
  }

  var expected = records.load(text)
  for source in ["tip", "memo"] { expected.mark_retracted(source) }
  expect told.exit_code == 0
  expect told.stderr == if text.ends_with("\n") or text.ends_with("\r") { "" } else { no_newline }
  newline = if told.stderr == no_newline { "\n" } else { "" }
  later = records.load("{text}{newline}{suggested_line(told.stdout)}")
  for id in ["c", "d", "tip", "memo", "old"] { expect later.get(id) == expected.get(id) }
}

test "a no-break space doesn't hide a retraction after a line separator" with scenarios {
  records = "claim c\norigin memo\ncite c -> memo\n# note\u{2028}"
  reason = "'retract' follows an unusual line break: replace that with a newline or a space"
  for entry in ["\u{a0}retract memo", "retract\u{a0}memo"] {
    expect run_on("{records}{entry}\n", "claims FILE") == refuses(1, "line 4: {reason}")
  }

  expect run_on("{records}\u{a0}retracted memo\n", "claims FILE")
    == prints("c: 1 independent origin")
}

test "the first byte that isn't UTF-8 is pointed out, before any other mistake" with scenarios {
  pasted = concat(["claim c\r\noops\rorigin o caf", [0xe9], "\norigin p ", [0xff], "\n"])
  expect run_on(pasted, "claims FILE") == refuses(2, "\"FILE\": line 3 isn't UTF-8 text")
}

// Bytes that aren't UTF-8, whatever text is around them.
table Invalid  | bytes: List<u8> {
  latin1       | [0xe9]
  never_used   | [0xff]
  no_start     | [0x80]
  cut_short    | [0xf0, 0x9f, 0x93]
  long_newline | [0xc0, 0x8a]
  surrogate    | [0xed, 0xa0, 0x80]
}

// Any run of these loads, and only some of them end a line.
table Filler | text: Str {
  lf         | "\n"
  cr         | "\r"
  cr_lf      | "\r\n"
  comment    | "# é\u{fffd}\u{1f4f0}"
  odd_breaks | "#\u{b}\u{c}\u{85}\u{2028}\u{2029}"
}

test "a bad byte gets the number that any other mistake on its line would" (
  above: List<Filler>,
  invalid: Invalid,
  below: List<Filler>,
) with scenarios {
  start = above.map(filler => filler.text).join("")
  rest = below.map(filler => filler.text).join("")
  line_start = (start.bytes.find_last_where(byte => byte is '\n' | '\r') else -1) + 1
  place = run_on("{start[..line_start]}retract", "claims FILE").stderr.split(':').get(1) else ""
  bad = concat([start, invalid.bytes, rest, invalid.bytes])
  for command in ["claims FILE", "trace FILE c", "retract FILE o", "explain FILE"] {
    expect run_on(bad, command) == refuses(2, "\"FILE\":{place} isn't UTF-8 text")
  }
}

test "each of several retractions starts from what the earlier ones left" with scenarios {
  expected = """
    Retracting a affects 1 claim.
      d loses x, y, and is now unsupported
      c led to a, but loses no origin
    Retracting b affects 1 claim.
      c loses y, x, and has 1 independent origin left
    Retracting e affects 0 claims.
    Retracting z affects 1 claim.
      c loses z, and is now unsupported
    The file is unchanged. To make this last, add the line: retract a b e z
    """

  records = """
    claim c
    claim d
    report a
    report b
    report e
    origin x
    origin y
    origin z
    cite c -> a b z
    cite d -> a
    cite a -> x e
    cite b -> e y
    cite e -> x b
    """

  expect run_on("{records}\n", "retract FILE a b e z") == prints(expected)
  expect run_on("{records}\n", "retract FILE a b a zz")
    == refuses(1, "'a' has already been retracted")
}

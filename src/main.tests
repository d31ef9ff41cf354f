// These tests run the real main on a simulated machine.

import shlex
import server/scenarios { CommandResult, read_file, run_command, write_file }

const bridge: Str = embed "../demo/bridge.txt"

fn with_tool(scene: fn()) {
  scenarios.run(main, autostart: false, files: [("bridge", bridge)], scene)
}

fn prints(lines: Str) -> CommandResult { CommandResult { stdout: "{lines}\n" } }

fn refuses(exit_code: u8, message: Str) -> CommandResult {
  CommandResult { exit_code, stderr: "evidence: {message}\n" }
}

test "claims counts the origins of each claim" with scenarios {
  expected = """
    cracks (The bridge has cracks): 1 independent origin
    closure (The bridge will close in May): 3 independent origins
    bribe (The inspector took a bribe): 0 independent origins
    """

  with_tool(() => { expect run_command("claims bridge") == prints(expected) })
}

test "trace shows a trail to each origin" with scenarios {
  expected = """
    closure (The bridge will close in May): 3 independent origins
      memo (The city engineer's memo)
        closure -> memo
      mayor (An interview with the mayor)
        closure -> gazette -> mayor
      tip (An anonymous forum post)
        closure -> radio -> courier -> herald -> wiki -> blog -> tip
    """

  with_tool(() => {
    expect run_command("trace bridge closure") == prints(expected)
  })
}

test "retract lists the affected claims, and leaves the file alone" with scenarios {
  expected = """
    Retracting tip affects 2 claims.
      cracks loses tip, and is now unsupported
      closure loses tip, and has 2 independent origins left
    The file is unchanged. To make this last, add the line: retract tip
    """

  with_tool(() => {
    expect run_command("retract bridge tip") == prints(expected)
    expect read_file("bridge") == bridge
  })
}

test "several sources are retracted in turn" with scenarios {
  expected = """
    Retracting radio affects 1 claim.
      closure loses tip, and has 2 independent origins left
      cracks led to radio, but loses no origin
    Retracting gazette affects 1 claim.
      closure loses mayor, and has 1 independent origin left
    The file is unchanged. To make this last, add the line: retract radio gazette
    """

  with_tool(() => {
    expect run_command("retract bridge radio gazette") == prints(expected)
  })
}

test "a claim's lost origins are all named, nearest first" with scenarios {
  expected = """
    Retracting r affects 1 claim.
      c loses z, a, and is now unsupported
    The file is unchanged. To make this last, add the line: retract r
    """

  with_tool(() => {
    write_file(
      "two",
      "claim c\nreport r\nreport s\norigin a\norigin z\ncite c -> r\ncite r -> s z\ncite s -> a\n",
    )
    expect run_command("retract two r") == prints(expected)
  })
}

// Each claim c0, c1... has all the origins through "wire" alone. Each of d0, d1... cites "wire",
// and the origins directly too.
fn wire_story(origins: [Text], claim_count: Int) -> Text {
  var text = "report wire\ncite wire -> {origins.join(" ")}\n"
  for origin in origins { text.add("origin {origin}\n") }
  for i in 0..claim_count {
    text.add("claim c{i}\ncite c{i} -> wire\n")
    text.add("claim d{i}\ncite d{i} -> wire {origins.join(" ")}\n")
  }

  text
}

test "a long answer leaves out no claim, origin or trail" with scenarios {
  origins = List.filled_by(each(2, 120), i => "o{i}")
  claim_count = each(2, 120)
  count = "{origins.size} independent origins"
  counts = List.filled_by(claim_count, i => "c{i}: {count}\nd{i}: {count}")
  trails = origins.map(origin => "  {origin}\n    c0 -> wire -> {origin}")
  affected =
    List.filled_by(claim_count, i => "  c{i} loses {origins.join(", ")}, and is now unsupported")
  unharmed = List.filled_by(claim_count, i => "  d{i} led to wire, but loses no origin")
  retraction = """
    Retracting wire affects {claim_count} claims.
    {affected.join("\n")}
    {unharmed.join("\n")}
    The file is unchanged. To make this last, add the line: retract wire
    """

  with_tool(() => {
    write_file("story", wire_story(origins, claim_count))
    expect run_command("claims story") == prints(counts.join("\n"))
    expect run_command("trace story c0") == prints("c0: {count}\n{trails.join("\n")}")
    expect run_command("retract story wire") == prints(retraction)
  })
}

// Returns the origins that `trace` prints for a claim.
fn traced_origins(file: Str, claim_id: Str) -> List<Text> {
  output = run_command("trace {file} {claim_id}").stdout
  output.lines().filter(line => line.contains(" -> ")).map(line => "{line.cut_last(' ').1 else ""}")
}

test "what retract foretells is what trace shows once its line is added" with scenarios {
  source =
    each("tip", "memo", "mayor", "herald", "courier", "radio", "blog", "wiki", "gazette", "digest")

  // This leaves the claim "closure" with three origins, or with two.
  earlier = each("digest", "mayor")
  if source == earlier { return }
  text = "{bridge}retract {earlier}\n"
  with_tool(() => {
    write_file("now", text)
    output = run_command("retract now {source}").stdout
    write_file("later", "{text}{output.cut_text("add the line: ").1 else ""}")
    for claim_id in ["cracks", "closure", "bribe"] {
      left = traced_origins("later", claim_id)
      lost = traced_origins("now", claim_id).filter(origin => not left.has(origin))
      outcome = match left.size {
        0 => "is now unsupported"
        1 => "has 1 independent origin left"
        else => "has {left.size} independent origins left"
      }

      expect output.contains("  {claim_id} loses {lost.join(", ")}, and {outcome}\n")
        == not lost.is_empty()
      expect output.contains("  {claim_id} loses ") == not lost.is_empty()
    }
  })
}

test "a retraction in the file is applied" with scenarios {
  with_tool(() => {
    write_file("later", "{bridge}retract blog\n")
    expect run_command("trace later cracks")
      == prints("cracks (The bridge has cracks): 0 independent origins")
    expect run_command("trace later blog")
      == prints("blog (The Roadwatch blog) [retracted]: 0 independent origins")
  })
}

test "a record can't send escapes to the terminal" with scenarios {
  with_tool(() => {
    write_file("odd", "claim a \u{1b}[2J one\ttwo\nclaim b")
    expect run_command("claims odd")
      == prints("a (\u{fffd}[2J one two): 0 independent origins\nb: 0 independent origins")
    write_file("odd", "claim a\u{1b}[2J")
    expect run_command("claims odd")
      == refuses(1, "line 1: the id 'a<U+001B>[2J' has a character that can't be printed")
    write_file("odd", "retract \u{1b}[2J")
    expect not run_command("claims odd").stderr.contains("\u{1b}")
  })
}

test "each failure has a message and an exit code" with scenarios {
  with_tool(() => {
    write_file("bad", "claim a\ncite a -> b\n")
    expect run_command("claims bad") == refuses(1, "line 2: no record has the id 'b'")
    expect run_command("trace bridge x") == refuses(1, "no record has the id 'x'")
    expect run_command("claims missing") == refuses(2, "\"missing\": no such file or folder")
    write_file("latin1", concat(["claim caf", [0xe9]]))
    expect run_command("claims latin1") == refuses(2, "\"latin1\": line 1 isn't UTF-8 text")
    expect run_command("retract bridge tip tip") == refuses(1, "'tip' has already been retracted")
    expect run_command("retract bridge").exit_code == 2
    expect run_command("trace bridge").exit_code == 2
  })
}

test "an error shows the invisible character that caused it" with scenarios {
  with_tool(() => {
    write_file("joined", "claim c\norigin o\n\u{feff}cite c -> o")
    expect run_command("claims joined") == refuses(
      1,
      "line 3: expected claim, report, origin, cite or retract, but found '<U+FEFF>cite'",
    )
    write_file("pasted", "claim c\norigin memo\ncite c -> memo\u{200b}")
    expect run_command("claims pasted") == refuses(1, "line 3: no record has the id 'memo<U+200B>'")

    write_file("marked", "\u{feff}claim c\norigin o\ncite c -> o")
    expect run_command("claims marked") == prints("c: 1 independent origin")
  })
}

// Characters that can be in a word, and how an error has to show each.
table Odd           | text: Str   | shown: Str {
  start_of_heading  | "\u{1}"     | "<U+0001>"
  escape            | "\u{1b}"    | "<U+001B>"
  delete            | "\u{7f}"    | "<U+007F>"
  last_control      | "\u{9f}"    | "<U+009F>"
  no_break_space    | "\u{a0}"    | "<U+00A0>"
  soft_hyphen       | "\u{ad}"    | "<U+00AD>"
  zero_width_space  | "\u{200b}"  | "<U+200B>"
  right_to_left     | "\u{200f}"  | "<U+200F>"
  line_separator    | "\u{2028}"  | "<U+2028>"
  ideographic_space | "\u{3000}"  | "<U+3000>"
  hangul_filler     | "\u{3164}"  | "<U+3164>"
  variation         | "\u{fe0f}"  | "<U+FE0F>"
  byte_order_mark   | "\u{feff}"  | "<U+FEFF>"
  tag               | "\u{e0041}" | "<U+E0041>"
  accented          | "é"         | "é"
  combining_accent  | "\u{301}"   | "\u{301}"
  replacement       | "\u{fffd}"  | "\u{fffd}"
  emoji             | "\u{1f4f0}" | "\u{1f4f0}"
}

test "an error shows just the characters that can't be seen by their codes" with scenarios {
  with_tool(() => {
    for odd in Odd.all {
      word = "{odd.text}x{odd.text}"
      unknown = "no record has the id '{odd.shown}x{odd.shown}'"
      for line in ["cite c -> {word}", "cite {word} -> o", "retract o {word}"] {
        write_file("odd", "claim c\norigin o\n{line}")
        expect run_command("claims odd") == refuses(1, "line 3: {unknown}")
      }

      for command in ["trace", "retract", "explain"] {
        expect run_command(shlex.join([command, "bridge", word])) == refuses(1, unknown)
      }

      write_file("odd", "claim c\n{word}")
      expect run_command("claims odd").stderr.ends_with(" found '{odd.shown}x{odd.shown}'\n")
    }

    expect run_command("trace bridge 'a b\tc\n'")
      == refuses(1, "no record has the id 'a b<U+0009>c<U+000A>'")
  })
}

test "a bad command line shows its invisible characters too" with scenarios {
  with_tool(() => {
    expect run_command("claims\u{200b} bridge")
      == refuses(2, "unknown command \"claims<U+200B>\". Did you mean claims? (see --help)")
    expect run_command("claims bridge\u{200b}")
      == refuses(2, "\"bridge<U+200B>\": no such file or folder")
  })
}

test "one memo can't be two witnesses" with scenarios {
  odd = each(Odd.zero_width_space, Odd.no_break_space, Odd.right_to_left)
  with_tool(() => {
    write_file(
      "twins",
      "claim c\norigin memo\norigin memo{odd.text}\ncite c -> memo memo{odd.text}",
    )
    expect run_command("claims twins")
      == refuses(1, "line 3: the id 'memo{odd.shown}' looks the same as the earlier id 'memo'")
  })
}

test "an id with an invisible character and no twin is used just as it's written" with scenarios {
  records = "claim c\norigin a\u{200c}b"
  with_tool(() => {
    write_file("exact", "{records}\ncite c -> a\u{200c}b")
    expect run_command("claims exact") == prints("c: 1 independent origin")
    expect run_command("trace exact c")
      == prints("c: 1 independent origin\n  a\u{200c}b\n    c -> a\u{200c}b")
    write_file("retyped", "{records}\ncite c -> ab")
    expect run_command("claims retyped") == refuses(1, "line 3: no record has the id 'ab'")
  })
}

test "an id that can't be printed is refused, but such a description loads" with scenarios {
  with_tool(() => {
    write_file("id", "claim c\norigin o\u{200f}\ncite c -> o\u{200f}")
    expect run_command("claims id")
      == refuses(1, "line 2: the id 'o<U+200F>' has a character that can't be printed")
    write_file("description", "claim c A\u{200f}B")
    expect run_command("claims description") == prints("c (A\u{fffd}B): 0 independent origins")
  })
}

test "explain shows the one report that five articles hang on" with scenarios {
  expected = """
    cracks (The bridge has cracks): 1 independent origin
      Cites:
        herald gives tip
        courier gives tip
        radio gives tip
        blog gives tip
        wiki gives tip
      Weak points:
        without blog, it loses tip, and is unsupported
    bribe (The inspector took a bribe): 0 independent origins
      Cites:
        digest gives nothing
      Dead ends:
        digest cites only itself
    """

  with_tool(() => {
    expect run_command("explain bridge cracks bribe") == prints(expected)
  })
}

test "explain lists weak points nearest first, and leaves the file alone" with scenarios {
  expected = """
    closure (The bridge will close in May): 3 independent origins
      Cites:
        gazette gives memo, mayor
        radio gives tip
        memo is firsthand
      Weak points:
        without gazette, it loses mayor, and has 2 independent origins left
        without radio, it loses tip, and has 2 independent origins left
        without courier, it loses tip, and has 2 independent origins left
        without herald, it loses tip, and has 2 independent origins left
        without wiki, it loses tip, and has 2 independent origins left
        without blog, it loses tip, and has 2 independent origins left
    """

  with_tool(() => {
    expect run_command("explain bridge closure") == prints(expected)
    expect read_file("bridge") == bridge
  })
}

fn expect_explained(records: Str, expected: Str) {
  with_tool(() => {
    write_file("records", records)
    expect run_command("explain records") == prints(expected)
  })
}

const shared_wire = """
  claim c
  report a
  report b
  report wire
  origin x
  origin y
  origin z
  cite c -> a b a
  cite a -> wire z
  cite b -> wire
  cite wire -> y x
  """

test "the weak point that costs the most origins comes first" with scenarios {
  expected = """
    c: 3 independent origins
      Cites:
        a gives z, y, x
        b gives y, x
      Weak points:
        without wire, it loses y, x, and has 1 independent origin left
        without a, it loses z, and has 2 independent origins left
    """

  expect_explained(shared_wire, expected)
}

test "a retracted source is a dead end, even if the claim has other support" with scenarios {
  expected = """
    c: 2 independent origins
      Cites:
        a is retracted
        b gives y, x
      Weak points:
        without b, it loses y, x, and is unsupported
        without wire, it loses y, x, and is unsupported
      Dead ends:
        a is retracted, and cited by c
    """

  expect_explained("{shared_wire}\nretract a", expected)
}

test "dead ends are in the order added, and none is behind a retraction" with scenarios {
  expected = """
    c: 0 independent origins
      Cites:
        lead gives nothing
        old is retracted
        post is retracted
      Dead ends:
        p, q cite only each other
        bare cites nothing
        old is retracted, and cited by c
        post is retracted, and cited by c, lead
    """

  records = """
    claim c
    report p
    report q
    report lead
    report bare
    report old
    report behind
    origin post
    cite c -> lead old post
    cite lead -> q bare post
    cite q -> p
    cite p -> q
    cite old -> behind post
    retract old post
    """

  expect_explained(records, expected)
}

test "a circle that cites something retracted isn't closed" with scenarios {
  expected = """
    c: 0 independent origins
      Cites:
        p gives nothing
      Dead ends:
        o is retracted, and cited by q
    d: 0 independent origins
      Cites nothing.
    """

  records = """
    claim c
    claim d
    report p
    report q
    origin o
    cite c -> p
    cite p -> q
    cite q -> p o
    retract o
    """

  expect_explained(records, expected)
}

test "explain takes claims in the order given, as often as they're named" with scenarios {
  expected = ["b", "a", "b"].map(id => "{id}: 0 independent origins\n  Cites nothing.")
  with_tool(() => {
    write_file("two", "claim a\nclaim b")
    expect run_command("explain two b a b") == prints(expected.join("\n"))
    write_file("none", "origin o")
    expect run_command("explain none") == CommandResult {}
  })
}

test "explain prints only the error for the first id that it refuses" with scenarios {
  with_tool(() => {
    write_file("story", "{shared_wire}\nretract z")
    for id in ["wire", "x", "z"] {
      expect run_command("explain story c {id} zz") == refuses(1, "'{id}' isn't a claim")
    }

    write_file("story", shared_wire)
    expect run_command("explain story c wire") == refuses(1, "'wire' isn't a claim")
    expect run_command("explain story c zz") == refuses(1, "no record has the id 'zz'")
    expect run_command("explain missing") == refuses(2, "\"missing\": no such file or folder")
    expect run_command("explain").exit_code == 2
  })
}

test "an explanation can't send escapes to the terminal" with scenarios {
  expect_explained(
    "claim a \u{1b}[2J\tb",
    "a (\u{fffd}[2J b): 0 independent origins\n  Cites nothing.",
  )
}

test "a retraction can end with a comment" with scenarios {
  records = """
    claim c
    origin tip
    origin memo
    cite c -> tip memo
    retract tip # withdrawn on 5 March, but memo stands
    """

  with_tool(() => {
    write_file("noted", records)
    expect run_command("trace noted c") == prints("c: 1 independent origin\n  memo\n    c -> memo")
  })
}

test "a citation can end with a comment that has ids, keywords and arrows" with scenarios {
  expected = """
    c: 1 independent origin
      Cites:
        r gives x
      Weak points:
        without r, it loses x, and is unsupported
    """

  records = """
    claim c
    report r
    origin x
    origin y
    cite c -> r #checked by phone
    cite r -> x # not r -> y # and don't retract x
    """

  expect_explained(records.replace(" #", each(" #", "\t#")), expected)
}

test "a # inside an id or on a record's line starts no comment" with scenarios {
  expected = """
    c: 1 independent origin
      doc:/memo#p2 (Invoice #12 # a copy)
        c -> doc:/memo#p2
    """

  with_tool(() => {
    write_file(
      "noted",
      "claim c\norigin doc:/memo#p2 Invoice #12 # a copy\ncite c -> doc:/memo#p2 #",
    )
    expect run_command("trace noted c") == prints(expected)
  })
}

test "a comment hides no mistake" with scenarios {
  (line, reason) = each(
    ("cite c -> # o", "expected 'cite ID -> SOURCE...'"),
    ("retract # o", "expected 'retract SOURCE...'"),
    ("cite c -> o zz # page 2", "no record has the id 'zz'"),
    ("cite c -> o# page 2", "no record has the id 'o#'"),
    (
      "cite c -> o # page 2\u{2028}retract o",
      "'retract' follows an unusual line break: replace that with a newline or a space",
    ),
  )

  with_tool(() => {
    write_file("bad", "claim c\norigin o\n{line}")
    expect run_command("claims bad") == refuses(1, "line 3: {reason}")
  })
}

test "an id that begins with # is refused, and doesn't cut a citation short" with scenarios {
  (line, id) =
    each(("origin #1", "#1"), ("claim #1", "#1"), ("report #1", "#1"), ("origin # todo", "#"))
  text = "claim c\norigin memo\n{line}\norigin tip\ncite c -> memo #1 tip\n"
  with_tool(() => {
    write_file("hash", text)
    expect run_command("claims hash")
      == refuses(1, "line 3: the id '{id}' can't begin with '#', which starts a comment")
  })

  expect records.load(text) fails records.BadLine { number: 3, .. }
}

test "an id can have a # after its start, beside a comment that looks like an id" with scenarios {
  expected = """
    c: 2 independent origins
      no#1 (Exhibit #1)
        c -> no#1
      memo
        c -> memo
    """

  records = """
    claim c
    origin no#1 Exhibit #1
    origin tip
    origin memo
    cite c -> no#1 tip memo
    retract tip #1 memo
    """

  with_tool(() => {
    write_file("exhibit", "{records}\n")
    expect run_command("trace exhibit c") == prints(expected)
  })
}

const no_newline =
  "evidence: the file has no newline at its end, so add one before the suggested line\n"

test "retract warns if its line would join the file's last one" with scenarios {
  records = "claim c\ncite c -> tip\norigin tip A forum post"
  expected = """
    Retracting tip affects 1 claim.
      c loses tip, and is now unsupported
    The file is unchanged. To make this last, add the line: retract tip
    """

  with_tool(() => {
    write_file("open", records)
    expect run_command("retract open tip")
      == CommandResult { ..prints(expected), stderr: no_newline }
    expect run_command("retract open zz") == refuses(1, "no record has the id 'zz'")
    expect run_command("claims open") == prints("c: 1 independent origin")
    for command in ["trace", "explain"] { expect run_command("{command} open c").stderr == "" }
    for ending in ["\n", "\r\n", "\r"] {
      write_file("ended", "{records}{ending}")
      expect run_command("retract ended tip") == prints(expected)
    }
  })
}

test "however a file ends, doing as retract says retracts just its sources" with scenarios {
  last = each("", "# note", "claim d", "claim d It fell", "cite c -> tip", "retract old # wrong")
  ending = each("", " ", "\n", "\r\n", "\r", "\n\t", "\u{b}", "\u{c}", "\u{85}", "\u{2028}")
  text = "claim c\norigin tip\norigin memo\norigin old\n{last}{ending}"
  with_tool(() => {
    write_file("story", text)
    told = run_command("retract story tip memo")

    // Outside a comment or a description, these are part of a keyword or an id.
    if last is "" | "claim d" | "cite c -> tip" and ending is "\u{b}" | "\u{85}" | "\u{2028}" {
      expect told.exit_code == 1 and told == run_command("claims story")
      return
    }

    var expected = records.load(text)
    for source in ["tip", "memo"] { expected.mark_retracted(source) }
    expect told.exit_code == 0
    expect told.stderr == if text.ends_with("\n") or text.ends_with("\r") { "" } else { no_newline }
    newline = if told.stderr == no_newline { "\n" } else { "" }
    suggestion = told.stdout.cut_text("add the line: ").1 else ""
    later = records.load("{text}{newline}{suggestion}")
    for id in ["c", "d", "tip", "memo", "old"] { expect later.get(id) == expected.get(id) }
  })
}

test "a no-break space doesn't hide a retraction after a line separator" with scenarios {
  records = "claim c\norigin memo\ncite c -> memo\n# note\u{2028}"
  reason = "'retract' follows an unusual line break: replace that with a newline or a space"
  with_tool(() => {
    for entry in ["\u{a0}retract memo", "retract\u{a0}memo"] {
      write_file("hidden", "{records}{entry}\n")
      expect run_command("claims hidden") == refuses(1, "line 4: {reason}")
    }

    write_file("prose", "{records}\u{a0}retracted memo\n")
    expect run_command("claims prose") == prints("c: 1 independent origin")
  })
}

test "the first byte that isn't UTF-8 is pointed out, before any other mistake" with scenarios {
  with_tool(() => {
    write_file("pasted", concat([
      "claim c\r\noops\rorigin o caf",
      [0xe9],
      "\norigin p ",
      [0xff],
      "\n",
    ]))
    expect run_command("claims pasted") == refuses(2, "\"pasted\": line 3 isn't UTF-8 text")
  })
}

// Bytes that aren't UTF-8, whatever text is around them.
table Invalid  | bytes: List<u8> {
  latin1       | [0xe9]
  never_used   | [0xff]
  no_start     | [0x80]
  cut_short    | [0xf0, 0x9f, 0x93]
  long_newline | [0xc0, 0x8a]
  surrogate    | [0xed, 0xa0, 0x80]
}

// Any run of these loads, and only some of them end a line.
table Filler | text: Str {
  lf         | "\n"
  cr         | "\r"
  cr_lf      | "\r\n"
  comment    | "# é\u{fffd}\u{1f4f0}"
  odd_breaks | "#\u{b}\u{c}\u{85}\u{2028}\u{2029}"
}

test "a bad byte gets the number that any other mistake on its line would" (
  above: List<Filler>,
  invalid: Invalid,
  below: List<Filler>,
) with scenarios {
  start = above.map(filler => filler.text).join("")
  rest = below.map(filler => filler.text).join("")
  line_start = (start.bytes.find_last_where(byte => byte is '\n' | '\r') else -1) + 1
  with_tool(() => {
    write_file("bad", "{start[..line_start]}retract")
    place = run_command("claims bad").stderr.split(':').get(1) else ""
    write_file("bad", concat([start, invalid.bytes, rest, invalid.bytes]))
    for command in ["claims bad", "trace bad c", "retract bad o", "explain bad"] {
      expect run_command(command) == refuses(2, "\"bad\":{place} isn't UTF-8 text")
    }
  })
}

test "each of several retractions starts from what the earlier ones left" with scenarios {
  expected = """
    Retracting a affects 1 claim.
      d loses x, y, and is now unsupported
      c led to a, but loses no origin
    Retracting b affects 1 claim.
      c loses y, x, and has 1 independent origin left
    Retracting e affects 0 claims.
    Retracting z affects 1 claim.
      c loses z, and is now unsupported
    The file is unchanged. To make this last, add the line: retract a b e z
    """

  records = """
    claim c
    claim d
    report a
    report b
    report e
    origin x
    origin y
    origin z
    cite c -> a b z
    cite d -> a
    cite a -> x e
    cite b -> e y
    cite e -> x b
    """

  with_tool(() => {
    write_file("story", "{records}\n")
    expect run_command("retract story a b e z") == prints(expected)
    expect run_command("retract story a b a zz") == refuses(1, "'a' has already been retracted")
  })
}

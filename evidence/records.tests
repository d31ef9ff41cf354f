import ./evidence { Record }
import ./tests/helpers { complaint }

// Records and lines

test "an empty file has no records" { expect load("").ids(:claim).is_empty() }

test "a line can name records that come later" {
  graph = load("""
    retract b
    cite c -> a b
    cite a -> x
    cite b -> y

      # The records
    claim c
    report a
    report b
    origin x
    origin y
    """)

  expect graph.origins("c") == ["x"]
  expect graph.get("b")?.is_retracted == true
}

test "a description is the rest of its line, and an id is any word" {
  graph = load("\u{feff} origin\thttps://a.example/é#1   Ann's  \"notes\" # 2 \r\n")
  expect graph.get("https://a.example/é#1")
    == Record { kind: :origin, description: "Ann's  \"notes\" # 2", is_retracted: false }
}

test "each kind of line ending is read, and counts as one line" {
  ending = each("\n", "\r\n", "\r")
  expect load("# Claims{ending}claim a{ending}claim b").ids(:claim) == ["a", "b"]
  expect load("claim a{ending}{ending}claim a") fails BadLine { number: 3, .. }
}

test "only LF, CR LF and CR start a new line's number" {
  expect line_number_after("") == 1
  expect line_number_after("a\u{2028}b") == 1
  expect line_number_after("a\r") == 2
  expect line_number_after("\n\r") == 3
  expect line_number_after("a\r\nb\rc\n") == 4
}

test "a retraction after a line separator isn't lost in a comment" {
  expect complaint("claim c\norigin o\ncite c -> o\n# Withdrawn\u{2028}retract o\n")
    == "line 4: 'retract' follows an unusual line break: replace that with a newline or a space"
}

// Mistakes, and how they rank

table Wrong         | line: Str          | reason: Str {
  keyword           | "Claim d"          | "expected claim, report, origin, cite or retract, but found 'Claim'"
  no_id             | "report "          | "expected 'report ID DESCRIPTION'"
  inline_citation   | "report s -> o"    | "expected 'cite ID -> SOURCE...'"
  no_arrow          | "cite c r o"       | "expected 'cite ID -> SOURCE...'"
  no_source         | "cite c ->"        | "expected 'cite ID -> SOURCE...'"
  chain             | "cite c -> r -> o" | "no record has the id '->'"
  bare_retract      | "retract"          | "expected 'retract SOURCE...'"
  duplicate         | "origin r"         | "the id 'r' is already in use"
  unknown_citer     | "cite x -> o"      | "no record has the id 'x'"
  unknown_retracted | "retract r x"      | "no record has the id 'x'"
  origin_cites      | "cite o -> r"      | "'o' is a firsthand origin, so it can't cite anything"
  backward          | "cite r -> c"      | "'c' is a claim, so it can't be cited: a claim cites what backs it"
  claim_retracted   | "retract c"        | "'c' is a claim, and only a report or an origin can be retracted"
}

test "a mistake is reported with its line" {
  wrong = each(Wrong.all)
  expect complaint("claim c\nreport r\norigin o\n{wrong.line}\n") == "line 4: {wrong.reason}"
}

test "any text either loads or is refused" (start: Text, rest: Text, wrong: Wrong) {
  _ = complaint("claim c\nreport r\norigin o\n{start}{wrong.line}{rest}")
}

test "a mistake in a keyword or a record is pointed out before one in a citation" {
  expect load("cite a -> b\nretract b\nclaim\nClaim a") fails BadLine { number: 3, .. }
  expect load("claim a\nretract b\ncite a -> b") fails BadLine { number: 2, .. }
}

test "an arrow at the edge of a description ranks above an id that's in use" {
  expect complaint("origin o\norigin o -> x") == "line 2: expected 'cite ID -> SOURCE...'"
}

test "an id that begins with # is the last of its record's mistakes" {
  expect complaint("origin #1 -> o") == "line 1: expected 'cite ID -> SOURCE...'"
  expect load("origin \u{200b}#1\norigin #1") fails BadLine {
    number: 2,
    mistake: :refused(:look_alike(_, _)),
  }

  expect load("origin #1\u{1b}") fails BadLine { number: 1, mistake: :unprintable_id(_) }
  expect load("retract zz\norigin o\norigin #1 Seen -> o\nbogus") fails BadLine {
    number: 3,
    mistake: :comment_as_id("#1"),
  }
}

// Arrows on a record's line

test "a citation on a record's line isn't lost after a no-break space" {
  expect complaint("claim c\norigin o\ncite c -> r\nreport r \u{a0}-> o\n")
    == "line 4: expected 'cite ID -> SOURCE...'"
}

test "an arrow isn't taken for a missing id" {
  expect complaint("claim c\nreport r\norigin o\nreport -> o\ncite c -> r -> o\nretract r\n")
    == "line 4: expected 'cite ID -> SOURCE...'"
}

test "a citation later on a record's line isn't lost" {
  line = each("report r The Herald -> memo", "report r The Herald->memo today", "report r->memo")
  text = "claim c\n{line}\ncite c -> r\norigin memo"
  expect complaint(text) == "line 2: expected 'cite ID -> SOURCE...'"
  expect load("{text}\nbogus x") fails BadLine { number: 5, .. }
}

test "a copy that points at its original isn't a second witness" {
  expect complaint("origin memo\norigin copy A scan -> memo")
    == "line 2: expected 'cite ID -> SOURCE...'"
}

test "an arrow is only text until it points at a source" {
  text = "claim c Prices 5 -> 7\norigin memo Draft -> c\ncite c -> memo"
  expect load(text).get("c")?.description == "Prices 5 -> 7"
  expect load(text).origins("c") == ["memo"]
  expect complaint("{text}\norigin 7") == "line 1: expected 'cite ID -> SOURCE...'"
}

// Comments

test "a source that's only mentioned in a comment isn't retracted" {
  graph = load("""
    claim c
    origin tip
    origin memo
    cite c -> tip memo
    retract tip # withdrawn on 5 March, but memo stands
    """)

  expect graph.origins("c") == ["memo"]
  expect graph.get("tip")?.is_retracted == true
  expect graph.get("memo")?.is_retracted == false
}

test "a comment starts only where a word does" {
  entry = "claim c\norigin o\n{each("cite c -> o", "retract o")}"
  for gap in [" ", "\t", "\u{c}"] { expect load("{entry}{gap}# note") == load(entry) }
  for gap in ["", "\u{a0}", "\u{b}", "\u{2028}"] {
    expect complaint("{entry}{gap}# note") == "line 3: no record has the id 'o{gap}#'"
  }
}

test "any word that begins with # starts a comment" {
  entry = "claim c\norigin tip\norigin memo\n{each("cite c -> tip", "retract tip")}"
  for comment in ["#1", "#c", "#memo", "# memo", "# #1", "#1 memo", "#1 # withdrawn"] {
    expect load("{entry} {comment}") == load(entry)
  }

  expect complaint("retract #1 # withdrawn") == "line 1: expected 'retract SOURCE...'"
  expect complaint("retract zz #1") == "line 1: no record has the id 'zz'"
}

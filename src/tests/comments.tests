// Where a comment starts in a file, and what it can't hide.

import evidence/records
import server/scenarios
import ../main { run_on }
import ./helpers { prints, refuses }

test "a retraction can end with a comment" with scenarios {
  records = """
    claim c
    origin tip
    origin memo
    cite c -> tip memo
    retract tip # withdrawn on 5 March, but memo stands
    """

  expect run_on(records, "trace FILE c") == prints("c: 1 independent origin\n  memo\n    c -> memo")
}

test "a citation can end with a comment that has ids, keywords and arrows" with scenarios {
  expected = """
    c: 1 independent origin
      Cites:
        r gives x
      Weak points:
        without r, it loses x, and is unsupported
    """

  records = """
    claim c
    report r
    origin x
    origin y
    cite c -> r #checked by phone
    cite r -> x # not r -> y # and don't retract x
    """

  expect run_on(records.replace(" #", each(" #", "\t#")), "explain FILE") == prints(expected)
}

test "a # inside an id or on a record's line starts no comment" with scenarios {
  expected = """
    c: 1 independent origin
      doc:/memo#p2 (Invoice #12 # a copy)
        c -> doc:/memo#p2
    """

  records = "claim c\norigin doc:/memo#p2 Invoice #12 # a copy\ncite c -> doc:/memo#p2 #"
  expect run_on(records, "trace FILE c") == prints(expected)
}

test "an id can have a # after its start, beside a comment that looks like an id" with scenarios {
  expected = """
    c: 2 independent origins
      no#1 (Exhibit #1)
        c -> no#1
      memo
        c -> memo
    """

  records = """
    claim c
    origin no#1 Exhibit #1
    origin tip
    origin memo
    cite c -> no#1 tip memo
    retract tip #1 memo
    """

  expect run_on("{records}\n", "trace FILE c") == prints(expected)
}

test "an id that begins with # is refused, and doesn't cut a citation short" with scenarios {
  (line, id) =
    each(("origin #1", "#1"), ("claim #1", "#1"), ("report #1", "#1"), ("origin # todo", "#"))
  text = "claim c\norigin memo\n{line}\norigin tip\ncite c -> memo #1 tip\n"
  expect run_on(text, "claims FILE")
    == refuses(1, "line 3: the id '{id}' can't begin with '#', which starts a comment")
  expect records.load(text) fails records.BadLine { number: 3, .. }
}

test "a comment hides no mistake" with scenarios {
  (line, reason) = each(
    ("cite c -> # o", "expected 'cite ID -> SOURCE...'"),
    ("retract # o", "expected 'retract SOURCE...'"),
    ("cite c -> o zz # page 2", "no record has the id 'zz'"),
    ("cite c -> o# page 2", "no record has the id 'o#'"),
    (
      "cite c -> o # page 2\u{2028}retract o",
      "'retract' follows an unusual line break: replace that with a newline or a space",
    ),
  )

  expect run_on("claim c\norigin o\n{line}", "claims FILE") == refuses(1, "line 3: {reason}")
}

test "a no-break space doesn't hide a retraction after a line separator" with scenarios {
  records = "claim c\norigin memo\ncite c -> memo\n# note\u{2028}"
  reason = "'retract' follows an unusual line break: replace that with a newline or a space"
  for entry in ["\u{a0}retract memo", "retract\u{a0}memo"] {
    expect run_on("{records}{entry}\n", "claims FILE") == refuses(1, "line 4: {reason}")
  }

  expect run_on("{records}\u{a0}retracted memo\n", "claims FILE")
    == prints("c: 1 independent origin")
}

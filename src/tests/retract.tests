// What `retract` prints.

import evidence/records
import server/scenarios { CommandResult }
import ../main { run_on }
import ./helpers { bridge, prints, refuses, suggested_line }

// One source

test "retract lists the affected claims, and leaves the file alone" with scenarios {
  expected = """
    Retracting tip affects 2 claims.
      cracks loses tip, and is now unsupported
      closure loses tip, and has 2 independent origins left
    The file is unchanged. To make this last, add the line: retract tip
    """

  expect run_on(bridge, "retract FILE tip") == prints(expected)
}

test "a claim's lost origins are all named, nearest first" with scenarios {
  expected = """
    Retracting r affects 1 claim.
      c loses z, a, and is now unsupported
    The file is unchanged. To make this last, add the line: retract r
    """

  records =
    "claim c\nreport r\nreport s\norigin a\norigin z\ncite c -> r\ncite r -> s z\ncite s -> a\n"
  expect run_on(records, "retract FILE r") == prints(expected)
}

test "a file with no claim has none to list, and none to affect" with scenarios {
  records = "origin o\nreport r\ncite r -> o\n"
  expected = """
    Retracting r affects 0 claims.
    The file is unchanged. To make this last, add the line: retract r
    """

  expect run_on(records, "claims FILE") == CommandResult {}
  expect run_on(records, "retract FILE r") == prints(expected)
}

test "a file can repeat a retraction, but the command can't" with scenarios {
  records = "claim c\norigin o\ncite c -> o\nretract o o\nretract o\n"
  expect run_on(records, "claims FILE") == prints("c: 0 independent origins")
  expect run_on(records, "retract FILE o") == refuses(1, "'o' has already been retracted")
}

test "a source that looks like an option is named after --" with scenarios {
  records = "claim c\norigin -x\ncite c -> -x\n"
  expected = """
    Retracting -x affects 1 claim.
      c loses -x, and is now unsupported
    The file is unchanged. To make this last, add the line: retract -x
    """

  refused = run_on(records, "retract FILE -x")
  expect refused.exit_code == 2 and refused.stderr.contains("unknown option -x")
  expect run_on(records, "retract FILE -- -x") == prints(expected)
}

test "a large count is written with a comma" with scenarios {
  origins = List.filled_by(1001, i => "origin o{i + 1}\ncite c -> o{i + 1}\n")
  expected = """
    Retracting o1 affects 1 claim.
      c loses o1, and has 1,000 independent origins left
    The file is unchanged. To make this last, add the line: retract o1
    """

  expect run_on("claim c\n{origins.join("")}", "retract FILE o1") == prints(expected)
}

// Several sources

test "several sources are retracted in turn" with scenarios {
  expected = """
    Retracting radio affects 1 claim.
      closure loses tip, and has 2 independent origins left
      cracks led to radio, but loses no origin
    Retracting gazette affects 1 claim.
      closure loses mayor, and has 1 independent origin left
    The file is unchanged. To make this last, add the line: retract radio gazette
    """

  expect run_on(bridge, "retract FILE radio gazette") == prints(expected)
}

test "each of several retractions starts from what the earlier ones left" with scenarios {
  expected = """
    Retracting a affects 1 claim.
      d loses x, y, and is now unsupported
      c led to a, but loses no origin
    Retracting b affects 1 claim.
      c loses y, x, and has 1 independent origin left
    Retracting e affects 0 claims.
    Retracting z affects 1 claim.
      c loses z, and is now unsupported
    The file is unchanged. To make this last, add the line: retract a b e z
    """

  records = """
    claim c
    claim d
    report a
    report b
    report e
    origin x
    origin y
    origin z
    cite c -> a b z
    cite d -> a
    cite a -> x e
    cite b -> e y
    cite e -> x b
    """

  expect run_on("{records}\n", "retract FILE a b e z") == prints(expected)
  expect run_on("{records}\n", "retract FILE a b a zz")
    == refuses(1, "'a' has already been retracted")
}

test "an origin is lost only once, whether it or its report goes first" with scenarios {
  records = "claim c\norigin x\norigin y\norigin z\nreport r\ncite c -> r z\ncite r -> x y\n"
  expected = """
    Retracting x affects 1 claim.
      c loses x, and has 2 independent origins left
    Retracting r affects 1 claim.
      c loses y, and has 1 independent origin left
    Retracting y affects 0 claims.
    The file is unchanged. To make this last, add the line: retract x r y
    """

  expect run_on(records, "retract FILE x r y") == prints(expected)
}

// The suggested line

// Returns the origins that `trace` prints for a claim.
fn traced_origins(records: Str, claim_id: Str) -> List<Text> {
  output = run_on(records, "trace FILE {claim_id}").stdout
  output.lines().filter(line => line.contains(" -> ")).map(line => "{line.cut_last(' ').1 else ""}")
}

test "what retract foretells is what trace shows once its line is added" with scenarios {
  source =
    each("tip", "memo", "mayor", "herald", "courier", "radio", "blog", "wiki", "gazette", "digest")

  // This leaves the claim "closure" with three origins, or with two.
  earlier = each("digest", "mayor")
  if source == earlier { return }
  now = "{bridge}retract {earlier}\n"
  output = run_on(now, "retract FILE {source}").stdout
  later = now + suggested_line(output)
  for claim_id in ["cracks", "closure", "bribe"] {
    left = traced_origins(later, claim_id)
    lost = traced_origins(now, claim_id).filter(origin => not left.has(origin))
    outcome = match left.size {
      0 => "is now unsupported"
      1 => "has 1 independent origin left"
      else => "has {left.size} independent origins left"
    }

    expect output.contains("  {claim_id} loses {lost.join(", ")}, and {outcome}\n")
      == not lost.is_empty()
    expect output.contains("  {claim_id} loses ") == not lost.is_empty()
  }
}

const no_newline =
  "evidence: the file has no newline at its end, so add one before the suggested line\n"

test "retract warns if its line would join the file's last one" with scenarios {
  records = "claim c\ncite c -> tip\norigin tip A forum post"
  expected = """
    Retracting tip affects 1 claim.
      c loses tip, and is now unsupported
    The file is unchanged. To make this last, add the line: retract tip
    """

  expect run_on(records, "retract FILE tip")
    == CommandResult { ..prints(expected), stderr: no_newline }
  expect run_on(records, "retract FILE zz") == refuses(1, "no record has the id 'zz'")
  expect run_on(records, "claims FILE") == prints("c: 1 independent origin")
  for command in ["trace", "explain"] { expect run_on(records, "{command} FILE c").stderr == "" }
  for ending in ["\n", "\r\n", "\r"] {
    expect run_on("{records}{ending}", "retract FILE tip") == prints(expected)
  }
}

test "however a file ends, doing as retract says retracts just its sources" with scenarios {
  last = each("", "# note", "claim d", "claim d It fell", "cite c -> tip", "retract old # wrong")
  ending = each("", " ", "\n", "\r\n", "\r", "\n\t", "\u{b}", "\u{c}", "\u{85}", "\u{2028}")
  text = "claim c\norigin tip\norigin memo\norigin old\n{last}{ending}"
  told = run_on(text, "retract FILE tip memo")

  // Outside a comment or a description, these are part of a keyword or an id.
  if last is "" | "claim d" | "cite c -> tip" and ending is "\u{b}" | "\u{85}" | "\u{2028}" {
    expect told.exit_code == 1 and told == run_on(text, "claims FILE")
    return
  }

  var expected = records.load(text)
  for source in ["tip", "memo"] { expected.mark_retracted(source) }
  expect told.exit_code == 0
  expect told.stderr == if text.ends_with("\n") or text.ends_with("\r") { "" } else { no_newline }
  newline = if told.stderr == no_newline { "\n" } else { "" }
  later = records.load("{text}{newline}{suggested_line(told.stdout)}")
  for id in ["c", "d", "tip", "memo", "old"] { expect later.get(id) == expected.get(id) }
}
